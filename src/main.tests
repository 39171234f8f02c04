// These tests run the real main on a simulated machine.
import server/scenarios { CommandResult, run_command }
import ./printed { Thousandths, line_of, rows_of, thousandths_in, word_in }

const equipment = "--loss 0.155 --noise-figure 4.5 --efficiency 3 --distortion 300"

fn with_tool(scene: fn()) { scenarios.run(main, autostart: false, scene) }

fn plan(arguments: Str) -> CommandResult { run_command("{equipment} {arguments}") }

fn refusal(exit_code: u8, message: Str) -> CommandResult {
  CommandResult { exit_code, stderr: "repeaters: {message}\n" }
}

// A command line whose whole output is in test/reports/NAME.out. If it has a problem, it also says
// that and exits with 1.
data WholeReport { name: Text, arguments: Text, problem: Text? = none }

const whole_reports: List<WholeReport> = [
  WholeReport { name: "short", arguments: "--length 300 --max-voltage 0.5 --avoid 120-170.5" },
  WholeReport {
    name: "no_room",
    arguments: "--length 250 --max-voltage 15 --avoid 170.001-250 --avoid 30-89.999 --avoid 0-40"
      + " --avoid 90.001-120 --avoid 120.001-169.999 --all",
  },
  WholeReport {
    name: "every_option",
    arguments: "--length 420.5 --loss 0.17 --noise-figure 5 --efficiency 2.25 --distortion 0"
      + " --max-voltage 3 --fiber-pairs 8 --channels 64 --symbol-rate 70 --max-light 0.5"
      + " --required-snr 9 --coding-gap 2 --resistance 1.6 --max-current 0.4 --overhead 8"
      + " --earth-potential 0.25 --cable-cost 31000 --repeater-cost 250000 --repeaters 5",
  },
  WholeReport {
    name: "repeated_options",
    arguments: "--length 200 --max-voltage 15 --total-light 24 --total-light 17 --repeaters 5"
      + " --repeaters 2 --aging 0.01 --repair-loss 8",
  },
  WholeReport {
    name: "carries_nothing",
    arguments: "--length 2000 --noise-figure 30 --max-voltage 15 --fiber-pairs 1 --channels 1"
      + " --symbol-rate 1 --required-snr 0 --coding-gap 50",
  },
  // A margin that's just below zero is shown as -0.01 dB.
  WholeReport {
    name: "barely_too_weak",
    arguments: "--length 300 --max-voltage 0.5 --avoid 120-170.5 --required-snr 27.372"
      + " --repeaters 4",
    problem: "this design is 0.01 dB short of the required signal",
  },
  WholeReport {
    name: "no_wear",
    arguments: "--length 200 --max-voltage 0.3 --aging 0 --repairs 0 --repair-loss 5"
      + " --repair-cable 40",
  },
  WholeReport {
    name: "aged_without_repeaters",
    arguments: "--length 100 --max-voltage 0 --aging 0.01",
  },
  WholeReport {
    name: "worn_pacific",
    arguments: "--length 9000 --max-voltage 15 --aging 0.005 --repairs 9",
  },
  // A margin on the first day doesn't save it.
  WholeReport {
    name: "too_weak_when_worn",
    arguments: "--length 600 --max-voltage 1 --required-snr 20 --aging 0.005 --repairs 1"
      + " --repeaters 4",
    problem: "this design is 0.04 dB short of the required signal at end of life",
  },
  WholeReport {
    name: "repairs_by_a_stretch",
    arguments: "--length 500 --max-voltage 0.9 --avoid 180-290 --repairs 3 --repair-loss 2.5"
      + " --repair-cable 6.5",
  },
  WholeReport {
    name: "more_repairs_than_spans",
    arguments: "--length 72 --max-voltage 0.4 --all --aging 0.002 --repairs 7 --repair-cable 0.4",
  },
  WholeReport {
    name: "many_repairs_between_stretches",
    arguments: "--length 650 --max-voltage 15 --repairs 35 --avoid 20-70 --avoid 240-320",
  },
  WholeReport {
    name: "uneven_shares",
    arguments: "--length 600 --max-voltage 15 --total-light 14 --avoid 180-210 --avoid 330-420"
      + " --repairs 12 --repeaters 8",
  },
  WholeReport {
    name: "nearly_even",
    arguments: "--length 600 --max-voltage 15 --repairs 7 --repeaters 6",
  },
  // Repeaters aren't bought just to take a share of the repairs.
  WholeReport {
    name: "one_opening",
    arguments: "--length 400 --max-voltage 15 --avoid 0-199 --avoid 201-400 --repairs 8",
  },
  // A count that works is found beyond one that raises the noise.
  WholeReport {
    name: "lookahead",
    arguments: "--length 600 --max-voltage 15 --total-light 12 --avoid 370-400"
      + " --required-snr 21.3 --repairs 7",
  },
  // The first day has the current that the repaired cable needs.
  WholeReport {
    name: "one_current_for_life",
    arguments: "--length 2000 --max-voltage 4 --repairs 40",
  },
  WholeReport { name: "total_light", arguments: "--length 600 --max-voltage 15 --total-light 17" },
  WholeReport {
    name: "worn_total_light",
    arguments: "--length 500 --max-voltage 15 --total-light 18.5 --aging 0.005 --repairs 3"
      + " --avoid 180-290",
  },
  WholeReport {
    name: "too_bright",
    arguments: "--length 150 --max-voltage 15 --total-light 23 --distortion 900 --all",
  },
  WholeReport {
    name: "half_nanowatt",
    arguments: "--length 100 --max-voltage 15 --total-light 0 --channels 128 --repeaters 0",
  },
  WholeReport {
    name: "at_max_light",
    arguments: "--length 200 --max-voltage 15 --total-light 20 --channels 100 --max-light 1"
      + " --repeaters 2",
  },
  // A light just under a milliwatt is 0.00 dBm, without a sign.
  WholeReport {
    name: "one_milliwatt",
    arguments: "--length 310 --max-voltage 15 --total-light 20.79",
  },
  WholeReport {
    name: "unpowered_count",
    arguments: "--length 700 --max-voltage 1.2 --total-light 17 --repeaters 9 --all",
    problem: "no such design. Tried up to 7 repeaters: one shore can't power another repeater.",
  },
]

const report_files = embed "../test/reports/"

fn WholeReport.output(self) -> Text {
  (_, bytes) =
    report_files.first_where(((file, _)) => file == "{@name}.out") else panic("no file for {@name}")
  bytes.utf8() else panic("a report is text")
}

test "a whole report is printed to the byte" with scenarios {
  report = each(whole_reports)
  stdout = report.output()
  with_tool(() => {
    expect plan(report.arguments) == match report.problem {
      some(problem) => CommandResult { ..refusal(1, problem), stdout }
      none => CommandResult { exit_code: 0, stdout }
    }
  })
}

const readme: [u8] = embed "../README.md"

test "README.md's example is the short report, with all of its output" {
  example = whole_reports.first_where(report => report.name == "short") else panic("no such report")
  expect readme.contains("    out/repeaters {equipment} \\\n      {example.arguments}\n")

  indented: List<Text> =
    example.output().lines().map(line => if line == "" { "" } else { "    {line}" })
  expect readme.contains(indented.join("\n"))
}

test "every file in test/reports is compared" {
  for (file, _) in report_files {
    expect whole_reports.any(report => file == "{report.name}.out")
  }
}

test "a cable without repeaters has one span and no feed" with scenarios {
  with_tool(() => {
    output = plan("--length 0.001 --max-voltage 0 --distortion 0").stdout
    expect output.contains("Recommended: 0 repeaters\n")
    expect output.contains("Spans     1, of 0.001 to 0.001 km")
    expect output.contains("no distortion") and output.contains("Feed      none")
  })
}

test "a stretch of one point keeps a repeater off that point" with scenarios {
  with_tool(() => {
    middle = "--length 100 --max-voltage 15 --repeaters 1"
    expect word_in(line_of(plan(middle).stdout, "       1 "), 1) == "50.000"
    expect word_in(line_of(plan("{middle} --avoid 50-50").stdout, "       1 "), 1) == "49.999"
  })
}

test "when no design works, it says what's in the way" with scenarios {
  with_tool(() => {
    nearest = "no design works: the nearest has"
    unrepeated = "{nearest} 0 repeaters and is 109.01 dB short of the required signal"
    expect plan("--length 1000 --max-voltage 0.1")
      == refusal(1, "{unrepeated}, and one shore can't power another repeater")
    expect plan("--length 1000 --max-voltage 15 --avoid 0-1000")
      == refusal(1, "{unrepeated}, and there's no room for another repeater")
    expect plan("--length 9000 --max-voltage 15 --avoid 100-500") == refusal(
      1,
      "{nearest} 35 repeaters and is 18.90 dB short of the required signal, "
        + "with spans of up to 400.002 km and its light limited by the voltage",
    )
  })
}

test "a hundredth of a dB to spare is enough, and a hundredth short isn't" with scenarios {
  with_tool(() => {
    short = "--length 300 --max-voltage 0.5 --avoid 120-170.5"
    enough = plan("{short} --required-snr 27.36")
    expect enough.exit_code == 0 and enough.stdout.contains("Margin    0.01 dB over")

    weak = plan("{short} --required-snr 27.38")
    expect weak.exit_code == 1 and weak.stdout == "" and weak.stderr.contains(" is 0.01 dB short")
  })
}

test "a design that only just fails isn't said to be short by nothing" with scenarios {
  with_tool(() => {
    weak = "--length 300 --max-voltage 0.5 --avoid 120-170.5 --required-snr 27.372"
    expect plan(weak).stderr.contains(" is 0.01 dB short")
  })
}

test "the tradeoff is a sample of the full table, and ends at the recommendation" with scenarios {
  with_tool(() => {
    sampled = plan("--length 9000 --max-voltage 15").stdout
    full = plan("--length 9000 --max-voltage 15 --all").stdout
    sample_rows = rows_of(sampled, "Repeaters ")
    all_rows = rows_of(full, "Repeaters ")
    for count, row in all_rows { expect word_in(row, 0) == "{count}" }
    for row in sample_rows {
      expect all_rows.any(other => other.words().list() == row.words().list())
      expect not row.ends_with("too weak")
    }

    expect sample_rows.size == 13 and sample_rows[12].ends_with("recommended")
    expect word_in(sample_rows[12], 0) == word_in(line_of(sampled, "Recommended"), 1)
    expect sample_rows.count(row => row.ends_with("best value")) == 1
  })
}

test "--all shows the designs that were tried, even if none works" with scenarios {
  with_tool(() => {
    result = plan("--length 9000 --max-voltage 3 --all")
    rows = rows_of(result.stdout, "Repeaters ")
    expect result.exit_code == 1 and not result.stdout.contains("ecommended")
    expect rows.size > 1 and rows.all(row => row.ends_with("too weak"))
  })
}

test "--repeaters shows another count, and only calls the best one recommended" with scenarios {
  with_tool(() => {
    short = "--length 300 --max-voltage 0.5 --avoid 120-170.5"
    expect plan("{short} --repeaters 4") == plan(short)

    fewer = plan("{short} --repeaters 1")
    expect fewer.exit_code == 0 and fewer.stdout.starts_with("Workable: 1 repeater\n")
    expect fewer.stdout.contains("Spans     2, of 129.499 to 170.501 km")

    weak = plan("{short} --repeaters 0")
    expect weak.exit_code == 1 and weak.stdout.starts_with("Too weak: 0 repeaters\n")
    expect weak.stderr == "repeaters: this design is 0.53 dB short of the required signal\n"
  })
}

test "--repeaters never shows a design that one shore can't feed" with scenarios {
  with_tool(() => {
    reason = "Tried up to 0 repeaters: one shore can't power another repeater."
    expect plan("--length 1000 --max-voltage 0.1 --repeaters 1")
      == refusal(1, "no such design. {reason}")
  })
}

test "with repairs, --repeaters refuses a count beyond the lookahead" with scenarios {
  with_tool(() => {
    reason = "Tried up to 27 repeaters: another repeater would add more noise than it saves."
    expect plan("--length 550 --max-voltage 15 --repairs 29 --avoid 20-40 --repeaters 38")
      == refusal(1, "no such design. {reason}")
  })
}

test "a mistake in an option is named, and nothing is planned" with scenarios {
  (option, value) = each(
    ("--length", "0"),
    ("--length", "100.0001"),
    ("--length", "50000.001"),
    ("--loss", "0"),
    ("--loss", "nan"),
    ("--efficiency", "0"),
    ("--efficiency", "100.01"),
    ("--distortion", "-1"),
    ("--max-voltage", "-1"),
    ("--total-light", "-0.5"),
    ("--total-light", "nan"),
    ("--total-light", "17dBm"),
    ("--repeaters", "-1"),
    ("--aging", "0.11"),
    ("--aging", "nan"),
    ("--repairs", "1.5"),
    ("--repairs", "201"),
    ("--repair-loss", "nan"),
    ("--repair-cable", "1.0005"),
    ("--avoid", "30"),
    ("--avoid", "30-20"),
    ("--avoid", "-5-20"),
    ("--avoid", "30-100.001"),
  )
  with_tool(() => {
    result = plan("--length 100 --max-voltage 15 {option} {value}")
    expect result.exit_code == 2 and result.stdout == "" and result.stderr.contains(option)
  })
}

// The widths are at most 25.5 km, and eight of them can't make a stretch too long to cross.
type Stretches = List<(u16, u8)> where it.size <= 8

test "what's printed keeps the spec's rules" (
  extra_meters: u16,
  extra_volts: u8,
  stretches: Stretches,
) with scenarios {
  length = 700_000 + Int(extra_meters)
  limit = 1000 + 4 * Int(extra_volts)
  forbidden = stretches.map(((at, width)) => (10 * Int(at), 10 * Int(at) + 100 * Int(width)))
  avoid = forbidden.map(
    ((first, last)) => " --avoid {Thousandths.units(first)}-{Thousandths.units(last)}"
  )
  with_tool(() => {
    sizes = "--length {Thousandths.units(length)} --max-voltage {Thousandths.units(limit)}"
    output = plan("{sizes}{avoid.join("")}").stdout
    expect thousandths_in(line_of(output, "Feed"), 1) <= limit * 1000

    var spans = 0, total = 0
    for line in rows_of(output, "Repeater ") {
      spans += 1
      total += thousandths_in(line, 2)
      expect thousandths_in(line, 1) == total
      expect not forbidden.any(((first, last)) => first <= total <= last)
      expect thousandths_in(line, 4) >= thousandths_in(line_of(output, "Margin"), 1)
    }

    expect total == length
    expect spans * 1000 == thousandths_in(line_of(output, "Recommended"), 1) + 1000
  })
}

test "an aged cable is planned just as a new one with that loss, and says so" with scenarios {
  with_tool(() => {
    // Two layouts tie on this route, and as floats, 0.184 + 0.018 isn't quite 0.202.
    route = "--length 600 --max-voltage 15 --avoid 270-290 --avoid 400-420 --all"
    aged = plan("{route} --loss 0.184 --aging 0.018").stdout
    expect aged.lines()[1] == "Basis     end of life, with 10.80 dB of aging and 0 repairs"
    expect aged.contains("\nCost against capacity at end of life\n")

    shared = aged.lines()
      .filter(line => not line.starts_with("Basis") and not line.starts_with("First day"))
    expect shared.map(line => line.trim_suffix(" at end of life"))
      == plan("{route} --loss 0.202").stdout.lines()
  })
}

test "a signal that's too weak only once it has aged is refused at end of life" with scenarios {
  with_tool(() => {
    short = "--length 300 --max-voltage 0.5 --required-snr 27"
    expect plan(short).exit_code == 0

    weak = "is 0.18 dB short of the required signal at end of life"
    expect plan("{short} --aging 0.01") == refusal(
      1,
      "no design works: the nearest has 4 repeaters and {weak}, "
        + "with spans of up to 60.000 km and its light limited by the voltage",
    )

    shown = plan("{short} --aging 0.01 --repeaters 4")
    expect shown.exit_code == 1 and shown.stderr == "repeaters: this design {weak}\n"
  })
}

test "repairs raise the gains of the longest spans, and move no repeater" with scenarios {
  with_tool(() => {
    route = "--length 500 --max-voltage 0.9 --avoid 180-290 --repeaters 6"
    repaired = plan("{route} --repairs 3 --repair-loss 2.5").stdout
    expect repaired.lines()[1] == "Basis     end of life, with 0.00 dB of aging and 3 repairs"

    rows = rows_of(repaired, "Repeater  Position km  Span km  Repairs  Gain dB  Margin dB")
    expect rows.map(row => word_in(row, 3)).join(" ") == "0 0 0 1 0 1 1"
    expect rows.map(row => word_in(row, 4)).join(" ") == "9.30 9.30 9.30 19.55 10.85 13.35 13.35"

    unrepaired = plan(route).stdout
    for index, row in rows {
      expect rows_of(unrepaired, "Repeater ")[index].words().list()[..3] == row.words().list()[..3]
    }
  })
}

test "repeaters in short spans can't spare a long span its repairs" with scenarios {
  with_tool(() => {
    refused = plan("--length 300 --max-voltage 15 --repairs 8 --avoid 30-270")
    expect refused.exit_code == 1 and refused.stdout == ""
    expect refused.stderr.contains(" is 12.21 dB short of the required signal at end of life")
  })
}

test "a margin on the first day doesn't save a design that's too weak later" with scenarios {
  with_tool(() => {
    refused = plan("--length 9000 --max-voltage 15 --aging 0.005 --repairs 9 --required-snr 11.5")
    expect refused.exit_code == 1 and refused.stdout == ""
    expect refused.stderr.contains(" at end of life")
  })
}

test "a total light that's out of range, or above --max-light, is refused" with scenarios {
  (value, message) = each(
    ("-0.5", "--total-light: has to be from 0 to 30 dBm"),
    ("24", "--total-light gives each channel more than --max-light"),
  )
  with_tool(() => {
    expect plan("--length 600 --max-voltage 15 --total-light {value}")
      == refusal(2, "{message} (see --help)")
  })
}

test "a refusal says that the light was specified, unless it's for lack of power" with scenarios {
  with_tool(() => {
    nearest = "no design works: the nearest has"
    expect plan("--length 600 --max-voltage 15 --total-light 6 --required-snr 20") == refusal(
      1,
      "{nearest} 20 repeaters and is 3.46 dB short of the required signal, "
        + "with spans of up to 28.572 km and its light as specified",
    )

    unfed = "--length 1000 --max-voltage 0.7"
    expect plan(unfed).exit_code == 0

    weak = plan("{unfed} --total-light 23")
    expect weak.exit_code == 1
      and weak.stdout == ""
      and weak.stderr.starts_with("repeaters: {nearest}")
    expect weak.stderr.ends_with(", and one shore can't power another repeater\n")
  })
}

test "a count that one shore can't feed with the specified light is never shown" with scenarios {
  with_tool(() => {
    route = "--length 9000 --max-voltage 15"
    expect plan("{route} --repeaters 150").exit_code == 0

    // Each repeater draws 58.46 W, and 14,100 V across 9000 ohms can deliver 5522.5 W.
    reason = "Tried up to 94 repeaters: one shore can't power another repeater."
    expect plan("{route} --total-light 17 --repeaters 95") == refusal(1, "no such design. {reason}")

    rows = rows_of(plan("{route} --total-light 17 --all").stdout, "Repeaters ")
    expect rows.size == 95 and rows[94].ends_with("recommended")
    for row in rows {
      expect word_in(row, 1) == "-3.79" and thousandths_in(row, 3) <= 15_000_000
    }
  })
}
