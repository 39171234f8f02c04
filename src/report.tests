import random
import ./printed { line_of, number_in, rows_of, word_in }
import ./route { Stretch }
import ./samples { carrying_little, drawn_cable, pacific, random_cable, random_light }

// True if that number is `value`, rounded to two places.
fn shows(line: Str, index: Int, value: F64) -> Bool {
  number_in(line, index).is_near(value, 0.00501)
}

// The same, except that a margin just below zero has to be shown as a hundredth short.
fn shows_margin(line: Str, index: Int, margin_db: F64) -> Bool {
  shows(line, index, if -0.01 < margin_db < 0.0 { -0.01 } else { margin_db })
}

// True if that number is `millivolts`, rounded up to a volt.
fn shows_volts(line: Str, index: Int, millivolts: Int) -> Bool {
  0.0 <= number_in(line, index) * 1000.0 - F64(millivolts) < 1000.0
}

test "a design is printed with its own figures and positions" (seed: u32) {
  var rng = random.new(seed)
  cable = random_cable(edit rng, :no_wear, each(:chosen, :specified))
  study = Study.of(cable)
  count = rng.below(study.designs.size)
  design = study.designs[count]
  text = Report.of(study, count, false).text

  expect text.lines()[0].contains(": {count} repeater")
  expect shows(line_of(text, "Capacity"), 1, F64(design.megabits_per_second) / 1e6)
  expect shows(line_of(text, "Cost  "), 1, F64(design.dollars) / 1e6)
  expect number_in(line_of(text, "Light"), 1).is_near(F64(design.light) / 1e6, 1e-9)
  expect line_of(text, "Light").contains(design.light_limit.name)
  expect shows(line_of(text, "Signal"), 1, design.quality.snr_db)
  expect shows_margin(line_of(text, "Margin"), 1, design.quality.margin_db)
  expect shows(line_of(text, "Margin"), 5, cable.optics.required_snr_db)
  if count > 0 {
    total = line_of(text, "Feed")
    expect shows_volts(total, 1, design.feed.millivolts())
    expect number_in(total, 4).is_near(F64(design.feed.milliamps) / 1000.0, 1e-9)
    expect shows_volts(total, 10, cable.supply.max_millivolts)

    parts = line_of(text, "          (conductor")
    expect shows_volts(parts, 1, design.feed.conductor_millivolts)
    expect shows_volts(parts, 4, design.feed.repeater_millivolts)
    expect shows_volts(parts, 8, design.feed.earth_millivolts)
  }

  rows = rows_of(text, "Repeater ")
  ends = design.layout.positions + [cable.route.length]
  expect rows.size == count + 1 and shows_margin(rows[count], 4, design.quality.margin_db)
  for index, row in rows {
    expect number_in(row, 1).is_near(F64(ends[index]) / 1000.0, 1e-9)
  }
}

test "each row of the tradeoff has its own count's figures and remarks" (seed: u32) {
  study = Study.of(drawn_cable(seed, :no_wear, each(:chosen, :specified)))
  rows = rows_of(Report.of(study, 0, true).text, "Repeaters ")
  expect rows.size == study.designs.size
  for count, design in study.designs {
    row = rows[count]
    expect number_in(row, 0) == F64(count)
    expect shows(row, 1, 10.0 * (F64(design.light) / 1e6).log10())
    expect shows_margin(row, 2, design.quality.margin_db)
    expect shows_volts(row, 3, design.feed.millivolts())
    expect shows(row, 4, F64(design.megabits_per_second) / 1e6)
    expect shows(row, 5, F64(design.dollars) / 1e6)

    is_weak = design.quality.margin_db < 0.0
    expect row.contains("too weak") == is_weak
    expect (word_in(row, 6) == "-") == (is_weak or design.megabits_per_second == 0)
    expect row.contains("recommended") == (study.recommended()?.layout == design.layout)
  }
}

test "the tradeoff has 12 of the worthwhile counts, or all if there are fewer, and the best value" (
  seed: u32,
) {
  study = Study.of(drawn_cable(seed, :no_wear, :chosen))
  worthwhile = study.worthwhile_counts()
  text = Report.of(study, 0, false).text
  rows = rows_of(text, "Repeaters ")
  expect text.contains("Cost against capacity") == not worthwhile.is_empty()
  expect rows.all(row => worthwhile.any(count => F64(count) == number_in(row, 0)))
  expect rows.count(row => not row.ends_with("best value")) <= 12
  expect rows.size >= min(worthwhile.size, 12)
}

test "the best value works, carries something, and costs the least for what it carries" (
  seed: u32,
  carries_little: Bool,
) {
  var cable = drawn_cable(seed, :no_wear, :chosen)
  if carries_little {
    cable = carrying_little(cable, cable.optics.noise_figure_db + 25.0)
  }

  study = Study.of(cable)
  useful = study.designs.filter(it => it.quality.margin_db >= 0.0 and it.megabits_per_second > 0)
  rows = rows_of(Report.of(study, 0, true).text, "Repeaters ")
  expect rows.count(row => row.contains("best value")) == min(useful.size, 1)
  if rows.find_where(row => row.contains("best value")) is some(count) {
    best = study.designs[count]
    expect best.quality.margin_db >= 0.0 and best.megabits_per_second > 0
    for other in useful {
      expect best.dollars * other.megabits_per_second <= other.dollars * best.megabits_per_second
    }
  }
}

test "a margin reads as negative just when it is, however near it is to nothing" (seed: u32) {
  var rng = random.new(seed)
  var cable = random_cable(edit rng, :no_wear, :chosen)
  signals = Study.of(cable).designs.map(design => design.quality.snr_db)
  count = signals.find_max_by(signal => signal) else panic("there's a design")
  missed_by = F64(rng.below(3) - 1) * F64(10).pow(-9.0 * rng.float())
  cable.optics.required_snr_db = signals[count] + missed_by
  study = Study.of(cable)
  is_weak = missed_by > 0.0

  shown = Report.of(study, count, true)
  expect (number_in(line_of(shown.text, "Margin"), 1) < 0.0) == is_weak
  expect (number_in(rows_of(shown.text, "Repeater ")[count], 4) < 0.0) == is_weak
  for row in rows_of(shown.text, "Repeaters ") {
    expect (number_in(row, 2) < 0.0) == row.contains("too weak")
  }

  for problem in [shown.problem, Report.of(study, none, false).problem] {
    shortfall = (problem else "").cut_text(" is ").1
    expect (shortfall is some(words) and number_in(words, 0) > 0.0) == is_weak
  }
}

test "a figure has a minus sign only if it reads as less than zero" (seed: u32) {
  var rng = random.new(seed)
  var cable = random_cable(edit rng, :repairs_up_to(3), :chosen)

  // A planner may type a zero as -0.
  if rng.below(4) == 0 { cable.optics.required_snr_db = -0.0 }
  if rng.below(4) == 0 { cable.wear.aging_db_per_km = -0.0 }

  cable.optics.max_light = 2_000_000
  light = random_light(edit rng, cable)
  cable.specified_light = light
  quality = Study.of(cable).designs[0].quality

  // Each figure that can fall below zero is brought to within a hundredth of it, on either side.
  hair_db = (rng.float() - 0.5) * 0.02
  hair = F64(10).pow(hair_db / 10.0)
  (label, index) = each(("Light", 3), ("Signal", 1), ("Signal", 3), ("Signal", 7))
  if label == "Light" {
    cable.specified_light = (1e6 * hair).round().to_int_clamped(1, 2_000_000)
  } else if index == 7 {
    cable.optics.distortion_per_square_watt = (1e9 / F64(light)).pow(2.0) / hair
  } else {
    cable.optics.noise_figure_db += quality.over_noise_db - hair_db
    cable.optics.distortion_per_square_watt = 0.0
  }

  report = Report.of(Study.of(cable), 0, true)
  expect number_in(line_of(report.text, label), index).is_near(hair_db, 0.00501)
  for word in "{report.text} {report.problem else ""}".words() {
    figure = word.trim_chars(ascii_set("($,)"))
    if figure.to_float() is some(value) { expect figure.starts_with("-") == (value < 0.0) }
  }
}

test "a long list of counts is spread from its first to its last" {
  expect spread([1, 2, 3], 3) == [1, 2, 3]
  expect spread([1, 2, 3, 4], 3) == [1, 2, 4]
}

test "a design that carries nothing has no cost per Tb/s" {
  cable = carrying_little(pacific, noise_figure_db: 25.0)
  rows = rows_of(Report.of(Study.of(cable), none, false).text, "Repeaters ")
  expect rows.size == 1 and word_in(rows[0], 6) == "-"
  expect not rows[0].contains("best value")
}

test "a refusal blames the end of the study only if more repeaters might have helped" {
  var cable = pacific
  cable.route.forbidden = [Stretch { first: 0, last: 6_000_000 }]
  expect Report.of(Study.of(cable), none, false).problem?.contains("with spans of up to") == true

  cable.route.forbidden = []
  cable.supply.max_millivolts = 8_000_000
  cable.optics.required_snr_db = 20.0
  expect Study.of(cable).end == :no_power
  expect Report.of(Study.of(cable), none, false).problem?.contains("with spans of up to") == true
}

test "wear is printed with its own figures, and only if there is any" (seed: u32) {
  var rng = random.new(seed)
  cable = random_cable(edit rng, each(:aging, :repairs_up_to(200)), :chosen)
  study = Study.of(cable)
  count = rng.below(study.designs.size)
  design = study.designs[count]
  text = Report.of(study, count, true).text
  is_worn = cable.wear.aging_db_per_km > 0.0 or cable.wear.repairs > 0
  for words in ["\nBasis ", "\nFirst day ", " at end of life\n"] {
    expect text.contains(words) == is_worn
  }

  expect text.contains("Repairs") == (cable.wear.repairs > 0)
  if not is_worn { return }

  basis = line_of(text, "Basis")
  expect shows(basis, 5, cable.wear.aging_db_per_km * F64(cable.route.length) / 1000.0)
  expect number_in(basis, 10) == F64(cable.wear.repairs)

  day = FirstDay.of(cable, design)
  line = line_of(text, "First day")
  expect shows(line, 2, F64(day.megabits_per_second) / 1e6)
  expect shows_margin(line, 5, day.quality.margin_db)
  expect line.ends_with(" dB, no feed") == (count == 0)
  if count > 0 {
    expect shows_volts(line, 7, day.feed.millivolts())
    expect number_in(line, 10).is_near(F64(day.feed.milliamps) / 1000.0, 1e-9)
    expect number_in(line, 10) == number_in(line_of(text, "Feed"), 4)
  }

  if cable.wear.repairs == 0 { return }
  rows = rows_of(text, "Repeater ")
  db_per_km = cable.optics.loss_db_per_meter * 1000.0 + cable.wear.aging_db_per_km
  expect rows.sum(row => number_in(row, 3)) == F64(cable.wear.repairs)
  expect shows_margin(rows[count], 5, design.quality.margin_db)
  for row in rows {
    repairs_db = number_in(row, 3) * cable.wear.db_per_repair
    expect shows(row, 4, number_in(row, 2) * db_per_km + repairs_db)
  }
}
