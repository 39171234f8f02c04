import ./samples { pacific }

test "every option reaches the cable in the right unit" {
  arguments = "--length 1.001 --loss 0.5 --noise-figure 2 --efficiency 3.25 --distortion 4"
    + " --max-voltage 5.5 --avoid 0.25-0.5 --fiber-pairs 6 --channels 7 --symbol-rate 8"
    + " --max-light 0.9 --required-snr 10 --coding-gap 11 --resistance 1.2 --max-current 1.3"
    + " --overhead 14 --earth-potential 0.15 --cable-cost 16 --repeater-cost 17"
    + " --aging 0.018 --repairs 19 --repair-loss 2.5 --repair-cable 0.021"
    + " --total-light 3"
  cable = cli.parse<Options>("repeaters", arguments.words().list()).cable()
  expect cable == Cable {
    route: Route { length: 1001, forbidden: [Stretch { first: 250, last: 500 }] },
    optics: Optics {
      loss_db_per_meter: 0.0005,
      noise_figure_db: 2.0,
      distortion_per_square_watt: 4.0,
      max_light: 900_000,
      fiber_pairs: 6,
      channels: 7,
      symbols_per_second: 8e9,
      required_snr_db: 10.0,
      coding_gap_db: 11.0,
    },
    specified_light: 285_037,
    supply: Supply {
      max_millivolts: 5_500_000,
      max_milliamps: 1300,
      milliohms_per_km: 1200,
      earth_millivolts_per_km: 150,
    },
    wear: Wear { aging_db_per_km: 0.018, repairs: 19, db_per_repair: 2.5, meters_per_repair: 21 },
    efficiency: 325,
    overhead_milliwatts: 14_000,
    dollars_per_km: 16,
    dollars_per_repeater: 17,
  }
}

const equipment = "--loss 0.2 --noise-figure 5 --efficiency 3 --distortion 300 --max-voltage 15"

fn route_of(arguments: Str) -> Route {
  words = "{equipment} {arguments}"
  cli.parse<Options>("repeaters", words.words().list()).cable().route
}

test "a stretch reaches the route even if it's one point, a repeat or at a shore" {
  route = route_of("--length 100 --avoid 50-50 --avoid 99.999-100 --avoid 0-0 --avoid 50-50")
  expect route.forbidden.map(stretch => (stretch.first, stretch.last))
    == [(50_000, 50_000), (99_999, 100_000), (0, 0), (50_000, 50_000)]
}

fn typed_km(meters: Meters) -> Text { "{meters / 1000}.{(meters % 1000).zero_pad(3)}" }

test "any stretches that are typed reach the route, to the meter" (stretches: List<Stretch>) {
  avoid = stretches.map(stretch => "--avoid {typed_km(stretch.first)}-{typed_km(stretch.last)}")
  expect route_of("--length 50000 {avoid.join(" ")}").forbidden == stretches
}

test "a stretch reads back as it's shown" (range: KmRange) {
  expect KmRange.read(range.text()) == range
}

test "the defaults are those of the sample cable" {
  arguments = "--length 9000 --loss 0.155 --noise-figure 4.5 --efficiency 3 --distortion 300"
    + " --max-voltage 15"
  expect cli.parse<Options>("repeaters", arguments.words().list()).cable() == pacific
}

fn accepts(option: Str, value: Str) -> Bool {
  words = "{equipment} --length 100 {option} {value}"
  _ = cli.parse<Options>("repeaters", words.words().list()) catch _ { return false }
  true
}

test "each option takes both ends of its range, and nothing beyond them" {
  (option, below, lowest, highest, above) = each(
    ("--length", "0", "0.001", "50000", "50000.001"),
    ("--loss", "0", "0.000001", "1", "1.001"),
    ("--noise-figure", "-0.001", "0", "50", "50.001"),
    ("--efficiency", "0.09", "0.1", "100", "100.01"),
    ("--distortion", "-0.001", "0", "1000000", "1000001"),
    ("--max-voltage", "-0.001", "0", "1000", "1000.001"),
    ("--fiber-pairs", "0", "1", "100", "101"),
    ("--channels", "0", "1", "1000", "1001"),
    ("--symbol-rate", "0.999", "1", "1000", "1000.001"),
    ("--max-light", "0", "0.001", "100", "100.001"),
    ("--required-snr", "-0.001", "0", "50", "50.001"),
    ("--coding-gap", "-0.001", "0", "50", "50.001"),
    ("--resistance", "0", "0.001", "100", "100.001"),
    ("--max-current", "0", "0.001", "100", "100.001"),
    ("--overhead", "-0.001", "0", "1000", "1000.001"),
    ("--earth-potential", "-0.001", "0", "100", "100.001"),
    ("--aging", "-0.001", "0", "0.1", "0.1001"),
    ("--repairs", "-1", "0", "200", "201"),
    ("--repair-loss", "-0.001", "0", "10", "10.001"),
    ("--repair-cable", "-0.001", "0", "100", "100.001"),
    ("--cable-cost", "-1", "0", "1000000000", "1000000001"),
    ("--repeater-cost", "-1", "0", "1000000000", "1000000001"),
  )
  expect accepts(option, lowest) and accepts(option, highest)
  expect not accepts(option, below) and not accepts(option, above)
}

test "a value that's finer than its option's unit is refused, and not rounded" {
  (option, value) = each(
    ("--avoid", "10.0005-20"),
    ("--avoid", "10-20.0005"),
    ("--max-voltage", "14.9995"),
    ("--max-current", "1.4995"),
    ("--resistance", "1.0005"),
    ("--max-light", "1.0005"),
    ("--overhead", "5.0005"),
    ("--earth-potential", "0.1005"),
    ("--efficiency", "3.005"),
    ("--repair-cable", "1.0005"),
  )
  expect not accepts(option, value)
}

test "--total-light takes 0 to 30 dBm" {
  option = "--max-light 100 --total-light"
  expect accepts(option, "0") and accepts(option, "30")
  expect not accepts(option, "-0.001") and not accepts(option, "30.001")
}

test "a channel's light, once it's rounded, may equal --max-light but not pass it" {
  // These are 1 mW, 0.46 nW more and 0.69 nW more.
  option = "--channels 100 --max-light 1 --total-light"
  expect accepts(option, "20") and accepts(option, "20.000002")
  expect not accepts(option, "20.000003")

  expect accepts("--channels 10 --max-light 100 --total-light", "30")
  expect not accepts("--channels 1 --max-light 100 --total-light", "30")
}
