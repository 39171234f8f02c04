const typical = Optics {
  loss_db_per_meter: 0.16e-3,
  noise_figure_db: 5.0,
  distortion_per_square_watt: 300.0,
  max_light: 2_000_000,
  fiber_pairs: 10,
  channels: 100,
  symbols_per_second: 12.5e9,
  required_snr_db: 6.0,
  coding_gap_db: 3.0,
}

// A hundred spans that each lose 10 dB.
const ocean = Chain { spans: 100, total_gain_db: 30.0 }

test "the noise matches the textbook's 58 + power - noise figure - span loss - 10 log(spans)" {
  expect typical.quality(ocean, 1_000_000).over_noise_db.is_near(57.95 - 5.0 - 10.0 - 20.0, 0.01)
}

test "noise and distortion add up as powers" {
  // At 1 mW, the noise is 5.066 µW and the distortion is 30 µW.
  quality = typical.quality(ocean, 1_000_000)
  expect quality.over_distortion_db.is_near(15.229, 0.001)
  expect quality.snr_db.is_near(14.551, 0.001)
  expect quality.margin_db.is_near(8.551, 0.001)
}

test "weaker light and stronger light are both worse than the clearest" {
  best = typical.clearest_light(ocean)
  other = best + each(-100_000, -2, 2, 100_000)
  expect typical.quality(ocean, other).snr_db < typical.quality(ocean, best).snr_db
}

test "without distortion, the amplifier's limit is the clearest light" {
  linear = Optics { ..typical, distortion_per_square_watt: 0.0 }
  expect linear.clearest_light(ocean) == 2_000_000
  expect linear.quality(ocean, 1000).snr_db == linear.quality(ocean, 1000).over_noise_db
}

test "a signal that's just the coding gap above its noise carries a bit on each polarization" {
  quality = Quality { ..typical.quality(ocean, 1), snr_db: 3.0 }
  expect typical.megabits_per_second(quality) == 1000 * 12_500 * 2
}

test "a loss that overflows a float as a ratio leaves no capacity" {
  chain = Chain { spans: 1, total_gain_db: 50_000.0 }
  quality = typical.quality(chain, typical.clearest_light(chain))
  expect quality.margin_db.is_finite() and typical.megabits_per_second(quality) == 0
}

test channel_light {
  17.0, 120 => 417_656
  18.5, 120 => 589_955
  0.0, 1000 => 1000
  30.0, 10  => 100_000_000
  30.0, 9   => none
}

test "a whole number of milliwatts is shared exactly, with a half rounded up" {
  (total_dbm, total_nanowatts) =
    each((0.0, 1_000_000), (10.0, 10_000_000), (20.0, 100_000_000), (30.0, 1_000_000_000))
  for channels in 1..=1000 {
    nearest = (2 * total_nanowatts + channels) / (2 * channels)
    expect channel_light(total_dbm, channels) == Nanowatts.of(nearest)
  }
}

test "any total is within half a nanowatt for each channel of what they carry" (
  step: u16,
  channels: Channels,
) {
  total_dbm = 20.0 * F64(step) / 65_535.0
  light = channel_light(total_dbm, channels) else panic("100 mW is in range")
  expect dbm_of(F64(light) - 0.5, channels) <= total_dbm + 1e-12
  expect dbm_of(F64(light) + 0.5, channels) >= total_dbm - 1e-12
}

fn dbm_of(nanowatts: F64, channels: Channels) -> F64 {
  10.0 * (nanowatts * F64(channels) / 1e6).log10()
}
