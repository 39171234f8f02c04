// The light: how noise and distortion build up along a cable, and how much data is left.
//
// Every amplifier restores each channel to the same power. It adds noise in proportion to its gain,
// and every span adds distortion in proportion to the cube of that power.
import ./decibels
import ./feed { Nanowatts }

const photon_joules = 1.2816e-19  // At a wavelength of 1550 nm.

pub type FiberPairs = Int where 1 <= it <= 100
pub type Channels = Int where 1 <= it <= 1000

pub data Optics {
  loss_db_per_meter: F64,
  noise_figure_db: F64,
  distortion_per_square_watt: F64,
  max_light: Nanowatts,
  fiber_pairs: FiberPairs,
  channels: Channels,  // In each fiber.
  symbols_per_second: F64,
  required_snr_db: F64,
  coding_gap_db: F64,
}

// The path of the light from the sending shore to the output of some amplifier.
pub data Chain { spans: Size, total_gain_db: F64 }

// The ratios of a channel's signal to its noise, to its distortion and to both, and how far the
// last is above what the receivers need.
pub data Quality { over_noise_db: F64, over_distortion_db: F64, snr_db: F64, margin_db: F64 }

pub fn dbm(light: Nanowatts) -> F64 { decibels.from_ratio(F64(light) / 1e6) }

// Returns one channel's share of a fiber's total power, to the nearest nanowatt with a half rounded
// up, or none if that's out of range. A share can only end in exactly a half at a multiple of 10
// dBm, where `pow` is exact and `decibels.to_ratio` isn't.
pub fn channel_light(total_dbm: F64, channels: Channels) -> Nanowatts? {
  total_nanowatts = F64(10).pow(total_dbm / 10.0) * 1e6
  Nanowatts.of(try (total_nanowatts / F64(channels)).round().to_int())
}

fn Optics.noise_db_watts(self, chain: Chain) -> F64 {
  decibels.from_ratio(photon_joules * @symbols_per_second) + @noise_figure_db + chain.total_gain_db
}

// Returns the distortion that a channel of one watt would gather.
fn Optics.distortion_db_watts(self, chain: Chain) -> F64 {
  decibels.from_ratio(F64(chain.spans) * @distortion_per_square_watt)
}

pub fn Optics.quality(self, chain: Chain, light: Nanowatts) -> Quality {
  claim identical(result.margin_db, result.snr_db - @required_snr_db)

  light_db_watts = dbm(light) - 30.0
  over_noise_db = light_db_watts - @noise_db_watts(chain)
  over_distortion_db = -2.0 * light_db_watts - @distortion_db_watts(chain)
  snr_db = -decibels.add(-over_noise_db, -over_distortion_db)
  Quality { over_noise_db, over_distortion_db, snr_db, margin_db: snr_db - @required_snr_db }
}

// Returns the power that gives the clearest signal, within what an amplifier can emit. The signal
// improves with power until the distortion is half of the noise, and then gets worse.
pub fn Optics.clearest_light(self, chain: Chain) -> Nanowatts {
  cube_db = @noise_db_watts(chain) - @distortion_db_watts(chain) - decibels.from_ratio(2.0)
  (decibels.to_ratio(cube_db / 3.0) * 1e9).round().to_int_clamped(1, @max_light)
}

// Returns the capacity in one direction: Shannon's limit on two polarizations, less the coding gap.
pub fn Optics.megabits_per_second(self, quality: Quality) -> Int {
  bits_per_symbol = 2.0 * (1.0 + decibels.to_ratio(quality.snr_db - @coding_gap_db)).log2()
  bits = F64(@fiber_pairs * @channels) * @symbols_per_second * bits_per_symbol
  (bits / 1e6).floor().to_int() else panic("every amplifier adds noise, so capacity is finite")
}
