// A cable that several modules' tests share.
import ./feed { Supply }
import ./optics { Optics }
import ./planner { Cable }
import ./route { Route }

pub const pacific = Cable {
  route: Route { length: 9_000_000, forbidden: [] },
  optics: Optics {
    loss_db_per_meter: 0.155e-3,
    noise_figure_db: 4.5,
    distortion_per_square_watt: 300.0,
    max_light: 2_000_000,
    fiber_pairs: 16,
    channels: 120,
    symbols_per_second: 35e9,
    required_snr_db: 6.0,
    coding_gap_db: 3.0,
  },
  supply: Supply {
    max_millivolts: 15_000_000,
    max_milliamps: 1500,
    milliohms_per_km: 1000,
    earth_millivolts_per_km: 100,
  },
  efficiency: 300,
  overhead_milliwatts: 5000,
  dollars_per_km: 20_000,
  dollars_per_repeater: 400_000,
}
