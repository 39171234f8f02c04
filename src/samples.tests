// Cables that several modules' tests share.
import random
import ./cable { Cable }
import ./feed { Nanowatts, Supply }
import ./optics { Optics }
import ./route { Route, Stretch }
import ./wear { Wear }

pub const pacific = Cable {
  route: Route { length: 9_000_000, forbidden: [] },
  optics: Optics {
    loss_db_per_meter: 0.155e-3,
    noise_figure_db: 4.5,
    distortion_per_square_watt: 300.0,
    max_light: 2_000_000,
    fiber_pairs: 16,
    channels: 120,
    symbols_per_second: 35e9,
    required_snr_db: 6.0,
    coding_gap_db: 3.0,
  },
  supply: Supply {
    max_millivolts: 15_000_000,
    max_milliamps: 1500,
    milliohms_per_km: 1000,
    earth_millivolts_per_km: 100,
  },
  wear: Wear { db_per_repair: 3.0, meters_per_repair: 10_000 },
  efficiency: 300,
  overhead_milliwatts: 5000,
  dollars_per_km: 20_000,
  dollars_per_repeater: 400_000,
}

// Returns a cable of 200 to 1,200 km that has most of the sample's equipment, and always a design.
pub fn random_regional_cable(edit rng: random.Rng) -> Cable {
  var cable = pacific
  cable.route.length = 200_000 + rng.below(1_000_000)
  for _ in 0..rng.below(6) {
    first = rng.below(cable.route.length - 70_000)
    cable.route.forbidden.push(Stretch { first, last: first + rng.below(70_000) })
  }

  cable.supply.max_millivolts = 1_000_000 + rng.below(4_000_000)
  cable.supply.max_milliamps = 300 + rng.below(2000)
  cable.optics.distortion_per_square_watt = F64(rng.below(4)) * 300.0
  cable.optics.required_snr_db = 0.0
  cable
}

// The wear to draw for a cable. Aging may come out as none, and comes with repairs too.
pub type DrawnWear = no_wear | aging | repairs_up_to(Int)

// Whether each design chooses its own light, or one is drawn for them all.
pub type DrawnLight = chosen | specified

// Returns a short cable with random equipment, and the kinds of wear and light that are asked for.
pub fn random_cable(edit rng: random.Rng, wear: DrawnWear, light: DrawnLight) -> Cable {
  var cable = random_equipment(edit rng)
  cable.wear = match wear {
    :no_wear => Wear {}
    :aging => random_wear(edit rng, 0)
    :repairs_up_to(most) => random_wear(edit rng, most)
  }

  if light == :specified { cable.specified_light = random_light(edit rng, cable) }
  cable
}

// The same, for a test that draws nothing else.
pub fn drawn_cable(seed: u32, wear: DrawnWear, light: DrawnLight) -> Cable {
  var rng = random.new(seed)
  random_cable(edit rng, wear, light)
}

// Returns a cable of up to 400 km in which all the equipment differs from the sample's.
fn random_equipment(edit rng: random.Rng) -> Cable {
  length = 1 + rng.below(400_000)
  first = rng.below(length)
  stretch = Stretch { first, last: min(first + rng.below(100_000), length) }
  Cable {
    route: Route { length, forbidden: [stretch] },
    optics: Optics {
      loss_db_per_meter: 0.1e-3 + rng.float() * 0.3e-3,
      noise_figure_db: rng.float() * 10.0,
      distortion_per_square_watt: F64(rng.below(5)) * 250.0,
      max_light: 1000 * (1 + rng.below(3000)),
      fiber_pairs: 1 + rng.below(24),
      channels: 1 + rng.below(200),
      symbols_per_second: (1.0 + rng.float() * 100.0) * 1e9,
      required_snr_db: rng.float() * 30.0,
      coding_gap_db: rng.float() * 6.0,
    },
    supply: Supply {
      max_millivolts: 1000 * rng.below(1500),
      max_milliamps: 1 + rng.below(2000),
      milliohms_per_km: 1 + rng.below(3000),
      earth_millivolts_per_km: rng.below(300),
    },
    wear: Wear {},
    efficiency: 10 + rng.below(1000),
    overhead_milliwatts: rng.below(20_000),
    dollars_per_km: rng.below(50_000),
    dollars_per_repeater: rng.below(1_000_000),
  }
}

// Returns some aging or none, and up to `most_repairs` repairs.
fn random_wear(edit rng: random.Rng, most_repairs: Int) -> Wear {
  Wear {
    aging_db_per_km: F64(rng.below(2)) * rng.float() * 0.1,
    repairs: rng.below(most_repairs + 1),
    db_per_repair: F64(rng.below(21)) / 2.0,
    meters_per_repair: rng.below(1 + Int(10).pow(rng.below(6))),
  }
}

// Returns a light that the cable's amplifiers can emit.
pub fn random_light(edit rng: random.Rng, cable: Cable) -> Nanowatts {
  1 + rng.below(cable.optics.max_light)
}

// Returns the cable with one slow channel and a wide coding gap, and receivers that take any signal
// above the noise. It carries so little that in whole Mb/s, counts often tie or carry nothing.
pub fn carrying_little(take cable: Cable, noise_figure_db: F64) -> Cable {
  cable.optics.fiber_pairs = 1
  cable.optics.channels = 1
  cable.optics.symbols_per_second = 1e9
  cable.optics.noise_figure_db = noise_figure_db
  cable.optics.required_snr_db = 0.0
  cable.optics.coding_gap_db = 50.0
  cable
}
