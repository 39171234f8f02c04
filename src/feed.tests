// At 1 mW, each of these 100 repeaters draws 2000 * 1 mW / 2.5% + 10 W = 90 W. The conductor has
// 9000 ohms.
const pacific = Circuit {
  supply: Supply {
    max_millivolts: 18_900_000,
    max_milliamps: 2000,
    milliohms_per_km: 1000,
    earth_millivolts_per_km: 100,
  },
  repeater: Repeater { signals: 2000, efficiency: 250, overhead_milliwatts: 10_000 },
  repeaters: 100,
  length: 9_000_000,
}

test "the best current shares the voltage equally between the conductor and the repeaters" {
  expect pacific.feed(1_000_000) == Feed {
    milliamps: 1000,
    conductor_millivolts: 9_000_000,
    repeater_millivolts: 9_000_000,
    earth_millivolts: 900_000,
  }
}

test "a limit on the current raises the voltage" {
  var circuit = pacific
  circuit.supply.max_milliamps = 500
  expect circuit.feed(1_000_000).milliamps == 500
  expect circuit.feed(1_000_000).millivolts() == 4_500_000 + 18_000_000 + 900_000
}

test "repair cable adds resistance, and no earth potential" {
  // Four times the resistance halves the best current.
  expect Circuit { ..pacific, repair_meters: 27_000_000 }.feed(1_000_000) == Feed {
    milliamps: 500,
    conductor_millivolts: 18_000_000,
    repeater_millivolts: 18_000_000,
    earth_millivolts: 900_000,
  }
}

test "the light may use the last millivolt, and no more" {
  expect pacific.most_light(700_000) == 700_000
  expect pacific.most_light(5_000_000) == 1_000_000
}

test "there's no light if the overhead takes all the power" {
  expect Circuit { ..pacific, repeaters: 900 }.most_light(1_000_000) is none
}

test "a cable without repeaters needs no feed" {
  expect Circuit { ..pacific, repeaters: 0 }.feed(1_000_000).millivolts() == 0
}

test "no other current needs less voltage, apart from rounding to millivolts" {
  repeaters = each(1, 37, 400)
  light = each(1, 333_333, 9_000_000)
  watts = F64(repeaters) * (2000.0 * F64(light) * 1e-9 / 0.025 + 10.0)
  chosen = F64(Circuit { ..pacific, repeaters }.feed(light).millivolts()) / 1000.0
  for milliamps in 1..=2000 {
    amps = F64(milliamps) / 1000.0
    expect chosen <= amps * 9000.0 + watts / amps + 900.0 + 0.003
  }
}

// With a million microohms, the ratio of power to resistance is the microwatts.
test best_milliamps {
  0, 1_000_000, 10                          => 1
  11, 1_000_000, 10                         => 3
  12, 1_000_000, 10                         => 4
  89, 1_000_000, 10                         => 9
  90, 1_000_000, 10                         => 10
  5, 0, 10                                  => 10
  9_000_000_000_000_000_000, 1, 100_000     => 100_000
  1_000_000_000, 5_000_000_000_000, 100_000 => 14
}
