// The command line, in the units that planners use. Each range is far wider than real equipment
// needs, and keeps the exact arithmetic from overflowing.
import cli
import ./cable { Cable, Dollars }
import ./feed { Supply }
import ./optics { Channels, FiberPairs, Optics }
import ./planner { Study }
import ./route { Meters, Route, Stretch }
import ./wear { Repairs, Wear }

type Thousandths = Decimal(3)
type Hundredths = Decimal(2)

type Length = Thousandths where 0.001 <= it <= 50_000, "has to be from 0.001 to 50000 km"
type Loss = F64 where 0.0 < it <= 1.0, "has to be above 0 and at most 1 dB/km"
type Decibels = F64 where 0.0 <= it <= 50.0, "has to be from 0 to 50 dB"
type TotalLight = F64 where 0.0 <= it <= 30.0, "has to be from 0 to 30 dBm"
type Percent = Hundredths where 0.1 <= it <= 100, "has to be from 0.1 to 100 percent"
type Distortion = F64 where 0.0 <= it <= 1e6, "has to be from 0 to 1000000 per square watt"
type Kilovolts = Thousandths where 0 <= it <= 1000, "has to be from 0 to 1000 kV"
type Gigabaud = F64 where 1.0 <= it <= 1000.0, "has to be from 1 to 1000 GBd"
type Count = Int where it >= 0, "can't be negative"
type Positive = Thousandths where 0.001 <= it <= 100, "has to be from 0.001 to 100"
type Watts = Thousandths where 0 <= it <= 1000, "has to be from 0 to 1000 W"
type VoltsPerKm = Thousandths where 0 <= it <= 100, "has to be from 0 to 100 V/km"
type Aging = F64 where 0.0 <= it <= 0.1, "has to be from 0 to 0.1 dB/km"
type RepairLoss = F64 where 0.0 <= it <= 10.0, "has to be from 0 to 10 dB"
type RepairCable = Thousandths where 0 <= it <= 100, "has to be from 0 to 100 km"

// Chooses the repeater positions and the light power that give an undersea cable the most capacity
// that one shore can power.
pub data Options {
  length: Length,                     // the route's length
  loss: Loss,                         // the fiber's loss
  noise_figure: Decibels,             // each amplifier's noise figure
  efficiency: Percent,                // an amplifier's light out for its electricity in
  distortion: Distortion,             // a span adds this times the cube of a channel's watts
  max_voltage: Kilovolts,             // the most that one shore may supply
  avoid: List<KmRange>,               // a stretch where no repeater may lie, ends included
  fiber_pairs: FiberPairs = 16,       // pairs of fibers, with one fiber for each direction
  channels: Channels = 120,           // channels in each fiber
  symbol_rate: Gigabaud = 35.0,       // each channel's symbol rate
  max_light: Positive = 2,            // the most that an amplifier emits in each channel
  total_light: TotalLight?,           // an amplifier's set output, for all of one fiber's channels
  required_snr: Decibels = 6.0,       // the signal-to-noise ratio that the receivers need
  coding_gap: Decibels = 3.0,         // how far the receivers fall short of Shannon's limit
  resistance: Positive = 1,           // the power conductor's resistance
  max_current: Positive = 1.5,        // the most current that the cable may carry
  overhead: Watts = 5,                // what a repeater draws apart from making light
  earth_potential: VoltsPerKm = 0.1,  // the allowance for magnetic storms
  aging: Aging = 0.0,                 // the loss that the fiber gains over its life
  repairs: Repairs = 0,               // the repairs to allow for
  repair_loss: RepairLoss = 3.0,      // all the loss that one repair adds to its span
  repair_cable: RepairCable = 10,     // the cable that one repair adds
  cable_cost: Dollars = 20_000,       // the cost of a kilometer of laid cable
  repeater_cost: Dollars = 400_000,   // the cost of a repeater
  repeaters: Count?,                  // show the design with this many repeaters
  all: Bool,                          // list every repeater count that was tried
}
  where avoid.all(range => range.stretch.last <= length.units),
    "a stretch to --avoid goes past the end of the route",
    total_light is not some(dbm)
      or (optics.channel_light(dbm, channels) is some(light) and light <= max_light.units * 1000),
    "--total-light gives each channel more than --max-light"

pub Options is cli.Cli {
  length as "--length KM",
  loss as "--loss DB/KM",
  noise_figure as "--noise-figure DB",
  efficiency as "--efficiency PERCENT",
  distortion as "--distortion 1/W^2",
  max_voltage as "--max-voltage KV",
  avoid as "--avoid KM-KM",
  symbol_rate as "--symbol-rate GBD",
  max_light as "--max-light MW",
  total_light as "--total-light DBM",
  required_snr as "--required-snr DB",
  coding_gap as "--coding-gap DB",
  resistance as "--resistance OHMS/KM",
  max_current as "--max-current AMPS",
  overhead as "--overhead WATTS",
  earth_potential as "--earth-potential V/KM",
  aging as "--aging DB/KM",
  repair_loss as "--repair-loss DB",
  repair_cable as "--repair-cable KM",
  cable_cost as "--cable-cost DOLLARS",
  repeater_cost as "--repeater-cost DOLLARS"
}

// A stretch as it's typed, such as 1200-1260.5.
type KmRange { stretch: Stretch }

pub KmRange is Shown {
  fn text(self) -> Text {
    "{Thousandths.units(@stretch.first)}-{Thousandths.units(@stretch.last)}"
  }
}

pub KmRange is FromText {
  misfit = "has to be two distances in km, the lower first, such as 1200-1260.5"

  fn read(text: Str) -> KmRange? {
    (before, after) = text.cut('-')
    first = try read_km(before)
    last = try read_km(try after)
    if first > last { return none }
    KmRange { stretch: Stretch { first, last } }
  }
}

fn read_km(text: Str) -> Meters? { Meters.of((try Thousandths.read(text)).units) }

pub fn Options.cable(self) -> Cable {
  // Any value that an option accepts fits the cable.
  claim never panics

  // The route is as long as was asked, and has every stretch to avoid and no other.
  claim result.route.length == @length.units and result.route.forbidden.size == @avoid.size
  claim every i, range in @avoid { result.route.forbidden[i] == range.stretch }

  // The feed is worked out for the limits and the equipment that were entered.
  claim result.supply.max_millivolts == @max_voltage.units * 1000
    and result.supply.max_milliamps == @max_current.units
    and result.supply.milliohms_per_km == @resistance.units
    and result.supply.earth_millivolts_per_km == @earth_potential.units
  claim result.optics.fiber_pairs == @fiber_pairs
    and result.optics.channels == @channels
    and result.efficiency == @efficiency.units
    and result.overhead_milliwatts == @overhead.units
  claim identical(result.optics.required_snr_db, @required_snr)

  // A light is specified just when --total-light was given, and is one channel's share of it.
  claim match @total_light {
    some(dbm) =>
      result.specified_light is some(light) and light == optics.channel_light(dbm, @channels)
    none => result.specified_light is none
  }

  // The wear is what was entered.
  claim result.wear.repairs == @repairs and result.wear.meters_per_repair == @repair_cable.units
  claim identical(result.wear.aging_db_per_km, @aging)
    and identical(result.wear.db_per_repair, @repair_loss)

  Cable {
    route: Route { length: @length.units, forbidden: @avoid.map(range => range.stretch) },
    optics: Optics {
      loss_db_per_meter: @loss / 1000.0,
      noise_figure_db: @noise_figure,
      distortion_per_square_watt: @distortion,
      max_light: @max_light.units * 1000,
      fiber_pairs: @fiber_pairs,
      channels: @channels,
      symbols_per_second: @symbol_rate * 1e9,
      required_snr_db: @required_snr,
      coding_gap_db: @coding_gap,
    },
    specified_light: if @total_light is some(dbm) {
      optics.channel_light(dbm, @channels)
    } else {
      none
    },
    supply: Supply {
      max_millivolts: @max_voltage.units * 1000,
      max_milliamps: @max_current.units,
      milliohms_per_km: @resistance.units,
      earth_millivolts_per_km: @earth_potential.units,
    },
    wear: Wear {
      aging_db_per_km: @aging,
      repairs: @repairs,
      db_per_repair: @repair_loss,
      meters_per_repair: @repair_cable.units,
    },
    efficiency: @efficiency.units,
    overhead_milliwatts: @overhead.units,
    dollars_per_km: @cable_cost,
    dollars_per_repeater: @repeater_cost,
  }
}

// What the spec promises of a recommendation, in terms of the options that were entered.
pub proof fn recommendation_obeys_the_options(options: Options) {
  claim if Study.of(options.cable()) returns study and study.recommended() is some(design) {
    feed = design.feed
    millivolts = feed.conductor_millivolts + feed.repeater_millivolts + feed.earth_millivolts
    design.layout.spans().sum() == options.length.units
      and millivolts <= options.max_voltage.units * 1000
      and design.quality.snr_db - options.required_snr >= 0.0
      and every position in design.layout.positions {
        every range in options.avoid {
          position < range.stretch.first or position > range.stretch.last
        }
      }
  }

  // The promise for every number of repairs has to be applied to one of them.
  prove if Study.of(options.cable()) returns study and study.recommended() is some(design) {
    design.circuit_after(study.cable, 0).is_safely_fed(design.light, design.feed)
  }
}

// Every design that can be shown or listed has the supplier's light if there is one, and never more
// than an amplifier can emit.
pub proof fn every_design_has_an_allowed_light(options: Options) {
  claim if Study.of(options.cable()) returns study {
    every design in study.designs {
      design.light <= options.max_light.units * 1000
        and (design.light_limit == :specified) == (options.total_light is not none)
        and if options.total_light is some(dbm) {
          design.light == optics.channel_light(dbm, options.channels)
        }
    }
  }
}
