// Words a study for a planner.
import unicode
import ./cable { Cable }
import ./design { Design, LightLimit }
import ./feed { Feed }
import ./first_day { FirstDay }
import ./optics
import ./planner { End, Study }

// What to print, and the reason if the design that was asked for doesn't exist or doesn't work.
pub data Report { text: Text, problem: Text? }

// Reports on the design with `count` repeaters, or if that's none, on the recommended one.
pub fn Report.of(study: Study, count: Int?, lists_all: Bool) -> Report {
  // There's a problem just when the count that was asked for doesn't work, or else when none does.
  claim (result.problem is none) == match count {
    some(wanted) => study.works(wanted)
    none => any tried in 0..study.designs.size { study.works(tried) }
  }

  design = design_to_show(study, count) else return Report {
    text: if lists_all { tradeoff(study, lists_all) } else { "" },
    problem: if count is none { no_design_words(study) } else { "no such design. {extent(study)}" },
  }

  var text = describe(study, design)
  if lists_all or study.recommended() is not none { text.add("\n{tradeoff(study, lists_all)}") }
  problem: Text? = if design.has_margin() {
    none
  } else {
    "this design {too_weak_words(study.cable, design)}"
  }

  Report { text, problem }
}

fn design_to_show(study: Study, count: Int?) -> read Design? {
  claim if result is some(design) {
    shown = design.layout.positions.size
    study.has(design) and if count is some(wanted) { shown == wanted } else { study.is_best(shown) }
  }

  if count is some(wanted) { study.designs.get(wanted) } else { study.recommended() }
}

fn verdict(study: Study, design: Design) -> Verdict {
  spec count = design.layout.positions.size
  proved require study.has(design)
  claim (result == :recommended) == study.is_best(count)
  claim (result == :too_weak) == not study.works(count)

  if study.recommended().map(best => best.layout.repeaters()) == design.layout.repeaters() {
    :recommended
  } else if design.has_margin() {
    :workable
  } else {
    :too_weak
  }
}

table Verdict | title: Str {
  recommended | "Recommended"
  workable    | "Workable"
  too_weak    | "Too weak"
}

// Returns a design's summary, and then its repeaters' positions.
fn describe(study: Study, design: Design) -> Text {
  proved require study.has(design)

  title = "{verdict(study, design).title}: {repeaters(design.layout.repeaters())}"
  cable = study.cable
  var text = "{title}\n"
  if cable.wear.is_expected() { text.add("Basis     {basis_words(cable)}\n") }
  text.add(summary(cable, design))
  if cable.wear.is_expected() { text.add("First day {first_day_words(cable, design)}\n") }
  "{text}\n{span_table(cable, design)}"
}

fn basis_words(cable: Cable) -> Text {
  aging_db = cable.wear.aging_db_per_km * (F64(cable.route.length) / 1000.0)
  repairs = cable.wear.repairs.with_noun("repair", "repairs")
  "end of life, with {db(aging_db)} dB of aging and {repairs}"
}

fn first_day_words(cable: Cable, design: Design) -> Text {
  proved require design.is_fed_for_life(cable) and design.has_own_figures(cable)

  day = FirstDay.of(cable, design)
  power: Text = if design.layout.repeaters() == 0 { "no feed" } else { volts_and_amps(day.feed) }
  "{terabits(day.megabits_per_second)} Tb/s, margin {margin(day.quality.margin_db)} dB, {power}"
}

// Returns the words that follow a heading or a refusal to say when it applies, if that matters.
fn when_words(cable: Cable) -> Str {
  if cable.wear.is_expected() { " at end of life" } else { "" }
}

fn summary(cable: Cable, design: Design) -> Text {
  spans = design.layout.spans()
  shortest = spans.min() else panic("a layout has a span")
  longest = spans.max() else panic("a layout has a span")
  quality = design.quality
  light = "{Millionths.units(design.light)} mW ({db(optics.dbm(design.light))} dBm) per channel"
  required = db(cable.optics.required_snr_db)
  noise = "{db(quality.over_noise_db)} dB over noise"
  distortion = if quality.over_distortion_db.is_finite() {
    "{db(quality.over_distortion_db)} dB over distortion"
  } else {
    "no distortion"
  }

  """
    Capacity  {terabits(design.megabits_per_second)} Tb/s in each direction
    Cost      ${millions(design.dollars)} million
    Spans     {spans.size}, of {km(shortest)} to {km(longest)} km, over {km(cable.route.length)} km
    Light     {light}, {limit_words(design.light_limit)}
    Signal    {db(quality.snr_db)} dB ({noise}, {distortion})
    Margin    {margin(quality.margin_db)} dB over the {required} dB required
    Feed      {feed_words(cable, design)}

    """
}

table limit_words(limit: LightLimit) -> Str {
  :distortion => "limited by distortion"
  :amplifier  => "limited by the amplifiers"
  :voltage    => "limited by the voltage"
  :specified  => "as specified"
}

fn feed_words(cable: Cable, design: Design) -> Text {
  if design.layout.repeaters() == 0 { return "none, since there are no repeaters" }
  feed = design.feed
  total = "{volts_and_amps(feed)} from one shore"
  parts = [
    "conductor {volts(feed.conductor_millivolts)} V",
    "repeaters {volts(feed.repeater_millivolts)} V",
    "earth potential {volts(feed.earth_millivolts)} V",
  ]

  "{total}, of {volts(cable.supply.max_millivolts)} V allowed\n          ({parts.join(", ")})"
}

fn volts_and_amps(feed: Feed) -> Text {
  "{volts(feed.millivolts())} V at {Thousandths.units(feed.milliamps)} A"
}

// Returns a row for each span, named for the repeater or the shore that it ends at.
fn span_table(cable: Cable, design: Design) -> Text {
  has_repairs = cable.wear.repairs > 0
  var heading: List<Text> = ["Repeater", "Position km", "Span km"]
  if has_repairs { heading.push("Repairs") }
  heading.append(["Gain dB", "Margin dB"])

  spans = design.layout.spans()
  repairs = cable.wear.repairs_by_span(spans)
  gains_db = cable.gains_db(design.layout)
  qualities = cable.qualities(design.layout, design.light)
  var rows: List<List<Text>> = [heading], position = 0
  for index, span in spans {
    position += span
    name: Text = if index < design.layout.repeaters() { "{index + 1}" } else { "shore" }
    var row: List<Text> = [name, km(position), km(span)]
    if has_repairs { row.push("{repairs[index]}") }
    row.append([db(gains_db[index]), margin(qualities[index].margin_db)])
    rows.push(row)
  }

  unicode.format_table(rows, [:right; 6])
}

// Returns the table of cost against capacity. Unless it `lists_all` the counts that were studied,
// it has a sample of those that are worth paying for.
fn tradeoff(study: Study, lists_all: Bool) -> Text {
  worthwhile = study.worthwhile_counts()
  best_value = best_value_count(study.designs)
  var rows: List<List<Text>> = [
    ["Repeaters", "Light dBm", "Margin dB", "Feed V", "Tb/s", "Cost $M", "$k per Tb/s"],
  ]

  sample = spread(worthwhile, sample_rows)
  for count, design in study.designs {
    if not (lists_all or sample.has(count) or best_value == count) { continue }
    var row = tradeoff_row(design), remarks = List<Str>()
    if not design.has_margin() { remarks.push("too weak") }
    if best_value == count { remarks.push("best value") }
    if worthwhile.last() == count { remarks.push("recommended") }
    if not remarks.is_empty() { row.push(remarks.join(", ")) }
    rows.push(row)
  }

  heading = "Cost against capacity{when_words(study.cable)}"
  "{heading}\n{unicode.format_table(rows, [:right; 7])}{extent(study)}\n"
}

// Returns the count that costs least per Tb/s, or none if no design works and carries something.
fn best_value_count(designs: [Design]) -> Size? {
  var prices = List<(F64, Size)>()
  for count, design in designs {
    if design.dollars_per_terabit() is some(price) { prices.push((price, count)) }
  }

  prices.min_by(((price, _)) => price)?.1
}

const sample_rows = 12

// Returns at most `most` evenly spread counts, including the first and the last.
fn spread(counts: [Size], most: Int) -> List<Size> {
  if counts.size <= most { return copy counts }
  List.filled_by(most, index => counts[index * (counts.size - 1) / (most - 1)])
}

fn tradeoff_row(design: Design) -> List<Text> {
  [
    "{design.layout.repeaters()}",
    db(optics.dbm(design.light)),
    margin(design.quality.margin_db),
    "{volts(design.feed.millivolts())}",
    terabits(design.megabits_per_second),
    millions(design.dollars),
    design.dollars_per_terabit().map(dollars => (dollars / 1000.0).to_fixed(1)) else "-",
  ]
}

fn extent(study: Study) -> Text {
  "Tried up to {repeaters(study.designs.size - 1)}: {end_words(study.end)}."
}

table end_words(end: End) -> Str {
  :no_room    => "there's no room for another repeater"
  :no_power   => "one shore can't power another repeater"
  :more_noise => "another repeater would add more noise than it saves"
}

// Says why a study recommends nothing.
fn no_design_words(study: Study) -> Text {
  nearest = study.designs.max_by(design => design.quality.margin_db)
    else panic("a cable without repeaters needs no power, so it's always studied")
  count = repeaters(nearest.layout.repeaters())
  cause = hindrance_words(study, nearest)
  "no design works: the nearest has {count} and {too_weak_words(study.cable, nearest)}, {cause}"
}

// Says by how much one design misses the required signal.
fn too_weak_words(cable: Cable, design: Design) -> Text {
  "is {missing_db(design.quality.margin_db)} dB short of the required signal{when_words(cable)}"
}

// Says what keeps the nearest design from doing better.
fn hindrance_words(study: Study, nearest: Design) -> Text {
  is_last = nearest.layout.repeaters() == study.designs.size - 1
  if is_last and study.end != :more_noise { return "and {end_words(study.end)}" }
  longest = nearest.layout.spans().max() else panic("a layout has a span")
  "with spans of up to {km(longest)} km and its light {limit_words(nearest.light_limit)}"
}

type Thousandths = Decimal(3)
type Millionths = Decimal(6)

fn repeaters(count: Int) -> Text { count.with_noun("repeater", "repeaters") }
fn km(meters: Int) -> Text { "{Thousandths.units(meters)}" }
fn millions(dollars: Int) -> Text { (F64(dollars) / 1e6).to_fixed(2) }
fn terabits(megabits: Int) -> Text { (F64(megabits) / 1e6).to_fixed(2) }

// A figure that rounds to zero has no sign.
fn db(value: F64) -> Text {
  figure = value.to_fixed(2)
  if figure == "-0.00" { "0.00" } else { figure }
}

// A negative margin is shown as at least a hundredth short, since 0.00 dB would be enough.
fn missing_db(margin_db: F64) -> Text { db(max(-margin_db, 0.01)) }

fn margin(margin_db: F64) -> Text {
  if margin_db < 0.0 { "-{missing_db(margin_db)}" } else { db(margin_db) }
}

// This rounds up, so that a feed is never shown as lower than it is.
fn volts(millivolts: Int) -> Int { millivolts.ceil_div(1000) }
