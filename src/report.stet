// Words a run's report for the terminal. A replay has a row for each day, and then a summary. A
// real night has its day's row, and then tonight's totals.
import time { Date }
import unicode
import ./calendar
import ./replay { Day, RealNight }
import ./site { Site }
import ./state { Progress }
import ./tally { Load, Tally }
import ./tiers { Tier, Tiers }

// Rows are printed as their days end, so the widths can't depend on the numbers.
table Column | title: Str  | width: Int {
  exchanges  | "exchanges" | 9
  copies     | "copies"    | 9
  reads      | "reads"     | 14
  fast       | "fast"      | 6
  middling   | "middling"  | 8
  slow       | "slow"      | 6
  predicted  | "predicted" | 10
  actual     | "actual"    | 7
  unmoved    | "unmoved"   | 7
}

fn line(label: Str, cell: fn(Column) -> Text) -> Text {
  label.pad_end(11) + Column.all.map(column => " {cell(column).pad_start(column.width)}").join("")
}

pub fn heading() -> Text {
  groups =
    "the night before".pad_start(31) + "served by".pad_start(38) + "mean delay in ms".pad_start(27)
  "{groups}\n{line("date", column => column.title)}"
}

pub fn row(day: Day, site: Site) -> Text {
  night_before = Progress { exchanges: day.plan.exchanges.size, copies: day.plan.copies }
  row_of(day.date, night_before, day.by_volume, site)
}

pub fn real_night(night: RealNight, site: Site) -> Text {
  exchanges = night.plan.exchanges.size.with_commas()
  copies = night.plan.copies.with_commas()
  seconds = night.plan.cost.ceil_div(1_000_000).with_commas()
  """
    {heading()}
    {row_of(night.date, night.last_night, night.by_volume, site)}

    Exchanges tonight: {exchanges}. Copies: {copies}. Seconds of copying: {seconds}.
    """
}

fn row_of(date: Date, night_before: Progress, by_volume: [Tally], site: Site) -> Text {
  var total = Tally {}
  for tally in by_volume { total.add(tally) }
  mark = if calendar.is_month_end(date, site.traffic.month_end) { "*" } else { "" }
  line("{date}{mark}", column => match column {
    :exchanges => night_before.exchanges.with_commas()
    :copies => night_before.copies.with_commas()
    :reads => total.actual.reads().text().with_commas()
    :fast => share(total.actual, :fast)
    :middling => share(total.actual, :middling)
    :slow => share(total.actual, :slow)
    :predicted => mean_delay(total.predicted, site.tiers)
    :actual => mean_delay(total.actual, site.tiers)
    :unmoved => mean_delay(total.unmoved, site.tiers)
  })
}

fn share(load: Load, tier: Tier) -> Text {
  if load.reads() == 0 { return "-" }
  "{(100.0 * F64(load.by_tier[Int(tier)]) / F64(load.reads())).to_fixed(1)}%"
}

fn delay_us(load: Load, tiers: Tiers) -> i128 {
  var total: i128 = 0
  for i, tier in Tier.all { total += load.by_tier[i] * tiers.of(tier).read_us }
  total
}

fn mean_delay(load: Load, tiers: Tiers) -> Text {
  if load.reads() == 0 { return "-" }
  (F64(delay_us(load, tiers)) / F64(load.reads()) / 1000.0).to_fixed(3)
}

fn hours(micros: i128) -> Text { (F64(micros) / 3.6e9).to_fixed(1).with_commas() }

data Totals { all_days: Tally = Tally {}, month_ends: Tally = Tally {} }

fn Totals.add(edit self, tally: Tally, is_month_end: Bool) {
  @all_days.add(tally)
  if is_month_end { @month_ends.add(tally) }
}

fn Totals.cells(self, name: Str, tiers: Tiers) -> List<Text> {
  [
    name,
    @all_days.actual.reads().text().with_commas(),
    mean_delay(@all_days.actual, tiers),
    mean_delay(@all_days.unmoved, tiers),
    mean_delay(@month_ends.actual, tiers),
    mean_delay(@month_ends.unmoved, tiers),
  ]
}

pub type Summary {
  by_volume: List<Totals>,
  whole_site: Totals = Totals {},
  copies: Int = 0,
  copying_us: i128 = 0,
}

pub fn Summary.new(site: Site) -> Summary {
  Summary { by_volume: site.volumes.map(_ => Totals {}) }
}

pub fn Summary.add(edit self, day: Day, site: Site) {
  is_month_end = calendar.is_month_end(day.date, site.traffic.month_end)
  for i, tally in day.by_volume {
    @by_volume[i].add(tally, is_month_end)
    @whole_site.add(tally, is_month_end)
  }

  @copies += day.plan.copies
  @copying_us += day.plan.cost
}

pub fn Summary.text(self, site: Site) -> Text {
  var rows: List<List<Text>> = [
    ["volume", "reads", "mean ms", "unmoved", "month's end* ms", "unmoved"],
  ]
  for i, volume in site.volumes { rows.push(@by_volume[i].cells(volume.name, site.tiers)) }
  rows.push(@whole_site.cells("all volumes", site.tiers))

  waited = hours(delay_us(@whole_site.all_days.actual, site.tiers))
  unmoved = hours(delay_us(@whole_site.all_days.unmoved, site.tiers))
  """
    {unicode.format_table(rows, [:left, :right, :right, :right, :right, :right])}
    Copies: {@copies.with_commas()}, which took {hours(@copying_us)} hours of disk time.
    Reads waited {waited} hours in all, against {unmoved} with nothing moved.
    """
}
