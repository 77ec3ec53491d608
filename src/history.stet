// The table of readings. They're looked up in a finished run, so how often they're taken can't
// change its events.
import ./display
import ./real { Real }
import ./simulation { Reading, Run }
import ./site { Site }

const gauge_width = 20
const headings = ["Level m", "Stored L", "Refill L/h", "Demand L/h"]

// Gives `write` a line at a time, since a long run's readings may not fit in memory. There's one
// at the start, one at each interval after it, and one at the end.
pub fn write_table<E>(site: Site, run: Run, interval_seconds: Int, write: fn(Str) fails E) {
  require interval_seconds > 0

  end = site.demand.size * display.seconds_per_hour
  layout = Layout(site, end)
  write("{layout.line("Time", headings.map(heading => Text(heading)))}\n")
  for seconds in 0..end by interval_seconds {
    hours = real.whole(seconds).div_int(display.seconds_per_hour)
    write(reading_line(site, layout, seconds, run.reading_at(hours)))
  }

  write(reading_line(site, layout, end, run.last_reading()))
}

fn reading_line(site: Site, layout: Layout, seconds: Int, reading: Reading) -> Text {
  Reading { volume, demand, state } = reading
  level = site.level_at(volume)
  numbers = cells(level, volume, site.refill_at(level), demand)
  label = if state == :normal { "" } else { " {state.name}" }
  "{layout.line(display.clock(site, seconds), numbers)}  {gauge(level, site.height)}{label}\n"
}

fn cells(level: Real, volume: Real, refill: Real, demand: Real) -> List<Text> {
  [level.to_fixed(3), volume.to_fixed(1), refill.to_fixed(1), demand.to_fixed(1)]
}

fn gauge(level: Real, height: Real) -> Text {
  filled = real.whole(gauge_width).mul_div(level, height).round()
  "|{"#".repeat(filled).pad_end(gauge_width)}|"
}

// Each column is as wide as the largest value that it could have.
type Layout { time_width: Size, number_widths: List<Size> }

fn Layout.new(site: Site, end_seconds: Int) -> Layout {
  var peak_demand = real.zero
  for demand in site.demand { peak_demand = peak_demand.at_least(demand) }
  largest = cells(site.height, site.capacity(), site.refill_at(real.zero), peak_demand)
  Layout {
    time_width: display.clock(site, end_seconds).size,
    number_widths: List.filled_by(headings.size, at => max(headings[at].size, largest[at].size)),
  }
}

fn Layout.line(self, time: Str, numbers: [Text]) -> Text {
  var line = time.pad_end(@time_width)
  for at, number in numbers { line.add("  {number.pad_start(@number_widths[at])}") }
  line
}
