// How times and volumes are shown.
import ./real { Real }
import ./site { Site }

pub const seconds_per_hour = 3600

// Rounding takes up to half of the second that an event's time may be off by.
pub fn nearest_second(hours: Real) -> Int {
  claim 2 * (result * real.one.value() - hours.value() * 3600).abs() <= real.one.value()

  hours.mul(real.whole(seconds_per_hour)).round()
}

// The day and time of day that it is this many seconds into the run, as in "day 2 07:30:00".
pub fn clock(site: Site, seconds: Int) -> Text {
  total = site.start_hour * seconds_per_hour + seconds
  hours = total / seconds_per_hour
  "day {hours / 24 + 1} {(hours % 24).zero_pad(2)}:{minutes_and_seconds(total)}"
}

// What the clock says this many hours into the run, to the nearest second.
pub fn clock_after(site: Site, hours: Real) -> Text { clock(site, nearest_second(hours)) }

// As in "26:05:00".
pub fn duration(seconds: Int) -> Text {
  "{seconds / seconds_per_hour}:{minutes_and_seconds(seconds)}"
}

fn minutes_and_seconds(seconds: Int) -> Text {
  "{(seconds / 60 % 60).zero_pad(2)}:{(seconds % 60).zero_pad(2)}"
}

// A shortfall, a spill or a leak that's too small to show isn't passed off as nothing.
pub fn loss(liters: Real) -> Text {
  shown = liters.to_fixed(1)
  if shown == "0.0" and not liters.is_zero() { "<0.1" } else { shown }
}

expect duration(93_905) == "26:05:05"
expect nearest_second(real.literal("0.99987")) == 3600
expect loss(real.literal("0.04")) == "<0.1" and loss(real.zero) == "0.0"
