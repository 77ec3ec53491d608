// Reads a site from its text file, or points out a mistake in it.
import ./display
import ./real { Real }
import ./refill
import ./site { Footprint, Haul, HourOfDay, Site, minutes_per_hour }

pub data Mistake { line_number: Int? = none, message: Text }

// The settings that have one number, and are given once.
table Setting  | may_be_zero: Bool {
  diameter     | false
  length       | false
  width        | false
  height       | false
  start_level  | true
  supply_level | true
  start_hour   | true
  hours        | false
  leak         | true
}

// A haul as its line gives it, in minutes since the midnight that begins day 1.
type Booking { line_number: Int, clock_minute: Size, liters: Real } where liters.sign() > 0

// What the file's lines have said so far.
type Draft {
  settings: Map<Setting, Real> = Map(),
  rows: List<refill.Row> = [],
  demand: List<Real> = [],
  bookings: List<Booking> = [],
}

// An editor may show any of these as the end of a line. In a comment, one would hide what looks
// like the next line, and a run without that line's demand could say that the tank lasts.
const unusual_line_breaks: List<Text> = ["\r", "\u{b}", "\u{c}", "\u{85}", "\u{2028}", "\u{2029}"]

pub fn parse(text: Str) -> Site {
  claim if succeeds { result.makes_sense() }

  // At no level that the supply reaches does the refill have to be guessed.
  claim if succeeds {
    every level in 0..=min(result.height.value(), result.supply_level.value()) {
      result.refill.covers(result.supply_level.value() - level)
    }
  }

  var draft = Draft {}
  for index, line in text.trim_prefix("\u{feff}").lines() {
    (content, comment) = line.trim_end().cut('#')
    if comment is some(note) and unusual_line_breaks.any(mark => note.contains(mark)) {
      fail Mistake {
        line_number: index + 1,
        message: "a comment has an unusual line break in it, so save the file with LF or CR LF "
          + "line endings",
      }
    }

    words = content.words().list()
    name = words.first() else continue
    draft.add_line(index + 1, name, words[1..]) catch e {
      fail Mistake { line_number: index + 1, message: e.message }
    }
  }

  draft.finish()
}

fn Draft.add_line(edit self, line_number: Int, name: Str, values: [Str]) {
  if name == "demand" {
    if values.is_empty() {
      fail Mistake { message: "demand needs the liters for at least one hour" }
    }

    for value in values { @demand.push(parse_number(value)) }
  } else if name == "refill" {
    [head, rate] = values else fail Mistake { message: "refill needs a head and a rate" }
    @rows.push(refill.Row { head: parse_number(head), rate: parse_number(rate) })
  } else if name == "haul" {
    @bookings.push(parse_booking(line_number, values))
  } else {
    setting = Setting.from_name(name) else fail Mistake { message: "\"{name}\" isn't a setting" }
    [value] = values else fail Mistake { message: "{name} needs one number, with no unit" }
    number = parse_number(value)
    if number.is_zero() and not setting.may_be_zero {
      fail Mistake { message: "{name} can't be 0" }
    }

    if @settings.has(setting) { fail Mistake { message: "{name} is given twice" } }
    @settings[setting] = number
  }
}

// With numbers of this size, no nonzero net flow at the floor or the rim is under 1e-33 liters an
// hour. Rounding moves a volume by far less than such a flow does in a second.
const max_whole_digits = 9
const max_decimal_places = 12

fn parse_number(word: Str) -> Real {
  (before, after) = word.cut('.')
  if real.parse(word) is some(number)
      and before.size <= max_whole_digits
      and (after else "").size <= max_decimal_places {
    return number
  }

  fail Mistake {
    message: "expected a number such as 0 or 12.5, with at most {max_whole_digits} digits before "
      + "the point and {max_decimal_places} after it, but found \"{word}\"",
  }
}

fn parse_booking(line_number: Int, values: [Str]) -> Booking {
  [day_word, time, liters_word] = values
    else fail Mistake { message: "haul needs a day, a time and liters, as in haul 2 17:30 3000" }
  day = parse_day(day_word)
  minute_of_day = parse_time_of_day(time) else fail Mistake {
    message: "expected a time as HH:MM, from 00:00 to 23:59, but found \"{time}\"",
  }

  liters = parse_number(liters_word)
  if liters.is_zero() { fail Mistake { message: "a haul's liters can't be 0" } }
  clock_minute = (day - 1) * 24 * minutes_per_hour + minute_of_day
  Booking { line_number, clock_minute, liters }
}

fn parse_day(word: Str) -> Int {
  if parse_number(word).to_whole() is some(day) and day >= 1 { return day }
  fail Mistake { message: "a haul's day must be a whole number, and at least 1" }
}

// Returns the minutes since midnight.
fn parse_time_of_day(word: Str) -> Int? {
  (hour_digits, some(minute_digits)) = word.cut(':') else return none
  if hour_digits.size != 2 or minute_digits.size != 2 { return none }
  hour = try HourOfDay.of(try hour_digits.parse_digits(10))
  minute = try minute_digits.parse_digits(10)
  if minute >= minutes_per_hour { return none }
  hour * minutes_per_hour + minute
}

spec fn Booking.true_haul(self, start_hour: HourOfDay) -> Haul {
  Haul { minute: @clock_minute - start_hour * 60, liters: @liters }
}

// A haul may be at the run's start, but not before it, or at or after its end.
fn Booking.haul_in(self, site: Site) -> Haul {
  spec since_start = @clock_minute - site.start_hour * 60
  claim succeeds == (0 <= since_start < site.demand.size * 60)
  claim if succeeds { result == @true_haul(site.start_hour) }
  claim if fails Mistake { line_number, .. } { line_number == @line_number }

  minute = @clock_minute - site.start_hour * minutes_per_hour
  if not (0 <= minute < site.demand.size * minutes_per_hour) {
    start = display.clock(site, 0)
    end = display.clock(site, site.demand.size * display.seconds_per_hour)
    fail Mistake {
      line_number: @line_number,
      message: "a haul must be at or after the run's start, {start}, and before its end, {end}",
    }
  }

  Haul { minute, liters: @liters }
}

fn Draft.required(self, setting: Setting) -> Real {
  @settings.get(setting) else fail Mistake { message: "{setting.name} is missing" }
}

fn Draft.footprint(self) -> Footprint {
  is_rectangular = @settings.has(:length) or @settings.has(:width)
  if is_rectangular == @settings.has(:diameter) {
    fail Mistake { message: "give either a diameter, or a length and a width" }
  }

  if not is_rectangular { return :round(@required(:diameter)) }
  :rectangular(@required(:length), @required(:width))
}

fn Draft.start_hour(self) -> HourOfDay {
  given = @settings.get(:start_hour) else return 0
  if given.to_whole() is some(whole) and HourOfDay.of(whole) is some(hour) { return hour }
  fail Mistake { message: "start_hour must be a whole number from 0 to 23" }
}

// If the file says how many hours it has, its demand has just that many numbers.
spec fn Draft.hours_match(self, demand: [Real]) -> Bool {
  hours = @settings.get(:hours) else return true
  hours.value() == demand.size * real.one.value()
}

fn Draft.check_hours(self) {
  claim succeeds == @hours_match(@demand)

  given = @settings.get(:hours) else return
  hours = given.to_whole()
    else fail Mistake { message: "hours must be a whole number, and at least 1" }
  if hours != @demand.size {
    numbers = if @demand.size == 1 { "number" } else { "numbers" }
    fail Mistake { message: "hours is {hours}, but demand has {@demand.size} {numbers}" }
  }
}

fn Draft.refill_table(self) -> refill.Table {
  if @rows.is_empty() { fail Mistake { message: "refill is missing" } }
  refill.Table(@rows) catch e {
    fail Mistake {
      message: match e {
        :repeated_head(head) => "refill has two rows for a head of {head} m"
        :falling_rate(lower, higher) =>
          "refill can't be slower at a head of {higher.head} m than at {lower.head} m"
      },
    }
  }
}

fn Draft.finish(self) -> Site {
  // The site has the demand, leak and rows that were read, and nothing is added to make them fit.
  claim if succeeds { result.demand == @demand and @hours_match(result.demand) }
  claim if succeeds { result.leak == (@settings.get(:leak) else real.zero) }
  claim if succeeds {
    every row in result.refill.rows { @rows.has(row) }
  }

  // Each booking is one of its hauls, and it has no others.
  claim if succeeds {
    is_permutation(result.hauls, @bookings.map(booking => booking.true_haul(result.start_hour)))
  }

  site = Site {
    footprint: @footprint(),
    height: @required(:height),
    start_level: @required(:start_level),
    supply_level: @required(:supply_level),
    start_hour: @start_hour(),
    refill: @refill_table(),
    demand: @demand,
    leak: @settings.get(:leak) else real.zero,
  }

  @check_hours()
  if site.contradiction() is some(message) { fail Mistake { message } }
  hauls = @bookings.map(booking => booking.haul_in(site))
  site.with_hauls(hauls)
}
