import random
import ./real { literal, whole }
import ./samples { haul }

const sample = """
  # A comment
  length 2   # Another
  width 1.5
  height 2

  start_level 0.5
  supply_level 3
  refill 1 200
  refill 3 400
  demand 10 20.5
  demand 0
  """

fn mistake_in(text: Str) -> Text {
  _ = parse(text) catch e { return "{e.line_number else 0}: {e.message}" }
  "none"
}

fn mistake_with(before: Str, after: Str) -> Text { mistake_in(sample.replace(before, after)) }

test "a file is read" {
  site = parse(sample)
  expect site.capacity() == whole(6000)
  expect site.start_level == literal("0.5") and site.supply_level == whole(3)
  expect site.refill.rate_at(whole(2)) == whole(300)
  expect site.demand == [whole(10), literal("20.5"), whole(0)]
}

test "a file from a Windows editor reads the same" {
  expect parse("\u{feff}" + sample.replace("\n", "\r\n").replace(" ", "\t")) == parse(sample)
}

test "a round tank" {
  text = sample.replace("length", "diameter").replace("width 1.5", "")
  expect parse(text).capacity().to_fixed(6) == "6283.185307"
}

test "a mistake in a line gives its number" {
  expect mistake_with("height", "hieght") == "4: \"hieght\" isn't a setting"
  expect mistake_with("height 2", "height 2 m") == "4: height needs one number, with no unit"
  expect mistake_with("height 2", "height 0.0") == "4: height can't be 0"
  expect mistake_with("height 2", "width 2") == "4: width is given twice"
  expect mistake_with("refill 1 200", "refill 1") == "8: refill needs a head and a rate"
  expect mistake_with("demand 0", "demand") == "11: demand needs the liters for at least one hour"
}

test "a number is plain, and not too long" {
  word = each("-1", "1,000", "1e3", "nan", "1000000000", "0.1234567890123")
  expect mistake_with("20.5", word)
    == "10: expected a number such as 0 or 12.5, with at most 9 digits before the point and 12 "
      + "after it, but found \"{word}\""
  expect mistake_with("20.5", "999999999.999999999999") == "none"
}

test "nothing may be left out" {
  expect mistake_in("") == "0: give either a diameter, or a length and a width"
  expect mistake_with("width", "diameter") == "0: give either a diameter, or a length and a width"
  name = each("length", "width", "height", "start_level", "supply_level", "refill", "demand")
  expect mistake_with(name, "#") == "0: {name} is missing"
}

test "the settings have to agree" {
  expect mistake_with("start_level 0.5", "start_level 2") == "none"
  expect mistake_with("start_level 0.5", "start_level 2.01")
    == "0: start_level is above the tank's height"
  expect mistake_with("refill 1 ", "refill 3 ") == "0: refill has two rows for a head of 3 m"
  expect mistake_with("400", "199") == "0: refill can't be slower at a head of 3 m than at 1 m"
  expect mistake_with("refill 3", "refill 2.9")
    == "0: refill needs a row for a head of 3 m or more, which is the head when the tank is empty"
  expect mistake_with("supply_level 3", "supply_level 2\nrefill 0 50") == "none"
  expect mistake_with("supply_level 3", "supply_level 1.9\nrefill 0 50")
    == "0: refill must be 0 at a head of 0 m, since supply_level is below the tank's rim"
}

fn needs_row_at(head: Str) -> Text {
  "0: refill needs another row, for a head of {head} m or less, which is the lowest head that the "
    + "tank can have"
}

test "the table has to reach down to the head over the rim, even if the level stays low" {
  expect mistake_with("refill 1 ", "refill {each("0", "0.999999999999", "1")} ") == "none"
  expect mistake_with("refill 1 ", "refill 1.000000000001 ") == needs_row_at("1")
  expect mistake_with("height 2", "height 2.000000000001") == needs_row_at("0.999999999999")
}

test "a supply at or below the rim needs a row for no head" {
  supply = "supply_level {each("2", "1.9", "0")}"
  expect mistake_with("supply_level 3", "{supply}\nrefill 0.000000000001 0") == needs_row_at("0")
  expect mistake_with("supply_level 3", "{supply}\nrefill 0 0") == "none"
}

test "any other mistake is pointed out before a table that starts too high" {
  short = sample.replace("refill 1 200", "")
  expect mistake_in(short) == needs_row_at("1")
  expect mistake_in(short.replace("demand", "#")) == "0: demand is missing"
  expect mistake_in("{short}\nstart_hour 24") == "0: start_hour must be a whole number from 0 to 23"
  expect mistake_in(short.replace("start_level 0.5", "start_level 3"))
    == "0: start_level is above the tank's height"
  expect mistake_in(short.replace("refill 3", "refill 2.9"))
    == "0: refill needs a row for a head of 3 m or more, which is the head when the tank is empty"
}

test "a run starts at midnight, unless the file gives another hour" {
  expect parse(sample).start_hour == 0
  expect parse("{sample}\nstart_hour 23").start_hour == 23
  expect mistake_in("{sample}\nstart_hour {each("24", "6.5")}")
    == "0: start_hour must be a whole number from 0 to 23"
}

test "hours may be on any line, and changes nothing if it's right" {
  var lines = sample.lines().map(line => Text(line))
  lines.insert(each(0..=lines.size), "hours {each("3", "3.0")}")
  expect parse(lines.join("\n")) == parse(sample)
}

test "hours is a whole number, and at least 1" {
  expect mistake_in("{sample}\nhours {each("0.4", "2.5", "2.999999999999", "3.000000000001")}")
    == "0: hours must be a whole number, and at least 1"
  expect mistake_in("{sample}\nhours 0") == "12: hours can't be 0"
  expect mistake_in("{sample}\nhours 3 h") == "12: hours needs one number, with no unit"
  expect mistake_in("{sample}\nhours -3").starts_with("12: expected a number")
  expect mistake_with("demand 10 20.5", "hours 1") == "none"
}

test "demand with more or fewer numbers than hours is refused with both counts" {
  hours = each(1, 2, 4, 6, 999_999_999)
  expect mistake_in("{sample}\nhours {hours}") == "0: hours is {hours}, but demand has 3 numbers"
  expect mistake_with("demand 10 20.5", "hours 3") == "0: hours is 3, but demand has 1 number"
  expect mistake_in("hours 3\n{sample.replace("demand", "#")}")
    == "0: hours is 3, but demand has 0 numbers"
}

test "a point is always a decimal point" {
  expect parse("{sample} 1.600\nhours 4").demand[3] == literal("1.6")
}

test "a comment can't hide what an editor shows as the next line" {
  line_break = each("\r", "\u{b}", "\u{c}", "\u{85}", "\u{2028}", "\u{2029}")
  expect mistake_with("20.5\n", "20.5  # Friday{line_break}demand 9000\n")
    == "10: a comment has an unusual line break in it, so save the file with LF or CR LF line endings"
  expect parse(sample.replace("\n", "\r\r\n")) == parse(sample)
}

// A number with any digits that a file may have, as it's written and as its value.
fn any_number(edit rng: random.Rng) -> (Text, Real) {
  before = rng.below(Int(10).pow(rng.between(1, 9)))
  places = rng.between(1, 12)
  after = 1 + rng.below(Int(10).pow(places) - 1)
  (
    "{before}.{after.zero_pad(places)}",
    whole(before).add(whole(after).div_int(Int(10).pow(places))),
  )
}

test "every number is read exactly, whatever the order of the lines" (seed: u32) {
  var rng = random.new(seed)
  var numbers = List<(Text, Real)>()
  for _ in 0..7 { numbers.push(any_number(edit rng)) }
  numbers.sort_with((a, b) => a.1.is_below(b.1))
  [width, start, rate, supply, height, head, length] = numbers else panic("there are seven")

  var lines: List<Text> = [
    "length {length.0}",
    "\twidth  {width.0} ",
    "height {height.0}#height 1",
    "start_level {start.0}",
    "supply_level {supply.0}",
    "refill {head.0} {rate.0}",
    "refill 0 0",
    "# demand 1",
    "",
  ]
  lines.grow_by(3, "demand")
  rng.shuffle(edit lines)

  var demand = List<Real>()
  for edit line in lines {
    if line != "demand" { continue }
    for _ in 0..rng.between(1, 30) {
      (written, liters) = any_number(edit rng)
      line.add(" {written}")
      demand.push(liters)
    }
  }

  expect parse(lines.join("\n")) == Site {
    footprint: :rectangular(length.1, width.1),
    height: height.1,
    start_level: start.1,
    supply_level: supply.1,
    start_hour: 0,
    refill: refill.Table([
      refill.Row { head: whole(0), rate: whole(0) },
      refill.Row { head: head.1, rate: rate.1 },
    ]),
    demand,
  }
}

test "no setting may be given twice, even with the same number" {
  name = each(Setting.all).name
  expect mistake_in("{name} 1\n{name} 1") == "2: {name} is given twice"
}

test "none of the tank's dimensions may be 0" {
  name = each("diameter", "length", "width", "height")
  expect mistake_in("{name} 0") == "1: {name} can't be 0"
}

test "nothing extra on a line is passed over" {
  expect mistake_with("refill 1 200", "refill 1 200 2 300") == "8: refill needs a head and a rate"
  expect mistake_with("width 1.5", "width 1 5") == "3: width needs one number, with no unit"
  expect mistake_with("demand 0", "0") == "11: \"0\" isn't a setting"
}

test "a diameter can't go with a length or a width" {
  expect mistake_with(each("length 2", "width 1.5", "# A comment"), "diameter 2")
    == "0: give either a diameter, or a length and a width"
}

// The sample's three hours run from day 1 23:00 to day 2 02:00, and this is its line 13.
fn late_sample(hauls: Str) -> Text { "{sample}\nstart_hour 23\n{hauls}" }

test "hauls are read by the report's clock, and sorted by time and then by line" {
  text = late_sample("haul 2 01:59 7\nhaul 1 23:00 9.5\nhaul 2.0 00:00 3\nhaul 1 23:00 1")
  expect parse("haul 2 00:00 8\n{text}").hauls
    == [haul(0, "9.5"), haul(0, "1"), haul(60, "8"), haul(60, "3"), haul(179, "7")]
}

test "a haul outside the run is refused with its line" {
  time = each("1 22:59", "1 00:00", "2 02:00", "2 23:00", "999999999 23:59")
  expect mistake_in(late_sample("haul {time} 5\nhaul 1 23:00 5"))
    == "13: a haul must be at or after the run's start, day 1 23:00:00, and before its end, "
      + "day 2 02:00:00"
}

test "a haul's time is HH:MM" {
  time = each("24:00", "00:60", "1:30", "01:3", "0130", "01:30:00", "01.30", "+1:30", "01:-1", ":")
  expect mistake_in(late_sample("haul 2 {time} 5"))
    == "13: expected a time as HH:MM, from 00:00 to 23:59, but found \"{time}\""
}

test "a haul has a whole day, some liters and nothing else" {
  expect mistake_in(late_sample(each("haul", "haul 2 01:00", "haul 2 01:00 3 000")))
    == "13: haul needs a day, a time and liters, as in haul 2 17:30 3000"
  expect mistake_in(late_sample("haul {each("0", "1.5")} 23:00 5"))
    == "13: a haul's day must be a whole number, and at least 1"
  expect mistake_in(late_sample("haul 2 01:00 0.0")) == "13: a haul's liters can't be 0"
  expect mistake_in(late_sample("haul 2 01:00 -5")).starts_with("13: expected a number")
}

test "a haul isn't blamed for demand that's missing or cut short" {
  text = late_sample("haul 2 01:30 5")
  expect mistake_in(text.replace("demand", "#")) == "0: demand is missing"
  expect mistake_in(text.replace("demand 0", "hours 3"))
    == "0: hours is 3, but demand has 2 numbers"
}

test "a leak may be on any line, and one of 0 is as good as none" {
  var lines = sample.lines().map(line => Text(line))
  rate = each("40", "0.000000000001", "999999999.5")
  lines.insert(each(0..=lines.size), "leak {rate}")
  expect parse(lines.join("\n")) == Site { ..parse(sample), leak: literal(rate) }
  expect parse("{sample}\nleak 0.0") == parse(sample)
}

test "a leak is one plain number, given once" {
  expect mistake_in("{sample}\n{each("leak", "leak 40 L/h", "leak 1 200")}")
    == "12: leak needs one number, with no unit"
  expect mistake_in("{sample}\nleak {each("-40", "4e1", "1000000000")}")
    .starts_with("12: expected a number")
  expect mistake_in("leak 0\n{sample}\nleak 40") == "13: leak is given twice"
}
