import ./samples { cube, haul, haul_line, sloping_1000_to_500, steady_600 }
import ./site_file

fn seconds(hours: Real) -> Text {
  hours.mul(real.whole(3600)).to_fixed(3).without_trailing_zeros()
}

// Describes each spell by its times in seconds, and its liters.
fn spells_of(lines: Str, hauls: [Haul] = []) -> Text {
  described = simulate(cube(lines).with_hauls(hauls)).spells().map(spell => {
    liters = spell.liters.to_fixed(3).without_trailing_zeros()
    "{spell.state.name} {seconds(spell.start)}..{seconds(spell.end)} {liters}"
  })

  described.join(", ")
}

test "a spell carries on through changes in demand, until the flows cross" {
  expect spells_of("{steady_600}start_level 0.5\ndemand 1600 700 100 0 500 900")
    == "dry 1800..7200 600, overflowing 13800..18000 200"
}

test "a run can begin and end in a spell" {
  expect spells_of("{steady_600}start_level 0\ndemand 601") == "dry 0..3600 1"
  expect spells_of("{steady_600}start_level 1\ndemand 599") == "overflowing 0..3600 1"
}

test "an hour in which the flows match parts two spells" {
  expect spells_of("{steady_600}start_level 0\ndemand 700 600 800")
    == "dry 0..3600 100, dry 7200..10800 200"
}

test "a tank can go from overflowing to dry within an hour" {
  expect spells_of("{steady_600}start_level 1\ndemand 0 4600")
    == "overflowing 0..3600 600, dry 4500..7200 3000"
}

test "a tank that lasts exactly until the demand changes has no spell" {
  expect spells_of("{steady_600}start_level 0.9\ndemand 1500 0") == ""
  expect spells_of("{steady_600}start_level 0.3\ndemand 700.1 799.9 0") == ""
  expect spells_of("{steady_600}start_level 0.4\ndemand 0 700") == ""
  expect spells_of("{steady_600}start_level 0.9\ndemand 1500 601") == "dry 3600..7200 1"
}

test "a spell is found a moment before or after a change in demand" {
  expect spells_of("{steady_600}start_level 0.8999\ndemand 1500 0") == "dry 3599.6..3600 0.1"
  expect spells_of("{steady_600}start_level 0.9001\ndemand 1500 4200") == "dry 3600.1..7200 3599.9"
}

test "a level that approaches the floor or the rim forever has no spell" {
  // The rates at the floor and the rim are 0.33 and 0.11, and neither is exact as a float.
  slow = "supply_level 1.5\nrefill 0 0\nrefill 5 1.1\n"
  expect spells_of("{slow}start_level 0\ndemand 0.33") == ""
  expect spells_of("{slow}start_level 1\ndemand 0.11") == ""

  fast = "supply_level 2\nrefill 0 0\nrefill 2 1000000\n"
  demand = each(" 1000000", " 500000").repeat(20)
  expect spells_of("{fast}start_level 0.5\ndemand{demand}") == ""
}

test "a level that only just creeps to the floor or the rim is timed" {
  // The net flow falls from 250 + 1e-12 to 1e-12, which takes 2 ln(2.5e14 + 1) hours.
  start = "{sloping_1000_to_500}start_level 0.5\ndemand"
  expect spells_of(start + " 1000.000000000001".repeat(70)) == "dry 238697.871..252000 0"
  expect spells_of(start + " 499.999999999999".repeat(70)) == "overflowing 238697.871..252000 0"
}

test "a huge tank that's drawn down to a drop runs dry when the drop is gone" {
  text = "length 1000\nwidth 100\nheight 9\nstart_level 9\nsupply_level 0\nrefill 0 0\nrefill 1 1\n"
    + "demand 899999999.999999999999 0.000000000003"
  [spell] = simulate(site_file.parse(text)).spells() else panic("there's one spell")
  expect seconds(spell.start) == "4800"
}

test "a load ends a dry spell, however small it is" {
  start = "{steady_600}start_level 0\ndemand 1200"
  expect spells_of(start, [haul(30, "900")]) == "dry 0..1800 300"
  expect spells_of(start, [haul(30, "0.000000000001")]) == "dry 0..1800 300, dry 1800..3600 300"
  expect spells_of(start, [haul(0, "150")]) == "dry 900..3600 450"
}

test "a load may start an overflow, but doesn't split one" {
  expect spells_of("{steady_600}start_level 0\ndemand 500", [haul(15, "5000"), haul(45, "1")])
    == "overflowing 900..3600 75"
  expect spells_of("{steady_600}start_level 0\ndemand 700 500", [haul(60, "1000")])
    == "dry 0..3600 100, overflowing 3600..7200 100"
}

test "a tank that empties just as a load arrives has no dry spell" {
  start = "{steady_600}start_level 0.3\ndemand 1200"
  expect spells_of(start, [haul(30, "300")]) == ""
  expect spells_of(start, [haul(31, "300")]) == "dry 1800..1860 10"
}

test "hauls unload by time, and then in the order given, as far as they fit" {
  hauls = [haul(30, "50"), haul(0, "600"), haul(0, "400"), haul(0, "7")]
  run = simulate(cube("{steady_600}start_level 0.2\ndemand 660").with_hauls(hauls))
  expect run.arrivals().map(arrival => "{arrival.unloaded}") == ["600", "200", "0", "30"]
}

// The state of the leg that this minute falls in.
fn state_at(minute: Int, lines: Str) -> State {
  simulate(cube("{steady_600}{lines}")).leg_at(real.whole(minute).div_int(60)).leg.state
}

test "a load that lasts exactly to the hour or the next load has no spell, at any minute" {
  minute = each(1..59)
  start = "start_level 0\n{haul_line(minute, 10 * (60 - minute))}"
  until_load = "dry 0..{60 * minute} {10 * minute}"
  expect spells_of("{steady_600}{start}demand 1200 600") == until_load
  expect state_at(60, "{start}demand 1200 601") == :dry

  two_loads = "{haul_line(minute, 10)}{haul_line(minute + 1, 999)}"
  expect spells_of("{steady_600}start_level 0\n{two_loads}demand 1200") == until_load
}

test "a load that fills the tank exactly is a tie, at any minute" {
  minute = each(1..60)
  just_full = "start_level 0\n{haul_line(minute, 1000 - 10 * minute)}demand 0"
  expect state_at(minute, just_full) == :overflowing

  // From the load on, the tank loses 10 liters a minute, and the second hour makes that up.
  refilled = "start_level 0.9\n{haul_line(minute, 999)}demand 1200 {10 * minute}"
  expect spells_of("{steady_600}{refilled} 600") == ""
  expect state_at(120, "{refilled} 599") == :overflowing
}

test "thirds of a liter add up to a tie, and the least that's short of one is a spell" {
  // The full tank loses 33 1/3 liters before the hour, and 966 2/3 in the 20 minutes after it.
  start = "{steady_600}start_level 1\nhaul 1 00:40 999\nhaul 1 01:20 3000\ndemand 700"
  expect spells_of("{start} 3500") == "dry 6041.379..7200 933.333"
  expect spells_of("{start} 3500.000000000001") == "dry 4800..4800 0, dry 6041.379..7200 933.333"
}

test "a run can be taken up at any hour, and no haul is missed or repeated" {
  hauls = [haul(0, "50"), haul(59, "100"), haul(60, "200"), haul(140, "900")]
  campground = cube("{sloping_1000_to_500}start_level 0.2\ndemand 1500 900 0").with_hauls(hauls)
  simulator = Simulator(campground)
  hour = each(1, 2)
  before = simulator.run_hours(0, hour, campground.start_volume())
  after = simulator.run_hours(hour, 3, before[before.size - 1].leg.end_volume)
  expect before + after == simulate(campground).legs
}

test "a leak brings a dry spell forward, but takes nothing from the campers during it" {
  expect spells_of("{steady_600}leak 200\nstart_level 0.5\ndemand 1400 700") == "dry 1800..7200 500"
}

test "a full tank overflows only with more refill than the demand and the leak together" {
  start = "{steady_600}leak 100\nstart_level 1\ndemand"
  expect spells_of("{start} 450 500 499") == "overflowing 0..3600 50, overflowing 7200..10800 1"
  expect spells_of("{start} 550 400") == "overflowing 5400..7200 50"
}

test "a tank that the leak keeps empty isn't dry while the refill meets the demand" {
  start = "{steady_600}leak {each("100", "600", "999999999")}\nstart_level 0\ndemand"
  expect spells_of("{start} 500 550 600") == ""
  expect spells_of("{start} 700 550 600.5") == "dry 0..3600 100, dry 7200..10800 0.5"
}

test "a leaking tank that lasts exactly until the demand changes has no spell" {
  start = "{steady_600}start_level 0.9\ndemand 1400 0\nleak"
  expect spells_of("{start} 100") == ""
  expect spells_of("{start} 100.000000000001") == "dry 3600..3600 0"
}

test "a leak changes where the level settles, and so when the tank fills or empties" {
  // The net flow falls from 800 to 300, which takes 2 ln(8 / 3) hours.
  expect spells_of("{sloping_1000_to_500}leak 200\nstart_level 0\ndemand 0 0")
    == "overflowing 7061.971..7200 11.502"

  // The net loss falls from 800 to 300 in the same time, and then the campers are 100 short.
  expect spells_of("{sloping_1000_to_500}leak 200\nstart_level 1\ndemand 1100 1100")
    == "dry 7061.971..7200 3.834"
}
