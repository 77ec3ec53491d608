import random
import ./samples { cube, haul_line, sloping_1000_to_500, steady_600 }
import ./site_file

fn lines_for(site: Site, interval_seconds: Int) -> List<Text> {
  var lines = List<Text>()
  write_table(site, simulation.simulate(site), interval_seconds, line => lines.push(line))
  lines
}

test "readings follow the curve, and the last is at the end whatever the interval" {
  // The volume is 2000 (1 - e^(-t / 2)) until the tank is full.
  expect lines_for(cube("{sloping_1000_to_500}start_level 0\ndemand 0 0"), 2700).join("") == """
    Time            Level m  Stored L  Refill L/h  Demand L/h
    day 1 00:00:00    0.000       0.0      1000.0         0.0  |                    |
    day 1 00:45:00    0.625     625.4       687.3         0.0  |#############       |
    day 1 01:30:00    1.000    1000.0       500.0         0.0  |####################| overflowing
    day 1 02:00:00    1.000    1000.0       500.0         0.0  |####################| overflowing

    """
}

test "the columns line up for large numbers and long runs" {
  text = "diameter 900\nheight 12345\nstart_level 1\nsupply_level 2\nrefill 2 999999999\n"
    + "refill 0 0\ndemand 987654321{" 0".repeat(240)}"
  rows = lines_for(site_file.parse(text), 86_400)
  expect rows[1..].all(row => row.find('|') == rows[0].size + 1)
}

// What follows the gauge in each reading, a minute apart, of a cube with a steady supply.
fn labels_for(lines: Str) -> List<Text> {
  rows = lines_for(cube("{steady_600}{lines}"), 60)
  rows[1..].map(row => Text((row.cut_last('|').1 else panic("a reading has a gauge")).trim()))
}

test "a reading has the label of a spell that starts just then, but not a moment later" {
  loaded = "start_level 0\nhaul 1 00:10 1000\ndemand"
  expect labels_for("{loaded} 660 540")[109..112] == ["", "overflowing", "overflowing"]
  expect labels_for("{loaded} 660 540.000000000001")[109..112] == ["", "", "overflowing"]

  reloaded = "start_level 0\nhaul 1 00:10 1000\nhaul 1 00:20 1000\ndemand"
  expect labels_for("{reloaded} 3600")[39..42] == ["", "dry", "dry"]
  expect labels_for("{reloaded} 3599.999999999999")[39..42] == ["", "", "dry"]
}

test "a dry spell's first reading has its label, though rounding leaves a speck in the tank" {
  // The last 0.204 1/6 liters go at 1.05 liters an hour, which takes 700 seconds.
  hauls = "haul 1 00:14 0.385\nhaul 1 00:28 0.0875\n"
  rows = lines_for(cube("{steady_600}start_level 0\n{hauls}demand 600.35 600 601.05"), 7900)
  expect rows[2].starts_with("day 1 02:11:40") and rows[2].ends_with("| dry\n")
}

// The cube with `steady_600`. Volumes are in milliliters, and rates in milliliters a minute.
type Case { stored: Int, leak: Int, demand: List<Int>, hauls: List<Load> }
type Load { minute: Int, volume: Int }

const capacity = 1_000_000
const inflow = 10_000

// Three hours near the floor or the rim, of which the first drains the tank and has a haul. The net
// flows and the loads are small multiples of one amount, so spells often start just at a reading.
fn random_case(seed: u32) -> Case {
  var rng = random.new(seed)
  unit = rng.between(1, 2000)
  leak = unit * rng.below(2)
  drains = [rng.between(1, 2), rng.between(-2, 2), rng.between(-2, 2)]
  Case {
    stored: [0, 40 * unit, capacity - 40 * unit, capacity][rng.below(4)],
    leak,
    demand: drains.map(units => inflow - leak + units * unit),
    hauls: List.filled_by(rng.between(1, 3), at => {
      Load { minute: rng.below(60 * (at + 1)), volume: [10 * unit, capacity][rng.below(2)] }
    }),
  }
}

fn liters(milliliters: Int) -> Real { real.whole(milliliters).div_int(1000) }

fn Case.lines(self) -> Text {
  var lines = "start_level {liters(@stored).div_int(1000)}\nleak {liters(60 * @leak)}\n"
  for rate in @demand { lines.add("demand {liters(60 * rate)}\n") }
  for Load { minute, volume } in @hauls { lines.add(haul_line(minute, liters(volume))) }
  lines
}

// Steps through the minutes in whole numbers, so nothing is rounded.
fn Case.true_labels(self) -> List<Text> {
  var labels = List<Text>(), volume = @stored, label_at_end = ""
  for minute in 0..60 * @demand.size {
    for haul in @hauls {
      if haul.minute == minute { volume = min(volume + haul.volume, capacity) }
    }

    demand = @demand[minute / 60]
    unbounded = volume + inflow - demand - @leak
    bounded = unbounded.clamp(0, capacity)
    is_dry = unbounded < 0 and demand > inflow
    label_at_end = if is_dry { "dry" } else if unbounded > capacity { "overflowing" } else { "" }
    labels.push(if volume == bounded { label_at_end } else { "" })
    volume = bounded
  }

  labels + [label_at_end]
}

test "a spell's label is there from its start, and at its end only if the run ends" (seed: u32) {
  case = random_case(seed)
  expect labels_for(case.lines()) == case.true_labels()
}
