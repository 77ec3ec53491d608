import ./samples { cube, sloping_supply, steady_supply }

fn lines_for(site: Site, interval_seconds: Int) -> List<Text> {
  var lines = List<Text>()
  write_table(site, simulation.simulate(site), interval_seconds, line => lines.push(line))
  lines
}

test "readings follow the curve, and the last is at the end whatever the interval" {
  // The volume is 2000 (1 - e^(-t / 2)) until the tank is full.
  expect lines_for(cube("{sloping_supply}start_level 0\ndemand 0 0"), 2700).join("") == """
    Time            Level m  Stored L  Refill L/h  Demand L/h
    day 1 00:00:00    0.000       0.0      1000.0         0.0  |                    |
    day 1 00:45:00    0.625     625.4       687.3         0.0  |#############       |
    day 1 01:30:00    1.000    1000.0       500.0         0.0  |####################| overflowing
    day 1 02:00:00    1.000    1000.0       500.0         0.0  |####################| overflowing

    """
}

test "the columns line up for large numbers and long runs" {
  text = "diameter 900\nheight 12345\nstart_level 1\nsupply_level 2\nrefill 2 999999999\n"
    + "refill 0 0\ndemand 987654321{" 0".repeat(240)}"
  rows = lines_for(site.parse(text), 86_400)
  expect rows[1..].all(row => row.find('|') == rows[0].size + 1)
}

// What follows the gauge in each reading, a minute apart, of a cube with a steady supply.
fn labels_for(lines: Str) -> List<Text> {
  rows = lines_for(cube("{steady_supply}{lines}"), 60)
  rows[1..].map(row => Text((row.cut_last('|').1 else panic("a reading has a gauge")).trim()))
}

test "a reading has the label of a spell that starts just then, but not a moment later" {
  loaded = "start_level 0\nhaul 1 00:10 1000\ndemand"
  expect labels_for("{loaded} 660 540")[109..112] == ["", "overflowing", "overflowing"]
  expect labels_for("{loaded} 660 540.000000000001")[109..112] == ["", "", "overflowing"]

  reloaded = "start_level 0\nhaul 1 00:10 1000\nhaul 1 00:20 1000\ndemand"
  expect labels_for("{reloaded} 3600")[39..42] == ["", "dry", "dry"]
  expect labels_for("{reloaded} 3599.999999999999")[39..42] == ["", "", "dry"]
}
