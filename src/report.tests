import ./samples { cube, steady_600 }

test "the verdict gives the first dry spell, and not an earlier overflow or a later spell" {
  campground = cube("{steady_600}start_level 1\ndemand 0 2600 0 2600")
  spells = simulation.simulate(campground).spells()
  expect spells.map(spell => spell.state) == [:overflowing, :dry, :dry]
  expect verdict(campground, spells)
    == "The tank doesn't last: it first runs dry on day 1 01:30:00.\n"
}

test "the totals don't show a tiny loss as nothing" {
  campground = cube("{steady_600}start_level 0\ndemand 600.01 0 199.99")
  totals = totals_table(campground, balance.audit(campground, simulation.simulate(campground)))
  expect totals.lines().filter(line => line.ends_with("<0.1")).map(line => line.cut(' ').0)
    == ["Spilled", "Undelivered"]
}

fn spell_lines(lines: Str) -> List<Text> {
  campground = cube("{steady_600}{lines}")
  text = spell_table(campground, simulation.simulate(campground).spells())
  text.lines()[1..].map(line => line.words().list().join(" "))
}

test "only a dry spell that reaches the end of the run is still going" {
  expect spell_lines("start_level 0\ndemand 700 600 800") == [
    "Dry spell day 1 00:00:00 day 1 01:00:00 1:00:00 100.0 undelivered",
    "Dry spell day 1 02:00:00 day 1 03:00:00 1:00:00 200.0 undelivered, and still going when "
      + "the run ends",
  ]
}

test "a spell of one second has its length" {
  expect spell_lines("start_level 0.89975\ndemand 1500 0")
    == ["Dry spell day 1 00:59:59 day 1 01:00:00 0:00:01 0.3 undelivered"]
}

test "a failed balance is explained with what leaked" {
  campground = cube("{steady_600}start_level 0.5\nleak 40\ndemand 400")
  var run = simulation.simulate(campground)
  run.legs[0].leg.end_volume = real.whole(700)
  _ = balance.audit(campground, run) catch imbalance {
    expect explain_imbalance(campground, imbalance)
      == "the volume balance failed by day 1 01:00:00: 600.000000 L in, less 400.000000 L "
        + "delivered, 0.000000 L spilled and 40.000000 L leaked, is 160.000000 L, but storage "
        + "changed by 200.000000 L, so it's off by 40.000000 L, and 0.001001 L is allowed. This is "
        + "a fault in the simulator, and not in your file."
    return
  }

  panic("the water that should have leaked wasn't noticed")
}
