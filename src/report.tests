import ./samples { cube, steady_supply }

test "the verdict gives the first dry spell, and not an earlier overflow or a later spell" {
  campground = cube("{steady_supply}start_level 1\ndemand 0 2600 0 2600")
  spells = simulation.simulate(campground).spells()
  expect spells.map(spell => spell.state) == [:overflowing, :dry, :dry]
  expect verdict(campground, spells)
    == "The tank doesn't last: it first runs dry on day 1 01:30:00.\n"
}

test "the totals don't show a tiny loss as nothing" {
  campground = cube("{steady_supply}start_level 0\ndemand 600.01 0 199.99")
  totals = totals_table(balance.audit(campground, simulation.simulate(campground)))
  expect totals.lines().filter(line => line.ends_with("<0.1")).map(line => line.cut(' ').0)
    == ["Spilled", "Undelivered"]
}
