import ./real { whole }
import ./samples { cube, haul, sloping_1000_to_500, steady_600 }
import ./simulation { simulate }

test "the totals of a run with a dry spell and an overflow" {
  site = cube("{steady_600}start_level 0.5\ndemand 1600 700 100 0 500")
  ledger = audit(site, simulate(site))
  expect ledger.stored_at_start == whole(500) and ledger.stored == whole(1000)

  // The overflow starts 5/6 of the way through an hour, so the last few places are rounded.
  totals = [ledger.inflow, ledger.delivered, ledger.spilled, ledger.undelivered]
  expect totals.map(liters => literal(liters.to_fixed(90)))
    == [3000, 2300, 200, 600].map(n => whole(n))
}

test "the inflow is measured closely, however quickly the level settles" {
  rate = each(1, 700, 5000, 40_000, 999_999_999)
  site = cube("supply_level 0.9\nrefill 0 0\nrefill 1 {rate}\nstart_level 0\ndemand 0 {rate / 2} 0")
  expect audit(site, simulate(site)).drift().to_fixed(8) == "0.00000000"
}

type Fault = wrong_volume | wrong_time | wrong_curve | wrong_refill | missed_spill

test "a wrong leg is caught where it ends" {
  site = cube("{sloping_1000_to_500}start_level 0\ndemand 0 0 0")
  var run = simulate(site)
  expect run.legs.map(timed => timed.leg.state) == [:normal, :normal, :overflowing, :overflowing]

  fault = each(Fault.all)
  edit timed = run.legs[if fault == :missed_spill { 2 } else { 1 }]
  match fault {
    :wrong_volume => timed.leg.end_volume = literal("999.99")
    :wrong_time => timed.leg.hours = timed.leg.hours.add(real.one.div_int(36_000))
    :wrong_curve => timed.leg.decay = literal("0.51")
    :wrong_refill => timed.leg.start_refill = timed.leg.start_refill.sub(real.one)
    :missed_spill => timed.leg.state = :normal
  }

  end = timed.start.add(timed.leg.hours)
  _ = audit(site, run) catch imbalance {
    expect imbalance.hours == end
    return
  }

  panic("the fault wasn't caught")
}

test "a drift within the tolerance passes, and one just over it fails" {
  site = cube("{steady_600}start_level 0.5\ndemand 400")
  var run = simulate(site)
  run.legs[0].leg.end_volume = literal("700.001001")
  expect audit(site, run).drift() == literal("0.001001")
  run.legs[0].leg.end_volume = literal("700.0010011")
  expect audit(site, run) fails Imbalance { .. }
}

test "what's unloaded counts as water in, for the balance and its tolerance" {
  site = cube("{steady_600}start_level 0.5\ndemand 600").with_hauls([haul(30, "800")])
  var run = simulate(site)
  ledger = audit(site, run)
  expect ledger.hauled == whole(500) and ledger.inflow == whole(600) and ledger.spilled.is_zero()
  expect ledger.tolerance() == literal("0.0010017")

  run.legs[1].arrivals[0].unloaded = whole(each(499, 800))
  expect audit(site, run) fails Imbalance { .. }
}

// The liters that were delivered, spilled, leaked and undelivered, and those left in the tank.
fn water_out(lines: Str) -> Text {
  site = cube(lines)
  Ledger { delivered, spilled, leaked, undelivered, stored, .. } = audit(site, simulate(site))
  [delivered, spilled, leaked, undelivered, stored]
    .map(liters => liters.to_fixed(90).without_trailing_zeros())
    .join(" ")
}

test "a tank with water in it leaks at the whole rate, even while it overflows" {
  expect water_out("{steady_600}leak 40\nstart_level 0.5\ndemand 700 600") == "1300 0 80 0 320"
  expect water_out("{steady_600}leak 40\nstart_level 1\ndemand 100") == "100 460 40 0 1000"
}

test "an empty tank leaks only what the campers leave of the refill" {
  start = "{steady_600}leak 40\nstart_level 0\ndemand"
  expect water_out("{start} 700") == "600 0 0 100 0"
  expect water_out("{start} 600") == "600 0 0 0 0"
  expect water_out("{start} 590") == "590 0 10 0 0"
  expect water_out("{start} 560") == "560 0 40 0 0"
  expect water_out("{start} 550") == "550 0 40 0 10"
}

test "a tank with no refill leaks what it held or was brought, and no more" {
  start = "supply_level 0\nrefill 0 0\nleak 70\nstart_level 0.1\ndemand 0 0 0"
  expect water_out(start) == "0 0 100 0 0"
  expect water_out("{start}\nhaul 1 02:20 30") == "0 0 130 0 0"
}

test "a leak counts as water out, and doesn't widen the tolerance" {
  site = cube("{steady_600}leak 300\nstart_level 0.5\ndemand 400")
  var run = simulate(site)
  ledger = audit(site, run)
  expect ledger.drift().to_fixed(12) == "0.000000000000"
  expect ledger.tolerance().to_fixed(12) == "0.001001000000"

  run.legs[0].leg.leak = whole(each(0, 301))
  expect audit(site, run) fails Imbalance { .. }
}
