// Adds up a run's water, and checks that none of it appears or vanishes.
import ./leg { Leg }
import ./real { Real, literal }
import ./simulation { Arrival, Run, TimedLeg }
import ./site { Site }

// Totals since the start, in liters.
pub data Ledger {
  inflow: Real = real.zero,  // The refill alone.
  hauled: Real = real.zero,
  delivered: Real = real.zero,
  spilled: Real = real.zero,
  leaked: Real = real.zero,
  undelivered: Real = real.zero,
  stored_at_start: Real,
  stored: Real,
}

// The ledger as it stood when it first failed to balance.
pub data Imbalance { hours: Real, ledger: Ledger }

const milliliter = literal("0.001")
const billion = 1_000_000_000

pub fn Ledger.water_in(self) -> Real { @inflow.add(@hauled) }
pub fn Ledger.net_inflow(self) -> Real { @water_in().sub(@delivered).sub(@spilled).sub(@leaked) }
pub fn Ledger.storage_change(self) -> Real { @stored.sub(@stored_at_start) }
pub fn Ledger.drift(self) -> Real { @net_inflow().sub(@storage_change()).abs() }

// A milliliter, plus a billionth of the water that has come in or been delivered.
pub fn Ledger.tolerance(self) -> Real {
  milliliter.add(@water_in().add(@delivered).div_int(billion))
}

// The spec's rule and the README's tolerance, with both sides a billion times as large.
spec fn is_balanced(ledger: Ledger) -> Bool {
  water_in = ledger.inflow.value() + ledger.hauled.value()
  kept = water_in - ledger.delivered.value() - ledger.spilled.value() - ledger.leaked.value()
  unexplained = kept - (ledger.stored.value() - ledger.stored_at_start.value())
  moved = water_in + ledger.delivered.value()
  unexplained.abs() * 1_000_000_000 <= 1_000_000 * real.one.value() + moved.abs()
}

// The ledger has the amounts of these legs, each counted once, and the water that they leave.
pub spec fn Ledger.adds_up(self, legs: [TimedLeg]) -> Bool {
  @hauled.value() == simulation.total_hauled(legs)
    and @delivered.value() == simulation.total_delivered(legs)
    and @spilled.value() == simulation.total_spilled(legs)
    and @leaked.value() == simulation.total_leaked(legs)
    and @undelivered.value() == simulation.total_undelivered(legs)
    and @stored == if legs.last() is some(last) { last.leg.end_volume } else { @stored_at_start }
}

// The balance is checked after every leg, so that two errors can't cancel out.
pub fn audit(site: Site, run: Run) -> Ledger {
  claim if succeeds { is_balanced(result) }
  claim if succeeds {
    result.adds_up(run.legs) and result.stored_at_start.value() == site.true_start_volume()
  }

  // The inflow is what was measured, and not whatever would make the totals balance.
  claim if succeeds and (every timed in run.legs { measure_inflow(site, timed.leg) returns _ }) {
    result.inflow.value() == run.legs.sum(timed => measure_inflow(site, timed.leg).value())
  }

  // A run is refused only if the totals of its legs up to some point don't balance, or are
  // negative.
  claim if fails Imbalance { ledger, .. } {
    (not is_balanced(ledger)
        or ledger.inflow.value() + ledger.hauled.value() + ledger.delivered.value() < 0)
      and any count in 1..=run.legs.size { ledger.adds_up(run.legs[..count]) }
  }

  start_volume = site.start_volume()
  var ledger = Ledger { stored_at_start: start_volume, stored: start_volume }
  for at, TimedLeg { start, arrivals, leg } in run.legs {
    invariant is_balanced(ledger)
    invariant ledger.adds_up(run.legs[..at])
    invariant if every timed in run.legs { measure_inflow(site, timed.leg) returns _ } {
      ledger.inflow.value() == run.legs[..at].sum(timed => measure_inflow(site, timed.leg).value())
    }

    ledger.inflow = ledger.inflow.add(measure_inflow(site, leg))
    ledger.hauled = ledger.hauled.add(sum_unloaded(arrivals))
    ledger.delivered = ledger.delivered.add(leg.delivered())
    ledger.spilled = ledger.spilled.add(leg.spilled())
    ledger.leaked = ledger.leaked.add(leg.leaked())
    ledger.undelivered = ledger.undelivered.add(leg.undelivered())
    ledger.stored = leg.end_volume
    prove ledger.adds_up(run.legs[..at + 1])
    if ledger.tolerance().is_below(ledger.drift()) {
      fail Imbalance { hours: start.add(leg.hours), ledger }
    }
  }

  ledger
}

fn sum_unloaded(arrivals: [Arrival]) -> Real {
  claim result.value() == simulation.total_unloaded(arrivals)

  var sum = real.zero
  for arrival in arrivals { sum = sum.add(arrival.unloaded) }
  sum
}

// The five-point Gauss-Legendre rule on 0 to 1, as positions and their weights.
const gauss_rule: List<(Real, Real)> = [
  (literal("0.04691007703066800360"), literal("0.11846344252809454376")),
  (literal("0.23076534494715845448"), literal("0.23931433524968323402")),
  (literal("0.5"), literal("0.28444444444444444444")),
  (literal("0.76923465505284154552"), literal("0.23931433524968323402")),
  (literal("0.95308992296933199640"), literal("0.11846344252809454376")),
]

// Reads the site's own refill table at levels along the leg, as a meter on the pipe would. The
// leg's formula could give the inflow too, but then the balance would hold even for a wrong leg.
fn measure_inflow(site: Site, leg: Leg) -> Real {
  var inflow = real.zero, elapsed = real.zero
  while elapsed.is_below(leg.hours) {
    // A panel spans one time constant at first, and more as the flow settles.
    var width = leg.hours.sub(elapsed)
    if leg.decay.sign() > 0 {
      width = width.at_most(real.one.div(leg.decay).at_least(elapsed.div_int(4)))
    }

    for (position, weight) in gauss_rule {
      level = site.level_at(leg.volume_after(elapsed.add(width.mul(position))))
      inflow = inflow.add(site.refill_at(level).mul(weight).mul(width))
    }

    elapsed = elapsed.add(width)
  }

  inflow
}
