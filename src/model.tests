// Compares the simulator with a plain model of the spec, which takes one-second steps in floats
// and shares no code with it.
import random
import ./balance
import ./real { Real }
import ./samples { haul_line }
import ./simulation
import ./site_file

type Case {
  side: F64,
  height: F64,
  start_level: F64,
  supply_level: F64,
  rows: List<(F64, F64)>,
  demand: List<F64>,
  hauls: List<(Int, F64)> = [],  // The minute of day 1, and the liters.
  leak: F64 = 0.0,
}

// The numbers are round, so that flows often tie and levels often fall on a row of the table.
fn random_case(seed: u32) -> Case {
  var rng = random.new(seed)
  height = rng.between(2, 12)
  supply_level = rng.between(0, 20)
  var rows = List<(F64, F64)>(), head = 0, rate = 0
  while rows.is_empty() or head < supply_level {
    head += rng.between(1, 8)
    rate += 100 * rng.between(0, 5)
    rows.push((F64(head) / 10.0, F64(rate)))
  }

  lowest_head = F64(max(supply_level - height, 0)) / 10.0
  if rows[0].0 > lowest_head { rows.insert(0, (0.0, 0.0)) }

  Case {
    side: F64(rng.between(1, 2)) / 2.0,
    height: F64(height) / 10.0,
    start_level: F64(rng.between(0, height)) / 10.0,
    supply_level: F64(supply_level) / 10.0,
    rows,
    demand: List.filled_by(8, _ => F64(100 * rng.between(0, rate / 70 + 1))),
  }
}

// The hauls are in no order, and often fall on the hour or at the same time.
fn random_case_with_hauls(seed: u32) -> Case {
  var rng = random.new(~seed), case = random_case(seed)
  step = [1, 20, 60, 240][rng.below(4)]
  for _ in 0..rng.between(1, 6) {
    case.hauls.push((step * rng.below(480 / step), F64(50 * rng.between(1, 12))))
  }

  case
}

// Half of these have hauls.
fn random_case_with_leak(seed: u32) -> Case {
  var rng = random.new(seed ^ 0x5555_5555)
  case = if rng.below(2) == 0 { random_case(seed) } else { random_case_with_hauls(seed) }
  Case { ..case, leak: F64(50 * rng.between(1, 8)) }
}

fn Case.file(self) -> Text {
  "length {@side}\nwidth {@side}\nheight {@height}\nstart_level {@start_level}\n"
    + "supply_level {@supply_level}\n"
    + (if @leak > 0.0 { "leak {@leak}\n" } else { "" })
    + @rows.map(((head, rate)) => "refill {head} {rate}\n").join("")
    + @demand.map(liters => "demand {liters}\n").join("")
    + @hauls.map(((minute, liters)) => haul_line(minute, liters)).join("")
}

fn Case.liters_per_meter(self) -> F64 { @side * @side * 1000.0 }

fn Case.refill(self, volume: F64) -> F64 {
  head = @supply_level - (volume / @liters_per_meter()).clamp(0.0, @height)
  if head <= 0.0 { return 0.0 }
  for at in 1..@rows.size {
    (last_head, last_rate) = @rows[at - 1]
    (row_head, rate) = @rows[at]
    if head <= row_head {
      return last_rate + (rate - last_rate) * (head - last_head) / (row_head - last_head)
    }
  }

  panic("the rows cover every head")
}

// The volume a second later if the tank had no floor or rim, by the midpoint method.
fn Case.step(self, volume: F64, demand: F64) -> F64 {
  midway = volume + (@refill(volume) - demand - @leak) / 7200.0
  volume + (@refill(midway) - demand - @leak) / 3600.0
}

type ModelSpell { is_dry: Bool, start: F64, end: F64, liters: F64 }

type ModelRun {
  spells: List<ModelSpell> = [],
  volumes: List<F64> = [],
  unloaded: List<F64> = [],
  delivered: F64 = 0.0,
  leaked: F64 = 0.0,
}

const float_noise = 1e-9  // In liters.

fn Case.run(self) -> ModelRun {
  capacity = @height * @liters_per_meter()
  var run = ModelRun {}, volume = @start_level * @liters_per_meter()
  for second in 0..3600 * @demand.size {
    for (minute, liters) in @hauls {
      if second != 60 * minute { continue }
      after = min(volume + liters, capacity)
      run.unloaded.push(after - volume)
      volume = after
    }

    run.volumes.push(volume)
    demand = @demand[second / 3600]
    unbounded = @step(volume, demand)
    bounded = unbounded.clamp(0.0, capacity)
    is_dry = unbounded < 0.0

    // For the part of the second that the tank is empty, campers get what's flowing in. Any other
    // water that's missing is water that didn't leak.
    empty_part = if is_dry { unbounded / (unbounded - volume) } else { 0.0 }
    shortfall = empty_part * max(demand - @refill(0.0), 0.0) / 3600.0
    excess = if is_dry { shortfall } else { unbounded - bounded }
    run.leaked += @leak / 3600.0 - if is_dry { -unbounded - shortfall } else { 0.0 }
    run.delivered += demand / 3600.0 - if is_dry { excess } else { 0.0 }
    if excess > float_noise {
      if not (run.spells.last() is some(last)
          and last.end == F64(second)
          and last.is_dry == is_dry) {
        start = F64(second) + (bounded - volume) / (unbounded - volume)
        run.spells.push(ModelSpell { is_dry, start, end: start, liters: 0.0 })
      }

      edit spell = run.spells[run.spells.size - 1]
      spell.end = F64(second + 1)
      spell.liters += excess
    }

    volume = bounded
  }

  run
}

fn float(number: Real) -> F64 { number.to_fixed(20).to_float() else panic("it's a number") }

fn expect_to_match_model(case: Case) {
  model = case.run()
  campground = site_file.parse(case.file())
  run = simulation.simulate(campground)

  spells = run.spells()
  expect spells.size == model.spells.size
  for at, spell in spells {
    expected = model.spells[at]
    expect (spell.state == :dry) == expected.is_dry
    expect (float(spell.start) * 3600.0).is_near(expected.start, 0.1)
    expect (float(spell.end) * 3600.0).is_near(expected.end, 0.1)
    expect float(spell.liters).is_near(expected.liters, 0.01)
  }

  for second in 0..model.volumes.size by 1234 {
    hours = real.whole(second).div_int(3600)
    timed = run.leg_at(hours)
    expect float(timed.leg.volume_after(hours.sub(timed.start)))
      .is_near(model.volumes[second], 0.01)
  }

  arrivals = run.arrivals()
  expect arrivals.size == model.unloaded.size
  for at, arrival in arrivals {
    expect float(arrival.unloaded).is_near(model.unloaded[at], 0.01)
  }

  ledger = balance.audit(campground, run)
  expect float(ledger.delivered).is_near(model.delivered, 0.01)
  expect float(ledger.leaked).is_near(model.leaked, 0.01)
  expect float(ledger.hauled).is_near(model.unloaded.sum(), 0.01)
}

test "spells, readings and totals match a plain model" (seed: u32) {
  expect_to_match_model(random_case(seed))
}

test "a run with hauls matches the plain model" (seed: u32) {
  expect_to_match_model(random_case_with_hauls(seed))
}

test "a run with a leak matches the plain model" (seed: u32) {
  expect_to_match_model(random_case_with_leak(seed))
}

test "a run matches the plain model when a leak empties a tank whose refill just meets the demand" {
  expect_to_match_model(Case {
    side: 0.5,
    height: 0.5,
    start_level: 0.3,
    supply_level: 1.9,
    rows: [(0.2, 300.0), (0.3, 300.0), (1.1, 700.0), (1.3, 1200.0), (2.1, 1600.0)],
    demand: [2000.0, 1800.0, 1100.0, 1500.0, 900.0, 1900.0, 600.0, 2100.0],
    leak: 300.0,
  })
}

test "the random cases have plenty of both kinds of spell" {
  spells = List.filled_by(40, seed => random_case(u32(seed)).run().spells).join([])
  expect spells.count(spell => spell.is_dry) >= 20
  expect spells.count(spell => not spell.is_dry) >= 20
}
