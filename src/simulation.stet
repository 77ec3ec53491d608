// Runs a site through its hours of demand. Times are in hours since the start.
import ./leg { Leg, State }
import ./real { Real }
import ./site { Haul, Site, minutes_per_hour }
import ./tank { Tank }

// A haul, and the liters of it that went into the tank.
pub data Arrival { haul: Haul, unloaded: Real }

// The arrivals are unloaded at `start`, just before the leg begins.
pub data TimedLeg { start: Real, arrivals: List<Arrival>, leg: Leg }

// A dry spell with the liters that went undelivered, or an overflow with those that were spilled.
pub data Spell {
  state: State,
  start: Real,
  end: Real,
  liters: Real,
  first_leg: ProofOnly<Int>,  // These two are positions in the run's legs.
  last_leg: ProofOnly<Int>,
}

pub data Run { tank: Tank, legs: List<TimedLeg> }

// How things stand at one moment of a run.
pub data Reading { volume: Real, demand: Real, state: State }

pub spec fn TimedLeg.end(self) -> Int { @start.value() + @leg.hours.value() }

// The legs fill the time from `start` to `end`, in order, with no gap or overlap.
spec fn fill_time(legs: [TimedLeg], start: Int, end: Int) -> Bool {
  if legs.is_empty() { return end == start }
  legs[0].start.value() == start
    and legs[legs.size - 1].end() == end
    and (every timed in legs { timed.leg.hours.value() >= 0 })
    and every at in 1..legs.size { legs[at].start.value() == legs[at - 1].end() }
}

pub spec fn total_unloaded(arrivals: [Arrival]) -> Int {
  arrivals.sum(arrival => arrival.unloaded.value())
}

// The water that was in the tank before the leg's arrivals.
spec fn TimedLeg.found(self) -> Int { @leg.start_volume.value() - total_unloaded(@arrivals) }

// The first leg finds `initial`, and each other the water that the one before it left.
spec fn carry_water(legs: [TimedLeg], initial: Int) -> Bool {
  (legs.is_empty() or legs[0].found() == initial)
    and every at in 1..legs.size { legs[at].found() == legs[at - 1].leg.end_volume.value() }
}

// Each haul in turn unloads what fits into the room that those before it left.
spec fn take_turns(arrivals: [Arrival], room: Int) -> Bool {
  every at, arrival in arrivals {
    tank.is_unloading(
      arrival.haul.liters.value(),
      room - total_unloaded(arrivals[..at]),
      arrival.unloaded.value(),
    )
  }
}

// The leg's hauls are due just as it starts, and unload what fits.
spec fn TimedLeg.unloads_its_hauls(self, capacity: Int) -> Bool {
  opaque
  (every arrival in @arrivals { arrival.haul.true_time() == @start.value() })
    and take_turns(@arrivals, capacity - @found())
}

spec fn TimedLeg.hauls(self) -> [Haul] { @arrivals.map(arrival => arrival.haul) }
spec fn all_hauls(legs: [TimedLeg]) -> [Haul] { legs.flat_map(timed => timed.hauls()) }

// The leg lies within one of the file's hours, and has that hour's demand.
spec fn TimedLeg.has_its_hours_demand(self, site: Site) -> Bool {
  opaque
  hour = @start.value() / real.one.value()
  0 <= hour < site.demand.size
    and @end() <= (hour + 1) * real.one.value()
    and @leg.demand == site.demand[hour]
}

// The legs are a run of this site, from `initial` liters at the hour `first` up to the time `end`.
spec fn follow_site(legs: [TimedLeg], site: Site, first: Int, initial: Int, end: Int) -> Bool {
  capacity = site.true_capacity()
  fill_time(legs, first * real.one.value(), end)
    and carry_water(legs, initial)
    and (every timed in legs { timed.has_its_hours_demand(site) })
    and (every timed in legs { timed.unloads_its_hauls(capacity) })
    and (every timed in legs { timed.leg.is_possible(capacity) })
    and (every timed in legs { timed.leg.has_leak(site.leak.value()) })
    and every timed in legs {
      timed.leg.has_refills(capacity, site.refill_when_empty(), site.refill_when_full())
    }
}

pub spec fn total_hauled(legs: [TimedLeg]) -> Int {
  legs.sum(timed => total_unloaded(timed.arrivals))
}

pub spec fn total_delivered(legs: [TimedLeg]) -> Int {
  legs.sum(timed => timed.leg.true_delivered())
}

pub spec fn total_undelivered(legs: [TimedLeg]) -> Int {
  legs.sum(timed => timed.leg.true_undelivered())
}

pub spec fn total_spilled(legs: [TimedLeg]) -> Int { legs.sum(timed => timed.leg.true_spilled()) }
pub spec fn total_leaked(legs: [TimedLeg]) -> Int { legs.sum(timed => timed.leg.true_leaked()) }

spec fn total(liters: [Real]) -> Int { liters.sum(each => each.value()) }

// Each leg's demand times its hours, with nothing rounded.
spec fn total_wanted(legs: [TimedLeg]) -> Int { legs.sum(timed => timed.wanted()) }

spec fn TimedLeg.wanted(self) -> Int {
  opaque
  @leg.demand.value() * @leg.hours.value()
}

pub spec fn Run.is_of(self, site: Site) -> Bool {
  follow_site(@legs, site, 0, site.true_start_volume(), site.demand.size * real.one.value())
    and total_wanted(@legs) == total(site.demand) * real.one.value()
    and all_hauls(@legs) == site.hauls
}

// This is the water that's in the tank after these legs.
spec fn leave(legs: [TimedLeg], initial: Real, volume: Real) -> Bool {
  last = legs.last() else return volume == initial
  volume == last.leg.end_volume
}

// No haul has been left behind by this time.
spec fn are_to_come(hauls: [Haul], now: Int) -> Bool {
  every haul in hauls { now <= haul.true_time() }
}

proof fn hauls_come_in_order(site: Site, from: Int) {
  require 0 <= from <= site.hauls.size
  decreases site.hauls.size - from
  claim from == site.hauls.size or are_to_come(site.hauls[from..], site.hauls[from].true_time())

  if from < site.hauls.size { hauls_come_in_order(site, from + 1) }
}

// Unloads the first few of these hauls, which are those that are due by `now`.
fn unload_due(tank: Tank, hauls: [Haul], now: Real, edit volume: Real) -> List<Arrival> {
  claim result.size <= hauls.size and result.map(arrival => arrival.haul) == hauls[..result.size]
  claim every arrival in result { arrival.haul.true_time() <= now.value() }
  claim result.size == hauls.size or now.value() < hauls[result.size].true_time()
  claim volume.value() == (old volume).value() + total_unloaded(result)
  claim take_turns(result, tank.capacity().value() - (old volume).value())

  var arrivals = List<Arrival>()
  for at, haul in hauls {
    invariant arrivals.size == at and arrivals.map(arrival => arrival.haul) == hauls[..at]
    invariant every arrival in arrivals { arrival.haul.true_time() <= now.value() }
    invariant volume.value() == (old volume).value() + total_unloaded(arrivals)
    invariant take_turns(arrivals, tank.capacity().value() - (old volume).value())

    if now.is_below(haul.time()) { break }
    unloaded = tank.what_fits(volume, haul.liters)
    volume = volume.add(unloaded)
    arrivals.push(Arrival { haul, unloaded })
  }

  arrivals
}

pub fn simulate(site: Site) -> Run {
  claim result.is_of(site)

  simulator = Simulator(site)
  legs = simulator.run_hours(0, site.demand.size, site.start_volume())
  Run { tank: simulator.tank, legs }
}

pub type Simulator { pub readonly site: read Site, pub readonly tank: Tank }
  claim @tank.capacity().value() == @site.true_capacity()
  claim @tank.refill_when_empty() == @site.refill_when_empty()
  claim @tank.refill_when_full() == @site.refill_when_full()
  claim @tank.leak == @site.leak

pub fn Simulator.new(site: Site) -> Simulator { Simulator { site, tank: Tank(site) } }

// Runs from the hour `first` up to the hour `end`. The tank holds `initial` before any haul that's
// due at `first`.
pub fn Simulator.run_hours(self, first: Int, end: Int, initial: Real) -> List<TimedLeg> {
  require 0 <= first <= end <= @site.demand.size
  claim follow_site(result, @site, first, initial.value(), end * real.one.value())
  claim total_wanted(result) == total(@site.demand[first..end]) * real.one.value()
  claim if first == 0 and end == @site.demand.size { all_hauls(result) == @site.hauls }

  hauls = @site.hauls
  var legs = List<TimedLeg>(), volume = copy initial
  var next_haul = hauls.partition_point(haul => haul.minute < first * minutes_per_hour)
  for hour in first..end {
    invariant follow_site(legs, @site, first, initial.value(), hour * real.one.value())
    invariant total_wanted(legs) == total(@site.demand[first..hour]) * real.one.value()
    invariant leave(legs, initial, volume)
    invariant 0 <= next_haul <= hauls.size
    invariant are_to_come(hauls[next_haul..], hour * real.one.value())
    invariant first != 0 or all_hauls(legs) == hauls[..next_haul]

    demand = @site.demand[hour]
    var hours_left = real.one
    while hours_left.sign() > 0 {
      spec now = (hour + 1) * real.one.value() - hours_left.value()

      invariant 0 <= hours_left.value() <= real.one.value()
      invariant follow_site(legs, @site, first, initial.value(), now)
      invariant total_wanted(legs) + demand.value() * hours_left.value()
        == total(@site.demand[first..hour + 1]) * real.one.value()
      invariant leave(legs, initial, volume)
      invariant 0 <= next_haul <= hauls.size
      invariant are_to_come(hauls[next_haul..], now)
      invariant first != 0 or all_hauls(legs) == hauls[..next_haul]

      start = real.whole(hour + 1).sub(hours_left)
      arrivals = unload_due(@tank, hauls[next_haul..], start, edit volume)
      prove every arrival in arrivals { arrival.haul.true_time() == start.value() }
      next_haul += arrivals.size
      proof hauls_come_in_order(@site, next_haul)

      // A leg stops for the next haul.
      var limit = hours_left
      if hauls.get(next_haul) is some(haul) { limit = limit.at_most(haul.time().sub(start)) }
      leg = @tank.next_leg(volume, demand, limit)
      next = TimedLeg { start, arrivals, leg }
      prove next.start.value() / real.one.value() == hour
      prove next.has_its_hours_demand(@site)
      prove next.wanted() + demand.value() * (hours_left.value() - leg.hours.value())
        == demand.value() * hours_left.value()
      prove next.unloads_its_hauls(@site.true_capacity())
      legs.push(next)
      volume = leg.end_volume
      hours_left = hours_left.sub(leg.hours)
    }
  }

  // Every haul is due before the run's end, so none is left over.
  prove if next_haul < hauls.size {
    end * real.one.value() <= hauls[next_haul].true_time() < @site.demand.size * real.one.value()
  }

  legs
}

// No demand goes missing or is counted twice: each liter in the file is either delivered or
// reported as undelivered, but for rounding in the last place of each leg.
pub proof fn all_demand_is_accounted_for(run: Run, site: Site) {
  require run.is_of(site)
  claim (total_delivered(run.legs) + total_undelivered(run.legs) - total(site.demand)).abs()
    <= 2 * run.legs.size

  legs_account_for_demand(run.legs)
}

proof fn legs_account_for_demand(legs: [TimedLeg]) {
  claim (
    (total_delivered(legs) + total_undelivered(legs)) * real.one.value() - total_wanted(legs)
  ).abs() <= 2 * legs.size * real.one.value()

  if legs.last() is some(last) {
    legs_account_for_demand(legs[..legs.size - 1])
    prove (
      (last.leg.true_delivered() + last.leg.true_undelivered()) * real.one.value() - last.wanted()
    ).abs() <= 2 * real.one.value()
  }
}

// No load overfills the tank, even for a moment, or takes water out of it, and none is left on the
// truck while there's room for it.
pub proof fn loads_stay_within_the_tank(run: Run, site: Site, timed: TimedLeg, at: Int) {
  require run.is_of(site), run.legs.has(timed), 0 <= at < timed.arrivals.size

  spec arrival = timed.arrivals[at]
  spec stored = timed.found() + total_unloaded(timed.arrivals[..at + 1])
  claim arrival.unloaded.value() >= 0 and stored <= site.true_capacity()
  claim arrival.unloaded.value() == arrival.haul.liters.value() or stored == site.true_capacity()
}

// A tank is never said to run dry if, when empty, its supply keeps up with every hour's demand.
pub proof fn an_ample_supply_lasts(run: Run, site: Site) {
  require run.is_of(site)
  require every demand in site.demand { demand.value() <= site.refill_when_empty() }
  claim total_undelivered(run.legs) == 0

  prove every timed in run.legs { timed.leg.true_undelivered() == 0 }
}

// In order of unloading.
pub fn Run.arrivals(self) -> List<Arrival> { @legs.flat_map(timed => timed.arrivals) }

// Where two legs meet, this is the later one.
pub fn Run.leg_at(self, hours: Real) -> read TimedLeg {
  claim every end: Real {
    if fill_time(@legs, 0, end.value()) and hours.value() <= end.value() {
      result.start.value() <= hours.value()
        and (hours.value() < result.end() or hours.value() == end.value())
    }
  }

  @legs[@legs.partition_point(timed => not hours.is_below(timed.start)) - 1]
}

// The reading has the state from this time on. A leg's end may be rounded to a hair after the tank
// reaches the floor or the rim, so that's found from the volume, and not from the leg.
pub fn Run.reading_at(self, hours: Real) -> Reading {
  TimedLeg { start, leg, .. } = @leg_at(hours)
  volume = leg.volume_after(hours.sub(start))
  state = @tank.state_at(@tank.snap_to_limit(volume), leg.demand)
  Reading { volume, demand: leg.demand, state }
}

// No spell starts at the run's end, so this has the state up to then.
pub fn Run.last_reading(self) -> Reading {
  leg = @legs[@legs.size - 1].leg
  Reading { volume: leg.volume_after(leg.hours), demand: leg.demand, state: leg.state }
}

// The spell is a series of dry legs or of overflowing ones, with their times and their losses. The
// legs just before and after it have another state, so it's never reported in pieces.
spec fn Spell.is_whole(self, legs: [TimedLeg]) -> Bool {
  opaque
  0 <= @first_leg <= @last_leg < legs.size
    and @state != :normal
    and (every at in @first_leg..=@last_leg { legs[at].leg.state == @state })
    and (@first_leg == 0 or legs[@first_leg - 1].leg.state != @state)
    and (@last_leg == legs.size - 1 or legs[@last_leg + 1].leg.state != @state)
    and @start == legs[@first_leg].start
    and @end.value() == legs[@last_leg].end()
    and @liters.value() == legs[@first_leg..@last_leg + 1].sum(timed => timed.lost())
}

spec fn TimedLeg.lost(self) -> Int { @leg.true_undelivered() + @leg.true_spilled() }

// The spells are whole and in order, and every dry or overflowing leg is in one.
pub spec fn are_all_spells(spells: [Spell], legs: [TimedLeg]) -> Bool {
  (every spell in spells { spell.is_whole(legs) })
    and (every at in 1..spells.size { spells[at - 1].last_leg < spells[at].first_leg })
    and every at in 0..legs.size {
      legs[at].leg.state == :normal
        or any spell in spells { spell.first_leg <= at <= spell.last_leg }
    }
}

pub spec fn total_liters(spells: [Spell], state: State) -> Int {
  spells.sum(spell => if spell.state == state { spell.liters.value() } else { 0 })
}

pub spec fn has_dry_spell(spells: [Spell]) -> Bool {
  opaque
  any spell in spells { spell.state == :dry }
}

// There's a dry spell just when some water went undelivered.
pub proof fn dry_spells_lose_water(spells: [Spell], legs: [TimedLeg], capacity: Int) {
  require are_all_spells(spells, legs)
  require every timed in legs { timed.leg.is_possible(capacity) }
  claim has_dry_spell(spells) == (total_undelivered(legs) != 0)

  prove every timed in legs {
    timed.leg.true_undelivered() >= 0
      and (timed.leg.true_undelivered() > 0) == (timed.leg.state == :dry)
  }
}

// A spell that carries on through a change in demand is still one spell.
pub fn Run.spells(self) -> List<Spell> {
  claim are_all_spells(result, @legs)
  claim total_liters(result, :dry) == total_undelivered(@legs)
  claim total_liters(result, :overflowing) == total_spilled(@legs)

  var spells = List<Spell>(), previous = State.normal
  for at, TimedLeg { start, leg, .. } in @legs {
    invariant previous == if at == 0 { :normal } else { @legs[at - 1].leg.state }
    invariant previous == :normal
      or spells.size > 0
        and spells[spells.size - 1].last_leg == at - 1
        and spells[spells.size - 1].state == previous
    invariant are_all_spells(spells, @legs[..at])
    invariant total_liters(spells, :dry) == total_undelivered(@legs[..at])
    invariant total_liters(spells, :overflowing) == total_spilled(@legs[..at])

    if leg.state != :normal {
      if leg.state != previous {
        spells.push(Spell {
          state: leg.state,
          start,
          end: start,
          liters: real.zero,
          first_leg: proof_only(at),
          last_leg: proof_only(at),
        })
      }

      edit spell = spells[spells.size - 1]
      spell.end = start.add(leg.hours)
      spell.liters = spell.liters.add(leg.undelivered()).add(leg.spilled())
      spell.last_leg = proof_only(at)
    }

    previous = leg.state
  }

  spells
}
