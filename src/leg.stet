// One piece of a run, and the water that's delivered and lost in it. Volumes are in liters, and
// times in hours.
import ./real { Real }

pub type State = normal | dry | overflowing

// A span of time with one state, one demand and one formula.
pub data Leg {
  state: State,
  hours: Real,
  demand: Real,
  leak: Real,  // The rate during this leg, which in an empty tank may be less than the file's.
  start_refill: Real,
  start_volume: Real,
  end_volume: Real,
  decay: Real,  // After t hours, the net flow is e^(-decay t) of what it was.
}

// The tank holds no less than nothing, and no more than fits.
pub spec fn fits(volume: Real, capacity: Int) -> Bool { 0 <= volume.value() <= capacity }

// A leg stays inside the tank. It's dry just when the tank is empty and the demand is more than the
// refill, and overflows just when the tank is full and the refill is more than the demand and the
// leak together. Nothing leaks while it's dry, and the level stays put while the flows match.
pub spec fn Leg.is_possible(self, capacity: Int) -> Bool {
  volume = @start_volume.value()
  surplus = @start_refill.value() - @demand.value() - @leak.value()
  fits(@start_volume, capacity)
    and fits(@end_volume, capacity)
    and @hours.value() >= 0
    and @leak.value() >= 0
    and (@state != :dry or @leak.value() == 0)
    and (surplus != 0 or @end_volume.value() == volume)
    and (@state == :dry) == (volume == 0 and @start_refill.value() < @demand.value())
    and (@state == :overflowing) == (volume == capacity and surplus > 0)
    and (@state == :normal or @end_volume.value() == volume and @hours.value() > 0)
}

// A leg that starts with an empty or a full tank has the given refill for that level.
pub spec fn Leg.has_refills(self, capacity: Int, when_empty: Int, when_full: Int) -> Bool {
  (@start_volume.value() != 0 or @start_refill.value() == when_empty)
    and (@start_volume.value() != capacity or @start_refill.value() == when_full)
}

// The leg leaks at the given rate, unless it starts empty and the campers leave less than that.
pub spec fn Leg.has_leak(self, rate: Int) -> Bool {
  left = max(@start_refill.value() - @demand.value(), 0)
  @leak.value() == if @start_volume.value() == 0 { min(rate, left) } else { rate }
}

// The surplus at the leg's start, which is negative if the demand and the leak outrun the refill.
pub fn Leg.net(self) -> Real { @start_refill.sub(@demand).sub(@leak) }

pub fn Leg.volume_after(self, hours: Real) -> Real {
  claim min(@start_volume.value(), @end_volume.value())
    <= result.value()
    <= max(@start_volume.value(), @end_volume.value())

  if @state != :normal { return @start_volume }
  between(@start_volume.add(gain(@net(), @decay, hours)), @start_volume, @end_volume)
}

// A leg's amounts of water, as numbers that claims can add up. A loss is rounded up in the last
// place, so that even the shortest spell loses something.
pub spec fn Leg.true_delivered(self) -> Int {
  opaque
  rate = if @state == :dry { @start_refill } else { @demand }
  rate.value() * @hours.value() / real.one.value()
}

pub spec fn Leg.true_undelivered(self) -> Int {
  opaque
  if @state != :dry { return 0 }
  ((@demand.value() - @start_refill.value()) * @hours.value()).ceil_div(real.one.value())
}

pub spec fn Leg.true_spilled(self) -> Int {
  opaque
  if @state != :overflowing { return 0 }
  surplus = @start_refill.value() - @demand.value() - @leak.value()
  (surplus * @hours.value()).ceil_div(real.one.value())
}

pub spec fn Leg.true_leaked(self) -> Int {
  opaque
  (@leak.value() * @hours.value()).ceil_div(real.one.value())
}

// An empty tank delivers only what's flowing in.
pub fn Leg.delivered(self) -> Real {
  claim result.value() == @true_delivered()

  (if @state == :dry { @start_refill } else { @demand }).mul(@hours)
}

pub fn Leg.undelivered(self) -> Real {
  claim result.value() == @true_undelivered()

  if @state == :dry { @demand.sub(@start_refill).mul_up(@hours) } else { real.zero }
}

// A full tank spills any surplus.
pub fn Leg.spilled(self) -> Real {
  claim result.value() == @true_spilled()

  if @state == :overflowing { @net().mul_up(@hours) } else { real.zero }
}

pub fn Leg.leaked(self) -> Real {
  claim result.value() == @true_leaked()

  @leak.mul_up(@hours)
}

// Campers go short only while the tank is empty, and water is lost over the rim only while it's
// full. Every dry or overflowing leg does lose some.
pub proof fn losses_happen_at_the_limits(leg: Leg, capacity: Int) {
  require leg.is_possible(capacity)
  claim leg.true_undelivered() >= 0 and leg.true_spilled() >= 0
  claim (leg.true_undelivered() > 0) == (leg.state == :dry)
  claim (leg.true_spilled() > 0) == (leg.state == :overflowing)
  claim if leg.true_undelivered() > 0 {
    leg.start_volume.value() == 0 and leg.end_volume.value() == 0
  }

  claim if leg.true_spilled() > 0 {
    leg.start_volume.value() == capacity and leg.end_volume.value() == capacity
  }
}

// These liters are what flows at this rate in this time, but for rounding in the last place.
spec fn is_flow(liters: Int, rate: Int, hours: Real) -> Bool {
  (liters * real.one.value() - rate * hours.value()).abs() < real.one.value()
}

// Campers get all that they want unless the tank is empty, and then they get the refill before the
// leak does. Only a full tank spills, and just what's left after both. This goes by the tank's
// volume and the file alone, whatever the leg's state.
pub proof fn amounts_follow_the_table(
  leg: Leg,
  capacity: Int,
  when_empty: Int,
  when_full: Int,
  leak: Int,
) {
  require leg.is_possible(capacity), leg.has_refills(capacity, when_empty, when_full)
  require leg.has_leak(leak)

  spec demand = leg.demand.value()
  spec is_empty = leg.start_volume.value() == 0
  spec is_full = leg.start_volume.value() == capacity
  spec drawn = if is_empty { min(demand, when_empty) } else { demand }
  spec seeping = if is_empty { min(leak, when_empty - drawn) } else { leak }
  spec surplus = if is_full { max(when_full - demand - leak, 0) } else { 0 }
  claim is_flow(leg.true_delivered(), drawn, leg.hours)
  claim is_flow(leg.true_undelivered(), demand - drawn, leg.hours)
  claim is_flow(leg.true_spilled(), surplus, leg.hours)
  claim is_flow(leg.true_leaked(), seeping, leg.hours)
}

// Where the floor or the rim holds the level still, each liter that flows in is counted just once,
// as delivered, spilled or leaked. So a leak can't drain water that isn't there, or hide in a
// spill.
pub proof fn no_liter_is_counted_twice(leg: Leg, capacity: Int, leak: Int) {
  require leg.is_possible(capacity), leg.has_leak(leak)

  spec spare = leg.start_refill.value() - leg.demand.value() - leak
  spec is_held = leg.start_volume.value() == 0 and spare < 0
    or leg.start_volume.value() == capacity and spare > 0
  spec out = leg.true_delivered() + leg.true_spilled() + leg.true_leaked()
  claim if is_held { leg.end_volume.value() == leg.start_volume.value() }
  claim if is_held {
    (out * real.one.value() - leg.start_refill.value() * leg.hours.value()).abs()
      < 3 * real.one.value()
  }
}

// The volume that a decaying net flow adds in this time.
pub fn gain(net: Real, decay: Real, hours: Real) -> Real {
  if decay.is_zero() { return net.mul(hours) }
  net.mul_div(real.one.sub(decay.mul(hours).exp_minus()), decay)
}

// Keeps rounding in the last places from carrying a value past either end of its leg.
pub fn between(value: Real, one_end: Real, other_end: Real) -> Real {
  value.at_least(one_end.at_most(other_end)).at_most(one_end.at_least(other_end))
}
