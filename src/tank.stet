// How the stored volume moves under a steady demand. Volumes are in liters, and times in hours.
//
// Between two rows of the refill table, the net flow is a straight line in the volume, so it dies
// away exponentially with time. Each such stretch is solved by formula, as one leg. There's no time
// step that an event could hide in.
import ./real { Real }
import ./site { Site }

// The refill rate when the tank holds this volume.
data Point { volume: Real, refill: Real }

// A haul at 20 past is a third of the way through its hour, which no decimal holds. Rounding its
// time moves the volume by under 1e-90 liters, and that could break an exact tie: a load that just
// lasts would seem to run out. So with such a haul, volumes that are this close count as equal.
const speck = real.literal("0.{"0".repeat(79)}1")

// The points run from empty to full, and the refill is a straight line between each and the next.
// The slack is a speck if any haul's time is rounded, and otherwise nothing.
pub type Tank { points: List<Point>, slack: Real, pub readonly leak: Real }
  where 0 <= slack.sign() and not speck.is_below(slack),
    leak.sign() >= 0,
    points.size >= 2,
    points[0].volume.is_zero(),
    points[1..].all(point => point.volume.sign() > 0),
    points[..points.size - 1].all(point => point.volume.is_below(points[points.size - 1].volume))

pub type State = normal | dry | overflowing

// A stretch of time with one state, one demand and one formula.
pub data Leg {
  state: State,
  hours: Real,
  demand: Real,
  leak: Real,  // The rate during this leg, which in an empty tank may be less than the file's.
  start_refill: Real,
  start_volume: Real,
  end_volume: Real,
  decay: Real,  // After t hours, the net flow is e^(-decay t) of what it was.
}

// The tank holds no less than nothing, and no more than fits.
pub spec fn fits(volume: Real, capacity: Int) -> Bool { 0 <= volume.value() <= capacity }

// A leg stays inside the tank. It's dry just when the tank is empty and the demand is more than the
// refill, and overflows just when the tank is full and the refill is more than the demand and the
// leak together. Nothing leaks while it's dry, and the level stays put while the flows match.
pub spec fn Leg.is_possible(self, capacity: Int) -> Bool {
  volume = @start_volume.value()
  surplus = @start_refill.value() - @demand.value() - @leak.value()
  fits(@start_volume, capacity)
    and fits(@end_volume, capacity)
    and @hours.value() >= 0
    and @leak.value() >= 0
    and (@state != :dry or @leak.value() == 0)
    and (surplus != 0 or @end_volume.value() == volume)
    and (@state == :dry) == (volume == 0 and @start_refill.value() < @demand.value())
    and (@state == :overflowing) == (volume == capacity and surplus > 0)
    and (@state == :normal or @end_volume.value() == volume and @hours.value() > 0)
}

// A leg that starts with an empty or a full tank has the given refill for that level.
pub spec fn Leg.has_refills(self, capacity: Int, when_empty: Int, when_full: Int) -> Bool {
  (@start_volume.value() != 0 or @start_refill.value() == when_empty)
    and (@start_volume.value() != capacity or @start_refill.value() == when_full)
}

// The leg leaks at the given rate, unless it starts empty and the campers leave less than that.
pub spec fn Leg.has_leak(self, rate: Int) -> Bool {
  left = max(@start_refill.value() - @demand.value(), 0)
  @leak.value() == if @start_volume.value() == 0 { min(rate, left) } else { rate }
}

pub spec fn Tank.refill_when_empty(self) -> Int { @points[0].refill.value() }
pub spec fn Tank.refill_when_full(self) -> Int { @points[@points.size - 1].refill.value() }

pub fn Tank.new(site: Site) -> Tank {
  claim result.capacity().value() == site.true_capacity()
  claim result.refill_when_empty() == site.refill_when_empty()
  claim result.refill_when_full() == site.refill_when_full()
  claim result.leak == site.leak

  var levels: List<Real> = [real.zero]
  for row in reverse site.refill.rows {
    level = site.supply_level.sub(row.head)
    if level.sign() > 0 and level.is_below(site.height) { levels.push(level) }
  }

  levels.push(site.height)
  var points = List<Point>()
  for at, level in levels {
    invariant points.is_empty() == (at == 0)
    invariant at == 0 or points[0].refill.value() == site.refill_when_empty()

    refill = site.refill_at(level)

    // A point inside a flat stretch would split a leg at a time that has to be rounded, and a tank
    // that lasts exactly to the end of an hour could then seem to run dry.
    if points.size >= 2 and points[points.size - 2].refill == refill { _ = points.pop() }
    points.push(Point { volume: site.volume_at(level), refill })
  }

  has_rounded_times = site.hauls.any(haul => haul.minute % 3 != 0)
  Tank { points, slack: if has_rounded_times { speck } else { real.zero }, leak: site.leak }
}

pub fn Tank.capacity(self) -> Real { @points[@points.size - 1].volume }

// Returns the neighboring points that a volume lies between. On a point, it takes the pair above
// if `is_rising`, and otherwise the pair below, so far as there is one.
fn Tank.points_around(self, volume: Real, is_rising: Bool) -> (Point, Point) {
  passed = @points[1..@points.size - 1].partition_point(point => {
    if is_rising { not volume.is_below(point.volume) } else { point.volume.is_below(volume) }
  })

  (@points[passed], @points[passed + 1])
}

pub fn Tank.refill_at(self, volume: Real) -> Real {
  claim if volume.value() == 0 { result.value() == @refill_when_empty() }
  claim if volume.value() == @capacity().value() { result.value() == @refill_when_full() }

  (lower, upper) = @points_around(volume, is_rising: true)
  change = upper.refill.sub(lower.refill)
  lower.refill.add(change.mul_div(volume.sub(lower.volume), upper.volume.sub(lower.volume)))
}

// A load goes in until it's all unloaded or there's no more room.
pub spec fn is_unloading(liters: Int, room: Int, unloaded: Int) -> Bool {
  0 <= unloaded <= room
    and unloaded <= liters + speck.value()
    and (unloaded == liters or unloaded == room)
}

// How much of a load fits into the tank when it holds `volume`. The rest stays on the truck.
pub fn Tank.what_fits(self, volume: Real, liters: Real) -> Real {
  require not @capacity().is_below(volume), liters.sign() >= 0
  claim is_unloading(liters.value(), @capacity().value() - volume.value(), result.value())

  room = @capacity().sub(volume)
  if liters.add(@slack).is_below(room) { liters } else { room }
}

// An empty tank has nothing of its own to lose, and campers get what's flowing in. So only what
// they leave of the refill can leak away.
fn Tank.leak_at(self, volume: Real, refill: Real, demand: Real) -> Real {
  if volume.is_zero() { refill.sub(demand).at_least(real.zero).at_most(@leak) } else { @leak }
}

// Follows the tank from `volume` until it gets to the next point, or `hours_left` is used up.
pub fn Tank.next_leg(self, volume: Real, demand: Real, hours_left: Real) -> Leg {
  require volume.sign() >= 0, not @capacity().is_below(volume), hours_left.sign() > 0
  claim result.is_possible(@capacity().value())
  claim result.has_refills(@capacity().value(), @refill_when_empty(), @refill_when_full())
  claim result.has_leak(@leak.value())
  claim result.start_volume == volume and result.demand == demand
  claim result.hours.value() <= hours_left.value()

  start_refill = @refill_at(volume)
  leak = @leak_at(volume, start_refill, demand)
  outflow = demand.add(leak)
  net = start_refill.sub(outflow)
  state: State = if net.sign() < 0 and volume.is_zero() {
    :dry
  } else if net.sign() > 0 and not volume.is_below(@capacity()) {
    :overflowing
  } else {
    :normal
  }

  still = Leg {
    state,
    hours: hours_left,
    demand,
    leak,
    start_refill,
    start_volume: volume,
    end_volume: volume,
    decay: real.zero,
  }

  if state != :normal or net.is_zero() { return still }

  is_rising = net.sign() > 0
  (lower, upper) = @points_around(volume, is_rising)
  target = if is_rising { upper } else { lower }
  decay = lower.refill.sub(upper.refill).div(upper.volume.sub(lower.volume))
  gap = target.volume.sub(volume)
  gained = gain(net, decay, hours_left)
  if not @slack.is_below(gap.sub(gained).abs()) {
    return Leg { ..still, end_volume: target.volume, decay }
  }

  if not gap.abs().is_below(gained.abs()) {
    return Leg { ..still, end_volume: between(volume.add(gained), volume, target.volume), decay }
  }

  // If the net flow dies out at the target, only rounding got the volume there, in no set time.
  target_net = target.refill.sub(outflow)
  hours = if target_net.sign() != net.sign() {
    hours_left
  } else if decay.is_zero() {
    gap.div(net)
  } else {
    net.div(target_net).ln().div(decay)
  }

  Leg { ..still, hours: between(hours, real.zero, hours_left), end_volume: target.volume, decay }
}

// The state from now on, for a tank that holds `volume`. A leg's end may be rounded to a hair after
// the tank reaches the floor or the rim, so one that's within the slack of either is there already.
pub fn Tank.state_at(self, volume: Real, demand: Real) -> State {
  empty = @points[0]
  full = @points[@points.size - 1]
  if not @slack.is_below(volume) and empty.refill.is_below(demand) { return :dry }
  is_full = not volume.add(@slack).is_below(full.volume)
  if is_full and demand.add(@leak).is_below(full.refill) { :overflowing } else { :normal }
}

// The surplus at the leg's start, which is negative if the demand and the leak outrun the refill.
pub fn Leg.net(self) -> Real { @start_refill.sub(@demand).sub(@leak) }

pub fn Leg.volume_after(self, hours: Real) -> Real {
  claim min(@start_volume.value(), @end_volume.value())
    <= result.value()
    <= max(@start_volume.value(), @end_volume.value())

  if @state != :normal { return @start_volume }
  between(@start_volume.add(gain(@net(), @decay, hours)), @start_volume, @end_volume)
}

// A leg's amounts of water, as numbers that claims can add up. A loss is rounded up in the last
// place, so that even the shortest spell loses something.
pub spec fn Leg.true_delivered(self) -> Int {
  opaque
  rate = if @state == :dry { @start_refill } else { @demand }
  rate.value() * @hours.value() / real.one.value()
}

pub spec fn Leg.true_undelivered(self) -> Int {
  opaque
  if @state != :dry { return 0 }
  ((@demand.value() - @start_refill.value()) * @hours.value()).ceil_div(real.one.value())
}

pub spec fn Leg.true_spilled(self) -> Int {
  opaque
  if @state != :overflowing { return 0 }
  surplus = @start_refill.value() - @demand.value() - @leak.value()
  (surplus * @hours.value()).ceil_div(real.one.value())
}

pub spec fn Leg.true_leaked(self) -> Int {
  opaque
  (@leak.value() * @hours.value()).ceil_div(real.one.value())
}

// An empty tank delivers only what's flowing in.
pub fn Leg.delivered(self) -> Real {
  claim result.value() == @true_delivered()

  (if @state == :dry { @start_refill } else { @demand }).mul(@hours)
}

pub fn Leg.undelivered(self) -> Real {
  claim result.value() == @true_undelivered()

  if @state == :dry { @demand.sub(@start_refill).mul_up(@hours) } else { real.zero }
}

// A full tank spills any surplus.
pub fn Leg.spilled(self) -> Real {
  claim result.value() == @true_spilled()

  if @state == :overflowing { @net().mul_up(@hours) } else { real.zero }
}

pub fn Leg.leaked(self) -> Real {
  claim result.value() == @true_leaked()

  @leak.mul_up(@hours)
}

// Campers go short only while the tank is empty, and water is lost over the rim only while it's
// full. Every dry or overflowing leg does lose some.
pub proof fn losses_happen_at_the_limits(leg: Leg, capacity: Int) {
  require leg.is_possible(capacity)
  claim leg.true_undelivered() >= 0 and leg.true_spilled() >= 0
  claim (leg.true_undelivered() > 0) == (leg.state == :dry)
  claim (leg.true_spilled() > 0) == (leg.state == :overflowing)
  claim if leg.true_undelivered() > 0 {
    leg.start_volume.value() == 0 and leg.end_volume.value() == 0
  }

  claim if leg.true_spilled() > 0 {
    leg.start_volume.value() == capacity and leg.end_volume.value() == capacity
  }
}

// These liters are what flows at this rate in this time, but for rounding in the last place.
spec fn is_flow(liters: Int, rate: Int, hours: Real) -> Bool {
  (liters * real.one.value() - rate * hours.value()).abs() < real.one.value()
}

// Campers get all that they want unless the tank is empty, and then they get the refill before the
// leak does. Only a full tank spills, and just what's left after both. This goes by the tank's
// volume and the file alone, whatever the leg's state.
pub proof fn amounts_follow_the_table(
  leg: Leg,
  capacity: Int,
  when_empty: Int,
  when_full: Int,
  leak: Int,
) {
  require leg.is_possible(capacity), leg.has_refills(capacity, when_empty, when_full)
  require leg.has_leak(leak)

  spec demand = leg.demand.value()
  spec is_empty = leg.start_volume.value() == 0
  spec is_full = leg.start_volume.value() == capacity
  spec drawn = if is_empty { min(demand, when_empty) } else { demand }
  spec seeping = if is_empty { min(leak, when_empty - drawn) } else { leak }
  spec surplus = if is_full { max(when_full - demand - leak, 0) } else { 0 }
  claim is_flow(leg.true_delivered(), drawn, leg.hours)
  claim is_flow(leg.true_undelivered(), demand - drawn, leg.hours)
  claim is_flow(leg.true_spilled(), surplus, leg.hours)
  claim is_flow(leg.true_leaked(), seeping, leg.hours)
}

// Where the floor or the rim holds the level still, each liter that flows in is counted just once,
// as delivered, spilled or leaked. So a leak can't drain water that isn't there, or hide in a
// spill.
pub proof fn no_liter_is_counted_twice(leg: Leg, capacity: Int, leak: Int) {
  require leg.is_possible(capacity), leg.has_leak(leak)

  spec spare = leg.start_refill.value() - leg.demand.value() - leak
  spec is_held = leg.start_volume.value() == 0 and spare < 0
    or leg.start_volume.value() == capacity and spare > 0
  spec out = leg.true_delivered() + leg.true_spilled() + leg.true_leaked()
  claim if is_held { leg.end_volume.value() == leg.start_volume.value() }
  claim if is_held {
    (out * real.one.value() - leg.start_refill.value() * leg.hours.value()).abs()
      < 3 * real.one.value()
  }
}

// The volume that a decaying net flow adds in this time.
fn gain(net: Real, decay: Real, hours: Real) -> Real {
  if decay.is_zero() { return net.mul(hours) }
  net.mul_div(real.one.sub(decay.mul(hours).exp_minus()), decay)
}

// Keeps rounding in the last places from carrying a value past either end of its leg.
fn between(value: Real, one_end: Real, other_end: Real) -> Real {
  value.at_least(one_end.at_most(other_end)).at_most(one_end.at_least(other_end))
}
