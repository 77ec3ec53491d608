// How the stored volume moves under a steady demand. Volumes are in liters, and times in hours.
//
// Between two rows of the refill table, the net flow is a straight line in the volume, so it dies
// away exponentially with time. The way from one row to the next is solved by formula, as one leg.
// There's no time step that an event could hide in.
import ./leg { Leg, State, between, gain }
import ./real { Real }
import ./site { Site }

// The refill rate when the tank holds this volume.
data Point { volume: Real, refill: Real }

// A haul at 20 past is a third of the way through its hour, which no decimal holds. Rounding its
// time moves the volume by under 1e-90 liters, and that could break an exact tie: a load that just
// lasts would seem to run out. So with such a haul, volumes that are this close count as equal.
const speck = real.literal("0.{"0".repeat(79)}1")

// The points run from empty to full, and the refill is a straight line between each and the next.
// The slack is a speck if any haul's time is rounded, and otherwise nothing.
pub type Tank { points: List<Point>, slack: Real, pub readonly leak: Real }
  where 0 <= slack.sign() and not speck.is_below(slack),
    leak.sign() >= 0,
    points.size >= 2,
    points[0].volume.is_zero(),
    points[1..].all(point => point.volume.sign() > 0),
    points[..points.size - 1].all(point => point.volume.is_below(points[points.size - 1].volume))

pub spec fn Tank.refill_when_empty(self) -> Int { @points[0].refill.value() }
pub spec fn Tank.refill_when_full(self) -> Int { @points[@points.size - 1].refill.value() }

pub fn Tank.new(site: Site) -> Tank {
  claim result.capacity().value() == site.true_capacity()
  claim result.refill_when_empty() == site.refill_when_empty()
  claim result.refill_when_full() == site.refill_when_full()
  claim result.leak == site.leak

  var levels: List<Real> = [real.zero]
  for row in reverse site.refill.rows {
    level = site.supply_level.sub(row.head)
    if level.sign() > 0 and level.is_below(site.height) { levels.push(level) }
  }

  levels.push(site.height)
  var points = List<Point>()
  for at, level in levels {
    invariant points.is_empty() == (at == 0)
    invariant at == 0 or points[0].refill.value() == site.refill_when_empty()

    refill = site.refill_at(level)

    // A point where the refill is flat would split a leg at a time that has to be rounded, and a
    // tank that lasts exactly to the end of an hour could then seem to run dry.
    if points.size >= 2 and points[points.size - 2].refill == refill { _ = points.pop() }
    points.push(Point { volume: site.volume_at(level), refill })
  }

  has_rounded_times = site.hauls.any(haul => haul.has_rounded_time())
  Tank { points, slack: if has_rounded_times { speck } else { real.zero }, leak: site.leak }
}

pub fn Tank.capacity(self) -> Real { @points[@points.size - 1].volume }

// Returns the neighboring points that a volume lies between. On a point, it takes the pair above
// if `is_rising`, and otherwise the pair below, so far as there is one.
fn Tank.points_around(self, volume: Real, is_rising: Bool) -> (read Point, read Point) {
  passed = @points[1..@points.size - 1].partition_point(point => {
    if is_rising { not volume.is_below(point.volume) } else { point.volume.is_below(volume) }
  })

  (@points[passed], @points[passed + 1])
}

pub fn Tank.refill_at(self, volume: Real) -> Real {
  claim if volume.value() == 0 { result.value() == @refill_when_empty() }
  claim if volume.value() == @capacity().value() { result.value() == @refill_when_full() }

  (lower, upper) = @points_around(volume, is_rising: true)
  change = upper.refill.sub(lower.refill)
  lower.refill.add(change.mul_div(volume.sub(lower.volume), upper.volume.sub(lower.volume)))
}

// A load goes in until it's all unloaded or there's no more room.
pub spec fn is_unloading(liters: Int, room: Int, unloaded: Int) -> Bool {
  0 <= unloaded <= room
    and unloaded <= liters + speck.value()
    and (unloaded == liters or unloaded == room)
}

// How much of a load fits into the tank when it holds `volume`. The rest stays on the truck.
pub fn Tank.what_fits(self, volume: Real, liters: Real) -> Real {
  require not @capacity().is_below(volume), liters.sign() >= 0
  claim is_unloading(liters.value(), @capacity().value() - volume.value(), result.value())

  room = @capacity().sub(volume)
  if liters.add(@slack).is_below(room) { liters } else { room }
}

fn Tank.is_tie(self, volume: Real, other: Real) -> Bool {
  not @slack.is_below(volume.sub(other).abs())
}

// Moves a volume that's within the slack of the floor or the rim onto it.
pub fn Tank.snap_to_limit(self, volume: Real) -> Real {
  if @is_tie(volume, real.zero) { return real.zero }
  capacity = @capacity()
  if @is_tie(volume, capacity) { capacity } else { volume }
}

// The state from now on, for a tank that holds exactly `volume`.
pub fn Tank.state_at(self, volume: Real, demand: Real) -> State {
  empty = @points[0]
  full = @points[@points.size - 1]
  if volume.is_zero() and empty.refill.is_below(demand) { return :dry }
  is_full = not volume.is_below(full.volume)
  if is_full and demand.add(@leak).is_below(full.refill) { :overflowing } else { :normal }
}

// An empty tank has nothing of its own to lose, and campers get what's flowing in. So only what
// they leave of the refill can leak away.
fn Tank.leak_at(self, volume: Real, refill: Real, demand: Real) -> Real {
  if volume.is_zero() { refill.sub(demand).at_least(real.zero).at_most(@leak) } else { @leak }
}

// Follows the tank from `volume` until it gets to the next point, or `hours_left` is used up.
pub fn Tank.next_leg(self, volume: Real, demand: Real, hours_left: Real) -> Leg {
  require volume.sign() >= 0, not @capacity().is_below(volume), hours_left.sign() > 0
  claim result.is_possible(@capacity().value())
  claim result.has_refills(@capacity().value(), @refill_when_empty(), @refill_when_full())
  claim result.has_leak(@leak.value())
  claim result.start_volume == volume and result.demand == demand
  claim result.hours.value() <= hours_left.value()

  start_refill = @refill_at(volume)
  still = Leg {
    state: @state_at(volume, demand),
    hours: hours_left,
    demand,
    leak: @leak_at(volume, start_refill, demand),
    start_refill,
    start_volume: volume,
    end_volume: volume,
    decay: real.zero,
  }

  net = still.net()
  if still.state != :normal or net.is_zero() { return still }

  course = @course_from(volume, net, outflow: demand.add(still.leak))
  (hours, end_volume) = @follow(course, hours_left)
  Leg { ..still, hours, end_volume, decay: course.decay }
}

// The way from a volume to the next point. The net flow is that at the start, and the outflow is
// the demand and the leak together.
type Course { start: read Real, net: read Real, outflow: Real, target: read Point, decay: Real }

fn Tank.course_from(self, start: Real, net: Real, take outflow: Real) -> Course {
  is_rising = net.sign() > 0
  (lower, upper) = @points_around(start, is_rising)
  decay = lower.refill.sub(upper.refill).div(upper.volume.sub(lower.volume))
  Course { start, net, outflow, target: if is_rising { upper } else { lower }, decay }
}

// Goes as far along the course as the time allows. Returns the hours taken and the volume reached.
fn Tank.follow(self, course: Course, hours_left: Real) -> (Real, Real) {
  Course { start, net, target, decay, .. } = course
  gap = course.gap()
  gained = gain(net, decay, hours_left)
  if @is_tie(gained, gap) { return (hours_left, target.volume) }
  if not gap.abs().is_below(gained.abs()) {
    return (hours_left, between(start.add(gained), start, target.volume))
  }

  hours = course.hours_to_target() else hours_left
  (between(hours, real.zero, hours_left), target.volume)
}

fn Course.gap(self) -> Real { @target.volume.sub(@start) }

// If the net flow dies out at the target, only rounding can get the volume there, in no set time.
fn Course.hours_to_target(self) -> Real? {
  target_net = @target.refill.sub(@outflow)
  if target_net.sign() != @net.sign() { return none }
  if @decay.is_zero() { @gap().div(@net) } else { @net.div(target_net).ln().div(@decay) }
}
