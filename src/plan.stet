// Plans the loads to order, by trying them in the simulator.
//
// A load is put off for as long as the tank lasts without it. That takes the fewest in all, since
// one that comes later never leaves less water: a fuller tank refills no faster, leaks no slower,
// and spills sooner.
import ./real { Real }
import ./simulation { Simulator }
import ./site { Haul, HourOfDay, Site, minutes_per_hour }

pub type LoadSize = Int where 1 <= it <= 999_999_999, "must be from 1 to 999999999"

// Both hours are included, and a `last` that's before `first` is on the next day.
pub data Hours { first: HourOfDay, last: HourOfDay }

pub Hours is Shown {
  fn text(self) -> Text { "{@first}-{@last}" }
}

pub Hours is FromText {
  misfit = "must be two hours from 0 to 23, as in 8-17"

  fn read(text: Str) -> Hours? {
    (first, some(last)) = text.cut('-') else return none
    Hours { first: try parse_hour(first), last: try parse_hour(last) }
  }
}

fn parse_hour(digits: Str) -> HourOfDay? { HourOfDay.of(try digits.parse_digits(10)) }

pub const all_day = Hours { first: 0, last: 23 }

pub data Truck { liters: LoadSize, hours: Hours }

// Going round the clock from the truck's first hour, this hour of the run comes by its last.
pub spec fn Truck.has_chance(self, site: Site, hour: Int) -> Bool {
  (site.start_hour + hour + 24 - @hours.first) % 24 <= (@hours.last + 24 - @hours.first) % 24
}

fn Truck.can_come(self, site: Site, hour: Int) -> Bool {
  claim if hour >= 0 { result == @has_chance(site, hour) }

  Hours { first, last } = @hours
  time = (site.start_hour + hour) % 24
  if first <= last { first <= time <= last } else { time >= first or time <= last }
}

pub type Advice =
  | not_needed
  | order(List<Haul>)
  | hopeless(Real)  // When the tank runs dry even if it's filled at every chance.

// The advice holds only for a truck that comes in these hours, so the two are kept together.
pub data Plan { advice: Advice, hours: Hours }

// The haul is a whole number of the truck's loads, on an hour of the run when it can come.
pub spec fn Truck.can_bring(self, site: Site, haul: Haul) -> Bool {
  haul.source is :planned(loads)
    and loads >= 1
    and haul.liters.value() == loads * @liters * real.one.value()
    and haul.minute % 60 == 0
    and 0 <= haul.minute / 60 < site.demand.size
    and @has_chance(site, haul.minute / 60)
}

pub fn make(site: Site, truck: Truck) -> Plan {
  claim result.hours == truck.hours
  claim if result.advice is :order(hauls) {
    not hauls.is_empty() and every haul in hauls { truck.can_bring(site, haul) }
  }

  simulator = Simulator(site)
  var hauls = List<Haul>(), volume = site.start_volume(), hour = 0
  while hour < site.demand.size {
    var end = hour + 1
    while end < site.demand.size and not truck.can_come(site, end) { end += 1 }

    wait = Wait { simulator, truck, first: hour, end, volume }
    (loads, outcome) = if truck.can_come(site, hour) {
      wait.fewest_loads()
    } else {
      (0, wait.outcome(0))
    }

    // Every earlier wait was survived on less, so a tank that's always filled first runs dry here.
    volume = match outcome {
      :lasts(left) => left
      :runs_dry(time) => return Plan { advice: :hopeless(time), hours: truck.hours }
    }

    if loads > 0 {
      liters = truck.liters_in(loads)
      hauls.push(Haul { minute: hour * minutes_per_hour, liters, source: :planned(loads) })
    }

    hour = end
  }

  Plan { advice: if hauls.is_empty() { :not_needed } else { :order(hauls) }, hours: truck.hours }
}

fn Truck.liters_in(self, loads: Int) -> Real { real.whole(loads * @liters) }

// The hours from `first` up to the truck's next chance or the run's end, and the water at `first`.
type Wait { simulator: read Simulator, truck: Truck, first: Int, end: Int, volume: Real }

// The water that's left at the end of a wait, or the time when its first dry spell starts.
type Outcome = lasts(Real) | runs_dry(Real)

// The loads go in before any haul that's booked for the same moment. That leaves the tank just as
// full as the report's order does.
fn Wait.outcome(self, loads: Int) -> Outcome {
  unloaded = @simulator.tank.what_fits(@volume, @truck.liters_in(loads))
  legs = @simulator.run_hours(@first, @end, @volume.add(unloaded))
  if legs.first_where(timed => timed.leg.state == :dry) is some(dry) { return :runs_dry(dry.start) }
  :lasts(legs[legs.size - 1].leg.end_volume)
}

// More loads than this can't help. These fill the tank, or bring all of the wait's demand and all
// that can leak in it, so if the tank runs dry with them, it was full.
fn Wait.plenty(self) -> Int {
  var outflow = real.zero
  for demand in @simulator.site.demand[@first..@end] {
    outflow = outflow.add(demand).add(@simulator.site.leak)
  }

  room = @simulator.tank.capacity().sub(@volume)
  room.at_most(outflow).div_int(@truck.liters).round() + 1
}

// Returns the fewest loads that last, or plenty if none do, and how the wait goes with them.
fn Wait.fewest_loads(self) -> (Int, Outcome) {
  claim result.0 >= 0 and result.1 == @outcome(result.0)
  claim match result.1 {
    :lasts(_) => result.0 == 0 or @outcome(result.0 - 1) is :runs_dry(_)
    :runs_dry(_) => result.0 == @plenty()
  }

  unaided = @outcome(0)
  if unaided is :lasts(_) { return (0, unaided) }

  var too_few = 0, loads = @plenty(), outcome = @outcome(loads)
  if outcome is :runs_dry(_) { return (loads, outcome) }
  while loads - too_few > 1 {
    middle = (too_few + loads) / 2
    tried = @outcome(middle)
    if tried is :lasts(_) { (loads, outcome) = (middle, tried) } else { too_few = middle }
  }

  (loads, outcome)
}
