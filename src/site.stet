// A campground's tank, supply and demand. site_file.stet reads one from its file.
import ./real { Real }
import ./refill

pub type Footprint = round(diameter: Real) | rectangular(length: Real, width: Real)

pub type HourOfDay = Int where 0 <= it <= 23

pub const minutes_per_hour = 60

// A booked haul is one line of the file. A planned one is all the loads for one moment.
pub type Source = booked | planned(loads: Int)

// Water that comes by truck, this many minutes after the run's start.
pub data Haul { minute: Int, liters: Real, source: Source = :booked } where liters.sign() > 0

pub fn Haul.planned_loads(self) -> Int {
  match @source {
    :booked => 0
    :planned(loads) => loads
  }
}

// In hours since the run's start, rounded down in the last place.
pub spec fn Haul.true_time(self) -> Int { @minute * real.one.value() / 60 }

pub fn Haul.time(self) -> Real {
  claim result.value() == @true_time()

  real.whole(@minute).div_int(minutes_per_hour)
}

// Three minutes are just 0.05 hours, so any multiple of them has an exact decimal. A minute or two
// more adds 0.01666... or 0.03333..., which has none.
pub fn Haul.has_rounded_time(self) -> Bool {
  claim result == (@true_time() * 60 != @minute * real.one.value())

  prove real.one.value() % 60 == 40
  @minute % 3 != 0
}

// Lengths are in meters, and levels are measured up from the tank's floor.
pub data Site {
  footprint: Footprint,
  height: Real,
  start_level: Real,
  supply_level: Real,
  start_hour: HourOfDay,
  refill: refill.Table,
  demand: List<Real>,      // The liters that are wanted in each hour, at a steady rate.
  hauls: List<Haul> = [],  // In order of unloading.
  leak: Real = real.zero,  // In liters an hour, at any depth.
}
  where leak.sign() >= 0,
    hauls.all(haul => 0 <= haul.minute < demand.size * minutes_per_hour),
    every at in 1..hauls.size { hauls[at - 1].minute <= hauls[at].minute }

// This site is the other one with these hauls as well, and no other change.
pub spec fn Site.adds_hauls(self, other: Site, more: [Haul]) -> Bool {
  @footprint == other.footprint
    and @height == other.height
    and @start_level == other.start_level
    and @supply_level == other.supply_level
    and @start_hour == other.start_hour
    and @refill == other.refill
    and @demand == other.demand
    and @leak == other.leak
    and is_permutation(@hauls, other.hauls + more)
}

// Hauls at the same time keep their order, and follow any that the site has already.
pub fn Site.with_hauls(take self, more: [Haul]) -> Site {
  claim result.adds_hauls(old self, more)

  var hauls = @hauls + more
  hauls.sort_by_int(haul => haul.minute)
  Site { ..self, hauls }  // allow(slow-guard): it costs less than the sort.
}

const liters_per_cubic_meter = real.whole(1000)

// In square meters, with each product rounded down in the last place.
spec fn Footprint.true_area(self) -> Int {
  opaque
  one = real.one.value()
  match self {
    :round(diameter) => real.pi.value() * (diameter.value() * diameter.value() / one) / one / 4
    :rectangular(length, width) => length.value() * width.value() / one
  }
}

fn Footprint.area(self) -> Real {
  claim result.value() == @true_area()

  match self {
    :round(diameter) => real.pi.mul(diameter.mul(diameter)).div_int(4)
    :rectangular(length, width) => length.mul(width)
  }
}

pub spec fn Site.true_capacity(self) -> Int {
  opaque
  @footprint.true_area() * @height.value() / real.one.value() * 1000
}

// In liters.
pub fn Site.capacity(self) -> Real {
  claim result.value() == @true_capacity()

  cubic_meters = @footprint.area().mul(@height)
  prove liters_per_cubic_meter.value() == 1000 * real.one.value()
  cubic_meters.mul(liters_per_cubic_meter)
}

pub fn Site.volume_at(self, level: Real) -> Real { @capacity().mul_div(level, @height) }
pub fn Site.level_at(self, volume: Real) -> Real { @height.mul_div(volume, @capacity()) }

// What the file's table gives for the head over the floor, and for the head over the rim.
pub spec fn Site.refill_when_empty(self) -> Int { @refill.true_rate(@supply_level.value()) }

pub spec fn Site.refill_when_full(self) -> Int {
  @refill.true_rate(@supply_level.value() - @height.value())
}

pub fn Site.refill_at(self, level: Real) -> Real {
  claim result.value() == @refill.true_rate(@supply_level.value() - level.value())

  @refill.rate_at(@supply_level.sub(level))
}

pub spec fn Site.true_start_volume(self) -> Int {
  opaque
  if @height.is_zero() { 0 } else { @true_capacity() * @start_level.value() / @height.value() }
}

pub fn Site.start_volume(self) -> Real {
  claim result.value() == @true_start_volume()

  @volume_at(@start_level)
}

// There's something to simulate, the water fits, and the table gives a refill for every level with
// no jump at the supply's own.
pub spec fn Site.makes_sense(self) -> Bool {
  @demand.size > 0
    and @start_level.value() <= @height.value()
    and (any row in @refill.rows { row.head.value() >= @supply_level.value() })
    and (any row in @refill.rows {
      row.head.value() <= max(@supply_level.value() - @height.value(), 0)
    })
    and (@supply_level.value() >= @height.value() or @refill.true_rate(0) == 0)
}

// Says why the settings don't make a site that can be simulated.
pub fn Site.contradiction(self) -> Text? {
  claim (result is none) == @makes_sense()

  if @demand.is_empty() { return "demand is missing" }
  if @height.is_below(@start_level) { return "start_level is above the tank's height" }
  if @refill.highest_head().is_below(@supply_level) {
    return "refill needs a row for a head of {@supply_level} m or more, "
      + "which is the head when the tank is empty"
  }

  lowest_head = @supply_level.sub(@height).at_least(real.zero)
  if lowest_head.is_below(@refill.lowest_head()) {
    return "refill needs another row, for a head of {lowest_head} m or less, "
      + "which is the lowest head that the tank can have"
  }

  // Otherwise the refill would jump to nothing as the level passed the supply's.
  if @supply_level.is_below(@height) and not @refill.rate_at(real.zero).is_zero() {
    return "refill must be 0 at a head of 0 m, since supply_level is below the tank's rim"
  }

  none
}
