// Runs a site through its hours of demand. Times are in hours since the start.
import ./real { Real }
import ./site { Site }
import ./tank { Leg, State, Tank }

pub data TimedLeg { start: Real, leg: Leg }

// A dry spell with the liters that went undelivered, or an overflow with those that were spilled.
pub data Spell { state: State, start: Real, end: Real, liters: Real }

pub data Run { legs: List<TimedLeg> }

pub fn simulate(site: Site) -> Run {
  claim every timed in result.legs { timed.leg.is_possible(site.capacity()) }

  // Each leg starts with the water that the one before it left.
  claim every at in 1..result.legs.size {
    result.legs[at].leg.start_volume == result.legs[at - 1].leg.end_volume
  }

  tank = Tank(site)
  var legs = List<TimedLeg>(), volume = site.volume_at(site.start_level)
  for hour, demand in site.demand {
    var hours_left = real.one
    while hours_left.sign() > 0 {
      leg = tank.next_leg(volume, demand, hours_left)
      legs.push(TimedLeg { start: real.whole(hour + 1).sub(hours_left), leg })
      volume = leg.end_volume
      hours_left = hours_left.sub(leg.hours)
    }
  }

  Run { legs }
}

// Where two legs meet, this is the later one.
pub fn Run.leg_at(self, hours: Real) -> read TimedLeg {
  @legs[@legs.partition_point(timed => not hours.is_below(timed.start)) - 1]
}

// A spell that carries on through a change in demand is still one spell.
pub fn Run.spells(self) -> List<Spell> {
  var spells = List<Spell>(), previous = State.normal
  for TimedLeg { start, leg } in @legs {
    if leg.state != :normal {
      if leg.state != previous {
        spells.push(Spell { state: leg.state, start, end: start, liters: real.zero })
      }

      edit spell = spells[spells.size - 1]
      spell.end = start.add(leg.hours)
      spell.liters = spell.liters.add(leg.undelivered()).add(leg.spilled())
    }

    previous = leg.state
  }

  spells
}
