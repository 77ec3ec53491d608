import random
import ./samples { cube, haul_line, sloping_1000_to_500, steady_600 }
import ./site_file

// Describes a plan by the hours of the run and their loads.
fn plan_for(lines: Str, liters: LoadSize, hours: Hours = all_day) -> Text {
  match make(cube("{steady_600}{lines}"), Truck { liters, hours }).advice {
    :not_needed => "not needed"
    :order(hauls) => hauls.map(haul => "{haul.minute / 60}: {haul.planned_loads()}").join(", ")
    :hopeless(time) => "dry at {time}"
  }
}

test "a load is put off until it's needed, and a tie is enough" {
  expect plan_for("start_level 0.5\ndemand 900 800", 100) == "not needed"
  expect plan_for("start_level 0.5\ndemand 900 900 900", 100) == "1: 1, 2: 3"
  expect plan_for("start_level 0.5\ndemand 900 900.000000000001 900", 100) == "1: 2, 2: 3"
  expect plan_for("start_level 0\ndemand 1600 1600", 1) == "0: 1000, 1: 1000"
  expect plan_for("start_level 0\ndemand 1600 1600", 999_999_999) == "0: 1, 1: 1"
}

test "a plan allows for the booked hauls, and for when they come" {
  start = "start_level 0\ndemand 1200\nhaul 1"
  expect plan_for("{start} 00:00 500", 100) == "0: 1"
  expect plan_for("{start} 00:20 900", 100) == "0: 2"
  expect plan_for("{start} 00:21 900", 100) == "0: 3"
  expect plan_for("{start} 00:20 100", 100) == "0: 5"
}

test "the truck's hours include both ends, and may run past midnight" {
  campground = cube("{steady_600}start_level 0\ndemand 0\nstart_hour 20")
  (first, last, chances) = each((9, 9, "13"), (22, 1, "2 3 4 5"), (18, 20, "0 22 23"))
  truck = Truck { liters: 1, hours: Hours { first, last } }
  hours = List.filled_by(24, hour => hour).filter(hour => truck.can_come(campground, hour))
  expect hours.map(hour => "{hour}").join(" ") == chances
}

test "a tank that can't be saved runs dry when a full one would" {
  lines = "start_level 0.1\ndemand 800 1000 1000 1000"
  expect plan_for(lines, 7, Hours { first: 1, last: 3 }) == "dry at 0.5"
  expect plan_for(lines, 7, Hours { first: 9, last: 9 }) == "dry at 0.5"
  expect plan_for(lines, 7, Hours { first: 0, last: 0 }) == "dry at 3"
  expect plan_for("start_level 0\ndemand 700 2600", 7) == "dry at 1.5"
}

test "a load for a vast tank is counted by the demand" {
  text = "length 999999999\nwidth 999999999\nheight 999999999\nstart_level 0\nsupply_level 0\n"
    + "refill 0 0\ndemand{" 999999999".repeat(24)}"
  :order([haul]) = make(site_file.parse(text), Truck {
    liters: 1,
    hours: Hours { first: 0, last: 0 },
  }).advice else panic("there's one order")

  expect haul.planned_loads() == 23_999_999_976
}

test "a plan makes up for the leak, even if that's more than the demand" {
  expect plan_for("leak 50\nstart_level 0.5\ndemand 900 900 900", 100) == "1: 2, 2: 4"

  text = "supply_level 0\nrefill 0 0\nleak 300\nstart_level 0\ndemand 0 0 10"
  :order([haul]) = make(cube(text), Truck { liters: 1, hours: Hours { first: 0, last: 0 } }).advice
    else panic("there's one order")
  expect haul.planned_loads() == 910
}

test "no load is ordered just to feed the leak" {
  expect plan_for("leak 900\nstart_level 0.1\ndemand 600 0 500", 100) == "not needed"
  expect plan_for("leak 900\nstart_level 0.1\ndemand 600 0 601", 100) == "2: 10"
}

test "a leak can leave a tank beyond saving" {
  expect plan_for("leak 1900\nstart_level 0\ndemand 0 700", 7) == "dry at 1.5"
}

type Case { text: Text, truck: Truck, chances: List<Int> }

// Five hours from midnight. The numbers are round, so that ties are common.
fn random_case(seed: u32) -> Case {
  var rng = random.new(seed)
  supply = if rng.below(2) == 0 { steady_600 } else { sloping_1000_to_500 }
  var text = "{supply}start_level 0.{rng.below(10)}\n"
  for _ in 0..5 { text.add("demand {100 * rng.between(3, 16)}\n") }
  for _ in 0..rng.below(3) {
    text.add(haul_line(60 * rng.below(5) + 10 * rng.below(6), 100 * rng.between(1, 8)))
  }

  (first, last, chances) = match rng.below(4) {
    0 => (0, 23, List.filled_by(5, hour => hour))
    1 => (1, 3, [1, 2, 3])
    2 => (3, 1, [0, 1, 3, 4])
    else => (4, 0, [0, 4])
  }

  truck = Truck { liters: 100 * rng.between(3, 12), hours: Hours { first, last } }
  Case { text, truck, chances }
}

// When the tank first runs dry if a haul of this size is booked for each of these hours.
fn Case.first_dry(self, hours: [Int], liters: Int) -> Real? {
  booked = hours.map(hour => haul_line(60 * hour, liters)).join("")
  spells = simulation.simulate(cube("{@text}{booked}")).spells()
  spells.first_where(spell => spell.state == :dry)?.start
}

// Tries every way to book up to `spare` more loads, none of them earlier than those booked.
fn Case.can_last(self, booked: List<Int>, spare: Int) -> Bool {
  if @first_dry(booked, @truck.liters) is none { return true }
  spare > 0 and @chances.any(hour => {
    hour >= (booked.last() else 0) and @can_last(booked + [hour], spare - 1)
  })
}

fn expect_the_best_plan(case: Case) {
  topped_up = case.first_dry(case.chances, 1000)
  match make(cube(case.text), case.truck).advice {
    :not_needed => expect topped_up is none and case.first_dry([], case.truck.liters) is none
    :hopeless(time) => expect topped_up == time
    :order(hauls) => {
      hours = hauls.flat_map(haul => List.filled(haul.planned_loads(), haul.minute / 60))
      expect topped_up is none and hours.all(hour => case.chances.has(hour))
      expect case.first_dry(hours, case.truck.liters) is none
      expect not case.can_last([], hours.size - 1)
    }
  }
}

test "a plan lasts once it's booked, and no way to book fewer loads does" (seed: u32) {
  expect_the_best_plan(random_case(seed))
}

test "a leaking tank's plan lasts once it's booked, and no way to book fewer loads does" (
  seed: u32,
) {
  var rng = random.new(~seed), case = random_case(seed)
  case.text.add("leak {100 * rng.between(1, 5)}\n")
  expect_the_best_plan(case)
}

test "the random cases have plenty of plans, and of tanks that can't be saved" {
  plans = List.filled_by(100, seed => {
    case = random_case(u32(seed))
    make(cube(case.text), case.truck).advice
  })

  expect plans.count(plan => plan is :order(hauls) and hauls.size >= 2) >= 10
  expect plans.count(plan => plan is :hopeless(_)) >= 10
}
