import ./real { literal, whole }
import ./samples { cube, sloping_1000_to_500, steady_600 }
import ./site_file

fn tank_with(supply: Str) -> Tank { Tank(cube("{supply}start_level 0\ndemand 0")) }

fn first_leg(supply: Str, volume: Int, demand: Str, hours: Int = 1) -> Leg {
  tank_with(supply).next_leg(whole(volume), literal(demand), whole(hours))
}

test "a steady flow moves the volume in a straight line" {
  leg = first_leg(steady_600, 500, "2600")
  expect leg.state == :normal and leg.hours == literal("0.25") and leg.end_volume == whole(0)
  expect leg.volume_after(literal("0.1")) == whole(300)
}

test "the refill slows as the level rises" {
  // The volume is 2000 (1 - e^(-t / 2)), which is 1000 when t is 2 ln 2.
  expect first_leg(sloping_1000_to_500, 0, "0").end_volume.to_fixed(9) == "786.938680575"
  leg = first_leg(sloping_1000_to_500, 0, "0", hours: 2)
  expect leg.hours.to_fixed(12) == "1.386294361120" and leg.end_volume == whole(1000)
}

test "a leg ends at a row of the table, and the next goes on from there" {
  supply = "supply_level 2\nrefill 0 0\nrefill 1.5 400\nrefill 2 400\n"
  expect first_leg(supply, 400, "0").end_volume == whole(500)
  expect first_leg(supply, 600, "900").end_volume == whole(500)
  expect first_leg(supply, 500, "900").decay == whole(0)
  expect first_leg(supply, 500, "0").decay.to_fixed(4) == "0.2667"
}

test "a tank is dry or overflows only if the flows don't match" {
  expect first_leg(sloping_1000_to_500, 0, "1000.000000000001").state == :dry
  expect first_leg(sloping_1000_to_500, 0, "1000").state == :normal
  expect first_leg(sloping_1000_to_500, 1000, "499.999999999999").state == :overflowing
  expect first_leg(sloping_1000_to_500, 1000, "500").state == :normal
}

test "a level that only approaches the floor uses all the time" (volume: u8) {
  leg = first_leg(sloping_1000_to_500, volume, "1000", hours: 5000)
  expect leg.state == :normal and leg.hours == whole(5000)
  expect leg.end_volume.to_fixed(90) == real.zero.to_fixed(90)
}

test "the level stops at a supply that's below the rim, and never drains into it" {
  supply = "supply_level 0.5\nrefill 0 0\nrefill 1 1000\n"
  expect first_leg(supply, 0, "0", hours: 100).end_volume.to_fixed(6) == "500.000000"
  expect first_leg(supply, 800, "0").end_volume == whole(800)
}

test "the refill at any volume is the table's for that level" (steps: List<(u8, Bool)>, at: u8) {
  // Some parts of the table are flat, and the supply may be below the rim or above it.
  var rows = "", head = 0, rate = 0
  for (step, is_flat) in steps.first_items(8) {
    head += 1 + step % 5
    if not is_flat { rate += step }
    rows.add("refill {F64(head) / 10.0} {rate}\n")
  }

  campground = site_file.parse(
    "diameter 0.7\nheight 1\nstart_level 0\ndemand 0\nsupply_level {F64(head) / 10.0}\n"
      + "refill 0 0\nrefill 5 {rate}\n{rows}"
  )

  level = whole(at).div_int(255)
  expect Tank(campground)
      .refill_at(campground.volume_at(level))
      .sub(campground.refill_at(level))
      .to_fixed(90)
    == real.zero.to_fixed(90)
}

test "the closest rows are still apart in the smallest tank" {
  speck = site_file.parse(
    "diameter 0.000000000001\nheight 0.000000000003\nstart_level 0\ndemand 0\n"
      + "supply_level 0.000000000003\nrefill 0.000000000001 1\nrefill 0.000000000002 5\n"
      + "refill 0.000000000003 6\nrefill 0 0"
  )

  expect Tank(speck).points.map(point => point.refill) == [6, 5, 1, 0].map(rate => whole(rate))
}

test "the shortest dry spell or overflow still loses something" {
  instant = literal("0.{"0".repeat(99)}1")
  tank = tank_with(steady_600)
  expect tank.next_leg(whole(0), literal("600.1"), instant).undelivered() == instant
  expect tank.next_leg(whole(1000), literal("599.9"), instant).spilled() == instant
}

test "a level that only rounding carries to the floor uses all the time" {
  // The decay is a third, which is rounded down, so the formula overshoots in the last places.
  supply = "supply_level 3\nrefill 0 0\nrefill 3 1000\n"
  leg = first_leg(supply, 600, "1000", hours: 5000)
  expect leg.state == :normal and leg.hours == whole(5000) and leg.end_volume == whole(0)
}
