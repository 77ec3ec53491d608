// Booked hauls, as the command reports them.
import server/scenarios
import ../main { refusal, run_site, success, with_tool }
import ../samples { cube_size, sloping_300_to_100, steady_100, steady_300 }

with scenarios

test "a booked load ends a dry spell" {
  expected = """
    Time            Level m  Stored L  Refill L/h  Demand L/h
    day 1 23:00:00    0.100     100.0       280.0       400.0  |##                  |
    day 1 23:30:00    0.043      42.9       291.4       400.0  |#                   |
    day 2 00:00:00    0.000       0.0       300.0       400.0  |                    | dry
    day 2 00:30:00    0.600     600.0       180.0       400.0  |############        |
    day 2 01:00:00    0.495     495.3       200.9       400.0  |##########          |
    day 2 01:30:00    0.401     400.6       219.9       400.0  |########            |
    day 2 02:00:00    0.315     314.9       237.0       400.0  |######              |

    Haul    Arrives         Loads  Liters  Unloaded
    Booked  day 2 00:30:00      1   600.0     600.0

    Event      Starts          Ends              Lasts  Liters
    Dry spell  day 1 23:54:42  day 2 00:30:00  0:35:18    58.8  undelivered

    Totals               Liters
    Stored at the start   100.0
    Flowed in             756.1
    Hauled in             600.0
    Delivered            1141.2
    Spilled                 0.0
    Stored at the end     314.9
    Undelivered            58.8
    The volume balance holds: it's off by 0.000000 L, and 0.001002 L is allowed.

    The tank doesn't last: it first runs dry on day 1 23:54:42.

    """
  input = "{cube_size}start_level 0.1\n{sloping_300_to_100}"
    + "start_hour 23\nhaul 2 00:30 600\ndemand 400 400 400\n"
  with_tool(() => { expect run_site(input, "--every 30m") == success(expected) })
}

test "what doesn't fit stays on the truck" {
  expected = """
    Time            Level m  Stored L  Refill L/h  Demand L/h
    day 1 00:00:00    1.000    1000.0       300.0       100.0  |####################| overflowing
    day 1 01:00:00    1.000    1000.0       300.0       100.0  |####################| overflowing
    day 1 02:00:00    1.000    1000.0       300.0       700.0  |####################|
    day 1 03:00:00    0.600     600.0       300.0       700.0  |############        |

    Haul    Arrives         Loads  Liters  Unloaded
    Booked  day 1 00:00:00      1   600.0     600.0
    Booked  day 1 00:00:00      1   400.0     200.0
    Booked  day 1 01:15:00      1   500.0       0.0

    Event     Starts          Ends              Lasts  Liters
    Overflow  day 1 00:00:00  day 1 02:00:00  2:00:00   400.0  spilled

    Totals               Liters
    Stored at the start   200.0
    Flowed in             900.0
    Hauled in             800.0
    Delivered             900.0
    Spilled               400.0
    Stored at the end     600.0
    Undelivered             0.0
    The volume balance holds: it's off by 0.000000 L, and 0.001003 L is allowed.

    The tank lasts: all of the demand is met.

    """
  input = "{cube_size}start_level 0.2\n{steady_300}"
    + "haul 1 01:15 500\nhaul 1 00:00 600\nhaul 1 00:00 400\ndemand 100 100 700\n"
  with_tool(() => { expect run_site(input) == success(expected) })
}

test "a load that comes just as the tank empties is in time" {
  expected = """
    Time            Level m  Stored L  Refill L/h  Demand L/h
    day 1 00:00:00    0.400     400.0       300.0       900.0  |########            |
    day 1 00:20:00    0.200     200.0       300.0       900.0  |####                |
    day 1 00:40:00    0.200     200.0       300.0       900.0  |####                |
    day 1 01:00:00    0.000       0.0       300.0       300.0  |                    |
    day 1 01:20:00    0.000       0.0       300.0       300.0  |                    |
    day 1 01:40:00    0.000       0.0       300.0       300.0  |                    |
    day 1 02:00:00    0.000       0.0       300.0       300.0  |                    |

    Haul    Arrives         Loads  Liters  Unloaded
    Booked  day 1 00:40:00      1   200.0     200.0

    No dry spells or overflows.

    Totals               Liters
    Stored at the start   400.0
    Flowed in             600.0
    Hauled in             200.0
    Delivered            1200.0
    Spilled                 0.0
    Stored at the end       0.0
    Undelivered             0.0
    The volume balance holds: it's off by 0.000000 L, and 0.001002 L is allowed.

    The tank lasts: all of the demand is met.

    """
  input = "{cube_size}start_level 0.4\n{steady_300}haul 1 00:40 200\ndemand 900 300\n"
  with_tool(() => { expect run_site(input, "--every 20m") == success(expected) })
}

test "a reading at the very start of an overflow says so" {
  expected = """
    Time            Level m  Stored L  Refill L/h  Demand L/h
    day 1 00:00:00    0.000       0.0       100.0       160.0  |                    | dry
    day 1 00:10:00    1.000    1000.0       100.0       160.0  |####################|
    day 1 00:20:00    0.990     990.0       100.0       160.0  |####################|
    day 1 00:30:00    0.980     980.0       100.0       160.0  |####################|
    day 1 00:40:00    0.970     970.0       100.0       160.0  |################### |
    day 1 00:50:00    0.960     960.0       100.0       160.0  |################### |
    day 1 01:00:00    0.950     950.0       100.0        40.0  |################### |
    day 1 01:10:00    0.960     960.0       100.0        40.0  |################### |
    day 1 01:20:00    0.970     970.0       100.0        40.0  |################### |
    day 1 01:30:00    0.980     980.0       100.0        40.0  |####################|
    day 1 01:40:00    0.990     990.0       100.0        40.0  |####################|
    day 1 01:50:00    1.000    1000.0       100.0        40.0  |####################| overflowing
    day 1 02:00:00    1.000    1000.0       100.0        40.0  |####################| overflowing

    Haul    Arrives         Loads  Liters  Unloaded
    Booked  day 1 00:10:00      1  1000.0    1000.0

    Event      Starts          Ends              Lasts  Liters
    Dry spell  day 1 00:00:00  day 1 00:10:00  0:10:00    10.0  undelivered
    Overflow   day 1 01:50:00  day 1 02:00:00  0:10:00    10.0  spilled, and still going when the run ends

    Totals               Liters
    Stored at the start     0.0
    Flowed in             200.0
    Hauled in            1000.0
    Delivered             190.0
    Spilled                10.0
    Stored at the end    1000.0
    Undelivered            10.0
    The volume balance holds: it's off by 0.000000 L, and 0.001001 L is allowed.

    The tank doesn't last: it first runs dry on day 1 00:00:00.

    """
  input = "{cube_size}{steady_100}start_level 0\ndemand 160 40\nhaul 1 00:10 1000\n"
  with_tool(() => { expect run_site(input, "--every 10m") == success(expected) })
}

test "a haul at the run's end gives no report" {
  input =
    "{cube_size}start_level 0.4\n{steady_300}start_hour 22\ndemand 900 300\nhaul 2 00:00 200\n"
  with_tool(() => {
    expect run_site(input) == refusal(
      "-, line 10: a haul must be at or after the run's start, day 1 22:00:00, and before its end, "
        + "day 2 00:00:00"
    )
  })
}
