// A leak, as the command reports it.
import server/scenarios
import ../main { refusal, run_site, success, with_tool }
import ../samples { cube_size, steady_100, steady_300, trough_size, weekend_tank }

with scenarios

test "a leak lowers the level, and has a row in the totals" {
  expected = """
    Time            Level m  Stored L  Refill L/h  Demand L/h
    day 1 00:00:00    0.800    1600.0       100.0       340.0  |################    |
    day 1 01:00:00    0.650    1300.0       100.0       140.0  |#############       |
    day 1 02:00:00    0.600    1200.0       100.0         0.0  |############        |
    day 1 03:00:00    0.620    1240.0       100.0         0.0  |############        |

    No dry spells or overflows.

    Totals               Liters
    Stored at the start  1600.0
    Flowed in             300.0
    Delivered             480.0
    Spilled                 0.0
    Leaked                180.0
    Stored at the end    1240.0
    Undelivered             0.0
    The volume balance holds: it's off by 0.000000 L, and 0.001001 L is allowed.

    The tank lasts: all of the demand is met.

    """
  input = "{trough_size}{steady_100}start_level 0.8\nleak 60\ndemand 340 140 0\n"
  with_tool(() => { expect run_site(input) == success(expected) })
}

test "a leak under a refill that slows as the level rises" {
  expected = """
    Time            Level m  Stored L  Refill L/h  Demand L/h
    day 1 12:00:00    1.500    4712.4       350.0       100.0  |#################   |
    day 1 18:00:00    1.555    4884.5       343.4       800.0  |#################   |
    day 2 00:00:00    1.179    3704.0       388.5        40.0  |#############       |
    day 2 06:00:00    1.688    5302.9       327.4       600.0  |################### |
    day 2 12:00:00    0.505    1587.5       454.5       500.0  |######              |

    No dry spells or overflows.

    Totals                Liters
    Stored at the start   4712.4
    Flowed in             8875.1
    Delivered            11040.0
    Spilled                  0.0
    Leaked                 960.0
    Stored at the end     1587.5
    Undelivered              0.0
    The volume balance holds: it's off by 0.000000 L, and 0.001020 L is allowed.

    The tank lasts: all of the demand is met.

    """
  input = "leak 40  # the crack\n{weekend_tank}hours 24\n"
    + "demand 100 100 150 250 400 600 800 900 700 500 250 100\n"
    + "demand 40 20 20 20 40 150 600 1300 1600 1200 700 500\n"
  with_tool(() => { expect run_site(input, "--every 6h") == success(expected) })
}

test "a leak of 0 has no row, and a tiny one isn't shown as nothing" {
  expected = """
    Time            Level m  Stored L  Refill L/h  Demand L/h
    day 1 00:00:00    0.800    1600.0       100.0       300.0  |################    |
    day 1 01:00:00    0.700    1400.0       100.0       200.0  |##############      |
    day 1 02:00:00    0.650    1300.0       100.0       200.0  |#############       |

    No dry spells or overflows.

    Totals               Liters
    Stored at the start  1600.0
    Flowed in             200.0
    Delivered             500.0
    Spilled                 0.0
    Stored at the end    1300.0
    Undelivered             0.0
    The volume balance holds: it's off by 0.000000 L, and 0.001001 L is allowed.

    The tank lasts: all of the demand is met.

    """
  row = "Leaked                 <0.1\n"
  input = "{trough_size}{steady_100}start_level 0.8\ndemand 300 200\n"
  with_tool(() => {
    expect run_site(input + each("", "leak 0\n")) == success(expected)
    expect run_site("{input}leak 0.01\n")
      == success(expected.replace("Stored at the end", "{row}Stored at the end"))
  })
}

test "a full tank spills what's left after the demand and the leak" {
  expected = """
    Time            Level m  Stored L  Refill L/h  Demand L/h
    day 1 00:00:00    0.900     900.0       300.0         0.0  |##################  |
    day 1 00:30:00    1.000    1000.0       300.0         0.0  |####################| overflowing
    day 1 01:00:00    1.000    1000.0       300.0       200.0  |####################|
    day 1 01:30:00    1.000    1000.0       300.0       200.0  |####################|
    day 1 02:00:00    1.000    1000.0       300.0        50.0  |####################| overflowing
    day 1 02:30:00    1.000    1000.0       300.0        50.0  |####################| overflowing
    day 1 03:00:00    1.000    1000.0       300.0       250.0  |####################|
    day 1 03:30:00    0.975     975.0       300.0       250.0  |####################|
    day 1 04:00:00    0.950     950.0       300.0       250.0  |################### |

    Event     Starts          Ends              Lasts  Liters
    Overflow  day 1 00:30:00  day 1 01:00:00  0:30:00   100.0  spilled
    Overflow  day 1 02:00:00  day 1 03:00:00  1:00:00   150.0  spilled

    Totals               Liters
    Stored at the start   900.0
    Flowed in            1200.0
    Delivered             500.0
    Spilled               250.0
    Leaked                400.0
    Stored at the end     950.0
    Undelivered             0.0
    The volume balance holds: it's off by 0.000000 L, and 0.001002 L is allowed.

    The tank lasts: all of the demand is met.

    """
  input = "{cube_size}start_level 0.9\n{steady_300}leak 100\ndemand 0 200 50 250\n"
  with_tool(() => { expect run_site(input, "--every 30m") == success(expected) })
}

test "campers get an empty tank's refill before the leak does" {
  expected = """
    Time            Level m  Stored L  Refill L/h  Demand L/h
    day 1 00:00:00    0.060     120.0       100.0       300.0  |#                   |
    day 1 01:00:00    0.000       0.0       100.0        80.0  |                    |
    day 1 02:00:00    0.000       0.0       100.0        20.0  |                    |
    day 1 03:00:00    0.020      40.0       100.0        20.0  |                    |

    Event      Starts          Ends              Lasts  Liters
    Dry spell  day 1 00:30:00  day 1 01:00:00  0:30:00   100.0  undelivered

    Totals               Liters
    Stored at the start   120.0
    Flowed in             300.0
    Delivered             300.0
    Spilled                 0.0
    Leaked                 80.0
    Stored at the end      40.0
    Undelivered           100.0
    The volume balance holds: it's off by 0.000000 L, and 0.001001 L is allowed.

    The tank doesn't last: it first runs dry on day 1 00:30:00.

    """
  input = "{trough_size}{steady_100}start_level 0.06\nleak 40\ndemand 300 80 20\n"
  with_tool(() => {
    expect run_site(input) == success(expected)
    expect run_site("{trough_size}{steady_100}start_level 0\nleak 40\ndemand 300\n").stdout
      .contains("\nLeaked                  0.0\n")
  })
}

test "a tank that the leak keeps empty lasts, and its report says nothing of a truck" {
  expected = """
    Time            Level m  Stored L  Refill L/h  Demand L/h
    day 1 00:00:00    0.020      20.0       100.0       100.0  |                    |
    day 1 01:00:00    0.000       0.0       100.0       100.0  |                    |
    day 1 02:00:00    0.000       0.0       100.0       100.0  |                    |
    day 1 03:00:00    0.000       0.0       100.0       100.0  |                    |
    day 1 04:00:00    0.000       0.0       100.0       100.0  |                    |

    No dry spells or overflows.

    Totals               Liters
    Stored at the start    20.0
    Flowed in             400.0
    Delivered             400.0
    Spilled                 0.0
    Leaked                 20.0
    Stored at the end       0.0
    Undelivered             0.0
    The volume balance holds: it's off by 0.000000 L, and 0.001001 L is allowed.

    The tank lasts: all of the demand is met.

    """
  input = "{cube_size}{steady_100}start_level 0.02\nleak 40\ndemand 100 100 100 100\n"
  with_tool(() => {
    expect run_site(input, "--truck 100 --truck-hours 22-5") == success(expected)
  })
}

test "a repeated or negative leak gives no report" {
  start = "{trough_size}{steady_100}start_level 0.8\n"
  with_tool(() => {
    expect run_site("{start}leak 40\ndemand 300 200\nleak 40\n")
      == refusal("-, line 10: leak is given twice")
    expect run_site("{start}demand 300 200\nleak -40\n") == refusal(
      "-, line 9: expected a number such as 0 or 12.5, with at most 9 digits before the point and "
        + "12 after it, but found \"-40\""
    )
  })
}
