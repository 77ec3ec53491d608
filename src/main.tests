// These tests run the real main on a simulated machine. The plain report and the exit codes are
// here, and command/ has a file for each other subject, which uses the helpers below.
import server/scenarios { CommandResult, run_command, start_command }
import ./real
import ./samples {
  cube_size, sloping_300_to_100, steady_100, steady_300, steady_600, trough_size, weekend_tank,
}

with scenarios

const low_cube = "{cube_size}start_level 0.1\n"
const four_hours = "demand 400 400 400 400\n"
const busy = "{cube_size}{steady_600}start_level 0.5\nstart_hour 23\ndemand 1600 700 100 0 500\n"

// Sets up the machine, with the file "busy" on it. A test can do this only once.
pub fn with_tool(scene: fn()) {
  scenarios.run(main, autostart: false, files: [("busy", busy)], scene)
}

// Runs the tool with a site's file as its standard input. Call it inside `with_tool`.
pub fn run_site(input: Str, options: Str = "") -> CommandResult {
  run_command("- {options}", input)
}

pub fn success(stdout: Str) -> CommandResult { CommandResult { stdout } }

pub fn refusal(message: Str) -> CommandResult {
  CommandResult { exit_code: 2, stderr: "watertank: {message}\n" }
}

test "a whole report" {
  expected = """
    Time            Level m  Stored L  Refill L/h  Demand L/h
    day 1 23:00:00    0.500     500.0       600.0      1600.0  |##########          |
    day 2 00:00:00    0.000       0.0       600.0       700.0  |                    | dry
    day 2 01:00:00    0.000       0.0       600.0       100.0  |                    |
    day 2 02:00:00    0.500     500.0       600.0         0.0  |##########          |
    day 2 03:00:00    1.000    1000.0       600.0       500.0  |####################| overflowing
    day 2 04:00:00    1.000    1000.0       600.0       500.0  |####################| overflowing

    Event      Starts          Ends              Lasts  Liters
    Dry spell  day 1 23:30:00  day 2 01:00:00  1:30:00   600.0  undelivered
    Overflow   day 2 02:50:00  day 2 04:00:00  1:10:00   200.0  spilled, and still going when the run ends

    Totals               Liters
    Stored at the start   500.0
    Flowed in            3000.0
    Delivered            2300.0
    Spilled               200.0
    Stored at the end    1000.0
    Undelivered           600.0
    The volume balance holds: it's off by 0.000000 L, and 0.001005 L is allowed.

    The tank doesn't last: it first runs dry on day 1 23:30:00.

    """
  with_tool(() => {
    expect run_command("busy") == success(expected)
    expect run_site(busy) == success(expected)
  })
}

test "the time between readings changes nothing but the history" {
  (interval, readings) = each(("7m", 44), ("90s", 201), ("100h", 2))
  with_tool(() => {
    (history_lines, rest) = run_command("busy --every {interval}").stdout.cut_text("\n\n")
    expect history_lines.lines().size == 1 + readings
    expect rest == run_command("busy").stdout.cut_text("\n\n").1
  })
}

test "the time between readings is in whole seconds" {
  with_tool(() => {
    refused = run_command("busy --every {each("0s", "1.5s")}")
    expect refused.exit_code == 2 and refused.stderr.contains("must be a whole number of seconds")
  })
}

test "a tank that lasts" {
  with_tool(() => {
    quiet = run_site("{cube_size}{steady_600}start_level 0.5\ndemand 600").stdout
    expect quiet.contains("No dry spells or overflows.\n")
    expect quiet.ends_with("The tank lasts: all of the demand is met.\n")
    expect run_site("{cube_size}{steady_600}start_level 1\ndemand 0").stdout
      .contains("The tank lasts")
  })
}

test "a spell of less than a second is still reported" {
  with_tool(() => {
    expect run_site("{cube_size}{steady_600}start_level 0.89999\ndemand 1500 0").stdout
      .contains("Dry spell  day 1 01:00:00  day 1 01:00:00  <0:00:01    <0.1  undelivered\n")
  })
}

test "a run that loses water fails with an explanation" {
  campground = site.parse(busy)
  var run = simulation.simulate(campground)
  run.legs[3].leg.end_volume = real.whole(499)
  print_report(campground, run, 1h) catch failure {
    expect failure.exit.code == 1
    expect failure.message
      == "the volume balance failed by day 2 02:00:00: 1800.000000 L in, less 1800.000000 L "
        + "delivered and 0.000000 L spilled, is 0.000000 L, but storage changed by -1.000000 L, so "
        + "it's off by 1.000000 L, and 0.001004 L is allowed. This is a fault in the simulator, and "
        + "not in your file."
    return
  }

  panic("the lost liter wasn't noticed")
}

test "the help gives the file's settings, and its warnings" {
  phrase = each(
    "refill HEAD RATE",
    "hours COUNT",
    "leak RATE",
    "haul DAY HH:MM LITERS",
    "A plan leaves no margin",
    "Office hours are 8-17",
    "Each option may be given only once",
  )
  with_tool(() => { expect run_command("--help").stdout.contains(phrase) })
}

test "bad input is explained" {
  with_tool(() => {
    expect run_command("x") == refusal("\"x\": no such file or folder")
    expect run_site("\nheight 0") == refusal("-, line 2: height can't be 0")
    expect run_site("diameter 1") == refusal("-: height is missing")
  })
}

test "a table that starts above the tank's lowest head gives no report" {
  (supply, head) = each(
    ("supply_level 1.5\nrefill 3 1000\n", "0.5"),
    ("supply_level 1.75\nrefill 0.750000000001 100\nrefill 2 300\n", "0.75"),
    ("supply_level 0.8\nrefill 0.1 100\nrefill 0.8 500\n", "0"),
  )
  with_tool(() => {
    expect run_site("{low_cube}{supply}{four_hours}") == refusal(
      "-: refill needs another row, for a head of {head} m or less, which is the lowest head that "
        + "the tank can have"
    )
  })
}

test "a row for no head gives a straight line down to nothing" {
  expected = """
    Time            Level m  Stored L  Refill L/h  Demand L/h
    day 1 00:00:00    0.100     100.0       466.7       400.0  |##                  |
    day 1 01:00:00    0.157     156.7       447.8       400.0  |###                 |
    day 1 02:00:00    0.197     197.3       434.2       400.0  |####                |
    day 1 03:00:00    0.226     226.4       424.5       400.0  |#####               |
    day 1 04:00:00    0.247     247.3       417.6       400.0  |#####               |

    No dry spells or overflows.

    Totals               Liters
    Stored at the start   100.0
    Flowed in            1747.3
    Delivered            1600.0
    Spilled                 0.0
    Stored at the end     247.3
    Undelivered             0.0
    The volume balance holds: it's off by 0.000000 L, and 0.001003 L is allowed.

    The tank lasts: all of the demand is met.

    """
  with_tool(() => {
    expect run_site("{low_cube}supply_level 1.5\nrefill 3 1000\nrefill 0 0\n{four_hours}")
      == success(expected)
  })
}

test "a row at exactly the lowest head is enough" {
  expected = """
    Time            Level m  Stored L  Refill L/h  Demand L/h
    day 1 00:00:00    0.100     100.0       280.0       400.0  |##                  |
    day 1 01:00:00    0.000       0.0       300.0       400.0  |                    | dry
    day 1 02:00:00    0.000       0.0       300.0       400.0  |                    | dry
    day 1 03:00:00    0.000       0.0       300.0       400.0  |                    | dry
    day 1 04:00:00    0.000       0.0       300.0       400.0  |                    | dry

    Event      Starts          Ends              Lasts  Liters
    Dry spell  day 1 00:54:42  day 1 04:00:00  3:05:18   308.8  undelivered, and still going when the run ends

    Totals               Liters
    Stored at the start   100.0
    Flowed in            1191.2
    Delivered            1291.2
    Spilled                 0.0
    Stored at the end       0.0
    Undelivered           308.8
    The volume balance holds: it's off by 0.000000 L, and 0.001002 L is allowed.

    The tank doesn't last: it first runs dry on day 1 00:54:42.

    """
  with_tool(() => {
    expect run_site("{low_cube}{sloping_300_to_100}{four_hours}") == success(expected)
  })
}

test "hours that match the demand leave the report as it is" {
  expected = """
    Time            Level m  Stored L  Refill L/h  Demand L/h
    day 1 00:00:00    0.100     100.0       300.0       100.0  |##                  |
    day 1 01:00:00    0.300     300.0       300.0       100.0  |######              |
    day 1 02:00:00    0.500     500.0       300.0      1600.0  |##########          |
    day 1 03:00:00    0.000       0.0       300.0      1600.0  |                    | dry

    Event      Starts          Ends              Lasts  Liters
    Dry spell  day 1 02:23:05  day 1 03:00:00  0:36:55   800.0  undelivered, and still going when the run ends

    Totals               Liters
    Stored at the start   100.0
    Flowed in             900.0
    Delivered            1000.0
    Spilled                 0.0
    Stored at the end       0.0
    Undelivered           800.0
    The volume balance holds: it's off by 0.000000 L, and 0.001002 L is allowed.

    The tank doesn't last: it first runs dry on day 1 02:23:05.

    """
  with_tool(() => {
    expect run_site("{low_cube}{steady_300}demand 100 100\n{each("hours 3\n", "")}demand 1600\n")
      == success(expected)
  })
}

test "demand that's shifted or cut short gives no report" {
  with_tool(() => {
    expect run_site("{low_cube}{steady_300}hours 12\ndemand 0 0 0 0 0 100 100 1 600 100 0 0 0\n")
      == refusal("-: hours is 12, but demand has 13 numbers")
    expect run_site("{low_cube}{steady_300}hours 48\n{four_hours}")
      == refusal("-: hours is 48, but demand has 4 numbers")
  })
}

test "a reader that goes away ends the tool with 141" {
  with_tool(() => {
    process = start_command("busy")
    process.close_output()
    expect process.wait_for_exit(1m) == 141
  })
}

test "a booked load ends a dry spell" {
  expected = """
    Time            Level m  Stored L  Refill L/h  Demand L/h
    day 1 23:00:00    0.100     100.0       280.0       400.0  |##                  |
    day 1 23:30:00    0.043      42.9       291.4       400.0  |#                   |
    day 2 00:00:00    0.000       0.0       300.0       400.0  |                    | dry
    day 2 00:30:00    0.600     600.0       180.0       400.0  |############        |
    day 2 01:00:00    0.495     495.3       200.9       400.0  |##########          |
    day 2 01:30:00    0.401     400.6       219.9       400.0  |########            |
    day 2 02:00:00    0.315     314.9       237.0       400.0  |######              |

    Haul    Arrives         Loads  Liters  Unloaded
    Booked  day 2 00:30:00      1   600.0     600.0

    Event      Starts          Ends              Lasts  Liters
    Dry spell  day 1 23:54:42  day 2 00:30:00  0:35:18    58.8  undelivered

    Totals               Liters
    Stored at the start   100.0
    Flowed in             756.1
    Hauled in             600.0
    Delivered            1141.2
    Spilled                 0.0
    Stored at the end     314.9
    Undelivered            58.8
    The volume balance holds: it's off by 0.000000 L, and 0.001002 L is allowed.

    The tank doesn't last: it first runs dry on day 1 23:54:42.

    """
  input = "{cube_size}start_level 0.1\n{sloping_300_to_100}"
    + "start_hour 23\nhaul 2 00:30 600\ndemand 400 400 400\n"
  with_tool(() => { expect run_site(input, "--every 30m") == success(expected) })
}

test "what doesn't fit stays on the truck" {
  expected = """
    Time            Level m  Stored L  Refill L/h  Demand L/h
    day 1 00:00:00    1.000    1000.0       300.0       100.0  |####################| overflowing
    day 1 01:00:00    1.000    1000.0       300.0       100.0  |####################| overflowing
    day 1 02:00:00    1.000    1000.0       300.0       700.0  |####################|
    day 1 03:00:00    0.600     600.0       300.0       700.0  |############        |

    Haul    Arrives         Loads  Liters  Unloaded
    Booked  day 1 00:00:00      1   600.0     600.0
    Booked  day 1 00:00:00      1   400.0     200.0
    Booked  day 1 01:15:00      1   500.0       0.0

    Event     Starts          Ends              Lasts  Liters
    Overflow  day 1 00:00:00  day 1 02:00:00  2:00:00   400.0  spilled

    Totals               Liters
    Stored at the start   200.0
    Flowed in             900.0
    Hauled in             800.0
    Delivered             900.0
    Spilled               400.0
    Stored at the end     600.0
    Undelivered             0.0
    The volume balance holds: it's off by 0.000000 L, and 0.001003 L is allowed.

    The tank lasts: all of the demand is met.

    """
  input = "{cube_size}start_level 0.2\n{steady_300}"
    + "haul 1 01:15 500\nhaul 1 00:00 600\nhaul 1 00:00 400\ndemand 100 100 700\n"
  with_tool(() => { expect run_site(input) == success(expected) })
}

test "a load that comes just as the tank empties is in time" {
  expected = """
    Time            Level m  Stored L  Refill L/h  Demand L/h
    day 1 00:00:00    0.400     400.0       300.0       900.0  |########            |
    day 1 00:20:00    0.200     200.0       300.0       900.0  |####                |
    day 1 00:40:00    0.200     200.0       300.0       900.0  |####                |
    day 1 01:00:00    0.000       0.0       300.0       300.0  |                    |
    day 1 01:20:00    0.000       0.0       300.0       300.0  |                    |
    day 1 01:40:00    0.000       0.0       300.0       300.0  |                    |
    day 1 02:00:00    0.000       0.0       300.0       300.0  |                    |

    Haul    Arrives         Loads  Liters  Unloaded
    Booked  day 1 00:40:00      1   200.0     200.0

    No dry spells or overflows.

    Totals               Liters
    Stored at the start   400.0
    Flowed in             600.0
    Hauled in             200.0
    Delivered            1200.0
    Spilled                 0.0
    Stored at the end       0.0
    Undelivered             0.0
    The volume balance holds: it's off by 0.000000 L, and 0.001002 L is allowed.

    The tank lasts: all of the demand is met.

    """
  input = "{cube_size}start_level 0.4\n{steady_300}haul 1 00:40 200\ndemand 900 300\n"
  with_tool(() => { expect run_site(input, "--every 20m") == success(expected) })
}

test "a haul at the run's end gives no report" {
  input =
    "{cube_size}start_level 0.4\n{steady_300}start_hour 22\ndemand 900 300\nhaul 2 00:00 200\n"
  with_tool(() => {
    expect run_site(input) == refusal(
      "-, line 10: a haul must be at or after the run's start, day 1 22:00:00, and before its end, "
        + "day 2 00:00:00"
    )
  })
}

test "bad truck options are refused" {
  (options, reason) = each(
    ("--truck {each("0", "-1", "1000000000")}", "must be from 1 to 999999999"),
    ("--truck {each("2.5", "3,000", "x")}", "--truck has to be an integer"),
    ("--truck-hours 8-17", "--truck-hours needs --truck"),
  )
  with_tool(() => {
    refused = run_command("busy {options}")
    expect refused.exit_code == 2 and refused.stdout == "" and refused.stderr.contains(reason)
  })
}

test "the truck's hours are two, from 0 to 23" {
  hours =
    each("8", "8-", "-17", "8-24", "24-8", "8-17-20", "8--17", "+8-17", "8.5-17", "8:00-17:00")
  with_tool(() => {
    refused = run_command("busy --truck 5 --truck-hours={hours}")
    expect refused.exit_code == 2 and refused.stderr.contains("must be two hours from 0 to 23")
    expect run_command("busy --truck 999999999 --truck-hours 00-23").exit_code == 0
  })
}

test "a leak lowers the level, and has a row in the totals" {
  expected = """
    Time            Level m  Stored L  Refill L/h  Demand L/h
    day 1 00:00:00    0.800    1600.0       100.0       340.0  |################    |
    day 1 01:00:00    0.650    1300.0       100.0       140.0  |#############       |
    day 1 02:00:00    0.600    1200.0       100.0         0.0  |############        |
    day 1 03:00:00    0.620    1240.0       100.0         0.0  |############        |

    No dry spells or overflows.

    Totals               Liters
    Stored at the start  1600.0
    Flowed in             300.0
    Delivered             480.0
    Spilled                 0.0
    Leaked                180.0
    Stored at the end    1240.0
    Undelivered             0.0
    The volume balance holds: it's off by 0.000000 L, and 0.001001 L is allowed.

    The tank lasts: all of the demand is met.

    """
  input = "{trough_size}{steady_100}start_level 0.8\nleak 60\ndemand 340 140 0\n"
  with_tool(() => { expect run_site(input) == success(expected) })
}

test "a leak under a refill that slows as the level rises" {
  expected = """
    Time            Level m  Stored L  Refill L/h  Demand L/h
    day 1 12:00:00    1.500    4712.4       350.0       100.0  |#################   |
    day 1 18:00:00    1.555    4884.5       343.4       800.0  |#################   |
    day 2 00:00:00    1.179    3704.0       388.5        40.0  |#############       |
    day 2 06:00:00    1.688    5302.9       327.4       600.0  |################### |
    day 2 12:00:00    0.505    1587.5       454.5       500.0  |######              |

    No dry spells or overflows.

    Totals                Liters
    Stored at the start   4712.4
    Flowed in             8875.1
    Delivered            11040.0
    Spilled                  0.0
    Leaked                 960.0
    Stored at the end     1587.5
    Undelivered              0.0
    The volume balance holds: it's off by 0.000000 L, and 0.001020 L is allowed.

    The tank lasts: all of the demand is met.

    """
  input = "leak 40  # the crack\n{weekend_tank}hours 24\n"
    + "demand 100 100 150 250 400 600 800 900 700 500 250 100\n"
    + "demand 40 20 20 20 40 150 600 1300 1600 1200 700 500\n"
  with_tool(() => { expect run_site(input, "--every 6h") == success(expected) })
}

test "a full tank spills what's left after the demand and the leak" {
  expected = """
    Time            Level m  Stored L  Refill L/h  Demand L/h
    day 1 00:00:00    0.900     900.0       300.0         0.0  |##################  |
    day 1 00:30:00    1.000    1000.0       300.0         0.0  |####################| overflowing
    day 1 01:00:00    1.000    1000.0       300.0       200.0  |####################|
    day 1 01:30:00    1.000    1000.0       300.0       200.0  |####################|
    day 1 02:00:00    1.000    1000.0       300.0        50.0  |####################| overflowing
    day 1 02:30:00    1.000    1000.0       300.0        50.0  |####################| overflowing
    day 1 03:00:00    1.000    1000.0       300.0       250.0  |####################|
    day 1 03:30:00    0.975     975.0       300.0       250.0  |####################|
    day 1 04:00:00    0.950     950.0       300.0       250.0  |################### |

    Event     Starts          Ends              Lasts  Liters
    Overflow  day 1 00:30:00  day 1 01:00:00  0:30:00   100.0  spilled
    Overflow  day 1 02:00:00  day 1 03:00:00  1:00:00   150.0  spilled

    Totals               Liters
    Stored at the start   900.0
    Flowed in            1200.0
    Delivered             500.0
    Spilled               250.0
    Leaked                400.0
    Stored at the end     950.0
    Undelivered             0.0
    The volume balance holds: it's off by 0.000000 L, and 0.001002 L is allowed.

    The tank lasts: all of the demand is met.

    """
  input = "{cube_size}start_level 0.9\nsupply_level 2\nrefill 0 300\nrefill 2 300\n"
    + "leak 100\ndemand 0 200 50 250\n"
  with_tool(() => { expect run_site(input, "--every 30m") == success(expected) })
}

test "a leak of 0 has no row, and a tiny one isn't shown as nothing" {
  expected = """
    Time            Level m  Stored L  Refill L/h  Demand L/h
    day 1 00:00:00    0.800    1600.0       100.0       300.0  |################    |
    day 1 01:00:00    0.700    1400.0       100.0       200.0  |##############      |
    day 1 02:00:00    0.650    1300.0       100.0       200.0  |#############       |

    No dry spells or overflows.

    Totals               Liters
    Stored at the start  1600.0
    Flowed in             200.0
    Delivered             500.0
    Spilled                 0.0
    Stored at the end    1300.0
    Undelivered             0.0
    The volume balance holds: it's off by 0.000000 L, and 0.001001 L is allowed.

    The tank lasts: all of the demand is met.

    """
  row = "Leaked                 <0.1\n"
  input = "{trough_size}{steady_100}start_level 0.8\ndemand 300 200\n"
  with_tool(() => {
    expect run_site(input + each("", "leak 0\n")) == success(expected)
    expect run_site("{input}leak 0.01\n")
      == success(expected.replace("Stored at the end", "{row}Stored at the end"))
  })
}

test "a repeated or negative leak gives no report" {
  start = "{trough_size}{steady_100}start_level 0.8\n"
  with_tool(() => {
    expect run_site("{start}leak 40\ndemand 300 200\nleak 40\n")
      == refusal("-, line 10: leak is given twice")
    expect run_site("{start}demand 300 200\nleak -40\n") == refusal(
      "-, line 9: expected a number such as 0 or 12.5, with at most 9 digits before the point and "
        + "12 after it, but found \"-40\""
    )
  })
}

test "campers get an empty tank's refill before the leak does" {
  expected = """
    Time            Level m  Stored L  Refill L/h  Demand L/h
    day 1 00:00:00    0.060     120.0       100.0       300.0  |#                   |
    day 1 01:00:00    0.000       0.0       100.0        80.0  |                    |
    day 1 02:00:00    0.000       0.0       100.0        20.0  |                    |
    day 1 03:00:00    0.020      40.0       100.0        20.0  |                    |

    Event      Starts          Ends              Lasts  Liters
    Dry spell  day 1 00:30:00  day 1 01:00:00  0:30:00   100.0  undelivered

    Totals               Liters
    Stored at the start   120.0
    Flowed in             300.0
    Delivered             300.0
    Spilled                 0.0
    Leaked                 80.0
    Stored at the end      40.0
    Undelivered           100.0
    The volume balance holds: it's off by 0.000000 L, and 0.001001 L is allowed.

    The tank doesn't last: it first runs dry on day 1 00:30:00.

    """
  with_tool(() => {
    expect run_command(
      "-",
      "{trough_size}{steady_100}start_level 0.06\nleak 40\ndemand 300 80 20\n",
    ) == success(expected)
    expect run_site("{trough_size}{steady_100}start_level 0\nleak 40\ndemand 300\n").stdout
      .contains("\nLeaked                  0.0\n")
  })
}

test "an option that's given twice is refused, however it's written" {
  (name, first, second, others) = each(
    ("--truck-hours", "8-11", each("8-11", "14-17"), "--truck 500"),
    ("--truck", "500", each("500", "700"), "--every 1h"),
    ("--every", each("10m", "1h", "0s"), "1h", "--truck 500"),
  )
  command = "{name}{each(" ", "=")}{first} - {others} {name}{each(" ", "=")}{second}"
  with_tool(() => {
    expect run_command(
      command,
      "{cube_size}{steady_100}start_level 1\nstart_hour 10\ndemand 600 600 600\n",
    ) == refusal("{name} is given twice (see --help)")
  })
}

test "a reading at the very start of an overflow says so" {
  expected = """
    Time            Level m  Stored L  Refill L/h  Demand L/h
    day 1 00:00:00    0.000       0.0       100.0       160.0  |                    | dry
    day 1 00:10:00    1.000    1000.0       100.0       160.0  |####################|
    day 1 00:20:00    0.990     990.0       100.0       160.0  |####################|
    day 1 00:30:00    0.980     980.0       100.0       160.0  |####################|
    day 1 00:40:00    0.970     970.0       100.0       160.0  |################### |
    day 1 00:50:00    0.960     960.0       100.0       160.0  |################### |
    day 1 01:00:00    0.950     950.0       100.0        40.0  |################### |
    day 1 01:10:00    0.960     960.0       100.0        40.0  |################### |
    day 1 01:20:00    0.970     970.0       100.0        40.0  |################### |
    day 1 01:30:00    0.980     980.0       100.0        40.0  |####################|
    day 1 01:40:00    0.990     990.0       100.0        40.0  |####################|
    day 1 01:50:00    1.000    1000.0       100.0        40.0  |####################| overflowing
    day 1 02:00:00    1.000    1000.0       100.0        40.0  |####################| overflowing

    Haul    Arrives         Loads  Liters  Unloaded
    Booked  day 1 00:10:00      1  1000.0    1000.0

    Event      Starts          Ends              Lasts  Liters
    Dry spell  day 1 00:00:00  day 1 00:10:00  0:10:00    10.0  undelivered
    Overflow   day 1 01:50:00  day 1 02:00:00  0:10:00    10.0  spilled, and still going when the run ends

    Totals               Liters
    Stored at the start     0.0
    Flowed in             200.0
    Hauled in            1000.0
    Delivered             190.0
    Spilled                10.0
    Stored at the end    1000.0
    Undelivered            10.0
    The volume balance holds: it's off by 0.000000 L, and 0.001001 L is allowed.

    The tank doesn't last: it first runs dry on day 1 00:00:00.

    """
  input = "{cube_size}{steady_100}start_level 0\ndemand 160 40\nhaul 1 00:10 1000\n"
  with_tool(() => { expect run_site(input, "--every 10m") == success(expected) })
}

test "a tank that the leak keeps empty lasts, and its report says nothing of a truck" {
  expected = """
    Time            Level m  Stored L  Refill L/h  Demand L/h
    day 1 00:00:00    0.020      20.0       100.0       100.0  |                    |
    day 1 01:00:00    0.000       0.0       100.0       100.0  |                    |
    day 1 02:00:00    0.000       0.0       100.0       100.0  |                    |
    day 1 03:00:00    0.000       0.0       100.0       100.0  |                    |
    day 1 04:00:00    0.000       0.0       100.0       100.0  |                    |

    No dry spells or overflows.

    Totals               Liters
    Stored at the start    20.0
    Flowed in             400.0
    Delivered             400.0
    Spilled                 0.0
    Leaked                 20.0
    Stored at the end       0.0
    Undelivered             0.0
    The volume balance holds: it's off by 0.000000 L, and 0.001001 L is allowed.

    The tank lasts: all of the demand is met.

    """
  input = "{cube_size}{steady_100}start_level 0.02\nleak 40\ndemand 100 100 100 100\n"
  with_tool(() => {
    expect run_site(input, "--truck 100 --truck-hours 22-5") == success(expected)
  })
}
