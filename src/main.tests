// These tests run the real main on a simulated machine. The plain report and the exit codes are
// here, and command/ has a file for each other subject, which uses the helpers below.
import server/scenarios { CommandResult, run_command, start_command }
import ./real
import ./samples { cube_size, sloping_300_to_100, steady_100, steady_300, steady_600 }

with scenarios

const low_cube = "{cube_size}start_level 0.1\n"
const four_hours = "demand 400 400 400 400\n"
const busy = "{cube_size}{steady_600}start_level 0.5\nstart_hour 23\ndemand 1600 700 100 0 500\n"

// Sets up the machine, with the file "busy" on it. A test can do this only once.
pub fn with_tool(scene: fn()) {
  scenarios.run(main, autostart: false, files: [("busy", busy)], scene)
}

// Runs the tool with a site's file as its standard input. Call it inside `with_tool`.
pub fn run_site(input: Str, options: Str = "") -> CommandResult {
  run_command("- {options}", input)
}

pub fn success(stdout: Str) -> CommandResult { CommandResult { stdout } }

pub fn refusal(message: Str) -> CommandResult {
  CommandResult { exit_code: 2, stderr: "watertank: {message}\n" }
}

test "a whole report" {
  expected = """
    Time            Level m  Stored L  Refill L/h  Demand L/h
    day 1 23:00:00    0.500     500.0       600.0      1600.0  |##########          |
    day 2 00:00:00    0.000       0.0       600.0       700.0  |                    | dry
    day 2 01:00:00    0.000       0.0       600.0       100.0  |                    |
    day 2 02:00:00    0.500     500.0       600.0         0.0  |##########          |
    day 2 03:00:00    1.000    1000.0       600.0       500.0  |####################| overflowing
    day 2 04:00:00    1.000    1000.0       600.0       500.0  |####################| overflowing

    Event      Starts          Ends              Lasts  Liters
    Dry spell  day 1 23:30:00  day 2 01:00:00  1:30:00   600.0  undelivered
    Overflow   day 2 02:50:00  day 2 04:00:00  1:10:00   200.0  spilled, and still going when the run ends

    Totals               Liters
    Stored at the start   500.0
    Flowed in            3000.0
    Delivered            2300.0
    Spilled               200.0
    Stored at the end    1000.0
    Undelivered           600.0
    The volume balance holds: it's off by 0.000000 L, and 0.001005 L is allowed.

    The tank doesn't last: it first runs dry on day 1 23:30:00.

    """
  with_tool(() => {
    expect run_command("busy") == success(expected)
    expect run_site(busy) == success(expected)
  })
}

test "the time between readings changes nothing but the history" {
  (interval, readings) = each(("7m", 44), ("90s", 201), ("100h", 2))
  with_tool(() => {
    (history_lines, rest) = run_command("busy --every {interval}").stdout.cut_text("\n\n")
    expect history_lines.lines().size == 1 + readings
    expect rest == run_command("busy").stdout.cut_text("\n\n").1
  })
}

test "the time between readings is in whole seconds" {
  with_tool(() => {
    refused = run_command("busy --every {each("0s", "1.5s")}")
    expect refused.exit_code == 2 and refused.stderr.contains("must be a whole number of seconds")
  })
}

test "a tank that lasts" {
  with_tool(() => {
    quiet = run_site("{cube_size}{steady_600}start_level 0.5\ndemand 600").stdout
    expect quiet.contains("No dry spells or overflows.\n")
    expect quiet.ends_with("The tank lasts: all of the demand is met.\n")
    expect run_site("{cube_size}{steady_600}start_level 1\ndemand 0").stdout
      .contains("The tank lasts")
  })
}

test "a spell of less than a second is still reported" {
  with_tool(() => {
    expect run_site("{cube_size}{steady_600}start_level 0.89999\ndemand 1500 0").stdout
      .contains("Dry spell  day 1 01:00:00  day 1 01:00:00  <0:00:01    <0.1  undelivered\n")
  })
}

test "a run that loses water fails with an explanation" {
  campground = site.parse(busy)
  var run = simulation.simulate(campground)
  run.legs[3].leg.end_volume = real.whole(499)
  print_report(campground, run, 1h) catch failure {
    expect failure.exit.code == 1
    expect failure.message
      == "the volume balance failed by day 2 02:00:00: 1800.000000 L in, less 1800.000000 L "
        + "delivered and 0.000000 L spilled, is 0.000000 L, but storage changed by -1.000000 L, so "
        + "it's off by 1.000000 L, and 0.001004 L is allowed. This is a fault in the simulator, and "
        + "not in your file."
    return
  }

  panic("the lost liter wasn't noticed")
}

test "the help gives the file's settings, and its warnings" {
  phrase = each(
    "refill HEAD RATE",
    "hours COUNT",
    "leak RATE",
    "haul DAY HH:MM LITERS",
    "A plan leaves no margin",
    "Office hours are 8-17",
    "Each option may be given only once",
  )
  with_tool(() => { expect run_command("--help").stdout.contains(phrase) })
}

test "bad input is explained" {
  with_tool(() => {
    expect run_command("x") == refusal("\"x\": no such file or folder")
    expect run_site("\nheight 0") == refusal("-, line 2: height can't be 0")
    expect run_site("diameter 1") == refusal("-: height is missing")
  })
}

test "a table that starts above the tank's lowest head gives no report" {
  (supply, head) = each(
    ("supply_level 1.5\nrefill 3 1000\n", "0.5"),
    ("supply_level 1.75\nrefill 0.750000000001 100\nrefill 2 300\n", "0.75"),
    ("supply_level 0.8\nrefill 0.1 100\nrefill 0.8 500\n", "0"),
  )
  with_tool(() => {
    expect run_site("{low_cube}{supply}{four_hours}") == refusal(
      "-: refill needs another row, for a head of {head} m or less, which is the lowest head that "
        + "the tank can have"
    )
  })
}

test "a row for no head gives a straight line down to nothing" {
  expected = """
    Time            Level m  Stored L  Refill L/h  Demand L/h
    day 1 00:00:00    0.100     100.0       466.7       400.0  |##                  |
    day 1 01:00:00    0.157     156.7       447.8       400.0  |###                 |
    day 1 02:00:00    0.197     197.3       434.2       400.0  |####                |
    day 1 03:00:00    0.226     226.4       424.5       400.0  |#####               |
    day 1 04:00:00    0.247     247.3       417.6       400.0  |#####               |

    No dry spells or overflows.

    Totals               Liters
    Stored at the start   100.0
    Flowed in            1747.3
    Delivered            1600.0
    Spilled                 0.0
    Stored at the end     247.3
    Undelivered             0.0
    The volume balance holds: it's off by 0.000000 L, and 0.001003 L is allowed.

    The tank lasts: all of the demand is met.

    """
  with_tool(() => {
    expect run_site("{low_cube}supply_level 1.5\nrefill 3 1000\nrefill 0 0\n{four_hours}")
      == success(expected)
  })
}

test "a row at exactly the lowest head is enough" {
  expected = """
    Time            Level m  Stored L  Refill L/h  Demand L/h
    day 1 00:00:00    0.100     100.0       280.0       400.0  |##                  |
    day 1 01:00:00    0.000       0.0       300.0       400.0  |                    | dry
    day 1 02:00:00    0.000       0.0       300.0       400.0  |                    | dry
    day 1 03:00:00    0.000       0.0       300.0       400.0  |                    | dry
    day 1 04:00:00    0.000       0.0       300.0       400.0  |                    | dry

    Event      Starts          Ends              Lasts  Liters
    Dry spell  day 1 00:54:42  day 1 04:00:00  3:05:18   308.8  undelivered, and still going when the run ends

    Totals               Liters
    Stored at the start   100.0
    Flowed in            1191.2
    Delivered            1291.2
    Spilled                 0.0
    Stored at the end       0.0
    Undelivered           308.8
    The volume balance holds: it's off by 0.000000 L, and 0.001002 L is allowed.

    The tank doesn't last: it first runs dry on day 1 00:54:42.

    """
  with_tool(() => {
    expect run_site("{low_cube}{sloping_300_to_100}{four_hours}") == success(expected)
  })
}

test "hours that match the demand leave the report as it is" {
  expected = """
    Time            Level m  Stored L  Refill L/h  Demand L/h
    day 1 00:00:00    0.100     100.0       300.0       100.0  |##                  |
    day 1 01:00:00    0.300     300.0       300.0       100.0  |######              |
    day 1 02:00:00    0.500     500.0       300.0      1600.0  |##########          |
    day 1 03:00:00    0.000       0.0       300.0      1600.0  |                    | dry

    Event      Starts          Ends              Lasts  Liters
    Dry spell  day 1 02:23:05  day 1 03:00:00  0:36:55   800.0  undelivered, and still going when the run ends

    Totals               Liters
    Stored at the start   100.0
    Flowed in             900.0
    Delivered            1000.0
    Spilled                 0.0
    Stored at the end       0.0
    Undelivered           800.0
    The volume balance holds: it's off by 0.000000 L, and 0.001002 L is allowed.

    The tank doesn't last: it first runs dry on day 1 02:23:05.

    """
  with_tool(() => {
    expect run_site("{low_cube}{steady_300}demand 100 100\n{each("hours 3\n", "")}demand 1600\n")
      == success(expected)
  })
}

test "demand that's shifted or cut short gives no report" {
  with_tool(() => {
    expect run_site("{low_cube}{steady_300}hours 12\ndemand 0 0 0 0 0 100 100 1 600 100 0 0 0\n")
      == refusal("-: hours is 12, but demand has 13 numbers")
    expect run_site("{low_cube}{steady_300}hours 48\n{four_hours}")
      == refusal("-: hours is 48, but demand has 4 numbers")
  })
}

test "a reader that goes away ends the tool with 141" {
  with_tool(() => {
    process = start_command("busy")
    process.close_output()
    expect process.wait_for_exit(1m) == 141
  })
}

test "bad truck options are refused" {
  (options, reason) = each(
    ("--truck {each("0", "-1", "1000000000")}", "must be from 1 to 999999999"),
    ("--truck {each("2.5", "3,000", "x")}", "--truck has to be an integer"),
    ("--truck-hours 8-17", "--truck-hours needs --truck"),
  )
  with_tool(() => {
    refused = run_command("busy {options}")
    expect refused.exit_code == 2 and refused.stdout == "" and refused.stderr.contains(reason)
  })
}

test "the truck's hours are two, from 0 to 23" {
  hours =
    each("8", "8-", "-17", "8-24", "24-8", "8-17-20", "8--17", "+8-17", "8.5-17", "8:00-17:00")
  with_tool(() => {
    refused = run_command("busy --truck 5 --truck-hours={hours}")
    expect refused.exit_code == 2 and refused.stderr.contains("must be two hours from 0 to 23")
    expect run_command("busy --truck 999999999 --truck-hours 00-23").exit_code == 0
  })
}

test "an option that's given twice is refused, however it's written" {
  (name, first, second, others) = each(
    ("--truck-hours", "8-11", each("8-11", "14-17"), "--truck 500"),
    ("--truck", "500", each("500", "700"), "--every 1h"),
    ("--every", each("10m", "1h", "0s"), "1h", "--truck 500"),
  )
  command = "{name}{each(" ", "=")}{first} - {others} {name}{each(" ", "=")}{second}"
  with_tool(() => {
    expect run_command(
      command,
      "{cube_size}{steady_100}start_level 1\nstart_hour 10\ndemand 600 600 600\n",
    ) == refusal("{name} is given twice (see --help)")
  })
}
