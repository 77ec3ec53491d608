// These tests run the real main on a simulated machine. The plain report and the exit codes are
// here, and command/ has a file for each other subject, which uses the helpers below.
import server/scenarios { CommandResult, run_command, start_command }
import ./real
import ./samples { cube_size, steady_100, steady_600 }
import ./site_file

with scenarios

const busy = "{cube_size}{steady_600}start_level 0.5\nstart_hour 23\ndemand 1600 700 100 0 500\n"

// Sets up the machine, with the file "busy" on it. A test can do this only once.
pub fn with_tool(scene: fn()) {
  scenarios.run(main, autostart: false, files: [("busy", busy)], scene)
}

// Runs the tool with a site's file as its standard input. Call it inside `with_tool`.
pub fn run_site(input: Str, options: Str = "") -> CommandResult {
  run_command("- {options}", input)
}

pub fn success(stdout: Str) -> CommandResult { CommandResult { stdout } }

pub fn refusal(message: Str) -> CommandResult {
  CommandResult { exit_code: 2, stderr: "watertank: {message}\n" }
}

test "a whole report" {
  expected = """
    Time            Level m  Stored L  Refill L/h  Demand L/h
    day 1 23:00:00    0.500     500.0       600.0      1600.0  |##########          |
    day 2 00:00:00    0.000       0.0       600.0       700.0  |                    | dry
    day 2 01:00:00    0.000       0.0       600.0       100.0  |                    |
    day 2 02:00:00    0.500     500.0       600.0         0.0  |##########          |
    day 2 03:00:00    1.000    1000.0       600.0       500.0  |####################| overflowing
    day 2 04:00:00    1.000    1000.0       600.0       500.0  |####################| overflowing

    Event      Starts          Ends              Lasts  Liters
    Dry spell  day 1 23:30:00  day 2 01:00:00  1:30:00   600.0  undelivered
    Overflow   day 2 02:50:00  day 2 04:00:00  1:10:00   200.0  spilled, and still going when the run ends

    Totals               Liters
    Stored at the start   500.0
    Flowed in            3000.0
    Delivered            2300.0
    Spilled               200.0
    Stored at the end    1000.0
    Undelivered           600.0
    The volume balance holds: it's off by 0.000000 L, and 0.001005 L is allowed.

    The tank doesn't last: it first runs dry on day 1 23:30:00.

    """
  with_tool(() => {
    expect run_command("busy") == success(expected)
    expect run_site(busy) == success(expected)
  })
}

test "the time between readings changes nothing but the history" {
  (interval, readings) = each(("7m", 44), ("90s", 201), ("100h", 2))
  with_tool(() => {
    (history_lines, rest) = run_command("busy --every {interval}").stdout.cut_text("\n\n")
    expect history_lines.lines().size == 1 + readings
    expect rest == run_command("busy").stdout.cut_text("\n\n").1
  })
}

test "a spell that starts just after a reading is listed at its time, but doesn't label it" {
  expected = """
    Time            Level m  Stored L  Refill L/h  Demand L/h
    day 1 00:00:00    0.500     500.1       100.0      1300.0  |##########          |
    day 1 00:25:00    0.000       0.1       100.0      1300.0  |                    |
    day 1 00:50:00    0.000       0.0       100.0      1300.0  |                    | dry
    day 1 01:00:00    0.000       0.0       100.0      1300.0  |                    | dry

    Event      Starts          Ends              Lasts  Liters
    Dry spell  day 1 00:25:00  day 1 01:00:00  0:35:00   699.9  undelivered, and still going when the run ends

    Totals               Liters
    Stored at the start   500.1
    Flowed in             100.0
    Delivered             600.1
    Spilled                 0.0
    Stored at the end       0.0
    Undelivered           699.9
    The volume balance holds: it's off by 0.000000 L, and 0.001001 L is allowed.

    The tank doesn't last: it first runs dry on day 1 00:25:00.

    """
  input = "{cube_size}{steady_100}start_level 0.5001\ndemand 1300\n"
  with_tool(() => { expect run_site(input, "--every 25m") == success(expected) })
}

test "a tank that lasts" {
  with_tool(() => {
    quiet = run_site("{cube_size}{steady_600}start_level 0.5\ndemand 600").stdout
    expect quiet.contains("No dry spells or overflows.\n")
    expect quiet.ends_with("The tank lasts: all of the demand is met.\n")
    expect run_site("{cube_size}{steady_600}start_level 1\ndemand 0").stdout
      .contains("The tank lasts")
  })
}

test "a tank isn't refilled while it's above its supply, and doesn't drain into it" {
  expected = """
    Time            Level m  Stored L  Refill L/h  Demand L/h
    day 1 00:00:00    0.800     800.0         0.0         0.0  |################    |
    day 1 01:00:00    0.800     800.0         0.0       300.0  |################    |
    day 1 02:00:00    0.500     500.0         0.0       300.0  |##########          |
    day 1 03:00:00    0.310     310.4       189.6         0.0  |######              |
    day 1 04:00:00    0.430     430.2        69.8         0.0  |#########           |

    No dry spells or overflows.

    Totals               Liters
    Stored at the start   800.0
    Flowed in             230.2
    Delivered             600.0
    Spilled                 0.0
    Stored at the end     430.2
    Undelivered             0.0
    The volume balance holds: it's off by 0.000000 L, and 0.001001 L is allowed.

    The tank lasts: all of the demand is met.

    """
  input = "{cube_size}supply_level 0.5\nrefill 0 0\nrefill 0.5 500\n"
    + "start_level 0.8\ndemand 0 300 300 0\n"
  with_tool(() => { expect run_site(input) == success(expected) })
}

test "a spell of less than a second is still reported" {
  with_tool(() => {
    expect run_site("{cube_size}{steady_600}start_level 0.89999\ndemand 1500 0").stdout
      .contains("Dry spell  day 1 01:00:00  day 1 01:00:00  <0:00:01    <0.1  undelivered\n")
  })
}

test "a dry spell too short to show is still in the totals and the verdict" {
  expected = """
    Time            Level m  Stored L  Refill L/h  Demand L/h
    day 1 00:00:00    0.900     900.0       100.0      1000.0  |##################  |
    day 1 01:00:00    0.000       0.0       100.0         0.0  |                    |
    day 1 02:00:00    0.100     100.0       100.0         0.0  |##                  |

    Event      Starts          Ends               Lasts  Liters
    Dry spell  day 1 01:00:00  day 1 01:00:00  <0:00:01    <0.1  undelivered

    Totals               Liters
    Stored at the start   900.0
    Flowed in             200.0
    Delivered            1000.0
    Spilled                 0.0
    Stored at the end     100.0
    Undelivered            <0.1
    The volume balance holds: it's off by 0.000000 L, and 0.001001 L is allowed.

    The tank doesn't last: it first runs dry on day 1 01:00:00.

    """
  input = "{cube_size}{steady_100}start_level 0.89999\ndemand 1000 0\n"
  with_tool(() => { expect run_site(input) == success(expected) })
}

test "a run that loses water fails with an explanation" {
  campground = site_file.parse(busy)
  var run = simulation.simulate(campground)
  run.legs[3].leg.end_volume = real.whole(499)
  print_report(campground, run, 1h) catch failure {
    expect failure.exit.code == 1
    expect failure.message
      == "the volume balance failed by day 2 02:00:00: 1800.000000 L in, less 1800.000000 L "
        + "delivered and 0.000000 L spilled, is 0.000000 L, but storage changed by -1.000000 L, so "
        + "it's off by 1.000000 L, and 0.001004 L is allowed. This is a fault in the simulator, and "
        + "not in your file."
    return
  }

  panic("the lost liter wasn't noticed")
}

test "a reader that goes away ends the tool with 141" {
  with_tool(() => {
    process = start_command("busy")
    process.close_output()
    expect process.wait_for_exit(1m) == 141
  })
}
