// Which files the command accepts, and what it says of the others.
import server/scenarios { run_command }
import ../main { refusal, run_site, success, with_tool }
import ../samples { cube_size, sloping_300_to_100, steady_100, steady_300 }

with scenarios

const low_cube = "{cube_size}start_level 0.1\n"
const four_hours = "demand 400 400 400 400\n"

test "bad input is explained" {
  with_tool(() => {
    expect run_command("x") == refusal("\"x\": no such file or folder")
    expect run_site("\nheight 0") == refusal("-, line 2: height can't be 0")
    expect run_site("diameter 1") == refusal("-: height is missing")
  })
}

test "a file may have tabs, and lines that end with CR LF" {
  expected = """
    Time            Level m  Stored L  Refill L/h  Demand L/h
    day 1 00:00:00    1.000    1000.0       100.0        40.0  |####################| overflowing
    day 1 01:00:00    1.000    1000.0       100.0      2100.0  |####################|
    day 1 02:00:00    0.000       0.0       100.0       100.0  |                    |
    day 1 03:00:00    0.000       0.0       100.0       300.0  |                    | dry
    day 1 04:00:00    0.000       0.0       100.0       300.0  |                    | dry

    Event      Starts          Ends              Lasts  Liters
    Overflow   day 1 00:00:00  day 1 01:00:00  1:00:00    60.0  spilled
    Dry spell  day 1 01:30:00  day 1 02:00:00  0:30:00  1000.0  undelivered
    Dry spell  day 1 03:00:00  day 1 04:00:00  1:00:00   200.0  undelivered, and still going when the run ends

    Totals               Liters
    Stored at the start  1000.0
    Flowed in             400.0
    Delivered            1340.0
    Spilled                60.0
    Stored at the end       0.0
    Undelivered          1200.0
    The volume balance holds: it's off by 0.000000 L, and 0.001002 L is allowed.

    The tank doesn't last: it first runs dry on day 1 01:30:00.

    """
  plain = "{cube_size}{steady_100}start_level 1\ndemand 40 2100 100 300\n"
  input = plain.replace(" ", "\t").replace("\n", "\r\n")
  with_tool(() => { expect run_site(input) == success(expected) })
}

test "a comment with a lone CR in it gives no report" {
  input = "{cube_size}{steady_100}start_level 1\ndemand 100  # Friday\rdemand 9000\n"
  with_tool(() => {
    expect run_site(input) == refusal(
      "-, line 8: a comment has an unusual line break in it, so save the file with LF or CR LF "
        + "line endings"
    )
  })
}

test "a start that isn't on the hour gives no report" {
  input = "{cube_size}{steady_100}start_level 1\nstart_hour 6.5\ndemand 100\n"
  with_tool(() => {
    expect run_site(input) == refusal("-: start_hour must be a whole number from 0 to 23")
  })
}

test "a table that starts above the tank's lowest head gives no report" {
  (supply, head) = each(
    ("supply_level 1.5\nrefill 3 1000\n", "0.5"),
    ("supply_level 1.75\nrefill 0.750000000001 100\nrefill 2 300\n", "0.75"),
    ("supply_level 0.8\nrefill 0.1 100\nrefill 0.8 500\n", "0"),
  )
  with_tool(() => {
    expect run_site("{low_cube}{supply}{four_hours}") == refusal(
      "-: refill needs another row, for a head of {head} m or less, which is the lowest head that "
        + "the tank can have"
    )
  })
}

test "a row for no head gives a straight line down to nothing" {
  expected = """
    Time            Level m  Stored L  Refill L/h  Demand L/h
    day 1 00:00:00    0.100     100.0       466.7       400.0  |##                  |
    day 1 01:00:00    0.157     156.7       447.8       400.0  |###                 |
    day 1 02:00:00    0.197     197.3       434.2       400.0  |####                |
    day 1 03:00:00    0.226     226.4       424.5       400.0  |#####               |
    day 1 04:00:00    0.247     247.3       417.6       400.0  |#####               |

    No dry spells or overflows.

    Totals               Liters
    Stored at the start   100.0
    Flowed in            1747.3
    Delivered            1600.0
    Spilled                 0.0
    Stored at the end     247.3
    Undelivered             0.0
    The volume balance holds: it's off by 0.000000 L, and 0.001003 L is allowed.

    The tank lasts: all of the demand is met.

    """
  with_tool(() => {
    expect run_site("{low_cube}supply_level 1.5\nrefill 3 1000\nrefill 0 0\n{four_hours}")
      == success(expected)
  })
}

test "a row at exactly the lowest head is enough" {
  expected = """
    Time            Level m  Stored L  Refill L/h  Demand L/h
    day 1 00:00:00    0.100     100.0       280.0       400.0  |##                  |
    day 1 01:00:00    0.000       0.0       300.0       400.0  |                    | dry
    day 1 02:00:00    0.000       0.0       300.0       400.0  |                    | dry
    day 1 03:00:00    0.000       0.0       300.0       400.0  |                    | dry
    day 1 04:00:00    0.000       0.0       300.0       400.0  |                    | dry

    Event      Starts          Ends              Lasts  Liters
    Dry spell  day 1 00:54:42  day 1 04:00:00  3:05:18   308.8  undelivered, and still going when the run ends

    Totals               Liters
    Stored at the start   100.0
    Flowed in            1191.2
    Delivered            1291.2
    Spilled                 0.0
    Stored at the end       0.0
    Undelivered           308.8
    The volume balance holds: it's off by 0.000000 L, and 0.001002 L is allowed.

    The tank doesn't last: it first runs dry on day 1 00:54:42.

    """
  with_tool(() => {
    expect run_site("{low_cube}{sloping_300_to_100}{four_hours}") == success(expected)
  })
}

test "hours that match the demand leave the report as it is" {
  expected = """
    Time            Level m  Stored L  Refill L/h  Demand L/h
    day 1 00:00:00    0.100     100.0       300.0       100.0  |##                  |
    day 1 01:00:00    0.300     300.0       300.0       100.0  |######              |
    day 1 02:00:00    0.500     500.0       300.0      1600.0  |##########          |
    day 1 03:00:00    0.000       0.0       300.0      1600.0  |                    | dry

    Event      Starts          Ends              Lasts  Liters
    Dry spell  day 1 02:23:05  day 1 03:00:00  0:36:55   800.0  undelivered, and still going when the run ends

    Totals               Liters
    Stored at the start   100.0
    Flowed in             900.0
    Delivered            1000.0
    Spilled                 0.0
    Stored at the end       0.0
    Undelivered           800.0
    The volume balance holds: it's off by 0.000000 L, and 0.001002 L is allowed.

    The tank doesn't last: it first runs dry on day 1 02:23:05.

    """
  with_tool(() => {
    expect run_site("{low_cube}{steady_300}demand 100 100\n{each("hours 3\n", "")}demand 1600\n")
      == success(expected)
  })
}

test "demand that's shifted or cut short gives no report" {
  with_tool(() => {
    expect run_site("{low_cube}{steady_300}hours 12\ndemand 0 0 0 0 0 100 100 1 600 100 0 0 0\n")
      == refusal("-: hours is 12, but demand has 13 numbers")
    expect run_site("{low_cube}{steady_300}hours 48\n{four_hours}")
      == refusal("-: hours is 48, but demand has 4 numbers")
  })
}
