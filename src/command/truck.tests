// Plans, as the command reports them with --truck and --truck-hours.
import server/scenarios
import ../main { run_site, success, with_tool }
import ../plan
import ../samples {
  cube_size, haul_line, steady_100, steady_300, steady_600, trough_size, weekend_tank,
}
import ../site

with scenarios

test "a plan of one load" {
  expected = """
    Time            Level m  Stored L  Refill L/h  Demand L/h
    day 1 00:00:00    0.200     200.0       300.0       400.0  |####                |
    day 1 01:00:00    0.600     600.0       300.0       900.0  |############        |
    day 1 02:00:00    0.000       0.0       300.0       900.0  |                    |

    Haul     Arrives         Loads  Liters  Unloaded
    Planned  day 1 01:00:00      1   500.0     500.0

    No dry spells or overflows.

    Totals               Liters
    Stored at the start   200.0
    Flowed in             600.0
    Hauled in             500.0
    Delivered            1300.0
    Spilled                 0.0
    Stored at the end       0.0
    Undelivered             0.0
    The volume balance holds: it's off by 0.000000 L, and 0.001002 L is allowed.

    The tank lasts if you order 1 load.
    The truck is taken to come only on the hour, from 00:00 through 23:00.
    The plan adds no margin: with a late truck or more demand, the tank can run dry.

    """
  input = "{cube_size}start_level 0.2\n{steady_300}demand 400 900\n"
  with_tool(() => { expect run_site(input, "--truck 500") == success(expected) })
}

test "a plan for the weekend" {
  expected = """
    Time            Level m  Stored L  Refill L/h  Demand L/h
    day 1 12:00:00    1.500    4712.4       350.0       100.0  |#################   |
    day 2 00:00:00    1.302    4089.0       373.8        40.0  |##############      |
    day 2 12:00:00    0.667    2095.0       440.0       600.0  |#######             |
    day 3 00:00:00    0.382    1201.6       465.6        40.0  |####                |
    day 3 12:00:00    0.852    2675.4       423.4       300.0  |#########           |
    day 3 18:00:00    1.362    4277.8       366.6        50.0  |###############     |

    Haul     Arrives         Loads  Liters  Unloaded
    Planned  day 2 17:00:00      1  3000.0    3000.0
    Planned  day 3 10:00:00      1  3000.0    3000.0

    Event     Starts          Ends              Lasts  Liters
    Overflow  day 2 04:58:14  day 2 06:00:00  1:01:46   172.1  spilled

    Totals                Liters
    Stored at the start   4712.4
    Flowed in            21487.5
    Hauled in             6000.0
    Delivered            27750.0
    Spilled                172.1
    Stored at the end     4277.8
    Undelivered              0.0
    The volume balance holds: it's off by 0.000000 L, and 0.001055 L is allowed.

    The tank lasts if you order 2 loads.
    The truck is taken to come only on the hour, from 08:00 through 17:00.
    The plan adds no margin: with a late truck or more demand, the tank can run dry.

    """
  input = "{weekend_tank}hours 54\n"
    + "demand 100 100 150 250 400 600 800 900 700 500 250 100\n"
    + "demand 40 20 20 20 40 150 600 1300 1600 1200 700 500\n"
    + "demand 600 500 400 450 700 1200 1600 1500 1100 700 350 120\n"
    + "demand 40 20 20 20 40 150 600 1300 1700 1400 900 500\n"
    + "demand 300 200 100 100 50 50\n"
  with_tool(() => {
    expect run_site(input, "--every 12h --truck 3000 --truck-hours 8-17") == success(expected)
  })
}

test "planned loads go on top of those booked" {
  expected = """
    Time            Level m  Stored L  Refill L/h  Demand L/h
    day 1 22:00:00    0.500     500.0       300.0       600.0  |##########          |
    day 1 23:00:00    0.450     450.0       300.0       700.0  |#########           |
    day 2 00:00:00    0.050      50.0       300.0       300.0  |#                   |
    day 2 01:00:00    0.900     900.0       300.0       700.0  |##################  |
    day 2 02:00:00    0.500     500.0       300.0       900.0  |##########          |
    day 2 03:00:00    0.300     300.0       300.0       500.0  |######              |
    day 2 04:00:00    0.100     100.0       300.0       500.0  |##                  |

    Haul     Arrives         Loads  Liters  Unloaded
    Planned  day 1 23:00:00      1   250.0     250.0
    Booked   day 2 01:00:00      1   100.0     100.0
    Planned  day 2 01:00:00      3   750.0     750.0
    Booked   day 2 02:30:00      1   400.0     400.0

    No dry spells or overflows.

    Totals               Liters
    Stored at the start   500.0
    Flowed in            1800.0
    Hauled in            1500.0
    Delivered            3700.0
    Spilled                 0.0
    Stored at the end     100.0
    Undelivered             0.0
    The volume balance holds: it's off by 0.000000 L, and 0.001007 L is allowed.

    The tank lasts if you order 4 loads.
    The truck is taken to come only on the hour, from 23:00 through 01:00 the next day.
    The plan adds no margin: with a late truck or more demand, the tank can run dry.

    """
  input = "{cube_size}start_level 0.5\n{steady_300}start_hour 22\n"
    + "haul 2 02:30 400\nhaul 2 01:00 100\ndemand 600 700 300 700 900 500\n"
  with_tool(() => {
    expect run_site(input, "--truck 250 --truck-hours 23-1") == success(expected)
  })
}

test "a plan allows for a leak" {
  expected = """
    Time            Level m  Stored L  Refill L/h  Demand L/h
    day 1 08:00:00    0.500    1000.0       100.0       400.0  |##########          |
    day 1 09:00:00    0.415     830.0       100.0       400.0  |########            |
    day 1 10:00:00    0.230     460.0       100.0       400.0  |#####               |
    day 1 11:00:00    0.295     590.0       100.0       300.0  |######              |
    day 1 12:00:00    0.160     320.0       100.0       300.0  |###                 |

    Haul     Arrives         Loads  Liters  Unloaded
    Booked   day 1 08:30:00      1   200.0     200.0
    Planned  day 1 11:00:00      1   500.0     500.0

    No dry spells or overflows.

    Totals               Liters
    Stored at the start  1000.0
    Flowed in             400.0
    Hauled in             700.0
    Delivered            1500.0
    Spilled                 0.0
    Leaked                280.0
    Stored at the end     320.0
    Undelivered             0.0
    The volume balance holds: it's off by 0.000000 L, and 0.001003 L is allowed.

    The tank lasts if you order 1 load.
    The truck is taken to come only on the hour, from 00:00 through 23:00.
    The plan adds no margin: with a late truck or more demand, the tank can run dry.

    """
  input = "{trough_size}{steady_100}start_level 0.5\nstart_hour 8\nhaul 1 08:30 200\n"
    + "demand 400 400 400 300\nleak 70\n"
  with_tool(() => { expect run_site(input, "--truck 500") == success(expected) })
}

test "a plan says that its truck's hours run overnight" {
  expected = """
    Time            Level m  Stored L  Refill L/h  Demand L/h
    day 1 17:00:00    1.000    1000.0       100.0       600.0  |####################|
    day 1 18:00:00    0.500     500.0       100.0       600.0  |##########          |
    day 1 19:00:00    0.500     500.0       100.0       600.0  |##########          |
    day 1 20:00:00    0.000       0.0       100.0       600.0  |                    |

    Haul     Arrives         Loads  Liters  Unloaded
    Planned  day 1 19:00:00      1   500.0     500.0

    No dry spells or overflows.

    Totals               Liters
    Stored at the start  1000.0
    Flowed in             300.0
    Hauled in             500.0
    Delivered            1800.0
    Spilled                 0.0
    Stored at the end       0.0
    Undelivered             0.0
    The volume balance holds: it's off by 0.000000 L, and 0.001003 L is allowed.

    The tank lasts if you order 1 load.
    The truck is taken to come only on the hour, from 08:00 through 05:00 the next day.
    The plan adds no margin: with a late truck or more demand, the tank can run dry.

    """
  input = "{cube_size}{steady_100}start_level 1\nstart_hour 17\ndemand 600 600 600\n"
  with_tool(() => {
    expect run_site(input, "--truck 500 --truck-hours 8-5") == success(expected)
  })
}

test "a plan says that its truck comes once a day, and that it has no margin" {
  expected = """
    Time            Level m  Stored L  Refill L/h  Demand L/h
    day 1 09:00:00    0.500     500.0       100.0       600.0  |##########          |
    day 1 10:00:00    0.000       0.0       100.0       600.0  |                    |

    Haul     Arrives         Loads  Liters  Unloaded
    Planned  day 1 09:00:00      1   500.0     500.0

    No dry spells or overflows.

    Totals               Liters
    Stored at the start     0.0
    Flowed in             100.0
    Hauled in             500.0
    Delivered             600.0
    Spilled                 0.0
    Stored at the end       0.0
    Undelivered             0.0
    The volume balance holds: it's off by 0.000000 L, and 0.001001 L is allowed.

    The tank lasts if you order 1 load.
    The truck is taken to come only on the hour, at 09:00 each day.
    The plan adds no margin: with a late truck or more demand, the tank can run dry.

    """
  input = "{cube_size}{steady_100}start_level 0\nstart_hour 9\ndemand 600\n"
  with_tool(() => {
    expect run_site(input, "--truck 500 --truck-hours 9-9") == success(expected)
  })
}

test "a tank that no plan can save" {
  expected = """
    Time            Level m  Stored L  Refill L/h  Demand L/h
    day 1 16:00:00    0.500     500.0       300.0       600.0  |##########          |
    day 1 17:00:00    0.200     200.0       300.0       700.0  |####                |
    day 1 18:00:00    0.000       0.0       300.0       700.0  |                    | dry
    day 1 19:00:00    0.000       0.0       300.0       700.0  |                    | dry
    day 1 20:00:00    0.000       0.0       300.0       700.0  |                    | dry

    Event      Starts          Ends              Lasts  Liters
    Dry spell  day 1 17:30:00  day 1 20:00:00  2:30:00  1000.0  undelivered, and still going when the run ends

    Totals               Liters
    Stored at the start   500.0
    Flowed in            1200.0
    Delivered            1700.0
    Spilled                 0.0
    Stored at the end       0.0
    Undelivered          1000.0
    The volume balance holds: it's off by 0.000000 L, and 0.001003 L is allowed.

    The tank doesn't last: it first runs dry on day 1 17:30:00.
    Even topped up whenever the truck can come, it runs dry on day 1 19:30:00.
    The truck is taken to come only on the hour, from 08:00 through 17:00.

    """
  input = "{cube_size}start_level 0.5\n{steady_300}start_hour 16\ndemand 600 700 700 700\n"
  with_tool(() => {
    expect run_site(input, "--truck 3000 --truck-hours 8-17") == success(expected)
  })
}

test "a tank that's dry before the truck can come gets only its booked haul" {
  expected = """
    Time            Level m  Stored L  Refill L/h  Demand L/h
    day 1 23:00:00    0.000       0.0       100.0       300.0  |                    | dry
    day 2 00:00:00    0.000       0.0       100.0       300.0  |                    | dry
    day 2 01:00:00    0.000       0.0       100.0       300.0  |                    | dry

    Haul    Arrives         Loads  Liters  Unloaded
    Booked  day 2 00:30:00      1    60.0      60.0

    Event      Starts          Ends              Lasts  Liters
    Dry spell  day 1 23:00:00  day 2 00:30:00  1:30:00   300.0  undelivered
    Dry spell  day 2 00:45:00  day 2 01:00:00  0:15:00    50.0  undelivered, and still going when the run ends

    Totals               Liters
    Stored at the start     0.0
    Flowed in             200.0
    Hauled in              60.0
    Delivered             250.0
    Spilled                 0.0
    Leaked                 10.0
    Stored at the end       0.0
    Undelivered           350.0
    The volume balance holds: it's off by 0.000000 L, and 0.001001 L is allowed.

    The tank doesn't last: it first runs dry on day 1 23:00:00.
    Even topped up whenever the truck can come, it runs dry on day 1 23:00:00.
    The truck is taken to come only on the hour, from 08:00 through 17:00.

    """
  input = "{cube_size}{steady_100}start_level 0\nleak 40\nstart_hour 23\nhours 2.0\n"
    + "haul 2.0 00:30 60\ndemand 300 300\n"
  with_tool(() => {
    expect run_site(input, "--truck 500 --truck-hours 8-17") == success(expected)
  })
}

test "a truck that's no use is said to come only on the hour" {
  expected = """
    Time            Level m  Stored L  Refill L/h  Demand L/h
    day 1 00:00:00    1.000    1000.0       100.0      1600.0  |####################|
    day 1 01:00:00    0.000       0.0       100.0      1600.0  |                    | dry

    Event      Starts          Ends              Lasts  Liters
    Dry spell  day 1 00:40:00  day 1 01:00:00  0:20:00   500.0  undelivered, and still going when the run ends

    Totals               Liters
    Stored at the start  1000.0
    Flowed in             100.0
    Delivered            1100.0
    Spilled                 0.0
    Stored at the end       0.0
    Undelivered           500.0
    The volume balance holds: it's off by 0.000000 L, and 0.001001 L is allowed.

    The tank doesn't last: it first runs dry on day 1 00:40:00.
    Even topped up whenever the truck can come, it runs dry on day 1 00:40:00.
    The truck is taken to come only on the hour, from 00:00 through 23:00.

    """
  input = "{cube_size}{steady_100}start_level 1\ndemand 1600\n"
  with_tool(() => { expect run_site(input, "--truck 500") == success(expected) })
}

test "a truck that isn't needed changes nothing, and a useless one adds two lines" {
  start = "{cube_size}{steady_600}start_level 0.5\n{each("", "haul 1 00:10 50\n")}demand"
  with_tool(() => {
    expect run_site("{start} 1100", "--truck 5") == run_site("{start} 1100")
    expect run_site("{start} 1400 2600", "--truck 5").stdout
      == run_site("{start} 1400 2600").stdout
        + "Even topped up whenever the truck can come, it runs dry on day 1 01:30:00.\n"
        + "The truck is taken to come only on the hour, from 00:00 through 23:00.\n"
  })
}

// Describes the times of a report's planned loads as the truck's hours.
fn hours_of_loads(printed: Str) -> Text {
  rows = printed.lines().filter(line => line.starts_with("Planned"))
  [_, _, first_day, first, ..] = rows[0].words().list() else panic("a row has a time")
  [_, _, last_day, last, ..] = rows[rows.size - 1].words().list() else panic("a row has a time")
  if rows.size == 1 { return "at {first[..5]} each day" }
  "from {first[..5]} through {last[..5]}{if first_day == last_day { "" } else { " the next day" }}"
}

test "a report gives just the hours of a truck that's needed, and warns of just the plans" (
  hours: plan.Hours?,
  start_hour: site.HourOfDay,
  has_leak: Bool,
) {
  options = if hours is some(given) { "--truck 1 --truck-hours {given}" } else { "--truck 1" }
  empty = "{cube_size}{steady_100}start_level 0\n{if has_leak { "leak 5\n" } else { "" }}"
  whole_day = "demand{" 110".repeat(24)}"
  with_tool(() => {
    // This tank needs loads at every chance, for a day from the truck's first.
    every_chance = run_site("{empty}start_hour {hours?.first else 0}\n{whole_day}", options)
    line = "The truck is taken to come only on the hour, {hours_of_loads(every_chance.stdout)}.\n"
    warning = "The plan adds no margin: with a late truck or more demand, the tank can run dry.\n"
    expect every_chance.stdout.ends_with(" loads.\n{line}{warning}")
    expect every_chance.stdout.count("The truck") == 1

    hopeless = "{empty}start_hour {start_hour}\ndemand 999999999"
    expect run_site(hopeless, options).stdout
      == run_site(hopeless).stdout
        + "Even topped up whenever the truck can come, it runs dry on day 1 "
        + "{start_hour.zero_pad(2)}:00:00.\n{line}"

    booked = "{empty}start_hour {start_hour}\n{haul_line(60 * start_hour, 900)}{whole_day}"
    expect run_site(booked, options) == run_site(booked)
  })
}
