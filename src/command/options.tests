// The command's help, and the options that it refuses.
import server/scenarios { run_command }
import ../main { refusal, with_tool }
import ../samples { cube_size, steady_100 }

with scenarios

test "the help gives the file's settings, and its warnings" {
  phrase = each(
    "refill HEAD RATE",
    "hours COUNT",
    "leak RATE",
    "haul DAY HH:MM LITERS",
    "A plan leaves no margin",
    "Office hours are 8-17",
    "Each option may be given only once",
  )
  with_tool(() => { expect run_command("--help").stdout.contains(phrase) })
}

test "the time between readings is in whole seconds" {
  with_tool(() => {
    refused = run_command("busy --every {each("0s", "1.5s")}")
    expect refused.exit_code == 2 and refused.stderr.contains("must be a whole number of seconds")
  })
}

test "bad truck options are refused" {
  (options, reason) = each(
    ("--truck {each("0", "-1", "1000000000")}", "must be from 1 to 999999999"),
    ("--truck {each("2.5", "3,000", "x")}", "--truck has to be an integer"),
    ("--truck-hours 8-17", "--truck-hours needs --truck"),
  )
  with_tool(() => {
    refused = run_command("busy {options}")
    expect refused.exit_code == 2 and refused.stdout == "" and refused.stderr.contains(reason)
  })
}

test "the truck's hours are two, from 0 to 23" {
  hours =
    each("8", "8-", "-17", "8-24", "24-8", "8-17-20", "8--17", "+8-17", "8.5-17", "8:00-17:00")
  with_tool(() => {
    refused = run_command("busy --truck 5 --truck-hours={hours}")
    expect refused.exit_code == 2 and refused.stderr.contains("must be two hours from 0 to 23")
    expect run_command("busy --truck 999999999 --truck-hours 00-23").exit_code == 0
  })
}

test "an option that's given twice is refused, however it's written" {
  (name, first, second, others) = each(
    ("--truck-hours", "8-11", each("8-11", "14-17"), "--truck 500"),
    ("--truck", "500", each("500", "700"), "--every 1h"),
    ("--every", each("10m", "1h", "0s"), "1h", "--truck 500"),
  )
  command = "{name}{each(" ", "=")}{first} - {others} {name}{each(" ", "=")}{second}"
  input = "{cube_size}{steady_100}start_level 1\nstart_hour 10\ndemand 600 600 600\n"
  with_tool(() => {
    expect run_command(command, input) == refusal("{name} is given twice (see --help)")
  })
}
