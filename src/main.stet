// watertank FILE [--every TIME] [--truck LITERS [--truck-hours FIRST-LAST]]
//
// Reads a site from the file, plans any loads, simulates its tank, and prints a report.
import cli
import io
import system
import ./balance
import ./history
import ./plan
import ./report
import ./simulation
import ./site
import ./site_file

// Simulates a campground's water tank, and reports when it runs dry or overflows.
//
// FILE has one setting on each line. Levels are measured up from the tank's floor.
//   diameter METERS       or, for a rectangular tank, length METERS and width METERS
//   height METERS         the level at which the tank overflows
//   start_level METERS
//   supply_level METERS   the level of the supply's water surface
//   start_hour HOUR       the time of day that the run starts at (default 0)
//   refill HEAD RATE      meters and liters an hour, on a line for each row of the table
//   leak RATE             optional; the liters an hour that seep out of the tank (default 0)
//   hours COUNT           optional; the file is refused unless demand has this many numbers
//   demand LITERS...      a number for each hour, on as many lines as you like
//   haul DAY HH:MM LITERS a load that you've booked, by the report's clock; as many as you like
//
// A leak is steady, day and night and at any depth, and the totals add it up as Leaked. While the
// tank is empty, campers get the refill first, and only what they leave of it leaks away.
//
// A haul may be at the run's start, but not before it, or at or after its end. Hauls may be in any
// order, and those at the same time unload in the file's order. A load goes in all at once, and
// what doesn't fit stays on the truck. It ends a dry spell, and may start an overflow. A reading
// at that moment is from after unloading, and "Stored at the start" is from before. The report
// lists the Liters that each haul brings and what's Unloaded, which the totals add up as Hauled in.
//
// --truck plans loads on top of those booked. The truck can come on the hour, including the run's
// start but not its end. Each time, after any booked haul, it brings the fewest loads that get the
// tank to its next chance or the run's end. The report shows the run with those loads, and says
// how many to order. If no plan can make the tank last, the report is as without --truck, and adds
// when it would run dry even if it were topped up at every chance. Either way, it then gives the
// truck's hours that it used. If no load is needed, the report is as without --truck.
//
// --truck-hours is by the 24-hour clock, and is 0-23 if it's left out. Office hours are 8-17, while
// 8-5 is 08:00 through 05:00 the next day.
//
// A plan leaves no margin: with a late truck or a little more demand, the tank can run dry.
//
// Each option may be given only once.
data Options {
  file: cli.FileOrDash,
  interval: Interval = 1h,   // the time between readings, such as 15m
  truck: plan.LoadSize?,     // plan loads of this size, a whole number from 1 to 999999999
  truck_hours: plan.Hours?,  // when it can come: 8-17 is 08:00 through 17:00, 22-5 is overnight
} where truck_hours is none or truck is not none, "--truck-hours needs --truck"

type Interval = Duration
  where it >= 1s and it.micros() % 1_000_000 == 0,
    "must be a whole number of seconds, and at least 1s"

Options is cli.Cli {
  file as "FILE",
  interval as "--every TIME",
  truck as "--truck LITERS",
  truck_hours as "--truck-hours FIRST-LAST"
}

table Exit    | code: u8 {
  unbalanced  | 1
  bad_input   | 2
  lost_output | 3
}

type Failure { exit: Exit, message: Text }

// No results are printed unless the run's volumes have balanced.
claim before io.with_stdout(_) { balance.audit returned _ }
claim never uses Stdout except [io.with_stdout, cli.read, cli.report]

// What's reported is a run of the site that was read, with the loads that the report's plan orders
// and nothing else added.
claim before print_report(campground, run, _, shown) {
  run.is_of(campground) and any read_site(_) returned as_read {
    if shown is some(made) and made.advice is :order(hauls) {
      plan.make(as_read, _) returned made and campground.adds_hauls(as_read, hauls)
    } else {
      campground == as_read
    }
  }
}

// The report is given the plan that was made, and so the truck's hours that it was made for.
claim before print_report(_, _, _, shown) {
  every plan.make(_, _) returned made { shown == made }
}

fn read_site(file: cli.FileOrDash) -> site.Site {
  bytes = io.reader_or_stdin(file.path()).read_all() catch e {
    fail Failure { exit: :bad_input, message: "{e}" }
  }

  // A stray byte does no harm in a comment, and is refused anywhere else.
  site_file.parse(bytes.utf8_lossy()) catch mistake {
    line = if mistake.line_number is some(number) { ", line {number}" } else { "" }
    fail Failure { exit: :bad_input, message: "{file.text()}{line}: {mistake.message}" }
  }
}

fn print_report(
  campground: site.Site,
  run: simulation.Run,
  interval: Interval,
  truck_plan: plan.Plan? = none,
) {
  claim before io.with_stdout(_) { balance.audit(campground, run) returned _ }

  // The report ends with the run's own spells and totals, and then the verdict.
  claim before report.spell_table(_, spells) { simulation.are_all_spells(spells, run.legs) }
  claim before report.totals_table(_, ledger) {
    balance.audit(campground, run) returned ledger and ledger.adds_up(run.legs)
  }

  claim if succeeds {
    any report.spell_table(_, _) returned spells {
      any report.totals_table(_, _) returned totals {
        any report.verdict(_, _, _) returned verdict {
          io.printed() is some(out) and out.ends_with("\n{spells}\n{totals}\n{verdict}")
        }
      }
    }
  }

  // The manager is told that the tank lasts just when nothing went undelivered.
  claim every report.verdict(_, _, _) returned verdict {
    if run.is_of(campground) {
      report.says_it_lasts(verdict) == (simulation.total_undelivered(run.legs) == 0)
    }
  }

  ledger = balance.audit(campground, run) catch imbalance {
    fail Failure { exit: :unbalanced, message: report.explain_imbalance(campground, imbalance) }
  }

  spells = run.spells()
  prove if run.is_of(campground) {
    simulation.has_dry_spell(spells) == (simulation.total_undelivered(run.legs) != 0)
  } by {
    simulation.dry_spells_lose_water(spells, run.legs, campground.true_capacity())
  }

  io.with_stdout(add => {
    history.write_table(campground, run, interval.seconds(), line => add(line))
    if not campground.hauls.is_empty() { add("\n{report.haul_table(campground, run.arrivals())}") }
    add("\n{report.spell_table(campground, spells)}")
    add("\n{report.totals_table(campground, ledger)}")
    add("\n{report.verdict(campground, spells, truck_plan)}")
  }) catch e {
    fail Failure { exit: :lost_output, message: "the output is incomplete: {e}" }
  }
}

fn simulate_file(options: Options) {
  var campground = read_site(options.file), truck_plan: plan.Plan? = none
  if options.truck is some(liters) {
    truck = plan.Truck { liters, hours: options.truck_hours else plan.all_day }
    made = plan.make(campground, truck)
    if made.advice is :order(hauls) { campground = campground.with_hauls(hauls) }
    truck_plan = made
  }

  print_report(campground, simulation.simulate(campground), options.interval, truck_plan)
}

fn main() -> u8 {
  options = cli.read<Options>("watertank", reject_repeats: true) catch e {
    if e.reason != :repeated { return cli.report(e) }

    // This is worded like a setting that's repeated in the file.
    return cli.report(cli.invalid("watertank", "{e.name} is given twice"))
  }

  simulate_file(options) catch failure {
    return io.report(failure.exit.code, "watertank: {system.unquoted_line(failure.message)}")
  }

  0
}
