// watertank FILE [--every TIME]
//
// Reads a site from the file, simulates its tank, and prints a report.
import cli
import io
import system
import ./balance
import ./history
import ./report
import ./simulation
import ./site

// Simulates a campground's water tank, and reports when it runs dry or overflows.
//
// FILE has one setting on each line. Levels are measured up from the tank's floor.
//   diameter METERS       or, for a rectangular tank, length METERS and width METERS
//   height METERS         the level at which the tank overflows
//   start_level METERS
//   supply_level METERS   the level of the supply's water surface
//   start_hour HOUR       the time of day that the run starts at (default 0)
//   refill HEAD RATE      meters and liters an hour, on a line for each row of the table
//   hours COUNT           optional; the file is refused unless demand has this many numbers
//   demand LITERS...      a number for each hour, on as many lines as you like
//   haul DAY HH:MM LITERS a load that you've booked, by the report's clock; any number, in any order
//
// A load goes in all at once, and what doesn't fit stays on the truck. A haul may be at the run's
// start, but not at its end, and hauls at the same time unload in the file's order.
data Options {
  file: cli.FileOrDash,
  interval: Interval = 1h,  // the time between readings, such as 15m
}

type Interval = Duration
  where it >= 1s and it.micros() % 1_000_000 == 0,
    "must be a whole number of seconds, and at least 1s"

Options is cli.Cli { file as "FILE", interval as "--every TIME" }

table Exit    | code: u8 {
  unbalanced  | 1
  bad_input   | 2
  lost_output | 3
}

type Failure { exit: Exit, message: Text }

// No results are printed unless the run's volumes have balanced.
claim before io.with_stdout(_) { balance.audit returned _ }
claim never uses Stdout except [io.with_stdout, cli.read, cli.report]

// What's reported is a run of the site that was read.
claim before print_report(campground, run, _) {
  run.is_of(campground) and read_site returned campground
}

fn read_site(file: cli.FileOrDash) -> site.Site {
  bytes = io.reader_or_stdin(file.path()).read_all() catch e {
    fail Failure { exit: :bad_input, message: "{e}" }
  }

  // A stray byte does no harm in a comment, and is refused anywhere else.
  site.parse(bytes.utf8_lossy()) catch mistake {
    line = if mistake.line_number is some(number) { ", line {number}" } else { "" }
    fail Failure { exit: :bad_input, message: "{file.text()}{line}: {mistake.message}" }
  }
}

fn print_report(campground: site.Site, run: simulation.Run, interval: Interval) {
  claim before io.with_stdout(_) { balance.audit(campground, run) returned _ }

  // The report ends with the run's own spells and totals, and then the verdict.
  claim before report.spell_table(_, spells) { simulation.are_all_spells(spells, run.legs) }
  claim before report.totals_table(_, ledger) {
    balance.audit(campground, run) returned ledger and ledger.adds_up(run.legs)
  }

  claim if succeeds {
    any report.spell_table(_, _) returned spells {
      any report.totals_table(_, _) returned totals {
        any report.verdict(_, _) returned verdict {
          io.printed() is some(out) and out.ends_with("\n{spells}\n{totals}\n{verdict}")
        }
      }
    }
  }

  // The manager is told that the tank lasts just when nothing went undelivered.
  claim every report.verdict(_, _) returned verdict {
    if run.is_of(campground) {
      report.says_it_lasts(verdict) == (simulation.total_undelivered(run.legs) == 0)
    }
  }

  ledger = balance.audit(campground, run) catch imbalance {
    fail Failure { exit: :unbalanced, message: report.explain_imbalance(campground, imbalance) }
  }

  spells = run.spells()
  prove if run.is_of(campground) {
    simulation.has_dry_spell(spells) == (simulation.total_undelivered(run.legs) != 0)
  } by {
    simulation.dry_spells_lose_water(spells, run.legs, campground.true_capacity())
  }

  io.with_stdout(add => {
    history.write_table(campground, run, interval.seconds(), line => add(line))
    if not campground.hauls.is_empty() { add("\n{report.haul_table(campground, run.arrivals())}") }
    add("\n{report.spell_table(campground, spells)}")
    add("\n{report.totals_table(campground, ledger)}")
    add("\n{report.verdict(campground, spells)}")
  }) catch e {
    fail Failure { exit: :lost_output, message: "the output is incomplete: {e}" }
  }
}

fn simulate_file(options: Options) {
  campground = read_site(options.file)
  print_report(campground, simulation.simulate(campground), options.interval)
}

fn main() -> u8 {
  options = cli.read<Options>("watertank") catch e { return cli.report(e) }
  simulate_file(options) catch failure {
    return io.report(failure.exit.code, "watertank: {system.unquoted_line(failure.message)}")
  }

  0
}
