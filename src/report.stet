// The parts of the report that follow the history.
import unicode
import ./balance { Imbalance, Ledger }
import ./display
import ./plan { Hours, Plan }
import ./real { Real }
import ./simulation { Arrival, Spell }
import ./site { Haul, Site }

pub fn haul_table(site: Site, arrivals: [Arrival]) -> Text {
  var rows: List<List<Text>> = [["Haul", "Arrives", "Loads", "Liters", "Unloaded"]]
  for Arrival { haul, unloaded } in arrivals {
    (source, loads) = match haul.source {
      :booked => ("Booked", 1)
      :planned(count) => ("Planned", count)
    }

    rows.push([
      source,
      display.clock_after(site, haul.time()),
      "{loads}",
      haul.liters.to_fixed(1),
      unloaded.to_fixed(1),
    ])
  }

  unicode.format_table(rows, [:left, :left, :right, :right, :right])
}

pub fn spell_table(site: Site, spells: [Spell]) -> Text {
  if spells.is_empty() { return "No dry spells or overflows.\n" }

  var rows: List<List<Text>> = [["Event", "Starts", "Ends", "Lasts", "Liters"]]
  for spell in spells {
    start = display.nearest_second(spell.start)
    end = display.nearest_second(spell.end)
    is_dry = spell.state == :dry
    outcome = if is_dry { "undelivered" } else { "spilled" }
    is_unfinished = spell.end == real.whole(site.demand.size)
    rows.push([
      if is_dry { "Dry spell" } else { "Overflow" },
      display.clock(site, start),
      display.clock(site, end),
      if start == end { "<0:00:01" } else { display.duration(end - start) },
      display.loss(spell.liters),
      if is_unfinished { "{outcome}, and still going when the run ends" } else { outcome },
    ])
  }

  unicode.format_table(rows, [:left, :left, :left, :right, :right])
}

pub fn totals_table(site: Site, ledger: Ledger) -> Text {
  var rows: List<List<Text>> = [
    ["Totals", "Liters"],
    ["Stored at the start", ledger.stored_at_start.to_fixed(1)],
    ["Flowed in", ledger.inflow.to_fixed(1)],
  ]
  if not site.hauls.is_empty() { rows.push(["Hauled in", ledger.hauled.to_fixed(1)]) }
  rows.append([
    ["Delivered", ledger.delivered.to_fixed(1)],
    ["Spilled", display.loss(ledger.spilled)],
  ])

  if not site.leak.is_zero() { rows.push(["Leaked", display.loss(ledger.leaked)]) }
  rows.append([
    ["Stored at the end", ledger.stored.to_fixed(1)],
    ["Undelivered", display.loss(ledger.undelivered)],
  ])

  unicode.format_table(rows, [:left, :right]) + "The volume balance holds: {drift(ledger)}.\n"
}

pub fn explain_imbalance(site: Site, imbalance: Imbalance) -> Text {
  ledger = imbalance.ledger
  spilled = "{ledger.spilled.to_fixed(6)} L spilled"
  losses = if site.leak.is_zero() {
    " and {spilled}"
  } else {
    ", {spilled} and {ledger.leaked.to_fixed(6)} L leaked"
  }

  "the volume balance failed by {display.clock_after(site, imbalance.hours)}: "
    + "{ledger.water_in().to_fixed(6)} L in, less {ledger.delivered.to_fixed(6)} L delivered"
    + "{losses}, is {ledger.net_inflow().to_fixed(6)} L, but storage "
    + "changed by {ledger.storage_change().to_fixed(6)} L, so {drift(ledger)}. "
    + "This is a fault in the simulator, and not in your file."
}

fn drift(ledger: Ledger) -> Text {
  "it's off by {ledger.drift().to_fixed(6)} L, and {ledger.tolerance().to_fixed(6)} L is allowed"
}

pub spec fn says_it_lasts(verdict: Str) -> Bool {
  opaque
  verdict.starts_with("The tank lasts")
}

// Answers the question that the manager came with, and then says what any plan rests on.
pub fn verdict(site: Site, spells: [Spell], truck_plan: Plan? = none) -> Text {
  claim says_it_lasts(result) == not simulation.has_dry_spell(spells)

  notes = if truck_plan is some(made) { plan_notes(site, made) } else { "" }
  if spells.first_where(spell => spell.state == :dry) is some(first) {
    when = display.clock_after(site, first.start)
    return "The tank doesn't last: it first runs dry on {when}.\n{notes}"
  }

  if truck_plan is some(made) and made.advice is :order(hauls) {
    return "The tank lasts if you order {load_count(hauls)}.\n{notes}"
  }

  "The tank lasts: all of the demand is met.\n"
}

fn load_count(hauls: [Haul]) -> Text {
  loads = hauls.sum(haul => haul.planned_loads())
  if loads == 1 { "1 load" } else { "{loads} loads" }
}

const no_margin =
  "The plan adds no margin: with a late truck or more demand, the tank can run dry.\n"

fn plan_notes(site: Site, made: Plan) -> Text {
  match made.advice {
    :not_needed => ""
    :order(_) => truck_hours(made.hours) + no_margin
    :hopeless(time) => even_topped_up(site, time) + truck_hours(made.hours)
  }
}

fn even_topped_up(site: Site, runs_dry: Real) -> Text {
  when = display.clock_after(site, runs_dry)
  "Even topped up whenever the truck can come, it runs dry on {when}.\n"
}

fn truck_hours(hours: Hours) -> Text {
  first = "{hours.first.zero_pad(2)}:00"
  last = "{hours.last.zero_pad(2)}:00{if hours.last < hours.first { " the next day" } else { "" }}"
  when = if hours.first == hours.last {
    "at {first} each day"
  } else {
    "from {first} through {last}"
  }

  "The truck is taken to come only on the hour, {when}.\n"
}
