// The parts of the report that follow the history.
import unicode
import ./display
import ./real
import ./simulation { Spell }
import ./site { Site }

pub fn spell_table(site: Site, spells: [Spell]) -> Text {
  if spells.is_empty() { return "No dry spells or overflows.\n" }

  var rows: List<List<Text>> = [["Event", "Starts", "Ends", "Lasts", "Liters"]]
  for spell in spells {
    start = display.nearest_second(spell.start)
    end = display.nearest_second(spell.end)
    is_dry = spell.state == :dry
    outcome = if is_dry { "undelivered" } else { "spilled" }
    is_unfinished = spell.end == real.whole(site.demand.size)
    rows.push([
      if is_dry { "Dry spell" } else { "Overflow" },
      display.clock(site, start),
      display.clock(site, end),
      if start == end { "<0:00:01" } else { display.duration(end - start) },
      display.loss(spell.liters),
      if is_unfinished { "{outcome}, and still going when the run ends" } else { outcome },
    ])
  }

  unicode.format_table(rows, [:left, :left, :left, :right, :right])
}

// Answers the question that the manager came with.
pub fn verdict(site: Site, spells: [Spell]) -> Text {
  first = spells.first_where(spell => spell.state == :dry)
    else return "The tank lasts: all of the demand is met.\n"
  when = display.clock(site, display.nearest_second(first.start))
  "The tank doesn't last: it first runs dry on {when}.\n"
}
