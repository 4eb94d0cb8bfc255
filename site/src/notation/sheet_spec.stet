// What's proved of a sheet that has been read. read_sheet claims each of these, and they're stated
// apart from the reader so that one slip can't change both. None of it is ever run.
import ../rules/units { Footprint }
import ./catalog { Catalog }
import ./goods { has_name_of }
import ./headings { is_caption, starts_heading, starts_route }
import ./section { Line, Meaning, Section }
import ./tokens { tokenize }

pub spec fn lines_in(sections: [Section]) -> [Line] { sections.flat_map(section => section.lines) }

// Each line is numbered in turn, and starts just after the break that ends the one before.
pub spec fn are_consecutive(lines: [Line]) -> Bool {
  every at, line in lines {
    line.number == at + 1 and line.offset == offset_after(lines[..at])
  }
}

pub spec fn offset_after(lines: [Line]) -> Int {
  if lines.last() is some(line) { line.end() + 1 } else { 0 }
}

// Only its first line may be a heading, and that gives its title and its deck.
pub spec fn follows_heading(section: Section, house_deck: Footprint) -> Bool {
  (every at in 1..section.lines.size { section.lines[at].meaning is not :heading(_) })
    and if section.lines.first() is some(first) and first.meaning is :heading(heading) {
      section.title == heading.title and section.deck == (heading.deck else house_deck)
    } else {
      section.title is none and section.deck == house_deck
    }
}

// A sheet is cut at every heading, and nowhere else.
pub spec fn are_cut_at_headings(sections: [Section], house_deck: Footprint) -> Bool {
  every at, section in sections {
    section.lines.size > 0
      and follows_heading(section, house_deck)
      and (at == 0 or section.title is not none)
  }
}

// No two pallets have the same name, unless a route lies between them.
pub spec fn have_own_names(sections: [Section]) -> Bool {
  every at, section in sections { is_free(section.name(), sections[..at]) }
}

pub spec fn is_free(name: [Text], above: [Section]) -> Bool {
  name.is_empty() or every at, section in above {
    section.name() != name
      or has_route_after_layers(section.lines)
      or any later in at + 1..above.size {
        any line in above[later].lines { line.meaning is :route(_) }
      }
  }
}

spec fn has_route_after_layers(lines: [Line]) -> Bool {
  any at, line in lines {
    line.meaning is :route(_)
      and every later in at + 1..lines.size { lines[later].meaning is not :layer(_, _) }
  }
}

// A line with words in it is a layer or a query, unless it's marked as something else.
pub spec fn may_mean(line: Str, meaning: Meaning) -> Bool {
  tokens = tokenize(line)
  match meaning {
    :remark => tokens.is_empty() or is_caption(line)
    :route(_) => not tokens.is_empty() and starts_route(tokens)
    :heading(_) => not tokens.is_empty() and starts_heading(tokens)
    :layer(_, _) | :query(_) => true
  }
}

// A layer has the figures of a listed carton whose whole name is on its line.
pub spec fn names_its_carton(line: Str, meaning: Meaning, cartons: Catalog) -> Bool {
  if meaning is :layer(layer, _) { has_name_of(tokenize(line), layer.carton, cartons) }
}

// A layer that gives no stop has that of an earlier one, and only remarks lie between them.
pub spec fn may_follow(meaning: Meaning, above: [Line]) -> Bool {
  if meaning is :layer(layer, :carried) {
    any at, line in above {
      line.layer()?.stop == layer.stop
        and every later in at + 1..above.size { above[later].meaning is :remark }
    }
  }
}

pub spec fn has_unbroken_runs(section: Section) -> Bool {
  every at, line in section.lines { may_follow(line.meaning, section.lines[..at]) }
}

// However long a run is, its stop was written on its own pallet, with no route or query since.
pub proof fn stop_was_written(section: Section, at: Int) {
  require has_unbroken_runs(section) and 0 <= at < section.lines.size
  require section.lines[at].meaning is :layer(_, _)
  claim any from in 0..=at { starts_run(section.lines, from, at) }
  decreases at

  if section.lines[at].meaning is :layer(_, :carried)
      and section.lines[..at].find_last_where(it => it.meaning is not :remark) is some(before) {
    stop_was_written(section, before)
  }
}

spec fn starts_run(lines: [Line], from: Int, at: Int) -> Bool {
  require 0 <= from <= at < lines.size

  lines[from].meaning is :layer(first, :own)
    and lines[at].layer()?.stop == first.stop
    and every later in from + 1..=at { lines[later].meaning is :remark | :layer(_, :carried) }
}
