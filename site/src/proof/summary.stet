// The verdict on a whole sheet.
import ../rules/safety { is_safely_built }
import ./pallet { Pallet }

pub data Summary { headline: Text, detail: Text }

spec fn is_passed(summary: Summary?) -> Bool {
  summary is some(it) and it.headline == "Passed for loading"
}

// It's none if the sheet has nothing to check.
pub fn summarize(sections: [Pallet]) -> Summary? {
  spec has_pallet = any it in sections { it.section.is_pallet() }
  spec has_query = any it in sections {
    any line in it.section.lines { line.meaning is :query(_) }
  }

  spec are_sound = every it in sections {
    if it.section.is_pallet() { it.verdict() == :sound }
  }

  claim (result is none) == (not has_pallet and not has_query)
  claim is_passed(result) == (has_pallet and are_sound and not has_query)

  // Nothing unsafe is sent for loading, whether or not it's under a heading.
  claim if is_passed(result) {
    every it in sections {
      it.load.layers.is_empty() or is_safely_built(it.load, it.limits)
    }
  }

  pallets = sections.count(it => it.section.is_pallet())
  sound = sections.count(it => it.verdict() == :sound)

  // A bare deck may be over a limit, but there's no line to note that on.
  faults = sections.sum(it => if it.load.layers.is_empty() { 0 } else { Int(it.faults.size) })
  queries = sections.sum(it => it.section.lines.count(line => line.meaning is :query(_)))
  prove every it in sections { it.section.has_layers() == not it.load.layers.is_empty() }
  prove every it in sections {
    if it.verdict() == :sound { it.section.is_pallet() }
  }

  prove (sound == pallets) == are_sound
  prove (queries == 0) == not has_query
  if pallets == 0 and queries == 0 { return none }

  counted = pallets.with_noun("pallet", "pallets")
  if sound == pallets and queries == 0 {
    return Summary {
      headline: "Passed for loading",
      detail: "{counted} followed through every stop, with no faults.",
    }
  }

  empty = sections.count(it => it.section.is_pallet() and it.verdict() == :empty)
  var found = List<Text>()
  if faults > 0 { found.push(faults.with_noun("fault", "faults")) }
  if queries > 0 { found.push(queries.with_noun("query", "queries")) }
  if empty > 0 { found.push(empty.with_noun("empty pallet", "empty pallets")) }
  score = if pallets == 0 { "" } else { ", with {sound} of {counted} sound" }
  Summary { headline: "Returned for correction", detail: "{found.join(" and ")}{score}." }
}
