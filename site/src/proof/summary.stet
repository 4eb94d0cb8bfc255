// The verdict on a whole sheet.
import ./pallet { Pallet }

pub data Summary { headline: Text, detail: Text }

// It's none if the sheet has nothing to check.
pub fn summarize(sections: [Pallet]) -> Summary? {
  pallets = sections.count(it => it.section.is_pallet())
  sound = sections.count(it => it.verdict() == :sound)
  faults = sections.sum(it => Int(it.faults.size))
  queries = sections.sum(it => it.section.lines.count(line => line.meaning is :query(_)))
  if pallets == 0 and queries == 0 { return none }

  counted = pallets.with_noun("pallet", "pallets")
  if sound == pallets and queries == 0 {
    return Summary {
      headline: "Passed for loading",
      detail: "{counted} followed through every stop, with no faults.",
    }
  }

  empty = sections.count(it => it.section.is_pallet() and it.verdict() == :empty)
  var found = List<Text>()
  if faults > 0 { found.push(faults.with_noun("fault", "faults")) }
  if queries > 0 { found.push(queries.with_noun("query", "queries")) }
  if empty > 0 { found.push(empty.with_noun("empty pallet", "empty pallets")) }
  score = if pallets == 0 { "" } else { ", with {sound} of {counted} sound" }
  Summary { headline: "Returned for correction", detail: "{found.join(" and ")}{score}." }
}
