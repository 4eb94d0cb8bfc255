import ./cartons { read_cartons }
import ./tokens { tokenize }

// With so few words, names often share them, and many are one slip from another.
const words: List<Text> = [
  "oil", "oils", "oli", "soil", "olive", "olvie", "alive", "of", "the", "5", "éa", "aé", "米", "豆",
]

type Words = List<u8> where 1 <= it.size <= 3

fn spelled(picks: Words) -> Text { picks.map(pick => words[Int(pick) % words.size]).join(" ") }

test "the index finds just what going through the whole list would" (
  listed: List<(Words, Bool)>,
  picks: Words,
) {
  lines = listed.map(
    ((name, is_whole)) => "{spelled(name)} 400x300x200 {if is_whole { "9 90" } else { "" }}"
  )
  catalog = read_cartons(lines.join("\n"))
  names = catalog.entries.map(entry => entry.name)
  for text in [spelled(picks)] + listed.map(it => spelled(it.0)) + words {
    typed = Name(text, tokenize(text))
    meanings = typed.meanings(names).map(at => catalog.entries[at])
    expect catalog.meanings(typed) == meanings and catalog.has_meaning(typed) == (meanings.size > 0)
    expect catalog.near_miss(typed) == typed.near_miss(names)
    expect catalog.lists(typed) == catalog.entries.any(entry => entry.answers_to(typed))
    expect catalog.has_name_starting(typed) == names.any(it => it.stems.starts_with(typed.stems))
    expect catalog.has_name_including(typed) == names.any(it => it.includes(typed.stems))

    same = catalog.entries.filter(entry => entry.name.stems == typed.stems)
    expect catalog.named(typed)?.line == if same is [only] { some(only.line) } else { none }
  }
}
