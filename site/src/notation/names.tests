import ./tokens { tokenize }

fn named(text: Str) -> Name { Name(text, tokenize(text)) }

fn stock() -> List<Name> {
  ["Tinned tomatoes", "cherry tomatoes", "oil", "oil 5L", "The Berries", "peaches"].map(named)
}

fn meanings_of(typed: Str) -> List<Int> { named(typed).meanings(stock()) }

expect meanings_of(each("TINNED TOMATO", "tinned", "tomatoes, tinned")) == [0]
expect meanings_of("tomatoes") == [0, 1]
expect meanings_of("oil") == [2] and meanings_of("oil 5 l") == [3]
expect meanings_of("berry") == [4]
expect meanings_of(each("pea", "the", "5", "oil 20L", "peachs x")).is_empty()

expect named(each("tined", "tinnde", "tinnned tomatos")).near_miss(stock()) == "Tinned tomatoes"
expect named("flour").near_miss(stock()) is none

const plurals: List<(Text, Text)> = [
  ("egg", "eggs"), ("pie", "pies"), ("fry", "fries"), ("berry", "berries"), ("cookie", "cookies"),
  ("turkey", "turkeys"), ("tomato", "tomatoes"), ("sloe", "sloes"), ("peach", "peaches"),
  ("quiche", "quiches"), ("radish", "radishes"), ("glass", "glasses"), ("mousse", "mousses"),
  ("mix", "mixes"), ("cheese", "cheeses"), ("olive", "olives"), ("loaf", "loaves"),
  ("leaf", "leaves"), ("half", "halves"), ("chilli", "chillies"),
]

test "a singular and its plural mean each other, and nothing else" {
  at = each(0..plurals.size)
  expect named(plurals[at].0).meanings(plurals.map(pair => named(pair.1))) == [at]
  expect named(plurals[at].1).meanings(plurals.map(pair => named(pair.0))) == [at]
}
