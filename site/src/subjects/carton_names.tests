// A layer is of the carton whose whole name it gives.
import test_tabs { css }
import ../views/steps { opened }
import ./readings { last_layer, marks, odd_cartons, query_of, sections, with_juice_bar }

test "fresh tomatoes aren't checked as tins" {
  cartons = "tinned tomatoes 400x300x130 10kg holds 120kg\nflour 400x300x200 12kg holds 90kg"
  sheet = "Pallet A\n8 tomatoes stop 1\n8 flour stop 1\n8 flour stop 1"
  unlisted = marks(sheet, cartons)
  expect unlisted.queried == [2] and unlisted.questions[0].contains("tinned tomatoes")
  expect marks(sheet.replace("tomatoes", "Tinned Tomato"), cartons).stamps == ["Sound"]

  listed = marks(sheet, "{cartons}\ntomatoes 400x300x110 3kg holds 15kg")
  expect listed.queried == []
  expect listed.notes == ["2: Crushed: 192 kg on a layer that holds 120 kg"]
}

test "part of a carton's name is queried, though part of a stop's will do" {
  top = "Route: Corner Deli, Hill School\nPallet A\n8 flour for school"
  line =
    each("8 olives for deli", "8 oil for deli", "tomatoes tinned x8 -> deli", "Note: add 8 oil")
  expect marks("{top}\n{line}").queried == [4]
  expect marks("{top}\n8 olive oil for deli").is_passed
}

test "part of a carton's name is underlined, and the margin gives the whole of it" with test_tabs {
  tab = opened("Pallet A\n8 flour stop 2\n8 olives stop 1")
  expect tab.texts(css(".stamp")) == ["Queried"] and tab.texts(css(".typed mark")) == ["olives"]
  expect tab.texts(css(".query"))
    == ["Query. Do you mean “olive oil”? Give its whole name, or list “olives” under Cartons."]
}

test "a cookie is one of the cookies, and not cookie dough" {
  expect last_layer("8 cookie @1", "cookies 400x300x200 2 3\ncookie dough 400x300x200 9 90")
    == "8/cookies/1"
}

// With so few words, one name is often part of another, or the same words in another order.
type CartonWord = olive | oil | green
type CartonWords = List<CartonWord> where 1 <= it.size <= 3

fn spelled(words: CartonWords, gap: Str = " ") -> Text { words.map(word => word.name).join(gap) }

test "a layer is of the carton that has just its words, and any that has more is only suggested" (
  listed: [CartonWords; 4],
  typed: CartonWords,
) {
  names = Set.of(listed.map(words => spelled(words)))
  var cartons = ""
  for name in names { cartons.add("{name} 400x300x200 9 90\n") }

  goods = each(spelled(typed), spelled(typed, gap: "s, ").upper_ascii())
  line = each("8 G for Deli", "G x8 -> deli", "Deli: 8 cases of G").replace("G", goods)
  match sections("Route: Corner Deli\n{line}", cartons: cartons)[0].lines[1].meaning {
    :layer(layer, _) => expect layer.carton.name == spelled(typed)
    :query(query) => {
      expect not names.has(spelled(typed))
      for words in listed {
        if typed.all(word => words.has(word)) { expect query.question.contains(spelled(words)) }
      }
    }
    else => expect false
  }
}

test "the end of a carton's name isn't taken for a times sign or a stop" {
  cartons = ["brand", "brand X", "mix X", "apples", "apple juice", "green tea bags", "greens"].map(
    name => "{name} 400x300x200 9 90"
  )
  (line, expected) = each(
    ("8 brand X @1", "8/brand X/1"),
    ("brand X x8 @1", "8/brand X/1"),
    ("brand x8 @1", "8/brand/1"),
    ("brand X 8 @1", "?"),
    ("mix X\t8\tBar", "8/mix X/1"),
    ("mix x8 @1", "?"),
    ("8 apple juice", "?"),
    ("8 apples for Juice", "8/apples/1"),
    ("8 green tea Rooms", "?"),
  )
  expect last_layer("Route: Juice Bar, Tea Rooms\n{line}", cartons.join("\n")) == expected
}

test "a long name is whole, though it starts with another carton's or ends with a stop's word" {
  cartons = "extra virgin olive oil 400x300x200 9 90\nextra virgin olive oil spray 400x300x200 9 90"
  name = each("extra virgin olive oil", "extra virgin olive oil spray")
  (top, line) = ("Route: Deli, Oil Depot", "8 cases of {name}")
  expect last_layer("{top}\n{line} for Deli\n{line}", cartons) == "8/{name}/1"
  expect sections("{top}\n{line}", cartons: cartons)[0].lines[1].meaning is :query(query)
    and query.question == "Which stop is this for?"
}

test "a number in a carton's name isn't taken for a second count" {
  cartons = "spice 400x300x200 9 90\n5 spice mix 400x300x200 9 90"
  (line, question) = each(
    ("8 5 spice @1", "Do you mean “5 spice mix”?"),
    ("8 5 spice mix", "Which stop is this for?"),
    ("8 spice 405 @1", "“spice 405” isn't in the carton list."),
    ("8 7 Up @1", "“7 Up” isn't in the carton list."),
  )
  expect marks(line, cartons).questions[0].starts_with(question)
}

test "the end of a name that could be a times sign or a stop is asked about" {
  expect query_of(with_juice_bar, "brand X 8 for Bar", cartons: odd_cartons)
    == ("X", "Is this a times sign, or part of the name? Put the count first.")
  expect query_of(with_juice_bar, "8 apple juice", cartons: odd_cartons).1
    == "This can be read in two ways. Try “8 flour for stop 2”."
}
