// Reads the half of a layer that says which stop it's for, as in "for Hill School".
import ../rules/stack { Stop }
import ./names { Name }
import ./tokens { Query, Token, query_about }

pub type Place =
  // The name is what the line calls its stop. A number alone gives none.
  | clear(Stop, Name?)
  // It's one stop if its first word is part of the name, and another if that's a signpost.
  | two_stops(Query)
  | unclear(Query)

pub fn is_signpost(word: Str) -> Bool { word is "for" | "to" | "at" | "stop" | "drop" }

// Reads "Deli", "for Deli", "stop 2" or "stop 2 Deli". If the `route` is empty, stops go by their
// numbers alone.
pub fn read_place(line: Str, tokens: [Token], route: [Name]) -> Place {
  start = tokens.find_where(token => not is_signpost(token.word))
    else return :unclear(query_about(tokens, "Which stop is this for?"))
  if named_with_signpost(line, tokens, start, route) is some(place) { return place }
  named = tokens[start..]
  typed = Name(line, named)
  if typed.meanings(route) is [at] { return :clear(Stop(at + 1), typed) }
  if start > 0 and named[0].whole_number() is some(number) {
    return read_numbered(line, named, number, route)
  }

  :unclear(query_about(named, ask_about_stop(typed, route)))
}

// The "Drop" of "Drop Inn" is part of its name. `start` is where the signposts end.
fn named_with_signpost(line: Str, tokens: [Token], start: Size, route: [Name]) -> Place? {
  for from in 0..start {
    typed = Name(line, tokens[from..])
    at = route.find_where(stop => stop.stems == typed.stems) else continue
    if from == 0 and Name(line, tokens[start..]).meanings(route) is [other] and other != at {
      question = "Which stop is this: {route[at].text}, or {route[other].text}?"
      return :two_stops(query_about(tokens, question))
    }

    return :clear(Stop(at + 1), typed)
  }

  none
}

// The first of the tokens is the `number`, and any others have to name the same stop.
fn read_numbered(line: Str, tokens: [Token], number: Int, route: [Name]) -> Place {
  missing = Place.unclear(query_about(tokens[..1], "The route has no stop {number}."))
  stop = Stop.of(number) else return missing
  if 0 < route.size < stop { return missing }
  if tokens.size == 1 { return :clear(stop, none) }
  typed = Name(line, tokens[1..])
  if typed.meanings(route) == [stop - 1] { return :clear(stop, typed) }
  :unclear(query_about(tokens, "Which stop is this? The number and the words don't agree."))
}

fn ask_about_stop(typed: Name, route: [Name]) -> Text {
  if route.is_empty() {
    return "Where does “{typed.text}” come? Put a line such as “Route: Deli, School” above this pallet."
  }

  if typed.meanings(route) is [first, second, ..] {
    return "Which “{typed.text}”: {route[first].text}, or {route[second].text}?"
  }

  typed.not_found("on the route", typed.near_miss(route))
}
