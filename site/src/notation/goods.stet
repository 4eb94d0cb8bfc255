// Reads the half of a layer that says how many cartons and which kind, as in "8 cases of flour".
import ../rules/stack { Carton }
import ../rules/units { Count }
import ./catalog { Catalog }
import ./names { Name }
import ./tokens { Query, Token, query_about }

pub type Goods = clear(Carton, Count) | unclear(Slip)

// Whether there's a count, and at least part of a listed carton's name.
pub fn Goods.could_be_listed(self) -> Bool { self is :clear(_, _) | :unclear(:doubtful_carton(_)) }

// Why some words can't be read as goods. Naming the cartons that they could mean takes a search,
// and most slips are never asked about, so those in a carton's name just keep the words.
pub type Slip =
  // There's no number at either end.
  | no_count(Query)
  // There's a count, but the rest is no listed carton's name, or any part of one.
  | unlisted(Name)
  | two_kinds(Query)
  // The rest is only part of a listed name, or that carton has a query of its own.
  | doubtful_carton(Name)
  // A listed carton is there, but its count is missing or unclear.
  | doubtful_count(Query)

pub fn Slip.query(self, cartons: Catalog) -> Query {
  match self {
    :no_count(query) | :two_kinds(query) | :doubtful_count(query) => query
    :unlisted(typed) | :doubtful_carton(typed) => Query {
      span: typed.span,
      question: ask_about_carton(typed, cartons),
    }
  }
}

fn ask_about_carton(typed: Name, cartons: Catalog) -> Text {
  entries = cartons.meanings(typed)
  if entries.first_where(it => entries.size == 1 or it.answers_to(typed)) is some(entry)
      and entry.reading is :query(_) {
    return "Line {entry.line + 1} of the carton list, for “{entry.name.text}”, has a query of its own."
  }

  match entries.map(entry => entry.name.text) {
    [] => typed.not_found("in the carton list", cartons.near_miss(typed))
    [name] => "Do you mean “{name}”? Give its whole name, or list “{typed.text}” under Cartons."
    names => "Which “{typed.text}”: {names.join(", or ")}?"
  }
}

// Whether all of the name that this carton is listed under is among the tokens, in one piece.
pub spec fn has_name_of(tokens: [Token], carton: Carton, cartons: Catalog) -> Bool {
  any entry in cartons.entries {
    entry.reading == :carton(carton) and entry.name.is_whole_in(tokens)
  }
}

// A name that's among the first or the last of some tokens is among them all.
pub proof fn name_stays(part: [Token], tokens: [Token], carton: Carton, cartons: Catalog) {
  require has_name_of(part, carton, cartons) and part.size <= tokens.size
  require part == tokens[..part.size] or part == tokens[tokens.size - part.size..]
  claim has_name_of(tokens, carton, cartons)

  offset = if part == tokens[..part.size] { 0 } else { tokens.size - part.size }
  prove every entry in cartons.entries {
    every start in 0..=part.size {
      if entry.name.is_at(start, part) { entry.name.is_at(offset + start, tokens) }
    }
  }
}

// Reads "8 flour", "8 x flour", "8 cases of flour", "flour x8" or "flour 8".
pub fn read_goods(line: Str, tokens: [Token], cartons: Catalog) -> Goods {
  claim if result is :clear(carton, _) { has_name_of(tokens, carton, cartons) }

  reader = Reader { line, cartons }
  (carton, count) = reader.carton_and_count(tokens) catch slip { return :unclear(slip) }
  :clear(carton, count)
}

data Reader { line: Str, cartons: read Catalog }

fn Reader.carton_and_count(self, tokens: [Token]) -> (Carton, Count) {
  claim if succeeds { has_name_of(tokens, result.0, @cartons) }

  // The number in "7 Up" belongs to the name.
  if @cartons.has_name_starting(Name(@line, tokens)) {
    fail count_slip(tokens, "How many cartons?")
  }

  (number, rest) = match tokens {
    [first, _, ..] if first.is_number() => (first, tokens[1..])
    [.., _, last] if last.is_number() => (last, tokens[..tokens.size - 1])
    else => fail Slip.no_count(query_about(tokens, "How many cartons, and of what?"))
  }

  packaged = @without_times_sign(rest, number)
  named = @without_packaging(packaged)
  carton = @read_carton(named)
  proof name_stays(named, packaged, carton, @cartons)
  proof name_stays(packaged, rest, carton, @cartons)

  if @line[..number.span.start].ends_with("#") {
    fail count_slip([number], "Is this a count? If the line is a remark, put a space after the #.")
  }

  count = Count.of(number.whole_number() else 0)
    else fail count_slip([number], "How many? A layer has from 1 to 999 whole cartons.")
  (carton, count)
}

fn count_slip(tokens: [Token], question: Str) -> Slip {
  :doubtful_count(query_about(tokens, question))
}

// The "X" of "8 brand X" is part of a name, and the one in "brand X 8" is if that name is listed.
fn Reader.without_times_sign(self, tokens: [Token], count: Token) -> [Token] {
  [_, .., last] = tokens else return tokens
  if last.word != "x" { return tokens }
  shorter = tokens[..tokens.size - 1]
  if last.span.of(@line) is not "x" | "X" or last.span.end == count.span.start { return shorter }
  if count.span.start < last.span.start { return tokens }
  if not @lists(@without_packaging(tokens)) { return shorter }
  if @lists(@without_packaging(shorter)) {
    fail count_slip([last], "Is this a times sign, or part of the name? Put the count first.")
  }

  tokens
}

// The "box" in "8 box wine" stays, if a carton has just that name.
fn Reader.without_packaging(self, tokens: [Token]) -> [Token] {
  var start = 0
  while start < tokens.size - 1
      and is_packaging(tokens[start].word)
      and not @lists(tokens[start..]) {
    start += 1
  }

  tokens[start..]
}

fn Reader.lists(self, tokens: [Token]) -> Bool { @cartons.lists(Name(@line, tokens)) }

pub fn is_packaging(word: Str) -> Bool {
  word is "x" | "of" | "case" | "cases" | "cs" | "carton" | "cartons" | "ctn" | "ctns" | "box"
    | "boxes"
}

// Part of a name isn't enough, since it may be the whole name of a carton that isn't listed.
fn Reader.read_carton(self, tokens: [Token]) -> Carton {
  claim if succeeds { has_name_of(tokens, result, @cartons) }

  typed = Name(@line, tokens)
  if @cartons.named(typed) is some(entry)
      and entry.name.stems == typed.stems
      and entry.reading is :carton(carton) {
    return carton
  }

  if @cartons.has_meaning(typed) { fail Slip.doubtful_carton(typed) }
  if tokens.any(token => token.word is "+" | "and") {
    question = "Is this two kinds of carton? Give each a line of its own."
    fail Slip.two_kinds(query_about(tokens, question))
  }

  fail Slip.unlisted(typed)
}
