// Reads a layer: how many cartons, which kind and for which stop, as in "8 flour for Hill School".
// The line is cut in two at every gap, and is understood only if that gives just one meaning.
import ../rules/stack { Carton, Stop }
import ../rules/units { Count }
import ./catalog { Catalog }
import ./names { Name }
import ./tokens { Query, Token, gaps_after, span_of }

pub data Order { carton: Carton, count: Count, stop: Stop }

// A line, and the names that it can use. If the `route` is empty, stops go by their numbers alone.
pub data Context { line: Str, cartons: read Catalog, route: [Name] }

// Whether all of the name that this carton is listed under is among the tokens, in one piece.
pub spec fn has_name_of(tokens: [Token], carton: Carton, cartons: Catalog) -> Bool {
  any entry in cartons.entries {
    entry.reading == :carton(carton) and entry.name.is_whole_in(tokens)
  }
}

// A name that's among the first or the last of some tokens is among them all.
pub proof fn name_stays(part: [Token], tokens: [Token], carton: Carton, cartons: Catalog) {
  require has_name_of(part, carton, cartons) and part.size <= tokens.size
  require part == tokens[..part.size] or part == tokens[tokens.size - part.size..]
  claim has_name_of(tokens, carton, cartons)

  offset = if part == tokens[..part.size] { 0 } else { tokens.size - part.size }
  prove every entry in cartons.entries {
    every start in 0..=part.size {
      if entry.name.is_at(start, part) { entry.name.is_at(offset + start, tokens) }
    }
  }
}

// Naming the cartons that some words could mean takes a search, and most doubts are never raised.
// So these just keep the words until the names are needed.
type Question = ready(Query) | about_carton(Name)
type Candidates = just(Carton) | meanings_of(Name)

// Why one way of cutting a line doesn't work. The more that was `understood`, the likelier it is to
// be the way that was meant. If it `is_ambiguous`, no other way can settle the line. If the words
// could still be a layer, `could_mean` gives the listed cartons that it may be of.
data Doubt {
  question: Question,
  understood: Int,
  is_ambiguous: Bool = false,
  could_mean: Candidates? = none,
}

fn doubt(tokens: [Token], question: Str, understood: Int = 0) -> Doubt {
  Doubt { question: :ready(Query { span: span_of(tokens), question }), understood }
}

fn Context.query_for(self, found: Doubt) -> Query {
  match found.question {
    :ready(query) => query
    :about_carton(typed) => Query { span: typed.span, question: @ask_about_carton(typed) }
  }
}

fn Context.suggests_other_than(self, found: Doubt, carton: Carton) -> Bool {
  match found.could_mean {
    some(:just(other)) => other.name != carton.name
    some(:meanings_of(typed)) => @cartons.meanings(typed).all(it => it.name.text != carton.name)
    none => false
  }
}

// Also returns what the line calls its stop. A number alone gives no name.
pub fn Context.read_order(self, tokens: [Token]) -> (Order, Name?) {
  claim if succeeds { has_name_of(tokens, result.0.carton, @cartons) }

  var orders = List<Order>(), doubts: List<Doubt> = [@doubt_if_uncut(tokens)]
  var complete: (Order, Name?)? = none
  for gap in 1..tokens.size {
    invariant if complete is some((order, _)) { has_name_of(tokens, order.carton, @cartons) }

    for (goods, place) in halves(tokens, gap) {
      (order, named) = @read_halves(goods, place) catch found {
        if found.is_ambiguous { fail @query_for(found) }
        doubts.push(found)
        continue
      }

      if not orders.has(order) { orders.push(order) }
      if named is some(name) and @borrowed_word(goods, place, name, order.stop) is some(word) {
        question = "Is something missing? “{word.span.of(@line)}” may be part of the stop's name."
        doubts.push(doubt(goods, question, 99))
      } else {
        proof name_stays(goods, tokens, order.carton, @cartons)
        complete = (order, named)
      }
    }
  }

  two_ways = Query {
    span: span_of(tokens),
    question: "This can be read in two ways. Try “8 flour for stop 2”.",
  }

  if orders.size > 1 { fail two_ways }
  (order, named) = complete else fail @likeliest_query(tokens, doubts)

  // "8 apple juice" mustn't be taken for apples that go to the Juice Bar.
  if doubts.any(it => @suggests_other_than(it, order.carton)) { fail two_ways }
  (order, named)
}

fn Context.likeliest_query(self, tokens: [Token], doubts: [Doubt]) -> Query {
  likeliest = doubts.min_by(it => -it.understood) else panic("a line has a doubt")
  if likeliest.could_mean is not none or not @has_spare_number(tokens) {
    return @query_for(likeliest)
  }

  Query {
    span: span_of(tokens),
    question: "Which number is the count? Number a layer like “1. 8 flour”.",
  }
}

// Whether it would be a layer without its first number, as "1 - 8 flour" would. Where a word
// follows that directly, as in "8 flour 405", the other number is likelier to be part of a name.
fn Context.has_spare_number(self, tokens: [Token]) -> Bool {
  [first, second, ..] = tokens else return false
  is_set_apart = second.is_number() or not gaps_after(@line, tokens)[0].is_blank()
  if not first.is_number() or not is_set_apart { return false }
  rest = tokens[1..]
  if is_clear(() => _ = @read_goods(rest)) { return true }
  for gap in 1..rest.size {
    for (goods, place) in halves(rest, gap) {
      if is_clear(() => _ = @read_halves(goods, place)) { return true }
    }
  }

  false
}

fn is_clear(attempt: fn() fails Doubt) -> Bool {
  attempt() catch _ { return false }
  true
}

// Reads a line that gives no stop. It's none if the line could be read with one, as "8 apple juice"
// can on a route with Juice Bar, or if it has started to give one, as "8 flour -" has.
pub fn Context.read_goods_alone(self, tokens: [Token]) -> (Carton, Count)? {
  claim if result is some((carton, _)) { has_name_of(tokens, carton, @cartons) }

  if leads_on(gaps_after(@line, tokens).last() else "") { return none }
  alone = @read_goods(tokens) catch _ { return none }
  for gap in 1..tokens.size {
    for (goods, place) in halves(tokens, gap) {
      _ = @read_halves(goods, place) catch found {
        if not found.is_ambiguous { continue }
      }

      return none
    }
  }

  alone
}

fn leads_on(ending: Str) -> Bool {
  ending.trim_end().char_list() is [.., '-' | '–' | '—' | ':' | '(' | '[']
}

// The goods and the place, either way round.
fn halves(tokens: [Token], gap: Size) -> [([Token], [Token]); 2] {
  [(tokens[..gap], tokens[gap..]), (tokens[gap..], tokens[..gap])]
}

// "Van: 8 fluor" and "Rouge: 8 fluor" look like a caption and a route. But if the van calls at Van
// Dyke or Cafe Rouge, they're layers with a slip in them. A plain "Route:" never names a stop.
pub fn Context.stops_before_colon(self, tokens: [Token]) -> List<Text> {
  colon = @line.bytes.find(':') else return []
  before = tokens.filter(token => token.span.start < colon)
  if before.all(token => token.word == "route") { return [] }
  Name(@line, before).meanings(@route).map(at => @route[at].text)
}

// Part of a carton's name is enough here.
pub fn Context.has_goods_after_colon(self, tokens: [Token]) -> Bool {
  colon = @line.bytes.find(':') else return false
  after = tokens.filter(token => token.span.start > colon)
  if after.is_empty() { return false }
  if is_clear_but_for_carton(() => _ = @read_goods(after)) { return true }

  // With no "for", a route such as "1. Olive Tree" could be read as a layer.
  if not after.any(token => is_signpost(token.word)) { return false }
  for gap in 1..after.size {
    for (goods, place) in halves(after, gap) {
      if is_clear_but_for_carton(() => _ = @read_halves(goods, place)) { return true }
    }
  }

  false
}

fn is_clear_but_for_carton(attempt: fn() fails Doubt) -> Bool {
  attempt() catch found { return found.could_mean is not none }
  true
}

// Whether a number stands beside a word of a carton's name, as in "add 8 cases of flour".
pub fn Context.counts_cartons(self, tokens: [Token]) -> Bool {
  gaps = gaps_after(@line, tokens)
  var previous: Token? = none
  for at, token in tokens {
    if not is_packaging(token.word) {
      if previous is some(other) and other.is_number() != token.is_number() {
        word = Name(@line, [if token.is_number() { other } else { token }])
        if @cartons.has_name_like(word) { return true }
      }

      previous = token
    }

    // The number in "Run 2: Olive Tree" counts nothing.
    if not gaps[at].is_blank() { previous = none }
  }

  false
}

fn Context.doubt_if_uncut(self, tokens: [Token]) -> Doubt {
  (carton, _) = @read_goods(tokens) catch found {
    if found.could_mean is not none { return Doubt { question: found.question, understood: 4 } }
    return doubt(
      tokens,
      "Is this a layer? One reads like “8 flour for Deli”, and a remark starts with #.",
      1,
    )
  }

  // However long the carton's name is, this is likelier than a cut that doesn't work.
  Doubt { ..doubt(tokens, "Which stop is this for?", 98), could_mean: :just(carton) }
}

fn Context.read_halves(self, goods: [Token], place: [Token]) -> (Order, Name?) {
  claim if succeeds { has_name_of(goods, result.0.carton, @cartons) }

  signpost = if is_signpost(place[0].word) { 2 } else { 0 }
  (carton, count) = @read_goods(goods) catch found {
    _ = @read_stop(place) catch _ {
      fail Doubt { question: found.question, understood: found.understood + signpost }
    }

    named = if found.could_mean is none { 0 } else { goods.size }
    fail Doubt { ..found, understood: found.understood + signpost + 3 + named }
  }

  (stop, name) = @read_stop(place) catch found {
    credit = if @takes_stop_number(goods, place) { 2 } else { 3 + goods.size }
    fail Doubt { ..found, understood: signpost + credit }
  }

  (Order { carton, count, stop }, name)
}

// Whether the count is likelier to be the stop's number, as the 2 of "Stop 2: flour" is.
fn Context.takes_stop_number(self, goods: [Token], place: [Token]) -> Bool {
  (end, count) = (span_of(place).end, goods[0])
  place.all(token => is_signpost(token.word))
    and count.is_number()
    and end <= count.span.start
    and @line[end..count.span.start].is_blank()
}

// A word of the goods that may belong to the stop's name. A line is complete only if it can be read
// without borrowing one.
fn Context.borrowed_word(self, goods: [Token], place: [Token], typed: Name, stop: Stop) -> Token? {
  is_stop_first = typed.span.start < goods[0].span.start
  if not is_stop_first and place[0].span.start < typed.span.start { return none }
  neighbor = goods[if is_stop_first { 0 } else { goods.size - 1 }]
  if typed.runs_into(neighbor, @route[stop - 1]) { neighbor } else { none }
}

// Reads "8 flour", "8 x flour", "8 cases of flour", "flour x8" or "flour 8".
fn Context.read_goods(self, tokens: [Token]) -> (Carton, Count) {
  claim if succeeds { has_name_of(tokens, result.0, @cartons) }

  // The number in "7 Up" belongs to the name.
  if @cartons.has_name_starting(Name(@line, tokens)) { fail doubt(tokens, "How many cartons?", 2) }

  (number, rest) = match tokens {
    [first, _, ..] if first.is_number() => (first, tokens[1..])
    [.., _, last] if last.is_number() => (last, tokens[..tokens.size - 1])
    else => fail doubt(tokens, "How many cartons, and of what?")
  }

  packaged = @without_times_sign(rest, number)
  named = @without_packaging(packaged)
  carton = @read_carton(named)
  proof name_stays(named, packaged, carton, @cartons)
  proof name_stays(packaged, rest, carton, @cartons)

  if @line[..number.span.start].ends_with("#") {
    fail doubt([number], "Is this a count? If the line is a remark, put a space after the #.", 2)
  }

  count = Count.of(number.whole_number() else 0)
    else fail doubt([number], "How many? A layer has from 1 to 999 whole cartons.", 2)
  (carton, count)
}

// The "X" of "8 brand X" is part of a name, and the one in "brand X 8" is if that name is listed.
fn Context.without_times_sign(self, tokens: [Token], count: Token) -> [Token] {
  [_, .., last] = tokens else return tokens
  if last.word != "x" { return tokens }
  shorter = tokens[..tokens.size - 1]
  if last.span.of(@line) is not "x" | "X" or last.span.end == count.span.start { return shorter }
  if count.span.start < last.span.start { return tokens }
  if not @lists(@without_packaging(tokens)) { return shorter }
  if @lists(@without_packaging(shorter)) {
    fail doubt([last], "Is this a times sign, or part of the name? Put the count first.", 2)
  }

  tokens
}

// The "box" in "8 box wine" stays, if a carton has just that name.
fn Context.without_packaging(self, tokens: [Token]) -> [Token] {
  var start = 0
  while start < tokens.size - 1
      and is_packaging(tokens[start].word)
      and not @lists(tokens[start..]) {
    start += 1
  }

  tokens[start..]
}

fn Context.lists(self, tokens: [Token]) -> Bool { @cartons.lists(Name(@line, tokens)) }

fn is_packaging(word: Str) -> Bool {
  word is "x" | "of" | "case" | "cases" | "cs" | "carton" | "cartons" | "ctn" | "ctns" | "box"
    | "boxes"
}

// Part of a name isn't enough, since it may be the whole name of a carton that isn't listed.
fn Context.read_carton(self, tokens: [Token]) -> Carton {
  claim if succeeds { has_name_of(tokens, result, @cartons) }

  typed = Name(@line, tokens)
  if @cartons.named(typed) is some(entry)
      and entry.name.stems == typed.stems
      and entry.reading is :carton(carton) {
    return carton
  }

  if @cartons.has_meaning(typed) {
    fail Doubt { question: :about_carton(typed), understood: 2, could_mean: :meanings_of(typed) }
  }

  if tokens.any(token => token.word is "+" | "and") {
    fail doubt(tokens, "Is this two kinds of carton? Give each a line of its own.", 1)
  }

  fail Doubt { question: :about_carton(typed), understood: 1 }
}

fn Context.ask_about_carton(self, typed: Name) -> Text {
  entries = @cartons.meanings(typed)
  if entries.first_where(it => entries.size == 1 or it.answers_to(typed)) is some(entry)
      and entry.reading is :query(_) {
    return "Line {entry.line + 1} of the carton list, for “{entry.name.text}”, has a query of its own."
  }

  match entries.map(entry => entry.name.text) {
    [] => not_found(typed, "in the carton list", @cartons.near_miss(typed))
    [name] => "Do you mean “{name}”? Give its whole name, or list “{typed.text}” under Cartons."
    names => "Which “{typed.text}”: {names.join(", or ")}?"
  }
}

fn is_signpost(word: Str) -> Bool { word is "for" | "to" | "at" | "stop" | "drop" }

// Reads "Deli", "for Deli", "stop 2" or "stop 2 Deli".
fn Context.read_stop(self, tokens: [Token]) -> (Stop, Name?) {
  start = tokens.find_where(token => not is_signpost(token.word))
    else fail doubt(tokens, "Which stop is this for?")
  if @stop_named_with_signpost(tokens, start) is some((stop, name)) { return (stop, name) }
  named = tokens[start..]
  typed = Name(@line, named)
  if typed.meanings(@route) is [at] { return (Stop(at + 1), typed) }
  if start > 0 and named[0].whole_number() is some(number) {
    return @read_numbered_stop(number, named)
  }

  if @route.is_empty() {
    fail doubt(
      named,
      "Where does “{typed.text}” come? Put a line such as “Route: Deli, School” above this pallet.",
    )
  }

  fail doubt(named, ask_about_stop(typed, @route))
}

// The "Drop" of "Drop Inn" is part of its name. `start` is where the signposts end.
fn Context.stop_named_with_signpost(self, tokens: [Token], start: Size) -> (Stop, Name)? {
  for from in 0..start {
    typed = Name(@line, tokens[from..])
    at = @route.find_where(stop => stop.stems == typed.stems) else continue
    if from == 0 and Name(@line, tokens[start..]).meanings(@route) is [other] and other != at {
      question = "Which stop is this: {@route[at].text}, or {@route[other].text}?"
      fail Doubt { ..doubt(tokens, question), is_ambiguous: true }
    }

    return (Stop(at + 1), typed)
  }

  none
}

fn Context.read_numbered_stop(self, number: Int, tokens: [Token]) -> (Stop, Name?) {
  missing = doubt(tokens[..1], "The route has no stop {number}.")
  stop = Stop.of(number) else fail missing
  if 0 < @route.size < stop { fail missing }
  if tokens.size == 1 { return (stop, none) }
  typed = Name(@line, tokens[1..])
  if typed.meanings(@route) != [stop - 1] {
    fail doubt(tokens, "Which stop is this? The number and the words don't agree.")
  }

  (stop, typed)
}

fn ask_about_stop(typed: Name, route: [Name]) -> Text {
  if typed.meanings(route) is [first, second, ..] {
    return "Which “{typed.text}”: {route[first].text}, or {route[second].text}?"
  }

  not_found(typed, "on the route", typed.near_miss(route))
}

fn not_found(typed: Name, place: Str, near_miss: Text?) -> Text {
  hint = near_miss.map(name => " Do you mean “{name}”?") else ""
  "“{typed.text}” isn't {place}.{hint}"
}
