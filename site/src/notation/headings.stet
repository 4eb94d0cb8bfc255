// Reads the parts of a sheet that aren't cartons: routes, pallets' headings and layers' labels.
import unicode
import ../rules/units { Footprint, Length }
import ./names { Name, is_near }
import ./tokens { Query, Span, Token, gaps_after, has_separator, span_of, tokenize, without_remark }

// A layer's line may start with a bullet, or with a label such as "3." or "Layer 3:". The `body` is
// the rest, and is the part that a swap moves.
pub data Label { number: Int?, body: Span }

const digits = ascii_set("0123456789")
const blanks = ascii_set(" \t")
const dashes = ascii_set("-")

pub fn read_label(line: Str) -> Label {
  claim result.body.start <= result.body.end <= line.size
  claim every byte in line.bytes[result.body.end..] { byte.is_space() }

  bare = without_bullet(line)
  (number, rest) = split_number(bare).map(((n, after)) => (some(n), after)) else (none, bare)
  label = line[..line.size - rest.size]

  // The dash of "-> Deli" is part of its arrow.
  start = if rest.starts_with(">") { label.trim_end_chars(dashes).size } else { label.size }
  Label { number, body: Span { start, end: label.size + rest.trim_end().size } }
}

fn without_bullet(line: Str) -> Str {
  claim result.size <= line.size and result.bytes == line.bytes[line.size - result.size..]

  unicode.split_prefix_where(line, c => c.is_space() or c is '-' | '*' | '•').1
}

// A layer's number would mean nothing on another pallet. The indent and the bullet stay.
pub fn without_number(line: Str) -> Text {
  label = read_label(line)
  if label.number is none { return line }
  "{line[..line.size - without_bullet(line).size]}{line[label.body.start..]}"
}

fn split_number(text: Str) -> (Int, Str)? {
  lower = text.lower_ascii()
  word = if lower.starts_with("layer") { 5 } else if lower.starts_with("l") { 1 } else { 0 }
  start = text.bytes.skip(word, blanks)
  end = text.bytes.skip(start, digits)
  number = try text[start..end].to_int()

  // With no word before it and no mark after it, the number is a count. "1-3" is several layers.
  next = text[end..].first_chars(2).char_list()
  is_marked = next is ['.' | ')' | ':', after] and not after.is_digit()
  if (word == 0 and not is_marked) or next is ['-' | '–', '0'..='9'] { return none }
  (marks, _) =
    unicode.split_prefix_where(text[end..], c => c.is_space() or c is '.' | ')' | ':' | '-')
  (number, text[end + marks.size..])
}

// A line such as "Driver: Sam" is a remark.
pub fn is_caption(line: Str) -> Bool {
  (word, rest) = line.cut(':')
  rest is not none and word.trim().lower_ascii() is "date" | "van" | "vehicle" | "driver" | "note"
}

pub fn starts_route(tokens: [Token]) -> Bool {
  is_near(tokens[0].word, "route") or tokens[0].word is "stops" | "drops" | "run"
}

// Reads "Route: Deli, School", "Route 7: Deli -> School" or "Route: Deli - School".
pub fn read_route(line: Str, tokens: [Token]) -> List<Name> {
  unclear = Query {
    span: span_of(tokens),
    question: "Is this a route? One reads like “Route: Deli, School”.",
  }

  colon = route_colon(without_remark(line)) else fail unclear
  check_route_words(line, tokens[1..].filter(token => token.span.start < colon))
  groups = split_stops(line, tokens.filter(token => token.span.start > colon))
  if groups.is_empty() { fail unclear }

  var stops = List<Name>()
  for at, group in groups {
    number = stop_number(line, group, groups.size)
    if number is some(given) and given != at + 1 {
      fail Query { span: span_of(group), question: "Is this stop {given}, or stop {at + 1}?" }
    }

    name = Name(line, group[if number is not none and group[0].is_number() { 1 } else { 0 }..])
    if stops.any(earlier => earlier.stems == name.stems) {
      fail Query {
        span: name.span,
        question: "“{name.text}” is on the route twice. Which call gets the goods?",
      }
    }

    stops.push(name)
  }

  stops
}

// The first colon that isn't in a time such as 6:30.
fn route_colon(text: [u8]) -> Int? {
  for at, byte in text {
    is_time = text[..at] is [.., '0'..='9'] and text[at + 1..] is ['0'..='9', '0'..='9', ..]
    if byte == ':' and not is_time { return at }
  }

  none
}

// A word before the colon, such as "reverse", could change what the route means.
fn check_route_words(line: Str, tokens: [Token]) {
  var previous = ""
  for word in split_words(line, tokens) {
    typed = span_of(word).of(line)
    if word[0].word != "van"
        and not is_name(line, word)
        and not are_times(typed)
        and not are_times("{previous} {typed}") {
      fail Query {
        span: span_of(word),
        question: "What does “{typed}” mean for this route? Before its colon may come only names such as 7 or B2, "
          + "times and “van”. Other words can go after a # at the end of the line.",
      }
    }

    previous = typed
  }
}

// Keeps the tokens of "B2", "06:30" or "3-1" together.
fn split_words(line: Str, tokens: [Token]) -> List<List<Token>> {
  var words = List<List<Token>>()
  for at, token in tokens {
    is_first = at == 0
      or token.word == "van"
      or tokens[at - 1].word == "van"
      or line[tokens[at - 1].span.end..token.span.start].chars.any(
        c => c.is_space() or c is ',' | ';' | '|' | '(' | '['
      )
    if is_first { words.push([]) }
    words[words.size - 1].push(token)
  }

  words
}

// A dash may join them, as in "06:30-14:00".
fn are_times(text: Str) -> Bool {
  text.lower_ascii().replace("–", "-").split_text("-").all(time => is_time(time))
}

// Such as "06:30", "6.30", "6am" or "6:30 p.m".
fn is_time(text: Str) -> Bool {
  (clock, half) = unicode.split_prefix_where(text, c => c.is_digit() or c is ':' | '.')
  parts = clock.split_in(ascii_set(":."))
  1 <= parts[0].size <= 2
    and parts[1..].all(part => part.size == 2)
    and (half.trim() is "am" | "pm" | "a.m" | "p.m" or (half == "" and parts.size > 1))
}

// The number of "stop 2 Inn", "2. Inn" or "2 Inn". A bare one that's more than the number of
// `stops` is part of an address.
fn stop_number(line: Str, words: [Token], stops: Int) -> Int? {
  [first, second, ..] = words else return none
  if first.word is "stop" | "drop" { return second.whole_number() }
  number = try first.whole_number()
  is_marked = line.bytes[first.span.end..] is ['.' | ')', ..] | [':', ' ', ..]
  if is_marked or 1 <= number <= stops { number } else { none }
}

fn split_stops(line: Str, tokens: [Token]) -> List<List<Token>> {
  gaps = gaps_after(line, tokens)

  // On a route that has any other separator, the dash in "Tesco - High Street" is part of a name.
  is_dashed =
    not tokens.any(token => is_arrow(line, token)) and not gaps.any(gap => has_separator(gap))
  var groups: List<List<Token>> = [[]]
  for at, token in tokens {
    (before, after) = (if at == 0 { "" } else { gaps[at - 1] }, gaps[at])
    is_slash = token.word == "/" and before.ends_with(" ") and after.starts_with(" ")
    if is_arrow(line, token) or (is_dashed and is_slash) {
      groups.push([])
    } else {
      groups[groups.size - 1].push(token)
    }

    has_dash = [" - ", " – ", " — "].any(dash => after.contains(dash))
    if has_separator(after) or (is_dashed and has_dash) { groups.push([]) }
  }

  groups.filter(group => not group.is_empty())
}

fn is_arrow(line: Str, token: Token) -> Bool {
  token.word == "then" or token.span.of(line) is ">" | "→"
}

pub type TemperatureWord = chilled | frozen | ambient

// `name` has the words and numbers of the pallet's name, and is empty if there is none.
// `particulars` has the deck and temperature words as they were typed, each after a space.
pub data Heading {
  title: Text,
  name: List<Text>,
  deck: Footprint?,
  temperatures: List<TemperatureWord>,
  particulars: Text,
}

// "Plt #1" repeats "Pallet 1".
pub fn Heading.repeats(self, title: Str) -> Bool {
  tokenize(@title)[1..].map(token => token.word) == tokenize(title)[1..].map(token => token.word)
}

pub fn starts_heading(tokens: [Token]) -> Bool { tokens[0].word is "pallet" | "plt" }

// Reads "Pallet A", "Pallet 2 chilled", "Pallet B (euro)" or "Pallet C 1000x600". Whatever isn't
// the name or a temperature has to be the deck, so no word is passed over.
pub fn read_heading(line: Str, tokens: [Token]) -> Heading {
  name_end = 1 + name_size(line, tokens[1..])

  // With no names, "Pallet chilled" and "Pallet frozen" still need different titles.
  first_word = tokens.find_where(token => is_temperature(token) or is_euro(token)) else 0
  title = span_of(tokens[..if name_end > 1 { name_end } else { first_word + 1 }]).of(line)

  rest = trim_temperatures(tokens[name_end..])
  deck = read_deck(rest)
  if deck is none and not rest.is_empty() {
    fail Query {
      span: span_of(tokens),
      question: "Is this a new pallet? If not, start the line with #. A heading reads like "
        + "“Pallet A euro” or “Pallet B 1000x600”, and its name is one letter or a number such as 3, "
        + "2b or PL-42. Other words can go after a #.",
    }
  }

  // With no name to show that it's a new pallet, the remark could be "continued".
  if name_end == 1 and without_remark(line) != line {
    fail Query {
      span: span_of(tokens),
      question: "Is this a new pallet? If not, start the line with #. If it is, give it a name "
        + "before the remark, as in “Pallet B # dairy”.",
    }
  }

  Heading {
    title,
    name: tokens[1..name_end].map(token => token.word),
    deck,
    temperatures: TemperatureWord.all.filter(it => tokens.any(token => token.word == it.name)),
    particulars: respaced(line, tokens[name_end..]),
  }
}

// Leaves out the punctuation, and keeps "1000x600" in one piece.
fn respaced(line: Str, tokens: [Token]) -> Text {
  var text = ""
  for at, token in tokens {
    if at == 0 or tokens[at - 1].span.end < token.span.start { text.add(" ") }
    text.add(token.span.of(line))
  }

  text
}

// How many of the words after "Pallet" make up its name, such as the two of "A-12".
fn name_size(line: Str, words: [Token]) -> Int {
  var size = 0
  for at in 0..min(words.size, 3) {
    if starts_size(words[at..]) { break }
    if is_name(line, words[..=at]) { size = at + 1 }
  }

  size
}

// One letter, or a whole number with up to two letters before it and up to one after it. A dash may
// join them, and the "b" of "2(b)" is part of the name too.
fn is_name(line: Str, tokens: [Token]) -> Bool {
  shape = tokens.map(token => shape_of(line, token)).join(" ")
  joins =
    List.filled_by(tokens.size - 1, at => line[tokens[at].span.end..tokens[at + 1].span.start])
  shape is "A" | "9" | "A 9" | "AA 9" | "9 A" | "A 9 A" | "AA 9 A"
    and joins.all(gap => gap is "" | "-" | "–" | "—" | "(" | "[")
}

// A 9 for a whole number, or else an A for each letter that was typed.
fn shape_of(line: Str, token: Token) -> Text {
  if token.is_number() and token.word.bytes.all(byte => byte.is_digit()) { return "9" }
  "A".repeat(token.span.of(line).char_list().count(unicode.is_letter))
}

// A size is never a name, even one such as "120x80cm" that can't be read as a deck.
fn starts_size(tokens: [Token]) -> Bool {
  if not tokens[0].is_number() { return false }
  between = tokens[1..].find_where(token => token.is_number()) else return false
  tokens[1..=between].map(token => token.word).join("") is "x" | "mmx" | "cmx" | "mx"
}

fn is_temperature(token: Token) -> Bool { TemperatureWord.from_name(token.word) is not none }

fn trim_temperatures(tokens: [Token]) -> [Token] {
  start = tokens.find_where(token => not is_temperature(token)) else return []
  end = tokens.find_last_where(token => not is_temperature(token)) else start
  tokens[start..=end]
}

const euro_deck = Footprint { length: 1200, width: 800 }

fn is_euro(token: Token) -> Bool { token.word is "euro" | "eur" | "epal" }

// It's none unless all of these tokens make one deck.
fn read_deck(tokens: [Token]) -> Footprint? {
  if tokens is [only] and is_euro(only) { return euro_deck }
  [length, times, width] = tokens.filter(token => token.word != "mm") else return none
  if times.word != "x" or tokens[0] != length { return none }
  Footprint {
    length: try Length.of(try length.whole_number()),
    width: try Length.of(try width.whole_number()),
  }
}
