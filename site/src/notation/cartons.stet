// Reads the carton list. Each line has a name and five figures: the length, width and height, the
// weight and the stacking limit, as in "flour 400x300x180 12kg holds 90kg".
import unicode
import ../rules/stack { Carton }
import ../rules/units { Grams, Length }
import ./catalog { Catalog, Entry, could_be_named }
import ./names { Name }
import ./tokens {
  Query, Token, columns, gaps_after, has_separator, hidden_break, span_of, tokenize, without_remark,
}

pub fn read_cartons(text: Str) -> Catalog {
  lines = text.lines()
  var entries = List<Entry>()
  for at, line in lines {
    tokens = tokenize(if is_csv(line) { line.replace(",", " ") } else { line })
    if not tokens.is_empty() { entries.push(read_entry(at, line, tokens)) }
  }

  var uses = Map<List<Text>, Int>()
  for entry in entries { uses.get_or_insert(entry.name.stems, 0) += 1 }
  queried = entries.filter(entry => entry.reading is :query(_)).map(entry => entry.name)
  for edit entry in entries {
    if entry.reading is :query(_) { continue }
    if uses.get(entry.name.stems) != 1 or queried.any(line => could_be_named(line, entry.name)) {
      question = "“{entry.name.text}” is listed more than once. Which is right?"
      entry.reading = :query(Query { span: entry.name.span, question })
    }
  }

  query_below_headers(edit entries, lines)
  Catalog(entries)
}

// A header may give its columns another order or other units, and it isn't read.
fn query_below_headers(edit entries: List<Entry>, lines: [Str]) {
  var header: Size? = none
  for edit entry in entries {
    if is_header(lines[entry.line]) {
      header = entry.line
      question =
        "Is this a header? Every carton below it is queried until you delete it or start it "
          + "with #. First put the columns in this order: name, length, width and height in mm, then "
          + "weight and stacking limit in kg."
      entry.reading = :query(Query { span: entry.name.span, question })
    } else if header is some(at) and entry.reading is :carton(_) {
      question = "Are these columns in the right order and units? See the header on line {at + 1}."
      entry.reading = :query(Query { span: entry.name.span, question })
    }
  }
}

fn is_header(line: Str) -> Bool {
  // The # in a column's title, such as "Item #", mustn't hide the other columns in a remark.
  titles = columns(line).map(title => title.trim().trim_prefix("#").trim_suffix("#")).join(",")
  [without_remark(line), without_remark(titles)].any(
    words => columns(words).size >= 3 and not words.bytes.any(byte => byte.is_digit())
  )
}

// In "flour,400,300,180,12,90" no comma is a decimal mark.
fn is_csv(line: Str) -> Bool {
  line.count(",") == 5 and not line.contains(", ") and not line.has('\t')
}

fn read_entry(at: Size, line: Str, tokens: [Token]) -> Entry {
  figures = figures_in(tokens)
  {
    if hidden_break(line) is some(query) { fail query }
    [.., length, width, height, first, second] = figures[..] else fail incomplete(tokens)
    named = tokens[..length.position]
    is_crossed = length.after.has("x")
    if named.is_empty() or is_crossed != width.after.has("x") { fail incomplete(tokens) }
    if not is_crossed and has_unclear_columns(line, tokens, length.position) {
      fail incomplete(tokens)
    }

    if has_own_figures(named) {
      fail Query {
        span: span_of(tokens),
        question: "Is this two cartons? Give each a line of its own.",
      }
    }

    name = Name(line, named)
    (weight, limit) = weight_and_limit(line, tokens, height.after, first, second)
    Entry {
      line: at,
      name,
      reading: :carton(read_carton(name.text, [length, width, height], weight, limit)),
    }
  } catch query {
    name_end = max(1, figures.first_where(it => it.position > 0)?.position else tokens.size)
    name = Name { ..Name(line, tokens[..name_end]), stems: Name(line, tokens).stems }
    Entry { line: at, name, reading: :query(query) }
  }
}

// With no times signs to go by, a sixth figure could be a column that we don't know. And if a cell
// is empty, the first of the sizes, at `start`, could be a number in the name's own cell.
fn has_unclear_columns(line: Str, tokens: [Token], start: Size) -> Bool {
  gaps = gaps_after(line, tokens)
  has_sixth = figures_in(tokens[..start]).last() is some(sixth)
    and sixth.after.all(word => millimetres_in(word) is not none)
  has_sixth or (gaps[start].has('\t') and not gaps[start - 1].has('\t'))
}

// A name may have numbers, as "lager 4x6x330ml 5%" does, but not a carton's sizes and weight.
fn has_own_figures(name: [Token]) -> Bool {
  figures = figures_in(name)
  for weight in 3..figures.size {
    sizes = figures[weight - 3..weight]
    are_sizes = sizes.all(size => size.after.all(word => may_follow_size(word)))
      and sizes[0].after.has("x") == sizes[1].after.has("x")
    if are_sizes { return true }
  }

  false
}

fn may_follow_size(word: Str) -> Bool {
  word == "x" or millimetres_in(word) is not none or is_padding(word)
}

fn incomplete(tokens: [Token]) -> Query {
  Query {
    span: span_of(tokens),
    question: "A carton needs a name, three sizes, a weight and a stacking limit, as in “flour 400x300x180 12kg holds 90kg”.",
  }
}

// A number, and the words between it and the next one.
data Figure { token: Token, position: Size, after: List<Text> }

fn figures_in(tokens: [Token]) -> List<Figure> {
  var figures = List<Figure>()
  for position, token in tokens {
    if token.is_number() {
      figures.push(Figure { token, position, after: [] })
    } else if not figures.is_empty() {
      figures[figures.size - 1].after.push(token.word)
    }
  }

  figures
}

fn Figure.query(self, question: Str) -> Query { Query { span: @token.span, question } }

table millimetres_in(unit: Str) -> Int? {
  "mm" => 1
  "cm" => 10
  "m"  => 1000
  else => none
}

table grams_in(unit: Str) -> Int? {
  "g"                      => 1
  "kg" or "kgs" or "kilos" => 1000
  else                     => none
}

fn announces_limit(word: Str) -> Bool {
  word is "holds" | "bears" | "takes" | "max" | "limit" | "stack" | "stacking" | "up" | "top"
}

fn announces_weight(word: Str) -> Bool { word is "weighs" | "weight" }

fn is_padding(word: Str) -> Bool {
  announces_limit(word) or announces_weight(word) or word is "each" | "and" | "to" | "on"
}

// The weight comes first, unless the words that `lead` up to that figure announce the limit. If any
// other word says otherwise, the line is queried.
fn weight_and_limit(
  line: Str,
  tokens: [Token],
  lead: [Text],
  first: Figure,
  second: Figure,
) -> (Figure, Figure) {
  gaps = gaps_after(line, tokens[first.position..])

  // Of the words between the two, those before a comma or an "and" are about the first.
  separator = gaps[..=first.after.size].find_where(gap => has_separator(gap))
  divide = separator
    else first.after.find_last_where(word => word is "and" | "top").map(at => at + 1)
    else 0
  (about_first, about_second) = (lead + first.after[..divide], first.after[divide..] + second.after)

  is_limit_first = lead.any(word => announces_limit(word))
  (about_weight, about_limit) = if is_limit_first {
    (about_second, about_first)
  } else {
    (about_first, about_second)
  }

  is_range = first.after == ["to"]
    or (first.after.is_empty() and gaps[0] is "-" | "–" and not second.after.is_empty())
  is_unsettled = not is_limit_first
    and separator is none
    and has_stranded_limit_word(line, tokens[first.position..second.position], second)
  if is_range
      or is_unsettled
      or about_weight.any(word => announces_limit(word))
      or speaks_of_own_weight(about_limit) {
    fail first.query(
      "Which is the weight, and which is the limit? Write them like “12kg holds 90kg”."
    )
  }

  (weight, limit) = if is_limit_first { (second, first) } else { (first, second) }

  // "Stack 5" may mean five high.
  if about_limit.any(word => word is "stack" | "stacking")
      and limit.after.all(word => is_padding(word)) {
    fail limit.query("What unit is this in? Give the kg that one carton holds on top.")
  }

  (weight, limit)
}

// Whether punctuation other than a colon comes between a word such as "max" and the `next` figure.
// In "5kg max - 12kg" that word is about the figure before it, but in "12kg max. 5kg" it isn't.
fn has_stranded_limit_word(line: Str, tokens: [Token], next: Figure) -> Bool {
  word = tokens.first_where(token => announces_limit(token.word)) else return false
  line[word.span.start..next.token.span.start].chars.any(
    c => not (unicode.is_letter(c) or c.is_space() or c == ':')
  )
}

fn speaks_of_own_weight(words: [Text]) -> Bool {
  phrase = words.join(" ")
  is_load = ["stack weight", "stacking weight", "weight limit", "weight on top"].any(
    it => phrase.contains(it)
  )
  words.any(word => announces_weight(word)) and not is_load
}

fn read_carton(name: Str, sizes: [Figure; 3], weight: Figure, limit: Figure) -> Carton {
  for at, size in sizes {
    size.allow(
      word => millimetres_in(word) is not none
        or if at < 2 { word == "x" } else { is_padding(word) }
    )
  }

  // A unit after the last size goes for all three.
  unit = sizes[2].after.filter_map(word => millimetres_in(word)).first()
  (length, width, height) = (sizes[0].length(unit), sizes[1].length(unit), sizes[2].length(unit))
  if unit is none and max(length, width) <= 120 {
    fail sizes[0].query(
      "That's tiny for a carton. Are these centimetres? Write cm or mm after the sizes."
    )
  }

  if unit is none and sizes.any(size => size.after.any(word => word is "cm" | "m")) {
    fail sizes[2].query("What unit is this in? Write cm or mm after the sizes.")
  }

  Carton { name, length, width, height, weight: weight.grams(limit), bears: limit.grams(weight) }
}

fn Figure.allow(self, is_known: fn(Str) -> Bool) {
  if @after.first_where(word => not is_known(word)) is some(word) {
    fail @query("What is “{word}” here? Sizes are in mm, cm or m, and weights in kg or g.")
  }
}

fn Figure.length(self, shared_unit: Int?) -> Length {
  unit = @after.filter_map(word => millimetres_in(word)).first() else shared_unit else 1
  Length.of(@scaled(unit)) else fail @query("A size has to be from 1 mm to 10 m.")
}

fn Figure.weight_unit(self) -> Int? { @after.filter_map(word => grams_in(word)).first() }

// A bare figure is in kilograms, but that can't be taken for granted if the `other` is in grams.
fn Figure.grams(self, other: Figure) -> Grams {
  @allow(word => grams_in(word) is not none or is_padding(word))
  if @weight_unit() is none and other.weight_unit() == 1 {
    fail @query("What unit is this in? Write kg or g after it.")
  }

  Grams.of(@scaled(@weight_unit() else 1000)) else fail @query("That's more than ten tonnes.")
}

fn Figure.scaled(self, unit: Int) -> Int {
  thousandths =
    @token.thousandths() else fail @query("What number is this? Write it like 1200 or 1.2.")
  if thousandths * unit % 1000 != 0 { fail @query("Give this to the nearest millimetre or gram.") }
  thousandths * unit / 1000
}
