// Reads the carton list. Each line has a name and five figures: the length, width and height, the
// weight and the stacking limit, as in "flour 400x300x180 12kg holds 90kg".
import ../rules/stack { Carton }
import ./catalog { Catalog, Entry, could_be_named }
import ./figures { Figure, figures_in, is_padding, millimetres_in }
import ./names { Name }
import ./tokens {
  Query, Token, columns, gaps_after, hidden_break, span_of, tokenize, without_remark,
}
import ./weights { weight_and_limit }

pub fn read_cartons(text: Str) -> Catalog {
  lines = text.lines()
  var entries = List<Entry>()
  for at, line in lines {
    tokens = tokenize(if is_csv(line) { line.replace(",", " ") } else { line })
    if not tokens.is_empty() { entries.push(read_entry(at, line, tokens)) }
  }

  var uses = Map<List<Text>, Int>()
  for entry in entries { uses.get_or_insert(entry.name.stems, 0) += 1 }
  queried = entries.filter(entry => entry.reading is :query(_)).map(entry => entry.name)
  for edit entry in entries {
    if entry.reading is :query(_) { continue }
    if uses.get(entry.name.stems) != 1 or queried.any(line => could_be_named(line, entry.name)) {
      question = "“{entry.name.text}” is listed more than once. Which is right?"
      entry.reading = :query(Query { span: entry.name.span, question })
    }
  }

  query_below_headers(edit entries, lines)
  Catalog(entries)
}

// A header may give its columns another order or other units, and it isn't read.
fn query_below_headers(edit entries: List<Entry>, lines: [Str]) {
  var header: Size? = none
  for edit entry in entries {
    if is_header(lines[entry.line]) {
      header = entry.line
      question =
        "Is this a header? Every carton below it is queried until you delete it or start it "
          + "with #. First put the columns in this order: name, length, width and height in mm, then "
          + "weight and stacking limit in kg."
      entry.reading = :query(Query { span: entry.name.span, question })
    } else if header is some(at) and entry.reading is :carton(_) {
      question = "Are these columns in the right order and units? See the header on line {at + 1}."
      entry.reading = :query(Query { span: entry.name.span, question })
    }
  }
}

fn is_header(line: Str) -> Bool {
  // The # in a column's title, such as "Item #", mustn't hide the other columns in a remark.
  titles = columns(line).map(title => title.trim().trim_prefix("#").trim_suffix("#")).join(",")
  [without_remark(line), without_remark(titles)].any(
    words => columns(words).size >= 3 and not words.bytes.any(byte => byte.is_digit())
  )
}

// In "flour,400,300,180,12,90" no comma is a decimal mark.
fn is_csv(line: Str) -> Bool {
  line.count(",") == 5 and not line.contains(", ") and not line.has('\t')
}

fn read_entry(at: Size, line: Str, tokens: [Token]) -> Entry {
  figures = figures_in(tokens)
  {
    if hidden_break(line) is some(query) { fail query }
    [.., length, width, height, first, second] = figures[..] else fail incomplete(tokens)
    named = tokens[..length.position]
    is_crossed = length.after.has("x")
    if named.is_empty() or is_crossed != width.after.has("x") { fail incomplete(tokens) }
    if not is_crossed and has_unclear_columns(line, tokens, length.position) {
      fail incomplete(tokens)
    }

    if has_own_figures(named) {
      fail Query {
        span: span_of(tokens),
        question: "Is this two cartons? Give each a line of its own.",
      }
    }

    name = Name(line, named)
    (weight, limit) = weight_and_limit(line, tokens, height.after, first, second)
    Entry {
      line: at,
      name,
      reading: :carton(read_carton(name.text, [length, width, height], weight, limit)),
    }
  } catch query {
    name_end = max(1, figures.first_where(it => it.position > 0)?.position else tokens.size)
    name = Name { ..Name(line, tokens[..name_end]), stems: Name(line, tokens).stems }
    Entry { line: at, name, reading: :query(query) }
  }
}

// With no times signs to go by, a sixth figure could be a column that we don't know. And if a cell
// is empty, the first of the sizes, at `start`, could be a number in the name's own cell.
fn has_unclear_columns(line: Str, tokens: [Token], start: Size) -> Bool {
  gaps = gaps_after(line, tokens)
  has_sixth = figures_in(tokens[..start]).last() is some(sixth)
    and sixth.after.all(word => millimetres_in(word) is not none)
  has_sixth or (gaps[start].has('\t') and not gaps[start - 1].has('\t'))
}

// A name may have numbers, as "lager 4x6x330ml 5%" does, but not a carton's sizes and weight.
fn has_own_figures(name: [Token]) -> Bool {
  figures = figures_in(name)
  for weight in 3..figures.size {
    sizes = figures[weight - 3..weight]
    are_sizes = sizes.all(size => size.after.all(word => may_follow_size(word)))
      and sizes[0].after.has("x") == sizes[1].after.has("x")
    if are_sizes { return true }
  }

  false
}

fn may_follow_size(word: Str) -> Bool {
  word == "x" or millimetres_in(word) is not none or is_padding(word)
}

fn incomplete(tokens: [Token]) -> Query {
  Query {
    span: span_of(tokens),
    question: "A carton needs a name, three sizes, a weight and a stacking limit, as in “flour 400x300x180 12kg holds 90kg”.",
  }
}

fn read_carton(name: Str, sizes: [Figure; 3], weight: Figure, limit: Figure) -> Carton {
  for at, size in sizes {
    size.allow(
      word => millimetres_in(word) is not none
        or if at < 2 { word == "x" } else { is_padding(word) }
    )
  }

  // A unit after the last size goes for all three.
  unit = sizes[2].after.filter_map(word => millimetres_in(word)).first()
  (length, width, height) = (sizes[0].length(unit), sizes[1].length(unit), sizes[2].length(unit))
  if unit is none and max(length, width) <= 120 {
    fail sizes[0].query(
      "That's tiny for a carton. Are these centimetres? Write cm or mm after the sizes."
    )
  }

  if unit is none and sizes.any(size => size.after.any(word => word is "cm" | "m")) {
    fail sizes[2].query("What unit is this in? Write cm or mm after the sizes.")
  }

  Carton { name, length, width, height, weight: weight.grams(limit), bears: limit.grams(weight) }
}
