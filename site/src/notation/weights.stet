// Decides which of a carton's last two figures is its weight, and which is its stacking limit.
import unicode
import ./figures { Figure, announces_limit, announces_weight, is_padding }
import ./tokens { Token, gaps_after, has_separator }

// The weight comes first, unless the words that `lead` up to the first figure announce the limit.
// The line is queried if its words say otherwise, or leave that in doubt.
pub fn weight_and_limit(
  line: Str,
  tokens: [Token],
  lead: [Text],
  first: Figure,
  second: Figure,
) -> (Figure, Figure) {
  pair = Pair { line, tokens, lead, first, second, gaps: gaps_between(line, tokens, first) }
  (earlier, later) = pair.phrases()
  (weight, limit) = if pair.is_limit_first() { (later, earlier) } else { (earlier, later) }

  says_otherwise = weight.speaks_of_limit() or limit.speaks_of_own_weight()
  if says_otherwise or pair.is_range() or pair.has_stranded_limit_word() {
    fail first.query(
      "Which is the weight, and which is the limit? Write them like “12kg holds 90kg”."
    )
  }

  if limit.may_count_cartons() {
    fail limit.figure.query("What unit is this in? Give the kg that one carton holds on top.")
  }

  (weight.figure, limit.figure)
}

// The two figures as they stand in their line.
data Pair {
  line: Str,
  tokens: [Token],
  lead: [Text],
  first: read Figure,
  second: read Figure,
  gaps: List<Text>,
}

// The spaces and punctuation after the `first` figure, and after each word from there to the next.
fn gaps_between(line: Str, tokens: [Token], first: Figure) -> List<Text> {
  var gaps = gaps_after(line, tokens[first.position..])
  gaps.truncate(first.after.size + 1)
  gaps
}

fn Pair.is_limit_first(self) -> Bool { @lead.any(announces_limit) }

// Of the words between the figures, those before a separator are about the first. With no
// separator, those up to an "and" or a "top" are. The rest are about the second.
fn Pair.phrases(self) -> (Phrase, Phrase) {
  between = @first.after
  end = @gaps.find_where(has_separator)
    else between.find_last_where(word => word is "and" | "top").map(at => at + 1)
    else 0
  (
    Phrase { figure: @first, words: @lead + between[..end] },
    Phrase { figure: @second, words: between[end..] + @second.after },
  )
}

// "10 to 12kg" and "10-12kg" give one quantity, and not two.
fn Pair.is_range(self) -> Bool {
  is_dashed = @first.after.is_empty() and @gaps[0] is "-" | "–" and not @second.after.is_empty()
  is_dashed or @first.after == ["to"]
}

// Whether punctuation other than a colon comes between a word such as "max" and the second figure.
// In "5kg max - 12kg" that word is about the figure before it, but in "12kg max. 5kg" it isn't. A
// separator settles which it's about, and so does a limit that's announced first.
fn Pair.has_stranded_limit_word(self) -> Bool {
  if @is_limit_first() or @gaps.any(has_separator) { return false }
  between = @tokens[@first.position..@second.position]
  word = between.first_where(token => announces_limit(token.word)) else return false
  @line[word.span.start..@second.token.span.start].chars.any(
    c => not (unicode.is_letter(c) or c.is_space() or c == ':')
  )
}

// A figure, and the words on either side that are about it.
data Phrase { figure: read Figure, words: List<Text> }

fn Phrase.speaks_of_limit(self) -> Bool { @words.any(announces_limit) }

// A "weight limit" is the weight of what stands on the carton.
fn Phrase.speaks_of_own_weight(self) -> Bool {
  text = @words.join(" ")
  loads = ["stack weight", "stacking weight", "weight limit", "weight on top"]
  @words.any(announces_weight) and not loads.any(load => text.contains(load))
}

// With no unit, "stack 5" may mean five high.
fn Phrase.may_count_cartons(self) -> Bool {
  @words.any(word => word is "stack" | "stacking") and @figure.after.all(is_padding)
}
