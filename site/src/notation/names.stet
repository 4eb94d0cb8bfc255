// Matches what was typed to the name of a carton or a stop. Case and plurals don't matter. Some of
// a stop's words will do if they fit no other, but some of a carton's only suggest it. A
// misspelling is never taken for a name.
import ./tokens { Span, Token, span_of }

pub data Name { text: Text, span: Span, stems: List<Text> }

pub fn Name.new(line: Str, tokens: [Token]) -> Name {
  span = span_of(tokens)
  Name { text: span.of(line), span, stems: tokens.map(token => stem(token.word)) }
}

pub spec fn Name.is_whole_in(self, tokens: [Token]) -> Bool {
  any start in 0..=tokens.size { @is_at(start, tokens) }
}

pub spec fn Name.is_at(self, start: Int, tokens: [Token]) -> Bool {
  0 <= start <= tokens.size - @stems.size
    and every at, word in @stems { stem(tokens[start + at].word) == word }
}

table odd_singular(plural: Str) -> Text? {
  "loaves"   => "loaf"
  "leaves"   => "leaf"
  "halves"   => "half"
  "chillies" => "chilli"
  else       => none
}

// What a singular and its plural share. It needn't be a word: "cookie" and "cookies" give "cooky".
fn stem(word: Str) -> Text {
  if odd_singular(word) is some(singular) { return singular }
  if word.size <= 3 or word.ends_with("ss") { return word }
  bare = word.trim_suffix("s")
  if bare.size <= 3 { return bare }
  if bare.strip_suffix("ie") is some(start) { return "{start}y" }
  if ["oe", "che", "she", "sse", "xe"].any(ending => bare.ends_with(ending)) {
    return bare.trim_suffix("e")
  }

  bare
}

// The positions of the names that this could stand for.
pub fn Name.meanings(self, names: [Name]) -> List<Int> {
  var exact = List<Int>(), partial = List<Int>()
  for at, name in names {
    if name.stems == @stems { exact.push(at) }
    if @is_short_for(name) { partial.push(at) }
  }

  if exact.is_empty() { partial } else { exact }
}

pub fn Name.is_short_for(self, name: Name) -> Bool {
  @stems.all(it => name.stems.has(it)) and @stems.any(is_telling_word)
}

// Whether each has a word that the other lacks, so that neither is just short for the other.
pub fn Name.differs_from(self, other: Name) -> Bool {
  @stems.any(it => not other.stems.has(it)) and other.stems.any(it => not @stems.has(it))
}

// Whether it has these words side by side, in this order.
pub fn Name.includes(self, stems: [Text]) -> Bool {
  for start in 0..@stems.size {
    if @stems[start..].starts_with(stems) { return true }
  }

  false
}

// Whether a word beside this name could be more of the `full` one. The 4 of "Unit 4: flour" and the
// "Olive" of "8 Olive Tree" could, though "Unit" and "Tree" would do without them.
pub fn Name.runs_into(self, neighbor: Token, full: Name) -> Bool {
  word = stem(neighbor.word)
  if neighbor.is_number() { return full.stems.has(word) and not @stems.has(word) }
  full.includes(if neighbor.span.start < @span.start { [word] + @stems } else { @stems + [word] })
}

// A number, a unit or "the" isn't enough to tell a name by.
fn is_telling_word(word: Str) -> Bool {
  word.size >= 3 and not word[0].is_digit() and word is not "the" | "and" | "for"
}

// A name that this would stand for, but for a slip in some of its words.
pub fn Name.near_miss(self, names: [Name]) -> Text? {
  names.first_where(name => @is_slip_for(name))?.text
}

// Says that this isn't in a list, and what it may be a slip for.
pub fn Name.not_found(self, place: Str, near_miss: Text?) -> Text {
  hint = near_miss.map(name => " Do you mean “{name}”?") else ""
  "“{@text}” isn't {place}.{hint}"
}

pub fn Name.is_slip_for(self, name: Name) -> Bool {
  @stems.all(typed => name.stems.any(it => is_near(typed, it)))
}

// Whether at most one letter was added, dropped or changed, or two were transposed.
pub fn is_near(typed: Str, meant: Str) -> Bool {
  if typed.size < 3 { return typed == meant }
  start = typed.common_prefix(meant).size
  end = typed[start..].common_suffix(meant[start..]).size
  (a, b) = (typed[start..typed.size - end].char_list(), meant[start..meant.size - end].char_list())
  (a.size <= 1 and b.size <= 1) or (a.size == 2 and a == b.reversed())
}
