// The carton list, with an index of its names. A sheet is read again at every key, so looking up a
// line mustn't go through a wholesaler's thousands of cartons.
import ../rules/stack { Carton }
import ./names { Name, is_near }
import ./tokens { Query }

// If a line can't be read, it's unknown where its name ends, so the name has all its words. A
// layer of that carton is then queried, and isn't matched to a similar one. Lines count from 0.
pub data Entry { line: Size, name: Name, reading: Reading }
pub type Reading = carton(Carton) | query(Query)

// Whether that's this carton's whole name, or could be if its line were mended.
pub fn Entry.answers_to(self, typed: Name) -> Bool {
  @name.stems == typed.stems or (@reading is :query(_) and could_be_named(@name, typed))
}

// A queried line's name could end before any of its numbers.
pub fn could_be_named(line: Name, name: Name) -> Bool {
  next = line.stems.get(name.stems.size) else return false
  line.stems.starts_with(name.stems) and next.bytes.any(byte => byte.is_digit())
}

// `by_name` and `by_word` give positions in `entries`, in the list's order. `words_by_end` has the
// words that start or end with each letter.
pub type Catalog {
  pub readonly entries: List<Entry>,
  by_name: Map<List<Text>, List<Size>>,
  by_word: Map<Text, List<Size>>,
  words_by_end: Map<Char, List<Text>>,
  first_words: Set<Text>,
}

pub fn Catalog.new(take entries: List<Entry>) -> Catalog {
  var by_name = Map<List<Text>, List<Size>>(), by_word = Map<Text, List<Size>>()
  for at, entry in entries {
    by_name.get_or_insert(entry.name.stems, []).push(at)
    for word in entry.name.stems {
      edit holders = by_word.get_or_insert(word, [])
      if holders.last() != at { holders.push(at) }
    }
  }

  var words_by_end = Map<Char, List<Text>>()
  for word, _ in by_word {
    for letter in ends_of(word) { words_by_end.get_or_insert(letter, []).push(word) }
  }

  first_words = Set.of(entries.map(entry => entry.name.stems[0]))
  Catalog { entries, by_name, by_word, words_by_end, first_words }
}

// The entry that has just this name, unless another has it too.
pub fn Catalog.named(self, typed: Name) -> read Entry? {
  [at] = (try @by_name.get(typed.stems))[..] else return none
  @entries[at]
}

// Whether any entry passes a `test` that only those with all of the typed words could pass.
fn Catalog.any_with(self, typed: Name, test: fn(Entry) -> Bool) -> Bool {
  @candidates(typed).any(at => test(@entries[at]))
}

// The entries that have the rarest of the typed words.
fn Catalog.candidates(self, typed: Name) -> [Size] { @holders(@rarest_word(typed)) }

fn Catalog.rarest_word(self, typed: Name) -> Text {
  typed.stems.min_by(word => @holders(word).size) else panic("a name has a word")
}

fn Catalog.holders(self, word: Str) -> [Size] {
  from self

  if @by_word.get(word) is some(found) { found } else { [] }
}

pub fn Catalog.lists(self, typed: Name) -> Bool {
  @any_with(typed, entry => entry.answers_to(typed))
}

pub fn Catalog.has_name_starting(self, typed: Name) -> Bool {
  @first_words.has(typed.stems[0])
    and @any_with(typed, entry => entry.name.stems.starts_with(typed.stems))
}

pub fn Catalog.has_name_including(self, typed: Name) -> Bool {
  @any_with(typed, entry => entry.name.includes(typed.stems))
}

pub fn Catalog.has_meaning(self, typed: Name) -> Bool {
  @by_name.has(typed.stems) or @any_with(typed, entry => typed.is_short_for(entry.name))
}

// The entries that this could stand for.
pub fn Catalog.meanings(self, typed: Name) -> List<Entry> {
  entries = @candidates(typed).map(at => @entries[at])
  typed.meanings(entries.map(entry => entry.name)).map(at => entries[at])
}

// The first name that this would stand for, but for a slip in some of its words.
pub fn Catalog.near_miss(self, typed: Name) -> Text? {
  found = @words_near(@rarest_word(typed))
    .filter_map(word => @holders(word).first_where(at => typed.is_slip_for(@entries[at].name)))
  @entries[try found.min()].name.text
}

// One slip can't change both ends of a word that has three letters.
fn Catalog.words_near(self, typed: Str) -> List<Text> {
  words = if typed.char_count() < 3 {
    @by_word.keys()
  } else {
    ends_of(typed).flat_map(letter => @words_by_end.get(letter) else [])
  }

  words.filter(word => is_near(typed, word))
}

fn ends_of(word: Str) -> List<Char> {
  letters = word.char_list()
  [letters.first(), letters.last()].filter_map(letter => letter)
}

// No slip is allowed for in a short word, or "Jan" would resemble "jam".
pub fn Catalog.has_name_like(self, typed: Name) -> Bool {
  @has_meaning(typed) or (typed.text.size >= 5 and @near_miss(typed) is not none)
}
