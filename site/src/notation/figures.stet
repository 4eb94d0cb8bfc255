// The numbers on a carton's line, with their units and the other words that may go with them.
import ../rules/units { Grams, Length }
import ./tokens { Query, Token }

// A number, and the words between it and the next one.
pub data Figure { token: Token, position: Size, after: List<Text> }

pub fn figures_in(tokens: [Token]) -> List<Figure> {
  var figures = List<Figure>()
  for position, token in tokens {
    if token.is_number() {
      figures.push(Figure { token, position, after: [] })
    } else if not figures.is_empty() {
      figures[figures.size - 1].after.push(token.word)
    }
  }

  figures
}

pub fn Figure.query(self, question: Str) -> Query { Query { span: @token.span, question } }

pub table millimetres_in(unit: Str) -> Int? {
  "mm" => 1
  "cm" => 10
  "m"  => 1000
  else => none
}

table grams_in(unit: Str) -> Int? {
  "g"                      => 1
  "kg" or "kgs" or "kilos" => 1000
  else                     => none
}

pub fn announces_limit(word: Str) -> Bool {
  word is "holds" | "bears" | "takes" | "max" | "limit" | "stack" | "stacking" | "up" | "top"
}

pub fn announces_weight(word: Str) -> Bool { word is "weighs" | "weight" }

pub fn is_padding(word: Str) -> Bool {
  announces_limit(word) or announces_weight(word) or word is "each" | "and" | "to" | "on"
}

pub fn Figure.allow(self, is_known: fn(Str) -> Bool) {
  if @after.first_where(word => not is_known(word)) is some(word) {
    fail @query("What is “{word}” here? Sizes are in mm, cm or m, and weights in kg or g.")
  }
}

pub fn Figure.length(self, shared_unit: Int?) -> Length {
  unit = @after.filter_map(word => millimetres_in(word)).first() else shared_unit else 1
  Length.of(@scaled(unit)) else fail @query("A size has to be from 1 mm to 10 m.")
}

fn Figure.weight_unit(self) -> Int? { @after.filter_map(word => grams_in(word)).first() }

// A bare figure is in kilograms, but that can't be taken for granted if the `other` is in grams.
pub fn Figure.grams(self, other: Figure) -> Grams {
  @allow(word => grams_in(word) is not none or is_padding(word))
  if @weight_unit() is none and other.weight_unit() == 1 {
    fail @query("What unit is this in? Write kg or g after it.")
  }

  Grams.of(@scaled(@weight_unit() else 1000)) else fail @query("That's more than ten tonnes.")
}

fn Figure.scaled(self, unit: Int) -> Int {
  thousandths =
    @token.thousandths() else fail @query("What number is this? Write it like 1200 or 1.2.")
  if thousandths * unit % 1000 != 0 { fail @query("Give this to the nearest millimetre or gram.") }
  thousandths * unit / 1000
}
