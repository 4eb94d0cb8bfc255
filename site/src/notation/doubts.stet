// A line that isn't a layer fails in a different way at each cut, but gets only one query. This
// decides which reading she most likely meant, by how much of the line each made out.
import ../rules/stack { Carton }
import ./catalog { Catalog }
import ./cuts { Cut }
import ./goods { Slip }
import ./tokens { Query, Token, query_about }

// A way of reading a line that doesn't work.
pub type Doubt =
  // These take the whole line for goods.
  | not_a_layer
  | slip_and_no_stop(Slip)
  | no_stop(Carton)
  // These cut it in two, and one half or both can't be read.
  | both_unclear(Cut, Slip)
  | goods_unclear(Cut, Slip)
  | place_unclear(Cut, Query)
  // The goods can be read only with the stop's number for a count, as in "Stop 2: flour".
  | stop_number_taken(Query)
  // Both halves can be read, but the goods have a word that may be the stop's.
  | word_borrowed(Query)

// The points that a reading gets for what it made out.
const for_a_count = 1
const for_a_listed_carton = 2
const for_a_signpost = 2

// This is more than unclear goods can get.
const for_a_clear_half = 3

// This is more than a cut can get, unless its goods run to over ninety words.
const for_the_whole_line = 98

// A tie goes to the earliest, so the whole line's doubt comes first, and then the cuts' in order.
pub fn likeliest(doubts: [Doubt]) -> read Doubt {
  doubts.min_by(doubt => -doubt.points()) else panic("a line has a doubt")
}

fn Doubt.points(self) -> Int {
  match self {
    // This beats a cut that made out no more than a number, as in "ring Dave 8".
    :not_a_layer => for_a_count

    :both_unclear(cut, slip) => signpost_points(cut) + slip_points(slip)

    // These get the most that a cut with no clear half can. "8 tinned" is asked about its carton,
    // and "Stop 2: flour" loses to the cut that reads "Stop 2".
    :slip_and_no_stop(_) | :stop_number_taken(_) => for_a_signpost + for_a_listed_carton

    // Goods that name a carton get a point for each word, so the cut that takes in most of the name
    // wins, and "8 tinned tomatoes Shcool" is asked about its stop.
    :place_unclear(cut, _) => for_a_clear_half + signpost_points(cut) + cut.goods.size
    :goods_unclear(cut, slip) => {
      words = if slip is :doubtful_carton(_) { cut.goods.size } else { 0 }
      for_a_clear_half + signpost_points(cut) + slip_points(slip) + words
    }

    // Whole goods beat any cut through the carton's name, and a whole layer beats them.
    :no_stop(_) => for_the_whole_line
    :word_borrowed(_) => for_the_whole_line + 1
  }
}

fn signpost_points(cut: Cut) -> Int {
  if cut.is_signposted() { for_a_signpost } else { 0 }
}

table slip_points(slip: Slip) -> Int {
  :no_count(_)                              => 0
  :unlisted(_) or :two_kinds(_)             => for_a_count
  :doubtful_carton(_) or :doubtful_count(_) => for_a_listed_carton
}

// `tokens` are those of the whole line.
pub fn Doubt.query(self, tokens: [Token], cartons: Catalog) -> Query {
  match self {
    :not_a_layer => query_about(
      tokens,
      "Is this a layer? One reads like “8 flour for Deli”, and a remark starts with #.",
    )
    :no_stop(_) => query_about(tokens, "Which stop is this for?")
    :slip_and_no_stop(slip) | :both_unclear(_, slip) | :goods_unclear(_, slip) =>
      slip.query(cartons)
    :place_unclear(_, query) | :stop_number_taken(query) | :word_borrowed(query) => query
  }
}

// Whether the line would be a layer, if it had a stop or the rest of its carton's name.
pub fn Doubt.is_nearly_a_layer(self) -> Bool {
  self is :no_stop(_) | :goods_unclear(_, :doubtful_carton(_))
}

// Whether it's nearly a layer, but of some other carton than this one.
pub fn Doubt.suggests_other_than(self, carton: Carton, cartons: Catalog) -> Bool {
  match self {
    :no_stop(other) => other.name != carton.name
    :goods_unclear(_, :doubtful_carton(typed)) =>
      cartons.meanings(typed).all(it => it.name.text != carton.name)
    else => false
  }
}
