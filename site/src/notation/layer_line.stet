// Reads a layer: how many cartons, which kind and for which stop, as in "8 flour for Hill School".
// It's understood only if all the ways of cutting its line in two give just one meaning.
import ../rules/stack { Carton, Stop }
import ../rules/units { Count }
import ./catalog { Catalog }
import ./cuts { Cut, cuts_of }
import ./doubts { Doubt, likeliest }
import ./goods { Goods, has_name_of, name_stays, read_goods }
import ./names { Name }
import ./place { Place, read_place }
import ./tokens { Query, Token, gaps_after, query_about }

pub data Order { carton: Carton, count: Count, stop: Stop }

// A line, and the names that it can use.
pub data Context { line: Str, cartons: read Catalog, route: [Name] }

pub fn Context.goods(self, tokens: [Token]) -> Goods { read_goods(@line, tokens, @cartons) }
pub fn Context.place(self, tokens: [Token]) -> Place { read_place(@line, tokens, @route) }

// An order comes with what the line calls its stop. A number alone gives no name.
pub type OrderReading = order(Order, Name?) | query(Query)

pub fn Context.read_order(self, tokens: [Token]) -> OrderReading {
  claim if result is :order(order, _) { has_name_of(tokens, order.carton, @cartons) }

  var orders = List<Order>(), doubts: List<Doubt> = [@doubt_if_uncut(tokens)]
  var complete: (Order, Name?)? = none
  for cut in cuts_of(tokens) {
    invariant if complete is some((order, _)) { has_name_of(tokens, order.carton, @cartons) }

    match (@goods(cut.goods), @place(cut.place)) {
      (:clear(carton, count), :clear(stop, name)) => {
        order = Order { carton, count, stop }
        if not orders.has(order) { orders.push(order) }
        if @ask_about_borrowing(cut, stop, name) is some(query) {
          doubts.push(:word_borrowed(query))
        } else {
          proof name_stays(cut.goods, tokens, order.carton, @cartons)
          complete = (order, name)
        }
      }

      // No other cut could settle which stop is meant.
      (:clear(_, _), :two_stops(query)) => return :query(query)
      (:clear(_, _), :unclear(query)) if cut.takes_stop_number(@line) =>
        doubts.push(:stop_number_taken(query))
      (:clear(_, _), :unclear(query)) => doubts.push(:place_unclear(cut, query))
      (:unclear(slip), :clear(_, _)) => doubts.push(:goods_unclear(cut, slip))
      (:unclear(slip), _) => doubts.push(:both_unclear(cut, slip))
    }
  }

  if orders.size > 1 { return :query(two_ways(tokens)) }
  (order, name) = complete else return :query(@query_for(tokens, likeliest(doubts)))

  // "8 apple juice" mustn't be taken for apples that go to the Juice Bar.
  if doubts.any(it => it.suggests_other_than(order.carton, @cartons)) {
    return :query(two_ways(tokens))
  }

  :order(order, name)
}

fn Context.doubt_if_uncut(self, tokens: [Token]) -> Doubt {
  match @goods(tokens) {
    :clear(carton, _) => :no_stop(carton)
    :unclear(slip) => if slip is :doubtful_carton(_) {
      :slip_and_no_stop(slip)
    } else {
      :not_a_layer
    }
  }
}

// A line is complete only if its goods can be read without a word that may be the stop's.
fn Context.ask_about_borrowing(self, cut: Cut, stop: Stop, typed: Name?) -> Query? {
  name = try typed
  word = try cut.borrowed_word(name, @route[stop - 1])
  question = "Is something missing? “{word.span.of(@line)}” may be part of the stop's name."
  query_about(cut.goods, question)
}

fn two_ways(tokens: [Token]) -> Query {
  query_about(tokens, "This can be read in two ways. Try “8 flour for stop 2”.")
}

fn Context.query_for(self, tokens: [Token], doubt: Doubt) -> Query {
  if not doubt.is_nearly_a_layer() and @has_spare_number(tokens) {
    return query_about(tokens, "Which number is the count? Number a layer like “1. 8 flour”.")
  }

  doubt.query(tokens, @cartons)
}

// Whether it would be a layer without its first number, as "1 - 8 flour" would. Where a word
// follows that directly, as in "8 flour 405", the other number is likelier to be part of a name.
fn Context.has_spare_number(self, tokens: [Token]) -> Bool {
  [first, second, ..] = tokens else return false
  is_set_apart = second.is_number() or not gaps_after(@line, tokens)[0].is_blank()
  if not first.is_number() or not is_set_apart { return false }
  rest = tokens[1..]
  @goods(rest) is :clear(_, _)
    or cuts_of(rest)
      .any(cut => @goods(cut.goods) is :clear(_, _) and @place(cut.place) is :clear(_, _))
}

// Reads a line that gives no stop. It's none if the line could be read with one, as "8 apple juice"
// can on a route with Juice Bar, or if it has started to give one, as "8 flour -" has.
pub fn Context.read_goods_alone(self, tokens: [Token]) -> (Carton, Count)? {
  claim if result is some((carton, _)) { has_name_of(tokens, carton, @cartons) }

  if leads_on(gaps_after(@line, tokens).last() else "") { return none }
  :clear(carton, count) = @goods(tokens) else return none
  could_give_stop = cuts_of(tokens)
    .any(cut => @goods(cut.goods) is :clear(_, _) and @place(cut.place) is not :unclear(_))
  if could_give_stop { none } else { (carton, count) }
}

fn leads_on(ending: Str) -> Bool {
  ending.trim_end().char_list() is [.., '-' | '–' | '—' | ':' | '(' | '[']
}
