// Reads a whole sheet. Every line gets a meaning, and one that has no other is a query.
import ../rules/stack { Layer, Stop }
import ../rules/units { Footprint }
import ./catalog { Catalog }
import ./goods { has_name_of, name_stays }
import ./headings {
  Heading, is_caption, read_heading, read_label, read_route, starts_heading, starts_route,
}
import ./hidden_layers { hidden_layer }
import ./layer_line { Context, Order }
import ./names { Name }
import ./section { Line, Meaning, Section }
import ./sheet_spec {
  are_consecutive, are_cut_at_headings, follows_heading, has_unbroken_runs, have_own_names, is_free,
  lines_in, may_follow, may_mean, names_its_carton, offset_after,
}
import ./tokens { Query, Token, hidden_break, query_about, tokenize, without_remark }

data Reader {
  cartons: read Catalog,
  house_deck: Footprint,
  section: Section,
  finished: List<Section> = [],
  route: List<Name> = [],
  last_label: Int? = none,
  stop_names: Map<Stop, List<Name>> = Map(),
}

pub fn read_sheet(text: Str, cartons: Catalog, house_deck: Footprint) -> List<Section> {
  // Every line of the text is in just one section, in order and as it was typed.
  claim lines_in(result).map(line => line.text.bytes) == text.bytes.parts('\n')
  claim are_consecutive(lines_in(result))
  claim every section in result { section.is_in(text) }
  claim are_cut_at_headings(result, house_deck)
  claim have_own_names(result)
  claim every line in lines_in(result) { may_mean(line.text, line.meaning) }
  claim every line in lines_in(result) { names_its_carton(line.text, line.meaning, cartons) }
  claim every section in result { has_unbroken_runs(section) }

  var reader = Reader { cartons, house_deck, section: Section { deck: house_deck } }
  var number = 1, offset = 0
  for line in text.split('\n') {
    invariant reader.lines().map(it => it.text.bytes) + _rest.remaining() == text.bytes.parts('\n')
    invariant if offset <= text.size {
      offset >= 0 and _rest.remaining() == text.bytes[offset..].parts('\n')
    } else {
      _rest.remaining().size == 0
    }

    invariant every it in reader.lines() { it.is_in(text) }
    invariant are_consecutive(reader.lines())
    invariant number == reader.lines().size + 1 and offset == offset_after(reader.lines())
    invariant reader.house_deck == house_deck and reader.is_cut_at_headings()
    invariant every it in reader.lines() { may_mean(it.text, it.meaning) }
    invariant reader.cartons == cartons

    // The rules hold of the lines that have been read so far.
    invariant every it in reader.lines() { names_its_carton(it.text, it.meaning, cartons) }
    invariant have_own_names(reader.sections())
    invariant every it in reader.sections() { has_unbroken_runs(it) }

    proof first_line_is(text.bytes[offset..])
    meaning = reader.read_line(line)
    reader.add(Line { number, offset, text: line, meaning })
    number += 1
    offset += line.size + 1
  }

  reader.finish_section(none, house_deck)
  reader.finished
}

proof fn first_line_is(text: [u8]) {
  spec lines = text.parts('\n')
  claim lines.size > 0 and lines[0].is_prefix_of(text)
  claim if lines[0].size < text.size {
    lines[1..] == text[lines[0].size + 1..].parts('\n')
  } else {
    lines.size == 1
  }
}

spec fn Reader.sections(self) -> [Section] { @finished + [@section] }
spec fn Reader.lines(self) -> [Line] { lines_in(@finished) + @section.lines }

spec fn Reader.is_cut_at_headings(self) -> Bool {
  are_cut_at_headings(@finished, @house_deck)
    and follows_heading(@section, @house_deck)
    and (@finished.is_empty() or @section.title is not none)
}

fn Reader.add(edit self, take line: Line) {
  proved require @is_cut_at_headings() and have_own_names(@sections())
  proved require if line.meaning is :heading(heading) { is_free(heading.name, @sections()) }
  proved require may_follow(line.meaning, @section.lines)
  proved require every it in @sections() { has_unbroken_runs(it) }
  claim every it in @sections() { has_unbroken_runs(it) }
  claim have_own_names(@sections()) and @cartons == old @cartons
  claim @lines() == old @lines() + [old line]
  claim @is_cut_at_headings() and @house_deck == old @house_deck

  if line.meaning is :heading(heading) {
    @finish_section(heading.title, heading.deck else @house_deck)
  }

  if line.meaning is :route(stops) {
    @route = stops
    if not @section.has_layers() { @section.route = stops }
  }

  @section.lines.push(line)
}

// The title and the deck are those of the next section.
fn Reader.finish_section(edit self, title: Text?, take deck: Footprint) {
  claim lines_in(@finished) == old @lines()

  @section.stop_names = replace(edit @stop_names, Map())
  finished = replace(edit @section, Section { title, deck, route: @route })
  if not finished.lines.is_empty() { @finished.push(finished) }
  @last_label = none
}

fn Reader.read_line(edit self, line: Str) -> Meaning {
  claim may_mean(line, result) and may_follow(result, @section.lines)
  claim names_its_carton(line, result, @cartons) and @cartons == old @cartons
  claim if result is :heading(heading) { is_free(heading.name, @sections()) }
  claim @finished == old @finished and @section == old @section and @house_deck == old @house_deck

  meaning = @meaning_of(line) catch query { Meaning.query(query) }
  if hidden_break(line) is some(query) { :query(query) } else { meaning }
}

// The first of these that fits decides what a line is. If that then can't be read, it's queried.
fn Reader.meaning_of(edit self, line: Str) -> Meaning {
  tokens = tokenize(line)
  if tokens.is_empty() { return wordless_meaning(line) }
  words = after_label(line, tokens)

  // A layer with its stop comes first, since a carton may be called "pallet wrap".
  slip = match @context(line).read_order(words) {
    :order(order, stop_name) => return :layer(@lay(line, tokens, words, order, stop_name), :own)
    :query(query) => query
  }

  if is_caption(line) { return @caption_meaning(line, tokens, slip) }
  if @is_heading(line, tokens) { return :heading(@read_new_heading(line, tokens)) }
  if starts_route(tokens) { return :route(@read_new_route(line, tokens, slip)) }

  // A layer with no stop comes last, since "Date: 12" and "Pallet 2" could count cartons.
  order = @order_in_run(line, words) else fail slip
  :layer(@lay(line, tokens, words, order, none), :carried)
}

fn Reader.context(self, line: Str) -> Context { Context { line, cartons: @cartons, route: @route } }

// A line with no words is a blank or a rule, unless it's a ditto mark.
fn wordless_meaning(line: Str) -> Meaning {
  if not ["\"", "'", "“", "”", "’"].any(mark => without_remark(line).contains(mark)) {
    return :remark
  }

  fail Query {
    span: read_label(line).body,
    question: "The same again? Write the layer out in full.",
  }
}

fn after_label(line: Str, tokens: [Token]) -> [Token] {
  body = read_label(line).body
  words = tokens[tokens.count(token => token.span.start < body.start)..]
  if words.is_empty() { fail query_about(tokens, "What goes in this layer?") }
  words
}

// Reads a line that gives no stop, if only remarks have come since the pallet's last layer.
fn Reader.order_in_run(self, line: Str, words: [Token]) -> Order? {
  previous = try @section.lines.last_where(it => it.meaning is not :remark)
  :layer(beneath, _) = previous.meaning else return none
  (carton, count) = try @context(line).read_goods_alone(words)
  Order { carton, count, stop: beneath.stop }
}

// Every layer goes through these checks, however it got its stop. `words` are those of the line's
// `tokens` that follow its label, and gave the `order`.
fn Reader.lay(
  edit self,
  line: Str,
  tokens: [Token],
  words: [Token],
  order: Order,
  stop_name: Name?,
) -> Layer {
  proved require has_name_of(words, order.carton, @cartons)
  proved require words.size <= tokens.size and words == tokens[tokens.size - words.size..]
  claim if succeeds { has_name_of(tokens, result.carton, @cartons) }

  proof name_stays(words, tokens, order.carton, @cartons)
  @check_label(Name(line, tokens[..=tokens.size - words.size]))
  @check_place(line, tokens)
  if stop_name is some(name) { @check_stop_name(order.stop, name) }
  Layer(order.carton, order.count, order.stop, @section.deck)
}

// `opening` is a line's label and its next word. "L2 eggs x8" may be a layer of "L2 eggs".
fn Reader.check_label(self, opening: Name) {
  has_word_and_number = opening.stems.size > 2
  if not has_word_and_number { return }
  if @cartons.has_name_including(opening) or @route.any(name => name.includes(opening.stems)) {
    fail Query { span: opening.span, question: "Is this a layer's number, or part of a name?" }
  }
}

// Queries a layer that's clear in itself, if it's unclear where it goes.
fn Reader.check_place(edit self, line: Str, tokens: [Token]) {
  if @route != @section.route {
    fail query_about(tokens, "Which pallet is this on? Put a Pallet line after the new route.")
  }

  label = read_label(line).number else return
  if @last_label is some(last) and label <= last {
    fail query_about(tokens, "Layer {label} after layer {last}? Write them from the bottom up.")
  }

  @last_label = label
}

// "Hill School and Bay Hotel" is read as one stop, as "Rose and Crown" has to be. If a pallet's
// layers call a stop by different names, it may be two, with one's goods buried under the other's.
fn Reader.check_stop_name(edit self, stop: Stop, name: Name) {
  edit earlier = @stop_names.get_or_insert(stop, [])
  if earlier.first_where(it => it.differs_from(name)) is some(other) {
    fail Query {
      span: name.span,
      question: "Are “{other.text}” and “{name.text}” one stop or two? Commas divide a route. If it's one stop, use one name.",
    }
  }

  if not earlier.any(it => it.stems == name.stems) { earlier.push(name) }
}

// `slip` is why the line wasn't read as a layer.
fn Reader.caption_meaning(self, line: Str, tokens: [Token], slip: Query) -> Meaning {
  if hidden_layer(@context(line), tokens, slip) is some(query) { :query(query) } else { :remark }
}

fn Reader.read_new_route(edit self, line: Str, tokens: [Token], slip: Query) -> List<Name> {
  hidden = hidden_layer(@context(line), tokens, slip)

  // If this route can't be read, the pallets below it mustn't be checked against the last one.
  @route = []
  if hidden is some(query) { fail query }
  read_route(line, tokens)
}

// "Pallet wrap" starts a layer, if a carton has those words in its name.
fn Reader.is_heading(self, line: Str, tokens: [Token]) -> Bool {
  starts_heading(tokens)
    and not (tokens.size >= 2 and @cartons.has_meaning(Name(line, tokens[..2])))
}

// If a repeated heading began a new pallet, each half could pass though the whole would not. It
// takes two checks to find them all. The first sees only the pallet just above, but needs no name,
// and sees past the same route. The second sees every pallet since the last route, but only by
// name.
fn Reader.read_new_heading(self, line: Str, tokens: [Token]) -> Heading {
  heading = read_heading(line, tokens)
  if @continues_pallet(heading, tokens) {
    fail query_about(
      tokens,
      "Is this the same pallet? Delete this line, or give the new one its own name. "
        + "The earlier heading is on line {@section.lines[0].number}.",
    )
  }

  if @line_of_pallet(heading.name) is some(number) {
    fail query_about(
      tokens,
      "Is this the same pallet as on line {number}? Move its layers there, or give the new one "
        + "its own name.",
    )
  }

  heading
}

// Whether it has the last heading's title, as a second "Pallet chilled" does, and the stops haven't
// changed. The top of a second page may give the route again. A bare "Pallet" repeats nothing.
fn Reader.continues_pallet(self, heading: Heading, tokens: [Token]) -> Bool {
  tokens.size > 1
    and @section.title is some(title)
    and heading.repeats(title)
    and @route.map(stop => stop.stems) == @section.route.map(stop => stop.stems)
}

// The line of the heading that has this name, unless a route has come since that pallet.
fn Reader.line_of_pallet(self, name: [Text]) -> Int? {
  claim (result is none) == is_free(name, @sections())

  if name.is_empty() { return none }
  for at in reverse 0..=@finished.size {
    section = if at < @finished.size { @finished[at] } else { @section }
    route = section.lines.find_last_where(line => line.meaning is :route(_))

    // A route under a heading is that pallet's own, if any of its layers follow.
    is_closed =
      route is some(from) and section.lines[from..].all(line => line.meaning is not :layer(_, _))
    if section.name() == name and not is_closed { return section.lines[0].number }
    if route is not none { break }
  }

  none
}
