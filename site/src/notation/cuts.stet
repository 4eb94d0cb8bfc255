// Nothing has to mark where a layer's goods end and its stop begins, or which comes first. So its
// line is cut in two at every gap, and tried both ways round.
import ./names { Name }
import ./place { is_signpost }
import ./tokens { Token, span_of }

pub data Cut { goods: [Token], place: [Token] }

pub fn cuts_of(tokens: [Token]) -> List<Cut> {
  claim every cut in result { cut.has_goods_at_end_of(tokens) }

  var cuts = List<Cut>()
  for gap in 1..tokens.size {
    cuts.push(Cut { goods: tokens[..gap], place: tokens[gap..] })
    cuts.push(Cut { goods: tokens[gap..], place: tokens[..gap] })
  }

  cuts
}

pub spec fn Cut.has_goods_at_end_of(self, tokens: [Token]) -> Bool {
  @goods.size <= tokens.size
    and (@goods == tokens[..@goods.size] or @goods == tokens[tokens.size - @goods.size..])
}

pub fn Cut.is_signposted(self) -> Bool { is_signpost(@place[0].word) }

// Whether the count is likelier to be the stop's number, as the 2 of "Stop 2: flour" is.
pub fn Cut.takes_stop_number(self, line: Str) -> Bool {
  (end, count) = (span_of(@place).end, @goods[0])
  @place.all(token => is_signpost(token.word))
    and count.is_number()
    and end <= count.span.start
    and line[end..count.span.start].is_blank()
}

// A word of the goods that may belong to the stop's name, which is `typed` here and `full` on the
// route.
pub fn Cut.borrowed_word(self, typed: Name, full: Name) -> Token? {
  is_stop_first = typed.span.start < @goods[0].span.start
  if not is_stop_first and @place[0].span.start < typed.span.start { return none }
  neighbor = @goods[if is_stop_first { 0 } else { @goods.size - 1 }]
  if typed.runs_into(neighbor, full) { neighbor } else { none }
}
