// A caption or a route puts nothing on a pallet, so a layer that was taken for one would be lost.
// This finds the lines that start as those do, but could be mistyped layers.
import ./cuts { cuts_of }
import ./goods { is_packaging }
import ./headings { read_route, starts_route }
import ./layer_line { Context }
import ./names { Name }
import ./place { is_signpost }
import ./tokens { Query, Token, gaps_after, query_about }

// The query for a caption or a route that could be a layer. `slip` is why it wasn't read as one.
pub fn hidden_layer(context: Context, tokens: [Token], slip: Query) -> Query? {
  named = stops_before_colon(context, tokens)
  if not named.is_empty() {
    if not looks_like_route(context, tokens) { return slip }
    return query_about(
      tokens,
      "Is this a route, or a layer for {named.join(" or ")}? Start a route with “Route:”.",
    )
  }

  // After "Route", a stop may be an address such as "12 Cherry Lane".
  has_count = tokens[0].word != "route" and counts_cartons(context, tokens)
  if not has_count and not has_goods_after_colon(context, tokens) { return none }
  query_about(
    tokens,
    "Are these cartons to load? A layer reads like “8 flour for Deli”. "
      + "A remark starts with #, and a route with “Route:”.",
  )
}

// Whether it reads as a route, and what it lists doesn't look like goods, as "flour" or "8 anvils"
// does.
fn looks_like_route(context: Context, tokens: [Token]) -> Bool {
  if not starts_route(tokens) or counts_cartons(context, tokens) { return false }
  stops = read_route(context.line, tokens) catch _ { return false }
  has_count = stops is [only] and only.text.bytes.any(byte => byte.is_digit())
  not has_count and not stops.any(stop => context.cartons.has_name_like(stop))
}

// "Van: 8 fluor" and "Rouge: 8 fluor" look like a caption and a route. But if the van calls at Van
// Dyke or Cafe Rouge, they're layers with a slip in them. A plain "Route:" never names a stop.
fn stops_before_colon(context: Context, tokens: [Token]) -> List<Text> {
  colon = context.line.bytes.find(':') else return []
  before = tokens.filter(token => token.span.start < colon)
  if before.all(token => token.word == "route") { return [] }
  Name(context.line, before).meanings(context.route).map(at => context.route[at].text)
}

// Part of a carton's name is enough here.
fn has_goods_after_colon(context: Context, tokens: [Token]) -> Bool {
  colon = context.line.bytes.find(':') else return false
  after = tokens.filter(token => token.span.start > colon)
  if after.is_empty() { return false }
  if context.goods(after).could_be_listed() { return true }

  // With no "for", a route such as "1. Olive Tree" could be read as a layer.
  after.any(token => is_signpost(token.word))
    and cuts_of(after).any(
      cut => context.goods(cut.goods).could_be_listed() and context.place(cut.place) is :clear(_, _)
    )
}

// Whether a number stands beside a word of a carton's name, as in "add 8 cases of flour".
fn counts_cartons(context: Context, tokens: [Token]) -> Bool {
  gaps = gaps_after(context.line, tokens)
  var previous: Token? = none
  for at, token in tokens {
    if not is_packaging(token.word) {
      if previous is some(other) and other.is_number() != token.is_number() {
        word = Name(context.line, [if token.is_number() { other } else { token }])
        if context.cartons.has_name_like(word) { return true }
      }

      previous = token
    }

    // The number in "Run 2: Olive Tree" counts nothing.
    if not gaps[at].is_blank() { previous = none }
  }

  false
}
