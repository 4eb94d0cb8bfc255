// Cuts a line into words and numbers. Ordinary punctuation is dropped, which is most of what makes
// the notation forgiving. A sign that could change the meaning, such as "?" or "+", is kept as a
// token, so that its line is queried.
import unicode

// Some of a line's bytes.
pub data Span { start: Size, end: Size }

pub fn Span.of(self, line: Str) -> Str { line[@start..@end] }

// What couldn't be understood in a line, and what the margin asks about it.
pub data Query { span: Span, question: Text }

// `word` is in lower case, with every arrow spelled "to" and every times sign "x".
pub data Token { word: Text, span: Span }

pub fn Token.is_number(self) -> Bool { @word.bytes.any(byte => byte.is_digit()) }
pub fn Token.whole_number(self) -> Int? { @word.to_int() }

// The number in thousandths. "1,200" could be either of two numbers, so it isn't read.
pub fn Token.thousandths(self) -> Int? {
  (whole, decimals) = @word.cut_in(decimal_marks)
  fraction = decimals else ""
  if whole.size > 9 or fraction.size > (if @word.has(',') { 2 } else { 3 }) { return none }
  "{whole}{fraction.pad_end(3, fill: '0')}".to_int()
}

pub fn span_of(tokens: [Token]) -> Span {
  require not tokens.is_empty()

  Span { start: tokens[0].span.start, end: tokens[tokens.size - 1].span.end }
}

pub fn query_about(tokens: [Token], question: Str) -> Query {
  Query { span: span_of(tokens), question }
}

// The spaces and punctuation that follow each of a line's last tokens. A pasted no-break space
// becomes a plain one.
pub fn gaps_after(line: Str, tokens: [Token]) -> List<Text> {
  text = without_remark(line).trim_end()
  List.filled_by(tokens.size, at => {
    end = tokens.get(at + 1)?.span.start else text.size
    unicode.nfkc(text[tokens[at].span.end..end])
  })
}

const separators = ascii_set(",;|\t")

pub fn has_separator(gap: Str) -> Bool { gap.bytes.find_in(separators) is not none }
pub fn columns(line: Str) -> List<Str> { line.split_in(separators) }

const decimal_marks = ascii_set(".,")

// The line without its remark, which starts at "//", or at a "#" that isn't a number's sign.
pub fn without_remark(line: Str) -> Str {
  for at, byte in line.bytes {
    next = line.get(at + 1) else ' '
    if (byte == '#' and not next.is_digit()) or (byte == '/' and next == '/') { return line[..at] }
  }

  line
}

// Some word processors end a line with one of these. After a remark, it would hide a whole line.
pub fn hidden_break(line: Str) -> Query? {
  has_break = unicode.trim(line).chars
    .any(c => c is '\r' | '\u{b}' | '\u{c}' | '\u{85}' | '\u{2028}' | '\u{2029}')
  if not has_break { return none }
  Query {
    span: Span { start: 0, end: line.size },
    question: "Is this more than one line? It has a pasted line break. Type that again with Enter.",
  }
}

pub fn tokenize(line: Str) -> List<Token> {
  text = without_remark(line)
  var tokens = List<Token>(), start = 0
  while start < text.size {
    end = start + piece_size(text, start)
    if spelling(text[start..end]) is some(word) {
      tokens.push(Token { word, span: Span { start, end } })
    }

    start = end
  }

  tokens
}

// The size of the word, number or sign that begins at `start`.
fn piece_size(text: Str, start: Int) -> Int {
  rest = text[start..]
  first = rest.first_chars(1)
  if first.char_list().all(unicode.is_letter) {
    return unicode.split_prefix_where(
      rest,
      c => unicode.is_letter(c) or c is '\'' | '’' | '\u{300}'..='\u{36f}',
    ).0.size
  }

  // The point in ".5" is a decimal point, but the one in "no.5" isn't.
  follows_word = start > 0 and text[start - 1] is 'a'..='z' | 'A'..='Z'
  if is_digit_at(rest, 0) or (first == "." and is_digit_at(rest, 1) and not follows_word) {
    return number_size(rest)
  }

  first.size
}

fn number_size(text: Str) -> Int {
  var size = 1
  while is_digit_at(text, size) or (is_digit_at(text, size + 1) and decimal_marks.has(text[size])) {
    size += 1
  }

  size
}

fn is_digit_at(text: Str, at: Int) -> Bool { text.get(at) is some('0'..='9') }

fn spelling(piece: Str) -> Text? {
  match piece {
    ">" | "→" | "@" => "to"
    "×" | "*" => "x"
    "&" => "and"
    _ if unicode.trim(piece).is_empty() or ",.:;|()[]-–—=_'\"“”‘’•·\u{feff}".contains(piece) => none
    "#" => none
    else => unicode.name_key(piece).replace("'", "").replace("’", "")
  }
}
