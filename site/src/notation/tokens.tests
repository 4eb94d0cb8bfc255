fn words(line: Str) -> Text { tokenize(line).map(token => token.word).join(" ") }
fn thousandths(text: Str) -> Int? { tokenize(text)[0].thousandths() }

expect words("8×Eggs -> Luigi’s  # top up") == "8 x eggs to luigis"
expect words("eggs\tx8,\u{a0}(stop #2) // ring first") == "eggs x 8 stop 2"
expect words("8? eggs + 2") == "8 ? eggs + 2"
expect words("no.5 weighs .5kg.") == "no 5 weighs .5 kg"
expect words("Cafe\u{301}") == words("CAFÉ")
expect words("-----") == ""

fn gaps(line: Str) -> List<Text> { gaps_after(line, tokenize(line)) }

expect gaps("(A1\u{a0}- B),\t# so, there") == ["", " - ", "),"]

expect thousandths("9.6") == 9_600 and thousandths("9,6") == 9_600 and thousandths(".125") == 125
expect thousandths(each("1,200", "1.2.3", "0.0001", "99999999999999999999", "eggs")) is none

test "any text is cut into tokens that follow each other" (line: Text) {
  var end = 0
  for token in tokenize(line) {
    expect end <= token.span.start and not token.span.of(line).is_empty()
    end = token.span.end
  }

  expect gaps(line).all(gap => tokenize(gap).is_empty())
}
