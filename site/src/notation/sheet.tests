// How a sheet is cut into sections and lines. subjects/ has the tests of each kind of line.
import ../subjects/readings { outline, sections }

expect outline("") == "-"
expect outline("8 flour stop 2\n8 flour stop 1") == "21"

expect outline("Van: 3\nRoute: Deli, Inn\nPallet A\n8 flour Inn\n----\nPallet B\n8 flour Deli")
  == "-R P2- P1"

expect outline("Pallet A\r\nRoute: Deli, Inn\r\npallet wrap x2 Inn\r\n") == "PR2-"

const pieces: List<Text> = [
  "\n", "\n", " ", "Pallet", "Route:", "8", "flour", "stop", "x", ",", ".", "#", "é", "L", "-",
  "\r",
]

test "no line is lost or altered" (picks: List<u8>, ending: Text) {
  text = picks.map(pick => pieces[Int(pick) % pieces.size]).join("") + ending
  lines = sections(text).flat_map(section => section.lines)
  expect lines.map(line => line.text).join("\n") == text
  for line in lines {
    expect line.text.contains(line.body().of(text))
    if line.meaning is :query(query) { expect not query.span.of(line.text).is_empty() }
  }
}
