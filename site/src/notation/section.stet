// A sheet as it has been read: its sections, their lines, and what each line means.
import ../rules/stack { Layer, Stop }
import ../rules/units { Footprint }
import ./headings { Heading, TemperatureWord, read_label }
import ./names { Name }
import ./tokens { Query, Span }

// A layer's stop is on its own line, or is carried on from the layer before it.
pub type StopSource = own | carried

pub type Meaning =
  | remark
  | route(List<Name>)
  | heading(Heading)
  | layer(Layer, StopSource)
  | query(Query)

// `number` counts from 1. `offset` is where the line starts in the sheet's text.
pub data Line { key number: Int, offset: Int, text: Text, meaning: Meaning }

pub fn Line.layer(self) -> Layer? {
  if @meaning is :layer(layer, _) { layer } else { none }
}

pub spec fn Line.end(self) -> Int { @offset + @text.size }

pub spec fn Line.is_in(self, sheet: [u8]) -> Bool {
  0 <= @offset and @end() <= sheet.size and sheet[@offset..@end()] == @text.bytes
}

// Where the part of this line that a swap moves is in the sheet's text.
pub fn Line.body(self) -> Span {
  body = read_label(@text).body
  Span { start: @offset + body.start, end: @offset + body.end }
}

// A pallet's lines, from its heading to the next one, or else the lines above the first heading.
// `stop_names` has what its layers call each stop.
pub data Section {
  title: Text? = none,
  deck: Footprint,
  route: List<Name> = [],
  lines: List<Line> = [],
  stop_names: Map<Stop, List<Name>> = Map(),
}

pub fn Section.texts(self) -> List<Text> { @lines.map(line => line.text) }

pub fn Section.layer_lines(self) -> List<Line> {
  @lines.filter(line => line.meaning is :layer(_, _))
}

pub fn Section.has_layers(self) -> Bool { @lines.any(line => line.meaning is :layer(_, _)) }
pub fn Section.is_pallet(self) -> Bool { @title is not none or @has_layers() }

// Whether it has a route, and all its layers are under the same Route line.
pub fn Section.has_one_route(self) -> Bool {
  first = @lines.find_where(line => line.meaning is :layer(_, _)) else return false
  last = @lines.find_last_where(line => line.meaning is :layer(_, _)) else first
  not @route.is_empty() and @lines[first..last].all(line => line.meaning is not :route(_))
}

// The line where this one's stop was written, if it carries that on from an earlier layer.
pub fn Section.stop_line(self, line: Line) -> Line? {
  if line.meaning is not :layer(_, :carried) { return none }
  @lines.last_where(it => it.number < line.number and it.meaning is :layer(_, :own))
}

pub fn Section.heading(self) -> read Heading? {
  if @lines.first() is some(first) and first.meaning is :heading(heading) { heading } else { none }
}

pub fn Section.name(self) -> [Text] {
  if @heading() is some(heading) { heading.name } else { [] }
}

// A pallet with no temperature word is ambient.
pub fn Section.temperatures(self) -> List<TemperatureWord> {
  given = @heading()?.temperatures else []
  if given.is_empty() { [:ambient] } else { given }
}

// Whether their layers could be on one pallet, with no query about what they call a stop.
pub fn Section.agrees_with(self, other: Section) -> Bool {
  @stop_names.all((stop, names) => {
    others = other.stop_names.get(stop) else return true
    not names.any(name => others.any(it => it.differs_from(name)))
  })
}

pub spec fn Section.is_in(self, sheet: [u8]) -> Bool {
  every at, line in @lines {
    line.is_in(sheet) and every earlier in 0..at { @lines[earlier].end() < line.offset }
  }
}
