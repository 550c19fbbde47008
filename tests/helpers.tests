// The markers, measures and ways to read a layout that several files' tests use.
import elastic { Layout, Marker, Options, align }

pub const colon = Marker { text: ":", padding: :after }
pub const comma = Marker { text: ",", padding: :after }
pub const equals = Marker { text: "=" }
pub const slashes = Marker { text: "//" }
pub const comment = Marker { ..slashes, is_final: true }

// Options that suit a programming language.
pub const code = Options {
  markers: [
    Marker { text: "=", needs_space: true },
    Marker { text: ":", padding: :after, needs_space: true },
    comment,
  ],
  quotes: ['"', '\''],
}

pub fn byte_count(text: Str) -> Int { text.size }

// What a measure of the caller's own might fail with.
pub data NoGlyph {}

// Measures a text, and adds it to `measured`.
pub fn recorded(edit measured: List<Text>, text: Str, measure: fn(Str) -> Int = byte_count) -> Int {
  measured.push(text)
  measure(text)
}

// Returns the texts that laying out a text measures.
pub fn measured_in(text: Str, options: Options) -> List<Text> {
  var measured = List<Text>()
  _ = Layout(text, options, cell => recorded(edit measured, cell))
  measured
}

// Returns the text of each of a line's cells.
pub fn split(line: Str, options: Options) -> List<Text> {
  Layout(line, options, byte_count).cells(0).map(cell => copy cell.text)
}

// Returns the x of each of a line's cells.
pub fn positions(layout: Layout, line: Int) -> List<Int> { layout.cells(line).map(cell => cell.x) }

// Checks each way to get padded text.
pub fn check_padded(text: Str, options: Options, lines: [Str]) -> ignorable Layout {
  layout = Layout(text, options, byte_count)
  for at, line in lines { expect layout.padded_line(at) == line }
  expect layout.padded_text() == lines.join("\n")
  expect align(text, options) == lines.join("\n")
  layout
}
