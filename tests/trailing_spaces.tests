// Tests of the spaces that end a cell. They're its text, unless they directly follow a marker
// that's padded after.
import elastic { Cell, Layout, Marker, Options, Span, align }
import random
import ./generators { random_alignments, random_options, random_source }
import ./helpers { byte_count, check_padded, colon, comma, comment, equals, recorded }
import ./plain_split { split_plainly }

test "a cell's own spaces are text, even at the end of a line" {
  options = Options { markers: [colon] }
  (line, padded) = each(
    ("a ", "a "),
    ("a \t\t", "a "),
    ("a\tb \r", "a b \r"),
    ("a\t \t", "a  "),
    ("label: x \t", "label: x "),
  )

  check_padded(line, options, [padded])
}

test "any other spaces that end a cell are its text" {
  options = Options { markers: [colon, comment], quotes: ['"'] }
  line = each("a ", "Note: x ", "// Note: ", "\"Note: ", "a // ")
  expect align(line, options) == line
  expect align("a\t ", options) == "a  "
}

// Also returns the texts that were measured.
fn lay_out(lines: [Str], options: Options) -> (Layout, List<Text>) {
  var measured = List<Text>()
  layout = Layout.from_lines(lines, options, text => recorded(edit measured, text))
  (layout, measured)
}

test "spaces between a marker and the end of the line are padding" {
  (layout, measured) = lay_out(["Name: x", "Note:  \r", "Address: y"], Options { markers: [colon] })
  expect layout.padded_line(1) == "Note:\r" and layout.source(1) == "Note:  \r"
  expect layout.cells(1) == [Cell { text: "Note:", offset: 0, x: 0 }]
  expect measured == ["Name:", "Address:"]
  expect layout.cells(0)[1].x == 6 and layout.cells(2)[1].x == 9
}

test "spaces between a marker and a tab are padding, and the tab ends the column" {
  var (layout, measured) = lay_out(["Note:  \ty", "To: \t"], Options { markers: [colon] })
  expect layout.padded_text() == "Note: y\nTo:" and measured == ["Note:", "To:"]
  expect layout.cells(0)[1..] == [Cell { text: "y", offset: 8, x: 6 }]
  expect layout.cells(1)[1..] == [Cell { text: "", offset: 5, x: 6 }]
  expect layout.insert(2, ["Subject\tz"], byte_count) == Span { start: 0, end: 3 }
  expect layout.cells(0)[1].x == 8
}

test "an empty value leaves no spaces at the end of its line" {
  marker = Marker { ..colon, needs_space: each(false, true), is_final: each(false, true) }
  expect align(each("label:  ", "label: \t"), Options { markers: [marker] }) == "label:"
}

test "an aligned line ends in a space only if one was typed there as text" (seed: u32) {
  var rng = random.new(seed)
  sources = List.filled_by(50, _ => random_source(edit rng))
  options = random_options(edit rng)
  for at, padded in align(sources.join("\n"), options).split('\n').list() {
    ending = if sources[at].ends_with("\r") { "\r" } else { "" }
    typed = sources[at].trim_suffix(ending).trim_end_chars("\t")
    cells = split_plainly(sources[at], options).cells
    is_text = cells.join("").ends_with(" ")
    expect padded.ends_with(ending)
    expect padded.trim_suffix(ending).ends_with(" ") == (typed.ends_with(" ") and is_text)
  }
}

// Every marker in a line of these counts, and none of them begins with a space.
const pieces: List<Text> = ["a", "b ", "1.5", "\t", ":", ":", ",", "="]

test "the spaces after a marker change nothing that's drawn or measured" (seed: u32) {
  var rng = random.new(seed)
  options = Options { markers: [colon, comma, equals], alignments: random_alignments(edit rng) }

  lines = List.filled_by(20, _ => {
    line = List.filled_by(rng.below(6), _ => pieces[rng.below(pieces.size)]).join("")
    if rng.below(4) == 0 { line + "\r" } else { line }
  })

  spaces = " ".repeat(1 + rng.below(3))
  spaced_lines = lines.map(line => line.replace(":", ":" + spaces).replace(",", "," + spaces))
  (tight, tight_measured) = lay_out(lines, options)
  (spaced, spaced_measured) = lay_out(spaced_lines, options)
  expect spaced.padded_text() == tight.padded_text() and spaced_measured == tight_measured
  for at, source in spaced_lines {
    expect spaced.source(at) == source
    expect spaced.cells(at).map(cell => (cell.text, cell.x))
      == tight.cells(at).map(cell => (cell.text, cell.x))
  }
}
