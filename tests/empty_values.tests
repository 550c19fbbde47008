// Tests markers that are padded after, where there's no value after them.
import elastic { Cell, Layout, Marker, Options, Span, align }
import random
import ./generators { random_alignments }
import ./helpers { byte_count, colon, comma, comment, equals, recorded }

test "a row that ends in an empty value keeps a credit under its heading" {
  (spaces, offset) = each(("", 12), ("  ", 14))
  lines: List<Text> = ["Payee,Debit,Credit", "Rent,950.00," + spaces, ",,20.00"]
  layout = Layout.from_lines(lines, Options { markers: [comma] }, byte_count)
  expect layout.cells(0)[2].x == 15 and layout.cells(2)[2].x == 15
  expect layout.cells(1)[2..] == [Cell { text: "", offset, x: 15 }]
  expect layout.padded_text() == """
    Payee, Debit,  Credit
    Rent,  950.00,
    ,      ,       20.00
    """
}

test "a heading that ends in a marker ends a run" {
  expect align("a: 1\nItems:\nlong: 2", Options { markers: [colon] }) == "a: 1\nItems:\nlong: 2"
}

test "a row of two values looks like a heading until its second is filled in" {
  text = "Payee,Amount\nRent,\nCoffee beans,3.50"
  var layout = Layout(text, Options { markers: [comma] }, byte_count)
  expect layout.cells(0)[1].x == 7 and layout.cells(2)[1].x == 14
  expect layout.replace(1, 2, ["Rent,9"], byte_count) == Span { start: 0, end: 2 }
  for line in 0..3 { expect layout.cells(line)[1].x == 14 }
}

test "a marker only splits at the end of a line that it has already split" {
  options = Options { markers: [comma, colon], quotes: ['"'] }
  (line, cell_count) =
    each(("a,b:c,", 4), ("a,b\tc,\r", 4), ("a:b,", 2), ("a\tb,", 2), ("a,\tb,", 2), (`"a,b",`, 1))

  expect Layout(line, options, byte_count).cells(0).size == cell_count
}

// A row of two values is left out, since it looks like a heading if the second is empty.
test "each value of a table is under its heading, whichever ones are empty" (seed: u32) {
  var rng = random.new(seed)
  column_count = 3 + rng.below(4)
  rows = List.filled_by(6, _ => List.filled_by(column_count, _ => "ab".repeat(rng.below(4))))
  lines = rows.map(values => values.join("," + " ".repeat(rng.below(3))))
  layout = Layout.from_lines(lines, Options { markers: [colon, comma] }, byte_count)
  for at, values in rows {
    expect layout.cells(at).map(cell => copy cell.text.trim_suffix(",")) == values
    expect layout.cells(at).map(cell => cell.x) == layout.cells(0).map(cell => cell.x)
  }
}

// Also returns the texts that were measured.
fn lay_out(lines: [Str], options: Options) -> (Layout, List<Text>) {
  var measured = List<Text>()
  layout = Layout.from_lines(lines, options, text => recorded(edit measured, text))
  (layout, measured)
}

test "spaces between a marker and the end of the line are padding" {
  (layout, measured) = lay_out(["Name: x", "Note:  \r", "Address: y"], Options { markers: [colon] })
  expect layout.padded_line(1) == "Note:\r" and layout.source(1) == "Note:  \r"
  expect layout.cells(1) == [Cell { text: "Note:", offset: 0, x: 0 }]
  expect measured == ["Name:", "Address:"]
  expect layout.cells(0)[1].x == 6 and layout.cells(2)[1].x == 9
}

test "spaces between a marker and a tab are padding, and the tab ends the column" {
  var (layout, measured) = lay_out(["Note:  \ty", "To: \t"], Options { markers: [colon] })
  expect layout.padded_text() == "Note: y\nTo:" and measured == ["Note:", "To:"]
  expect layout.cells(0)[1..] == [Cell { text: "y", offset: 8, x: 6 }]
  expect layout.cells(1)[1..] == [Cell { text: "", offset: 5, x: 6 }]
  expect layout.insert(2, ["Subject\tz"], byte_count) == Span { start: 0, end: 3 }
  expect layout.cells(0)[1].x == 8
}

test "an empty value leaves no spaces at the end of its line" {
  marker = Marker { ..colon, needs_space: each(false, true), is_final: each(false, true) }
  expect align(each("label:  ", "label: \t"), Options { markers: [marker] }) == "label:"
}

test "any other spaces that end a cell are its text" {
  options = Options { markers: [colon, comment], quotes: ['"'] }
  line = each("a ", "Note: x ", "// Note: ", "\"Note: ", "a // ")
  expect align(line, options) == line
  expect align("a\t ", options) == "a  "
}

// Every marker in a line of these counts, and none of them begins with a space.
const pieces: List<Text> = ["a", "b ", "1.5", "\t", ":", ":", ",", "="]

test "the spaces after a marker change nothing that's drawn or measured" (seed: u32) {
  var rng = random.new(seed)
  options = Options { markers: [colon, comma, equals], alignments: random_alignments(edit rng) }

  lines = List.filled_by(20, _ => {
    line = List.filled_by(rng.below(6), _ => pieces[rng.below(pieces.size)]).join("")
    if rng.below(4) == 0 { line + "\r" } else { line }
  })

  spaces = " ".repeat(1 + rng.below(3))
  spaced_lines = lines.map(line => line.replace(":", ":" + spaces).replace(",", "," + spaces))
  (tight, tight_measured) = lay_out(lines, options)
  (spaced, spaced_measured) = lay_out(spaced_lines, options)
  expect spaced.padded_text() == tight.padded_text() and spaced_measured == tight_measured
  for at, source in spaced_lines {
    expect spaced.source(at) == source
    expect spaced.cells(at).map(cell => (cell.text, cell.x))
      == tight.cells(at).map(cell => (cell.text, cell.x))
  }
}
