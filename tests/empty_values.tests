// Tests of rows with empty values, and of headings that end in a marker.
import elastic { Cell, Layout, Marker, Options, Span, align }
import random
import ./helpers { byte_count, colon, comma }

test "a row that ends in an empty value keeps a credit under its heading" {
  (spaces, offset) = each(("", 12), ("  ", 14))
  lines: List<Text> = ["Payee,Debit,Credit", "Rent,950.00," + spaces, ",,20.00"]
  layout = Layout.from_lines(lines, Options { markers: [comma] }, byte_count)
  expect layout.cells(0)[2].x == 15 and layout.cells(2)[2].x == 15
  expect layout.cells(1)[2..] == [Cell { text: "", offset, x: 15 }]
  expect layout.padded_text() == """
    Payee, Debit,  Credit
    Rent,  950.00,
    ,      ,       20.00
    """
}

test "a heading that ends in a marker ends a run" {
  expect align("a: 1\nItems:\nlong: 2", Options { markers: [colon] }) == "a: 1\nItems:\nlong: 2"
}

test "a row of two values looks like a heading until its second is filled in" {
  text = "Payee,Amount\nRent,\nCoffee beans,3.50"
  var layout = Layout(text, Options { markers: [comma] }, byte_count)
  expect layout.cells(0)[1].x == 7 and layout.cells(2)[1].x == 14
  expect layout.replace(1, 2, ["Rent,9"], byte_count) == Span { start: 0, end: 2 }
  for line in 0..3 { expect layout.cells(line)[1].x == 14 }
}

test "a marker only splits at the end of a line that it has already split" {
  options = Options { markers: [comma, colon], quotes: ['"'] }
  (line, cell_count) =
    each(("a,b:c,", 4), ("a,b\tc,\r", 4), ("a:b,", 2), ("a\tb,", 2), ("a,\tb,", 2), (`"a,b",`, 1))

  expect Layout(line, options, byte_count).cells(0).size == cell_count
}

// A row of two values is left out, since it looks like a heading if the second is empty.
test "each value of a table is under its heading, whichever ones are empty" (seed: u32) {
  var rng = random.new(seed)
  column_count = 3 + rng.below(4)
  rows = List.filled_by(6, _ => List.filled_by(column_count, _ => "ab".repeat(rng.below(4))))
  lines = rows.map(values => values.join("," + " ".repeat(rng.below(3))))
  layout = Layout.from_lines(lines, Options { markers: [colon, comma] }, byte_count)
  for at, values in rows {
    expect layout.cells(at).map(cell => copy cell.text.trim_suffix(",")) == values
    expect layout.cells(at).map(cell => cell.x) == layout.cells(0).map(cell => cell.x)
  }
}

test "a row with an empty first cell slips left, if its marker is padded before" {
  options = Options { markers: [Marker { text: "|" }] }
  layout = Layout("Payee|Debit|Credit\nRent|950.00|\n||20.00", options, byte_count)
  expect layout.cells(0).map(cell => (cell.text, cell.x))
    == [("Payee", 0), ("|Debit", 6), ("|Credit", 14)]
  expect layout.cells(2).map(cell => (cell.text, cell.x)) == [("|", 0), ("|20.00", 6)]
}
