// Tests of right, centered and decimal columns.
import elastic { DecimalPoint, Layout, Marker, Options, Problem, Span, align }
import ./helpers { byte_count, colon, measured_in, recorded }

// Returns the x of one column's cell in each line.
fn Layout.column(self, column: Int) -> List<Int> {
  List.filled_by(@line_count(), line => @cells(line)[column].x)
}

test "a right cell ends at its column's edge" {
  expect align("1\ta\n100\tb\n\tc", Options { alignments: [:right] }) == "  1 a\n100 b\n    c"
}

test "a centered cell has an odd unit on its right" {
  layout = Layout("a\t|\nbb\t|\ncccc\t|\n\t|", Options { alignments: [:center] }, byte_count)
  expect layout.padded_text() == " a   |\n bb  |\ncccc |\n     |"
  expect layout.column(0) == [1, 1, 0, 2]
}

test "the minimum width moves a column's edge" {
  options = Options { alignments: [:right, :center], min_width: 6 }
  expect align("a\tb\tc", options) == "    a   b   c"
}

test "columns beyond the list are left" {
  expect align("a\tb\t|\naa\tbb\t|", Options { alignments: [:right] }) == " a b  |\naa bb |"
}

test "a last cell is in its column, unless that's left" {
  text = "Espresso\t2\t5.00\nAlmond croissant\t12\t42.00\t*\nTotal\t\t147.00"
  options = Options { alignments: [:left, :right, :right], gap: 2 }
  layout = Layout(text, options, byte_count)
  expect layout.padded_text() == """
    Espresso           2    5.00
    Almond croissant  12   42.00  *
    Total                 147.00
    """
  expect layout.cells(2)[1].x == 20 and not measured_in(text, options).has("*")
}

const colon_and_hash: List<Marker> = [colon, Marker { text: "#" }]

test "the end of a line matches any marker, and a line that isn't split is in no column" {
  text = "a: 1\nbb: 200 # x\nc: 30\n----\nd: 4"
  options = Options { alignments: [:right, :right], markers: colon_and_hash }
  layout = Layout(text, options, byte_count)
  expect layout.padded_text() == " a:   1\nbb: 200 # x\n c:  30\n----\nd: 4"
  expect layout.cells(3)[0].x == 0 and not measured_in(text, options).has("----")
}

test "a last cell joins columns that end differently, but only if those to its left match" {
  options = Options { alignments: [:left, :right], markers: colon_and_hash }
  expect align("a\t1\tx\nb\t2\nc\t300 # y", options) == "a   1 x\nb   2\nc 300 # y"
  expect align("a\t1\tx\nc\t300 # y", options) == "a 1 x\nc 300 # y"
  expect align("a\t1\nb: 200", options) == "a 1\nb: 200"
}

const prices = "ab\t1\nabc\t1000\na\t22"

test "columns that change width and move no cell don't extend the range" {
  var layout = Layout(prices, Options { alignments: [:left, :right] }, byte_count)
  expect layout.column(1) == [7, 4, 6]

  var measured = List<Text>()
  redraw = layout.replace(1, 2, ["abcde\t10"], text => recorded(edit measured, text))
  expect redraw == Span { start: 1, end: 2 } and layout.column(1) == [7, 6, 6]
  expect measured == ["abcde", "10"]
}

fn without_question_mark(text: Str) -> Int {
  if text == "?" { -1 } else { text.size }
}

test "a bad width for a last cell fails an edit, unless its column is left" {
  var layout = Layout(prices, Options { alignments: [:left, :right] }, without_question_mark)
  before = copy layout
  expect layout.insert(1, ["a\t?"], without_question_mark) fails Problem.bad_width(0, -1)
  expect layout == before

  layout = Layout(prices, Options { alignments: [:left, :left] }, without_question_mark)
  expect layout.insert(1, ["a\t?"], without_question_mark) == Span { start: 1, end: 2 }
}

test "decimal cells line up at their anchors, and a heading ends at the edge" {
  text = "Item\tNet\na\t2.5\nb\t1,200\nc\t(0.125)\nd\t12 kg\ne\tRs.7.25"
  layout = Layout(text, Options { alignments: [:left, :decimal('.')] }, byte_count)
  expect layout.column(1) == [12, 9, 5, 8, 8, 6]
  expect layout.padded_text() == """
    Item        Net
    a        2.5
    b    1,200
    c       (0.125)
    d       12 kg
    e     Rs.7.25
    """
}

test "a comma can be the point, and anchors keep to the edge of a wider column" {
  text = "Unit price\tx\n1.200,5\ty\n3,25\tz"
  options = Options { alignments: [:decimal(',')] }
  layout = Layout(text, options, byte_count)
  expect layout.column(0) == [0, 2, 6] and layout.column(1) == [11, 11, 11]

  wider = Layout(text, Options { ..options, min_width: 14 }, byte_count)
  expect wider.column(0) == [3, 5, 9] and wider.column(1) == [14, 14, 14]
}

test "decimal and centered cells line up in proportional type" {
  options = Options { alignments: [:decimal('.'), :center], gap: 10 }
  layout = Layout(
    "11.5\ta\n20.25\tbb\n7\t1",
    options,
    text => 8 * text.size - 5 * (text.count("1") + text.count(".")),
  )
  expect layout.column(0) == [10, 0, 8] and layout.column(1) == [49, 45, 51]
}

test "a range holds the unmoved lines on the way to a moved one" {
  text = "a\t1.5\nb\t2.5\t*\nc\t3.5\nd\t4.5\ne\t5.5"
  var layout = Layout(text, Options { alignments: [:left, :decimal('.')] }, byte_count)
  expect layout.column(1) == [2, 2, 2, 2, 2] and layout.cells(1)[2].x == 6
  expect layout.replace(3, 4, ["d\t4.125"], byte_count) == Span { start: 1, end: 4 }
  expect layout.column(1) == [2, 2, 2, 2, 2] and layout.cells(1)[2].x == 8
}

test "the text before the anchor is measured too" {
  (cell, lead) = each(
    (".5", ""),
    ("5.", "5"),
    ("1.2.3", "1.2"),
    ("1.5 x2.", "1"),
    ("1. 5é", "1. 5"),
    ("Q1", "Q1"),
  )
  expect measured_in("{cell}\t", Options { alignments: [:decimal('.')] }) == [cell, lead]
}

test "only 0 to 9 are digits" {
  cell = each("", ".", "/.:", "٣.٥", "１２")
  expect measured_in("{cell}\t", Options { alignments: [:decimal('.')] }) == [cell]
}

test "a heading with a digit is taken for a number" {
  expect align("Q1\t|\n2.50\t|", Options { alignments: [:decimal('.')] }) == "Q1    |\n 2.50 |"
}

test "a point after a currency, or a digit in a unit, takes the anchor" {
  text = "Rs.700\t|\nRs.7.25\t|\n120 m2\t|\n120 kg\t|"
  layout = Layout(text, Options { alignments: [:decimal('.')] }, byte_count)
  expect layout.column(0) == [4, 2, 0, 3] and layout.column(1) == [11, 11, 11, 11]
}

test "a lead is at most its cell's width" {
  layout = Layout(
    "7.5\t|\n1.25\t|",
    Options { alignments: [:decimal('.')] },
    text => if text == "7" { 50 } else { text.size },
  )
  expect layout.column(0) == [0, 2] and layout.column(1) == [7, 7]
}

test "a bad width for a lead fails an edit" {
  var layout = Layout("a\t1.5", Options { alignments: [:left, :decimal('.')] }, byte_count)
  before = copy layout
  width = each(-1, 0x1_0000_0000)
  expect layout.insert(0, ["b\t3", "c\t2.5"], text => if text == "2" {
    width
  } else {
    text.size
  }) fails Problem.bad_width(1, width)

  expect layout == before
}

test "the largest lead and tail add up exactly" {
  most = 0xffff_ffff
  options = Options { alignments: [:decimal('.')], gap: most }
  layout = Layout("1\t|\n.1\t|", options, text => if text.is_empty() { 0 } else { most })
  expect layout.column(0) == [0, most] and layout.column(1) == [3 * most, 3 * most]
}

expect DecimalPoint.of(';') is none
