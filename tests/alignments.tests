// Tests of right, centered and decimal columns.
import elastic { Layout, Marker, Options, Problem, Span, align }

fn byte_count(text: Str) -> Int { text.size }

// Returns the x of one column's cell in each line.
fn Layout.column(self, column: Int) -> List<Int> {
  List.filled_by(@line_count(), line => @cells(line)[column].x)
}

test "a right cell ends at its column's edge" {
  expect align("1\ta\n100\tb\n\tc", Options { alignments: [:right] }) == "  1 a\n100 b\n    c"
}

test "a centered cell has an odd unit on its right" {
  layout = Layout("a\t|\nbb\t|\ncccc\t|\n\t|", Options { alignments: [:center] }, byte_count)
  expect layout.padded_text() == " a   |\n bb  |\ncccc |\n     |"
  expect layout.column(0) == [1, 1, 0, 2]
}

test "the minimum width moves a column's edge" {
  options = Options { alignments: [:right, :center], min_width: 6 }
  expect align("a\tb\tc", options) == "    a   b   c"
}

test "columns beyond the list are left" {
  expect align("a\tb\t|\naa\tbb\t|", Options { alignments: [:right] }) == " a b  |\naa bb |"
}

test "a byte-order mark stays before the spaces" {
  expect align("\u{feff}7\tx\n100\ty", Options { alignments: [:right] }) == "\u{feff}  7 x\n100 y"
}

// Returns the texts that laying out a text measures.
fn measured_in(text: Str, options: Options) -> List<Text> {
  var measured = List<Text>()
  _ = Layout(text, options, cell => {
    measured.push(cell)
    cell.size
  })

  measured
}

test "a last cell is in its column, unless that's left" {
  text = "Espresso\t2\t5.00\nAlmond croissant\t12\t42.00\t*\nTotal\t\t147.00"
  options = Options { alignments: [:left, :right, :right], gap: 2 }
  layout = Layout(text, options, byte_count)
  expect layout.padded_text() == """
    Espresso           2    5.00
    Almond croissant  12   42.00  *
    Total                 147.00
    """
  expect layout.cells(2)[1].x == 20 and not measured_in(text, options).has("*")
}

const colon_and_hash: List<Marker> = [Marker { text: ":", padding: :after }, Marker { text: "#" }]

test "the end of a line matches any marker, and a line that isn't split is in no column" {
  text = "a: 1\nbb: 200 # x\nc: 30\n----\nd: 4"
  options = Options { alignments: [:right, :right], markers: colon_and_hash }
  layout = Layout(text, options, byte_count)
  expect layout.padded_text() == " a:   1\nbb: 200 # x\n c:  30\n----\nd: 4"
  expect layout.cells(3)[0].x == 0 and not measured_in(text, options).has("----")
}

test "a last cell joins columns that end differently, but only if those to its left match" {
  options = Options { alignments: [:left, :right], markers: colon_and_hash }
  expect align("a\t1\tx\nb\t2\nc\t300 # y", options) == "a   1 x\nb   2\nc 300 # y"
  expect align("a\t1\tx\nc\t300 # y", options) == "a 1 x\nc 300 # y"
  expect align("a\t1\nb: 200", options) == "a 1\nb: 200"
}

test "an empty last cell is brought to its x, and no spaces follow a last cell" {
  expect align("a\t\nb\t100", Options { alignments: [:left, :right] }) == "a    \nb 100"
  expect align("a\t1\nb\t100", Options { alignments: [:left, :center] }) == "a  1\nb 100"
}

test "a byte-order mark and line endings stay where they are" {
  expect align("\u{feff}7\tx\r\n100\tyy\r\n", Options { alignments: [:right, :right] })
    == "\u{feff}  7  x\r\n100 yy\r\n"
}

const prices = "ab\t1\nabc\t1000\na\t22"

test "columns that change width and move no cell don't extend the range" {
  var layout = Layout(prices, Options { alignments: [:left, :right] }, byte_count)
  expect layout.column(1) == [7, 4, 6]

  var measured = List<Text>()
  redraw = layout.replace(1, 2, ["abcde\t10"], text => {
    measured.push(text)
    text.size
  })

  expect redraw == Span { start: 1, end: 2 } and layout.column(1) == [7, 6, 6]
  expect measured == ["abcde", "10"]
}

fn without_question_mark(text: Str) -> Int {
  if text == "?" { -1 } else { text.size }
}

test "a bad width for a last cell fails an edit, unless its column is left" {
  var layout = Layout(prices, Options { alignments: [:left, :right] }, without_question_mark)
  before = copy layout
  expect layout.insert(1, ["a\t?"], without_question_mark) fails Problem.bad_width(0, -1)
  expect layout == before

  layout = Layout(prices, Options { alignments: [:left, :left] }, without_question_mark)
  expect layout.insert(1, ["a\t?"], without_question_mark) == Span { start: 1, end: 2 }
}
