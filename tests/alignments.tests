// Tests of right, centered and decimal columns.
import elastic { Layout, Marker, Options, Span, align }

fn byte_count(text: Str) -> Int { text.size }

// Returns the x of one column's cell in each line.
fn Layout.column(self, column: Int) -> List<Int> {
  List.filled_by(@line_count(), line => @cells(line)[column].x)
}

test "a right cell ends at its column's edge" {
  expect align("1\ta\n100\tb\n\tc", Options { alignments: [:right] }) == "  1 a\n100 b\n    c"
}

test "a centered cell has an odd unit on its right" {
  layout = Layout("a\t|\nbb\t|\ncccc\t|\n\t|", Options { alignments: [:center] }, byte_count)
  expect layout.padded_text() == " a   |\n bb  |\ncccc |\n     |"
  expect layout.column(0) == [1, 1, 0, 2]
}

test "the minimum width moves a column's edge" {
  options = Options { alignments: [:right, :center], min_width: 6 }
  expect align("a\tb\tc", options) == "    a   b   c"
}

test "columns beyond the list are left" {
  expect align("a\tb\t|\naa\tbb\t|", Options { alignments: [:right] }) == " a b  |\naa bb |"
}

test "a byte-order mark stays before the spaces" {
  expect align("\u{feff}7\tx\n100\ty", Options { alignments: [:right] }) == "\u{feff}  7 x\n100 y"
}

test "a line doesn't move if one column's change makes up for another's" {
  options = Options { alignments: [:left, :right] }
  var layout = Layout("ab\t1\t|\nabc\t1000\t|\na\t22\t|", options, byte_count)
  expect layout.replace(1, 2, ["abcde\t10\t|"], byte_count) == Span { start: 1, end: 2 }
}
