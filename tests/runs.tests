// Tests of which lines share a column, and of how wide it is.
import elastic { Layout, Options, align }
import ./helpers { byte_count, equals, positions, slashes }

test "each column is as wide as its widest cell, plus the gap" {
  expect align("a\tbbb\tc\ndddd\te\tf") == "a    bbb c\ndddd e   f"
}

test "a line without a column ends its run" {
  expect align("a\tb\nlong\tc\nplain\nd\te") == "a    b\nlong c\nplain\nd e"
}

test "a line's last cell doesn't widen a left column" {
  expect align("a\tvery long\nb\tc\td") == "a very long\nb c d"
}

test "an indenting tab with no text in its column is as wide as the minimum" {
  expect align("if\n\tx\n\t\ty", Options { min_width: 4 }) == "if\n    x\n        y"
}

test "an indenting tab is wider if it shares a column with wider text" {
  text = "if x:\t# why\n\ty = 1\n\n\tz = 2"
  layout = Layout(text, Options { min_width: 4 }, byte_count)
  expect positions(layout, 1) == [0, 6] and positions(layout, 3) == [0, 4]
}

test "different markers share no column" {
  text = "a = 1 // x\nbb = 22 // y\nlong() // z"
  expect align(text, Options { markers: [equals, slashes] })
    == "a  = 1  // x\nbb = 22 // y\nlong() // z"
}
