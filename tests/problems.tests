// Tests of the Problems that a call can fail with.
import elastic { Layout, Options, Problem, Span }
import ./helpers { byte_count }

test "a width that's out of range is refused" {
  width = each(-1, 0x1_0000_0000)
  expect Layout("a\nb\tc", Options {}, _ => width) fails Problem.bad_width(1, width)
}

test "a line with a line feed in it is refused" {
  expect Layout.from_lines(["a", "b\nc"], Options {}, byte_count) fails Problem.line_feed(1)
}

// Returns the text of the Problem that an edit of two lines fails with.
fn problem_text(make_edit: fn(edit Layout) -> Span fails Problem) -> Text? {
  var layout = Layout("a\nb", Options {}, byte_count)
  _ = make_edit(edit layout) catch problem { return "{problem}" }
  none
}

test "a Problem's text says what was wrong" {
  expect problem_text((edit layout) => layout.remove(2, 1))
    == "2..1 isn't a range within lines 0..2"
  expect problem_text((edit layout) => layout.insert(0, ["a", "b\nc"], byte_count))
    == "the line at index 1 has a line feed in it"
  expect problem_text((edit layout) => layout.insert(0, ["a\tx"], _ => -1))
    == "a cell of the line at index 0 was measured as -1 wide"
}
