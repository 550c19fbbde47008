// Tests of edits, and of the ranges that they return.
import elastic { Layout, Options, Problem, Span }
import unicode
import ./helpers { NoGlyph, byte_count, recorded }

const table_text = "top\na\t1\nbbb\t2\nc\t3\nend"

fn sample_table() -> Layout { Layout(table_text, Options {}, unicode.display_width) }

test "a wider cell moves its whole run, and nothing else" {
  var layout = sample_table()
  expect layout.replace(2, 3, ["bbbb\t2"], unicode.display_width) == Span { start: 1, end: 4 }
  expect layout.padded_text() == "top\na    1\nbbbb 2\nc    3\nend"
}

test "an edit that leaves the widths alone moves no other line" {
  var layout = sample_table()
  expect layout.replace(1, 2, ["aa\t1"], unicode.display_width) == Span { start: 1, end: 2 }
  expect layout.remove(1, 2) == Span { start: 1, end: 1 }
}

test "removing the widest cell narrows its run" {
  var layout = sample_table()
  expect layout.remove(2, 3) == Span { start: 1, end: 3 }
  expect layout.padded_text() == "top\na 1\nc 3\nend"
}

test "a plain line splits a run, and removing it joins the halves" {
  var layout = sample_table()
  expect layout.insert(3, [""], unicode.display_width) == Span { start: 3, end: 5 }
  expect layout.padded_line(4) == "c 3"
  expect layout.remove(3, 4) == Span { start: 3, end: 4 }
  expect layout.padded_line(3) == "c   3"
}

test "a layout can be emptied and filled again" {
  var layout = sample_table()
  layout.remove(0, 5)
  expect layout.line_count() == 0 and layout.padded_text() == ""
  layout.insert(0, ["a\tb"], unicode.display_width)
  expect layout.padded_text() == "a b"
}

test "an edit leaves a copy of the layout alone" {
  var layout = Layout("a\tx\nb\ty", Options {}, byte_count)
  earlier = copy layout
  layout.replace(0, 1, ["aaaa\tx"], byte_count)
  expect layout.padded_line(1) == "b    y" and earlier.padded_line(1) == "b y"
}

test "an edit measures only the new text" {
  var layout = sample_table(), measured = List<Text>()
  layout.replace(2, 3, ["new\tcells\there"], text => recorded(edit measured, text))
  expect measured == ["new", "cells"]
}

fn strict_width(text: Str) -> Int {
  if text.has('?') { fail NoGlyph {} }
  text.size
}

test "an edit that fails changes nothing" {
  var layout = sample_table()
  expect layout.replace(1, 3, ["wider\t", "?\t"], strict_width) fails NoGlyph {}
  expect layout.replace(1, 3, ["wider\t", "\n"], byte_count) fails Problem.line_feed(1)
  expect layout.insert(1, ["a\t"], _ => -1) fails Problem.bad_width(0, -1)
  (start, end) = each((-1, 0), (3, 2), (0, 6), (6, 6), (Int.min_value(), Int.max_value()))
  expect layout.remove(start, end) fails Problem.out_of_range(start, end, 5)
  expect layout == sample_table()
}
