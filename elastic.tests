import ./tests/helpers { byte_count, positions, recorded }

// A proportional font, in which "i" is narrow and "m" is wide.
fn font_width(text: Str) -> Int {
  10 * text.char_count() - 6 * text.count("i") + 5 * text.count("m")
}

test "each column is as wide as its widest cell, plus the gap" {
  expect align("a\tbbb\tc\ndddd\te\tf") == "a    bbb c\ndddd e   f"
}

test "a line without a column ends its run" {
  expect align("a\tb\nlong\tc\nplain\nd\te") == "a    b\nlong c\nplain\nd e"
}

test "a line's last cell widens no column" {
  expect align("a\tvery long\nb\tc\td") == "a very long\nb c d"
}

test "an indenting tab is as wide as the minimum" {
  expect align("if\n\tx\n\t\ty", Options { min_width: 4 }) == "if\n    x\n        y"
}

test "an indenting tab is wider if it shares a column with wider text" {
  text = "if x:\t# why\n\ty = 1\n\n\tz = 2"
  layout = Layout(text, Options { min_width: 4 }, byte_count)
  expect positions(layout, 1) == [0, 6] and positions(layout, 3) == [0, 4]
}

test "line endings, and text without tabs, come through as they are" {
  text = each("", "\n", "a  b \n\n", "a\r\nb\r\n", "a\rb")
  expect align(text) == text
}

test "a carriage return is kept, but isn't in a cell" {
  layout = Layout("a\tb\r\nccc\t\r\n", Options {}, unicode.display_width)
  expect layout.padded_text() == "a   b\r\nccc\r\n"
  expect layout.line_count() == 3 and layout.source(0) == "a\tb\r"
  expect layout.cells(1).map(cell => cell.text) == ["ccc", ""]
}

test "wide and combining characters are aligned as a terminal shows them" {
  expect align("日本\t1\ne\u{301}\t2") == "日本 1\ne\u{301}    2"
}

test "proportional type gets positions" {
  layout = Layout("iii\tx\ty\nmm\tz", Options { gap: 8 }, font_width)
  expect layout.cells(0) == [
    Cell { text: "iii", offset: 0, x: 0 },
    Cell { text: "x", offset: 4, x: 38 },
    Cell { text: "y", offset: 6, x: 56 },
  ]

  expect positions(layout, 1) == [0, 38]
}

test "the largest widths add up exactly" {
  layout = Layout("a\tb\tc", Options { gap: 0xffff_ffff }, _ => 0xffff_ffff)
  expect positions(layout, 0) == [0, 2 * 0xffff_ffff, 4 * 0xffff_ffff]
}

test "a width that's out of range is refused" {
  width = each(-1, 0x1_0000_0000)
  expect Layout("a\nb\tc", Options {}, _ => width) fails Problem.bad_width(1, width)
}

test "a line with a line feed in it is refused" {
  expect Layout.from_lines(["a", "b\nc"], Options {}, font_width) fails Problem.line_feed(1)
}

const table_text = "top\na\t1\nbbb\t2\nc\t3\nend"

fn sample_table() -> Layout { Layout(table_text, Options {}, unicode.display_width) }

test "a wider cell moves its whole run, and nothing else" {
  var layout = sample_table()
  expect layout.replace(2, 3, ["bbbb\t2"], unicode.display_width) == Span { start: 1, end: 4 }
  expect layout.padded_text() == "top\na    1\nbbbb 2\nc    3\nend"
}

test "an edit that leaves the widths alone moves no other line" {
  var layout = sample_table()
  expect layout.replace(1, 2, ["aa\t1"], unicode.display_width) == Span { start: 1, end: 2 }
  expect layout.remove(1, 2) == Span { start: 1, end: 1 }
}

test "removing the widest cell narrows its run" {
  var layout = sample_table()
  expect layout.remove(2, 3) == Span { start: 1, end: 3 }
  expect layout.padded_text() == "top\na 1\nc 3\nend"
}

test "a plain line splits a run, and removing it joins the halves" {
  var layout = sample_table()
  expect layout.insert(3, [""], unicode.display_width) == Span { start: 3, end: 5 }
  expect layout.padded_line(4) == "c 3"
  expect layout.remove(3, 4) == Span { start: 3, end: 4 }
  expect layout.padded_line(3) == "c   3"
}

test "a layout can be emptied and filled again" {
  var layout = sample_table()
  layout.remove(0, 5)
  expect layout.line_count() == 0 and layout.padded_text() == ""
  layout.insert(0, ["a\tb"], unicode.display_width)
  expect layout.padded_text() == "a b"
}

test "an edit leaves a copy of the layout alone" {
  var layout = Layout("a\tx\nb\ty", Options {}, byte_count)
  earlier = copy layout
  layout.replace(0, 1, ["aaaa\tx"], byte_count)
  expect layout.padded_line(1) == "b    y" and earlier.padded_line(1) == "b y"
}

test "an edit measures only the new text" {
  var layout = sample_table(), measured = List<Text>()
  layout.replace(2, 3, ["new\tcells\there"], text => recorded(edit measured, text))
  expect measured == ["new", "cells"]
}

data NoGlyph {}

fn strict_width(text: Str) -> Int {
  if text.has('?') { fail NoGlyph {} }
  text.size
}

test "an edit that fails changes nothing" {
  var layout = sample_table()
  expect layout.replace(1, 3, ["wider\t", "?\t"], strict_width) fails NoGlyph {}
  expect layout.replace(1, 3, ["wider\t", "\n"], font_width) fails Problem.line_feed(1)
  expect layout.insert(1, ["a\t"], _ => -1) fails Problem.bad_width(0, -1)
  (start, end) = each((-1, 0), (3, 2), (0, 6), (6, 6), (Int.min_value(), Int.max_value()))
  expect layout.remove(start, end) fails Problem.out_of_range(start, end, 5)
  expect layout == sample_table()
}

// Returns the text of the Problem that an edit of two lines fails with.
fn problem_text(make_edit: fn(edit Layout) -> Span fails Problem) -> Text? {
  var layout = Layout("a\nb", Options {}, byte_count)
  _ = make_edit(edit layout) catch problem { return "{problem}" }
  none
}

test "a Problem's text says what was wrong" {
  expect problem_text((edit layout) => layout.remove(2, 1))
    == "2..1 isn't a range within lines 0..2"
  expect problem_text((edit layout) => layout.insert(0, ["a", "b\nc"], byte_count))
    == "the line at index 1 has a line feed in it"
  expect problem_text((edit layout) => layout.insert(0, ["a\tx"], _ => -1))
    == "a cell of the line at index 0 was measured as -1 wide"
}

port Font {
  width(text: Str) within 1s -> wide(Int)
}

type FakeFont {}

FakeFont is Font {
  fn width(self, text: Str) -> Font.width { :wide(font_width(text)) }
}

fn cached_width(edit cache: Map<Text, Int>, text: Str) -> Int {
  if cache.get(text) is some(known) { return known }
  :wide(width) = Font.width(text) else fail NoGlyph {}
  cache[text] = width
  width
}

test "a measure can use a port and keep a cache" with Font = FakeFont {} {
  var cache = Map<Text, Int>()
  var layout = Layout("iii\tx\niii\ty", Options {}, text => cached_width(edit cache, text))
  expect Font.width.calls.size == 1 and positions(layout, 0) == [0, 13]

  Font.width.answer_next(each(:timed_out, :canceled))
  expect layout.insert(
    1,
    ["iii\t", "mm\t"],
    text => cached_width(edit cache, text),
  ) fails NoGlyph {}
  expect layout.line_count() == 2 and positions(layout, 0) == [0, 13]

  layout.insert(1, ["iii\t", "mm\t"], text => cached_width(edit cache, text))
  expect layout.line_count() == 4 and positions(layout, 0) == [0, 31]
}
