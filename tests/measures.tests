// Tests with a caller's own measure.
import elastic { Cell, Layout, Options }
import ./helpers { NoGlyph, positions }

// A proportional font, in which "i" is narrow and "m" is wide.
fn font_width(text: Str) -> Int {
  10 * text.char_count() - 6 * text.count("i") + 5 * text.count("m")
}

test "proportional type gets positions" {
  layout = Layout("iii\tx\ty\nmm\tz", Options { gap: 8 }, font_width)
  expect layout.cells(0) == [
    Cell { text: "iii", offset: 0, x: 0 },
    Cell { text: "x", offset: 4, x: 38 },
    Cell { text: "y", offset: 6, x: 56 },
  ]

  expect positions(layout, 1) == [0, 38]
}

test "the largest widths add up exactly" {
  layout = Layout("a\tb\tc", Options { gap: 0xffff_ffff }, _ => 0xffff_ffff)
  expect positions(layout, 0) == [0, 2 * 0xffff_ffff, 4 * 0xffff_ffff]
}

port Font {
  width(text: Str) within 1s -> wide(Int)
}

type FakeFont {}

FakeFont is Font {
  fn width(self, text: Str) -> Font.width { :wide(font_width(text)) }
}

fn cached_width(edit cache: Map<Text, Int>, text: Str) -> Int {
  if cache.get(text) is some(known) { return known }
  :wide(width) = Font.width(text) else fail NoGlyph {}
  cache[text] = width
  width
}

test "a measure can use a port and keep a cache" with Font = FakeFont {} {
  var cache = Map<Text, Int>()
  var layout = Layout("iii\tx\niii\ty", Options {}, text => cached_width(edit cache, text))
  expect Font.width.calls.size == 1 and positions(layout, 0) == [0, 13]

  Font.width.answer_next(each(:timed_out, :canceled))
  expect layout.insert(
    1,
    ["iii\t", "mm\t"],
    text => cached_width(edit cache, text),
  ) fails NoGlyph {}
  expect layout.line_count() == 2 and positions(layout, 0) == [0, 13]

  layout.insert(1, ["iii\t", "mm\t"], text => cached_width(edit cache, text))
  expect layout.line_count() == 4 and positions(layout, 0) == [0, 31]
}
