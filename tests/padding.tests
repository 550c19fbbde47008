// Tests that only padding changes, and that it brings each cell to its position.
import elastic { Layout, Marker, Options, Quote, align }
import ./helpers { colon, equals, slashes }

table Token       | text: Str {
  letter          | "a"
  wide            | "日"
  space           | " "
  tab             | "\t"
  feed            | "\n"
  carriage_return | "\r"
  slash           | "/"
  equals          | "="
  colon           | ":"
}

fn text_of(tokens: [Token]) -> Text {
  var text = ""
  for token in tokens { text.add(token.text) }
  text
}

fn without_blanks(text: Str) -> Text { text.replace(" ", "").replace("\t", "") }

test "only padding changes, whatever the markers" (
  text: Text,
  markers: List<Marker>,
  quotes: List<Quote>,
) {
  expect without_blanks(align(text, Options { markers, quotes })) == without_blanks(text)
}

test "each cell is drawn whole, at its position" (tokens: List<Token>, gap: u8, min_width: u8) {
  options = Options { markers: [slashes, equals, colon], gap, min_width }
  text = text_of(tokens)
  layout = Layout(text, options, cell => cell.char_count())
  expect without_blanks(layout.padded_text()) == without_blanks(text)
  for line in 0..layout.line_count() {
    var drawn = "", text_end = 0
    for cell in layout.cells(line) {
      expect layout.source(line)[cell.offset..].starts_with(cell.text)
      expect drawn.char_count() <= cell.x
      drawn = drawn.pad_end(cell.x) + cell.text
      if not cell.text.is_empty() { text_end = drawn.size }
    }

    drawn.truncate(text_end)
    if layout.source(line).ends_with("\r") { drawn.add("\r") }
    expect layout.padded_line(line) == drawn
  }
}

// Tabs become spaces, so a text that has them has fewer columns the second time.
test "aligning at markers a second time changes nothing" (tokens: List<Token>) {
  options = Options { markers: [slashes, equals, colon] }
  once = align(text_of(tokens.filter(token => token is not :tab)), options)
  expect align(once, options) == once
}
