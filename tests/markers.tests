import elastic { Cell, Layout, Marker, MarkerText, Options, Quote, Span, align }
import random
import ./generators { random_options, random_source }
import ./helpers { byte_count, colon, comment, equals, recorded, slashes, split }
import ./plain_split { split_plainly }

test "padding before a marker lines the markers up" {
  expect align("a() // 1\nlong()// 2", Options { markers: [slashes] }) == "a()    // 1\nlong() // 2"
}

test "padding after a marker lines up what follows it" {
  expect align("a: 1\nlong:2", Options { markers: [colon] }) == "a:    1\nlong: 2"
}

test "old padding shrinks, but spaces on the marker's other side stay" {
  options = Options { markers: [slashes, colon] }
  expect align("a     //  1\nb  :    2", options) == "a //  1\nb  : 2"
}

test "a marker with no text on its padded side is left alone" {
  text = each("    // note", "// note", "label:", "label:\r", ":")
  expect align(text, Options { markers: [slashes, colon] }) == text
}

test "a byte-order mark doesn't make a file's first comment a trailing one" {
  text = "\u{feff}// Copyright\nusing System; // for Console"
  expect align(text, Options { markers: [slashes] }) == text
}

test "a marker beside a tab makes no second column" {
  expect split("a:\t// b", Options { markers: [slashes, colon] }) == ["a:", "// b"]
}

test "markers that touch make cells of their own" {
  expect split("a::b==c", Options { markers: [colon, equals] }) == ["a:", ":", "b", "=", "=c"]
}

test "the longest marker wins, wherever it's listed" {
  arrow = Marker { text: "=>" }
  markers: List<Marker> = if each(true, false) { [equals, arrow] } else { [arrow, equals] }
  expect align("a => 1\nlong = 2", Options { markers }) == "a => 1\nlong = 2"
}

test "different markers share no column" {
  text = "a = 1 // x\nbb = 22 // y\nlong() // z"
  expect align(text, Options { markers: [equals, slashes] })
    == "a  = 1  // x\nbb = 22 // y\nlong() // z"
}

test "a marker needn't be ASCII" {
  expect split("é←a→b", Options { markers: [Marker { text: "→" }] }) == ["é←a", "→b"]
}

test "a marker isn't padded away from the rest of its character" {
  (character, marker) = each(
    ("=\u{338}", Marker { text: "=", padding: :after }),  // This is ≠, as NFD spells it.
    ("➡\u{fe0f}", Marker { text: "➡", padding: :after }),
    ("🚶\u{200d}➡\u{fe0f}", Marker { text: "➡" }),
  )

  text = "a {character} b"
  expect align(text, Options { markers: [marker] }) == text
}

test "a marker that could be taken for padding is refused" {
  expect MarkerText.of(each("", " ", " #", "# ", "a\tb", "\n", "\r")) is none
  expect MarkerText.of("not in") is not none
}

const code = Options {
  markers: [
    Marker { text: "=", needs_space: true },
    Marker { text: ":", padding: :after, needs_space: true },
    comment,
  ],
  quotes: ['"', '\''],
}

test "a marker that needs a space splits no operator or time" {
  expect split("a <= b == c", code) == ["a <= b", "== c"]
  expect split("at: 12:30", code) == ["at:", "12:30"]
}

// Such a marker makes no cut of its own, so it only shows by hiding the `=` that follows.
test "a tab or the edge of the line will do for a marker that needs a space" {
  hash = Marker { text: "#", needs_space: true, is_final: true }
  options = Options { markers: [hash, equals] }
  expect split("a\t# b = c", options) == ["a", "# b = c"]
  expect split("# b = c", options) == ["# b = c"]
  expect split("a# b = c", options) == ["a# b", "= c"]
}

test "a tab or the end of the line will do after a marker too" {
  label = Marker { text: "=:", padding: :after, needs_space: true }
  options = Options { markers: [equals, label] }
  expect split("a =:\tb", options) == ["a =:", "b"]
  expect split("a =:" + each("", "\r"), options) == ["a =:"]
  expect split("a =:b", options) == ["a", "=:b"]
}

test "of two markers with the same text, the first that applies is used" {
  spaced = Marker { text: "=", padding: :after, needs_space: true }
  expect split("a = b", Options { markers: [spaced, equals] }) == ["a =", "b"]
  expect split("a = b", Options { markers: [equals, spaced] }) == ["a", "= b"]
  expect split("a =b", Options { markers: [spaced, equals] }) == ["a", "=b"]
}

test "two markers with the same text are still different markers" {
  options = Options { markers: [Marker { ..colon, needs_space: true }, colon] }
  cells = Layout("a: b:", options, byte_count).cells(0)
  expect cells[2..] == [Cell { text: "", offset: 5, x: 6 }]
  expect split("a:b:", options) == ["a:", "b:"]

  layout = Layout("a: 1\nlong:2", options, byte_count)
  expect layout.cells(0)[1].x == 3 and layout.cells(1)[1].x == 6
}

test "a row with an empty first cell slips left, if its marker is padded before" {
  options = Options { markers: [Marker { text: "|" }] }
  layout = Layout("Payee|Debit|Credit\nRent|950.00|\n||20.00", options, byte_count)
  expect layout.cells(0).map(cell => (cell.text, cell.x))
    == [("Payee", 0), ("|Debit", 6), ("|Credit", 14)]
  expect layout.cells(2).map(cell => (cell.text, cell.x)) == [("|", 0), ("|20.00", 6)]
}

test "a marker that's padded after can be final" {
  options = Options { markers: [Marker { ..colon, is_final: true }, equals] }
  expect split("url: http://a?b=c", options) == ["url:", "http://a?b=c"]
  expect split("url:\thttp://a?b=c", options) == ["url:", "http://a?b=c"]
}

test "no marker counts after a final one, but a tab does" {
  expect split("a = 1 // b = 2 // c\td", code) == ["a", "= 1", "// b = 2 // c", "d"]
  expect split("  // b = 2", code) == ["  // b = 2"]
}

test "no marker counts in a string" {
  string = each(`"a // b"`, `"a \" // b"`, `"a \\"`, `'a " // b'`, `""`)
  expect split("f({string}) // it's", code) == ["f({string})", "// it's"]
}

test "a string that isn't closed takes the rest of its line, and no more" {
  expect align("\"a  // b\\\nc  // d", code) == "\"a  // b\\\nc // d"
}

test "a tab in a string comes through, and is 0 wide" {
  options = Options { markers: [comment], quotes: ['"'] }
  expect align("sep = \"\t\" // a tab\nname = \"xy\" // who", options)
    == "sep = \"\t\"    // a tab\nname = \"xy\" // who"
}

test "a tab in a closed string doesn't split it" {
  expect split("'a\tb = c' = d", code) == ["'a\tb = c'", "= d"]
}

test "a tab in a string is measured with its cell" {
  lines = ["\"a\tb\"\tc", "longer one\td"]
  var measured = List<Text>()
  layout =
    Layout.from_lines(lines, Options { quotes: ['"'] }, text => recorded(edit measured, text))
  expect measured == ["\"a\tb\"", "longer one"]
  expect layout.cells(0)
    == [Cell { text: "\"a\tb\"", offset: 0, x: 0 }, Cell { text: "c", offset: 6, x: 11 }]
}

test "with no quotes set, every tab splits" {
  layout = Layout("\"a\tb\"\tc\nlonger one\td", Options {}, byte_count)
  expect layout.cells(0).map(cell => (cell.text, cell.x)) == [("\"a", 0), ("b\"", 11), ("c", 14)]
}

test "a lone apostrophe doesn't cost a line its tabs" {
  expect align("Baker's dozen\t3.00\nTea\t2.50", Options { quotes: ['\''] })
    == "Baker's dozen 3.00\nTea           2.50"
}

test "each line is read by itself, so its quotes are taken at face value" {
  expect split("Baker's\tCook's\t3.00", code) == ["Baker's\tCook's", "3.00"]
  expect align("\"first\na\tb\nlast\"", code) == "\"first\na b\nlast\""
}

test "after a quote that isn't closed, tabs and strings count, but markers don't" {
  expect split("'a\tb = \"c\td\" // e", code) == ["'a", "b = \"c\td\" // e"]
  expect split("'a // \"b\tc\"\td", code) == ["'a // \"b\tc\"", "d"]
}

test "a string after a lone apostrophe keeps its tab" {
  options = Options { markers: [comment], quotes: ['"', '\''] }
  statement = "const SEP: &'static str = \"\t\";"
  expect align(statement, options) == statement

  layout = Layout(statement + "\t// a tab", options, byte_count)
  expect layout.cells(0).map(cell => (cell.text, cell.x)) == [(statement, 0), ("// a tab", 31)]
  expect split("it's \"a\tb\" // c", options) == ["it's \"a\tb\" // c"]
}

test "two different quotes that aren't closed don't cost a line its tabs" {
  layout = Layout("Baker's 9\" pie\t3.00", Options { quotes: ['"', '\''] }, byte_count)
  expect layout.cells(0).map(cell => (cell.text, cell.x)) == [("Baker's 9\" pie", 0), ("3.00", 15)]
}

test "a backslash can keep a string open, but makes no difference to a tab" {
  options = Options { quotes: ['"'] }
  expect split(`"a\"` + "\tb\"\tc", options) == [`"a\"` + "\tb\"", "c"]
  expect split(`"a\` + "\tb\"\tc", options) == [`"a\` + "\tb\"", "c"]
  expect split(`"a\\"` + "\tb\"\tc", options) == [`"a\\"`, `b"`, "c"]
  expect split("\"a\tb" + `\"`, options) == [`"a`, `b\"`]
}

test "a quote in a comment opens no string" {
  options = Options { markers: [comment], quotes: ['"'] }
  expect split("f(\"\t\") // \"a\tb\"", options) == ["f(\"\t\")", "// \"a", "b\""]
}

test "closing a string takes its tab out of the run" {
  var layout = Layout("\"abcdef\tg\nx\ty", Options { quotes: ['"'] }, byte_count)
  expect layout.cells(1)[1].x == 8

  var measured = List<Text>()
  redraw = layout.replace(0, 1, ["\"abcdef\tg\""], text => recorded(edit measured, text))
  expect redraw == Span { start: 0, end: 2 } and measured.is_empty()
  expect layout.cells(0).size == 1 and layout.cells(1)[1].x == 2
}

test "a quote opens a string even if a marker begins with it, or has it further in" {
  options = Options {
    markers: [Marker { text: "'" }, Marker { text: "#'" }, equals],
    quotes: ['\''],
  }

  expect split("a ' b = c", options) == ["a ' b = c"]
  expect split("a #' b = c", options) == ["a", "#' b = c"]
  expect split("a #'\tb'", options) == ["a", "#'\tb'"]
}

const attribute = Marker { text: `="` }

test "a marker with a quote in it never counts if it's padded after, so a shorter one may" {
  after = Marker { ..attribute, padding: :after }
  shorter = Marker { ..equals, padding: :after }
  expect align(`a="x"`, Options { markers: [after], quotes: ['"'] }) == `a="x"`
  expect split(`a="x"`, Options { markers: [after], quotes: ['"'] }) == [`a="x"`]
  expect align(`a="x"`, Options { markers: [after, shorter], quotes: ['"'] }) == `a= "x"`
  expect align(`a="x"`, Options { markers: [after] }) == `a=" x"`
}

test "a quote opens a string inside a marker that's padded before" {
  options = Options { markers: [attribute, comment], quotes: ['"'] }
  expect align(`a="http://x"// c`, options) == `a ="http://x" // c`
  expect split("a=\"b // c\td", options) == ["a", `="b // c`, "d"]
}

test "a marker stays whole if a string closes inside it" {
  options = Options { markers: [Marker { text: `=""=` }, equals], quotes: ['"'] }
  expect split(`a=""=b=c`, options) == ["a", `=""=b`, "=c"]
}

test "a quote inside a final marker opens no string" {
  doc = Marker { text: "#'", is_final: true }
  line = "f() #' a\tit's"
  expect split(line, Options { markers: [doc], quotes: ['\''] }) == ["f()", "#' a", "it's"]
  expect split(line, Options { markers: [Marker { ..doc, padding: :after }], quotes: ['\''] })
    == ["f() #'", "a", "it's"]
}

test "padding after a final marker that ends in a quote changes the string" {
  marker = Marker { ..attribute, padding: :after, is_final: true }
  expect align(`a="x"`, Options { markers: [marker], quotes: ['"'] }) == `a=" x"`
}

test "a stray quote that pairs with a later one lets a string change" {
  options = Options { markers: [slashes], quotes: ['"'] }
  expect align(`f('"', "http://x")`, options) == `f('"', "http: //x")`
}

fn check_split(source: Str, options: Options) {
  cells = Layout(source, options, byte_count).cells(0)
  plain = split_plainly(source, options)
  expect cells.map(cell => copy cell.text) == plain.cells
  expect cells.map(cell => cell.offset) == plain.offsets
}

test "random lines split as the plain version splits them" (seed: u32) {
  var rng = random.new(seed)
  for _ in 0..100 {
    check_split(random_source(edit rng), random_options(edit rng))
  }
}

table Token       | text: Str {
  letter          | "a"
  wide            | "日"
  space           | " "
  tab             | "\t"
  feed            | "\n"
  carriage_return | "\r"
  slash           | "/"
  equals          | "="
  colon           | ":"
}

fn text_of(tokens: [Token]) -> Text {
  var text = ""
  for token in tokens { text.add(token.text) }
  text
}

fn without_blanks(text: Str) -> Text { text.replace(" ", "").replace("\t", "") }

test "only padding changes, whatever the markers" (
  text: Text,
  markers: List<Marker>,
  quotes: List<Quote>,
) {
  expect without_blanks(align(text, Options { markers, quotes })) == without_blanks(text)
}

test "each cell is drawn whole, at its position" (tokens: List<Token>, gap: u8, min_width: u8) {
  options = Options { markers: [slashes, equals, colon], gap, min_width }
  text = text_of(tokens)
  layout = Layout(text, options, cell => cell.char_count())
  expect without_blanks(layout.padded_text()) == without_blanks(text)
  for line in 0..layout.line_count() {
    var drawn = "", text_end = 0
    for cell in layout.cells(line) {
      expect layout.source(line)[cell.offset..].starts_with(cell.text)
      expect drawn.char_count() <= cell.x
      drawn = drawn.pad_end(cell.x) + cell.text
      if not cell.text.is_empty() { text_end = drawn.size }
    }

    drawn.truncate(text_end)
    if layout.source(line).ends_with("\r") { drawn.add("\r") }
    expect layout.padded_line(line) == drawn
  }
}

// Tabs become spaces, so a text that has them has fewer columns the second time.
test "aligning at markers a second time changes nothing" (tokens: List<Token>) {
  options = Options { markers: [slashes, equals, colon] }
  once = align(text_of(tokens.filter(token => token is not :tab)), options)
  expect align(once, options) == once
}

test "a text is aligned the same with a byte-order mark as without" (seed: u32) {
  var rng = random.new(seed)
  for _ in 0..20 {
    options = random_options(edit rng)
    text = List.filled_by(3, _ => random_source(edit rng)).join("\n")
    expect align("\u{feff}" + text, options) == "\u{feff}" + align(text, options)
  }
}
