// Tests of quotes, and that the strings between them come through.
import elastic { Cell, Layout, Marker, Options, Span, align }
import random
import ./helpers { byte_count, code, colon, comment, equals, recorded, slashes, split }

test "no marker counts in a string" {
  string = each(`"a // b"`, `"a \" // b"`, `"a \\"`, `'a " // b'`, `""`)
  expect split("f({string}) // it's", code) == ["f({string})", "// it's"]
}

test "a quote that isn't closed hides the markers after it, but only on its own line" {
  expect align("\"a  // b\\\nc  // d", code) == "\"a  // b\\\nc // d"
}

test "a tab in a string comes through, and is 0 wide" {
  options = Options { markers: [comment], quotes: ['"'] }
  expect align("sep = \"\t\" // a tab\nname = \"xy\" // who", options)
    == "sep = \"\t\"    // a tab\nname = \"xy\" // who"
}

test "a tab in a closed string doesn't split it" {
  expect split("'a\tb = c' = d", code) == ["'a\tb = c'", "= d"]
}

test "a tab in a string is measured with its cell" {
  lines = ["\"a\tb\"\tc", "longer one\td"]
  var measured = List<Text>()
  layout =
    Layout.from_lines(lines, Options { quotes: ['"'] }, text => recorded(edit measured, text))
  expect measured == ["\"a\tb\"", "longer one"]
  expect layout.cells(0)
    == [Cell { text: "\"a\tb\"", offset: 0, x: 0 }, Cell { text: "c", offset: 6, x: 11 }]
}

test "with no quotes set, every tab splits" {
  layout = Layout("\"a\tb\"\tc\nlonger one\td", Options {}, byte_count)
  expect layout.cells(0).map(cell => (cell.text, cell.x)) == [("\"a", 0), ("b\"", 11), ("c", 14)]
}

test "a lone apostrophe doesn't cost a line its tabs" {
  expect align("Baker's dozen\t3.00\nTea\t2.50", Options { quotes: ['\''] })
    == "Baker's dozen 3.00\nTea           2.50"
}

test "each line is read by itself, so its quotes are taken at face value" {
  expect split("Baker's\tCook's\t3.00", code) == ["Baker's\tCook's", "3.00"]
  expect align("\"first\na\tb\nlast\"", code) == "\"first\na b\nlast\""
}

test "after a quote that isn't closed, tabs and strings count, but markers don't" {
  expect split("'a\tb = \"c\td\" // e", code) == ["'a", "b = \"c\td\" // e"]
  expect split("'a // \"b\tc\"\td", code) == ["'a // \"b\tc\"", "d"]
}

test "a string after a lone apostrophe keeps its tab" {
  options = Options { markers: [comment], quotes: ['"', '\''] }
  statement = "const SEP: &'static str = \"\t\";"
  expect align(statement, options) == statement

  layout = Layout(statement + "\t// a tab", options, byte_count)
  expect layout.cells(0).map(cell => (cell.text, cell.x)) == [(statement, 0), ("// a tab", 31)]
  expect split("it's \"a\tb\" // c", options) == ["it's \"a\tb\" // c"]
}

test "two different quotes that aren't closed don't cost a line its tabs" {
  layout = Layout("Baker's 9\" pie\t3.00", Options { quotes: ['"', '\''] }, byte_count)
  expect layout.cells(0).map(cell => (cell.text, cell.x)) == [("Baker's 9\" pie", 0), ("3.00", 15)]
}

test "a backslash can keep a string open, but makes no difference to a tab" {
  options = Options { quotes: ['"'] }
  expect split(`"a\"` + "\tb\"\tc", options) == [`"a\"` + "\tb\"", "c"]
  expect split(`"a\` + "\tb\"\tc", options) == [`"a\` + "\tb\"", "c"]
  expect split(`"a\\"` + "\tb\"\tc", options) == [`"a\\"`, `b"`, "c"]
  expect split("\"a\tb" + `\"`, options) == [`"a`, `b\"`]
}

test "a quote in a comment opens no string" {
  options = Options { markers: [comment], quotes: ['"'] }
  expect split("f(\"\t\") // \"a\tb\"", options) == ["f(\"\t\")", "// \"a", "b\""]
}

test "closing a string takes its tab out of the run" {
  var layout = Layout("\"abcdef\tg\nx\ty", Options { quotes: ['"'] }, byte_count)
  expect layout.cells(1)[1].x == 8

  var measured = List<Text>()
  redraw = layout.replace(0, 1, ["\"abcdef\tg\""], text => recorded(edit measured, text))
  expect redraw == Span { start: 0, end: 2 } and measured.is_empty()
  expect layout.cells(0).size == 1 and layout.cells(1)[1].x == 2
}

test "a quote opens a string even if a marker begins with it, or has it further in" {
  options = Options {
    markers: [Marker { text: "'" }, Marker { text: "#'" }, equals],
    quotes: ['\''],
  }

  expect split("a ' b = c", options) == ["a ' b = c"]
  expect split("a #' b = c", options) == ["a", "#' b = c"]
  expect split("a #'\tb'", options) == ["a", "#'\tb'"]
}

const attribute = Marker { text: `="` }

test "a marker with a quote in it never counts if it's padded after, so a shorter one may" {
  after = Marker { ..attribute, padding: :after }
  shorter = Marker { ..equals, padding: :after }
  expect align(`a="x"`, Options { markers: [after], quotes: ['"'] }) == `a="x"`
  expect split(`a="x"`, Options { markers: [after], quotes: ['"'] }) == [`a="x"`]
  expect align(`a="x"`, Options { markers: [after, shorter], quotes: ['"'] }) == `a= "x"`
  expect align(`a="x"`, Options { markers: [after] }) == `a=" x"`
}

test "a quote opens a string inside a marker that's padded before" {
  options = Options { markers: [attribute, comment], quotes: ['"'] }
  expect align(`a="http://x"// c`, options) == `a ="http://x" // c`
  expect split("a=\"b // c\td", options) == ["a", `="b // c`, "d"]
}

test "a marker stays whole if a string closes inside it" {
  options = Options { markers: [Marker { text: `=""=` }, equals], quotes: ['"'] }
  expect split(`a=""=b=c`, options) == ["a", `=""=b`, "=c"]
}

test "a quote inside a final marker opens no string" {
  doc = Marker { text: "#'", is_final: true }
  line = "f() #' a\tit's"
  expect split(line, Options { markers: [doc], quotes: ['\''] }) == ["f()", "#' a", "it's"]
  expect split(line, Options { markers: [Marker { ..doc, padding: :after }], quotes: ['\''] })
    == ["f() #'", "a", "it's"]
}

test "padding after a final marker that ends in a quote changes the string" {
  marker = Marker { ..attribute, padding: :after, is_final: true }
  expect align(`a="x"`, Options { markers: [marker], quotes: ['"'] }) == `a=" x"`
}

test "a stray quote that pairs with a later one lets a string change" {
  options = Options { markers: [slashes], quotes: ['"'] }
  expect align(`f('"', "http://x")`, options) == `f('"', "http: //x")`
}

// The lines below are built from their parts, so it's known where the strings are without splitting
// anything.

const usual = Options { markers: [equals, colon, comment], quotes: ['"', '\''] }

const outside_strings: List<Text> = ["a", "日", " ", "  ", "\t", "=", ":", `\`]

fn random_run(edit rng: random.Rng, pieces: [Text]) -> Text {
  List.filled_by(rng.below(6), _ => pieces[rng.below(pieces.size)]).join("")
}

// Returns a string that isn't closed. It only holds the other quote as one of `others`.
fn random_opening(edit rng: random.Rng, quote: Str, others: [Text]) -> Text {
  contents: List<Text> = ["a", " ", "\t", "\t", "=", ":", "//", `\\`, "\\\t", `\` + quote]
  quote + random_run(edit rng, contents + others)
}

data Quoted { offset: Int, text: Text }
data Sample { source: Text, strings: List<Quoted> = [] }

// Adds some closed strings, each followed by some of `between`.
fn Sample.add_strings(
  edit self,
  edit rng: random.Rng,
  quote: Str,
  others: [Text],
  between: [Text],
) {
  for _ in 0..rng.below(3) {
    text = random_opening(edit rng, quote, others) + quote
    @strings.push(Quoted { offset: @source.size, text })
    @source.add(text + random_run(edit rng, between))
  }
}

fn random_quotes(edit rng: random.Rng) -> (Text, Text) {
  if rng.below(2) == 0 { (`"`, "'") } else { ("'", `"`) }
}

fn random_line(edit rng: random.Rng) -> Sample {
  var line = Sample { source: random_run(edit rng, outside_strings) }
  for _ in 0..rng.below(4) {
    (quote, other) = random_quotes(edit rng)
    line.add_strings(edit rng, quote, [other, `\` + other], outside_strings)
  }

  match rng.below(3) {
    0 => {}
    1 => line.source.add("//" + random_run(edit rng, outside_strings + [`"`, "'"]))
    else => {
      // This quote is never closed, since it's escaped from here on. No comment starts after it.
      (stray, quote) = random_quotes(edit rng)
      line.source.add(random_opening(edit rng, stray, []))
      line.add_strings(edit rng, quote, [`\` + stray], outside_strings + ["//"])
      if rng.below(2) == 0 {
        line.source.add(random_opening(edit rng, quote, [`\` + stray]))
      }
    }
  }

  if rng.below(4) == 0 { line.source.add("\r") }
  line
}

fn check_strings(edit rng: random.Rng, options: Options) {
  lines = List.filled_by(20, _ => random_line(edit rng))
  text = lines.map(line => line.source).join("\n")
  layout = Layout(text, options, byte_count)
  for at, padded in align(text, options).split('\n').list() {
    strings = lines[at].strings
    var rest = padded
    for string in strings {
      expect layout.cells(at).any(cell => {
        cell.offset <= string.offset
          and string.offset + string.text.size <= cell.offset + cell.text.size
      })

      rest = rest.cut_text(string.text).1 else panic("{string} isn't in {padded}")
    }

    expect padded.count("\t") == strings.sum(string => string.text.count("\t"))
  }
}

test "each closed string comes through in one cell, and no other tab does" (seed: u32) {
  var rng = random.new(seed)
  check_strings(edit rng, usual)
}

// A marker that reaches into a string, over an empty one, or over that and into the next.
fn random_quoted_marker(edit rng: random.Rng) -> Marker {
  (quote, other) = random_quotes(edit rng)
  starts: List<Text> = ["a", "=", ":", `\`]
  ends: List<Text> = ["", "", "a", "=", other, quote, quote + "=", quote + quote]
  Marker {
    text: starts[rng.below(starts.size)] + quote + ends[rng.below(ends.size)],
    padding: if rng.below(2) == 0 { :before } else { :after },
    needs_space: rng.below(4) == 0,
  }
}

test "a marker that isn't final hides no string, even if it has quotes in it" (seed: u32) {
  var rng = random.new(seed)
  quoted = List.filled_by(8, _ => random_quoted_marker(edit rng))
  check_strings(edit rng, Options { ..usual, markers: usual.markers + quoted })
}
