// Tests of which markers count, and where they split a line.
import elastic { Cell, Layout, Marker, MarkerText, Options, align }
import ./helpers { byte_count, code, colon, equals, slashes, split }

test "padding before a marker lines the markers up" {
  expect align("a() // 1\nlong()// 2", Options { markers: [slashes] }) == "a()    // 1\nlong() // 2"
}

test "padding after a marker lines up what follows it" {
  expect align("a: 1\nlong:2", Options { markers: [colon] }) == "a:    1\nlong: 2"
}

test "old padding shrinks, but spaces on the marker's other side stay" {
  options = Options { markers: [slashes, colon] }
  expect align("a     //  1\nb  :    2", options) == "a //  1\nb  : 2"
}

test "a line's only marker doesn't split it if there's no text on its padded side" {
  text = each("    // note", "// note", "label:", "label:\r", ":")
  expect align(text, Options { markers: [slashes, colon] }) == text
}

test "a marker beside a tab makes no second column" {
  expect split("a:\t// b", Options { markers: [slashes, colon] }) == ["a:", "// b"]
}

test "markers that touch make cells of their own" {
  expect split("a::b==c", Options { markers: [colon, equals] }) == ["a:", ":", "b", "=", "=c"]
}

test "the longest marker wins, wherever it's listed" {
  arrow = Marker { text: "=>" }
  markers: List<Marker> = if each(true, false) { [equals, arrow] } else { [arrow, equals] }
  expect align("a => 1\nlong = 2", Options { markers }) == "a => 1\nlong = 2"
}

test "a marker needn't be ASCII" {
  expect split("é←a→b", Options { markers: [Marker { text: "→" }] }) == ["é←a", "→b"]
}

test "a marker that could be taken for padding is refused" {
  expect MarkerText.of(each("", " ", " #", "# ", "a\tb", "\n", "\r")) is none
  expect MarkerText.of("not in") is not none
}

test "a marker that needs a space splits no operator or time" {
  expect split("a <= b == c", code) == ["a <= b", "== c"]
  expect split("at: 12:30", code) == ["at:", "12:30"]
}

// Such a marker makes no cut of its own, so it only shows by hiding the `=` that follows.
test "a tab or the edge of the line will do for a marker that needs a space" {
  hash = Marker { text: "#", needs_space: true, is_final: true }
  options = Options { markers: [hash, equals] }
  expect split("a\t# b = c", options) == ["a", "# b = c"]
  expect split("# b = c", options) == ["# b = c"]
  expect split("a# b = c", options) == ["a# b", "= c"]
}

test "a tab or the end of the line will do after a marker too" {
  label = Marker { text: "=:", padding: :after, needs_space: true }
  options = Options { markers: [equals, label] }
  expect split("a =:\tb", options) == ["a =:", "b"]
  expect split("a =:" + each("", "\r"), options) == ["a =:"]
  expect split("a =:b", options) == ["a", "=:b"]
}

test "of two markers with the same text, the first that applies is used" {
  spaced = Marker { text: "=", padding: :after, needs_space: true }
  expect split("a = b", Options { markers: [spaced, equals] }) == ["a =", "b"]
  expect split("a = b", Options { markers: [equals, spaced] }) == ["a", "= b"]
  expect split("a =b", Options { markers: [spaced, equals] }) == ["a", "=b"]
}

test "two markers with the same text are still different markers" {
  options = Options { markers: [Marker { ..colon, needs_space: true }, colon] }
  cells = Layout("a: b:", options, byte_count).cells(0)
  expect cells[2..] == [Cell { text: "", offset: 5, x: 6 }]
  expect split("a:b:", options) == ["a:", "b:"]

  layout = Layout("a: 1\nlong:2", options, byte_count)
  expect layout.cells(0)[1].x == 3 and layout.cells(1)[1].x == 6
}

test "a marker that's padded after can be final" {
  options = Options { markers: [Marker { ..colon, is_final: true }, equals] }
  expect split("url: http://a?b=c", options) == ["url:", "http://a?b=c"]
  expect split("url:\thttp://a?b=c", options) == ["url:", "http://a?b=c"]
}

test "no marker counts after a final one, but a tab does" {
  expect split("a = 1 // b = 2 // c\td", code) == ["a", "= 1", "// b = 2 // c", "d"]
  expect split("  // b = 2", code) == ["  // b = 2"]
}
