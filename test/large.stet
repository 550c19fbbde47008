// Runs the largest inputs, checks the answers and prints the times:
// - It lays out, pads and edits a million lines in one run, with left columns and with others.
// - It aligns lines of ten million cells, with text and without.
// - It aligns lines of millions of spaces, quotes, markers, near misses and empty values.
// - It splits a line of a million quotes that aren't closed.
// - It scrolls a log of 80,000 lines.
//
// It also fails if one of three times is too long in two tries. Typing a price and scrolling each
// get a second, and the quotes that aren't closed get half a second.
import elastic { Layout, Marker, Options, Span }
import unicode { display_width }

const line_count = 1_000_000
const middle = line_count / 2
const options = Options { markers: [Marker { text: "//", is_final: true }], quotes: ['"'] }

fn timed(what: Str, times: Int, work: fn() fails elastic.Problem) -> ignorable Duration {
  start = Clock.monotonic()
  for _ in 0..times { work() }
  took = Clock.monotonic() - start
  Console.print("{what}, {times.with_noun("time", "times")}: {took}")
  took
}

fn check(is_right: Bool) {
  if not is_right { panic("wrong answer") }
}

fn insert_and_remove(edit layout: Layout, at: Int) {
  layout.insert(at, ["a\tb // c"], display_width)
  layout.remove(at, at + 1)
}

fn long_run() {
  text = List.filled_by(line_count, i => "item {i % 1000}\tcall({i % 77}) // a note").join("\n")
  var layout = Layout("", options, display_width), padded = ""
  timed("lay out a million lines", 1, () => { layout = Layout(text, options, display_width) })
  timed("pad them", 1, () => { padded = layout.padded_text() })
  check(padded.starts_with("item 0   call(0)  // a note\n"))

  original: Text = layout.source(middle)
  timed("type in a line, moving no other, and undo", 1000, () => {
    redraw = layout.replace(middle, middle + 1, ["a\tb // c"], display_width)
    check(redraw == Span { start: middle, end: middle + 1 })
    layout.replace(middle, middle + 1, [original], display_width)
  })

  timed("widen the run, and undo", 5, () => {
    redraw = layout.replace(middle, middle + 1, ["the widest of all\t"], display_width)
    check(redraw == Span { start: 0, end: line_count } and layout.cells(0)[1].x == 18)
    layout.replace(middle, middle + 1, [original], display_width)
  })

  timed("insert a line at the top and the bottom, and undo", 5, () => {
    for at in [0, line_count] { insert_and_remove(edit layout, at) }
  })

  timed("insert a line in the middle, and undo", 1000, () => insert_and_remove(edit layout, middle))

  check(layout.padded_text() == padded)
}

// Returns the time that typing takes, when it changes no column.
fn long_receipt() -> Duration {
  receipt = Options { alignments: [:center, :right, :decimal('.')] }
  text = List.filled_by(line_count, i => "item {i % 1000}\t{i % 77}\t{i % 300}.50").join("\n")
  var layout = Layout("", receipt, display_width)
  timed("lay out a million prices", 1, () => { layout = Layout(text, receipt, display_width) })
  padded = layout.padded_text()
  check(padded.starts_with(" item 0   0   0.50\n"))

  original: Text = layout.source(middle)
  just_it = Span { start: middle, end: middle + 1 }
  typing = timed("type a price, changing no column, and undo", 1000, () => {
    check(layout.replace(middle, middle + 1, ["a\t1\t2.5"], display_width) == just_it)
    layout.replace(middle, middle + 1, [original], display_width)
  })

  timed("lengthen the greatest tail, moving no other line, and undo", 5, () => {
    check(layout.replace(middle, middle + 1, ["a\t1\t2.125"], display_width) == just_it)
    layout.replace(middle, middle + 1, [original], display_width)
  })

  timed("lengthen the greatest lead, and undo", 5, () => {
    redraw = layout.replace(middle, middle + 1, ["a\t1\t1000.5"], display_width)
    check(redraw == Span { start: 0, end: line_count } and layout.cells(0)[2].x == 15)
    layout.replace(middle, middle + 1, [original], display_width)
  })

  check(layout.padded_text() == padded)
  typing
}

fn long_lines() {
  // This is enough to run out of stack in anything that calls itself for each cell.
  timed("align ten million cells in a line", 1, () => {
    check(elastic.align("a\t".repeat(10_000_000) + "x") == "a ".repeat(10_000_000) + "x")
  })

  timed("align a line that ends in ten million empty cells", 1, () => {
    check(elastic.align("a" + "\t".repeat(10_000_000) + "\r\n") == "a\r\n")
  })

  for piece in [" ", "/ ", `\"`] {
    line = piece.repeat(5_000_000)
    timed("align a line of five million `{piece}`", 1, () => {
      check(elastic.align(line, options) == line)
    })
  }
}

// These would take hours if each marker looked back over the line, or ahead to its end.
fn many_markers() {
  markers: List<Marker> = [
    Marker { text: ",", padding: :after },
    Marker { text: ":", padding: :after },
    Marker { text: `:"`, padding: :after },
    Marker { text: `="` },
  ]

  pieces: List<(Text, Text)> = [(":  \t", ": "), (`a="x"`, `a ="x"`), (`a:"x"`, `a: "x"`)]
  for (piece, padded) in pieces {
    line = piece.repeat(1_000_000) + ",".repeat(1_000_000) + " ".repeat(1_000_000)
    timed("align a million `{piece}`, and as many empty values", 1, () => {
      aligned = elastic.align(line, Options { ..options, markers })
      check(aligned == padded.repeat(1_000_000) + ", ".repeat(999_999) + ",")
    })
  }
}

// Each apostrophe could start a search of the rest of the line.
fn unclosed_quotes() -> Duration {
  first = "'" + `\'`.repeat(1_000_000) + "\"a\tb\""
  timed("split a line of a million quotes that aren't closed", 1, () => {
    layout = Layout(first + "\tc", Options { ..options, quotes: ['"', '\''] }, text => text.size)
    check(layout.cells(0).map(cell => copy cell.text) == [first, "c"])
  })
}

fn log_line(number: Int) -> Text {
  if number % 10 == 9 { "" } else { "entry {number}\tdone" }
}

// Every line is replaced in turn, by edits at opposite ends.
fn scroll_log() -> Duration {
  size = 80_000
  lines = List.filled_by(2 * size, log_line)
  var layout = Layout.from_lines(lines[..size], options, display_width), next = size
  took = timed("add a last line and remove the first of {size.with_commas()}", size, () => {
    layout.insert(size, [lines[next]], display_width)
    layout.remove(0, 1)
    next += 1
  })

  check(layout.padded_text() == elastic.align(lines[size..].join("\n"), options))
  took
}

fn main() {
  long_run()
  long_lines()
  many_markers()

  // Each gets a second try, since a busy machine can slow the first.
  if long_receipt() > 1s and long_receipt() > 1s { panic("typing a price is too slow") }
  if unclosed_quotes() > 500ms and unclosed_quotes() > 500ms { panic("splitting is too slow") }
  if scroll_log() > 1s and scroll_log() > 1s { panic("scrolling is too slow") }
}
