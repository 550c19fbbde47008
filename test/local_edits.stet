// Fails if a local edit takes much longer in a long text than in a short one. The claims only limit
// which lines an edit looks up, and would allow a pass over a whole run or a copy of the text.
import elastic { Layout, Marker, Options, Span }
import unicode { display_width }

const short_size = 100
const long_size = 200_000

// The two times should be equal, and a pass over every line makes one hundreds of times the other.
const allowed_ratio = 10

const options = Options { markers: [Marker { text: "//", is_final: true }], quotes: ['"'] }
const usual = "name\tcall() // a note"

// Each of these is followed by its undo. There's a blank line after every `run_size` others.
table Edit         | run_size: Int | title: Str {
  retype           | long_size     | "retype a line of one long run"
  retype_far_apart | long_size     | "retype lines near both its ends"
  insert           | long_size     | "insert a line in it"
  widen            | 9             | "widen a short run"
  split            | 9             | "split a short run"
  scroll           | 9             | "add a last line and remove the first"
}

fn check(is_right: Bool) {
  if not is_right { panic("wrong answer") }
}

fn retype(edit layout: Layout, at: Int, line: Str) -> Span {
  redraw = layout.replace(at, at + 1, [line], display_width)
  layout.replace(at, at + 1, [usual], display_width)
  redraw
}

fn insert(edit layout: Layout, at: Int, line: Str) -> Span {
  redraw = layout.insert(at, [line], display_width)
  layout.remove(at, at + 1)
  redraw
}

fn edit_and_undo(edit layout: Layout, kind: Edit) {
  at = layout.line_count() / 2 + 4
  just_it = Span { start: at, end: at + 1 }
  match kind {
    :retype => check(retype(edit layout, at, "a\tb // c") == just_it)
    :retype_far_apart => for line in [4, layout.line_count() - 4] {
      check(retype(edit layout, line, "a\tb // c") == Span { start: line, end: line + 1 })
    }
    :insert => check(insert(edit layout, at, "a\tb // c") == just_it)
    :widen =>
      check(retype(edit layout, at, "a longer name\t") == Span { start: at - 4, end: at + 5 })
    :split => check(insert(edit layout, at, "") == just_it)
    :scroll => {
      layout.insert(layout.line_count(), [usual], display_width)
      check(layout.remove(0, 1) == Span { start: 0, end: 0 })
      layout.insert(0, [usual], display_width)
      layout.remove(layout.line_count() - 1, layout.line_count())
    }
  }
}

// Takes the best of many tries, since a busy machine can slow any of them, and the first has to
// move the gap.
fn best_time(kind: Edit, size: Int) -> Duration {
  lines = List<Str>.filled_by(size, at => if at % (kind.run_size + 1) == kind.run_size {
    ""
  } else {
    usual
  })

  var layout = Layout.from_lines(lines, options, display_width)
  var best = 1h
  for _ in 0..20 {
    start = Clock.monotonic()
    for _ in 0..200 { edit_and_undo(edit layout, kind) }
    best = min(best, Clock.monotonic() - start)
  }

  best
}

fn main() -> u8 {
  var status: u8 = 0
  for kind in Edit.all {
    short = best_time(kind, short_size)
    long = best_time(kind, long_size)
    Console.print("{kind.title}: {short} in {short_size} lines, and {long} in {long_size}")
    if long > short * allowed_ratio {
      Log.line("too slow: the time to {kind.title} grows with the text")
      status = 1
    }
  }

  status
}
