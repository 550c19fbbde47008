// Fails if a local edit takes much longer in a long text than in a short one. The claims only limit
// which lines an edit looks up, and would allow a pass over a whole run or a copy of the text.
import elastic { Alignment, Layout, Marker, Options, Span }
import random
import unicode { display_width }

const short_size = 100
const long_size = 200_000

// The deeper tree makes an edit up to five times as slow, and a pass over every line hundreds.
const allowed_ratio = 10

const options = Options { markers: [Marker { text: "//", is_final: true }], quotes: ['"'] }
const usual = "name\tcall(1.5) // a note"

// Each of these is followed by its undo. There's a blank line after every `run_size` others.
table Edit         | run_size: Int | title: Str {
  retype           | long_size     | "retype a line of one long run"
  retype_far_apart | long_size     | "retype lines near both its ends"
  insert           | long_size     | "insert a line in it"
  widen            | 9             | "widen a short run"
  split            | 9             | "split a short run"
  scroll           | 9             | "add a last line and remove the first"
}

fn check(is_right: Bool) {
  if not is_right { panic("wrong answer") }
}

fn retype(edit layout: Layout, at: Int, line: Str) -> Span {
  redraw = layout.replace(at, at + 1, [line], display_width)
  layout.replace(at, at + 1, [usual], display_width)
  redraw
}

fn insert(edit layout: Layout, at: Int, line: Str) -> Span {
  redraw = layout.insert(at, [line], display_width)
  layout.remove(at, at + 1)
  redraw
}

fn edit_and_undo(edit layout: Layout, kind: Edit) {
  at = layout.line_count() / 2 + 4
  just_it = Span { start: at, end: at + 1 }
  match kind {
    :retype => check(retype(edit layout, at, "a\tb // c") == just_it)
    :retype_far_apart => for line in [4, layout.line_count() - 4] {
      check(retype(edit layout, line, "a\tb // c") == Span { start: line, end: line + 1 })
    }
    :insert => check(insert(edit layout, at, "a\tb // c") == just_it)
    :widen =>
      check(retype(edit layout, at, "a longer name\t") == Span { start: at - 4, end: at + 5 })
    :split => check(insert(edit layout, at, "") == just_it)
    :scroll => {
      layout.insert(layout.line_count(), [usual], display_width)
      check(layout.remove(0, 1) == Span { start: 0, end: 0 })
      layout.insert(0, [usual], display_width)
      layout.remove(layout.line_count() - 1, layout.line_count())
    }
  }
}

fn lines_in_runs(size: Int, run_size: Int) -> List<Str> {
  List<Str>.filled_by(size, at => if at % (run_size + 1) == run_size { "" } else { usual })
}

// How a layout came by its lines, which mustn't matter to later edits.
table Origin | title: Str {
  at_once    | "made at once"
  downward   | "typed from the top down"
  upward     | "typed from the bottom up"
}

fn layout_of(lines: [Str], origin: Origin, alignments: [Alignment]) -> Layout {
  var layout = Layout.from_lines([], Options { ..options, alignments }, display_width)
  match origin {
    :at_once => layout.insert(0, lines, display_width)
    :downward => for at, line in lines { layout.insert(at, [line], display_width) }
    :upward => for line in reverse lines { layout.insert(0, [line], display_width) }
  }

  layout
}

const typed_lines: List<Text> = [usual, "", "a longer name\t", "a // b"]

// Replaces up to three lines with up to three others, anywhere, and then puts them back.
fn edit_at_random(edit layout: Layout, edit rng: random.Rng) {
  removed = rng.below(4)
  start = rng.below(layout.line_count() - removed + 1)
  old_lines = List<Text>.filled_by(removed, offset => layout.source(start + offset))
  new_lines = List.filled_by(rng.below(4), _ => typed_lines[rng.below(typed_lines.size)])
  layout.replace(start, start + removed, new_lines, display_width)
  layout.replace(start, start + new_lines.size, old_lines, display_width)
}

// Makes 200 edits. They're the same in every try, so that the best one doesn't wait for memory.
fn time_edits(
  edit layout: Layout,
  make_edit: fn(edit Layout, edit random.Rng) fails elastic.Problem,
) -> Duration {
  var rng = random.new(1)
  start = Clock.monotonic()
  for _ in 0..200 { make_edit(edit layout, edit rng) }
  Clock.monotonic() - start
}

// Takes the best of many tries, since a busy machine can slow any of them. The two layouts take
// turns, so that a busy spell slows both.
fn is_local(
  title: Str,
  run_size: Int,
  origin: Origin,
  alignments: [Alignment],
  make_edit: fn(edit Layout, edit random.Rng) fails elastic.Problem,
) -> Bool {
  var short_layout = layout_of(lines_in_runs(short_size, run_size), origin, alignments), short = 1h
  var long_layout = layout_of(lines_in_runs(long_size, run_size), origin, alignments), long = 1h
  for _ in 0..50 {
    short = min(short, time_edits(edit short_layout, make_edit))
    long = min(long, time_edits(edit long_layout, make_edit))
  }

  Console.print("{title}: {short} in {short_size} lines, and {long} in {long_size}")
  if long > short * allowed_ratio {
    Log.line("too slow: the time to {title} grows with the text")
    return false
  }

  true
}

fn main() -> u8 {
  var status: u8 = 0
  mixed: List<Alignment> = [:right, :decimal('.'), :center]
  for alignments in [[], mixed] {
    for kind in Edit.all {
      title = if alignments.is_empty() { kind.title } else { "{kind.title}, with other alignments" }
      if not is_local(
        title,
        kind.run_size,
        :at_once,
        alignments,
        (edit layout, edit _) => edit_and_undo(edit layout, kind),
      ) {
        status = 1
      }
    }
  }

  for origin in Origin.all {
    title = "edit anywhere in a text that was {origin.title}"
    if not is_local(title, 9, origin, [], edit_at_random) { status = 1 }
  }

  status
}
