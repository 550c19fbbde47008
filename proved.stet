// Rules about several calls, proved by making those calls as a user would.

import ./elastic { Layout, Options }

pub type Edit =
  | replace(start: Int, end: Int, lines: List<Text>)
  | insert(at: Int, lines: List<Text>)
  | remove(start: Int, end: Int)

pub data NoGlyph {}

// Any measure that goes by the text alone is such a table, for the texts that it's asked about.
fn look_up(widths: Map<Text, Int>, text: Str) -> Int { widths.get(text) else fail NoGlyph {} }

// After any edits, some of which may fail, a layout shows just what a fresh one of its text does.
pub fn edited_equals_fresh(
  first_lines: [Text],
  options: Options,
  widths: Map<Text, Int>,
  edits: [Edit],
) -> Bool {
  claim if succeeds { result }

  var layout = Layout.from_lines(first_lines, options, text => look_up(widths, text))
  var lines = copy first_lines
  for change in edits {
    // This is all that a fresh layout is known to satisfy, and it leaves no choice.
    invariant layout.lays_out(lines, options)
      and layout.is_measured_by<NoGlyph>(text => look_up(widths, text))

    apply(edit layout, edit lines, change, options, widths) catch _ {}
  }

  fresh = Layout.from_lines(lines, options, text => look_up(widths, text))
  proof elastic.history_is_ignored<NoGlyph>(
    layout,
    fresh,
    lines,
    options,
    text => look_up(widths, text),
  )
  for line in 0..lines.size {
    if layout.source(line) != lines[line] { return false }
    if layout.cells(line) != fresh.cells(line) { return false }
    if layout.padded_line(line) != fresh.padded_line(line) { return false }
  }

  layout.line_count() == lines.size and layout.padded_text() == fresh.padded_text()
}

// Edits a layout, and if that succeeds, a plain list of its lines.
fn apply(
  edit layout: Layout,
  edit lines: List<Text>,
  change: Edit,
  options: Options,
  widths: Map<Text, Int>,
) {
  proved require layout.lays_out(lines, options)
    and layout.is_measured_by<NoGlyph>(text => look_up(widths, text))
  claim never panics
  claim layout.lays_out(lines, options)
    and layout.is_measured_by<NoGlyph>(text => look_up(widths, text))

  match change {
    :replace(start, end, new_lines) => {
      layout.replace(start, end, new_lines, text => look_up(widths, text))
      lines.replace_range(start, end, new_lines)
    }
    :insert(at, new_lines) => {
      layout.insert(at, new_lines, text => look_up(widths, text))
      lines.replace_range(at, at, new_lines)
    }
    :remove(start, end) => {
      layout.remove(start, end)
      lines.remove_range(start, end)
    }
  }
}
