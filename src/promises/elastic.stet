// What's promised of a whole Layout: the theorems, and then the terms that those and the claims of
// the public calls use. The terms for a single line are in line.stet, beside this file.

part of elastic

// Nothing that a caller can read depends on more than the lines, the options and the measure.
pub proof fn history_is_ignored<E>(
  a: Layout,
  b: Layout,
  sources: [[u8]],
  options: Options,
  measure: fn(Str) -> Int fails E,
) {
  require a.lays_out(sources, options) and a.is_measured_by(measure)
  require b.lays_out(sources, options) and b.is_measured_by(measure)
  claim a.lines.items() == b.lines.items() and a.grid.rows.items() == b.grid.rows.items()
  claim a.padded_lines() == b.padded_lines()

  prove every at in 0..sources.size { a.lines.items()[at] == b.lines.items()[at] }

  columns.history_is_ignored(a.grid, b.grid)
}

// With every column left, an edit's range holds no old line that didn't move.
pub proof fn left_range_is_exact<E>(
  after: Layout,
  before: Layout,
  start: Int,
  end: Int,
  sources: [Str],
  redraw: Span,
  measure: fn(Str) -> Int fails E,
) {
  spec new_end = start + sources.size

  require after.is_edit_of(before, start, end, sources, redraw) and after.is_measured_by(measure)
  require every aligned in after.alignments { aligned is :left }

  claim every at in redraw.start..start { after.has_moved(at, before, at) }
  claim every at in new_end..redraw.end { after.has_moved(at, before, at - new_end + end) }

  rows = after.grid.rows.items()
  prove every at in 0..rows.size { columns.is_all_left(rows[at]) }

  above = columns.Kept { side: :above, start: 0, end: start, offset: 0 }
  prove every at in redraw.start..start { after.has_moved(at, before, at) } by {
    columns.left_rows_move_together(after.grid, before.grid, above, redraw.start, at)
  }

  below = columns.Kept { side: :below, start: new_end, end: rows.size, offset: end - new_end }
  prove every at in new_end..redraw.end { after.has_moved(at, before, at - new_end + end) } by {
    columns.left_rows_move_together(after.grid, before.grid, below, redraw.end - 1, at)
  }
}

// If a text's width is the sum of its bytes' widths, and a space is 1 wide, then a padded line has
// each cell, whole, at its `x`. A byte-order mark is left behind at the start of the line, and the
// rest of its cell is where it would be if the mark had come along. That leaves out just the empty
// cells that have no text further along their line.
pub proof fn cell_is_padded_to_its_x(
  layout: Layout,
  line: Int,
  column: Int,
  byte_widths: [u8; 256],
) {
  require 0 <= line < layout.line_count() and 0 <= column < layout.cells(line).size
  require byte_widths[' '] == 1
    and layout.is_measured_by(text => total_width(text.bytes, byte_widths))

  spec cell = layout.cells(line)[column]
  spec padded = layout.padded_lines()[line]
  spec mark_size = if column == 0 { split.start_of_text(layout.source(line).bytes) } else { 0 }
  spec stored = layout.lines.items()[line]
  spec is_padded = any later in column..=stored.split.cuts.size { stored.has_text(later) }

  claim mark_size <= cell.text.size and cell.text.bytes[..mark_size].is_prefix_of(padded)
  claim if is_padded {
    any at in 0..=padded.size {
      appears_at(padded, cell.text.bytes[mark_size..], at)
        and total_width(padded[..at], byte_widths)
          == cell.x + total_width(cell.text.bytes[..mark_size], byte_widths)
    }
  }

  row = layout.grid.rows.items()[line]
  spacing = layout.grid.spacing
  before = stored.padded_up_to(column, row, spacing)
  padded_has_cell(stored, row, spacing, column)
  padded_part_reaches_x(stored, row, spacing, column, byte_widths)
  prove if is_padded {
    padded[..before.size] == before
      and appears_at(padded, cell.text.bytes[mark_size..], before.size)
  }
}

// A padded line keeps its carriage return. What comes before that only ends in a space if the line
// was given with one at its end, or with just tabs after it, and that space is a cell's own.
pub proof fn no_line_ends_in_padding(layout: Layout, line: Int) {
  require 0 <= line < layout.line_count()

  spec source = layout.source(line).bytes
  spec padded = layout.padded_lines()[line]
  spec end = padded.size - ending_of(source).size
  spec stored = layout.lines.items()[line]
  spec last = stored.last_with_text(stored.split.cuts.size)

  claim appears_at(padded, ending_of(source), end)
  claim if end > 0 and padded[end - 1] == ' ' { ends_in_typed_space(content_of(source)) }
  claim if end > 0 and padded[end - 1] == ' ' { stored.cell(last).last() == ' ' }

  rest_is_padding(stored, last)
}

// Whether a layout has these lines and these options.
pub spec fn Layout.lays_out(self, sources: [[u8]], options: Options) -> Bool {
  @syntax.markers == options.markers
    and @syntax.quotes == options.quotes
    and @alignments == options.alignments
    and @grid.spacing.gap == options.gap
    and @grid.spacing.min_width == options.min_width
    and @sources() == sources
}

spec fn Layout.sources(self) -> [[u8]] { @lines.items().map(stored => stored.source.bytes) }

spec fn Layout.has_range(self, start: Int, end: Int) -> Bool {
  0 <= start <= end <= @lines.items().size
}

// Whether a layout is `before` with its lines from `start` up to `end` replaced by `sources`, and
// `redraw` reaches from those to the furthest old line, each way, in which a cell moved.
spec fn Layout.is_edit_of(
  self,
  before: Layout,
  start: Int,
  end: Int,
  sources: [Str],
  redraw: Span,
) -> Bool {
  lines = @lines.items()
  new_end = start + sources.size
  before.has_range(start, end)
    and @syntax == before.syntax
    and @alignments == before.alignments
    and @grid.spacing == before.grid.spacing
    and lines.size == before.lines.items().size - end + new_end
    and redraw.start <= start
    and new_end <= redraw.end <= lines.size
    and (every at in start..new_end { lines[at].source == sources[at - start] })
    and (every at in 0..start { @keeps_line(at, before, at) })
    and (every at in new_end..lines.size { @keeps_line(at, before, at - new_end + end) })
    and (every at in 0..redraw.start { not @has_moved(at, before, at) })
    and (every at in redraw.end..lines.size { not @has_moved(at, before, at - new_end + end) })
    and (redraw.start == start or @has_moved(redraw.start, before, redraw.start))
    and (redraw.end == new_end
      or @has_moved(redraw.end - 1, before, redraw.end - 1 - new_end + end))
}

// Whether line `at` is the one that was at `was_at`.
spec fn Layout.keeps_line(self, at: Int, before: Layout, was_at: Int) -> Bool {
  require 0 <= at < @lines.items().size and 0 <= was_at < before.lines.items().size

  @lines.items()[at] == before.lines.items()[was_at]
    and columns.same_cells(@grid.rows.items()[at], before.grid.rows.items()[was_at])
}

// Whether some cell of line `at` has another x than it had when the line was at `was_at`.
spec fn Layout.has_moved(self, at: Int, before: Layout, was_at: Int) -> Bool {
  require 0 <= at < @lines.items().size and 0 <= was_at < before.lines.items().size

  not columns.same_positions(
    @grid.rows.items()[at],
    before.grid.rows.items()[was_at],
    @grid.spacing,
  )
}

// Whether each cell that's in a column has the width that `measure` gives its text, and is placed
// as its column's alignment says.
pub spec fn Layout.is_measured_by<E>(self, measure: fn(Str) -> Int fails E) -> Bool {
  every at, stored in @lines.items() {
    stored.is_measured_as(@grid.rows.items()[at], @alignments, measure)
  }
}

spec fn Layout.padded_lines(self) -> [[u8]] {
  range_list(0, @lines.items().size)
    .map(at => @lines.items()[at].padded(@grid.rows.items()[at], @grid.spacing))
}

spec fn ends_in_typed_space(content: [u8]) -> Bool {
  content.find_last_where(byte => byte != '\t') is some(at) and content[at] == ' '
}

spec fn total_width(text: [u8], byte_widths: [u8; 256]) -> Int {
  text.sum(byte => byte_widths[byte])
}
