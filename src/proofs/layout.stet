// Lemmas about layouts.

part of elastic

// Nothing that a caller can read depends on more than the lines, the options and the measure.
pub proof fn history_is_ignored<E>(
  a: Layout,
  b: Layout,
  sources: [[u8]],
  options: Options,
  measure: fn(Str) -> Int fails E,
) {
  require a.lays_out(sources, options) and a.is_measured_by(measure)
  require b.lays_out(sources, options) and b.is_measured_by(measure)
  claim a.lines.items() == b.lines.items() and a.grid.rows.items() == b.grid.rows.items()
  claim a.padded_lines() == b.padded_lines()

  prove every at in 0..sources.size { a.lines.items()[at] == b.lines.items()[at] }

  columns.history_is_ignored(a.grid, b.grid)
}

// With every column left, an edit's range holds no old line that didn't move.
pub proof fn left_range_is_exact<E>(
  after: Layout,
  before: Layout,
  start: Int,
  end: Int,
  sources: [Str],
  redraw: Span,
  measure: fn(Str) -> Int fails E,
) {
  spec new_end = start + sources.size

  require after.is_edit_of(before, start, end, sources, redraw) and after.is_measured_by(measure)
  require every aligned in after.alignments { aligned is :left }

  claim every at in redraw.start..start { after.has_moved(at, before, at) }
  claim every at in new_end..redraw.end { after.has_moved(at, before, at - new_end + end) }

  rows = after.grid.rows.items()
  prove every at in 0..rows.size { columns.is_all_left(rows[at]) }

  above = columns.Kept { side: :above, start: 0, end: start, offset: 0 }
  prove every at in redraw.start..start { after.has_moved(at, before, at) } by {
    columns.left_rows_move_together(after.grid, before.grid, above, redraw.start, at)
  }

  below = columns.Kept { side: :below, start: new_end, end: rows.size, offset: end - new_end }
  prove every at in new_end..redraw.end { after.has_moved(at, before, at - new_end + end) } by {
    columns.left_rows_move_together(after.grid, before.grid, below, redraw.end - 1, at)
  }
}

// If a text's width is the sum of its bytes' widths, and a space is 1 wide, then a padded line has
// each cell, whole, at its `x`. A byte-order mark is left behind at the start of the line, and the
// rest of its cell is where it would be if the mark had come along. That leaves out just the empty
// cells that have no text further along their line.
pub proof fn cell_is_padded_to_its_x(
  layout: Layout,
  line: Int,
  column: Int,
  byte_widths: [u8; 256],
) {
  require 0 <= line < layout.line_count() and 0 <= column < layout.cells(line).size
  require byte_widths[' '] == 1
    and layout.is_measured_by(text => total_width(text.bytes, byte_widths))

  spec cell = layout.cells(line)[column]
  spec padded = layout.padded_lines()[line]
  spec mark_size = if column == 0 { split.start_of_text(layout.source(line).bytes) } else { 0 }
  spec stored = layout.lines.items()[line]
  spec is_padded = any later in column..=stored.split.cuts.size { stored.has_text(later) }

  claim mark_size <= cell.text.size and cell.text.bytes[..mark_size].is_prefix_of(padded)
  claim if is_padded {
    any at in 0..=padded.size {
      appears_at(padded, cell.text.bytes[mark_size..], at)
        and total_width(padded[..at], byte_widths)
          == cell.x + total_width(cell.text.bytes[..mark_size], byte_widths)
    }
  }

  row = layout.grid.rows.items()[line]
  spacing = layout.grid.spacing
  before = stored.padded_up_to(column, row, spacing)
  padded_has_cell(stored, row, spacing, column)
  padded_part_reaches_x(stored, row, spacing, column, byte_widths)
  prove if is_padded {
    padded[..before.size] == before
      and appears_at(padded, cell.text.bytes[mark_size..], before.size)
  }
}

// A padded line keeps its carriage return. What comes before that only ends in a space if the line
// was given with one at its end, or with just tabs after it, and that space is a cell's own.
pub proof fn no_line_ends_in_padding(layout: Layout, line: Int) {
  require 0 <= line < layout.line_count()

  spec source = layout.source(line).bytes
  spec padded = layout.padded_lines()[line]
  spec end = padded.size - ending_of(source).size
  spec stored = layout.lines.items()[line]
  spec last = stored.last_with_text(stored.split.cuts.size)

  claim appears_at(padded, ending_of(source), end)
  claim if end > 0 and padded[end - 1] == ' ' { ends_in_typed_space(content_of(source)) }
  claim if end > 0 and padded[end - 1] == ' ' { stored.cell(last).last() == ' ' }

  rest_is_padding(stored, last)
}

spec fn ends_in_typed_space(content: [u8]) -> Bool {
  content.find_last_where(byte => byte != '\t') is some(at) and content[at] == ' '
}

spec fn total_width(text: [u8], byte_widths: [u8; 256]) -> Int {
  text.sum(byte => byte_widths[byte])
}

spec fn Line.mark_size(self, column: Int) -> Int {
  require 0 <= column <= @split.cuts.size
  claim 0 <= result <= @cell(column).size

  @text_start(column) - @cell_start(column)
}

proof fn padded_has_cell(stored: Line, row: [Slot], spacing: Spacing, column: Int) {
  require 0 <= column <= stored.split.cuts.size <= row.size

  spec last = stored.last_with_text(stored.split.cuts.size)

  claim if column <= last and stored.has_text(last) {
    (
      stored.padded_up_to(column, row, spacing) + stored.cell(column)[stored.mark_size(column)..]
    ).is_prefix_of(stored.padded(row, spacing))
  }

  claim stored.cell(column)[..stored.mark_size(column)].is_prefix_of(stored.padded(row, spacing))

  if column < last { padded_parts_grow(stored, row, spacing, column + 1, last) }
}

proof fn padded_parts_grow(stored: Line, row: [Slot], spacing: Spacing, column: Int, later: Int) {
  require 0 <= column <= later <= stored.split.cuts.size <= row.size
  decreases later
  claim stored.padded_before(column, row, spacing)
    .is_prefix_of(stored.padded_before(later, row, spacing))

  if column < later { padded_parts_grow(stored, row, spacing, column, later - 1) }
}

proof fn padded_part_reaches_x(
  stored: Line,
  row: [Slot],
  spacing: Spacing,
  column: Int,
  byte_widths: [u8; 256],
) {
  require 0 <= column <= stored.split.cuts.size <= row.size and byte_widths[' '] == 1
  require every c in 0..stored.split.cuts.size {
    row[c].width == total_width(stored.cell(c), byte_widths)
  }

  decreases column
  claim total_width(stored.padded_before(column, row, spacing), byte_widths)
    == columns.column_start(row, column, spacing)
      + total_width(stored.cell(column)[..stored.mark_size(column)], byte_widths)

  if column > 0 {
    padded_part_reaches_x(stored, row, spacing, column - 1, byte_widths)
  }
}

proof fn padding_is_blank(source: [u8], cell_start: Int, start: Int, end: Int) {
  require 0 <= cell_start <= start and split.is_padding(source, start, end)
  claim without_blanks(source[..end])
    == without_blanks(source[..cell_start]) + without_blanks(source[cell_start..start])
}

// No text is lost by leaving off the empty cells at the end of a line.
proof fn rest_is_padding(stored: Line, column: Int) {
  require 0 <= column <= stored.split.cuts.size
  require every later in column + 1..=stored.split.cuts.size { not stored.has_text(later) }

  decreases stored.split.cuts.size - column
  claim split.is_padding(
    stored.source.bytes,
    stored.cell_end(column),
    stored.cell_end(stored.split.cuts.size),
  )

  if column < stored.split.cuts.size { rest_is_padding(stored, column + 1) }
}
