// Lemmas about layouts.

part of elastic

// Nothing that a caller can read depends on more than the lines, the options and the measure.
pub proof fn history_is_ignored<E>(
  a: Layout,
  b: Layout,
  sources: [[u8]],
  options: Options,
  measure: fn(Str) -> Int fails E,
) {
  require a.lays_out(sources, options) and a.is_measured_by(measure)
  require b.lays_out(sources, options) and b.is_measured_by(measure)
  claim a.lines.items() == b.lines.items() and a.grid.rows.items() == b.grid.rows.items()
  claim a.padded_lines() == b.padded_lines()

  prove every at in 0..sources.size { a.lines.items()[at] == b.lines.items()[at] }

  columns.history_is_ignored(a.grid, b.grid)
}

// If a text's width is the sum of its bytes' widths, and a space is 1 wide, then a padded line has
// each cell, whole, at its `x`.
pub proof fn cell_is_padded_to_its_x(
  layout: Layout,
  line: Int,
  column: Int,
  byte_widths: [u8; 256],
) {
  require 0 <= line < layout.line_count() and 0 <= column < layout.cells(line).size
  require byte_widths[' '] == 1
    and layout.is_measured_by(text => total_width(text.bytes, byte_widths))

  spec cell = layout.cells(line)[column]
  spec padded = layout.padded_lines()[line]

  claim any at in 0..=padded.size {
    appears_at(padded, cell.text.bytes, at) and total_width(padded[..at], byte_widths) == cell.x
  }

  stored = layout.lines.items()[line]
  row = layout.grid.rows.items()[line]
  spacing = layout.grid.spacing
  before = stored.padded_before(column, row, spacing)
  padded_parts_grow(stored, row, spacing, column, row.size)
  padded_part_reaches_x(stored, row, spacing, layout.cells(line), column, byte_widths)
  prove padded == stored.padded(row, spacing)
    and (before + stored.cell(column)).is_prefix_of(padded)
  prove padded[..before.size] == before and appears_at(padded, cell.text.bytes, before.size)
}

spec fn total_width(text: [u8], byte_widths: [u8; 256]) -> Int {
  text.sum(byte => byte_widths[byte])
}

proof fn padded_parts_grow(line: Line, row: [Slot], spacing: Spacing, column: Int, later: Int) {
  require 0 <= column <= later <= row.size and row.size == line.cuts.size
  decreases later
  claim if column < later {
    (line.padded_before(column, row, spacing) + line.cell(column)).is_prefix_of(
      line.padded_before(later, row, spacing)
    )
  }

  if column + 1 < later { padded_parts_grow(line, row, spacing, column, later - 1) }
}

proof fn padded_part_reaches_x(
  line: Line,
  row: [Slot],
  spacing: Spacing,
  cells: [Cell],
  column: Int,
  byte_widths: [u8; 256],
) {
  require 0 <= column <= row.size and row.size == line.cuts.size and cells.size == row.size + 1
  require byte_widths[' '] == 1 and cells[0].x == 0
  require every c, slot in row {
    slot.width == total_width(line.cell(c), byte_widths)
      and cells[c + 1].x == cells[c].x + slot.column_width(spacing)
  }

  decreases column
  claim total_width(line.padded_before(column, row, spacing), byte_widths) == cells[column].x

  if column > 0 {
    padded_part_reaches_x(line, row, spacing, cells, column - 1, byte_widths)
  }
}

proof fn padding_is_blank(line: [u8], cell_start: Int, start: Int, end: Int) {
  require 0 <= cell_start <= start and split.is_padding(line, start, end)
  claim without_blanks(line[..end])
    == without_blanks(line[..cell_start]) + without_blanks(line[cell_start..start])
}
