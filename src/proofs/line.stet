// What only helps to prove the promises about padded lines: the lemmas, and a term of theirs.

part of elastic

spec fn Line.mark_size(self, column: Int) -> Int {
  require 0 <= column <= @split.cuts.size
  claim 0 <= result <= @cell(column).size

  @cell_text_start(column) - @cell_start(column)
}

proof fn padded_has_cell(stored: Line, row: [Slot], spacing: Spacing, column: Int) {
  require 0 <= column <= stored.split.cuts.size <= row.size

  spec last = stored.last_with_text(stored.split.cuts.size)

  claim if column <= last and stored.has_text(last) {
    (
      stored.padded_up_to(column, row, spacing) + stored.cell(column)[stored.mark_size(column)..]
    ).is_prefix_of(stored.padded(row, spacing))
  }

  claim stored.cell(column)[..stored.mark_size(column)].is_prefix_of(stored.padded(row, spacing))

  if column < last { padded_parts_grow(stored, row, spacing, column + 1, last) }
}

proof fn padded_parts_grow(stored: Line, row: [Slot], spacing: Spacing, column: Int, later: Int) {
  require 0 <= column <= later <= stored.split.cuts.size <= row.size
  decreases later
  claim stored.padded_before(column, row, spacing)
    .is_prefix_of(stored.padded_before(later, row, spacing))

  if column < later { padded_parts_grow(stored, row, spacing, column, later - 1) }
}

proof fn padded_part_reaches_x(
  stored: Line,
  row: [Slot],
  spacing: Spacing,
  column: Int,
  byte_widths: [u8; 256],
) {
  require 0 <= column <= stored.split.cuts.size <= row.size and byte_widths[' '] == 1
  require every c in 0..stored.split.cuts.size {
    row[c].width == total_width(stored.cell(c), byte_widths)
  }

  decreases column
  claim total_width(stored.padded_before(column, row, spacing), byte_widths)
    == columns.column_start(row, column, spacing)
      + total_width(stored.cell(column)[..stored.mark_size(column)], byte_widths)

  if column > 0 {
    padded_part_reaches_x(stored, row, spacing, column - 1, byte_widths)
  }
}

proof fn padding_is_blank(source: [u8], cell_start: Int, start: Int, end: Int) {
  require 0 <= cell_start <= start and split.is_padding(source, start, end)
  claim without_blanks(source[..end])
    == without_blanks(source[..cell_start]) + without_blanks(source[cell_start..start])
}

// No text is lost by leaving off the empty cells at the end of a line.
proof fn rest_is_padding(stored: Line, column: Int) {
  require 0 <= column <= stored.split.cuts.size
  require every later in column + 1..=stored.split.cuts.size { not stored.has_text(later) }

  decreases stored.split.cuts.size - column
  claim split.is_padding(
    stored.source.bytes,
    stored.cell_end(column),
    stored.cell_end(stored.split.cuts.size),
  )

  if column < stored.split.cuts.size { rest_is_padding(stored, column + 1) }
}
