// What's promised of a line, as the terms that the claims use. They say what its cells, its slots
// and its padded text have to be, given its source, the options and the measure.

part of elastic

spec fn Line.is_measured_as<E>(
  self,
  row: [Slot],
  alignments: [Alignment],
  measure: fn(Str) -> Int fails E,
) -> Bool {
  row.size == @column_count(alignments) and every column, slot in row {
    is_slot_of(@cell(column), slot, column_alignment(alignments, column), measure)
  }
}

// The last cell is in a column too, unless that's left or the line isn't split.
spec fn Line.column_count(self, alignments: [Alignment]) -> Int {
  if @split.cuts.size == 0 or column_alignment(alignments, @split.cuts.size) is :left {
    @split.cuts.size
  } else {
    @split.cuts.size + 1
  }
}

spec fn column_alignment(alignments: [Alignment], column: Int) -> Alignment {
  if 0 <= column < alignments.size { alignments[column] } else { :left }
}

spec fn is_slot_of<E>(
  text: [u8],
  slot: Slot,
  aligned: Alignment,
  measure: fn(Str) -> Int fails E,
) -> Bool {
  is_width_of(text, slot.width, measure)
    and slot.placement == placement_of(text, aligned)
    and is_lead_of(text, aligned, slot.own(:lead), slot.width, measure)
}

// A decimal cell with no anchor ends at the edge, as a right one does.
spec fn placement_of(text: [u8], aligned: Alignment) -> columns.Placement {
  opaque

  match aligned {
    :left => :left
    :right => :right
    :center => :center
    :decimal(point) => if alignment.anchor_of(text, point) is none { :right } else { :anchored }
  }
}

// A lead is the measure of the text before the anchor, but at most the cell's whole width.
spec fn is_lead_of<E>(
  cell: [u8],
  aligned: Alignment,
  lead: Int,
  width: Int,
  measure: fn(Str) -> Int fails E,
) -> Bool {
  opaque

  :decimal(point) = aligned else return lead == 0
  anchor = alignment.anchor_of(cell, point) else return lead == 0
  text = cell[..anchor]
  text.size <= Size.max_items()
    and is_utf8(text)
    and measure(text) returns _
    and if measure(text) returns measured { min(measured, width) == lead }
}

spec fn is_width_of<E>(text: [u8], width: Int, measure: fn(Str) -> Int fails E) -> Bool {
  text.size <= Size.max_items()
    and is_utf8(text)
    and measure(text) returns _
    and if measure(text) returns measured { measured == width }
}

// Whether a line has no line feed, and the measure gives a Width for any piece of it.
spec fn is_valid_line<E>(source: [u8], measure: fn(Str) -> Int fails E) -> Bool {
  not source.has('\n') and every start in 0..=source.size {
    every end in start..=source.size { is_measurable(source[start..end], measure) }
  }
}

spec fn is_measurable<E>(text: [u8], measure: fn(Str) -> Int fails E) -> Bool {
  if text.size <= Size.max_items() and is_utf8(text) {
    measure(text) returns _ and if measure(text) returns width { 0 <= width <= 0xffff_ffff }
  }
}

// Whether each line has a row, with a slot of the same stop for each cut, and perhaps one more for
// the end of the line.
spec fn rows_match(lines: [Line], rows: [List<Slot>]) -> Bool {
  lines.size == rows.size and every at in 0..lines.size { row_matches(lines[at], rows[at]) }
}

spec fn row_matches(stored: Line, row: [Slot]) -> Bool {
  stored.split.cuts.size <= row.size <= stored.split.cuts.size + 1 and every c in 0..row.size {
    row[c].stop
      == if c < stored.split.cuts.size { stored.split.cuts[c].stop } else { Stop.line_end() }
  }
}

spec fn Line.is_split_by(self, syntax: Syntax) -> Bool {
  not @source.bytes.has('\n')
    and split.follows_rules(content_of(@source.bytes), syntax, @split.cuts, @split.end)
}

// A carriage return at the end of a line is in no cell.
spec fn content_of(source: [u8]) -> [u8] {
  if source.last() == '\r' { source[..source.size - 1] } else { source }
}

spec fn ending_of(source: [u8]) -> [u8] { source[content_of(source).size..] }

spec fn Line.cell_start(self, column: Int) -> Int {
  require 0 <= column <= @split.cuts.size

  if column == 0 { 0 } else { @split.cuts[column - 1].end }
}

// Where a cell's indent goes, which is after a line's byte-order mark.
spec fn Line.cell_text_start(self, column: Int) -> Int {
  require 0 <= column <= @split.cuts.size

  if column == 0 { split.start_of_text(@source.bytes) } else { @split.cuts[column - 1].end }
}

spec fn Line.cell_end(self, column: Int) -> Int {
  require 0 <= column <= @split.cuts.size

  if column < @split.cuts.size { @split.cuts[column].start } else { @split.end }
}

// A cell's own spaces are text, but a line's byte-order mark isn't.
spec fn Line.has_text(self, column: Int) -> Bool {
  require 0 <= column <= @split.cuts.size

  @cell_text_start(column) < @cell_end(column)
}

// A cell is all that lies between two cuts.
spec fn Line.cell(self, column: Int) -> [u8] {
  require 0 <= column <= @split.cuts.size

  @source.bytes[@cell_start(column)..@cell_end(column)]
}

// A padded line stops at its last text, and then has any carriage return. If it has no text, only
// its byte-order mark comes before that.
spec fn Line.padded(self, row: [Slot], spacing: Spacing) -> [u8] {
  require row.size >= @split.cuts.size

  last = @last_with_text(@split.cuts.size)
  ending = ending_of(@source.bytes)
  if not @has_text(last) { return @source.bytes[..@cell_text_start(0)] + ending }
  @padded_up_to(last, row, spacing)
    + @source.bytes[@cell_text_start(last)..@cell_end(last)]
    + ending
}

// The last column up to `column` whose cell has text, or 0 if there's none.
spec fn Line.last_with_text(self, column: Int) -> Int {
  require 0 <= column <= @split.cuts.size
  claim 0 <= result <= column and (result == 0 or @has_text(result))
  claim every later in result + 1..=column { not @has_text(later) }

  if column == 0 or @has_text(column) { column } else { @last_with_text(column - 1) }
}

// All that comes before a cell's text in a padded line.
spec fn Line.padded_up_to(self, column: Int, row: [Slot], spacing: Spacing) -> [u8] {
  require 0 <= column <= @split.cuts.size <= row.size

  @padded_before(column, row, spacing)
    + repeated_byte(' ', if column < row.size { row[column].indent(spacing) } else { 0 })
}

// Any byte-order mark, and the cells before `column`, each whole and between the spaces that fill
// its column.
spec fn Line.padded_before(self, column: Int, row: [Slot], spacing: Spacing) -> [u8] {
  require 0 <= column <= @split.cuts.size <= row.size

  if column == 0 { return @source.bytes[..@cell_text_start(0)] }
  slot = row[column - 1]
  @padded_before(column - 1, row, spacing)
    + repeated_byte(' ', slot.indent(spacing))
    + @source.bytes[@cell_text_start(column - 1)..@split.cuts[column - 1].start]
    + repeated_byte(' ', slot.column_width(spacing) - slot.indent(spacing) - slot.width)
}

spec fn without_blanks(text: [u8]) -> [u8] { text.filter(byte => byte != ' ' and byte != '\t') }
