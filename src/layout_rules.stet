// The terms that Layout's claims use. They say what a layout has to hold, given its text, its
// options and its measure.

part of elastic

// Whether a layout has these lines and these options.
pub spec fn Layout.lays_out(self, sources: [[u8]], options: Options) -> Bool {
  @syntax.markers == options.markers
    and @syntax.quotes == options.quotes
    and @grid.spacing.gap == options.gap
    and @grid.spacing.min_width == options.min_width
    and @sources() == sources
}

spec fn Layout.sources(self) -> [[u8]] { @lines.items().map(line => line.source.bytes) }

spec fn Layout.has_range(self, start: Int, end: Int) -> Bool {
  0 <= start <= end <= @lines.items().size
}

// Whether a layout is `before` with its lines from `start` up to `end` replaced by `sources`, and
// `redraw` has those and exactly the old lines in which a column's width changed.
spec fn Layout.is_edit_of(
  self,
  before: Layout,
  start: Int,
  end: Int,
  sources: [Str],
  redraw: Span,
) -> Bool {
  lines = @lines.items()
  new_end = start + sources.size
  before.has_range(start, end)
    and @syntax == before.syntax
    and @grid.spacing == before.grid.spacing
    and lines.size == before.lines.items().size - end + new_end
    and redraw.start <= start
    and new_end <= redraw.end <= lines.size
    and (every at in start..new_end { lines[at].source == sources[at - start] })
    and (every at in 0..start { @keeps_line(at, before, at, redraw) })
    and every at in new_end..lines.size { @keeps_line(at, before, at - new_end + end, redraw) }
}

// Whether line `at` is the one that was at `was_at`, and is to be redrawn just if it moved.
spec fn Layout.keeps_line(self, at: Int, before: Layout, was_at: Int, redraw: Span) -> Bool {
  require 0 <= at < @lines.items().size and 0 <= was_at < before.lines.items().size

  row = @grid.rows.items()[at]
  old_row = before.grid.rows.items()[was_at]
  @lines.items()[at] == before.lines.items()[was_at]
    and columns.same_cells(row, old_row)
    and (redraw.start <= at < redraw.end) != columns.same_widths(row, old_row, @grid.spacing)
}

// Whether each cell that's in a column has the width that `measure` gives its text.
pub spec fn Layout.is_measured_by<E>(self, measure: fn(Str) -> Int fails E) -> Bool {
  every at, line in @lines.items() { line.has_widths(@grid.rows.items()[at], measure) }
}

spec fn Line.has_widths<E>(self, row: [Slot], measure: fn(Str) -> Int fails E) -> Bool {
  row.size == @cuts.size
    and every column, slot in row { is_width_of(@cell(column), slot.width, measure) }
}

spec fn is_width_of<E>(text: [u8], width: Int, measure: fn(Str) -> Int fails E) -> Bool {
  text.size <= Size.max_items()
    and is_utf8(text)
    and measure(text) returns _
    and if measure(text) returns measured { measured == width }
}

// Whether a line has no line feed, and the measure gives a Width for any piece of it.
spec fn is_valid_line<E>(source: [u8], measure: fn(Str) -> Int fails E) -> Bool {
  not source.has('\n') and every start in 0..=source.size {
    every end in start..=source.size { is_measurable(source[start..end], measure) }
  }
}

spec fn is_measurable<E>(text: [u8], measure: fn(Str) -> Int fails E) -> Bool {
  if text.size <= Size.max_items() and is_utf8(text) {
    measure(text) returns _ and if measure(text) returns width { 0 <= width <= 0xffff_ffff }
  }
}

// Whether each line has a row, with a slot of the same kind for each cut.
spec fn rows_match(lines: [Line], rows: [List<Slot>]) -> Bool {
  lines.size == rows.size and every at in 0..lines.size { row_matches(lines[at], rows[at]) }
}

spec fn row_matches(line: Line, row: [Slot]) -> Bool {
  line.cuts.size == row.size and every c in 0..row.size { line.cuts[c].kind == row[c].kind }
}

spec fn Line.is_split_by(self, syntax: Syntax) -> Bool {
  not @source.bytes.has('\n') and split.follows_rules(content_of(@source.bytes), syntax, @cuts)
}

// A carriage return at the end of a line is in no cell.
spec fn content_of(source: [u8]) -> [u8] {
  if source.last() == '\r' { source[..source.size - 1] } else { source }
}

spec fn Line.cell_start(self, column: Int) -> Int {
  require 0 <= column <= @cuts.size

  if column == 0 { 0 } else { @cuts[column - 1].end }
}

// A cell is all that lies between two cuts.
spec fn Line.cell(self, column: Int) -> [u8] {
  require 0 <= column <= @cuts.size

  start = @cell_start(column)
  if column < @cuts.size {
    @source.bytes[start..@cuts[column].start]
  } else {
    content_of(@source.bytes[start..])
  }
}

spec fn Layout.padded_lines(self) -> [[u8]] {
  range_list(0, @lines.items().size)
    .map(at => @lines.items()[at].padded(@grid.rows.items()[at], @grid.spacing))
}

// A padded line ends with its last cell, and any carriage return, just as they were given.
spec fn Line.padded(self, row: [Slot], spacing: Spacing) -> [u8] {
  require row.size == @cuts.size

  @padded_before(row.size, row, spacing) + @source.bytes[@cell_start(row.size)..]
}

// The cells before `column`, each whole, and followed by the spaces that fill its column.
spec fn Line.padded_before(self, column: Int, row: [Slot], spacing: Spacing) -> [u8] {
  require 0 <= column <= row.size and row.size == @cuts.size

  if column == 0 { return [] }
  slot = row[column - 1]
  @padded_before(column - 1, row, spacing)
    + @cell(column - 1)
    + repeated_byte(' ', slot.column_width(spacing) - slot.width)
}

spec fn without_blanks(text: [u8]) -> [u8] { text.filter(byte => byte != ' ' and byte != '\t') }
