// One line of a Layout: how it's split, measured, placed and padded.
//
// Here and in elastic.stet, `line` is always a line's number, and a Line is `stored`.

part of elastic

// A line as it was given, and where it splits. Its row in the Grid has its widths.
type Line { source: Text, split: Split }
  claim split.cut_only_padding(@source.bytes, @split.cuts)
  claim split.is_padding(@source.bytes, @split.end, content_of(@source.bytes).size)
  claim split.start_of_text(@source.bytes) <= @split.end and @source.bytes.is_boundary(@split.end)
  claim every cut in @split.cuts { split.start_of_text(@source.bytes) <= cut.start }
  claim every cut in @split.cuts { cut.end <= @split.end }
  claim every cut in @split.cuts {
    @source.bytes.is_boundary(cut.start) and @source.bytes.is_boundary(cut.end)
  }

fn Line.new(source: Str, syntax: Syntax) -> Line {
  proved require not source.bytes.has('\n')
  claim result.source == source and result.is_split_by(syntax)
  claim never panics

  content = source.trim_suffix("\r")
  found = split.split_line(content, syntax)

  // This is why a line can be sliced at its cuts.
  prove every cut in found.cuts {
    content.bytes.is_boundary(cut.start) and content.bytes.is_boundary(cut.end)
  } by {
    // Every cut is at a tab or a marker.
    split.cut_keeps_code_points(content.bytes, cut, syntax.markers)
  }

  Line { source, split: found }
}

fn Line.last_column(self) -> Size { @split.cuts.size }

// Where a cell starts and ends in its line, and what ends it.
data Piece { start: Size, end: Size, stop: Stop }

fn Piece.is_empty(self) -> Bool { @start == @end }

fn Line.piece(self, column: Size) -> Piece {
  require column <= @last_column()
  claim result.start == @cell_start(column) and result.end == @cell_end(column)

  cuts = @split.cuts
  start = if column == 0 { 0 } else { cuts[column - 1].end }
  if column < cuts.size {
    Piece { start, end: cuts[column].start, stop: cuts[column].stop }
  } else {
    Piece { start, end: @split.end, stop: Stop.line_end() }
  }
}

// Returns the lines, and a row of slots for each.
fn split_and_measure<E>(
  sources: [Str],
  syntax: Syntax,
  alignments: [Alignment],
  measure: fn(Str) -> Int fails E,
) -> (List<Line>, List<List<Slot>>) fails Problem | E {
  claim if succeeds {
    result.0.size == sources.size and rows_match(result.0, result.1)
  }

  claim if succeeds {
    every at in 0..sources.size {
      result.0[at].source == sources[at] and result.0[at].is_split_by(syntax)
    }
  }

  claim if succeeds {
    every at in 0..sources.size {
      result.0[at].is_measured_as(result.1[at], alignments, measure)
    }
  }

  claim if every source in sources { is_valid_line(source.bytes, measure) } { succeeds }

  var lines = List<Line>(), rows = List<List<Slot>>()
  lines.reserve_exact(sources.size)
  rows.reserve_exact(sources.size)
  for line, source in sources {
    if source.has('\n') { fail Problem.line_feed(line) }
    stored = Line(source, syntax)
    rows.push(stored.measured(line, alignments, measure))
    lines.push(stored)
  }

  (lines, rows)
}

// Returns a slot for each cell that's in a column. `line` is only for a Problem to name.
fn Line.measured<E>(
  self,
  line: Size,
  alignments: [Alignment],
  measure: fn(Str) -> Int fails E,
) -> List<Slot> fails Problem | E {
  claim if succeeds { row_matches(self, result) }
  claim if succeeds { @is_measured_as(result, alignments, measure) }
  claim if is_valid_line(@source.bytes, measure) { succeeds }

  last = @last_column()
  is_last_in_column = last > 0 and alignment_of(alignments, last) is not :left
  slot_count = last + Int(is_last_in_column)
  var row = List<Slot>()
  row.reserve_exact(slot_count)
  for column in 0..slot_count {
    Piece { start, end, stop } = @piece(column)
    aligned = alignment_of(alignments, column)
    row.push(measured_cell(@source[start..end], stop, aligned, line, measure))
  }

  row
}

fn measured_cell<E>(
  text: Str,
  stop: Stop,
  aligned: Alignment,
  line: Size,
  measure: fn(Str) -> Int fails E,
) -> Slot fails Problem | E {
  claim if succeeds {
    result.stop == stop and is_slot_of(text.bytes, result, aligned, measure)
  }

  claim if every end in 0..=text.size { is_measurable(text.bytes[..end], measure) } { succeeds }

  width = width_of(text, line, measure)
  match aligned {
    :left => Slot(stop, width, :left)
    :right => Slot(stop, width, :right)
    :center => Slot(stop, width, :center)
    :decimal(point) => {
      anchor = find_anchor(text, point) else return Slot(stop, width, :right)
      Slot.anchored(stop, width, min(width_of(text[..anchor], line, measure), width))
    }
  }
}

fn width_of<E>(text: Str, line: Size, measure: fn(Str) -> Int fails E) -> u32 fails Problem | E {
  measured = measure(text)
  u32.of(measured) else fail Problem.bad_width(line, measured)
}

fn Line.cells(self, row: [Slot], spacing: Spacing) -> List<Cell> {
  proved require row.size >= @last_column()
  claim result.size == @split.cuts.size + 1
  claim every c, cell in result {
    cell.text.bytes == @cell(c)
      and cell.offset == @cell_start(c)
      and cell.x == columns.position(row, c, spacing)
  }

  var cells = List<Cell>(), column_x = 0
  for column in 0..@last_column() + 1 {
    invariant cells.size == column
    invariant column_x == columns.column_start(row, max(column - 1, 0), spacing)

    if column > 0 { column_x += row[column - 1].column_width(spacing) }
    Piece { start, end, .. } = @piece(column)
    x = column_x + indent_at(row, column, spacing)
    cells.push(Cell { text: @source[start..end], offset: start, x })
  }

  cells
}

// A last cell that has no slot starts where its column would.
fn indent_at(row: [Slot], column: Size, spacing: Spacing) -> Size {
  if column < row.size { row[column].indent(spacing) } else { 0 }
}

fn add_padded(edit output: Text, stored: Line, row: [Slot], spacing: Spacing) {
  spec source = stored.source.bytes
  spec before = without_blanks((old output).bytes)

  proved require row.size >= stored.last_column()
  claim output.bytes == (old output).bytes + stored.padded(row, spacing)
  claim without_blanks(output.bytes) == before + without_blanks(source)

  // A byte-order mark stays first on its line, before any spaces.
  var start = split.byte_order_mark_size(stored.source)
  if start > 0 { output.add(stored.source[..start]) }
  last = stored.find_last_text()
  for column in 0..last {
    invariant start == stored.cell_text_start(column)
    invariant output.bytes == (old output).bytes + stored.padded_before(column, row, spacing)
    invariant without_blanks(output.bytes) == before + without_blanks(source[..start])

    end = stored.piece(column).end
    next_start = stored.piece(column + 1).start
    slot = row[column]
    indent = slot.indent(spacing)
    add_spaces(edit output, indent)
    output.add(stored.source[start..end])
    add_spaces(edit output, slot.column_width(spacing) - indent - slot.width)
    proof padding_is_blank(source, start, end, next_start)
    start = next_start
  }

  // No padding follows the last text.
  end = stored.piece(last).end
  if start < end {
    add_spaces(edit output, indent_at(row, last, spacing))
    output.add(stored.source[start..end])
  }

  proof rest_is_padding(stored, last)
  proof padding_is_blank(source, start, end, content_of(source).size)
  if stored.source.ends_with("\r") { output.push('\r') }
}

// Returns the column of the last cell that has text, or 0 if none has.
fn Line.find_last_text(self) -> Size {
  claim result == @last_with_text(@split.cuts.size)

  var column = @last_column()
  while column > 0 and @piece(column).is_empty() { column -= 1 }
  column
}

fn add_spaces(edit output: Text, count: Int) {
  claim output.bytes == (old output).bytes + repeated_byte(' ', count)
  claim without_blanks(output.bytes) == without_blanks((old output).bytes)

  // Most counts are tiny, and a `for` is slower for those, since it's vectorized.
  var left = count
  while left > 0 {
    output.push(' ')
    left -= 1
  }
}
