// One line of a Layout: how it's split, measured, placed and padded.

part of elastic

// `end` is where the last cell ends.
type Line { source: Text, cuts: List<Cut>, end: Size }
  claim split.cut_only_padding(@source.bytes, @cuts)
  claim split.is_padding(@source.bytes, @end, content_of(@source.bytes).size)
  claim split.start_of_text(@source.bytes) <= @end and @source.bytes.is_boundary(@end)
  claim every cut in @cuts { split.start_of_text(@source.bytes) <= cut.start }
  claim every cut in @cuts { cut.end <= @end }
  claim every cut in @cuts {
    @source.bytes.is_boundary(cut.start) and @source.bytes.is_boundary(cut.end)
  }

fn split_and_measure<E>(
  sources: [Str],
  syntax: Syntax,
  alignments: [Alignment],
  measure: fn(Str) -> Int fails E,
) -> (List<Line>, List<List<Slot>>) fails Problem | E {
  claim if succeeds {
    result.0.size == sources.size and rows_match(result.0, result.1)
  }

  claim if succeeds {
    every at in 0..sources.size {
      result.0[at].source == sources[at] and result.0[at].is_split_by(syntax)
    }
  }

  claim if succeeds {
    every at in 0..sources.size {
      result.0[at].is_measured_as(result.1[at], alignments, measure)
    }
  }

  claim if every source in sources { is_valid_line(source.bytes, measure) } { succeeds }

  var lines = List<Line>(), rows = List<List<Slot>>()
  lines.reserve_exact(sources.size)
  rows.reserve_exact(sources.size)
  for index, source in sources {
    if source.has('\n') { fail Problem.line_feed(index) }
    line = Line(source, syntax)
    rows.push(line.measured(index, alignments, measure))
    lines.push(line)
  }

  (lines, rows)
}

fn Line.new(source: Str, syntax: Syntax) -> Line {
  proved require not source.bytes.has('\n')
  claim result.source == source and result.is_split_by(syntax)
  claim never panics

  content = source.trim_suffix("\r")
  Split { cuts, end } = take split.find_cuts(content, syntax)

  // This is why a line can be sliced at its cuts.
  prove every cut in cuts {
    content.bytes.is_boundary(cut.start) and content.bytes.is_boundary(cut.end)
  } by {
    split.cut_keeps_characters(content.bytes, cut, syntax.markers)
  }

  Line { source, cuts, end }
}

fn Line.measured<E>(
  self,
  index: Size,
  alignments: [Alignment],
  measure: fn(Str) -> Int fails E,
) -> List<Slot> fails Problem | E {
  claim if succeeds { row_matches(self, result) }
  claim if succeeds { @is_measured_as(result, alignments, measure) }
  claim if is_valid_line(@source.bytes, measure) { succeeds }

  last_aligned = alignment_of(alignments, @cuts.size)
  is_last_in_column = not @cuts.is_empty() and last_aligned is not :left
  var row = List<Slot>(), offset: Size = 0
  row.reserve_exact(@cuts.size + Int(is_last_in_column))
  for column, cut in @cuts {
    invariant row.size == column and offset == @cell_start(column)

    text = @source[offset..cut.start]
    row.push(measured_cell(text, cut.stop, alignment_of(alignments, column), index, measure))
    offset = cut.end
  }

  if is_last_in_column {
    text = @source[offset..@end]
    row.push(measured_cell(text, :line_end, last_aligned, index, measure))
  }

  row
}

fn measured_cell<E>(
  text: Str,
  stop: Stop,
  aligned: Alignment,
  line: Size,
  measure: fn(Str) -> Int fails E,
) -> Slot fails Problem | E {
  claim if succeeds {
    result.stop == stop and is_slot_of(text.bytes, result, aligned, measure)
  }

  claim if every end in 0..=text.size { is_measurable(text.bytes[..end], measure) } { succeeds }

  width = width_of(text, line, measure)
  match aligned {
    :left => Slot(stop, width, :left)
    :right => Slot(stop, width, :right)
    :center => Slot(stop, width, :center)
    :decimal(point) => {
      anchor = find_anchor(text, point) else return Slot(stop, width, :right)
      Slot.anchored(stop, width, min(width_of(text[..anchor], line, measure), width))
    }
  }
}

fn width_of<E>(text: Str, line: Size, measure: fn(Str) -> Int fails E) -> u32 fails Problem | E {
  measured = measure(text)
  u32.of(measured) else fail Problem.bad_width(line, measured)
}

// A last cell that has no slot starts where its column would.
fn last_indent(row: [Slot], column: Size, spacing: Spacing) -> Size {
  if column < row.size { row[column].indent(spacing) } else { 0 }
}

fn add_padded(edit output: Text, line: Line, row: [Slot], spacing: Spacing) {
  spec source = line.source.bytes
  spec before = without_blanks((old output).bytes)

  proved require row.size >= line.cuts.size
  claim output.bytes == (old output).bytes + line.padded(row, spacing)
  claim without_blanks(output.bytes) == before + without_blanks(source)

  // A byte-order mark stays first on its line, before any spaces.
  var offset = split.text_start(line.source)
  if offset > 0 { output.add(line.source[..offset]) }
  last = line.find_last_text()
  for column, cut in line.cuts[..last] {
    invariant offset == line.text_start(column)
      and output.bytes == (old output).bytes + line.padded_before(column, row, spacing)
    invariant offset <= source.size
      and without_blanks(output.bytes) == before + without_blanks(source[..offset])

    slot = row[column]
    indent = slot.indent(spacing)
    add_spaces(edit output, indent)
    output.add(line.source[offset..cut.start])
    add_spaces(edit output, slot.column_width(spacing) - indent - slot.width)
    proof padding_is_blank(source, offset, cut.start, cut.end)
    offset = cut.end
  }

  text = line.text_at(last)
  if not text.is_empty() {
    add_spaces(edit output, last_indent(row, last, spacing))
    output.add(text)
  }

  proof rest_is_padding(line, last)
  proof padding_is_blank(source, offset, line.cell_end(last), content_of(source).size)
  if line.source.ends_with("\r") { output.push('\r') }
}

// Returns the column of the last cell that has text, or 0 if none has.
fn Line.find_last_text(self) -> Size {
  claim result == @last_with_text(@cuts.size)

  var column = @cuts.size
  while column > 0 and @text_at(column).is_empty() { column -= 1 }
  column
}

// Returns a cell's text, without the line's byte-order mark.
fn Line.text_at(self, column: Size) -> Str {
  proved require column <= @cuts.size
  claim result.bytes == @source.bytes[@text_start(column)..@cell_end(column)]

  start = if column == 0 { split.text_start(@source) } else { @cuts[column - 1].end }
  end = if column < @cuts.size { @cuts[column].start } else { @end }
  @source[start..end]
}

fn add_spaces(edit output: Text, count: Int) {
  claim output.bytes == (old output).bytes + repeated_byte(' ', count)
  claim without_blanks(output.bytes) == without_blanks((old output).bytes)

  for _ in 0..count { output.push(' ') }
}
