// Lines up cells across adjacent lines with elastic tabstops, in fixed or proportional widths.
//
// `align` pads a text with spaces. A Layout also gives each cell's position, and follows edits.

pub module

part src/layout_rules, src/proofs/layout

import unicode
import ./src/alignment { alignment_of, find_anchor }
import ./src/columns { Grid, Slot, Spacing }
import ./src/split { Cut, Split, Syntax }
import ./src/stop { Stop }
import ./src/tree_list { TreeList }

// A width from 0 to 2^32 - 1, in whatever unit the caller measures text.
pub type Width = columns.Width

// Text at which lines are split, such as `Marker { text: "//" }` or
// `Marker { text: ":", padding: :after }`.
pub type Marker = split.Marker

// Use `MarkerText.of` to check a marker that comes from a user.
pub type MarkerText = split.MarkerText
pub type PaddingSide = split.PaddingSide

// A visible ASCII character other than a backslash.
pub type Quote = split.Quote

// How a column's cells are placed, such as `:right` or `:decimal('.')`.
pub type Alignment = alignment.Alignment

// `'.'` or `','`.
pub type DecimalPoint = alignment.DecimalPoint

pub data Options {
  // Lines are split at these, and at tabs. Where several match, the longest wins.
  markers: List<Marker> = [],
  // The least padding after a cell.
  gap: Width = 1,
  // The least width of a column, including its padding. It's also the width of an indenting tab.
  min_width: Width = 0,
  // Between a pair of one of these on a line, tabs and markers are text, and a backslash escapes
  // what follows.
  quotes: List<Quote> = [],
  // One for each column, from the first. Columns beyond the list are left.
  alignments: List<Alignment> = [],
}

// A piece of a line, and where to draw it. `offset` is where its text starts in the line, in bytes.
pub data Cell { text: Str, offset: Size, x: Int }

// The lines from `start` up to, but not including, `end`.
pub type Span = columns.Span

// Here `line` is a position among the lines that were passed to the call that failed.
pub type Problem =
  // An edit's `start` and `end` aren't a range of the layout's lines.
  | out_of_range(start: Int, end: Int, line_count: Int)
  // A line has a line feed in it, so it's really several.
  | line_feed(line: Size)
  // The measuring function returned something that isn't a Width.
  | bad_width(line: Size, width: Int)

Problem is Shown {
  fn text(self) -> Text {
    match self {
      :out_of_range(start, end, count) => "{start}..{end} isn't a range within lines 0..{count}"
      :line_feed(line) => "the line at index {line} has a line feed in it"
      :bad_width(line, width) => "a cell of the line at index {line} was measured as {width} wide"
    }
  }
}

// Aligns text for a terminal or a fixed-width font, by padding it with spaces.
pub fn align(text: Str, options: Options = Options {}) -> Text fails Problem {
  claim never panics
  claim if succeeds {
    any layout: Layout {
      layout.lays_out(text.bytes.parts('\n'), options)
        and layout.is_measured_by(unicode.display_width)
        and result.bytes == layout.padded_lines().join("\n")
    }
  }

  claim if succeeds { without_blanks(result.bytes) == without_blanks(text.bytes) }
  claim if every source in text.bytes.parts('\n') { is_valid_line(source, unicode.display_width) } {
    succeeds
  }

  layout = Layout.new(text, options, unicode.display_width)
  layout.padded_text()
}

// Some lines of text, and the positions of their cells. Lines are numbered from 0.
pub type Layout { syntax: Syntax, alignments: List<Alignment>, lines: TreeList<Line>, grid: Grid }
  claim rows_match(@lines.items(), @grid.rows.items())
  claim every line in @lines.items() { line.is_split_by(@syntax) }

// `end` is where the last cell ends.
type Line { source: Text, cuts: List<Cut>, end: Size }
  claim split.cut_only_padding(@source.bytes, @cuts)
  claim split.is_padding(@source.bytes, @end, content_of(@source.bytes).size)
  claim split.start_of_text(@source.bytes) <= @end and @source.bytes.is_boundary(@end)
  claim every cut in @cuts { split.start_of_text(@source.bytes) <= cut.start }
  claim every cut in @cuts { cut.end <= @end }
  claim every cut in @cuts {
    @source.bytes.is_boundary(cut.start) and @source.bytes.is_boundary(cut.end)
  }

// Lays out a text. As in an editor, a final line feed is followed by an empty line.
//
// `measure` returns the width of some text. It's called once for each cell that's in a column, and
// again for the text before a decimal cell's anchor. A line's last cell isn't in a column if that
// column is left, or if the line isn't split.
pub fn Layout.new<E>(text: Str, options: Options, measure: fn(Str) -> Int fails E) -> Layout
    fails Problem | E {
  claim if succeeds {
    result.lays_out(text.bytes.parts('\n'), options) and result.is_measured_by(measure)
  }

  claim if every source in text.bytes.parts('\n') { is_valid_line(source, measure) } { succeeds }

  Layout.from_lines(text.split('\n').list(), options, measure)
}

// Lays out lines that have no line feeds. A carriage return at the end of one is kept, but is no
// part of its last cell.
pub fn Layout.from_lines<E>(
  lines: [Str],
  options: Options,
  measure: fn(Str) -> Int fails E,
) -> Layout fails Problem | E {
  claim if succeeds {
    result.lays_out(lines, options) and result.is_measured_by(measure)
  }

  claim if every source in lines { is_valid_line(source.bytes, measure) } { succeeds }

  syntax = Syntax { markers: options.markers, quotes: options.quotes }
  grid = Grid(Spacing { gap: options.gap, min_width: options.min_width })
  var layout = Layout { syntax, alignments: options.alignments, lines: TreeList(), grid }
  layout.insert(0, lines, measure)
  layout
}

// Replaces the lines from `start` up to `end`, and returns the lines to redraw, by their new
// numbers. They reach from the new lines to the furthest old one, each way, in which a cell's x has
// changed.
//
// Only the new lines are measured, so `measure` has to give the same widths as the one that the
// layout was made with. If the call fails, nothing changes.
pub fn Layout.replace<E>(
  edit self,
  start: Int,
  end: Int,
  lines: [Str],
  measure: fn(Str) -> Int fails E,
) -> ignorable Span fails Problem | E {
  claim if succeeds {
    @is_edit_of(old self, start, end, lines, result)
  } else {
    identical(self, old self)
  }

  claim if (old self).has_range(start, end)
      and every source in lines { is_valid_line(source.bytes, measure) } {
    succeeds
  }

  claim if (old self).is_measured_by(measure) { @is_measured_by(measure) }

  // Old lines are only reached through these two calls, which limit their own work.
  claim before Grid.replace(_, from, to, _) {
    from == start and to == end and not Grid.replace called
  }

  claim before TreeList.replace_range(_, from, to, _) { from == start and to == end }
  claim never uses TreeList.at except [Grid.replace]
  claim never uses TreeList.exchange except [Grid.replace, TreeList.replace_range]

  @check_range(start, end)
  (split_lines, rows) = split_and_measure(lines, @syntax, @alignments, measure)
  @lines.replace_range(start, end, split_lines)
  @grid.replace(start, end, rows)
}

// Inserts lines before line `at`, or after the last if `at` is the line count. See `replace`.
pub fn Layout.insert<E>(
  edit self,
  at: Int,
  lines: [Str],
  measure: fn(Str) -> Int fails E,
) -> ignorable Span fails Problem | E {
  claim if succeeds {
    @is_edit_of(old self, at, at, lines, result)
  } else {
    identical(self, old self)
  }

  claim if (old self).has_range(at, at)
      and every source in lines { is_valid_line(source.bytes, measure) } {
    succeeds
  }

  claim if (old self).is_measured_by(measure) { @is_measured_by(measure) }

  // Old lines are only reached through these two calls, which limit their own work.
  claim before Grid.replace(_, from, to, _) { from == at and to == at and not Grid.replace called }
  claim before TreeList.replace_range(_, from, to, _) { from == at and to == at }
  claim never uses TreeList.at except [Grid.replace]
  claim never uses TreeList.exchange except [Grid.replace, TreeList.replace_range]

  @replace(at, at, lines, measure)
}

// Removes the lines from `start` up to `end`. See `replace`.
pub fn Layout.remove(edit self, start: Int, end: Int) -> ignorable Span fails Problem {
  claim if succeeds {
    @is_edit_of(old self, start, end, [], result)
  } else {
    identical(self, old self)
  }

  claim never panics
  claim succeeds == (old self).has_range(start, end)

  // Old lines are only reached through these two calls, which limit their own work.
  claim before Grid.replace(_, from, to, _) {
    from == start and to == end and not Grid.replace called
  }

  claim before TreeList.replace_range(_, from, to, _) { from == start and to == end }
  claim never uses TreeList.at except [Grid.replace]
  claim never uses TreeList.exchange except [Grid.replace, TreeList.replace_range]

  @check_range(start, end)
  @lines.replace_range(start, end, [])
  @grid.replace(start, end, [])
}

fn Layout.check_range(self, start: Int, end: Int) fails Problem {
  if not (0 <= start <= end <= @lines.count()) {
    fail Problem.out_of_range(start, end, @lines.count())
  }
}

fn split_and_measure<E>(
  sources: [Str],
  syntax: Syntax,
  alignments: [Alignment],
  measure: fn(Str) -> Int fails E,
) -> (List<Line>, List<List<Slot>>) fails Problem | E {
  claim if succeeds {
    result.0.size == sources.size and rows_match(result.0, result.1)
  }

  claim if succeeds {
    every at in 0..sources.size {
      result.0[at].source == sources[at] and result.0[at].is_split_by(syntax)
    }
  }

  claim if succeeds {
    every at in 0..sources.size {
      result.0[at].is_measured_as(result.1[at], alignments, measure)
    }
  }

  claim if every source in sources { is_valid_line(source.bytes, measure) } { succeeds }

  var lines = List<Line>(), rows = List<List<Slot>>()
  lines.reserve_exact(sources.size)
  rows.reserve_exact(sources.size)
  for index, source in sources {
    if source.has('\n') { fail Problem.line_feed(index) }
    line = Line(source, syntax)
    rows.push(line.measured(index, alignments, measure))
    lines.push(line)
  }

  (lines, rows)
}

fn Line.new(source: Str, syntax: Syntax) -> Line {
  proved require not source.bytes.has('\n')
  claim result.source == source and result.is_split_by(syntax)
  claim never panics

  content = source.trim_suffix("\r")
  Split { cuts, end } = take split.find_cuts(content, syntax)

  // This is why a line can be sliced at its cuts.
  prove every cut in cuts {
    content.bytes.is_boundary(cut.start) and content.bytes.is_boundary(cut.end)
  } by {
    split.cut_keeps_characters(content.bytes, cut, syntax.markers)
  }

  Line { source, cuts, end }
}

fn Line.measured<E>(
  self,
  index: Size,
  alignments: [Alignment],
  measure: fn(Str) -> Int fails E,
) -> List<Slot> fails Problem | E {
  claim if succeeds { row_matches(self, result) }
  claim if succeeds { @is_measured_as(result, alignments, measure) }
  claim if is_valid_line(@source.bytes, measure) { succeeds }

  last_aligned = alignment_of(alignments, @cuts.size)
  is_last_in_column = not @cuts.is_empty() and last_aligned is not :left
  var row = List<Slot>(), offset: Size = 0
  row.reserve_exact(@cuts.size + Int(is_last_in_column))
  for column, cut in @cuts {
    invariant row.size == column and offset == @cell_start(column)

    text = @source[offset..cut.start]
    row.push(measured_cell(text, cut.stop, alignment_of(alignments, column), index, measure))
    offset = cut.end
  }

  if is_last_in_column {
    text = @source[offset..@end]
    row.push(measured_cell(text, :line_end, last_aligned, index, measure))
  }

  row
}

fn measured_cell<E>(
  text: Str,
  stop: Stop,
  aligned: Alignment,
  line: Size,
  measure: fn(Str) -> Int fails E,
) -> Slot fails Problem | E {
  claim if succeeds {
    result.stop == stop and is_slot_of(text.bytes, result, aligned, measure)
  }

  claim if every end in 0..=text.size { is_measurable(text.bytes[..end], measure) } { succeeds }

  width = width_of(text, line, measure)
  match aligned {
    :left => Slot(stop, width, :left)
    :right => Slot(stop, width, :right)
    :center => Slot(stop, width, :center)
    :decimal(point) => {
      anchor = find_anchor(text, point) else return Slot(stop, width, :right)
      Slot.anchored(stop, width, min(width_of(text[..anchor], line, measure), width))
    }
  }
}

fn width_of<E>(text: Str, line: Size, measure: fn(Str) -> Int fails E) -> u32 fails Problem | E {
  measured = measure(text)
  u32.of(measured) else fail Problem.bad_width(line, measured)
}

pub fn Layout.line_count(self) -> Int { @lines.count() }

// Returns a line as it was given.
pub fn Layout.source(self, line: Int) -> Str {
  require 0 <= line < @line_count()

  @lines.at(line).source
}

// Returns a line's cells from left to right. There's always at least one.
pub fn Layout.cells(self, line: Int) -> List<Cell> {
  require 0 <= line < @line_count()
  spec stored = @lines.items()[line]

  claim result.size == stored.cuts.size + 1
  claim every c, cell in result {
    cell.text.bytes == stored.cell(c) and cell.offset == stored.cell_start(c)
  }

  claim every c, cell in result {
    cell.x == columns.position(@grid.rows.items()[line], c, @grid.spacing)
  }

  Line { source, cuts, end } = @lines.at(line)
  row = @grid.rows.at(line)
  var cells = List<Cell>(), offset: Size = 0, start = 0
  for column, cut in cuts {
    invariant cells.size == column and start == columns.column_start(row, column, @grid.spacing)
    invariant offset == stored.cell_start(column)

    x = start + row[column].indent(@grid.spacing)
    cells.push(Cell { text: source[offset..cut.start], offset, x })
    offset = cut.end
    start += row[column].column_width(@grid.spacing)
  }

  x = start + last_indent(row, cells.size, @grid.spacing)
  cells.push(Cell { text: source[offset..end], offset, x })
  cells
}

// A last cell that has no slot starts where its column would.
fn last_indent(row: [Slot], column: Size, spacing: Spacing) -> Size {
  if column < row.size { row[column].indent(spacing) } else { 0 }
}

// Returns a line with a space for each unit of padding, so it suits a measure in which a space is 1
// wide. No padding follows the line's last text.
pub fn Layout.padded_line(self, line: Int) -> Text {
  require 0 <= line < @line_count()
  claim never panics
  claim result.bytes == @padded_lines()[line]
  claim without_blanks(result.bytes) == without_blanks(@source(line).bytes)

  var output = ""
  add_padded(edit output, @lines.at(line), @grid.rows.at(line), @grid.spacing)
  output
}

// Returns every padded line, with line feeds between them.
pub fn Layout.padded_text(self) -> Text {
  claim never panics
  claim result.bytes == @padded_lines().join("\n")
  claim without_blanks(result.bytes) == without_blanks(@sources().join("\n"))

  var output = ""
  for at in 0..@line_count() {
    invariant output.bytes == @padded_lines()[..at].join("\n")
    invariant without_blanks(output.bytes) == without_blanks(@sources()[..at].join("\n"))

    if at > 0 { output.push('\n') }
    add_padded(edit output, @lines.at(at), @grid.rows.at(at), @grid.spacing)
  }

  output
}

fn add_padded(edit output: Text, line: Line, row: [Slot], spacing: Spacing) {
  spec source = line.source.bytes
  spec before = without_blanks((old output).bytes)

  proved require row.size >= line.cuts.size
  claim output.bytes == (old output).bytes + line.padded(row, spacing)
  claim without_blanks(output.bytes) == before + without_blanks(source)

  // A byte-order mark stays first on its line, before any spaces.
  var offset = split.text_start(line.source)
  if offset > 0 { output.add(line.source[..offset]) }
  last = line.find_last_text()
  for column, cut in line.cuts[..last] {
    invariant offset == line.text_start(column)
      and output.bytes == (old output).bytes + line.padded_before(column, row, spacing)
    invariant offset <= source.size
      and without_blanks(output.bytes) == before + without_blanks(source[..offset])

    slot = row[column]
    indent = slot.indent(spacing)
    add_spaces(edit output, indent)
    output.add(line.source[offset..cut.start])
    add_spaces(edit output, slot.column_width(spacing) - indent - slot.width)
    proof padding_is_blank(source, offset, cut.start, cut.end)
    offset = cut.end
  }

  text = line.text_at(last)
  if not text.is_empty() {
    add_spaces(edit output, last_indent(row, last, spacing))
    output.add(text)
  }

  proof rest_is_padding(line, last)
  proof padding_is_blank(source, offset, line.cell_end(last), content_of(source).size)
  if line.source.ends_with("\r") { output.push('\r') }
}

// Returns the column of the last cell that has text, or 0 if none has.
fn Line.find_last_text(self) -> Size {
  claim result == @last_with_text(@cuts.size)

  var column = @cuts.size
  while column > 0 and @text_at(column).is_empty() { column -= 1 }
  column
}

// Returns a cell's text, without the line's byte-order mark.
fn Line.text_at(self, column: Size) -> Str {
  proved require column <= @cuts.size
  claim result.bytes == @source.bytes[@text_start(column)..@cell_end(column)]

  start = if column == 0 { split.text_start(@source) } else { @cuts[column - 1].end }
  end = if column < @cuts.size { @cuts[column].start } else { @end }
  @source[start..end]
}

fn add_spaces(edit output: Text, count: Int) {
  claim output.bytes == (old output).bytes + repeated_byte(' ', count)
  claim without_blanks(output.bytes) == without_blanks((old output).bytes)

  for _ in 0..count { output.push(' ') }
}
