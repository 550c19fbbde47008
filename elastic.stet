// Lines up cells across adjacent lines with elastic tabstops, in fixed or proportional widths.
//
// `align` pads a text with spaces. A Layout also gives each cell's position, and follows edits.

pub module

part src/line, src/promises/elastic, src/promises/line, src/proofs/line

import unicode
import ./src/alignment { alignment_of, find_anchor }
import ./src/columns { Grid, Slot, Spacing }
import ./src/split { Split, Syntax }
import ./src/stop { Stop }
import ./src/tree_list { TreeList }

// A width from 0 to 2^32 - 1, in whatever unit the caller measures text.
pub type Width = columns.Width

// Text at which lines are split, such as `Marker { text: "//" }` or
// `Marker { text: ":", padding: :after }`.
pub type Marker = split.Marker

// Use `MarkerText.of` to check a marker that comes from a user.
pub type MarkerText = split.MarkerText
pub type PaddingSide = split.PaddingSide

// A visible ASCII character other than a backslash.
pub type Quote = split.Quote

// How a column's cells are placed, such as `:right` or `:decimal('.')`.
pub type Alignment = alignment.Alignment

// `'.'` or `','`.
pub type DecimalPoint = alignment.DecimalPoint

pub data Options {
  // Lines are split at these, and at tabs. Where several match, the longest wins.
  markers: List<Marker> = [],
  // The least padding after a cell.
  gap: Width = 1,
  // The least width of a column, including its padding. An indenting tab is at least this wide,
  // and wider if it shares its column with wider text.
  min_width: Width = 0,
  // Between a pair of one of these on a line, tabs and markers are text, and a backslash escapes
  // what follows.
  quotes: List<Quote> = [],
  // One for each column, from the first. Columns beyond the list are left.
  alignments: List<Alignment> = [],
}

// A piece of a line, and where to draw it. `offset` is where its text starts in the line, in bytes.
pub data Cell { text: Str, offset: Size, x: Int }

// The lines from `start` up to, but not including, `end`.
pub type Span = columns.Span

// Here `line` is a position among the lines that were passed to the call that failed.
pub type Problem =
  // An edit's `start` and `end` aren't a range of the layout's lines.
  | out_of_range(start: Int, end: Int, line_count: Int)
  // A line has a line feed in it, so it's really several.
  | line_feed(line: Size)
  // The measuring function returned something that isn't a Width.
  | bad_width(line: Size, width: Int)

Problem is Shown {
  fn text(self) -> Text {
    match self {
      :out_of_range(start, end, count) => "{start}..{end} isn't a range within lines 0..{count}"
      :line_feed(line) => "the line at index {line} has a line feed in it"
      :bad_width(line, width) => "a cell of the line at index {line} was measured as {width} wide"
    }
  }
}

// Aligns text for a terminal or a fixed-width font, by padding it with spaces.
pub fn align(text: Str, options: Options = Options {}) -> Text fails Problem {
  claim never panics
  claim if succeeds {
    any layout: Layout {
      layout.lays_out(text.bytes.parts('\n'), options)
        and layout.is_measured_by(unicode.display_width)
        and result.bytes == layout.padded_lines().join("\n")
    }
  }

  claim if succeeds { without_blanks(result.bytes) == without_blanks(text.bytes) }
  claim if every source in text.bytes.parts('\n') { is_valid_line(source, unicode.display_width) } {
    succeeds
  }

  layout = Layout.new(text, options, unicode.display_width)
  layout.padded_text()
}

// Some lines of text, and the positions of their cells. Lines are numbered from 0.
pub type Layout { syntax: Syntax, alignments: List<Alignment>, lines: TreeList<Line>, grid: Grid }
  claim rows_match(@lines.items(), @grid.rows.items())
  claim every stored in @lines.items() { stored.is_split_by(@syntax) }

// Lays out a text. As in an editor, a final line feed is followed by an empty line.
//
// `measure` returns the width of some text. It's called once for each cell that's in a column, and
// again for the text before a decimal cell's anchor. A line's last cell isn't in a column if that
// column is left, or if the line isn't split.
pub fn Layout.new<E>(text: Str, options: Options, measure: fn(Str) -> Int fails E) -> Layout
    fails Problem | E {
  claim if succeeds {
    result.lays_out(text.bytes.parts('\n'), options) and result.is_measured_by(measure)
  }

  claim if every source in text.bytes.parts('\n') { is_valid_line(source, measure) } { succeeds }

  Layout.from_lines(text.split('\n').list(), options, measure)
}

// Lays out lines that have no line feeds. A carriage return at the end of one is kept, but is no
// part of its last cell.
pub fn Layout.from_lines<E>(
  lines: [Str],
  options: Options,
  measure: fn(Str) -> Int fails E,
) -> Layout fails Problem | E {
  claim if succeeds {
    result.lays_out(lines, options) and result.is_measured_by(measure)
  }

  claim if every source in lines { is_valid_line(source.bytes, measure) } { succeeds }

  syntax = Syntax { markers: options.markers, quotes: options.quotes }
  grid = Grid(Spacing { gap: options.gap, min_width: options.min_width })
  var layout = Layout { syntax, alignments: options.alignments, lines: TreeList(), grid }
  layout.insert(0, lines, measure)
  layout
}

// Replaces the lines from `start` up to `end`, and returns the lines to redraw, by their new
// numbers. They reach from the new lines to the furthest old one, each way, in which a cell's x has
// changed.
//
// Only the new lines are measured, so `measure` has to give the same widths as the one that the
// layout was made with. If the call fails, nothing changes.
pub fn Layout.replace<E>(
  edit self,
  start: Int,
  end: Int,
  lines: [Str],
  measure: fn(Str) -> Int fails E,
) -> ignorable Span fails Problem | E {
  claim if succeeds {
    @is_edit_of(old self, start, end, lines, result)
  } else {
    identical(self, old self)
  }

  claim if (old self).has_range(start, end)
      and every source in lines { is_valid_line(source.bytes, measure) } {
    succeeds
  }

  claim if (old self).is_measured_by(measure) { @is_measured_by(measure) }

  // Old lines are only reached through these two calls, which limit their own work.
  claim before Grid.replace(_, from, to, _) {
    from == start and to == end and not Grid.replace called
  }

  claim before TreeList.replace_range(_, from, to, _) { from == start and to == end }
  claim never uses TreeList.at except [Grid.replace]
  claim never uses TreeList.exchange except [Grid.replace, TreeList.replace_range]

  @check_range(start, end)
  (split_lines, rows) = split_and_measure(lines, @syntax, @alignments, measure)
  @lines.replace_range(start, end, split_lines)
  @grid.replace(start, end, rows)
}

// Inserts lines before line `at`, or after the last if `at` is the line count. See `replace`.
pub fn Layout.insert<E>(
  edit self,
  at: Int,
  lines: [Str],
  measure: fn(Str) -> Int fails E,
) -> ignorable Span fails Problem | E {
  claim if succeeds {
    @is_edit_of(old self, at, at, lines, result)
  } else {
    identical(self, old self)
  }

  claim if (old self).has_range(at, at)
      and every source in lines { is_valid_line(source.bytes, measure) } {
    succeeds
  }

  claim if (old self).is_measured_by(measure) { @is_measured_by(measure) }

  // Old lines are only reached through these two calls, which limit their own work.
  claim before Grid.replace(_, from, to, _) { from == at and to == at and not Grid.replace called }
  claim before TreeList.replace_range(_, from, to, _) { from == at and to == at }
  claim never uses TreeList.at except [Grid.replace]
  claim never uses TreeList.exchange except [Grid.replace, TreeList.replace_range]

  @replace(at, at, lines, measure)
}

// Removes the lines from `start` up to `end`. See `replace`.
pub fn Layout.remove(edit self, start: Int, end: Int) -> ignorable Span fails Problem {
  claim if succeeds {
    @is_edit_of(old self, start, end, [], result)
  } else {
    identical(self, old self)
  }

  claim never panics
  claim succeeds == (old self).has_range(start, end)

  // Old lines are only reached through these two calls, which limit their own work.
  claim before Grid.replace(_, from, to, _) {
    from == start and to == end and not Grid.replace called
  }

  claim before TreeList.replace_range(_, from, to, _) { from == start and to == end }
  claim never uses TreeList.at except [Grid.replace]
  claim never uses TreeList.exchange except [Grid.replace, TreeList.replace_range]

  @check_range(start, end)
  @lines.replace_range(start, end, [])
  @grid.replace(start, end, [])
}

pub fn Layout.line_count(self) -> Int { @lines.count() }

// Returns a line as it was given.
pub fn Layout.source(self, line: Int) -> Str {
  require 0 <= line < @line_count()

  @lines.at(line).source
}

// Returns a line's cells from left to right. There's always at least one.
pub fn Layout.cells(self, line: Int) -> List<Cell> {
  require 0 <= line < @line_count()
  spec stored = @lines.items()[line]

  claim result.size == stored.split.cuts.size + 1
  claim every c, cell in result {
    cell.text.bytes == stored.cell(c) and cell.offset == stored.cell_start(c)
  }

  claim every c, cell in result {
    cell.x == columns.position(@grid.rows.items()[line], c, @grid.spacing)
  }

  @lines.at(line).cells(@grid.rows.at(line), @grid.spacing)
}

// Returns a line with a space for each unit of padding, so it suits a measure in which a space is 1
// wide. No padding follows the line's last text.
pub fn Layout.padded_line(self, line: Int) -> Text {
  require 0 <= line < @line_count()
  claim never panics
  claim result.bytes == @padded_lines()[line]
  claim without_blanks(result.bytes) == without_blanks(@source(line).bytes)

  var output = ""
  add_padded(edit output, @lines.at(line), @grid.rows.at(line), @grid.spacing)
  output
}

// Returns every padded line, with line feeds between them.
pub fn Layout.padded_text(self) -> Text {
  claim never panics
  claim result.bytes == @padded_lines().join("\n")
  claim without_blanks(result.bytes) == without_blanks(@sources().join("\n"))

  var output = ""
  for line in 0..@line_count() {
    invariant output.bytes == @padded_lines()[..line].join("\n")
    invariant without_blanks(output.bytes) == without_blanks(@sources()[..line].join("\n"))

    if line > 0 { output.push('\n') }
    add_padded(edit output, @lines.at(line), @grid.rows.at(line), @grid.spacing)
  }

  output
}

fn Layout.check_range(self, start: Int, end: Int) fails Problem {
  if not (0 <= start <= end <= @lines.count()) {
    fail Problem.out_of_range(start, end, @lines.count())
  }
}
