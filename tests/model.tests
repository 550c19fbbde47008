// Compares the package with a slow, plain version that's written from the owner's words.
import elastic { Alignment, Layout, Options, Span }
import random
import ./generators { random_alignments, random_options, random_source }
import ./helpers { colon, equals, recorded }
import ./plain_split { Line, Stop, split_plainly }

// Its widths are neither in proportion to a text's size, nor in the same order.
fn measure(text: Str) -> Int { text.size * 7 % 11 }

fn sources(lines: [Line]) -> List<Text> { lines.map(line => line.source) }

fn alignment_of(options: Options, column: Int) -> Alignment {
  options.alignments.get(column) else :left
}

// Returns the cells that are in a column.
fn measured_cells(line: Line, options: Options) -> [Text] {
  last = line.stops.size
  if last == 0 or alignment_of(options, last) is :left { line.cells[..last] } else { line.cells }
}

fn share_column(a: Line, b: Line, column: Int, options: Options) -> Bool {
  // The end of a line matches any stop, so only those that both lines have are compared.
  compared = min(column + 1, min(a.stops.size, b.stops.size))
  column < min(measured_cells(a, options).size, measured_cells(b, options).size)
    and a.stops[..compared] == b.stops[..compared]
}

// Returns a column's cells in the run that line `at` is in.
fn run_of(lines: [Line], at: Int, column: Int, options: Options) -> List<Text> {
  var first = at, last = at
  while first > 0 and share_column(lines[first - 1], lines[first], column, options) { first -= 1 }
  while last + 1 < lines.size and share_column(lines[last], lines[last + 1], column, options) {
    last += 1
  }

  lines[first..last + 1].map(line => line.cells[column])
}

// Returns the text before a cell's anchor, or none if it has no anchor.
fn before_anchor(cell: Str, aligned: Alignment) -> Str? {
  :decimal(point) = aligned else return none
  digits = List.filled_by(cell.size, at => at).filter(at => "0123456789".has(cell[at]))
  if digits.last_where(at => at > 0 and cell[at - 1] == point) is some(at) { return cell[..at - 1] }
  cell[..(try digits.last()) + 1]
}

fn lead_of(cell: Str, aligned: Alignment) -> Int? {
  min(measure(try before_anchor(cell, aligned)), measure(cell))
}

fn measured_texts(line: Line, options: Options) -> List<Text> {
  var texts = List<Text>()
  for column, cell in measured_cells(line, options) {
    texts.push(cell)
    if before_anchor(cell, alignment_of(options, column)) is some(text) { texts.push(text) }
  }

  texts
}

fn plain_positions(lines: [Line], at: Int, options: Options) -> List<Int> {
  var positions = List<Int>(), start = 0
  for column, cell in lines[at].cells {
    if column == measured_cells(lines[at], options).size {
      positions.push(start)
      break
    }

    aligned = alignment_of(options, column)
    var widest = 0, greatest_lead = 0, greatest_tail = 0
    for other in run_of(lines, at, column, options) {
      widest = max(widest, measure(other))
      lead = lead_of(other, aligned) else continue
      greatest_lead = max(greatest_lead, lead)
      greatest_tail = max(greatest_tail, measure(other) - lead)
    }

    width = max(max(widest, greatest_lead + greatest_tail) + options.gap, options.min_width)
    edge = start + width - options.gap
    positions.push(match aligned {
      :left => start
      :right => edge - measure(cell)
      :center => (start + edge - measure(cell)) / 2
      :decimal(_) => match lead_of(cell, aligned) {
        some(lead) => edge - greatest_tail - lead
        none => edge - measure(cell)
      }
    })

    start += width
  }

  positions
}

fn plain_layout(lines: [Line], options: Options) -> List<List<Int>> {
  List.filled_by(lines.size, at => plain_positions(lines, at, options))
}

fn plain_padded(line: Line, positions: [Int]) -> Text {
  var padded = "", cell_end = 0
  for column, cell in line.cells {
    // An empty cell is only padded if there's text further along its line.
    if line.cells[column..].all(later => later.is_empty()) { break }
    padded.add(" ".repeat(positions[column] - cell_end) + cell)
    cell_end = positions[column] + measure(cell)
  }

  if line.source.ends_with("\r") { padded + "\r" } else { padded }
}

// Makes an edit to both, and checks all that a caller can see afterward.
fn check_edit(
  edit layout: Layout,
  edit lines: List<Line>,
  options: Options,
  old_span: Span,
  new_lines: [Line],
) {
  Span { start, end } = old_span
  before = plain_layout(lines, options)
  lines.replace_range(start, end, copy new_lines)
  after = plain_layout(lines, options)

  var measured = List<Text>()
  redraw =
    layout.replace(start, end, sources(new_lines), text => recorded(edit measured, text, measure))

  expect measured == new_lines.flat_map(line => measured_texts(line, options))
  expect layout.line_count() == lines.size
  new_end = start + new_lines.size
  var needed = Span { start, end: new_end }

  fresh = Layout.from_lines(sources(lines), options, measure)
  expect layout.padded_text() == fresh.padded_text()
  for at, line in lines {
    cells = layout.cells(at)
    expect cells == fresh.cells(at) and layout.source(at) == line.source
    expect cells.map(cell => cell.x) == after[at]
    expect cells.map(cell => copy cell.text) == line.cells
    expect cells.map(cell => cell.offset) == line.offsets
    expect layout.padded_line(at) == plain_padded(line, after[at])

    if start <= at < new_end { continue }
    has_moved = after[at] != before[if at < start { at } else { at - new_end + end }]
    if has_moved {
      needed = Span { start: min(needed.start, at), end: max(needed.end, at + 1) }
    }
  }

  expect redraw == needed
}

// What ends a cell of a line that's generated as its cells, so that nothing has to split it.
table Ending | stop: Stop      | ends_cell: Str | padding: Str | begins_next: Str {
  tab        | :tab            | ""             | "\t"         | ""
  colon      | :marker(colon)  | ":"            | ""           | ""
  equals     | :marker(equals) | ""             | "  "         | "="
}

data Piece { text: Text, ending: Ending }

fn line_of(pieces: [Piece], last: Str = "end") -> Line {
  var source = "", cells = List<Text>(), offsets: List<Int> = [0], opening: Str = ""
  for piece in pieces {
    cell = opening + piece.text + piece.ending.ends_cell
    source.add(cell + piece.ending.padding)
    cells.push(cell)
    offsets.push(source.size)
    opening = piece.ending.begins_next
  }

  source.add(opening + last)
  cells.push(opening + last)
  Line { source, cells, offsets, stops: pieces.map(piece => piece.ending.stop) }
}

// "/" is the character before "0".
fn random_cell(edit rng: random.Rng, size: Int) -> Text {
  List.filled_by(size, _ => ["x", "/", "0", "9", ".", ","][rng.below(6)]).join("")
}

// Most lines have several columns that end at tabs, so that runs get long.
fn random_line(edit rng: random.Rng) -> Line {
  column_count = if rng.below(10) == 0 { 0 } else { 1 + rng.below(4) }
  var pieces = List<Piece>()
  for _ in 0..column_count {
    ending = if rng.below(4) > 0 { Ending.tab } else { Ending.all[rng.below(Ending.all.size)] }

    // An `=` with no text before it in its cell wouldn't split, and nor would a `:` that has a tab
    // straight after it. So no cell is empty before the one or after the other.
    may_be_empty = ending is not :equals and pieces.last()?.ending != :colon
    pieces.push(Piece { text: random_cell(edit rng, rng.below(9) + Int(not may_be_empty)), ending })
  }

  line_of(pieces, random_cell(edit rng, 1 + rng.below(6)))
}

fn check_random_edits(
  edit rng: random.Rng,
  options: Options,
  new_line: fn(edit random.Rng) -> Line,
) {
  var layout = Layout.from_lines([], options, measure), lines = List<Line>()
  for _ in 0..20 {
    start = rng.below(lines.size + 1)
    end = start + rng.below(min(lines.size - start, 2) + 1)
    new_lines = List.filled_by(rng.below(4), _ => new_line(edit rng))
    check_edit(edit layout, edit lines, options, Span { start, end }, new_lines)
  }
}

test "random edits match the model" (seed: u32) {
  var rng = random.new(seed)
  options = Options { markers: [colon, equals], gap: rng.below(3), min_width: rng.below(10) }
  check_random_edits(edit rng, options, random_line)
}

test "random edits match the model, with any alignments" (seed: u32) {
  var rng = random.new(seed)
  options = Options {
    markers: [colon, equals],
    gap: rng.below(3),
    min_width: rng.below(10),
    alignments: random_alignments(edit rng),
  }

  check_random_edits(edit rng, options, random_line)
}

test "random edits match the model, with any options and any text" (seed: u32) {
  var rng = random.new(seed)
  options = random_options(edit rng)
  check_random_edits(edit rng, options, (edit r) => split_plainly(random_source(edit r), options))
}

test "every small edit of three short lines matches the model" {
  narrow = Piece { text: "", ending: :tab }
  wide = Piece { text: "1", ending: :tab }
  shapes: List<List<Piece>> = [[], [narrow], [wide], [narrow, wide], [wide, narrow]]
  choices = shapes.map(pieces => line_of(pieces))
  original: List<Line> = [choices[each(0..5)], choices[each(0..5)], choices[each(0..5)]]
  alignments: [List<Alignment>; 4] = [
    [],
    [:left, :right],
    [:right, :center],
    [:decimal('.'), :decimal('.')],
  ]
  options = Options { alignments: each(alignments) }
  for start in 0..=3 {
    for end in start..=3 {
      for choice in 0..=choices.size {
        var lines = copy original
        var layout = Layout.from_lines(sources(lines), options, measure)
        new_lines = choices[choice..].first_items(1)
        check_edit(edit layout, edit lines, options, Span { start, end }, new_lines)
      }
    }
  }
}
