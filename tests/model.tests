// Compares the package with a slow, plain version that's written from SPEC.md's words.
import elastic { Layout, Marker, Options, Span }
import random

// What ends a cell. A line is generated as its cells, so the model has no text to split.
table Stop | ends_cell: Str | padding: Str | begins_next: Str {
  tab      | ""             | "\t"         | ""
  colon    | ":"            | ""           | ""
  equals   | ""             | "  "         | "="
}

const markers: List<Marker> = [Marker { text: ":", padding: :after }, Marker { text: "=" }]

data Piece { letters: Int, stop: Stop }

data Line { pieces: List<Piece> }

// Its widths are neither in proportion to a text's size, nor in the same order.
fn measure(text: Str) -> Int { text.size * 7 % 11 }

fn Line.cell(self, column: Int) -> Text {
  opening = if column > 0 { @pieces[column - 1].stop.begins_next } else { "" }
  piece = @pieces.get(column) else return opening + "end"
  opening + "x".repeat(piece.letters) + piece.stop.ends_cell
}

fn Line.source(self) -> Text {
  var source = ""
  for column, piece in @pieces { source.add(@cell(column) + piece.stop.padding) }
  source + @cell(@pieces.size)
}

fn sources(lines: [Line]) -> List<Text> { lines.map(line => line.source()) }

fn share_column(a: Line, b: Line, column: Int) -> Bool {
  if column >= a.pieces.size or column >= b.pieces.size { return false }
  a.pieces[..column + 1].map(piece => piece.stop) == b.pieces[..column + 1].map(piece => piece.stop)
}

fn plain_positions(lines: [Line], at: Int, options: Options) -> List<Int> {
  var positions: List<Int> = [0]
  for column in 0..lines[at].pieces.size {
    var first = at, last = at, width = Int(options.min_width)
    while first > 0 and share_column(lines[first - 1], lines[at], column) { first -= 1 }
    while last + 1 < lines.size and share_column(lines[last + 1], lines[at], column) { last += 1 }
    for line in lines[first..last + 1] {
      width = max(width, measure(line.cell(column)) + options.gap)
    }

    positions.push(positions[column] + width)
  }

  positions
}

fn plain_layout(lines: [Line], options: Options) -> List<List<Int>> {
  List.filled_by(lines.size, at => plain_positions(lines, at, options))
}

// Makes an edit to both, and checks all that a caller can see afterward.
fn check_edit(
  edit layout: Layout,
  edit lines: List<Line>,
  options: Options,
  old_span: Span,
  new_lines: [Line],
) {
  Span { start, end } = old_span
  before = plain_layout(lines, options)
  lines.replace_range(start, end, copy new_lines)
  after = plain_layout(lines, options)

  var measured = List<Text>()
  redraw = layout.replace(start, end, sources(new_lines), text => {
    measured.push(text)
    measure(text)
  })

  expect measured == new_lines.flat_map(line => List.filled_by(line.pieces.size, i => line.cell(i)))
  expect layout.line_count() == lines.size
  new_end = start + new_lines.size
  expect redraw.start <= start and new_end <= redraw.end <= lines.size

  fresh = Layout.from_lines(sources(lines), options, measure)
  expect layout.padded_text() == fresh.padded_text()
  for at, line in lines {
    cells = layout.cells(at)
    expect cells == fresh.cells(at) and layout.source(at) == line.source()
    expect cells.map(cell => cell.x) == after[at]
    for column, cell in cells { expect cell.text == line.cell(column) }

    if start <= at < new_end { continue }
    has_moved = after[at] != before[if at < start { at } else { at - new_end + end }]
    expect has_moved == (redraw.start <= at < redraw.end)
  }
}

// Most lines have several columns that end at tabs, so that runs get long.
fn random_line(edit rng: random.Rng) -> Line {
  column_count = if rng.below(10) == 0 { 0 } else { 1 + rng.below(4) }
  var pieces = List<Piece>()
  for _ in 0..column_count {
    stop = if rng.below(4) > 0 { Stop.tab } else { Stop.all[rng.below(Stop.all.size)] }

    // A marker only splits a line if it has text on its padded side.
    may_be_empty = stop is not :equals and pieces.last()?.stop != :colon
    pieces.push(Piece { letters: rng.below(9) + if may_be_empty { 0 } else { 1 }, stop })
  }

  Line { pieces }
}

test "random edits match the model" (seed: u32) {
  var rng = random.new(seed), lines = List<Line>()
  options = Options { markers, gap: rng.below(3), min_width: rng.below(10) }
  var layout = Layout.from_lines([], options, measure)
  for _ in 0..20 {
    start = rng.below(lines.size + 1)
    end = start + rng.below(min(lines.size - start, 2) + 1)
    new_lines = List.filled_by(rng.below(4), _ => random_line(edit rng))
    check_edit(edit layout, edit lines, options, Span { start, end }, new_lines)
  }
}

test "every small edit of three short lines matches the model" {
  narrow = Piece { letters: 0, stop: :tab }
  wide = Piece { letters: 1, stop: :tab }
  shapes: List<List<Piece>> = [[], [narrow], [wide], [narrow, wide], [wide, narrow]]
  choices = shapes.map(pieces => Line { pieces })
  original: List<Line> = [choices[each(0..5)], choices[each(0..5)], choices[each(0..5)]]
  for start in 0..=3 {
    for end in start..=3 {
      for choice in 0..=choices.size {
        var lines = copy original
        var layout = Layout.from_lines(sources(lines), Options {}, measure)
        new_lines = choices[choice..].first_items(1)
        check_edit(edit layout, edit lines, Options {}, Span { start, end }, new_lines)
      }
    }
  }
}
