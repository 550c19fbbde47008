// What's promised of columns: the theorems about their widths and their cells' positions, and then
// the terms that those and the claims of `Grid.replace` use.

part of columns

// A column has one start and one width throughout its run, and one greatest width, lead and tail,
// which no cell of the run exceeds.
pub proof fn column_fits_its_run(grid: Grid, a: Int, b: Int, column: Int) {
  spec rows = grid.rows.items()

  require in_one_run(rows, a, b, column)

  claim column < rows[b].size
  claim column_start(rows[a], column, grid.spacing) == column_start(rows[b], column, grid.spacing)
  claim rows[a][column].column_width(grid.spacing) == rows[b][column].column_width(grid.spacing)
  claim rows[a][column].column_width(grid.spacing)
    >= max(rows[b][column].width + grid.spacing.gap, grid.spacing.min_width)
  claim every part: Part {
    rows[a][column].greatest(part) == rows[b][column].greatest(part)
      and rows[a][column].greatest(part) >= rows[b][column].own(part)
  }

  run_has_one_extent(grid, min(a, b), max(a, b), column)
  same_extents_give_one_start(rows[a], rows[b], column, grid.spacing)
}

// A column is no wider than the cells of its run need, since each greatest is that of one of them.
pub proof fn column_is_tight(grid: Grid, at: Int, column: Int, part: Part) {
  spec rows = grid.rows.items()

  require 0 <= at < rows.size and 0 <= column < rows[at].size

  spec slot = rows[at][column]

  claim slot.column_width(grid.spacing) == max(
    max(slot.greatest(:width), slot.greatest(:lead) + slot.greatest(:tail)) + grid.spacing.gap,
    grid.spacing.min_width,
  )
  claim any greatest in 0..rows.size {
    in_one_run(rows, at, greatest, column)
      and column < rows[greatest].size
      and slot.greatest(part) == rows[greatest][column].own(part)
  }

  greatest_is_in_run(grid, at, column, :above, part)
  greatest_is_in_run(grid, at, column, :below, part)
}

// Throughout a run, right cells end at one x, and anchored cells have their anchors at one x.
pub proof fn run_lines_up(grid: Grid, a: Int, b: Int, column: Int) {
  spec rows = grid.rows.items()

  require in_one_run(rows, a, b, column) and column < rows[b].size

  spec first = rows[a][column]
  spec second = rows[b][column]
  spec first_x = position(rows[a], column, grid.spacing)
  spec second_x = position(rows[b], column, grid.spacing)

  claim if first.placement == second.placement {
    match first.placement {
      :left => first_x == second_x
      :right => first_x + first.width == second_x + second.width
      :center => ((2 * first_x + first.width) - (2 * second_x + second.width)).abs() <= 1
      :anchored => first_x + first.own(:lead) == second_x + second.own(:lead)
    }
  }

  column_fits_its_run(grid, a, b, column)
}

// A cell goes where its placement says. It doesn't start before its column, or come within the gap
// of the next.
pub proof fn cell_is_in_place(row: [Slot], column: Int, spacing: Spacing) {
  require 0 <= column < row.size

  spec slot = row[column]
  spec start = column_start(row, column, spacing)
  spec edge = column_start(row, column + 1, spacing) - spacing.gap
  spec x = position(row, column, spacing)

  claim start <= x and x + slot.width <= edge
  claim x + slot.width + spacing.gap <= position(row, column + 1, spacing)
  claim match slot.placement {
    :left => x == start
    :right => x + slot.width == edge
    :center => 0 <= (edge - x - slot.width) - (x - start) <= 1
    :anchored => x + slot.own(:lead) == edge - slot.greatest(:tail)
      and slot.own(:lead) + slot.own(:tail) == slot.width
  }
}

// Two grids that hold the same cells are the same, whatever edits led to each.
pub proof fn history_is_ignored(a: Grid, b: Grid) {
  require a.rows.items().size == b.rows.items().size
  require every at in 0..a.rows.items().size { same_cells(a.rows.items()[at], b.rows.items()[at]) }
  claim every at in 0..a.rows.items().size { a.rows.items()[at] == b.rows.items()[at] }

  prove every at in 0..a.rows.items().size { a.rows.items()[at] == b.rows.items()[at] } by {
    side_is_determined(
      a.rows.items(),
      b.rows.items(),
      Kept { side: :above, start: 0, end: a.rows.items().size, offset: 0 },
      at,
    )
    side_is_determined(
      a.rows.items(),
      b.rows.items(),
      Kept { side: :below, start: 0, end: a.rows.items().size, offset: 0 },
      at,
    )
  }
}

pub spec fn share_column(a: [Slot], b: [Slot], column: Int) -> Bool {
  0 <= column < min(a.size, b.size) and every c in 0..=column {
    a[c].stop == b[c].stop or a[c].stop == Stop.line_end() or b[c].stop == Stop.line_end()
  }
}

// Whether two rows hold the same cells, whatever has been worked out about their runs.
pub spec fn same_cells(a: [Slot], b: [Slot]) -> Bool {
  a.size == b.size and every c in 0..a.size {
    a[c].stop == b[c].stop
      and a[c].width == b[c].width
      and a[c].own(:lead) == b[c].own(:lead)
      and a[c].placement == b[c].placement
  }
}

pub spec fn column_start(row: [Slot], column: Int, spacing: Spacing) -> Int {
  require 0 <= column <= row.size

  row[..column].sum(slot => slot.column_width(spacing))
}

// A cell's x. A last cell that has no slot starts where its column would.
pub spec fn position(row: [Slot], column: Int, spacing: Spacing) -> Int {
  require 0 <= column <= row.size

  column_start(row, column, spacing)
    + if column < row.size { row[column].indent(spacing) } else { 0 }
}

pub spec fn cell_count(row: [Slot]) -> Int {
  if row.size > 0 and row[row.size - 1].stop == Stop.line_end() { row.size } else { row.size + 1 }
}

pub spec fn same_positions(a: [Slot], b: [Slot], spacing: Spacing) -> Bool {
  opaque
  a.size == b.size
    and every c in 0..cell_count(a) { position(a, c, spacing) == position(b, c, spacing) }
}

pub type Part = width | lead | tail

spec fn Extent.of(self, part: Part) -> Int {
  match part {
    :width => @width
    :lead => @halves.lead
    :tail => @halves.tail
  }
}

// A cell with no anchor has no lead or tail.
pub spec fn Slot.own(self, part: Part) -> Int { @own_extent().of(part) }

// What a slot takes for the greatest in its run.
pub spec fn Slot.greatest(self, part: Part) -> Int { @run_extent().of(part) }

// Whether rows `a` and `b`, and all those between them, share a column.
pub spec fn in_one_run(rows: [List<Slot>], a: Int, b: Int, column: Int) -> Bool {
  0 <= a < rows.size
    and 0 <= b < rows.size
    and 0 <= column < rows[a].size
    and every at in min(a, b)..max(a, b) { share_column(rows[at], rows[at + 1], column) }
}

// Whether an edit that replaces the rows from `start` up to `end` with `new_rows` may update row
// `at`, by its new number. It may update the new rows, the runs that they join, split or leave, and
// one more row each way, which is where it finds that nothing else changes.
spec fn is_in_reach(
  before: [List<Slot>],
  start: Int,
  end: Int,
  new_rows: [List<Slot>],
  at: Int,
) -> Bool {
  require 0 <= start <= end <= before.size

  after = before[..start] + new_rows + before[end..]
  new_end = start + new_rows.size
  if at < start - 1 {
    in_one_run(before, at + 1, start, 0) or in_one_run(after, at + 1, start, 0)
  } else if at > new_end {
    in_one_run(before, end - 1, at - 1 - new_end + end, 0)
      or in_one_run(after, new_end - 1, at - 1, 0)
  } else {
    true
  }
}
