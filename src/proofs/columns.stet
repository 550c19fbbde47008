// The terms and lemmas that the proofs in columns.stet use.

part of columns

spec fn Extent.of(self, part: Part) -> Int {
  match part {
    :width => @width
    :lead => @halves.lead
    :tail => @halves.tail
  }
}

// Whether two rows differ at most in what they know of one side.
spec fn same_except(a: [Slot], b: [Slot], side: Side) -> Bool {
  same_cells(a, b) and every c in 0..a.size {
    if side is :above {
      a[c].extent(:below) == b[c].extent(:below)
    } else {
      a[c].extent(:above) == b[c].extent(:above)
    }
  }
}

// Whether one side of a row is up to date with the row on that side of it.
spec fn follows(row: [Slot], neighbor: [Slot], side: Side) -> Bool {
  every c in 0..row.size {
    row[c].extent(side)
      == if share_column(row, neighbor, c) {
        row[c].own_extent().joined(neighbor[c].extent(side))
      } else {
        row[c].own_extent()
      }
  }
}

spec fn row_or_empty(rows: [List<Slot>], at: Int) -> [Slot] {
  if 0 <= at < rows.size { rows[at] } else { [] }
}

spec fn is_current(rows: [List<Slot>], at: Int, side: Side) -> Bool {
  follows(
    row_or_empty(rows, at),
    row_or_empty(rows, if side is :above { at - 1 } else { at + 1 }),
    side,
  )
}

spec fn is_settled(rows: [List<Slot>], start: Int, end: Int, side: Side) -> Bool {
  every at in start..end { is_current(rows, at, side) }
}

proof fn other_side_stays_settled(
  before: [List<Slot>],
  after: [List<Slot>],
  start: Int,
  end: Int,
  updated: Side,
  other: Side,
) {
  require updated != other and before.size == after.size and 0 <= start and end <= before.size
  require every at in 0..before.size { same_except(after[at], before[at], updated) }
  require is_settled(before, start, end, other)
  claim is_settled(after, start, end, other)
}

proof fn run_has_one_width(grid: Grid, first: Int, last: Int, column: Int) {
  spec rows = grid.rows.items()

  require first <= last and in_one_run(rows, first, last, column)
  decreases last - first

  claim column < rows[last].size
  claim rows[first][column].column_width(grid.spacing)
    == rows[last][column].column_width(grid.spacing)

  if first < last { run_has_one_width(grid, first, last - 1, column) }
}

proof fn greatest_is_in_run(grid: Grid, at: Int, column: Int, side: Side, part: Part) {
  spec rows = grid.rows.items()

  require 0 <= at < rows.size and 0 <= column < rows[at].size
  decreases if side is :above { at } else { rows.size - at }

  claim any greatest in 0..rows.size {
    in_one_run(rows, at, greatest, column)
      and column < rows[greatest].size
      and rows[at][column].extent(side).of(part) == rows[greatest][column].own(part)
  }

  beside = if side is :above { at - 1 } else { at + 1 }
  if share_column(rows[at], row_or_empty(rows, beside), column) {
    greatest_is_in_run(grid, beside, column, side, part)
  }
}

proof fn side_is_determined(a: [List<Slot>], b: [List<Slot>], at: Int, side: Side) {
  require a.size == b.size and 0 <= at < a.size
  require every i in 0..a.size { same_cells(a[i], b[i]) }
  require is_settled(a, 0, a.size, side) and is_settled(b, 0, b.size, side)
  decreases if side is :above { at } else { a.size - at }
  claim every c in 0..a[at].size { a[at][c].extent(side) == b[at][c].extent(side) }

  beside = if side is :above { at - 1 } else { at + 1 }
  if 0 <= beside < a.size { side_is_determined(a, b, beside, side) }
}

// Whether old row `at` is in the run of `nearest`, the old row beside an edit, and that run reaches
// the edit or has a width from it.
spec fn may_change(rows: [List<Slot>], nearest: Int, at: Int, side: Side) -> Bool {
  in_one_run(rows, nearest, at, 0)
    and (share_column(
      rows[nearest],
      row_or_empty(rows, if side is :above { nearest - 1 } else { nearest + 1 }),
      0,
    ) or not follows(rows[nearest], [], side))
}
