// The terms and lemmas that the proofs in columns.stet use.

part of columns

// Whether two rows differ at most in what they know of one side.
spec fn same_except(a: [Slot], b: [Slot], side: Side) -> Bool {
  same_cells(a, b) and every c in 0..a.size {
    if side is :above {
      a[c].widest_below == b[c].widest_below
    } else {
      a[c].widest_above == b[c].widest_above
    }
  }
}

// Whether one side of a row is up to date with the row on that side of it.
spec fn follows(row: [Slot], neighbor: [Slot], side: Side) -> Bool {
  every c in 0..row.size {
    row[c].widest(side)
      == if share_column(row, neighbor, c) {
        max(row[c].width, neighbor[c].widest(side))
      } else {
        row[c].width
      }
  }
}

spec fn row_or_empty(rows: [List<Slot>], at: Int) -> [Slot] {
  if 0 <= at < rows.size { rows[at] } else { [] }
}

spec fn is_current(rows: [List<Slot>], at: Int, side: Side) -> Bool {
  follows(
    row_or_empty(rows, at),
    row_or_empty(rows, if side is :above { at - 1 } else { at + 1 }),
    side,
  )
}

spec fn is_settled(rows: [List<Slot>], start: Int, end: Int, side: Side) -> Bool {
  every at in start..end { is_current(rows, at, side) }
}

proof fn other_side_stays_settled(
  before: [List<Slot>],
  after: [List<Slot>],
  start: Int,
  end: Int,
  updated: Side,
  other: Side,
) {
  require updated != other and before.size == after.size and 0 <= start and end <= before.size
  require every at in 0..before.size { same_except(after[at], before[at], updated) }
  require is_settled(before, start, end, other)
  claim is_settled(after, start, end, other)
}

// An old row only moves if the one between it and the edit does, so the moved rows have no holes.
proof fn moves_with_neighbor(
  row: [Slot],
  neighbor: [Slot],
  new_row: [Slot],
  new_neighbor: [Slot],
  side: Side,
  spacing: Spacing,
) {
  require follows(row, neighbor, side) and follows(new_row, new_neighbor, side)
  require follows(neighbor, row, if side is :above { :below } else { :above })
  require same_except(new_row, row, side) and same_except(new_neighbor, neighbor, side)
  claim if same_widths(new_neighbor, neighbor, spacing) { same_widths(new_row, row, spacing) }
}

proof fn run_has_one_width(grid: Grid, first: Int, last: Int, column: Int) {
  spec rows = grid.rows.items()

  require first <= last and in_one_run(rows, first, last, column)
  decreases last - first

  claim column < rows[last].size
  claim rows[first][column].column_width(grid.spacing)
    == rows[last][column].column_width(grid.spacing)

  if first < last {
    run_has_one_width(grid, first, last - 1, column)
    prove is_current(rows, last, :above) and is_current(rows, last - 1, :below)
  }
}

proof fn widest_is_in_run(grid: Grid, at: Int, column: Int, side: Side) {
  spec rows = grid.rows.items()

  require 0 <= at < rows.size and 0 <= column < rows[at].size
  decreases if side is :above { at } else { rows.size - at }

  claim any widest in 0..rows.size {
    in_one_run(rows, at, widest, column)
      and column < rows[widest].size
      and rows[at][column].widest(side) == rows[widest][column].width
  }

  beside = if side is :above { at - 1 } else { at + 1 }
  if share_column(rows[at], row_or_empty(rows, beside), column) {
    widest_is_in_run(grid, beside, column, side)
  }
}

proof fn side_is_determined(a: [List<Slot>], b: [List<Slot>], at: Int, side: Side) {
  require a.size == b.size and 0 <= at < a.size
  require every i in 0..a.size { same_cells(a[i], b[i]) }
  require is_settled(a, 0, a.size, side) and is_settled(b, 0, b.size, side)
  decreases if side is :above { at } else { a.size - at }
  claim every c in 0..a[at].size { a[at][c].widest(side) == b[at][c].widest(side) }

  beside = if side is :above { at - 1 } else { at + 1 }
  if 0 <= beside < a.size { side_is_determined(a, b, beside, side) }
}

proof fn passes_stay_within_visited(
  before: [List<Slot>],
  spliced: [List<Slot>],
  halfway: [List<Slot>],
  after: [List<Slot>],
  start: Int,
  end: Int,
  new_end: Int,
) {
  require 0 <= start <= end <= before.size and start <= new_end <= after.size
  require spliced.size == after.size
    and halfway.size == after.size
    and after.size == before.size - end + new_end
  require every at in 0..start { spliced[at] == before[at] and halfway[at] == before[at] }
  require every at in new_end..after.size {
    spliced[at] == before[at - new_end + end] and halfway[at] == after[at]
  }

  require every at in 0..after.size {
    spliced[at].size == after[at].size and halfway[at].size == after[at].size
  }

  claim extent(spliced, start, end_of_changes(spliced, halfway, new_end) + 1)
    <= visited(before, after, start, end, new_end)
  claim extent(halfway, start_of_changes(halfway, after, start) - 1, new_end)
    <= visited(before, after, start, end, new_end)

  joined = before[..start] + after[start..new_end] + before[end..]
  first = start_of_changes(joined, after, start)
  last = end_of_changes(joined, after, new_end)
  extent_grows(spliced, start, last + 1, after, first - 1, last + 1)
  extent_grows(halfway, first - 1, new_end, after, first - 1, last + 1)
}

proof fn extent_grows(
  a: [List<Slot>],
  start: Int,
  end: Int,
  b: [List<Slot>],
  wider_start: Int,
  wider_end: Int,
) {
  require a.size == b.size and every at in 0..a.size { a[at].size == b[at].size }
  require wider_start <= start <= end <= wider_end
  claim extent(a, start, end) <= extent(b, wider_start, wider_end)

  prove extent(a, start, end) == extent(b, start, end)
}

proof fn changes_are_in_runs(
  before: [List<Slot>],
  after: [List<Slot>],
  start: Int,
  end: Int,
  new_end: Int,
) {
  require 0 <= start <= end <= before.size
    and start <= new_end
    and after.size - new_end == before.size - end
  require every i in 0..start { same_except(after[i], before[i], :below) }
  require every i in new_end..after.size {
    same_except(after[i], before[i - new_end + end], :above)
  }

  require is_settled(before, 0, before.size, :above) and is_settled(after, 0, after.size, :above)
  require is_settled(before, 0, before.size, :below) and is_settled(after, 0, after.size, :below)
  claim changes_stay_in_runs(before, after, start, end, new_end)

  prove every at in 0..start {
    after[at] == before[at] or in_one_run(before, at, start, 0) or in_one_run(after, at, start, 0)
  } by {
    change_above_is_in_run(before, after, start, at)
  }

  prove every at in new_end..after.size {
    after[at] == before[at - new_end + end]
      or in_one_run(before, end - 1, at - new_end + end, 0)
      or in_one_run(after, new_end - 1, at, 0)
  } by {
    change_below_is_in_run(before, after, end, new_end, at)
  }
}

proof fn change_above_is_in_run(before: [List<Slot>], after: [List<Slot>], start: Int, at: Int) {
  require 0 <= at < start <= min(before.size, after.size)
  require every i in 0..start { same_except(after[i], before[i], :below) }
  require is_settled(before, 0, before.size, :below) and is_settled(after, 0, after.size, :below)
  decreases start - at
  claim after[at] == before[at]
    or in_one_run(before, at, start, 0)
    or in_one_run(after, at, start, 0)

  if at + 1 < start { change_above_is_in_run(before, after, start, at + 1) }
}

proof fn change_below_is_in_run(
  before: [List<Slot>],
  after: [List<Slot>],
  end: Int,
  new_end: Int,
  at: Int,
) {
  require 0 <= new_end <= at < after.size and 0 <= end and after.size - new_end == before.size - end
  require every i in new_end..after.size {
    same_except(after[i], before[i - new_end + end], :above)
  }

  require is_settled(before, 0, before.size, :above) and is_settled(after, 0, after.size, :above)
  decreases at
  claim after[at] == before[at - new_end + end]
    or in_one_run(before, end - 1, at - new_end + end, 0)
    or in_one_run(after, new_end - 1, at, 0)

  if at > new_end { change_below_is_in_run(before, after, end, new_end, at - 1) }
}
