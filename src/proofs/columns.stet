// What only helps to prove the promises about columns: the invariants of a Slot and a Grid, and the
// lemmas, with their terms.

part of columns

// Whether a slot's own halves suit its cell, and are within the greatest on each side. A box never
// holds only zeros, so that equal slots are stored alike.
spec fn are_sound(boxed_anchors: Box<Anchors>?, width: Int, placement: Placement) -> Bool {
  anchors = boxed_anchors else return placement is not :anchored or width == 0
  anchors.value != Anchors {}
    and anchors.own.lead + anchors.own.tail == (if placement is :anchored { width } else { 0 })
    and anchors.own.lead <= min(anchors.above.lead, anchors.below.lead)
    and anchors.own.tail <= min(anchors.above.tail, anchors.below.tail)
}

// Whether two rows differ at most in what they know of one side.
spec fn same_except(a: [Slot], b: [Slot], side: Side) -> Bool {
  same_cells(a, b) and every c in 0..a.size {
    if side is :above {
      a[c].extent(:below) == b[c].extent(:below)
    } else {
      a[c].extent(:above) == b[c].extent(:above)
    }
  }
}

// Whether one side of a row is up to date with the row on that side of it.
spec fn follows(row: [Slot], neighbor: [Slot], side: Side) -> Bool {
  every c in 0..row.size {
    row[c].extent(side)
      == if share_column(row, neighbor, c) {
        row[c].own_extent().joined(neighbor[c].extent(side))
      } else {
        row[c].own_extent()
      }
  }
}

spec fn row_or_empty(rows: [List<Slot>], at: Int) -> [Slot] {
  if 0 <= at < rows.size { rows[at] } else { [] }
}

spec fn is_current(rows: [List<Slot>], at: Int, side: Side) -> Bool {
  follows(
    row_or_empty(rows, at),
    row_or_empty(rows, if side is :above { at - 1 } else { at + 1 }),
    side,
  )
}

spec fn is_settled(rows: [List<Slot>], start: Int, end: Int, side: Side) -> Bool {
  every at in start..end { is_current(rows, at, side) }
}

proof fn other_side_stays_settled(
  before: [List<Slot>],
  after: [List<Slot>],
  start: Int,
  end: Int,
  updated: Side,
  other: Side,
) {
  require updated != other and before.size == after.size and 0 <= start and end <= before.size
  require every at in 0..before.size { same_except(after[at], before[at], updated) }
  require is_settled(before, start, end, other)
  claim is_settled(after, start, end, other)
}

// The distance to a column's start from the x of the cell before it.
spec fn step_past(row: [Slot], column: Int, spacing: Spacing) -> Int {
  require 0 <= column <= row.size

  if column == 0 {
    0
  } else {
    row[column - 1].column_width(spacing) - row[column - 1].indent(spacing)
  }
}

// The distance to a cell's x from that of the cell before it.
spec fn step_to(row: [Slot], column: Int, spacing: Spacing) -> Int {
  require 0 <= column <= row.size

  step_past(row, column, spacing) + if column < row.size { row[column].indent(spacing) } else { 0 }
}

// Comparing steps, in place of their sums, needs no arithmetic that could overflow.
proof fn steps_give_positions(a: [Slot], b: [Slot], spacing: Spacing) {
  require a.size == b.size
  claim same_positions(a, b, spacing)
    == every c in 0..cell_count(a) { step_to(a, c, spacing) == step_to(b, c, spacing) }
}

proof fn run_has_one_extent(grid: Grid, first: Int, last: Int, column: Int) {
  spec rows = grid.rows.items()

  require first <= last and in_one_run(rows, first, last, column)
  decreases last - first

  claim column < rows[last].size
  claim every c in 0..=column { rows[first][c].run_extent() == rows[last][c].run_extent() }

  if first < last { run_has_one_extent(grid, first, last - 1, column) }
}

proof fn same_extents_give_one_start(a: [Slot], b: [Slot], column: Int, spacing: Spacing) {
  require 0 <= column <= min(a.size, b.size)
  require every c in 0..column { a[c].run_extent() == b[c].run_extent() }
  decreases column
  claim column_start(a, column, spacing) == column_start(b, column, spacing)

  if column > 0 { same_extents_give_one_start(a, b, column - 1, spacing) }
}

proof fn greatest_is_in_run(grid: Grid, at: Int, column: Int, side: Side, part: Part) {
  spec rows = grid.rows.items()

  require 0 <= at < rows.size and 0 <= column < rows[at].size
  decreases if side is :above { at } else { rows.size - at }

  claim any greatest in 0..rows.size {
    in_one_run(rows, at, greatest, column)
      and column < rows[greatest].size
      and rows[at][column].extent(side).of(part) == rows[greatest][column].own(part)
  }

  beside = if side is :above { at - 1 } else { at + 1 }
  if share_column(rows[at], row_or_empty(rows, beside), column) {
    greatest_is_in_run(grid, beside, column, side, part)
  }
}

// The rows from `start` up to `end`, which are all those on one side of an edit. Each one's old
// number is `offset` more than its new one.
pub spec data Kept { side: Side, start: Int, end: Int, offset: Int }

pub spec fn Kept.is_in(self, rows: [List<Slot>], old_rows: [List<Slot>]) -> Bool {
  0 <= @start <= @end <= rows.size
    and 0 <= @start + @offset
    and @end + @offset <= old_rows.size
    and (if @side is :above {
      @start == 0 and @offset == 0
    } else {
      @end == rows.size and @end + @offset == old_rows.size
    })
    and every at in @start..@end { same_cells(rows[at], old_rows[at + @offset]) }
}

proof fn side_is_determined(a: [List<Slot>], b: [List<Slot>], kept: Kept, at: Int) {
  spec side = kept.side

  require kept.is_in(a, b) and kept.start <= at < kept.end
  require is_settled(a, 0, a.size, side) and is_settled(b, 0, b.size, side)
  decreases if side is :above { at } else { a.size - at }

  claim every c in 0..a[at].size { a[at][c].extent(side) == b[at + kept.offset][c].extent(side) }

  beside = if side is :above { at - 1 } else { at + 1 }
  if 0 <= beside < a.size { side_is_determined(a, b, kept, beside) }
}

spec fn opposite(side: Side) -> Side {
  if side is :above { :below } else { :above }
}

spec fn same_widths(a: [Slot], b: [Slot], spacing: Spacing) -> Bool {
  a.size == b.size
    and every c in 0..a.size { a[c].column_width(spacing) == b[c].column_width(spacing) }
}

// Whether a row has only left cells, and no slot for its last one.
pub spec fn is_all_left(row: [Slot]) -> Bool {
  every slot in row { slot.placement is :left and slot.stop != Stop.line_end() }
}

// Take the rows on one side of an edit. If they're all left, and the one at `far` has moved, then
// so has any that's nearer to the edit.
pub proof fn left_rows_move_together(after: Grid, before: Grid, kept: Kept, far: Int, near: Int) {
  spec rows = after.rows.items()
  spec old_rows = before.rows.items()

  require kept.is_in(rows, old_rows) and after.spacing == before.spacing
  require every at in kept.start..kept.end { is_all_left(rows[at]) }
  require if kept.side is :above {
    kept.start <= far <= near < kept.end
  } else {
    kept.start <= near <= far < kept.end
  }

  require not same_positions(rows[far], old_rows[far + kept.offset], after.spacing)
  decreases (far - near).abs()

  claim not same_positions(rows[near], old_rows[near + kept.offset], after.spacing)

  if far != near {
    next = if kept.side is :above { far + 1 } else { far - 1 }
    side_is_determined(rows, old_rows, kept, far)
    left_positions_follow_widths(rows[next], old_rows[next + kept.offset], after.spacing)
    moves_with_neighbor(
      old_rows[far + kept.offset],
      old_rows[next + kept.offset],
      rows[far],
      rows[next],
      opposite(kept.side),
      after.spacing,
    )
    left_rows_move_together(after, before, kept, next, near)
  }
}

proof fn left_positions_follow_widths(a: [Slot], b: [Slot], spacing: Spacing) {
  require same_cells(a, b) and is_all_left(a)
  claim same_positions(a, b, spacing) == same_widths(a, b, spacing)

  steps_give_positions(a, b, spacing)
}

// An old row's widths only change if those of the one between it and the edit do.
proof fn moves_with_neighbor(
  row: [Slot],
  neighbor: [Slot],
  new_row: [Slot],
  new_neighbor: [Slot],
  side: Side,
  spacing: Spacing,
) {
  require follows(row, neighbor, side) and follows(new_row, new_neighbor, side)
  require follows(neighbor, row, opposite(side)) and follows(new_neighbor, new_row, opposite(side))
  require same_except(new_row, row, side) and same_cells(new_neighbor, neighbor)
  claim if same_widths(new_neighbor, neighbor, spacing) { same_widths(new_row, row, spacing) }

  prove every c in 0..row.size {
    if share_column(row, neighbor, c) {
      row[c].run_extent() == neighbor[c].run_extent()
        and new_row[c].run_extent() == new_neighbor[c].run_extent()
    } else {
      new_row[c].run_extent() == row[c].run_extent()
    }
  }
}

// An update only changes a row that shares a column with its neighbor, or has a record from one.
proof fn changes_only_in_a_run(before: [List<Slot>], after: [List<Slot>], at: Int, side: Side) {
  spec neighbor = row_or_empty(before, if side is :above { at - 1 } else { at + 1 })

  require before.size == after.size and 0 <= at < before.size
  require every i in 0..before.size { same_except(after[i], before[i], side) }
  require is_current(after, at, side) and after[at] != before[at]

  claim before[at].size > 0
  claim share_column(before[at], neighbor, 0) or not follows(before[at], [], side)
  claim if is_current(before, at, side) { share_column(before[at], neighbor, 0) }
}

// Whether old row `at` is in the run of `nearest`, the old row beside an edit, and that run reaches
// the edit or has a width from it.
spec fn may_change(rows: [List<Slot>], nearest: Int, at: Int, side: Side) -> Bool {
  in_one_run(rows, nearest, at, 0)
    and (share_column(
      rows[nearest],
      row_or_empty(rows, if side is :above { nearest - 1 } else { nearest + 1 }),
      0,
    ) or not follows(rows[nearest], [], side))
}
