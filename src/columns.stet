// Works out how wide each column is, and where its cells go, from their widths. It knows nothing of
// text.
//
// No run is stored. Instead each slot keeps the greatest width, lead and tail in its run from there
// up, and from there down, so the run's greatest is the larger of the two. Each side depends only
// on the slot itself and on the next row in that direction.

part edit_reach, proofs/columns

import ./stop { Stop }
import ./tree_list { TreeList }

// A width in the caller's unit. With this limit, only a line of over 2^29 cells can have a position
// that overflows.
pub type Width = Int where 0 <= it <= 0xffff_ffff

// Where a cell goes between its column's start and its edge, which is the gap before its end.
// Anchored cells have their anchors at one x.
pub type Placement = left | right | center | anchored

// The widths before and after an anchor. Both are 0 for a cell that has none.
data Halves { lead: u32 = 0, tail: u32 = 0 }

// The greatest width, lead and tail of some cells.
data Extent { width: u32, halves: Halves }

fn Extent.joined(self, other: Extent) -> Extent {
  halves = Halves {
    lead: max(@halves.lead, other.halves.lead),
    tail: max(@halves.tail, other.halves.tail),
  }

  Extent { width: max(@width, other.width), halves }
}

// A cell's own halves, and the greatest on each side.
data Anchors { own: Halves = Halves {}, above: Halves = Halves {}, below: Halves = Halves {} }

// One row's share of a column. A pass over a long run mostly waits for memory, so this is kept to
// 32 bytes, by using u32 for a Width and by boxing what only decimal columns need.
pub type Slot {
  // What ends the cell. Two rows share their columns up to the first whose stops don't match.
  pub readonly stop: Stop,
  pub readonly width: u32,
  pub readonly placement: Placement,
  widest_above: u32,
  widest_below: u32,
  boxed_anchors: Box<Anchors>?,
}
  claim @width <= @widest_above and @width <= @widest_below
  claim are_sound(@boxed_anchors, @width, @placement)

pub fn Slot.new(stop: Stop, width: u32, placement: Placement = :left) -> Slot {
  proved require placement is not :anchored

  Slot { stop, width, placement, widest_above: width, widest_below: width, boxed_anchors: none }
}

pub fn Slot.anchored(stop: Stop, width: u32, lead: u32) -> Slot {
  proved require lead <= width

  own = Halves { lead, tail: width - lead }
  boxed_anchors = boxed(Anchors { own, above: own, below: own })
  Slot { ..Slot(stop, width), placement: :anchored, boxed_anchors }
}

fn boxed(anchors: Anchors) -> Box<Anchors>? {
  if anchors == Anchors {} { none } else { Box.of(anchors) }
}

fn Slot.anchors(self) -> Anchors {
  if @boxed_anchors is some(anchors) { anchors.value } else { Anchors {} }
}

fn Slot.own_extent(self) -> Extent { Extent { width: @width, halves: @anchors().own } }

fn Slot.run_extent(self) -> Extent { @extent(:above).joined(@extent(:below)) }

pub data Spacing { gap: Width, min_width: Width }

// Returns the distance from the start of the slot's column to the start of the next one.
pub fn Slot.column_width(self, spacing: Spacing) -> Size {
  var needed: Size = max(@widest_above, @widest_below)
  if @boxed_anchors is not none {
    Halves { lead, tail } = @run_extent().halves
    needed = max(needed, Int(lead) + tail)
  }

  max(needed + spacing.gap, spacing.min_width)
}

// Returns the distance from the start of the slot's column to the start of its cell.
pub fn Slot.indent(self, spacing: Spacing) -> Size {
  match @placement {
    :left => 0
    :right => @edge(spacing) - @width
    :center => (@edge(spacing) - @width) / 2
    :anchored => @edge(spacing) - @run_extent().halves.tail - @anchors().own.lead
  }
}

fn Slot.edge(self, spacing: Spacing) -> Int { @column_width(spacing) - spacing.gap }

pub type Side = above | below

fn Slot.extent(self, side: Side) -> Extent {
  match side {
    :above => Extent { width: @widest_above, halves: @anchors().above }
    :below => Extent { width: @widest_below, halves: @anchors().below }
  }
}

fn Slot.set_extent(edit self, side: Side, extent: Extent) {
  proved require extent.joined(@own_extent()) == extent

  if extent.halves != @extent(side).halves {
    @boxed_anchors = boxed(match side {
      :above => Anchors { ..@anchors(), above: extent.halves }
      :below => Anchors { ..@anchors(), below: extent.halves }
    })
  }

  match side {
    :above => @widest_above = extent.width
    :below => @widest_below = extent.width
  }
}

pub type Grid { pub readonly rows: TreeList<List<Slot>>, pub readonly spacing: Spacing }
  claim is_settled(@rows.items(), 0, @rows.items().size, :above)
  claim is_settled(@rows.items(), 0, @rows.items().size, :below)

pub spec fn share_column(a: [Slot], b: [Slot], column: Int) -> Bool {
  0 <= column < min(a.size, b.size) and every c in 0..=column {
    a[c].stop == b[c].stop or a[c].stop == Stop.line_end() or b[c].stop == Stop.line_end()
  }
}

// Whether two rows hold the same cells, whatever has been worked out about their runs.
pub spec fn same_cells(a: [Slot], b: [Slot]) -> Bool {
  a.size == b.size and every c in 0..a.size {
    a[c].stop == b[c].stop
      and a[c].width == b[c].width
      and a[c].own(:lead) == b[c].own(:lead)
      and a[c].placement == b[c].placement
  }
}

pub spec fn column_start(row: [Slot], column: Int, spacing: Spacing) -> Int {
  require 0 <= column <= row.size

  row[..column].sum(slot => slot.column_width(spacing))
}

// A cell's x. A last cell that has no slot starts where its column would.
pub spec fn position(row: [Slot], column: Int, spacing: Spacing) -> Int {
  require 0 <= column <= row.size

  column_start(row, column, spacing)
    + if column < row.size { row[column].indent(spacing) } else { 0 }
}

pub spec fn cell_count(row: [Slot]) -> Int {
  if row.size > 0 and row[row.size - 1].stop == Stop.line_end() { row.size } else { row.size + 1 }
}

pub spec fn same_positions(a: [Slot], b: [Slot], spacing: Spacing) -> Bool {
  opaque
  a.size == b.size
    and every c in 0..cell_count(a) { position(a, c, spacing) == position(b, c, spacing) }
}

pub type Part = width | lead | tail

// A cell with no anchor has no lead or tail.
pub spec fn Slot.own(self, part: Part) -> Int { @own_extent().of(part) }

// What a slot takes for the greatest in its run.
pub spec fn Slot.greatest(self, part: Part) -> Int { @run_extent().of(part) }

// Whether rows `a` and `b`, and all those between them, share a column.
pub spec fn in_one_run(rows: [List<Slot>], a: Int, b: Int, column: Int) -> Bool {
  0 <= a < rows.size
    and 0 <= b < rows.size
    and 0 <= column < rows[a].size
    and every at in min(a, b)..max(a, b) { share_column(rows[at], rows[at + 1], column) }
}

// A column has one start and one width throughout its run, and one greatest width, lead and tail,
// which no cell of the run exceeds.
pub proof fn column_fits_its_run(grid: Grid, a: Int, b: Int, column: Int) {
  spec rows = grid.rows.items()

  require in_one_run(rows, a, b, column)

  claim column < rows[b].size
  claim column_start(rows[a], column, grid.spacing) == column_start(rows[b], column, grid.spacing)
  claim rows[a][column].column_width(grid.spacing) == rows[b][column].column_width(grid.spacing)
  claim rows[a][column].column_width(grid.spacing)
    >= max(rows[b][column].width + grid.spacing.gap, grid.spacing.min_width)
  claim every part: Part {
    rows[a][column].greatest(part) == rows[b][column].greatest(part)
      and rows[a][column].greatest(part) >= rows[b][column].own(part)
  }

  run_has_one_extent(grid, min(a, b), max(a, b), column)
  same_extents_give_one_start(rows[a], rows[b], column, grid.spacing)
}

// A column is no wider than the cells of its run need, since each greatest is that of one of them.
pub proof fn column_is_tight(grid: Grid, at: Int, column: Int, part: Part) {
  spec rows = grid.rows.items()

  require 0 <= at < rows.size and 0 <= column < rows[at].size

  spec slot = rows[at][column]

  claim slot.column_width(grid.spacing) == max(
    max(slot.greatest(:width), slot.greatest(:lead) + slot.greatest(:tail)) + grid.spacing.gap,
    grid.spacing.min_width,
  )
  claim any greatest in 0..rows.size {
    in_one_run(rows, at, greatest, column)
      and column < rows[greatest].size
      and slot.greatest(part) == rows[greatest][column].own(part)
  }

  greatest_is_in_run(grid, at, column, :above, part)
  greatest_is_in_run(grid, at, column, :below, part)
}

// Throughout a run, right cells end at one x, and anchored cells have their anchors at one x.
pub proof fn run_lines_up(grid: Grid, a: Int, b: Int, column: Int) {
  spec rows = grid.rows.items()

  require in_one_run(rows, a, b, column) and column < rows[b].size

  spec first = rows[a][column]
  spec second = rows[b][column]
  spec first_x = position(rows[a], column, grid.spacing)
  spec second_x = position(rows[b], column, grid.spacing)

  claim if first.placement == second.placement {
    match first.placement {
      :left => first_x == second_x
      :right => first_x + first.width == second_x + second.width
      :center => ((2 * first_x + first.width) - (2 * second_x + second.width)).abs() <= 1
      :anchored => first_x + first.own(:lead) == second_x + second.own(:lead)
    }
  }

  column_fits_its_run(grid, a, b, column)
}

// A cell goes where its placement says. It doesn't start before its column, or come within the gap
// of the next.
pub proof fn cell_is_in_place(row: [Slot], column: Int, spacing: Spacing) {
  require 0 <= column < row.size

  spec slot = row[column]
  spec start = column_start(row, column, spacing)
  spec edge = column_start(row, column + 1, spacing) - spacing.gap
  spec x = position(row, column, spacing)

  claim start <= x and x + slot.width <= edge
  claim x + slot.width + spacing.gap <= position(row, column + 1, spacing)
  claim match slot.placement {
    :left => x == start
    :right => x + slot.width == edge
    :center => 0 <= (edge - x - slot.width) - (x - start) <= 1
    :anchored => x + slot.own(:lead) == edge - slot.greatest(:tail)
      and slot.own(:lead) + slot.own(:tail) == slot.width
  }
}

// Two grids that hold the same cells are the same, whatever edits led to each.
pub proof fn history_is_ignored(a: Grid, b: Grid) {
  require a.rows.items().size == b.rows.items().size
  require every at in 0..a.rows.items().size { same_cells(a.rows.items()[at], b.rows.items()[at]) }
  claim every at in 0..a.rows.items().size { a.rows.items()[at] == b.rows.items()[at] }

  prove every at in 0..a.rows.items().size { a.rows.items()[at] == b.rows.items()[at] } by {
    side_is_determined(
      a.rows.items(),
      b.rows.items(),
      Kept { side: :above, start: 0, end: a.rows.items().size, offset: 0 },
      at,
    )
    side_is_determined(
      a.rows.items(),
      b.rows.items(),
      Kept { side: :below, start: 0, end: a.rows.items().size, offset: 0 },
      at,
    )
  }
}

// The lines from `start` up to, but not including, `end`.
pub data Span { start: Size, end: Size }

pub fn Grid.new(spacing: Spacing) -> Grid { Grid { rows: TreeList(), spacing } }

// Replaces the rows from `start` up to `end`. Returns the new rows, along with the old ones as
// far as the furthest, each way, in which a cell moved.
pub fn Grid.replace(edit self, start: Size, end: Size, take rows: List<List<Slot>>) -> Span {
  require start <= end <= @rows.count()
  spec before = (old @rows).items()
  spec new_end = start + (old rows).size

  claim @spacing == old @spacing and @rows.items().size == before.size - end + new_end
  claim result.start <= start and new_end <= result.end <= @rows.items().size
  claim every at in start..new_end { same_cells(@rows.items()[at], (old rows)[at - start]) }

  // The old rows keep their cells. None outside the result has moved, and one at its end has.
  claim every at in 0..start {
    same_cells(@rows.items()[at], before[at])
      and if at <= result.start {
        same_positions(@rows.items()[at], before[at], @spacing) == (at < result.start)
      }
  }

  claim every at in new_end..@rows.items().size {
    same_cells(@rows.items()[at], before[at - new_end + end])
      and if at >= result.end - 1 {
        same_positions(@rows.items()[at], before[at - new_end + end], @spacing)
          == (at >= result.end)
      }
  }

  // It updates each side of a row at most once, and only in the runs that the edit touches.
  claim before update_row(_, at, _, _) { is_in_reach(before, start, end, old rows, at) }
  claim update_downward.calls.size <= 1 and update_upward.calls.size <= 1
  claim before TreeList.replace_range(_, from, to, _) { from == start and to == end }
  claim never uses TreeList.at except [update_row]
  claim never uses TreeList.exchange except [update_row, TreeList.replace_range]
  claim never uses update_row except [update_downward, update_upward]

  new = Span { start, end: start + rows.size }
  @rows.replace_range(start, end, rows)
  spec spliced = @rows.items()
  moved_end = update_downward(edit @rows, new, @spacing)
  spec halfway = @rows.items()
  proof other_side_stays_settled(spliced, halfway, new.end, halfway.size, :above, :below)
  moved_start = update_upward(edit @rows, new, @spacing)
  proof other_side_stays_settled(halfway, @rows.items(), 0, halfway.size, :below, :above)
  Span { start: moved_start, end: moved_end }
}

// What an update did to a row. A row can change without moving, if a wider slot lies further on, or
// if one column's change makes up for another's. A row beyond it may still move.
type Effect = unchanged | changed | moved

// Updates the new rows from above, and then the old rows below them until one is unchanged. Returns
// the end of the last row that's new or moved.
fn update_downward(edit rows: TreeList<List<Slot>>, new: Span, spacing: Spacing) -> Size {
  spec before = (old rows).items()
  proved require new.start <= new.end <= rows.items().size
  proved require is_settled(rows.items(), 0, new.start, :above)
  proved require is_settled(rows.items(), new.end + 1, rows.items().size, :above)
  proved require is_settled(rows.items(), new.end, rows.items().size, :below)

  claim rows.items().size == before.size and new.end <= result <= before.size
  claim every i in 0..new.start { rows.items()[i] == before[i] }
  claim every i in 0..before.size { same_except(rows.items()[i], before[i], :above) }
  claim is_settled(rows.items(), 0, before.size, :above)
  claim every i in max(new.end, result - 1)..before.size {
    same_positions(rows.items()[i], before[i], spacing) == (i >= result)
  }

  claim before update_row(_, at, _, _) {
    at == new.start + update_row.calls.size
      and (at <= new.end or may_change(before, new.end, at - 1, :above))
  }

  var moved_end = new.end
  for at in new.start..rows.count() {
    invariant rows.items().size == before.size and new.end <= moved_end <= max(at, new.end)
    invariant every i in 0..before.size {
      if i < new.start or i >= at { rows.items()[i] == before[i] }
    }

    invariant every i in 0..before.size { same_except(rows.items()[i], before[i], :above) }

    // The rows passed so far are up to date, and `moved_end` follows the last that moved.
    invariant is_settled(rows.items(), 0, at, :above)
    invariant every i in max(new.end, moved_end - 1)..at {
      same_positions(rows.items()[i], before[i], spacing) == (i >= moved_end)
    }

    // Each row is updated once, and the pass only goes on while it's in a touched run.
    invariant update_row.calls.size == at - new.start
    invariant at <= new.end or may_change(before, new.end, at - 1, :above)

    effect = update_row(edit rows, at, :above, spacing)
    if at < new.end { continue }
    if effect is :unchanged { break }
    proof changes_only_in_a_run(before, rows.items(), at, :above)
    if effect is :moved { moved_end = at + 1 }
  }

  moved_end
}

// The mirror image of update_downward. Returns the first row that's new or moved.
fn update_upward(edit rows: TreeList<List<Slot>>, new: Span, spacing: Spacing) -> Size {
  spec before = (old rows).items()
  proved require new.start <= new.end <= rows.items().size
  proved require is_settled(rows.items(), new.end, rows.items().size, :below)
  proved require is_settled(rows.items(), 0, new.start - 1, :below)
  proved require is_settled(rows.items(), 0, new.start, :above)

  claim rows.items().size == before.size and result <= new.start
  claim every i in new.end..before.size { rows.items()[i] == before[i] }
  claim every i in 0..before.size { same_except(rows.items()[i], before[i], :below) }
  claim is_settled(rows.items(), 0, before.size, :below)
  claim every i in 0..min(new.start, result + 1) {
    same_positions(rows.items()[i], before[i], spacing) == (i < result)
  }

  claim before update_row(_, at, _, _) {
    at == new.end - 1 - update_row.calls.size
      and (at >= new.start - 1 or may_change(before, new.start - 1, at + 1, :below))
  }

  var moved_start = new.start
  for at in reverse 0..new.end {
    // The prover can find this for itself, but only by a long search.
    invariant rows.items().size == before.size and min(at, new.start) <= moved_start <= new.start
    invariant every i in 0..before.size {
      if i < at or i >= new.end { rows.items()[i] == before[i] }
    }

    // The pass leaves each row's cells alone, and its records of what's above.
    invariant every i in 0..before.size { same_except(rows.items()[i], before[i], :below) }

    // The rows passed so far are up to date, and `moved_start` is the first that moved.
    invariant is_settled(rows.items(), at, before.size, :below)
    invariant every i in at..min(new.start, moved_start + 1) {
      same_positions(rows.items()[i], before[i], spacing) == (i < moved_start)
    }

    // Each row is updated once, and the pass only goes on while it's in a touched run.
    invariant update_row.calls.size == new.end - at
    invariant at >= new.start or may_change(before, new.start - 1, at, :below)

    effect = update_row(edit rows, at, :below, spacing)
    if at >= new.start { continue }
    if effect is :unchanged { break }
    proof changes_only_in_a_run(before, rows.items(), at, :below)
    if effect is :moved { moved_start = at }
  }

  moved_start
}

// Brings one side of a row up to date with the row on that side of it.
fn update_row(edit rows: TreeList<List<Slot>>, at: Int, side: Side, spacing: Spacing) -> Effect {
  require 0 <= at < rows.count()
  spec before = (old rows).items()

  claim rows.items().size == before.size
  claim every i in 0..before.size { i == at or rows.items()[i] == before[i] }
  claim same_except(rows.items()[at], before[at], side) and is_current(rows.items(), at, side)
  claim (result is :unchanged) == (rows.items()[at] == before[at])
  claim (result is not :moved) == same_positions(rows.items()[at], before[at], spacing)
  claim before TreeList.at(_, index) { at - 1 <= index <= at + 1 }
  claim before TreeList.exchange(_, index, _) { index == at }

  beside = if side is :above { at - 1 } else { at + 1 }
  var row = rows.exchange(at, [])
  effect = if 0 <= beside < rows.count() {
    inherit(edit row, rows.at(beside), side, spacing)
  } else {
    inherit(edit row, [], side, spacing)
  }

  _ = rows.exchange(at, row)
  effect
}

fn inherit(edit row: [Slot], neighbor: [Slot], side: Side, spacing: Spacing) -> Effect {
  claim same_except(row, old row, side) and follows(row, neighbor, side)
  claim (result is :unchanged) == (row == old row)
  claim (result is not :moved) == same_positions(row, old row, spacing)

  var is_shared = true, has_changed = false, has_moved = false
  var shift = 0  // How far the column's start has moved, so long as no cell before it has.
  for column in 0..row.size {
    // A slot is only written when it's reached, and only if it changes.
    invariant every c in 0..row.size {
      if c >= column or not has_changed { row[c] == (old row)[c] }
    }

    invariant is_shared == (column == 0 or share_column(old row, neighbor, column - 1))
    invariant same_except(row, old row, side)

    // A cell has moved just if the distance to some cell, from the one before it, has changed.
    invariant has_moved
      != every c in 0..column { step_to(row, c, spacing) == step_to(old row, c, spacing) }
    invariant has_moved
      or shift == step_past(row, column, spacing) - step_past(old row, column, spacing)

    slot = row[column]
    is_shared = is_shared and column < neighbor.size and slot.stop.matches(neighbor[column].stop)
    own = slot.own_extent()
    extent = if is_shared { own.joined(neighbor[column].extent(side)) } else { own }
    if extent != slot.extent(side) {
      (old_indent, old_width) = (slot.indent(spacing), slot.column_width(spacing))
      row[column].set_extent(side, extent)
      has_changed = true
      indent_change = row[column].indent(spacing) - old_indent
      if shift + indent_change != 0 { has_moved = true }
      shift = row[column].column_width(spacing) - old_width - indent_change
    } else if shift != 0 {
      has_moved = true
    }
  }

  // A last cell that has no slot moves with the end of the column before it.
  if shift != 0 and row.last()?.stop != Stop.line_end() { has_moved = true }
  proof steps_give_positions(row, old row, spacing)
  if has_moved { :moved } else if has_changed { :changed } else { :unchanged }
}
