// Works out how wide each column is, and where its cells go, from their widths. It knows nothing of
// text.
//
// No run is stored. Instead each slot keeps the greatest width, lead and tail in its run from there
// up, and from there down, so the run's greatest is the larger of the two. Each side depends only
// on the slot itself and on the next row in that direction.

part promises/columns, proofs/columns

import ./stop { Stop }
import ./tree_list { TreeList }

// A width in the caller's unit. With this limit, only a line of over 2^29 cells can have a position
// that overflows.
pub type Width = Int where 0 <= it <= 0xffff_ffff

// Where a cell goes between its column's start and its edge, which is the gap before its end.
// Anchored cells have their anchors at one x.
pub type Placement = left | right | center | anchored

// The widths before and after an anchor. Both are 0 for a cell that has none.
data Halves { lead: u32 = 0, tail: u32 = 0 }

// The greatest width, lead and tail of some cells.
data Extent { width: u32, halves: Halves }

fn Extent.joined(self, other: Extent) -> Extent {
  halves = Halves {
    lead: max(@halves.lead, other.halves.lead),
    tail: max(@halves.tail, other.halves.tail),
  }

  Extent { width: max(@width, other.width), halves }
}

// A cell's own halves, and the greatest on each side.
data Anchors { own: Halves = Halves {}, above: Halves = Halves {}, below: Halves = Halves {} }

// One row's share of a column. A pass over a long run mostly waits for memory, so this is kept to
// 32 bytes, by using u32 for a Width and by boxing what only decimal columns need.
pub type Slot {
  // What ends the cell. Two rows share their columns up to the first whose stops don't match.
  pub readonly stop: Stop,
  pub readonly width: u32,
  pub readonly placement: Placement,
  widest_above: u32,
  widest_below: u32,
  boxed_anchors: Box<Anchors>?,
}
  claim @width <= @widest_above and @width <= @widest_below
  claim are_sound(@boxed_anchors, @width, @placement)

pub fn Slot.new(stop: Stop, width: u32, placement: Placement = :left) -> Slot {
  proved require placement is not :anchored

  Slot { stop, width, placement, widest_above: width, widest_below: width, boxed_anchors: none }
}

pub fn Slot.anchored(stop: Stop, width: u32, lead: u32) -> Slot {
  proved require lead <= width

  own = Halves { lead, tail: width - lead }
  boxed_anchors = boxed(Anchors { own, above: own, below: own })
  Slot { ..Slot(stop, width), placement: :anchored, boxed_anchors }
}

fn boxed(anchors: Anchors) -> Box<Anchors>? {
  if anchors == Anchors {} { none } else { Box.of(anchors) }
}

fn Slot.anchors(self) -> Anchors {
  if @boxed_anchors is some(anchors) { anchors.value } else { Anchors {} }
}

fn Slot.own_extent(self) -> Extent { Extent { width: @width, halves: @anchors().own } }

fn Slot.run_extent(self) -> Extent { @extent(:above).joined(@extent(:below)) }

pub data Spacing { gap: Width, min_width: Width }

// Returns the distance from the start of the slot's column to the start of the next one.
pub fn Slot.column_width(self, spacing: Spacing) -> Size {
  var needed: Size = max(@widest_above, @widest_below)
  if @boxed_anchors is not none {
    Halves { lead, tail } = @run_extent().halves
    needed = max(needed, Int(lead) + tail)
  }

  max(needed + spacing.gap, spacing.min_width)
}

// Returns the distance from the start of the slot's column to the start of its cell.
pub fn Slot.indent(self, spacing: Spacing) -> Size {
  match @placement {
    :left => 0
    :right => @edge(spacing) - @width
    :center => (@edge(spacing) - @width) / 2
    :anchored => @edge(spacing) - @run_extent().halves.tail - @anchors().own.lead
  }
}

fn Slot.edge(self, spacing: Spacing) -> Int { @column_width(spacing) - spacing.gap }

pub type Side = above | below

fn Slot.extent(self, side: Side) -> Extent {
  match side {
    :above => Extent { width: @widest_above, halves: @anchors().above }
    :below => Extent { width: @widest_below, halves: @anchors().below }
  }
}

fn Slot.set_extent(edit self, side: Side, extent: Extent) {
  proved require extent.joined(@own_extent()) == extent

  if extent.halves != @extent(side).halves {
    @boxed_anchors = boxed(match side {
      :above => Anchors { ..@anchors(), above: extent.halves }
      :below => Anchors { ..@anchors(), below: extent.halves }
    })
  }

  match side {
    :above => @widest_above = extent.width
    :below => @widest_below = extent.width
  }
}

// The lines from `start` up to, but not including, `end`.
pub data Span { start: Size, end: Size }

// A row of slots for each line. What each slot records of its run is always up to date.
pub type Grid { pub readonly rows: TreeList<List<Slot>>, pub readonly spacing: Spacing }
  claim is_settled(@rows.items(), 0, @rows.items().size, :above)
  claim is_settled(@rows.items(), 0, @rows.items().size, :below)

pub fn Grid.new(spacing: Spacing) -> Grid { Grid { rows: TreeList(), spacing } }

// Replaces the rows from `start` up to `end`. Returns the new rows, along with the old ones as
// far as the furthest, each way, in which a cell moved.
pub fn Grid.replace(edit self, start: Size, end: Size, take rows: List<List<Slot>>) -> Span {
  require start <= end <= @rows.count()
  spec before = (old @rows).items()
  spec new_end = start + (old rows).size

  claim @spacing == old @spacing and @rows.items().size == before.size - end + new_end
  claim result.start <= start and new_end <= result.end <= @rows.items().size
  claim every at in start..new_end { same_cells(@rows.items()[at], (old rows)[at - start]) }

  // The old rows keep their cells. None outside the result has moved, and one at its end has.
  claim every at in 0..start {
    same_cells(@rows.items()[at], before[at])
      and if at <= result.start {
        same_positions(@rows.items()[at], before[at], @spacing) == (at < result.start)
      }
  }

  claim every at in new_end..@rows.items().size {
    same_cells(@rows.items()[at], before[at - new_end + end])
      and if at >= result.end - 1 {
        same_positions(@rows.items()[at], before[at - new_end + end], @spacing)
          == (at >= result.end)
      }
  }

  // It updates each side of a row at most once, and only in the runs that the edit touches.
  claim before update_row(_, at, _, _) { is_in_reach(before, start, end, old rows, at) }
  claim update_downward.calls.size <= 1 and update_upward.calls.size <= 1
  claim before TreeList.replace_range(_, from, to, _) { from == start and to == end }
  claim never uses TreeList.at except [update_row]
  claim never uses TreeList.exchange except [update_row, TreeList.replace_range]
  claim never uses update_row except [update_downward, update_upward]

  new = Span { start, end: start + rows.size }
  @rows.replace_range(start, end, rows)
  spec spliced = @rows.items()
  moved_end = update_downward(edit @rows, new, @spacing)
  spec halfway = @rows.items()
  proof other_side_stays_settled(spliced, halfway, new.end, halfway.size, :above, :below)
  moved_start = update_upward(edit @rows, new, @spacing)
  proof other_side_stays_settled(halfway, @rows.items(), 0, halfway.size, :below, :above)
  Span { start: moved_start, end: moved_end }
}

// What an update did to a row. A row can change without moving, if a wider slot lies further on, or
// if one column's change makes up for another's. A row beyond it may still move.
type Effect = unchanged | changed | moved

// Updates the new rows from above, and then the old rows below them until one is unchanged. Returns
// the end of the last row that's new or moved.
fn update_downward(edit rows: TreeList<List<Slot>>, new: Span, spacing: Spacing) -> Size {
  spec before = (old rows).items()
  proved require new.start <= new.end <= rows.items().size
  proved require is_settled(rows.items(), 0, new.start, :above)
  proved require is_settled(rows.items(), new.end + 1, rows.items().size, :above)
  proved require is_settled(rows.items(), new.end, rows.items().size, :below)

  claim rows.items().size == before.size and new.end <= result <= before.size
  claim every i in 0..new.start { rows.items()[i] == before[i] }
  claim every i in 0..before.size { same_except(rows.items()[i], before[i], :above) }
  claim is_settled(rows.items(), 0, before.size, :above)
  claim every i in max(new.end, result - 1)..before.size {
    same_positions(rows.items()[i], before[i], spacing) == (i >= result)
  }

  claim before update_row(_, at, _, _) {
    at == new.start + update_row.calls.size
      and (at <= new.end or may_change(before, new.end, at - 1, :above))
  }

  var moved_end = new.end
  for at in new.start..rows.count() {
    invariant rows.items().size == before.size and new.end <= moved_end <= max(at, new.end)
    invariant every i in 0..before.size {
      if i < new.start or i >= at { rows.items()[i] == before[i] }
    }

    invariant every i in 0..before.size { same_except(rows.items()[i], before[i], :above) }

    // The rows passed so far are up to date, and `moved_end` follows the last that moved.
    invariant is_settled(rows.items(), 0, at, :above)
    invariant every i in max(new.end, moved_end - 1)..at {
      same_positions(rows.items()[i], before[i], spacing) == (i >= moved_end)
    }

    // Each row is updated once, and the pass only goes on while it's in a touched run.
    invariant update_row.calls.size == at - new.start
    invariant at <= new.end or may_change(before, new.end, at - 1, :above)

    effect = update_row(edit rows, at, :above, spacing)
    if at < new.end { continue }
    if effect is :unchanged { break }
    proof changes_only_in_a_run(before, rows.items(), at, :above)
    if effect is :moved { moved_end = at + 1 }
  }

  moved_end
}

// The mirror image of update_downward. Returns the first row that's new or moved.
fn update_upward(edit rows: TreeList<List<Slot>>, new: Span, spacing: Spacing) -> Size {
  spec before = (old rows).items()
  proved require new.start <= new.end <= rows.items().size
  proved require is_settled(rows.items(), new.end, rows.items().size, :below)
  proved require is_settled(rows.items(), 0, new.start - 1, :below)
  proved require is_settled(rows.items(), 0, new.start, :above)

  claim rows.items().size == before.size and result <= new.start
  claim every i in new.end..before.size { rows.items()[i] == before[i] }
  claim every i in 0..before.size { same_except(rows.items()[i], before[i], :below) }
  claim is_settled(rows.items(), 0, before.size, :below)
  claim every i in 0..min(new.start, result + 1) {
    same_positions(rows.items()[i], before[i], spacing) == (i < result)
  }

  claim before update_row(_, at, _, _) {
    at == new.end - 1 - update_row.calls.size
      and (at >= new.start - 1 or may_change(before, new.start - 1, at + 1, :below))
  }

  var moved_start = new.start
  for at in reverse 0..new.end {
    // The prover can find this for itself, but only by a long search.
    invariant rows.items().size == before.size and min(at, new.start) <= moved_start <= new.start
    invariant every i in 0..before.size {
      if i < at or i >= new.end { rows.items()[i] == before[i] }
    }

    // The pass leaves each row's cells alone, and its records of what's above.
    invariant every i in 0..before.size { same_except(rows.items()[i], before[i], :below) }

    // The rows passed so far are up to date.
    invariant is_settled(rows.items(), at, before.size, :below)

    // `moved_start` is the first of them that moved.
    invariant every i in at..min(new.start, moved_start + 1) {
      same_positions(rows.items()[i], before[i], spacing) == (i < moved_start)
    }

    // Each row is updated once.
    invariant update_row.calls.size == new.end - at

    // The pass only goes on while it's in a touched run.
    invariant at >= new.start or may_change(before, new.start - 1, at, :below)

    effect = update_row(edit rows, at, :below, spacing)
    if at >= new.start { continue }
    if effect is :unchanged { break }
    proof changes_only_in_a_run(before, rows.items(), at, :below)
    if effect is :moved { moved_start = at }
  }

  moved_start
}

// Brings one side of a row up to date with the row on that side of it.
fn update_row(edit rows: TreeList<List<Slot>>, at: Int, side: Side, spacing: Spacing) -> Effect {
  require 0 <= at < rows.count()
  spec before = (old rows).items()

  claim rows.items().size == before.size
  claim every i in 0..before.size { i == at or rows.items()[i] == before[i] }
  claim same_except(rows.items()[at], before[at], side) and is_current(rows.items(), at, side)
  claim (result is :unchanged) == (rows.items()[at] == before[at])
  claim (result is not :moved) == same_positions(rows.items()[at], before[at], spacing)
  claim before TreeList.at(_, index) { at - 1 <= index <= at + 1 }
  claim before TreeList.exchange(_, index, _) { index == at }

  beside = if side is :above { at - 1 } else { at + 1 }
  var row = rows.exchange(at, [])
  effect = if 0 <= beside < rows.count() {
    inherit(edit row, rows.at(beside), side, spacing)
  } else {
    inherit(edit row, [], side, spacing)
  }

  _ = rows.exchange(at, row)
  effect
}

fn inherit(edit row: [Slot], neighbor: [Slot], side: Side, spacing: Spacing) -> Effect {
  claim same_except(row, old row, side) and follows(row, neighbor, side)
  claim (result is :unchanged) == (row == old row)
  claim (result is not :moved) == same_positions(row, old row, spacing)

  var is_shared = true, has_changed = false, has_moved = false
  var shift = 0  // How far the column's start has moved, so long as no cell before it has.
  for column in 0..row.size {
    // A slot is only written when it's reached, and only if it changes.
    invariant every c in 0..row.size {
      if c >= column or not has_changed { row[c] == (old row)[c] }
    }

    invariant is_shared == (column == 0 or share_column(old row, neighbor, column - 1))
    invariant same_except(row, old row, side)

    // A cell has moved just if the distance to some cell, from the one before it, has changed.
    invariant has_moved
      != every c in 0..column { step_to(row, c, spacing) == step_to(old row, c, spacing) }
    invariant has_moved
      or shift == step_past(row, column, spacing) - step_past(old row, column, spacing)

    slot = row[column]
    is_shared = is_shared and column < neighbor.size and slot.stop.matches(neighbor[column].stop)
    own = slot.own_extent()
    extent = if is_shared { own.joined(neighbor[column].extent(side)) } else { own }
    if extent != slot.extent(side) {
      (old_indent, old_width) = (slot.indent(spacing), slot.column_width(spacing))
      row[column].set_extent(side, extent)
      has_changed = true
      indent_change = row[column].indent(spacing) - old_indent
      if shift + indent_change != 0 { has_moved = true }
      shift = row[column].column_width(spacing) - old_width - indent_change
    } else if shift != 0 {
      has_moved = true
    }
  }

  // A last cell that has no slot moves with the end of the column before it.
  if shift != 0 and row.last()?.stop != Stop.line_end() { has_moved = true }
  proof steps_give_positions(row, old row, spacing)
  if has_moved { :moved } else if has_changed { :changed } else { :unchanged }
}
