// Works out how wide each column is, from the widths of its cells. It knows nothing of text.
//
// No run is stored. Instead each slot keeps the greatest width in its run from there up, and from
// there down, so the run's widest is the larger of the two. Each of those depends only on the slot
// itself and on the next row in that direction.

import ./gap_list { GapList }

// A width in the caller's unit. With this limit, no line that fits in memory has a position that
// overflows.
pub type Width = Int where 0 <= it <= 0xffff_ffff

// One row's share of a column.
pub type Slot {
  // Says what ends the cell. Two rows share their columns up to the first whose kinds differ.
  pub readonly kind: Size,
  pub readonly width: Width,
  widest_above: Width,
  widest_below: Width,
}

pub fn Slot.new(kind: Size, width: Width) -> Slot {
  Slot { kind, width, widest_above: width, widest_below: width }
}

pub data Spacing { gap: Width, min_width: Width }

// Returns the distance from the start of the slot's cell to the start of the next one.
pub fn Slot.column_width(self, spacing: Spacing) -> Size {
  max(max(@widest_above, @widest_below) + spacing.gap, spacing.min_width)
}

type Side = above | below

fn Slot.widest(self, side: Side) -> Width {
  match side {
    :above => @widest_above
    :below => @widest_below
  }
}

fn Slot.with_widest(self, side: Side, widest: Width) -> Slot {
  match side {
    :above => Slot { ..self, widest_above: widest }
    :below => Slot { ..self, widest_below: widest }
  }
}

pub type Grid { pub readonly rows: GapList<List<Slot>>, pub readonly spacing: Spacing }

// The lines from `start` up to, but not including, `end`.
pub data Span { start: Size, end: Size }

pub fn Grid.new(spacing: Spacing) -> Grid { Grid { rows: GapList(), spacing } }

// Replaces the rows from `start` up to `end`. Returns the new rows, along with the old ones that
// have a column whose width changed. Those adjoin the new ones, as their runs reach the edit.
pub fn Grid.replace(edit self, start: Size, end: Size, take rows: List<List<Slot>>) -> Span {
  require start <= end <= @rows.count()

  new = Span { start, end: start + rows.size }
  @rows.replace_range(start, end, rows)
  moved_end = update_downward(edit @rows, new, @spacing)
  moved_start = update_upward(edit @rows, new, @spacing)
  Span { start: moved_start, end: moved_end }
}

// What an update did to a row. A row can change without moving, if a wider slot lies further on.
type Effect = unchanged | changed | moved

// Updates the new rows from above, and then the old rows below them until one is unchanged. Returns
// the end of the rows that are new or moved.
fn update_downward(edit rows: GapList<List<Slot>>, new: Span, spacing: Spacing) -> Size {
  var moved_end = new.end
  for at in new.start..rows.count() {
    effect = update_row(edit rows, at, :above, spacing)
    if at < new.end { continue }
    if effect is :unchanged { break }
    if effect is :moved { moved_end = at + 1 }
  }

  moved_end
}

// The mirror image of update_downward. Returns the start of the rows that are new or moved.
fn update_upward(edit rows: GapList<List<Slot>>, new: Span, spacing: Spacing) -> Size {
  var moved_start = new.start
  for at in reverse 0..new.end {
    effect = update_row(edit rows, at, :below, spacing)
    if at >= new.start { continue }
    if effect is :unchanged { break }
    if effect is :moved { moved_start = at }
  }

  moved_start
}

// Brings one side of a row up to date with the row on that side of it.
fn update_row(edit rows: GapList<List<Slot>>, at: Int, side: Side, spacing: Spacing) -> Effect {
  require 0 <= at < rows.count()

  beside = if side is :above { at - 1 } else { at + 1 }
  var row = rows.exchange(at, [])
  effect = if 0 <= beside < rows.count() {
    inherit(edit row, rows.at(beside), side, spacing)
  } else {
    inherit(edit row, [], side, spacing)
  }

  _ = rows.exchange(at, row)
  effect
}

fn inherit(edit row: [Slot], neighbor: [Slot], side: Side, spacing: Spacing) -> Effect {
  var is_shared = true, has_changed = false, has_moved = false
  for column in 0..row.size {
    slot = row[column]
    is_shared = is_shared and column < neighbor.size and neighbor[column].kind == slot.kind
    widest = if is_shared { max(slot.width, neighbor[column].widest(side)) } else { slot.width }
    updated = slot.with_widest(side, widest)
    if updated != slot { has_changed = true }
    if updated.column_width(spacing) != slot.column_width(spacing) { has_moved = true }
    row[column] = updated
  }

  if has_moved { :moved } else if has_changed { :changed } else { :unchanged }
}
