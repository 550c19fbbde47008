// Works out how wide each column is, from the room that its cells need. It knows nothing of text.
//
// No run is stored. Instead each slot keeps the most room that any slot of its run needs from there
// up, and from there down, and its column is as wide as the larger of the two. Each of those
// depends only on the slot itself and on the next row in that direction.

// One row's share of a column.
pub type Slot {
  // Says what ends the cell. Two rows share their columns up to the first whose kinds differ.
  pub readonly kind: Size,
  pub readonly need: Size,
  widest_above: Size,
  widest_below: Size,
}

pub fn Slot.new(kind: Size, need: Size) -> Slot {
  Slot { kind, need, widest_above: need, widest_below: need }
}

pub fn Slot.column_width(self) -> Size { max(@widest_above, @widest_below) }

type Side = above | below

fn Slot.widest(self, side: Side) -> Size {
  match side {
    :above => @widest_above
    :below => @widest_below
  }
}

pub type Grid { pub readonly rows: List<List<Slot>> }

pub fn Grid.new(take rows: List<List<Slot>>) -> Grid {
  for at in 0..rows.size { update_row(edit rows, at, :above) }
  for at in reverse 0..rows.size { update_row(edit rows, at, :below) }
  Grid { rows }
}

// Brings one side of a row up to date with the row on that side of it.
fn update_row(edit rows: [List<Slot>], at: Size, side: Side) {
  match side {
    :above if at > 0 => inherit(edit rows[at], rows[at - 1], side)
    :below if at + 1 < rows.size => inherit(edit rows[at], rows[at + 1], side)
    else => inherit(edit rows[at], [], side)
  }
}

fn inherit(edit row: [Slot], neighbor: [Slot], side: Side) {
  var is_shared = true
  for column in 0..row.size {
    edit slot = row[column]
    is_shared = is_shared and column < neighbor.size and neighbor[column].kind == slot.kind
    widest = if is_shared { max(slot.need, neighbor[column].widest(side)) } else { slot.need }
    match side {
      :above => slot.widest_above = widest
      :below => slot.widest_below = widest
    }
  }
}
