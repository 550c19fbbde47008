// Works out how wide each column is, from the widths of its cells. It knows nothing of text.
//
// No run is stored. Instead each slot keeps the greatest width in its run from there up, and from
// there down, so the run's widest is the larger of the two. Each of those depends only on the slot
// itself and on the next row in that direction.

// A width in the caller's unit. With this limit, no line that fits in memory has a position that
// overflows.
pub type Width = Int where 0 <= it <= 0xffff_ffff

// One row's share of a column.
pub type Slot {
  // Says what ends the cell. Two rows share their columns up to the first whose kinds differ.
  pub readonly kind: Size,
  pub readonly width: Width,
  widest_above: Width,
  widest_below: Width,
}

pub fn Slot.new(kind: Size, width: Width) -> Slot {
  Slot { kind, width, widest_above: width, widest_below: width }
}

pub data Spacing { gap: Width, min_width: Width }

// Returns the distance from the start of the slot's cell to the start of the next one.
pub fn Slot.column_width(self, spacing: Spacing) -> Size {
  max(max(@widest_above, @widest_below) + spacing.gap, spacing.min_width)
}

type Side = above | below

fn Slot.widest(self, side: Side) -> Width {
  match side {
    :above => @widest_above
    :below => @widest_below
  }
}

pub type Grid { pub readonly rows: List<List<Slot>> }

pub fn Grid.new(take rows: List<List<Slot>>) -> Grid {
  for at in 0..rows.size { update_row(edit rows, at, :above) }
  for at in reverse 0..rows.size { update_row(edit rows, at, :below) }
  Grid { rows }
}

// Brings one side of a row up to date with the row on that side of it.
fn update_row(edit rows: [List<Slot>], at: Size, side: Side) {
  match side {
    :above if at > 0 => inherit(edit rows[at], rows[at - 1], side)
    :below if at + 1 < rows.size => inherit(edit rows[at], rows[at + 1], side)
    else => inherit(edit rows[at], [], side)
  }
}

fn inherit(edit row: [Slot], neighbor: [Slot], side: Side) {
  var is_shared = true
  for column in 0..row.size {
    edit slot = row[column]
    is_shared = is_shared and column < neighbor.size and neighbor[column].kind == slot.kind
    widest = if is_shared { max(slot.width, neighbor[column].widest(side)) } else { slot.width }
    match side {
      :above => slot.widest_above = widest
      :below => slot.widest_below = widest
    }
  }
}
