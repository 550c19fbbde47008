// Makes rows whose slots all end at tabs.
fn rows_of(widths: [List<u32>]) -> List<List<Slot>> {
  widths.map(row => row.map(width => Slot(Stop.tab(), width)))
}

fn widths(
  rows: [List<Slot>],
  spacing: Spacing = Spacing { gap: 0, min_width: 0 },
) -> List<List<Size>> {
  var grid = Grid(spacing)
  _ = grid.replace(0, 0, copy rows)
  List.filled_by(rows.size, at => grid.rows.at(at).map(slot => slot.column_width(spacing)))
}

test "a column is as wide as the widest slot of its run" {
  expect widths(rows_of([[1, 7], [5, 2], [3, 4]])) == [[5, 7], [5, 7], [5, 7]]
}

test "a row without a column ends that column's run, and not those to its left" {
  expect widths(rows_of([[1, 7], [5], [3, 4], [], [2]])) == [[5, 7], [5], [5, 4], [], [2]]
}

test "rows share no column from the first whose stops differ" {
  rows: List<List<Slot>> = [
    [Slot(Stop.tab(), 1), Slot(Stop.marker(0), 2), Slot(Stop.tab(), 3)],
    [Slot(Stop.tab(), 4), Slot(Stop.marker(1), 5), Slot(Stop.tab(), 6)],
  ]
  expect widths(rows) == [[4, 2, 3], [4, 5, 6]]
}

test "the gap is added to the widest slot, and counts toward the minimum" {
  expect widths(rows_of([[0, 2, 3]]), Spacing { gap: 2, min_width: 4 }) == [[4, 4, 5]]
}

expect widths([]) == []

test "an update goes no further than the row after the run" {
  // An update that reached one of these rows would correct it.
  stale: List<Slot> = [Slot { ..Slot(Stop.tab(), 1), widest_above: 99, widest_below: 99 }]
  var rows = TreeList<List<Slot>>.new()
  rows.replace_range(0, 0, [stale] + rows_of([[], [1], [5], [1], []]) + [stale])
  edited = Span { start: 3, end: 4 }
  spacing = Spacing { gap: 0, min_width: 0 }
  expect update_downward(edit rows, edited, spacing) == 5
  expect update_upward(edit rows, edited, spacing) == 2
  expect rows.at(0) == stale and rows.at(6) == stale
}
