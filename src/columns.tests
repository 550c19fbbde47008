// Makes rows whose slots are all of one kind.
fn rows_of(widths: [List<Width>]) -> List<List<Slot>> {
  widths.map(row => row.map(width => Slot(0, width)))
}

fn widths(
  rows: [List<Slot>],
  spacing: Spacing = Spacing { gap: 0, min_width: 0 },
) -> List<List<Size>> {
  Grid(copy rows, spacing).rows.map(row => row.map(slot => slot.column_width(spacing)))
}

test "a column is as wide as the widest slot of its run" {
  expect widths(rows_of([[1, 7], [5, 2], [3, 4]])) == [[5, 7], [5, 7], [5, 7]]
}

test "a row without a column ends that column's run, and not those to its left" {
  expect widths(rows_of([[1, 7], [5], [3, 4], [], [2]])) == [[5, 7], [5], [5, 4], [], [2]]
}

test "rows share no column from the first whose kinds differ" {
  rows: List<List<Slot>> = [
    [Slot(0, 1), Slot(1, 2), Slot(0, 3)],
    [Slot(0, 4), Slot(2, 5), Slot(0, 6)],
  ]
  expect widths(rows) == [[4, 2, 3], [4, 5, 6]]
}

test "the gap is added to the widest slot, and counts toward the minimum" {
  expect widths(rows_of([[0, 2, 3]]), Spacing { gap: 2, min_width: 4 }) == [[4, 4, 5]]
}

expect widths([]) == []
