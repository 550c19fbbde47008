// Says which rows an edit may work on.

part of columns

// Whether an edit that replaces the rows from `start` up to `end` with `new_rows` may update row
// `at`, by its new number. It may update the new rows, the runs that they join, split or leave, and
// one more row each way, which is where it finds that nothing else changes.
spec fn is_in_reach(
  before: [List<Slot>],
  start: Int,
  end: Int,
  new_rows: [List<Slot>],
  at: Int,
) -> Bool {
  require 0 <= start <= end <= before.size

  after = before[..start] + new_rows + before[end..]
  new_end = start + new_rows.size
  if at < start - 1 {
    in_one_run(before, at + 1, start, 0) or in_one_run(after, at + 1, start, 0)
  } else if at > new_end {
    in_one_run(before, end - 1, at - 1 - new_end + end, 0)
      or in_one_run(after, new_end - 1, at - 1, 0)
  } else {
    true
  }
}
