// The terms that limit an edit's work. In each, the rows from `start` up to `end` of `before` have
// become those from `start` up to `new_end` of `after`.

part of columns

// Whether each old row that changed is in a run that reaches the edit, before the edit or after it.
pub spec fn changes_stay_in_runs(
  before: [List<Slot>],
  after: [List<Slot>],
  start: Int,
  end: Int,
  new_end: Int,
) -> Bool {
  require 0 <= start <= end <= before.size
    and start <= new_end
    and after.size - new_end == before.size - end

  (every at in 0..start {
    after[at] == before[at] or in_one_run(before, at, start, 0) or in_one_run(after, at, start, 0)
  })
    and every at in new_end..after.size {
      after[at] == before[at - new_end + end]
        or in_one_run(before, end - 1, at - new_end + end, 0)
        or in_one_run(after, new_end - 1, at, 0)
    }
}

// How many rows and slots an edit may visit: those of the new rows, of the old ones beside them
// that it changed, and of one more each way.
pub spec fn visited(
  before: [List<Slot>],
  after: [List<Slot>],
  start: Int,
  end: Int,
  new_end: Int,
) -> Int {
  require 0 <= start <= end <= before.size and start <= new_end <= after.size

  spliced = before[..start] + after[start..new_end] + before[end..]
  extent(
    after,
    start_of_changes(spliced, after, start) - 1,
    end_of_changes(spliced, after, new_end) + 1,
  )
}

// How many rows and slots there are from `start` up to `end`. A row that doesn't exist counts as an
// empty one.
spec fn extent(rows: [List<Slot>], start: Int, end: Int) -> Int {
  claim result >= 0

  range_list(start, end).sum(at => 1 + row_or_empty(rows, at).size)
}

spec fn differs(before: [List<Slot>], after: [List<Slot>], at: Int) -> Bool {
  0 <= at < min(before.size, after.size) and before[at] != after[at]
}

// The end of the unbroken stretch of changed rows that begins at `start`.
spec fn end_of_changes(before: [List<Slot>], after: [List<Slot>], start: Int) -> Int {
  decreases after.size - start
  claim start <= result and not differs(before, after, result)
  claim every at in start..result { differs(before, after, at) }

  if differs(before, after, start) { end_of_changes(before, after, start + 1) } else { start }
}

// The start of the one that stops at `end`.
spec fn start_of_changes(before: [List<Slot>], after: [List<Slot>], end: Int) -> Int {
  decreases end
  claim result <= end and not differs(before, after, result - 1)
  claim every at in result..end { differs(before, after, at) }

  if differs(before, after, end - 1) { start_of_changes(before, after, end - 1) } else { end }
}
