// The lemmas that the proofs in split.stet use.

part of split

// A string begins and ends with a quote, so a run of spaces is all inside it or all outside.
proof fn spaces_are_on_one_side(line: [u8], syntax: Syntax, at: Int, start: Int, end: Int) {
  require 0 <= at and 0 <= start <= end <= line.size
  require every i in start..end { line[i] == ' ' }
  decreases line.size - at
  claim is_in_string(line, syntax, at, start) == is_in_string(line, syntax, at, end)

  if at < line.size {
    spaces_are_on_one_side(line, syntax, at + 1, start, end)
    if end_of_string(line, line[at], at + 1) is some(next) {
      spaces_are_on_one_side(line, syntax, next, start, end)
    }

    if chosen_marker(line, at, syntax.markers) is some(index) {
      spaces_are_on_one_side(line, syntax, at + syntax.markers[index].text.size, start, end)
    }
  }
}

// No string or marker begins with a space, so skipping some misses none.
proof fn spaces_open_nothing(line: [u8], syntax: Syntax, start: Int, end: Int) {
  require 0 <= start <= end <= line.size
  require every i in start..end { line[i] == ' ' }
  decreases end - start
  claim every position in 0..=line.size {
    is_in_string(line, syntax, start, position) == is_in_string(line, syntax, end, position)
  }

  if start < end { spaces_open_nothing(line, syntax, start + 1, end) }
}
