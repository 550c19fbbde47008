// The lemmas that the proofs in split.stet use.

part of split

// A string begins and ends with a quote, so a run of spaces is all inside it or all outside.
proof fn spaces_are_on_one_side(
  line: [u8],
  syntax: Syntax,
  at: Int,
  markers_from: Int,
  start: Int,
  end: Int,
) {
  require 0 <= at and 0 <= start <= end <= line.size
  require every i in start..end { line[i] == ' ' }
  decreases line.size - at
  claim is_in_string_from(line, syntax, at, markers_from, start)
    == is_in_string_from(line, syntax, at, markers_from, end)

  if at < line.size {
    spaces_are_on_one_side(line, syntax, at + 1, markers_from, start, end)
    spaces_are_on_one_side(line, syntax, at + 1, line.size, start, end)
    if end_of_string(line, line[at], at + 1) is some(next) {
      spaces_are_on_one_side(line, syntax, next, markers_from, start, end)
    }

    if chosen_marker(line, at, syntax.markers, syntax.quotes) is some(index) {
      marker_end = at + syntax.markers[index].text.size
      spaces_are_on_one_side(line, syntax, at + 1, marker_end, start, end)
    }
  }
}

// No string or marker begins with a space, so skipping some misses none.
proof fn spaces_open_nothing(line: [u8], syntax: Syntax, markers_from: Int, start: Int, end: Int) {
  require 0 <= start <= end <= line.size
  require every i in start..end { line[i] == ' ' }
  decreases end - start
  claim every position in 0..=line.size {
    is_in_string_from(line, syntax, start, markers_from, position)
      == is_in_string_from(line, syntax, end, markers_from, position)
  }

  if start < end {
    spaces_open_nothing(line, syntax, markers_from, start + 1, end)
  }
}
