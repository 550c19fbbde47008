// Lemmas about splitting a line.

part of split

// Unless a marker is final, the strings that `find_cuts` keeps are the ones that the quotes alone
// would give.
pub proof fn markers_hide_no_string(
  line: [u8],
  syntax: Syntax,
  quotes_alone: Syntax,
  position: Int,
) {
  require every marker in syntax.markers { not marker.is_final }
  require quotes_alone.quotes == syntax.quotes and quotes_alone.markers.is_empty()
  claim is_in_string(line, syntax, position) == is_in_string(line, quotes_alone, position)

  same_strings_from(line, syntax, quotes_alone, start_of_text(line), position)
}

proof fn same_strings_from(line: [u8], a: Syntax, b: Syntax, at: Int, position: Int) {
  require 0 <= at and a.quotes == b.quotes
  require every marker in a.markers { not marker.is_final }
  require every marker in b.markers { not marker.is_final }
  decreases line.size - at
  claim every a_from: Int, b_from: Int {
    is_in_string_from(line, a, at, a_from, position)
      == is_in_string_from(line, b, at, b_from, position)
  }

  if at < line.size {
    same_strings_from(line, a, b, at + 1, position)
    if end_of_string(line, line[at], at + 1) is some(next) {
      same_strings_from(line, a, b, next, position)
    }
  }
}

// A string begins and ends with a quote, so a run of padding is all inside it or all outside.
proof fn padding_is_on_one_side(
  line: [u8],
  syntax: Syntax,
  at: Int,
  markers_from: Int,
  start: Int,
  end: Int,
) {
  require 0 <= at and is_padding(line, start, end)
  decreases line.size - at
  claim is_in_string_from(line, syntax, at, markers_from, start)
    == is_in_string_from(line, syntax, at, markers_from, end)

  if at < line.size {
    padding_is_on_one_side(line, syntax, at + 1, markers_from, start, end)
    padding_is_on_one_side(line, syntax, at + 1, line.size, start, end)
    if end_of_string(line, line[at], at + 1) is some(next) {
      padding_is_on_one_side(line, syntax, next, markers_from, start, end)
    }

    if chosen_marker(line, at, syntax.markers, syntax.quotes) is some(index) {
      marker_end = at + syntax.markers[index].text.size
      padding_is_on_one_side(line, syntax, at + 1, marker_end, start, end)
    }
  }
}

// No string or marker begins with padding, so skipping that misses none. Nor does skipping the rest
// of a marker that has no quote in it.
proof fn skipping_misses_nothing(
  line: [u8],
  syntax: Syntax,
  start: Int,
  marker_end: Int,
  end: Int,
) {
  require 0 <= start <= end and is_padding(line, marker_end, end)
  require every i in start..marker_end {
    every quote in syntax.quotes { quote != line[i] }
  }

  decreases end - start
  claim every position in 0..=line.size {
    is_in_string_from(line, syntax, start, marker_end, position)
      == is_in_string_from(line, syntax, end, marker_end, position)
  }

  if start < end {
    skipping_misses_nothing(line, syntax, start + 1, marker_end, end)
  }
}

// Whether no string that this quote opens at `at` or later is closed.
spec fn never_closes(line: [u8], quote: u8, at: Int) -> Bool {
  require 0 <= at

  every later in at..line.size {
    if line[later] == quote { end_of_string(line, quote, later + 1) is none }
  }
}

// A search that skips an escaped quote goes on from just where a search from that quote would
// start.
proof fn quote_stays_unclosed(line: [u8], quote: u8, at: Int) {
  require 0 <= at and end_of_string(line, quote, at) is none
  decreases line.size + 1 - at
  claim never_closes(line, quote, at)

  if at < line.size {
    quote_stays_unclosed(line, quote, if line[at] == '\\' { at + 2 } else { at + 1 })
  }
}
