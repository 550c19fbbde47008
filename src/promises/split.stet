// What's promised of splitting: a theorem about strings, and then the terms that it and the claims
// of `split_line` use. Those include the rules for where a line splits, which share no code with
// it.

part of split

// Unless a marker is final, the strings that `split_line` keeps are the ones that the quotes alone
// would give.
pub proof fn markers_hide_no_string(
  line: [u8],
  syntax: Syntax,
  quotes_alone: Syntax,
  position: Int,
) {
  require every marker in syntax.markers { not marker.is_final }
  require quotes_alone.quotes == syntax.quotes and quotes_alone.markers.is_empty()
  claim is_in_string(line, syntax, position) == is_in_string(line, quotes_alone, position)

  same_strings_from(line, syntax, quotes_alone, start_of_text(line), position)
}

pub spec fn is_padding(line: [u8], start: Int, end: Int) -> Bool {
  0 <= start <= end <= line.size and every at in start..end { line[at] == ' ' or line[at] == '\t' }
}

// Whether the cuts are in order, and leave all but spaces and tabs in the cells.
pub spec fn cut_only_padding(line: [u8], cuts: [Cut]) -> Bool {
  (every cut in cuts { is_padding(line, cut.start, cut.end) })
    and every i in 1..cuts.size { cuts[i - 1].end <= cuts[i].start }
}

// Whether a cut is spaces that touch the padded side of its marker, or else a single tab. A tab may
// follow the spaces after a marker.
pub spec fn is_at_tab_or_marker(line: [u8], cut: Cut, markers: [Marker]) -> Bool {
  if not (cut.start <= cut.end <= line.size) { return false }
  if cut.stop.marker_index() is some(index) {
    return index < markers.size and is_padding_of(markers[index], line, cut.start, cut.end)
  }

  tab = cut.end - 1
  (cut.start == tab or is_padding_after(markers, line, cut.start, tab)) and line[tab] == '\t'
}

// Whether the bytes from `start` up to `end` are spaces that touch a marker's padded side.
spec fn is_padding_of(marker: Marker, line: [u8], start: Int, end: Int) -> Bool {
  marker_start = if marker.padding is :before { end } else { start - marker.text.size }
  0 <= start <= end <= line.size
    and appears_at(line, marker.text.bytes, marker_start)
    and every at in start..end { line[at] == ' ' }
}

// The same, for one of the markers that are padded after.
pub spec fn is_padding_after(markers: [Marker], line: [u8], start: Int, end: Int) -> Bool {
  any marker in markers {
    marker.padding is :after and is_padding_of(marker, line, start, end)
  }
}

// Whether each tab before `end` has a cut, or else is in a closed string.
pub spec fn tabs_are_cut(line: [u8], syntax: Syntax, end: Int, cuts: [Cut]) -> Bool {
  every at in 0..min(end, line.size) {
    line[at] != '\t'
      or is_in_string(line, syntax, at)
      or any cut in cuts { cut.end == at + 1 and cut.stop == Stop.tab() }
  }
}

// Whether every closed string is whole, with nothing taken out of it and no padding put in.
pub spec fn keeps_strings(line: [u8], syntax: Syntax, cuts: [Cut]) -> Bool {
  every cut in cuts {
    every at in cut.start..=cut.end { not is_in_string(line, syntax, at) }
  }
}

// Whether `position` is between two bytes of a closed string, counting its quotes.
spec fn is_in_string(line: [u8], syntax: Syntax, position: Int) -> Bool {
  is_in_string_from(line, syntax, start_of_text(line), :normal, 0, position)
}

// The same, for a string that opens at `at` or later, if the latest marker ends at `marker_end`. No
// string opens inside a final marker, after one or in a closed string.
spec fn is_in_string_from(
  line: [u8],
  syntax: Syntax,
  at: Int,
  mode: Mode,
  marker_end: Int,
  position: Int,
) -> Bool {
  require 0 <= at
  decreases line.size - at

  if at >= line.size or position <= at or mode is :after_final_marker { return false }
  if any quote in syntax.quotes { quote == line[at] } {
    end = end_of_string(line, line[at], at + 1) else return is_in_string_from(
      line,
      syntax,
      at + 1,
      :after_unclosed_quote,
      marker_end,
      position,
    )
    return position < end or is_in_string_from(line, syntax, end, mode, marker_end, position)
  }

  if mode is :normal
      and at >= marker_end
      and chosen_marker(line, at, syntax.markers, syntax.quotes) is some(index) {
    marker = syntax.markers[index]
    return not marker.is_final
      and is_in_string_from(line, syntax, at + 1, :normal, at + marker.text.size, position)
  }

  is_in_string_from(line, syntax, at + 1, mode, marker_end, position)
}

// Whether these are exactly the cuts, and the end of the last cell, that the rules below give.
pub spec fn follows_rules(line: [u8], syntax: Syntax, cuts: [Cut], end: Int) -> Bool {
  SpecSplit { cuts: as_specs(cuts), end } == split_by_rules(line, syntax)
}

// A line's cuts, and where its last cell ends.
spec fn split_by_rules(line: [u8], syntax: Syntax) -> SpecSplit {
  split_from(line, syntax, start_of_text(line), [], :normal, 0)
}

// A line's text starts after any byte-order mark.
pub spec fn start_of_text(line: [u8]) -> Int {
  if line.size >= 3 and line[0] == 0xef and line[1] == 0xbb and line[2] == 0xbf { 3 } else { 0 }
}

// A Cut whose numbers have no limit, since a line in a proof can be of any length.
spec data SpecCut { start: Int, end: Int, stop: Stop }
spec data SpecSplit { cuts: List<SpecCut>, end: Int }

spec fn as_specs(cuts: [Cut]) -> [SpecCut] {
  cuts.map(cut => SpecCut { start: cut.start, end: cut.end, stop: cut.stop })
}

// How a line splits, given the cuts that were made before `at`. `mode` says what still counts, and
// no marker does before `marker_end`, where the latest one ends.
spec fn split_from(
  line: [u8],
  syntax: Syntax,
  at: Int,
  made: [SpecCut],
  mode: Mode,
  marker_end: Int,
) -> SpecSplit {
  require 0 <= at
  decreases line.size - at

  if at >= line.size { return SpecSplit { cuts: made, end: line.size } }
  if line[at] == '\t' {
    cut = SpecCut { start: at, end: at + 1, stop: Stop.tab() }
    return split_from(line, syntax, at + 1, made + [cut], mode, marker_end)
  }

  if mode is not :after_final_marker and any quote in syntax.quotes { quote == line[at] } {
    end = end_of_string(line, line[at], at + 1)
      else return split_from(line, syntax, at + 1, made, :after_unclosed_quote, marker_end)
    return split_from(line, syntax, end, made, mode, marker_end)
  }

  if mode is not :normal or at < marker_end {
    return split_from(line, syntax, at + 1, made, mode, marker_end)
  }

  index = chosen_marker(line, at, syntax.markers, syntax.quotes)
    else return split_from(line, syntax, at + 1, made, mode, marker_end)
  marker = syntax.markers[index]
  new_mode: Mode = if marker.is_final { :after_final_marker } else { :normal }
  new_end = at + marker.text.size
  stop = Stop.marker(index)
  match marker.padding {
    :before => {
      start = spaces_start(line, at)
      cell_start = made.last()?.end else start_of_text(line)
      if start > cell_start {
        cut = SpecCut { start, end: at, stop }
        return split_from(line, syntax, at + 1, made + [cut], new_mode, new_end)
      }
    }
    :after => {
      end = spaces_end(line, new_end)
      if end == line.size and every earlier in made { earlier.stop != stop } {
        return SpecSplit { cuts: made, end: new_end }
      }

      cut = if end < line.size and line[end] == '\t' {
        SpecCut { start: new_end, end: end + 1, stop: Stop.tab() }
      } else {
        SpecCut { start: new_end, end, stop }
      }

      return split_from(line, syntax, cut.end, made + [cut], new_mode, new_end)
    }
  }

  split_from(line, syntax, at + 1, made, new_mode, new_end)
}

// Of the markers that apply, the longest is chosen, and of those the first that's listed.
spec fn chosen_marker(line: [u8], at: Int, markers: [Marker], quotes: [Quote]) -> Int? {
  claim (result is none) == every marker in markers { not applies(marker, line, at, quotes) }
  claim if result is some(chosen) {
    0 <= chosen < markers.size
      and applies(markers[chosen], line, at, quotes)
      and every index, other in markers {
        if applies(other, line, at, quotes) {
          other.text.size < markers[chosen].text.size
            or (other.text.size == markers[chosen].text.size and chosen <= index)
        }
      }
  }

  last = markers.last() else return none
  earlier = chosen_marker(line, at, markers[..markers.size - 1], quotes)
  if not applies(last, line, at, quotes) { return earlier }
  if earlier is some(index) and markers[index].text.size >= last.text.size {
    earlier
  } else {
    markers.size - 1
  }
}

// Where a string that's open at `at` ends, which is after its closing quote if it has one.
spec fn end_of_string(line: [u8], quote: u8, at: Int) -> Int? {
  require 0 <= at
  decreases line.size + 1 - at
  claim if result is some(end) { at < end <= line.size and line[end - 1] == quote }

  if at >= line.size { return none }
  if line[at] == quote { return at + 1 }
  end_of_string(line, quote, if line[at] == '\\' { at + 2 } else { at + 1 })
}

// Whether a marker's text is at `at`. Its padded side can't be inside a character, and has to have
// a space if it needs one. If it's padded after and has a quote in it, then it has to be final.
spec fn applies(marker: Marker, line: [u8], at: Int, quotes: [Quote]) -> Bool {
  beside = if marker.padding is :before { at - 1 } else { at + marker.text.size }
  appears_at(line, marker.text.bytes, at)
    and starts_character(line, if marker.padding is :before { at } else { beside })
    and (not marker.needs_space or is_blank_or_edge(line, beside))
    and (marker.padding is :before
      or marker.is_final
      or every quote in quotes { not marker.text.bytes.has(quote) })
}

// Whether `at` is the end of the line, or the start of a character as a person sees it.
spec fn starts_character(line: [u8], at: Int) -> Bool {
  0 <= at <= line.size <= Size.max_items()
    and is_utf8(line)
    and unicode.grapheme_start(line, at) returns _
    and if unicode.grapheme_start(line, at) returns start { start == at }
}

spec fn is_blank_or_edge(line: [u8], at: Int) -> Bool {
  at < start_of_text(line) or at >= line.size or line[at] == ' ' or line[at] == '\t'
}

spec fn spaces_start(line: [u8], end: Int) -> Int {
  require 0 <= end <= line.size
  claim 0 <= result <= end and every at in result..end { line[at] == ' ' }
  claim result == 0 or line[result - 1] != ' '

  if end > 0 and line[end - 1] == ' ' { spaces_start(line, end - 1) } else { end }
}

spec fn spaces_end(line: [u8], start: Int) -> Int {
  require 0 <= start <= line.size
  decreases line.size - start
  claim start <= result <= line.size and every at in start..result { line[at] == ' ' }
  claim result == line.size or line[result] != ' '

  if start < line.size and line[start] == ' ' { spaces_end(line, start + 1) } else { start }
}
