// Finds where a line splits into cells.

part split_rules, proofs/split

import unicode
import ./stop { Stop }

// Spaces at a marker's edge couldn't be told from padding, and the rest already end cells or lines.
pub type MarkerText = Text
  where not it.is_empty(), "can't be empty",
    it[0] != ' ' and it[it.size - 1] != ' ', "can't begin or end with a space",
    not (it.has('\t') or it.has('\r') or it.has('\n')), "can't have a tab or a line ending"

// The side of a marker that gets the padding, in place of any spaces that were there.
pub type PaddingSide =
  // The marker begins a cell, so the markers line up, as trailing comments do.
  | before
  // The marker ends a cell, so what follows it lines up, as the values in `name: value` do.
  // If it has a quote in it, then it only counts if it's final.
  | after

pub data Marker {
  text: MarkerText,
  padding: PaddingSide = :before,
  // Whether it's only a marker where its padded side has a space, a tab or the end of the line.
  // That keeps `=` from splitting `a <= b`, and `:` from splitting `12:30`.
  needs_space: Bool = false,
  // Whether it's the last marker that counts on its line, as one that starts a comment is.
  is_final: Bool = false,
}

// A character that opens and closes a string.
pub type Quote = u8 where '!' <= it <= '~', it != '\\'

// What decides where lines are split, besides their tabs.
pub data Syntax { markers: List<Marker>, quotes: List<Quote> }

const byte_order_mark = "\u{feff}"

// The bytes between two cells, which are the padding that the line came with. There may be none.
// `stop` is a tab if they end in one, and otherwise the marker that they're beside.
pub data Cut { start: Size, end: Size, stop: Stop } where stop is not :line_end

// `end` is where the last cell ends. Any spaces after that are padding.
pub data Split { cuts: List<Cut>, end: Size }

pub fn find_cuts(line: Str, syntax: Syntax) -> Split {
  claim follows_rules(line, syntax, result.cuts, result.end)

  // Whatever the rules say, no text is lost, no space inside a cell is taken out, and a tab only
  // stays if it's in a string.
  claim cut_only_padding(line, result.cuts)
  claim every cut in result.cuts { is_at_tab_or_marker(line, cut, syntax.markers) }
  claim result.end == line.size or is_padding_after(syntax.markers, line, result.end, line.size)
  claim tabs_are_cut(line, syntax, line.size, result.cuts)

  // No cut comes before a byte-order mark, inside it or after the last cell.
  claim start_of_text(line) <= result.end
  claim every cut in result.cuts { start_of_text(line) <= cut.start and cut.end <= result.end }

  // A string that opens and closes on the line is in one cell, byte for byte.
  claim keeps_strings(line, syntax, result.cuts)
  claim result.end == line.size or not is_in_string(line, syntax, result.end)

  // Padding is never put where there was none inside a character that a person sees.
  claim every cut in result.cuts { cut.start < cut.end or starts_character(line, cut.start) }

  var cuts = List<Cut>(), cell_start = text_start(line), at = cell_start
  var markers_from: Size = 0  // No marker counts inside another, or after an unclosed quote.
  var only_tabs = false       // Nothing else counts after a final marker.
  var unclosed = List<u8>()
  while at < line.size {
    invariant cut_only_padding(line, cuts) and cell_start <= at
    invariant cell_start == (cuts.last()?.end else start_of_text(line))
    invariant at <= line.size and tabs_are_cut(line, syntax, at, cuts)
    invariant cuts_from(line, syntax, at, as_specs(cuts), markers_from, only_tabs)
      == all_cuts(line, syntax)
    invariant every quote in unclosed { never_closes(line, quote, at) }

    // The scan never stops inside a closed string, and has passed over none that's still to come.
    invariant keeps_strings(line, syntax, cuts)
    invariant every position in at..=line.size {
      is_in_string(line, syntax, position)
        == (not only_tabs and is_in_string_from(line, syntax, at, markers_from, position))
    }

    var cut: Cut? = none
    if line[at] == '\t' {
      cut = Cut { start: at, end: at + 1, stop: :tab }
    } else if only_tabs {
      at += 1
    } else if syntax.quotes.any(quote => quote == line[at]) {
      // If a quote wasn't closed, then each later one like it was escaped, and isn't closed either.
      // Searching again from each of those would take quadratic time.
      closed_at = if unclosed.has(line[at]) { none } else { string_end(line, at) }
      match closed_at {
        some(end) => at = end
        none => {
          proof quote_stays_unclosed(line, line[at], at + 1)
          unclosed.push_unique(line[at])
          markers_from = line.size
          at += 1
        }
      }
    } else if at >= markers_from and find_marker(line, at, syntax) is some(index) {
      marker = syntax.markers[index]
      marker_end = at + marker.text.size
      proof if marker.padding is :after and not marker.is_final {
        skipping_misses_nothing(line, syntax, at + 1, marker_end, marker_end)
      }

      cut = match marker.padding {
        :before => cut_before(line, cell_start, at, index)
        :after => {
          cut_after(line, marker_end, index, cuts) else return Split { cuts, end: marker_end }
        }
      }

      proof if cut is some(found) {
        if marker.padding is :after and not marker.is_final {
          skipping_misses_nothing(line, syntax, at + 1, marker_end, found.end)
        }

        prove not is_in_string(line, syntax, found.end)
        prove every position in found.start..=found.end {
          not is_in_string(line, syntax, position)
        } by {
          padding_is_on_one_side(line, syntax, start_of_text(line), 0, position, found.end)
        }
      }

      only_tabs = marker.is_final
      markers_from = marker_end
      at += 1  // A quote further into the marker may open a string.
    } else {
      at += 1
    }

    if cut is some(found) {
      cuts.push(found)
      cell_start = found.end
      at = max(at, found.end)
    }
  }

  Split { cuts, end: line.size }
}

// A file's byte-order mark stays in its first cell, but isn't text that a marker could follow.
pub fn text_start(line: [u8]) -> Size {
  claim result == start_of_text(line)

  if line.starts_with(byte_order_mark) { byte_order_mark.size } else { 0 }
}

// Returns the index of the longest marker that starts at `at`, or of the first if some are equal.
fn find_marker(line: Str, at: Size, syntax: Syntax) -> Size? {
  require at < line.size
  claim result == chosen_marker(line, at, syntax.markers, syntax.quotes)

  Syntax { markers, quotes } = syntax
  var longest: Size? = none, longest_size = 0
  for index, marker in markers {
    invariant longest == chosen_marker(line, at, markers[..index], quotes)
    invariant longest_size == if longest is some(best) { markers[best].text.size } else { 0 }

    if marker.text[0] != line[at] or marker.text.size <= longest_size { continue }
    if line[at..].starts_with(marker.text)
        and (not marker.needs_space or has_space(line, at, marker))
        and not would_pad_string(marker, quotes)
        and can_pad(line, at, marker) {
      longest = index
      longest_size = marker.text.size
    }
  }

  longest
}

fn has_space(line: [u8], at: Size, marker: Marker) -> Bool {
  beside = match marker.padding {
    :before => at - 1
    :after => at + marker.text.size
  }

  beside < text_start(line) or line.get(beside) is none | some(' ' | '\t')
}

// If a string opens inside a marker, then padding after that marker could land in the string.
fn would_pad_string(marker: Marker, quotes: [Quote]) -> Bool {
  marker.padding is :after
    and not marker.is_final
    and quotes.any(quote => marker.text.bytes.has(quote))
}

// Padding would break up a character such as an emoji, if the marker is only a part of it.
fn can_pad(line: Str, at: Size, marker: Marker) -> Bool {
  edge = if marker.padding is :before { at } else { at + marker.text.size }
  unicode.grapheme_start(line, edge) == edge
}

// Returns the end of the string that opens at `start`, or none if it isn't closed on this line.
fn string_end(line: [u8], start: Size) -> Size? {
  require start < line.size
  claim result == end_of_string(line, line[start], start + 1)

  var at = start + 1
  while at < line.size {
    if line[at] == line[start] { return at + 1 }
    at += if line[at] == '\\' { 2 } else { 1 }
  }

  none
}

// A marker with no text before it in its cell makes no cut, so a comment keeps its indentation.
fn cut_before(line: [u8], cell_start: Size, marker_start: Size, index: Size) -> Cut? {
  require marker_start <= line.size
  claim if result is some(cut) {
    cut.start == spaces_start(line, marker_start)
      and cut.end == marker_start
      and cut.stop == :marker(index)
  }

  claim (result is not none) == (spaces_start(line, marker_start) > cell_start)

  var start = marker_start
  while start > cell_start and line[start - 1] == ' ' { start -= 1 }
  if start > cell_start { Cut { start, end: marker_start, stop: :marker(index) } } else { none }
}

// Returns none if the marker ends its line, unless it has made a cut already. So a heading stays
// out of the columns, and a row keeps its empty last value.
fn cut_after(line: [u8], marker_end: Size, index: Size, earlier: [Cut]) -> Cut? {
  end = line.skip(marker_end, " ")
  if end == line.size and not earlier.any(cut => cut.stop == :marker(index)) { return none }
  if line.get(end) == '\t' { return Cut { start: marker_end, end: end + 1, stop: :tab } }
  Cut { start: marker_end, end, stop: :marker(index) }
}
