// Finds where a line splits into cells.

part promises/split, proofs/split

import unicode
import ./stop { Stop }

// Spaces at a marker's edge couldn't be told from padding, and the rest already end cells or lines.
pub type MarkerText = Text
  where not it.is_empty(), "can't be empty",
    it[0] != ' ' and it[it.size - 1] != ' ', "can't begin or end with a space",
    not (it.has('\t') or it.has('\r') or it.has('\n')), "can't have a tab or a line ending"

// The side of a marker that gets the padding, in place of any spaces that were there.
pub type PaddingSide =
  // The marker begins a cell, so the markers line up, as trailing comments do.
  | before
  // The marker ends a cell, so what follows it lines up, as the values in `name: value` do.
  // If it has a quote in it, then it only counts if it's final.
  | after

pub data Marker {
  text: MarkerText,
  padding: PaddingSide = :before,
  // Whether it's only a marker where its padded side has a space, a tab or an end of the line.
  // That keeps `=` from splitting `a <= b`, and `:` from splitting `12:30`.
  needs_space: Bool = false,
  // Whether no marker or quote counts inside it, or after it on its line, as suits one that starts
  // a comment. Tabs after it still split the line.
  is_final: Bool = false,
}

// A character that opens and closes a string.
pub type Quote = u8 where '!' <= it <= '~', it != '\\'

// What decides where lines are split, besides their tabs.
pub data Syntax { markers: List<Marker>, quotes: List<Quote> }

const byte_order_mark = "\u{feff}"

// The bytes between two cells, which are the padding that the line came with. There may be none.
// `stop` is a tab if they end in one, and otherwise the marker that they're beside.
pub data Cut { start: Size, end: Size, stop: Stop } where stop != Stop.line_end()

// `end` is where the last cell ends. Any spaces after that are padding.
pub data Split { cuts: List<Cut>, end: Size }

// Finds the cuts between a line's cells, and where its last cell ends.
pub fn split_line(line: Str, syntax: Syntax) -> Split {
  claim follows_rules(line, syntax, result.cuts, result.end)

  // Whatever the rules say, no text is lost, no space inside a cell is taken out, and a tab only
  // stays if it's in a string.
  claim cut_only_padding(line, result.cuts)
  claim every cut in result.cuts { is_at_tab_or_marker(line, cut, syntax.markers) }
  claim result.end == line.size or is_padding_after(syntax.markers, line, result.end, line.size)
  claim tabs_are_cut(line, syntax, line.size, result.cuts)

  // No cut comes before a byte-order mark, inside it or after the last cell.
  claim start_of_text(line) <= result.end
  claim every cut in result.cuts { start_of_text(line) <= cut.start and cut.end <= result.end }

  // A string that opens and closes on the line is in one cell, byte for byte.
  claim keeps_strings(line, syntax, result.cuts)
  claim result.end == line.size or not is_in_string(line, syntax, result.end)

  // Padding is never put where there was none inside a character that a person sees.
  claim every cut in result.cuts { cut.start < cut.end or starts_character(line, cut.start) }

  start = byte_order_mark_size(line)
  var scan = Scan { at: start, cell_start: start, end: line.size }
  while scan.at < line.size {
    invariant scan.cell_start <= scan.at <= line.size and scan.is_on_course(line, syntax)

    if line[scan.at] == '\t' {
      scan.cut(scan.at, scan.at + 1, Stop.tab())
    } else if scan.mode is :after_final_marker {
      scan.at += 1
    } else if syntax.quotes.any(quote => quote == line[scan.at]) {
      scan.pass_quote(line)
    } else if scan.allows_marker() and find_marker(line, scan.at, syntax) is some(index) {
      scan.pass_marker(line, syntax.markers[index], index)
    } else {
      scan.at += 1
    }
  }

  proof rules_do_no_harm(line, syntax, scan.cuts, scan.end)
  Split { cuts: scan.cuts, end: scan.end }
}

// What a scan has passed, which decides what still counts. Tabs always do, outside closed strings.
type Mode =
  // Quotes and markers count.
  | normal
  // Quotes count, but markers don't.
  | after_unclosed_quote
  // Neither counts.
  | after_final_marker

// A pass over a line from left to right, which has dealt with the bytes before `at`.
type Scan {
  at: Size,
  mode: Mode = :normal,
  // Where the latest marker ends.
  marker_end: Size = 0,
  unclosed_quotes: List<u8> = [],
  cuts: List<Cut> = [],
  // Where the cell after the cuts starts, and where it ends if it's the last.
  cell_start: Size,
  end: Size,
}

// No marker counts inside another.
fn Scan.allows_marker(self) -> Bool { @mode is :normal and @at >= @marker_end }

// Ends a cell at `start`, and goes on to the next one, at `end`.
fn Scan.cut(edit self, start: Size, end: Size, stop: Stop) {
  @cuts.push(Cut { start, end, stop })
  @cell_start = end
  @at = end
}

// The four steps below are inline so that the proof of `split_line` can see into them.

// Passes the string that a quote opens, or just the quote if that string isn't closed.
inline fn Scan.pass_quote(edit self, line: [u8]) {
  quote = line[@at]

  // If a quote wasn't closed, then each later one like it was escaped, and isn't closed either.
  // Searching again from each of those would take quadratic time.
  if @unclosed_quotes.has(quote) {
    @at += 1
  } else if string_end(line, @at) is some(end) {
    @at = end
  } else {
    proof quote_stays_unclosed(line, quote, @at + 1)
    @unclosed_quotes.push(quote)
    @mode = :after_unclosed_quote
    @at += 1
  }
}

inline fn Scan.pass_marker(edit self, line: [u8], marker: Marker, index: Size) {
  @marker_end = @at + marker.text.size
  if marker.is_final { @mode = :after_final_marker }
  match marker.padding {
    :before => @pad_before_marker(line, index)
    :after => @pad_after_marker(line, index)
  }
}

// A marker with no text before it in its cell makes no cut, so a comment keeps its indentation.
inline fn Scan.pad_before_marker(edit self, line: [u8], index: Size) {
  start = padding_start(line, @at)
  if start > @cell_start { @cut(start, @at, Stop.marker(index)) }
  @at += 1  // A quote further into the marker may open a string.
}

// A marker that ends its line makes no cut, unless it has made one already. So a heading stays out
// of the columns, and a row keeps its empty last value.
inline fn Scan.pad_after_marker(edit self, line: [u8], index: Size) {
  padding_end = line.skip(@marker_end, " ")
  if line.get(padding_end) == '\t' {
    @cut(@marker_end, padding_end + 1, Stop.tab())
  } else if padding_end < line.size or @cuts.any(cut => cut.stop == Stop.marker(index)) {
    @cut(@marker_end, padding_end, Stop.marker(index))
  } else {
    @end = @marker_end
    @at = line.size
  }
}

// A file's byte-order mark stays in its first cell, but isn't text that a marker could follow.
pub fn byte_order_mark_size(line: [u8]) -> Size {
  claim result == start_of_text(line)

  if line.starts_with(byte_order_mark) { byte_order_mark.size } else { 0 }
}

// Returns the index of the longest marker that starts at `at`, or of the first if some are equal.
fn find_marker(line: Str, at: Size, syntax: Syntax) -> Size? {
  require at < line.size
  claim result == chosen_marker(line, at, syntax.markers, syntax.quotes)

  Syntax { markers, quotes } = syntax
  var longest: Size? = none, longest_size = 0
  for index, marker in markers {
    invariant longest == chosen_marker(line, at, markers[..index], quotes)
    invariant longest_size == if longest is some(best) { markers[best].text.size } else { 0 }

    if marker.text[0] != line[at] or marker.text.size <= longest_size { continue }
    if line.bytes[at..].starts_with(marker.text)
        and (not marker.needs_space or has_space(line, at, marker))
        and not would_pad_string(marker, quotes)
        and can_pad(line, at, marker) {
      longest = index
      longest_size = marker.text.size
    }
  }

  longest
}

fn has_space(line: [u8], at: Size, marker: Marker) -> Bool {
  beside = match marker.padding {
    :before => at - 1
    :after => at + marker.text.size
  }

  beside < byte_order_mark_size(line) or line.get(beside) is none | some(' ' | '\t')
}

// If a string opens inside a marker, then padding after that marker could land in the string.
fn would_pad_string(marker: Marker, quotes: [Quote]) -> Bool {
  marker.padding is :after
    and not marker.is_final
    and quotes.any(quote => marker.text.bytes.has(quote))
}

// Padding would break up a character such as an emoji, if the marker is only a part of it.
fn can_pad(line: Str, at: Size, marker: Marker) -> Bool {
  edge = if marker.padding is :before { at } else { at + marker.text.size }
  unicode.grapheme_start(line, edge) == edge
}

// Returns the end of the string that opens at `start`, or none if it isn't closed on this line.
fn string_end(line: [u8], start: Size) -> Size? {
  require start < line.size
  claim result == end_of_string(line, line[start], start + 1)

  var at = start + 1
  while at < line.size {
    if line[at] == line[start] { return at + 1 }
    at += if line[at] == '\\' { 2 } else { 1 }
  }

  none
}

// Returns where the spaces that come directly before `end` start.
fn padding_start(line: [u8], end: Size) -> Size {
  require end <= line.size
  claim result == spaces_start(line, end)

  var start = end
  while start > 0 and line[start - 1] == ' ' { start -= 1 }
  start
}
