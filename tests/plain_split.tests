// A slow, plain way to split a line, written from the words of README.md and NOTES.md. It finds the
// tabs and markers that count, and only then makes the cells.
import elastic { Layout, Marker, Options }
import random
import unicode
import ./generators { random_options, random_source }
import ./helpers { byte_count }

pub type Stop = tab | marker(Marker)

// `stops[i]` is what ends `cells[i]`, so there's one more cell than there are stops.
pub data Line { source: Text, cells: List<Text>, offsets: List<Int>, stops: List<Stop> }

fn is_quote(byte: u8, options: Options) -> Bool { options.quotes.any(quote => quote == byte) }

fn applies(marker: Marker, text: Str, at: Int, options: Options) -> Bool {
  has_quote = marker.text.bytes.any(byte => is_quote(byte, options))
  if has_quote and marker.padding is :after and not marker.is_final { return false }

  before = text.bytes[..at]
  after = text.bytes[at..].strip_prefix(marker.text) else return false
  padded_side = if marker.padding is :before { at } else { text.size - after.size }
  if not is_between_characters(text, padded_side) { return false }

  beside = if marker.padding is :before { before.last() } else { after.first() }
  not marker.needs_space or beside is none or beside == ' ' or beside == '\t'
}

fn is_between_characters(text: Str, at: Int) -> Bool {
  var offset = 0
  for character in unicode.graphemes(text) {
    if offset < at { offset += character.size }
  }

  offset == at
}

// Returns the size of the string that a text begins with, or none if it isn't closed.
fn string_size(text: [u8]) -> Int? {
  var is_escaped = false
  for at, byte in text {
    if at > 0 and byte == text[0] and not is_escaped { return at + 1 }
    is_escaped = byte == '\\' and not is_escaped
  }

  none
}

fn find_stops(text: Str, options: Options) -> List<(Int, Stop)> {
  var stops = List<(Int, Stop)>(), marker_end = 0, string_end = 0
  var is_past_final = false, is_past_unclosed = false
  for at, byte in text.bytes {
    if at < string_end { continue }
    if byte == '\t' { stops.push((at, :tab)) }
    if is_past_final { continue }

    if is_quote(byte, options) {
      match string_size(text.bytes[at..]) {
        some(size) => string_end = at + size
        none => is_past_unclosed = true
      }
    } else if at >= marker_end and not is_past_unclosed {
      // The sort is stable, so markers of one size stay in the order that they were listed.
      longest_first = options.markers.sorted_by(marker => -marker.text.size)
      if longest_first.first_where(marker => applies(marker, text, at, options)) is some(found) {
        stops.push((at, :marker(found)))
        marker_end = at + found.text.size
        is_past_final = found.is_final
      }
    }
  }

  stops
}

pub fn split_plainly(source: Str, options: Options) -> Line {
  text = source.trim_suffix("\r")
  var cells = List<Text>(), offsets: List<Int> = [0], stops = List<Stop>()
  var early_end: Int? = none  // Where a cell ends, if that's at a marker that doesn't split.
  for (at, stop) in find_stops(text, options) {
    start = offsets[cells.size]
    match stop {
      :tab => {
        cells.push(text[start..(early_end.take() else at)])
        offsets.push(at + 1)
      }
      :marker(marker) if marker.padding is :before => {
        cell = text[start..at].trim_end_chars(" ")
        if cell.is_empty() { continue }
        cells.push(cell)
        offsets.push(at)
      }
      :marker(marker) => {
        rest = text[at + marker.text.size..].trim_start_chars(" ")
        if (rest.is_empty() and not stops.has(stop)) or rest.starts_with("\t") {
          early_end = at + marker.text.size
          continue
        }

        cells.push(text[start..at + marker.text.size])
        offsets.push(text.size - rest.size)
      }
    }

    stops.push(stop)
  }

  cells.push(text[offsets[cells.size]..(early_end else text.size)])
  Line { source, cells, offsets, stops }
}

fn check_split(source: Str, options: Options) {
  cells = Layout(source, options, byte_count).cells(0)
  plain = split_plainly(source, options)
  expect cells.map(cell => copy cell.text) == plain.cells
  expect cells.map(cell => cell.offset) == plain.offsets
}

test "random lines split as the plain version splits them" (seed: u32) {
  var rng = random.new(seed)
  for _ in 0..100 {
    check_split(random_source(edit rng), random_options(edit rng))
  }
}
