// Finds where a line splits into cells.

// Spaces at a marker's edge couldn't be told from padding, and the rest already end cells or lines.
pub type MarkerText = Text
  where not it.is_empty(), "can't be empty",
    it[0] != ' ' and it[it.size - 1] != ' ', "can't begin or end with a space",
    not (it.has('\t') or it.has('\r') or it.has('\n')), "can't have a tab or a line ending"

// The side of a marker that gets the padding, in place of any spaces that were there.
pub type PaddingSide =
  // The marker begins a cell, so the markers line up, as trailing comments do.
  | before
  // The marker ends a cell, so what follows it lines up, as the values in `name: value` do.
  | after

pub data Marker { text: MarkerText, padding: PaddingSide = :before }

// What decides where lines are split, besides their tabs.
pub data Syntax { markers: List<Marker> }

// The bytes between two cells, which are the padding that the line came with. There may be none.
// `kind` is 0 for a tab, and otherwise one more than the marker's index.
pub data Cut { start: Size, end: Size, kind: Size }

pub fn find_cuts(line: [u8], syntax: Syntax) -> List<Cut> {
  var cuts = List<Cut>(), cell_start: Size = 0, at: Size = 0
  while at < line.size {
    var cut: Cut? = none
    if line[at] == '\t' {
      cut = Cut { start: at, end: at + 1, kind: 0 }
    } else if find_marker(line, at, syntax.markers) is some(index) {
      marker = syntax.markers[index]
      cut = match marker.padding {
        :before => cut_before(line, cell_start, at, index + 1)
        :after => cut_after(line, at + marker.text.size, index + 1)
      }

      at += marker.text.size
    } else {
      at += 1
    }

    if cut is some(found) {
      cuts.push(found)
      cell_start = found.end
      at = max(at, found.end)
    }
  }

  cuts
}

// Returns the index of the longest marker that starts at `at`, or of the first if some are equal.
fn find_marker(line: [u8], at: Size, markers: [Marker]) -> Size? {
  var longest: Size? = none, longest_size = 0
  for index, marker in markers {
    if marker.text[0] != line[at] or marker.text.size <= longest_size { continue }
    if line[at..].starts_with(marker.text) {
      longest = index
      longest_size = marker.text.size
    }
  }

  longest
}

// A marker with no text before it in its cell makes no cut, so a comment keeps its indentation.
fn cut_before(line: [u8], cell_start: Size, marker_start: Size, kind: Size) -> Cut? {
  var start = marker_start
  while start > cell_start and line[start - 1] == ' ' { start -= 1 }
  if start > cell_start { Cut { start, end: marker_start, kind } } else { none }
}

// A marker with no text after it in its cell makes no cut, so a line gains no trailing spaces.
fn cut_after(line: [u8], marker_end: Size, kind: Size) -> Cut? {
  end = line.skip(marker_end, " ")
  if end < line.size and line[end] != '\t' { Cut { start: marker_end, end, kind } } else { none }
}
