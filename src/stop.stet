// Says what ends a cell. Splitting finds that out, and it decides which lines share a column.

part promises/stop

// A tab, one of the markers, or the end of the line. Every cut holds one, so it's kept to a word.
// A variant takes a byte more, which makes a large layout about 5% slower.
pub type Stop { code: Int }

pub fn Stop.tab() -> Stop { Stop { code: -1 } }

// The stop of a line's last cell.
pub fn Stop.line_end() -> Stop { Stop { code: -2 } }

// The marker at this index in the options. Two markers with the same text are different stops.
pub fn Stop.marker(index: Size) -> Stop { Stop { code: index } }

pub fn Stop.marker_index(self) -> Size? {
  if @code >= 0 { @code } else { none }
}

// Whether cells that end at these two stops can be in one column.
pub fn Stop.matches(self, other: Stop) -> Bool {
  self == other or self == Stop.line_end() or other == Stop.line_end()
}
