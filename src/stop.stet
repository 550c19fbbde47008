// Says what ends a cell. Splitting finds that out, and it decides which lines share a column.

pub type Stop =
  | tab
  // The marker at this index in the options. Two markers with the same text are different stops.
  | marker(Size)
  // The cell is the last of its line.
  | line_end

// Whether cells that end at these two stops can be in one column.
pub fn Stop.matches(self, other: Stop) -> Bool {
  self == other or self is :line_end or other is :line_end
}
