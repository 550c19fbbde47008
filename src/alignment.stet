// Says how the cells of each column are aligned, and finds a decimal cell's anchor.

part promises/alignment

// The character that comes before a number's fraction.
pub type DecimalPoint = u8 where it == '.' or it == ','

// A column's edge is its start, plus its width, less the gap.
pub type Alignment =
  // Cells start where the column does.
  | left
  // Cells end at the edge.
  | right
  // Cells lie midway between the start and the edge. An odd unit goes on the right.
  | center
  // Cells have their anchors at one x. A cell with no digit has no anchor, and ends at the edge.
  | decimal(DecimalPoint)

// Columns beyond the list are left.
pub fn alignment_of(alignments: [Alignment], column: Int) -> Alignment {
  alignments.get(column) else :left
}

// Returns the offset at which a decimal cell lines up, or none if it has no digit.
pub fn find_anchor(text: Str, point: DecimalPoint) -> Size? {
  claim result == anchor_of(text.bytes, point)
  claim if result is some(anchor) { text.bytes.is_boundary(anchor) }

  last_digit = try text.bytes.find_last_where(byte => byte.is_digit())
  for at in reverse 0..last_digit {
    if text[at] == point and text[at + 1].is_digit() { return at }
  }

  last_digit + 1
}
