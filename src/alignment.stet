// Says how the cells of each column are aligned.

// The character that comes before a number's fraction.
pub type DecimalPoint = u8 where it == '.' or it == ','

// A column's edge is its start, plus its width, less the gap.
pub type Alignment =
  // Cells start where the column does.
  | left
  // Cells end at the edge.
  | right
  // Cells lie midway between the start and the edge. An odd unit goes on the right.
  | center
  // Cells have their anchors at one x. A cell with no digit has no anchor, and ends at the edge.
  | decimal(DecimalPoint)

// Columns beyond the list are left.
pub fn alignment_of(alignments: [Alignment], column: Int) -> Alignment {
  alignments.get(column) else :left
}

// A decimal cell's anchor is just before its last point that's directly followed by a digit, or
// else just after its last digit.
pub spec fn anchor_of(text: [u8], point: u8) -> Int? {
  if last_point(text, point, text.size - 1) is some(at) { return at }
  last_digit = try text.find_last_where(byte => '0' <= byte <= '9')
  last_digit + 1
}

// The last point before `end` that's directly followed by a digit.
spec fn last_point(text: [u8], point: u8, end: Int) -> Int? {
  require end < text.size
  decreases end
  claim if result is some(at) { 0 <= at < end and is_point(text, point, at) }
  claim every later in (result else -1) + 1..end { not is_point(text, point, later) }

  if end <= 0 { return none }
  if is_point(text, point, end - 1) { end - 1 } else { last_point(text, point, end - 1) }
}

spec fn is_point(text: [u8], point: u8, at: Int) -> Bool {
  0 <= at < text.size - 1 and text[at] == point and '0' <= text[at + 1] <= '9'
}

pub fn find_anchor(text: Str, point: DecimalPoint) -> Size? {
  claim result == anchor_of(text.bytes, point)
  claim if result is some(anchor) { text.bytes.is_boundary(anchor) }

  last_digit = try text.bytes.find_last_where(byte => byte.is_digit())
  for at in reverse 0..last_digit {
    if text[at] == point and text[at + 1].is_digit() { return at }
  }

  last_digit + 1
}
