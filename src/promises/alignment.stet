// What's promised of a decimal cell's anchor, as the terms that the claims use.

part of alignment

// A decimal cell's anchor is just before its last point that's directly followed by a digit, or
// else just after its last digit.
pub spec fn anchor_of(text: [u8], point: u8) -> Int? {
  if last_point(text, point, text.size - 1) is some(at) { return at }
  last_digit = try text.find_last_where(byte => '0' <= byte <= '9')
  last_digit + 1
}

// The last point before `end` that's directly followed by a digit.
spec fn last_point(text: [u8], point: u8, end: Int) -> Int? {
  require end < text.size
  decreases end
  claim if result is some(at) { 0 <= at < end and is_point(text, point, at) }
  claim every later in (result else -1) + 1..end { not is_point(text, point, later) }

  if end <= 0 { return none }
  if is_point(text, point, end - 1) { end - 1 } else { last_point(text, point, end - 1) }
}

spec fn is_point(text: [u8], point: u8, at: Int) -> Bool {
  0 <= at < text.size - 1 and text[at] == point and '0' <= text[at + 1] <= '9'
}
