// What's promised of a Stop, which is one theorem.

part of stop

// No two stops are confused. The rules for splitting rely on this, since they name stops with the
// same functions as the code.
pub proof fn stops_are_distinct(index: Size) {
  claim Stop.marker(index).marker_index() == index
  claim Stop.tab().marker_index() is none and Stop.line_end().marker_index() is none
  claim Stop.tab() != Stop.line_end()
}
