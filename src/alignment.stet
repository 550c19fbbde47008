// Says how the cells of each column are aligned.

// A column's edge is its start, plus its width, less the gap.
pub type Alignment =
  // Cells start where the column does.
  | left
  // Cells end at the edge.
  | right
  // Cells lie midway between the start and the edge. An odd unit goes on the right.
  | center

// Columns beyond the list are left.
pub fn alignment_of(alignments: [Alignment], column: Int) -> Alignment {
  alignments.get(column) else :left
}
