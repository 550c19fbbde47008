// Finds where a line splits into cells.

// The bytes between two cells, which are the padding that the line came with.
pub data Cut { start: Size, end: Size, kind: Size }

const tab_kind = 0

pub fn find_cuts(line: Str) -> List<Cut> {
  var cuts = List<Cut>()
  for at, byte in line.bytes {
    if byte == '\t' { cuts.push(Cut { start: at, end: at + 1, kind: tab_kind }) }
  }

  cuts
}
