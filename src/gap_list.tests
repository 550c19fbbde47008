test "it matches a List" (edits: List<(u8, u8, List<u8>)>) {
  var list = GapList<u8>.new(), model = List<u8>()
  for (first, length, more) in edits {
    start = Int(first) % (model.size + 1)
    end = start + Int(length) % (min(model.size - start, 3) + 1)
    list.replace_range(start, end, more)
    model.replace_range(start, end, more)
    if start < model.size {
      expect list.exchange(start, first) == replace(edit model[start], first)
    }

    expect List.filled_by(list.count(), index => u8(list.at(index))) == model
  }
}
