// The claim only covers calls that succeed, so this shows that there are some.
test "the proved run of edits gets as far as its comparison" {
  widths = Map<Text, Int>.of_pairs([("a", 3), ("b", 8)])
  edits: List<Edit> = [
    :insert(1, ["b\t2", "a\t3"]),
    :replace(0, 1, ["unknown\t"]),
    :replace(2, 3, ["a\tb\t"]),
    :remove(0, 9),
    :remove(0, 1),
  ]

  expect edited_equals_fresh(["a\t1"], Options {}, widths, edits)
}
