import random

// Most edits are small, and the rest fill or empty several leaves at once.
fn random_length(edit rng: random.Rng) -> Int {
  rng.below(if rng.below(3) == 0 { 5 * max_leaf_size } else { 4 })
}

test "it matches a List" (seed: u32) {
  var rng = random.new(seed), list = TreeList<Int>.new(), model = List<Int>()
  for _ in 0..20 {
    start = rng.below(model.size + 1)
    end = min(start + random_length(edit rng), model.size)
    more = List.filled_by(random_length(edit rng), _ => rng.below(1_000_000))
    list.replace_range(start, end, more)
    model.replace_range(start, end, more)
    if start < model.size {
      expect list.exchange(start, -start) == replace(edit model[start], -start)
    }

    expect List.filled_by(list.count(), index => Int(list.at(index))) == model
  }
}
