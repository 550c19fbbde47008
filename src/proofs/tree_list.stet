// What only helps to prove the promises about a TreeList, which is one lemma.

part of tree_list

// Going further down a path only adds to the items on each side of it.
proof fn outer_items_stay<T: Owned>(path: [Fork<T>], depth: Int) {
  spec before = items_before(path[..depth])
  spec after = items_after(path[..depth])

  require 0 <= depth <= path.size
  decreases path.size

  claim before.size <= items_before(path).size and after.size <= items_after(path).size
  claim identical(before, items_before(path)[..before.size])
  claim identical(after, items_after(path)[items_after(path).size - after.size..])

  if depth < path.size { outer_items_stay(path[..path.size - 1], depth) }
}
