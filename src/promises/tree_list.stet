// What's promised of a TreeList, as the terms that its claims use. They say which items it holds,
// and that its tree is balanced.

part of tree_list

// No leaf is large, no half of a branch is empty, and the halves' heights differ by at most one.
spec fn is_sound<T: Owned>(size: Int, height: Int, node: Node<T>) -> Bool {
  match node {
    :leaf(items) => size == items.size and size <= max_leaf_size and height == 0
    :branch(left, right) => size == left.size + right.size
      and left.size > 0
      and right.size > 0
      and height == max(left.height, right.height) + 1
      and height < size
      and (left.height - right.height).abs() <= 1
  }
}

spec fn Tree.items(self) -> [T] {
  claim result.size == @size

  match @node {
    :leaf(items) => items
    :branch(left, right) => left.items() + right.items()
  }
}

// The height of the half that's still there.
spec fn Fork.height(self) -> Int { max(@left.height, @right.height) }

// Whether a tree of this height, at the end of the path, would make every branch on it balanced.
spec fn has_room_for<T: Owned>(path: [Fork<T>], height: Int) -> Bool {
  fork = path.last() else return true
  (fork.height() - height).abs() <= 1
    and has_room_for(path[..path.size - 1], max(fork.height(), height) + 1)
}

spec fn items_before<T: Owned>(path: [Fork<T>]) -> [T] {
  fork = path.last() else return []
  items_before(path[..path.size - 1]) + fork.left.items()
}

spec fn items_after<T: Owned>(path: [Fork<T>]) -> [T] {
  fork = path.last() else return []
  fork.right.items() + items_after(path[..path.size - 1])
}

pub spec fn TreeList.items(self) -> [T] {
  claim result.size == @size

  items_before(@path) + @leaf + items_after(@path)
}
