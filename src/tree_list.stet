// A list that's kept in a balanced tree, so that an edit anywhere in it shifts only a few items.

// An edit shifts up to this many items. Smaller leaves would make the way to each item longer.
const max_leaf_size = 256

pub type TreeList<T: Owned> { size: Size, height: Size, node: Node<T> }
  claim is_sound(@size, @height, @node)

type Node<T: Owned> = leaf(List<T>) | branch(Box<TreeList<T>>, Box<TreeList<T>>)

// No leaf is large, no half of a branch is empty, and the halves' heights differ by at most one.
spec fn is_sound<T: Owned>(size: Int, height: Int, node: Node<T>) -> Bool {
  match node {
    :leaf(items) => size == items.size and size <= max_leaf_size and height == 0
    :branch(left, right) => size == left.size + right.size
      and left.size > 0
      and right.size > 0
      and height == max(left.height, right.height) + 1
      and height < size
      and (left.height - right.height).abs() <= 1
  }
}

pub spec fn TreeList.items(self) -> [T] {
  claim result.size == @size

  match @node {
    :leaf(items) => items
    :branch(left, right) => left.items() + right.items()
  }
}

pub fn TreeList.new() -> TreeList<T> {
  claim result.items().size == 0

  leaf(List<T>())
}

pub fn TreeList.count(self) -> Int {
  claim result == @items().size

  @size
}

pub fn TreeList.at(self, index: Int) -> read T {
  require 0 <= index < @count()
  claim identical(result, @items()[index])

  var tree: read TreeList<T> = self, offset = index
  loop {
    invariant 0 <= offset < tree.size and identical(tree.items()[offset], @items()[index])

    match tree.node {
      :leaf(items) => return items[offset]
      :branch(left, right) => if offset < left.size {
        tree = left.value
      } else {
        offset -= left.size
        tree = right.value
      }
    }
  }
}

// Stores an item, and returns the one that was there.
//
// This and `replace_range` leave the recursion to helpers, so that a caller's claim about the
// indexes that it passes isn't also about those within each branch.
pub fn TreeList.exchange(edit self, index: Int, take item: T) -> T {
  require 0 <= index < @count()

  @exchange_within(index, item)
}

pub fn TreeList.replace_range(edit self, start: Int, end: Int, take more: List<T>) {
  require 0 <= start <= end <= @count() and @count() + more.size <= Size.largest()

  @replace_within(start, end, more)
}

fn TreeList.exchange_within(edit self, index: Int, take item: T) -> T {
  proved require 0 <= index < @size
  spec before = (old self).items()

  claim identical(result, before[index]) and @size == old @size and @height == old @height
  claim every i in 0..before.size {
    identical(@items()[i], if i == index { old item } else { before[i] })
  }

  match edit @node {
    :leaf(items) => replace(edit items[index], item)
    :branch(left, right) => if index < left.size {
      left.exchange_within(index, item)
    } else {
      right.exchange_within(index - left.size, item)
    }
  }
}

fn TreeList.replace_within(edit self, start: Int, end: Int, take more: List<T>) {
  proved require 0 <= start <= end <= @size and @size + more.size <= Size.largest()
  spec before = (old self).items()

  claim identical(@items(), before[..start] + old more + before[end..])

  @size += more.size - (end - start)
  match edit @node {
    :leaf(items) => {
      items.replace_range(start, end, more)
      if items.size > max_leaf_size { self = tree_of(replace(edit items, [])) }
    }
    :branch(left, right) => {
      middle = left.size
      if start >= middle {
        right.replace_within(start - middle, end - middle, more)
      } else {
        if end > middle { right.replace_within(0, end - middle, []) }
        left.replace_within(start, min(end, middle), more)
      }

      if can_be_halves(left, right) {
        @height = max(left.height, right.height) + 1
      } else {
        self = joined(replace(edit left.value, TreeList()), replace(edit right.value, TreeList()))
      }
    }
  }
}

fn can_be_halves<T: Owned>(left: TreeList<T>, right: TreeList<T>) -> Bool {
  left.size > 0 and right.size > 0 and (left.height - right.height).abs() <= 1
}

// A list that's too long for one leaf gets leaves that are half full, so that they can grow.
fn tree_of<T: Owned>(take items: List<T>) -> TreeList<T> {
  claim identical(result.items(), old items)

  var tree = TreeList<T>.new()
  while items.size > 0 {
    invariant identical(items + tree.items(), old items)

    tree = joined(leaf(items.split_off(max(items.size - max_leaf_size / 2, 0))), tree)
  }

  tree
}

// Joins two trees of any heights.
fn joined<T: Owned>(take left: TreeList<T>, take right: TreeList<T>) -> TreeList<T> {
  proved require left.size + right.size <= Size.largest()
  claim identical(result.items(), (old left).items() + (old right).items())
  claim 0 <= result.height - max((old left).height, (old right).height) <= 1

  if left.size == 0 { return right }
  if right.size == 0 { return left }
  if left.height > right.height + 1 {
    (outer, inner) = halves(left)
    balanced(outer, joined(inner, right))
  } else if right.height > left.height + 1 {
    (inner, outer) = halves(right)
    balanced(joined(left, inner), outer)
  } else {
    branch(left, right)
  }
}

// Joins two trees whose heights differ by at most two, by the rotations of an AVL tree.
fn balanced<T: Owned>(take left: TreeList<T>, take right: TreeList<T>) -> TreeList<T> {
  proved require left.size > 0 and right.size > 0 and (left.height - right.height).abs() <= 2

  if left.height > right.height + 1 {
    (outer, inner) = halves(left)
    if outer.height >= inner.height { return branch(outer, branch(inner, right)) }
    (first, second) = halves(inner)
    branch(branch(outer, first), branch(second, right))
  } else if right.height > left.height + 1 {
    (inner, outer) = halves(right)
    if outer.height >= inner.height { return branch(branch(left, inner), outer) }
    (first, second) = halves(inner)
    branch(branch(left, first), branch(second, outer))
  } else {
    branch(left, right)
  }
}

fn leaf<T: Owned>(take items: List<T>) -> TreeList<T> {
  proved require items.size <= max_leaf_size

  TreeList { size: items.size, height: 0, node: :leaf(items) }
}

fn branch<T: Owned>(take left: TreeList<T>, take right: TreeList<T>) -> TreeList<T> {
  proved require can_be_halves(left, right)

  TreeList {
    size: left.size + right.size,
    height: max(left.height, right.height) + 1,
    node: :branch(Box.of(left), Box.of(right)),
  }
}

fn halves<T: Owned>(take tree: TreeList<T>) -> (TreeList<T>, TreeList<T>) {
  proved require tree.height > 0

  :branch(left, right) = take tree.node else panic("only a branch has a height")
  (left.value, right.value)
}
