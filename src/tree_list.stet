// A list that's kept in a balanced tree, so that an edit anywhere in it shifts only a few items.
//
// Nothing here recurses, since callers are proved never to run out of stack. A loop can only edit a
// leaf by taking the tree apart on the way down, so the tree is left open at the leaf that was last
// edited. That way a pass over the items takes it apart once for each leaf, and not for each item.

part promises/tree_list, proofs/tree_list

// An edit shifts up to this many items. Smaller leaves would make the way to each item longer.
const max_leaf_size = 256

// `leaf` is the open leaf, and `path` has the branches from the root down to it.
pub type TreeList<T: Owned> { size: Size, leaf: List<T>, leaf_start: Size, path: List<Fork<T>> }
  claim @leaf.size <= max_leaf_size and (@leaf.size > 0 or @path.is_empty())
  claim has_room_for(@path, 0)
  claim @leaf_start == items_before(@path).size
  claim @size == @leaf_start + @leaf.size + items_after(@path).size

// A branch with one half taken out, and an empty tree in its place. Keeping both boxes saves
// allocating them again.
type Fork<T: Owned> { left: Box<Tree<T>>, right: Box<Tree<T>> }
  claim (@left.size == 0) != (@right.size == 0)

type Tree<T: Owned> { size: Size, height: Size, node: Node<T> }
  claim is_sound(@size, @height, @node)

type Node<T: Owned> = leaf(List<T>) | branch(Box<Tree<T>>, Box<Tree<T>>)

pub fn TreeList.new() -> TreeList<T> {
  claim result.items().size == 0

  TreeList { size: 0, leaf: [], leaf_start: 0, path: [] }
}

pub fn TreeList.count(self) -> Int {
  claim result == @items().size

  @size
}

pub fn TreeList.at(self, index: Int) -> read T {
  require 0 <= index < @count()
  claim never panics
  claim identical(result, @items()[index])

  if @leaf_start <= index < @leaf_end() { return @leaf[index - @leaf_start] }

  // Follow the path down until the item is in the half that it leaves behind.
  var start = 0, end = @size
  for depth, fork in @path {
    invariant start == items_before(@path[..depth]).size
    invariant end == @size - items_after(@path[..depth]).size
    invariant start <= index < end

    proof outer_items_stay(@path, depth + 1)
    if index < start + fork.left.size { return fork.left.at(index - start) }
    start += fork.left.size
    end -= fork.right.size
    if index >= end { return fork.right.at(index - end) }
  }

  panic("only the open leaf is in no fork")
}

// Stores an item, and returns the one that was there.
pub fn TreeList.exchange(edit self, index: Int, take item: T) -> T {
  require 0 <= index < @count()
  spec before = (old self).items()

  claim never panics
  claim identical(result, before[index]) and @size == old @size
  claim every i in 0..before.size {
    identical(@items()[i], if i == index { old item } else { before[i] })
  }

  @open(index)
  replace(edit @leaf[index - @leaf_start], item)
}

pub fn TreeList.replace_range(edit self, start: Int, end: Int, take more: List<T>) {
  require 0 <= start <= end <= @count() and @count() + more.size <= Size.largest()
  spec before = (old self).items()

  claim never panics
  claim identical(@items(), before[..start] + old more + before[end..])

  // The old items go a leaf at a time. With the last of them, the new ones start to come in, last
  // first and half a leaf at a time.
  var old_end = end
  while start < old_end or more.size > 0 {
    decreases old_end + more.size
    invariant start <= old_end <= @size and @size + more.size <= Size.largest()
    invariant identical(
      @items()[..start] + more + @items()[old_end..],
      before[..start] + old more + before[end..],
    )

    @open(start)
    piece_end = min(old_end, @leaf_end())
    piece_size = if piece_end < old_end { 0 } else { min(more.size, max_leaf_size / 2) }
    @replace_in_leaf(start, piece_end, more.split_off(more.size - piece_size))
    old_end -= piece_end - start
  }
}

fn TreeList.leaf_end(self) -> Int { @leaf_start + @leaf.size }

// Whether the open leaf has the item at `index`, or is the last leaf if that's the end of the list.
fn TreeList.is_open_at(self, index: Int) -> Bool {
  @leaf_start <= index < @leaf_end() or index == @leaf_end() == @size
}

fn TreeList.open(edit self, index: Int) {
  proved require 0 <= index <= @size
  claim identical(@items(), (old self).items()) and @is_open_at(index)

  if not @is_open_at(index) {
    self = reopened(replace(edit @path, []), replace(edit @leaf, []), index)
  }
}

fn TreeList.replace_in_leaf(edit self, start: Int, end: Int, take more: List<T>) {
  proved require @leaf_start <= start <= end <= @leaf_end()
  proved require more.size <= max_leaf_size and @size + more.size <= Size.largest()
  spec before = (old self).items()

  claim never panics
  claim identical(@items(), before[..start] + old more + before[end..])

  @size += more.size - (end - start)
  @leaf.replace_range(start - @leaf_start, end - @leaf_start, more)
  if @leaf.is_empty() or @leaf.size > max_leaf_size {
    self = reopened(replace(edit @path, []), replace(edit @leaf, []), start)
  }
}

// Puts the tree together, with `items` in place of its open leaf, and opens it at `index`.
fn reopened<T: Owned>(take path: List<Fork<T>>, take items: List<T>, index: Int) -> TreeList<T> {
  spec all = items_before(old path) + old items + items_after(old path)

  proved require has_room_for(path, 0) and items.size <= 2 * max_leaf_size
  proved require 0 <= index <= all.size <= Size.largest()
  claim never panics
  claim identical(result.items(), all) and result.is_open_at(index)

  root = climb(edit path, tree_of(items))
  descend(path, root, index)
}

// Makes a leaf, or two if there are too many items for one.
fn tree_of<T: Owned>(take items: List<T>) -> Tree<T> {
  proved require items.size <= 2 * max_leaf_size
  claim identical(result.items(), old items) and result.height <= 1

  if items.size <= max_leaf_size { return leaf(items) }
  second = items.split_off(items.size / 2)
  items.shrink_to_fit()
  branch(leaf(items), leaf(second))
}

// Puts a tree where the path's leaf was, and returns the root.
fn climb<T: Owned>(edit path: List<Fork<T>>, take tree: Tree<T>) -> Tree<T> {
  spec all = items_before(old path) + (old tree).items() + items_after(old path)

  proved require has_room_for(path, 0) and tree.height <= 1 and all.size <= Size.largest()
  claim path.is_empty() and identical(result.items(), all)

  spec var old_height = 0
  while path.pop() is some(fork) {
    invariant identical(items_before(path) + tree.items() + items_after(path), all)

    // A tree's height changes by at most one, so one rotation at each branch is enough.
    invariant has_room_for(path, old_height) and (tree.height - old_height).abs() <= 1
    invariant tree.size > 0 or old_height == 0

    spec old_height = max(fork.height(), old_height) + 1
    tree = joined(fork, tree)
  }

  tree
}

// Opens a whole tree at `index`. The path is only passed for its memory.
fn descend<T: Owned>(take path: List<Fork<T>>, take tree: Tree<T>, index: Int) -> TreeList<T> {
  proved require path.is_empty() and 0 <= index <= tree.size
  claim identical(result.items(), (old tree).items()) and result.is_open_at(index)

  size = tree.size
  var start: Size = 0
  loop {
    decreases tree.height
    invariant identical(items_before(path) + tree.items() + items_after(path), (old tree).items())
    invariant has_room_for(path, tree.height) and (tree.size > 0 or path.is_empty())

    // `start` is the index of the first item of what's left, which has the one that's sought.
    invariant start == items_before(path).size
    invariant start <= index < start + tree.size or index == start + tree.size == size

    match take tree.node {
      :leaf(items) => return TreeList { size, leaf: items, leaf_start: start, path }
      :branch(left, right) => {
        var fork = Fork { left, right }
        if index < start + fork.left.size {
          tree = replace(edit fork.left.value, leaf([]))
        } else {
          start += fork.left.size
          tree = replace(edit fork.right.value, leaf([]))
        }

        path.push(fork)
      }
    }
  }
}

fn Tree.at(self, index: Int) -> read T {
  proved require 0 <= index < @size
  claim identical(result, @items()[index])

  var tree: read Tree<T> = self, offset = index
  loop {
    invariant 0 <= offset < tree.size and identical(tree.items()[offset], @items()[index])

    match tree.node {
      :leaf(items) => return items[offset]
      :branch(left, right) => if offset < left.size {
        tree = left.value
      } else {
        offset -= left.size
        tree = right.value
      }
    }
  }
}

fn can_be_halves<T: Owned>(left: Tree<T>, right: Tree<T>) -> Bool {
  left.size > 0 and right.size > 0 and (left.height - right.height).abs() <= 1
}

// Puts a tree in a fork's empty half.
fn joined<T: Owned>(take fork: Fork<T>, take tree: Tree<T>) -> Tree<T> {
  spec taller = max((old fork).height(), (old tree).height)

  proved require (fork.height() - tree.height).abs() <= 2
  proved require fork.left.size + tree.size + fork.right.size <= Size.largest()
  claim never panics
  claim identical(
    result.items(),
    (old fork).left.items() + (old tree).items() + (old fork).right.items(),
  )
  claim taller <= result.height <= taller + 1
  claim if (old tree).size == 0 { result.height == taller }
  claim if (old tree).size > 0 and ((old fork).height() - (old tree).height).abs() <= 1 {
    result.height == taller + 1
  }

  var left = take fork.left, right = take fork.right
  if left.size == 0 { left.value = tree } else { right.value = tree }
  if can_be_halves(left, right) { return branch_of_boxes(left, right) }
  if left.size == 0 { return right.value }
  if right.size == 0 { return left.value }
  balanced(left.value, right.value)
}

// Joins two trees whose heights differ by at most two, by the rotations of an AVL tree.
fn balanced<T: Owned>(take left: Tree<T>, take right: Tree<T>) -> Tree<T> {
  proved require left.size > 0 and right.size > 0 and (left.height - right.height).abs() <= 2

  if left.height > right.height + 1 {
    (outer, inner) = halves(left)
    if outer.height >= inner.height { return branch(outer, branch(inner, right)) }
    (first, second) = halves(inner)
    branch(branch(outer, first), branch(second, right))
  } else if right.height > left.height + 1 {
    (inner, outer) = halves(right)
    if outer.height >= inner.height { return branch(branch(left, inner), outer) }
    (first, second) = halves(inner)
    branch(branch(left, first), branch(second, outer))
  } else {
    branch(left, right)
  }
}

fn leaf<T: Owned>(take items: List<T>) -> Tree<T> {
  proved require items.size <= max_leaf_size

  Tree { size: items.size, height: 0, node: :leaf(items) }
}

fn branch<T: Owned>(take left: Tree<T>, take right: Tree<T>) -> Tree<T> {
  proved require can_be_halves(left, right)

  branch_of_boxes(Box.of(left), Box.of(right))
}

fn branch_of_boxes<T: Owned>(take left: Box<Tree<T>>, take right: Box<Tree<T>>) -> Tree<T> {
  proved require can_be_halves(left, right)

  Tree {
    size: left.size + right.size,
    height: max(left.height, right.height) + 1,
    node: :branch(left, right),
  }
}

fn halves<T: Owned>(take tree: Tree<T>) -> (Tree<T>, Tree<T>) {
  proved require tree.height > 0

  :branch(left, right) = take tree.node else panic("only a branch has a height")
  (left.value, right.value)
}
