// A list with a gap where its size last changed, so that inserting or removing items near there
// doesn't shift all those that follow.

// `back` holds the items after the gap, last first, so both halves grow and shrink at the gap.
pub type GapList<T: Owned> { front: List<T>, back: List<T> }

pub spec fn GapList.items(self) -> [T] { @front + @back.reversed() }

pub fn GapList.new() -> GapList<T> {
  claim result.items().size == 0

  GapList { front: [], back: [] }
}

pub fn GapList.count(self) -> Int {
  claim result == @items().size

  @front.size + @back.size
}

pub fn GapList.at(self, index: Int) -> read T {
  require 0 <= index < @count()
  claim identical(result, @items()[index])

  if index < @front.size { @front[index] } else { @back[@count() - 1 - index] }
}

// Stores an item, and returns the one that was there.
pub fn GapList.exchange(edit self, index: Int, take item: T) -> T {
  require 0 <= index < @count()
  spec before = (old self).items()

  claim identical(result, before[index]) and @items().size == before.size
  claim every i in 0..before.size {
    identical(@items()[i], if i == index { old item } else { before[i] })
  }

  if index < @front.size { return replace(edit @front[index], item) }
  from_end = @count() - 1 - index
  replace(edit @back[from_end], item)
}

pub fn GapList.replace_range(edit self, start: Int, end: Int, take more: List<T>) {
  require 0 <= start <= end <= @count()
  spec before = (old self).items()

  claim identical(@items(), before[..start] + old more + before[end..])

  // The gap only moves if the size changes, and then goes straight to the edit and stays there.
  claim @front.size == if more.size == end - start { (old @front).size } else { start + more.size }
  claim before GapList.move_gap(_, to) { more.size != end - start and to == end }
  claim before GapList.exchange(_, index, _) { start <= index < end }

  if more.size == end - start {
    for offset, item in take more {
      invariant every i in 0..before.size {
        identical(
          @items()[i],
          if start <= i < start + offset { (old more)[i - start] } else { before[i] },
        )
      }

      _ = @exchange(start + offset, item)
    }

    return
  }

  @move_gap(end)
  @front.truncate(start)
  if @front.is_empty() { @front = more } else { @front.append(more) }
}

fn GapList.move_gap(edit self, to: Int) {
  require 0 <= to <= @count()
  claim @front.size == to and identical(@items(), (old self).items())

  if to < @front.size {
    move_tail(edit @front, to, edit @back)
  } else {
    kept = @count() - to
    move_tail(edit @back, kept, edit @front)
  }
}

// Moves all but the first `kept` items to the end of `target`, last first.
fn move_tail<T: Owned>(edit source: List<T>, kept: Int, edit target: List<T>) {
  require 0 <= kept <= source.size
  claim identical(source, (old source)[..kept])
  claim identical(target, old target + (old source)[kept..].reversed())

  target.reserve(source.size - kept)
  while source.size > kept { target.push(source.remove(source.size - 1)) }
}
