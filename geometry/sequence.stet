// Lists that are cheap to copy, and to splice anywhere, however long they are.
//
// A sequence is a balanced tree with a few items in each leaf. A splice makes new nodes on the way
// to the change, and shares the rest with the original.

// A splice copies one leaf, and a lookup passes a node for each doubling beyond that.
const leaf_capacity = 16

pub type Sequence<T: Copy + Owned> { pub readonly size: Size, height: Size, root: Frozen<Node<T>> }
  claim is_sound(@root.value, @size, @height)

type Node<T: Copy + Owned> = leaf(List<T>) | branch(Sequence<T>, Sequence<T>)

// Whether a node has this size and height, and is balanced.
spec fn is_sound<T: Copy + Owned>(node: Node<T>, size: Int, height: Int) -> Bool {
  match node {
    :leaf(items) => size == items.size and height == 0
    :branch(left, right) => size == left.size + right.size
      and height == 1 + max(left.height, right.height)
      and height < size
      and left.size > 0
      and right.size > 0
      and are_level(left, right, 1)
  }
}

spec fn are_level<T: Copy + Owned>(left: Sequence<T>, right: Sequence<T>, within: Int) -> Bool {
  -within <= left.height - right.height <= within
}

pub spec fn Sequence.items(self) -> [T] {
  opaque

  claim result.size == @size

  match @root.value {
    :leaf(items) => items
    :branch(left, right) => left.items() + right.items()
  }
}

pub fn Sequence.of(items: [T]) -> Sequence<T> {
  decreases items.size
  claim identical(result.items(), items)

  if items.size <= leaf_capacity {
    return Sequence { size: items.size, height: 0, root: Frozen.of(:leaf(copy items)) }
  }

  middle = items.size / 2
  joined(Sequence.of(items[..middle]), Sequence.of(items[middle..]))
}

pub fn Sequence.at(self, index: Int) -> read T {
  require 0 <= index < @size
  claim identical(result, @items()[index])

  match @root.value {
    :leaf(items) => items[index]
    :branch(left, right) => if index < left.size {
      left.at(index)
    } else {
      right.at(index - left.size)
    }
  }
}

// Returns the sequence with a patch in place of its items from `start` up to `end`.
pub fn Sequence.spliced(self, start: Int, end: Int, patch: [T]) -> Sequence<T> {
  require 0 <= start <= end <= @size
  claim identical(result.items(), @items()[..start] + patch + @items()[end..])

  match @root.value {
    :leaf(items) => Sequence.of(items[..start] + patch + items[end..])
    :branch(left, right) => {
      middle = left.size
      if end <= middle { return joined(left.spliced(start, end, patch), right) }
      if middle <= start {
        return joined(left, right.spliced(start - middle, end - middle, patch))
      }

      joined(left.spliced(start, middle, patch), right.spliced(0, end - middle, []))
    }
  }
}

// Returns one sequence and then another, by going down the taller one to where they're level.
fn joined<T: Copy + Owned>(left: Sequence<T>, right: Sequence<T>) -> Sequence<T> {
  decreases left.height + right.height
  claim identical(result.items(), left.items() + right.items())
  claim 0 <= result.height - max(left.height, right.height) <= 1

  if left.size == 0 { return right }
  if right.size == 0 { return left }
  if left.height > right.height + 1 {
    (outer, inner) = left.halves()
    return balanced(outer, joined(inner, right))
  }

  if right.height > left.height + 1 {
    (inner, outer) = right.halves()
    return balanced(joined(left, inner), outer)
  }

  branch(left, right)
}

// The same for two that are at most one rotation, single or double, from being level.
fn balanced<T: Copy + Owned>(left: Sequence<T>, right: Sequence<T>) -> Sequence<T> {
  proved require left.size > 0, right.size > 0, are_level(left, right, 2)
  claim identical(result.items(), left.items() + right.items())

  if left.height > right.height + 1 {
    (outer, inner) = left.halves()
    if inner.height <= outer.height { return branch(outer, branch(inner, right)) }
    (first, second) = inner.halves()
    return branch(branch(outer, first), branch(second, right))
  }

  if right.height > left.height + 1 {
    (inner, outer) = right.halves()
    if inner.height <= outer.height { return branch(branch(left, inner), outer) }
    (first, second) = inner.halves()
    return branch(branch(left, first), branch(second, outer))
  }

  branch(left, right)
}

fn branch<T: Copy + Owned>(take left: Sequence<T>, take right: Sequence<T>) -> Sequence<T> {
  proved require left.size > 0, right.size > 0, are_level(left, right, 1)
  claim identical(result.items(), (old left).items() + (old right).items())

  Sequence {
    size: Size.of(left.size + right.size) else panic("a sequence's items fit in memory"),
    height: 1 + max(left.height, right.height),
    root: Frozen.of(:branch(left, right)),
  }
}

fn Sequence.halves(self) -> (Sequence<T>, Sequence<T>) {
  proved require @height > 0

  :branch(left, right) = @root.value else never
  (left, right)
}
