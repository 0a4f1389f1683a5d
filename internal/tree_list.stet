// A list that's kept as a weight-balanced tree, so that an item anywhere in it can be read,
// inserted or removed in logarithmic time. std's SortedMap won't do for the board, since a float
// isn't a key.

// The largest Size.
pub const max_size = 1 << 56

pub type TreeList<T: Copy + Owned> = empty | branch(Branch<T>)

pub type Branch<T: Copy + Owned> { size: Size, left: TreeList<T>, item: T, right: TreeList<T> }
  claim @size == @left.items().size + 1 + @right.items().size
  claim are_balanced(@left.items().size, @right.items().size)

// Whether neither side has more than three times the other's weight, which is its size plus one.
spec fn are_balanced(left_size: Int, right_size: Int) -> Bool {
  left_size + 1 <= 3 * (right_size + 1) and right_size + 1 <= 3 * (left_size + 1)
}

// Each recursion counts down the levels that it may still go, which shows that it fits the stack.
// `room_in(max_levels)` is more than any Size.
const max_levels = 135

type Levels = Int where 0 <= it <= max_levels

fn below(levels: Levels) -> Levels {
  proved require levels > 0

  levels - 1
}

// A tree of up to this many items has no more than this many levels, since each side of a branch
// has at most three quarters of its weight.
spec fn room_in(levels: Int) -> Int {
  if levels <= 0 { 0 } else { (4 * room_in(levels - 1) + 7) / 3 - 1 }
}

pub spec fn TreeList.items(self) -> [T] {
  :branch(branch) = self else return []
  branch.left.items() + [branch.item] + branch.right.items()
}

pub fn TreeList.size(self) -> Size {
  claim result == @items().size

  if self is :branch(branch) { branch.size } else { 0 }
}

pub fn TreeList.get(self, index: Int) -> read T? {
  claim identical(result, @items().get(index))

  var rest: read TreeList<T> = self, at = index
  while rest is :branch(branch) {
    invariant identical(@items().get(index), rest.items().get(at))

    here = branch.left.size()
    if at == here { return branch.item }
    if at < here {
      rest = branch.left
    } else {
      at -= here + 1
      rest = branch.right
    }
  }

  none
}

// How many items pass a test. Those that pass have to come before those that don't.
pub fn TreeList.partition_point(self, passes: fn(T) -> Bool) -> Int {
  claim 0 <= result <= @items().size
  claim result == 0 or passes(@items()[result - 1])
  claim result == @items().size or not passes(@items()[result])

  var rest: read TreeList<T> = self, passed = 0
  while rest is :branch(branch) {
    spec end = passed + rest.items().size

    invariant identical(rest.items(), @items()[passed..end])
    invariant end == @items().size or not passes(@items()[end])

    if passes(branch.item) {
      passed += branch.left.size() + 1
      rest = branch.right
    } else {
      rest = branch.left
    }
  }

  passed
}

// The last item that passes a test, and the first that doesn't. Those that pass have to come first.
//
// This counts nothing, so it has no guard, and a user can call the lookups under `must not panic`.
pub fn TreeList.either_side(self, passes: fn(T) -> Bool) -> (read T?, read T?) {
  claim any cut in 0..=@items().size {
    identical(result.0, @items().get(cut - 1))
      and identical(result.1, @items().get(cut))
      and (cut == 0 or passes(@items()[cut - 1]))
      and (cut == @items().size or not passes(@items()[cut]))
  }

  var rest: read TreeList<T> = self, before: read T? = none, after: read T? = none
  spec var start = 0
  while rest is :branch(branch) {
    spec end = start + rest.items().size

    invariant 0 <= start and end <= @items().size and identical(rest.items(), @items()[start..end])
    invariant identical(before, @items().get(start - 1)) and identical(after, @items().get(end))
    invariant start == 0 or passes(@items()[start - 1])
    invariant end == @items().size or not passes(@items()[end])

    if passes(branch.item) {
      spec start += branch.left.items().size + 1
      before = branch.item
      rest = branch.right
    } else {
      after = branch.item
      rest = branch.left
    }
  }

  (before, after)
}

pub fn TreeList.list(self) -> List<T> {
  claim identical(result, @items())

  var items = List<T>()
  @append_to(edit items, max_levels)
  items
}

// Puts one item in place of those from `start` up to but not including `end`, which may be none.
internal fn TreeList.replace_range(edit self, start: Int, end: Int, take item: T) {
  proved require 0 <= start <= end <= @size() < max_size
  claim identical(@items(), (old self).items()[..start] + [old item] + (old self).items()[end..])

  var tree = replace(edit self, :empty)
  for at in start..end {
    invariant identical(tree.items(), (old self).items()[..start] + (old self).items()[at..])

    tree = without(tree, start, max_levels)
  }

  self = with_item(tree, start, item, max_levels)
}

fn TreeList.append_to(self, edit items: List<T>, levels: Levels) {
  proved require @items().size <= room_in(levels)
  decreases levels
  claim identical(items, old items + @items())

  :branch(branch) = self else return
  branch.left.append_to(edit items, below(levels))
  items.push(branch.item)
  branch.right.append_to(edit items, below(levels))
}

fn with_item<T: Copy + Owned>(
  take tree: TreeList<T>,
  index: Int,
  take added: T,
  levels: Levels,
) -> TreeList<T> {
  spec before = (old tree).items()
  proved require 0 <= index <= before.size < max_size and before.size <= room_in(levels)
  decreases levels
  claim identical(result.items(), before[..index] + [old added] + before[index..])

  :branch(Branch { left, item, right, .. }) = take tree else return joined(:empty, added, :empty)
  here = left.size()
  if index <= here {
    balanced(with_item(left, index, added, below(levels)), item, right)
  } else {
    balanced(left, item, with_item(right, index - here - 1, added, below(levels)))
  }
}

fn without<T: Copy + Owned>(take tree: TreeList<T>, index: Int, levels: Levels) -> TreeList<T> {
  spec before = (old tree).items()
  proved require 0 <= index < before.size and before.size <= room_in(levels)
  decreases levels
  claim identical(result.items(), before[..index] + before[index + 1..])

  Branch { left, item, right, .. } = top_of(tree)
  here = left.size()
  if index < here {
    return balanced(without(left, index, below(levels)), item, right)
  }

  if index > here {
    return balanced(left, item, without(right, index - here - 1, below(levels)))
  }

  next = copy (right.get(0) else return left)
  balanced(left, next, without(right, 0, below(levels)))
}

// Joins two sides that were in balance before one of them gained or lost an item. The ratios 3 and
// 2 are the only whole numbers for which one single or double rotation always restores the balance.
fn balanced<T: Copy + Owned>(
  take left: TreeList<T>,
  take item: T,
  take right: TreeList<T>,
) -> TreeList<T> {
  spec left_size = (old left).items().size
  spec right_size = (old right).items().size
  proved require left_size + 1 <= 3 * (right_size + 2) and right_size + 1 <= 3 * (left_size + 2)
  proved require left_size + right_size < max_size
  claim identical(result.items(), (old left).items() + [old item] + (old right).items())

  if weight(right) > 3 * weight(left) {
    Branch { left: inner, item: pivot, right: outer, .. } = top_of(right)
    if weight(inner) < 2 * weight(outer) { return joined(joined(left, item, inner), pivot, outer) }

    Branch { left: before, item: middle, right: after, .. } = top_of(inner)
    joined(joined(left, item, before), middle, joined(after, pivot, outer))
  } else if weight(left) > 3 * weight(right) {
    Branch { left: outer, item: pivot, right: inner, .. } = top_of(left)
    if weight(inner) < 2 * weight(outer) { return joined(outer, pivot, joined(inner, item, right)) }

    Branch { left: before, item: middle, right: after, .. } = top_of(inner)
    joined(joined(outer, pivot, before), middle, joined(after, item, right))
  } else {
    joined(left, item, right)
  }
}

fn top_of<T: Copy + Owned>(take tree: TreeList<T>) -> Branch<T> {
  proved require not tree.items().is_empty()
  claim identical(old tree, :branch(result))

  :branch(branch) = take tree else never
  branch
}

fn joined<T: Copy + Owned>(
  take left: TreeList<T>,
  take item: T,
  take right: TreeList<T>,
) -> TreeList<T> {
  proved require are_balanced(left.items().size, right.items().size)
  proved require left.items().size + right.items().size < max_size
  claim identical(result.items(), (old left).items() + [old item] + (old right).items())

  :branch(Branch { size: left.size() + right.size() + 1, left, item, right })
}

fn weight<T: Copy + Owned>(tree: TreeList<T>) -> Int { tree.size() + 1 }
