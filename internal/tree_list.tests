import random

fn is_balanced(tree: TreeList<Int>) -> Bool {
  :branch(Branch { left, right, .. }) = tree else return true
  sizes = [left.list().size + 1, right.list().size + 1]
  sizes[0] <= 3 * sizes[1] and sizes[1] <= 3 * sizes[0] and is_balanced(left) and is_balanced(right)
}

fn replace_in_both(
  edit tree: TreeList<Int>,
  edit plain: List<Int>,
  start: Int,
  end: Int,
  item: Int,
) {
  tree.replace_range(start, end, item)
  plain.replace_range(start, end, [item])
  expect tree.list() == plain and tree.size() == plain.size and is_balanced(tree)
}

test "it acts as a List does, and stays balanced, wherever it's edited" {
  var tree = TreeList<Int>.empty, plain = List<Int>(), rng = random.new(each(1, 2, 3))
  for item in 0..600 {
    start = rng.below(plain.size + 1)
    removed = if rng.below(10) == 0 { rng.below(min(12, plain.size - start) + 1) } else { 0 }
    replace_in_both(edit tree, edit plain, start, start + removed, item)
  }

  for index in -1..=plain.size { expect tree.get(index) == plain.get(index) }
  replace_in_both(edit tree, edit plain, 0, plain.size, 0)
}

test "it stays balanced as it grows at either end, and finds where a sorted list divides" {
  var tree = TreeList<Int>.empty, plain = List<Int>()
  is_at_front = each(true, false)
  for step in 0..300 {
    at = if is_at_front { 0 } else { step }
    replace_in_both(edit tree, edit plain, at, at, if is_at_front { 299 - step } else { step })
  }

  for limit in 0..=300 {
    expect tree.partition_point(item => item < limit) == limit
    expect tree.either_side(item => item < limit) == (plain.get(limit - 1), plain.get(limit))
  }
}
