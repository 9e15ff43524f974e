type Small = Int where 1 <= it <= 40

fn listed(sizes: Sizes) -> List<Int> {
  List.filled_by(sizes.count, i => sizes.first + i * sizes.step)
}

test "a set can be cut off at any limit" (first: Small, step: Small, count: Small, limit: u8) {
  sizes = Sizes { first, step, count }
  kept = sizes.below(Int(limit)).map(lower => listed(lower)) else []
  expect kept == listed(sizes).filter(size => size < limit)
}

test "a split shares out every size once, and the smallest comes last" (
  first: Small,
  step: Small,
  more: Small,
  n: Small,
) {
  sizes = Sizes { first, step, count: more + 1 }
  parts = sizes.split(each(Split.halves, :after(5 * n - 10), :every_nth(n + 1)))
  expect parts.flat_map(part => listed(part)).sorted() == listed(sizes)
  expect parts.size > 1 and parts.reversed().map(part => part.first).is_sorted()
}

test "a set can be split after any growth" {
  parts = Sizes { first: 10, step: 2, count: 4 }.split(:after(each(4, 5)))
  expect parts.map(part => listed(part)) == [[16], [10, 12, 14]]
}

test "every third size goes to the same part" {
  parts = Sizes { first: 10, step: 2, count: 7 }.split(:every_nth(3))
  expect parts.map(part => listed(part)) == [[14, 20], [12, 18], [10, 16, 22]]
}
