// Why taking every nth size loses none.
part of sizes

spec fn is_nth_part(sizes: Sizes, n: Int, i: Int, part: Sizes) -> Bool {
  n > 0
    and part.first == sizes.first + sizes.step * i
    and part.step == sizes.step * n
    and i + n * (part.count - 1) < sizes.count <= i + n * part.count
}

proof fn nth_part_fits(sizes: Sizes, n: Int, i: Int, count: Int) {
  require 0 <= i < n < sizes.count,
    count == sizes.count / n + if i < sizes.count % n { 1 } else { 0 }
  claim 1 <= count <= sizes.count and i + n * (count - 1) < sizes.count <= i + n * count
  claim 0 <= sizes.step * i <= sizes.step * n <= sizes.step * (sizes.count - 1)
  claim sizes.step * i + sizes.step * n * (count - 1) <= sizes.step * (sizes.count - 1)

  prove i + n * (count - 1) < sizes.count

  mul_monotonic(i + n * (count - 1), sizes.count - 1, sizes.step)
}

proof fn nth_part_is_part(sizes: Sizes, n: Int, i: Int, part: Sizes) {
  require 0 <= i < n, is_nth_part(sizes, n, i, part)
  claim is_part_of(part, sizes)

  mul_monotonic(i + n * (part.count - 1), sizes.count - 1, sizes.step)
}

proof fn nth_part_has(sizes: Sizes, n: Int, part: Sizes, size: Int) {
  spec index = (size - sizes.first) / sizes.step

  require n > 0, is_among(sizes, size), is_nth_part(sizes, n, index % n, part)

  claim is_among(part, size)

  prove size == sizes.first + sizes.step * index
  prove 0 <= index < sizes.count
  prove 0 <= index / n < part.count
  prove size - part.first == index / n * part.step
  mul_monotonic(index / n, part.count - 1, part.step)
  remainder_is(size - part.first, part.step, index / n, 0)
}

proof fn nth_parts_share_out(sizes: Sizes, n: Int, parts: [Sizes]) {
  require parts.size == n, n > 0, every j, part in parts { is_nth_part(sizes, n, n - 1 - j, part) }
  claim is_shared_out(sizes, parts)

  prove every j, part in parts { is_part_of(part, sizes) } by {
    nth_part_is_part(sizes, n, n - 1 - j, part)
  }

  prove every size: Int {
    if is_among(sizes, size) {
      any part in parts { is_among(part, size) }
    }
  } by {
    nth_part_has(sizes, n, parts[n - 1 - (size - sizes.first) / sizes.step % n], size)
  }
}
