// Why taking every nth size loses none.
part of sizes

spec fn is_nth_part(sizes: Sizes, n: Int, i: Int, part: Sizes) -> Bool {
  n > 0
    and part.first == sizes.first + sizes.step * i
    and part.step == sizes.step * n
    and i + n * (part.count - 1) < sizes.count <= i + n * part.count
}

proof fn nth_part_has(sizes: Sizes, n: Int, part: Sizes, size: Int) {
  spec index = (size - sizes.first) / sizes.step

  require n > 0, is_among(sizes, size), is_nth_part(sizes, n, index % n, part)

  claim is_among(part, size)
}

proof fn nth_parts_share_out(sizes: Sizes, n: Int, parts: [Sizes]) {
  require parts.size == n, n > 0, every j, part in parts { is_nth_part(sizes, n, n - 1 - j, part) }
  claim is_shared_out(sizes, parts)

  prove every size: Int {
    if is_among(sizes, size) {
      any part in parts { is_among(part, size) }
    }
  } by {
    nth_part_has(sizes, n, parts[n - 1 - (size - sizes.first) / sizes.step % n], size)
  }
}
