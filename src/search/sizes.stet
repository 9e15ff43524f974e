// Sets of sizes for the region, and bounds that hold in all the sizes of a set. With those, the
// planner rules out a whole set at a time.
import ../chain { max_region }

part proofs/sizes

pub type Amount = Int where 1 <= it <= max_region

// `count` sizes, which start at `first` and are `step` bytes apart.
pub data Sizes { first: Amount, step: Amount, count: Amount }
  where first + step * (count - 1) <= max_region

// Returns how much larger the last size is than the first.
pub fn Sizes.span(self) -> Size {
  claim result == last_of(self) - @first and @first + result <= max_region

  @step * (@count - 1)
}

pub spec fn last_of(sizes: Sizes) -> Int { sizes.first + sizes.step * (sizes.count - 1) }

pub spec fn is_among(sizes: Sizes, size: Int) -> Bool {
  sizes.first <= size <= last_of(sizes) and (size - sizes.first) % sizes.step == 0
}

// Returns those that are smaller than `limit`, if there are any.
pub fn Sizes.below(self, limit: Size) -> Sizes? {
  claim (result is none) == (limit <= @first)
  claim if result is some(kept) {
    kept.first == @first
      and kept.step == @step
      and kept.count <= @count
      and last_of(kept) <= last_of(self)
      and every size: Int {
        is_among(kept, size) == (is_among(self, size) and size < limit)
      }
  }

  if limit <= @first { return none }
  Sizes { ..self, count: min(@count, (limit - 1 - @first) / @step + 1) }
}

// With `after(bytes)`, one part has the sizes that are at most that much larger than the first.
// With `every_nth(3)`, one has the first size, the fourth, the seventh and so on.
pub type Split = halves | after(Int) | every_nth(Several)
pub type Several = Int where it >= 2

// Returns the parts with the largest first size first, so that a stack of them gives the smallest.
// A split that doesn't fall within the set gives halves instead.
pub fn Sizes.split(self, how: Split) -> List<Sizes> {
  proved require @count > 1

  // No size is lost, and none is added.
  claim is_shared_out(self, result)
  claim result.sum(part => work_left(part)) < work_left(self)

  match how {
    :every_nth(n) if n < @count => @interleaved(n)
    :after(bytes) if 0 <= bytes < @span() => @parted(bytes / @step + 1)
    else => @parted(@count / 2)
  }
}

fn Sizes.parted(self, lower: Size) -> List<Sizes> {
  proved require 0 < lower < @count
  claim is_shared_out(self, result)
  claim result.sum(part => work_left(part)) < work_left(self)

  upper = Sizes { ..self, first: @first + @step * lower, count: @count - lower }
  [upper, Sizes { ..self, count: lower }]
}

fn Sizes.interleaved(self, n: Several) -> List<Sizes> {
  proved require n < @count
  claim is_shared_out(self, result)
  claim result.sum(part => work_left(part)) < work_left(self)

  var parts = List<Sizes>()
  for i in reverse 0..n {
    invariant parts.sum(part => work_left(part))
      == (n - i) * (2 * (@count / n) - 1) + 2 * max(@count % n - i, 0)

    count = @count / n + if i < @count % n { 1 } else { 0 }
    parts.push(Sizes { first: @first + @step * i, step: @step * n, count })
  }

  proof nth_parts_share_out(self, n, parts)
  parts
}

pub spec fn is_shared_out(sizes: Sizes, parts: [Sizes]) -> Bool {
  every part in parts { is_part_of(part, sizes) } and every size: Int {
    if is_among(sizes, size) {
      any part in parts { is_among(part, size) }
    }
  }
}

pub spec fn is_part_of(part: Sizes, sizes: Sizes) -> Bool {
  sizes.first <= part.first
    and last_of(part) <= last_of(sizes)
    and (part.first - sizes.first) % sizes.step == 0
    and part.step % sizes.step == 0
}

// The most sets that splitting could ever make of this one, counting itself.
pub spec fn work_left(sizes: Sizes) -> Int { 2 * sizes.count - 1 }

// Limits on a figure that depends on the region's size. In the first size of a set, it's from `low`
// to `high`, and both change by `slope` for each byte that the region grows.
pub data Bounds { low: Int, high: Int, slope: Int }

pub spec fn is_in_bounds(bounds: Bounds, growth: Int, figure: Int) -> Bool {
  bounds.low + bounds.slope * growth <= figure <= bounds.high + bounds.slope * growth
}

// A figure that's within its bounds, in any of the sizes, is from `least` to `most`.
pub proof fn stays_in_range(bounds: Bounds, sizes: Sizes, size: Int, figure: Int) {
  spec moved = bounds.slope * (last_of(sizes) - sizes.first)

  require is_among(sizes, size), is_in_bounds(bounds, size - sizes.first, figure)

  claim bounds.low + min(moved, 0) <= figure <= bounds.high + max(moved, 0)
}

pub fn Bounds.plus(self, bytes: Int) -> Bounds {
  Bounds { ..self, low: @low + bytes, high: @high + bytes }
}

pub fn Bounds.minus(self, other: Bounds) -> Bounds {
  Bounds { low: @low - other.high, high: @high - other.low, slope: @slope - other.slope }
}

pub fn Bounds.width(self) -> Int { @high - @low }

// Returns how much the bounds change from the first size to the last.
pub fn Bounds.change(self, sizes: Sizes) -> Int {
  proved require @slope.abs() <= 2 * max_region, last_of(sizes) <= 2 * sizes.first
  claim result == @slope * (last_of(sizes) - sizes.first) and result.abs() <= 1 << 62

  @slope * sizes.span()
}

pub inline fn Bounds.least(self, sizes: Sizes) -> Int { @low + min(@change(sizes), 0) }

pub inline fn Bounds.most(self, sizes: Sizes) -> Int { @high + max(@change(sizes), 0) }
