// Sets of sizes for the region, which the planner rules out a whole set at a time.
import ./chain { max_bytes }

// No region is larger than two buffers.
pub const max_region = 2 * max_bytes

pub type Amount = Int where 1 <= it <= max_region

// `count` sizes, which start at `first` and are `step` bytes apart.
pub data Sizes { first: Amount, step: Amount, count: Amount }
  where first + step * (count - 1) <= max_region

// Returns how much larger the last size is than the first.
pub fn Sizes.span(self) -> Size { @step * (@count - 1) }

pub spec fn is_among(sizes: Sizes, size: Int) -> Bool {
  sizes.first <= size <= sizes.first + sizes.step * (sizes.count - 1)
    and (size - sizes.first) % sizes.step == 0
}

// Returns those that are smaller than `limit`, if there are any.
pub fn Sizes.below(self, limit: Size) -> Sizes? {
  claim (result is none) == (limit <= @first)
  claim if result is some(kept) {
    kept.first == @first and kept.step == @step and kept.count <= @count and every size: Int {
      is_among(kept, size) == (is_among(self, size) and size < limit)
    }
  }

  if limit <= @first { return none }
  Sizes { ..self, count: min(@count, (limit - 1 - @first) / @step + 1) }
}

// With `after(bytes)`, one part has the sizes that are at most that much larger than the first.
// With `every_nth(3)`, one has the first size, the fourth, the seventh and so on.
pub type Split = halves | after(Int) | every_nth(Several)
pub type Several = Int where it >= 2

// Returns the parts with the largest first size first, so that a stack of them gives the smallest.
// A split that's too coarse for the set gives halves instead.
pub fn Sizes.split(self, how: Split) -> List<Sizes> {
  proved require @count > 1

  // No size is lost, and none is added.
  claim every size: Int {
    is_among(self, size) == any part in result { is_among(part, size) }
  }

  claim result.sum(part => work_left(part)) < work_left(self)

  match how {
    :every_nth(n) if n < @count => @interleaved(n)
    :after(bytes) if 0 <= bytes < @span() => @parted(bytes / @step + 1)
    else => @parted(@count / 2)
  }
}

fn Sizes.parted(self, lower: Size) -> List<Sizes> {
  proved require 0 < lower < @count

  [
    Sizes { ..self, first: @first + @step * lower, count: @count - lower },
    Sizes { ..self, count: lower },
  ]
}

fn Sizes.interleaved(self, n: Several) -> List<Sizes> {
  proved require n < @count

  var parts = List<Sizes>()
  for i in reverse 0..n {
    count = @count / n + if i < @count % n { 1 } else { 0 }
    parts.push(Sizes { first: @first + @step * i, step: @step * n, count })
  }

  parts
}

// The most sets that splitting could ever make of this one, counting itself.
pub spec fn work_left(sizes: Sizes) -> Int { 2 * sizes.count - 1 }

// Limits on a figure that depends on the region's size. In the first size of a set, it's from `low`
// to `high`, and both change by `slope` for each byte that the region grows.
pub data Bounds { low: Int, high: Int, slope: Int }

pub spec fn is_within(bounds: Bounds, growth: Int, figure: Int) -> Bool {
  bounds.low + bounds.slope * growth <= figure <= bounds.high + bounds.slope * growth
}

pub fn Bounds.plus(self, bytes: Int) -> Bounds {
  Bounds { ..self, low: @low + bytes, high: @high + bytes }
}

pub fn Bounds.minus(self, other: Bounds) -> Bounds {
  Bounds { low: @low - other.high, high: @high - other.low, slope: @slope - other.slope }
}

pub fn Bounds.width(self) -> Int { @high - @low }

// Returns how far the bounds move from the first size to the last.
pub fn Bounds.drift(self, sizes: Sizes) -> Int { (@slope * sizes.span()).abs() }

pub fn Bounds.least(self, sizes: Sizes) -> Int { @low + min(@slope * sizes.span(), 0) }

pub fn Bounds.most(self, sizes: Sizes) -> Int { @high + max(@slope * sizes.span(), 0) }
