import ../layout { extra_bytes }
import ../model
import ../sketches { Few, InputSketch, LayoutSketch, Spare }

type Many = Int where 1 <= it <= 200
type Slope = Int where -3 <= it <= 3

test "in every size of a set, the extra bytes and the cut are within their bounds" (
  input: InputSketch,
  layout: LayoutSketch,
  direction: Direction,
  steps: Few,
  count: Many,
  low: u8,
  width: Spare,
  slope: Slope,
) {
  image = layout.applied_to(input.image())
  step = steps * image.align
  sizes = Sizes { first: model.size_of(image) + step * count, step, count }
  before = Bounds { low: Int(low) - 9, high: Int(low) - 9 + width, slope }
  move = bounded_move(image, direction, sizes, before)
  for growth in 0..=sizes.span() by step {
    region = sizes.first + growth
    for cut in before.low + slope * growth..=before.high + slope * growth {
      extra = extra_bytes(image, direction, region, offset: (-cut).floor_mod(region))
      expect move.extra.low <= extra - move.extra.slope * growth <= move.extra.high

      moved = if direction is :forward { cut + extra } else { cut - extra }
      expect (moved - move.cut.slope * growth - move.cut.low).floor_mod(region) <= move.cut.width()
    }
  }

  if count == 1 and width == 0 { expect move.extra.width() == 0 and move.cut.width() == 0 }
}
