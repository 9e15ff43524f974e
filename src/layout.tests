import ./chain { Whole }
import ./model
import ./sketches { InputSketch, LayoutSketch, Spare }

test "a buffer that doesn't wrap only has to be aligned" {
  image = Image { width: 5, height: 2, pixel: 3, row: 16, align: 4, whole: each(Whole.all) }
  expect extra_bytes(image, :forward, region: 64, offset: 7) == 3
  expect extra_bytes(image, :backward, region: 64, offset: 7) == 1
  expect extra_bytes(image, each(Direction.all), region: 64, offset: each(0, 32)) == 0
}

test "the region's end may fall between aligned pixels, or in the slack" {
  image = Image { width: 5, height: 2, pixel: 3, row: 20, align: 2, whole: :pixel }
  wraps_at = List.filled_by(21, byte => byte).filter(byte => {
    extra_bytes(image, :forward, region: 100, offset: (100 - byte) % 100) == 0
  })

  expect wraps_at == [0, 6, 12, 16, 18, 20]
}

test "a single row that has to stay whole moves clear of the region's end" {
  image = Image { width: 8, height: 1, pixel: 1, row: 8, whole: :row }
  expect extra_bytes(image, :forward, region: 20, offset: 17) == 5
  expect extra_bytes(image, :backward, region: 20, offset: 17) == 3
}

test "at every offset, the extra bytes are the fewest that the model finds" (
  input: InputSketch,
  layout: LayoutSketch,
  direction: Direction,
  spare: Spare,
) {
  image = layout.applied_to(input.image())
  region = model.size_of(image) + spare * image.align
  for offset in 0..region {
    expect extra_bytes(image, direction, region, offset)
      == model.fewest_extra(image, direction, region, offset)
  }
}
