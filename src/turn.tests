import ./model
import ./parse
import ./plan { candidates, plan_candidate }
import ./sketches { ChainSketch, LaidOutSketch }

// Turns the first candidate, whether or not it's the one that would be printed.
fn turned_offsets(description: Str) -> List<Size> {
  chain = parse.read_chain(description)
  result_at_zero(chain, plan_candidate(chain, :stage_by_stage)).offsets
}

test "a turn that would misalign an earlier buffer is refused" {
  expect turned_offsets("input 8x4 align=8\nstage blur window=3 pad=1") == [16, 0]
  expect turned_offsets("input 8x4 align=8\nstage blur window=3 pad=1 align=1") fails Unsuited {
    buffer: 0,
    offset: 9,
  }
}

test "a turn is refused only if the region's end would cut what has to stay whole" {
  gray = "stage gray window=2 pad=1,1,0,0 pixel=1"

  // The input would wrap at byte 16, which is within a pixel.
  expect turned_offsets("input 4x2 pixel=3\n{gray}") == [8, 0]
  expect turned_offsets("input 4x2 pixel=3 whole={each("pixel", "row")}\n{gray}") fails Unsuited {
    buffer: 0,
    offset: 8,
  }

  // At byte 12, between two pixels of a row.
  expect turned_offsets("input 6x1 pixel=3 whole=pixel\n{gray}") == [6, 0]
  expect turned_offsets("input 6x1 pixel=3 whole=row\n{gray}") fails Unsuited {
    buffer: 0,
    offset: 6,
  }
}

test "alternating buffers are turned too" {
  expect turned_offsets("""
    input 8x1 whole=row
    stage smooth window=3x1 pad=1,0,1,0 direction=backward
    stage widen pixel=2
    stage narrow pixel=1
    """)
    == [8, 0, 8, 0]
}

test "a plan is turned as the model turns it, unless that doesn't suit a buffer" (
  sketch: LaidOutSketch,
) {
  chain = sketch.chain()
  plan = plan_candidate(chain, each(candidates))
  expected = model.turned(plan)
  unsuited = model.unsuited_buffers(chain, expected)
  turned = result_at_zero(chain, plan) catch refusal {
    expect refusal == unsuited.first()
    return
  }

  expect turned == expected and unsuited.is_empty()
}

test "without align and whole, every plan can be turned, and the model finds no clash" (
  sketch: ChainSketch,
) {
  chain = sketch.chain()
  unturned = plan_candidate(chain, each(candidates))
  plan = result_at_zero(chain, unturned)
  expect plan == model.turned(unturned)
  expect not model.plan_has_clash(chain, plan)
}

test "without whole, a plan can be turned if its result has the largest align" (
  sketch: LaidOutSketch,
) {
  last = sketch.chain().links.size
  var layouts = sketch.layouts
  for edit layout in layouts {
    layout.whole = :byte
    layout.doublings = min(layout.doublings, sketch.layouts[last].doublings)
  }

  chain = LaidOutSketch { ..sketch, layouts }.chain()
  expect result_at_zero(chain, plan_candidate(chain, each(candidates))).offsets.last() == 0
}

test "the largest region can be turned" {
  smooth = "\nstage s window=3x1 pad=1,0,1,0"
  expect turned_offsets("input 2x1 pixel=536870912 align=1073741824 whole=row{smooth.repeat(3)}")
    == [1 << 30, 0, 1 << 30, 0]
}
