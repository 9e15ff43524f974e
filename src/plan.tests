import ./chain { Direction }
import ./model
import ./parse
import ./sketches { ChainSketch, LaidOutSketch }

pub const candidates: [Candidate; 3] = [:stage_by_stage, :one_way(:forward), :one_way(:backward)]

pub fn first_candidate(description: Str) -> Plan {
  plan_candidate(parse.read_chain(description), :stage_by_stage)
}

test "forward stages walk down the circle, and backward ones walk up it" {
  plan = first_candidate("""
    input 10x10
    stage a window=3 pad=1 direction=forward
    stage b window=3 pad=1 direction=forward
    stage c window=3 pad=1 direction=backward
    """)
  expect plan.region == 111 and plan.offsets == [0, 100, 89, 100]
}

test "the model finds no clash at the plan's offsets" (sketch: ChainSketch) {
  chain = sketch.chain()
  plan = plan_candidate(chain, each(candidates))
  expect plan.offsets.size == chain.links.size + 1 and plan.offsets.all(at => at < plan.region)
  expect not model.plan_has_clash(chain, plan)
  expect model.images(chain).all(image => model.size_of(image) <= plan.region)
}

test "a stage needs all that it's said to, and the region is the most of those" (
  sketch: ChainSketch,
) {
  chain = sketch.chain()
  plan = plan_candidate(chain, each(candidates))
  expect plan.region == plan.passes.map(pass => pass.needs).max()
  for i, pass in plan.passes {
    expect model.runs_in(pass.needs, chain.links[i].stage, pass)
    expect not model.runs_in(pass.needs - 1, chain.links[i].stage, pass)
  }
}

test "the plan never needs more than separate buffers" (sketch: ChainSketch) {
  chain = sketch.chain()
  expect separate_bytes(chain) == model.separate_bytes(chain)
  expect plan_candidate(chain, each(candidates)).region <= separate_bytes(chain)
}

test "extreme numbers are planned or refused, without a panic" {
  sizes = [1, 2, 32768, (1 << 30) - 1, 1 << 30]
  var planned = 0
  for length in sizes {
    for window in sizes {
      for stride in sizes {
        for pixel in sizes {
          for pad in [0, window - 1] {
            planned += count_planned("{length}x1", "{window}x1", stride, "{pad},0,{pad},0", pixel)
            planned += count_planned("1x{length}", "1x{window}", stride, "0,{pad},0,{pad}", pixel)
          }
        }
      }
    }
  }

  expect planned > 1000
}

// Tries the pixel size on the input and then on the output, and returns how many were accepted.
fn count_planned(size: Str, window: Str, stride: Int, pad: Str, pixel: Int) -> Int {
  var planned = 0
  for (before, after) in [(pixel, 1), (1, pixel)] {
    stage = "stage s window={window} stride={stride} pad={pad} pixel={after}"
    chain = parse.read_chain("input {size} pixel={before}\n{stage}") catch _ { continue }
    expect plan_candidate(chain, :stage_by_stage).region <= separate_bytes(chain)
    planned += 1
  }

  planned
}

test "if no size works, the buffers alternate in the memory for separate ones" {
  plan = first_candidate("""
    input 8x1 whole=row
    stage smooth window=3x1 pad=1,0,1,0 direction=backward
    stage widen pixel=2
    stage narrow pixel=1
    """)
  expect plan.region == 24 and plan.offsets == [0, 16, 0, 16]
  expect plan.passes.map(pass => (pass.extra, pass.needs)) == [(15, 24), (9, 24), (8, 24)]
}

fn expect_as_modeled(chain: Chain, candidate: Candidate) {
  expect separate_bytes(chain) == model.separate_bytes(chain)
  expect plan_candidate(chain, candidate)
    == model.smallest_plan(chain, choose_passes(chain, candidate))
}

test "each candidate's region and offsets are those that the model finds" (sketch: LaidOutSketch) {
  chain = each(sketch.plain.chain(), sketch.chain())
  expect_as_modeled(chain, each(candidates))
}

// A generated chain hardly ever has to alternate, but some of these do.
test "the model agrees on short signals whose rows stay whole" {
  var stages = List<Text>()
  for settings in ["pixel=1", "pixel=2", "pixel=3 align=4", "window=3x1 pad=1,0,1,0"] {
    for direction in Direction.all {
      stages.push("\nstage s {settings} direction={direction.name}")
    }
  }

  var alternating = 0
  for first in stages {
    for second in stages {
      for third in stages {
        chain = parse.read_chain("input 5x1 whole=row{first}{second}{third}")
        expect_as_modeled(chain, :stage_by_stage)
        passes = choose_passes(chain, :stage_by_stage)
        if smallest_region(chain, passes, separate_bytes(chain)) is none { alternating += 1 }
      }
    }
  }

  expect alternating == 10
}

test "the largest rows, pixels and alignments are planned" {
  layout =
    each("1024x1 pixel=1048576", "2x1 pixel=536870912", "2x1 pixel=357913941 align=1073741824")
  (whole, direction) = (each("pixel", "row"), each(Direction.all))
  smooth = "\nstage s window=3x1 pad=1,0,1,0 direction={direction.name}"
  chain = parse.read_chain("input {layout} whole={whole}{smooth.repeat(3)}")
  plan = plan_candidate(chain, :stage_by_stage)
  expect plan.passes.all(pass => pass.needs <= plan.region) and plan.region <= 1 << 31
  expect plan.offsets.all(offset => model.suits_layout(chain.input(), plan.region, offset))
}

test "at the plan's offsets, every layout is suited and the model finds no clash" (
  sketch: LaidOutSketch,
) {
  chain = sketch.chain()
  plan = plan_candidate(chain, each(candidates))
  expect not model.plan_has_clash(chain, plan)
  expect model.unsuited_buffers(chain, plan).is_empty()
  expect plan.passes.all(pass => pass.needs <= plan.region) and plan.region <= separate_bytes(chain)
}
