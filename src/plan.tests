import ./chain { Direction, Stage }
import ./model { ChainSketch, LaidOutSketch }
import ./parse

pub const candidates: [Candidate; 3] = [:stage_by_stage, :one_way(:forward), :one_way(:backward)]

fn first_candidate(description: Str) -> Plan {
  plan_candidate(parse.read_chain(description), :stage_by_stage)
}

test "forward stages walk down the circle, and backward ones walk up it" {
  plan = first_candidate("""
    input 10x10
    stage a window=3 pad=1 direction=forward
    stage b window=3 pad=1 direction=forward
    stage c window=3 pad=1 direction=backward
    """)
  expect plan.region == 111 and plan.offsets == [0, 100, 89, 100]
}

test "stage by stage, an open direction goes the way that needs less, or else forward" {
  plan = first_candidate("""
    input 10x10
    stage looks_back  window=2 pad=1,1,0,0
    stage looks_ahead window=2 pad=0,0,1,1
    stage either
    """)
  expect plan.passes.map(pass => pass.direction) == [:backward, :forward, :forward]
  expect plan.region == 100 and plan.offsets == [0, 0, 0, 0]
}

// Returns what a chain's first stage needs and its lead, going forward and then backward.
fn costs_of(description: Str) -> List<(Int, Int)> {
  ["forward", "backward"].map(direction => {
    pass = first_candidate("{description} direction={direction}").passes[0]
    (pass.needs, pass.lead.bytes)
  })
}

test "if both directions need the same memory, the smaller lead wins" {
  looks_both_ways = "input 3x1\nstage a window=1x2 pad=0,1,0,1 stride=3x1"
  expect costs_of(looks_both_ways) == [(3, 1), (3, 0)]
  expect first_candidate(looks_both_ways).passes[0].direction == :backward

  looks_ahead = "input 3x1\nstage a window=2x1 pad=0,0,1,0 pixel=2"
  expect costs_of(looks_ahead) == [(6, 2), (6, 3)]
  expect first_candidate(looks_ahead).passes[0].direction == :forward
}

test "less memory wins over a smaller lead" {
  description = "input 4x1 row=6\nstage a window=3x1 pad=0,0,1,0 pixel=2"
  expect costs_of(description) == [(6, 2), (7, 1)]
  expect first_candidate(description).passes[0].direction == :forward
}

test "a lead can lie over input that's never read" {
  plan = first_candidate("input 10x10\nstage s window=3x1 pad=1,0,1,0 stride=1x2 direction=forward")
  expect plan.passes[0].lead.bytes == 1 and plan.region == 100
}

// Whether the model can run the stage with this pass's lead in a region of this size.
fn runs_in(region: Int, stage: Stage, pass: Pass) -> Bool {
  output_at = model.output_start(stage, pass.direction, pass.lead.bytes)
  region >= max(model.size_of(stage.input), model.size_of(stage.output))
    and not model.has_clash(model.listed_steps(stage, pass.direction), output_at, region)
}

test "the model finds no clash at the plan's offsets" (sketch: ChainSketch) {
  chain = sketch.chain()
  plan = plan_candidate(chain, each(candidates))
  expect plan.offsets.size == chain.links.size + 1 and plan.offsets.all(at => at < plan.region)
  for i, link in chain.links {
    steps = model.listed_steps(link.stage, plan.passes[i].direction)
    expect not model.has_clash(steps, plan.offsets[i + 1] - plan.offsets[i], plan.region)
    expect max(model.size_of(link.stage.input), model.size_of(link.stage.output)) <= plan.region
  }
}

test "a stage needs all that it's said to, and the region is the most of those" (
  sketch: ChainSketch,
) {
  chain = sketch.chain()
  plan = plan_candidate(chain, each(candidates))
  expect plan.region == plan.passes.map(pass => pass.needs).max()
  for i, pass in plan.passes {
    expect runs_in(pass.needs, chain.links[i].stage, pass)
    expect not runs_in(pass.needs - 1, chain.links[i].stage, pass)
  }
}

test "stage by stage, a fixed direction is kept, and an open one can't be bettered" (
  sketch: ChainSketch,
) {
  chain = sketch.chain()
  for i, pass in plan_candidate(chain, :stage_by_stage).passes {
    link = chain.links[i]
    if link.direction is some(fixed) {
      expect pass.direction == fixed
    } else {
      for other in Direction.all {
        expect not runs_in(pass.needs - 1, link.stage, choose_passes(chain, :one_way(other))[i])
      }
    }
  }
}

test "the plan never needs more than separate buffers" (sketch: ChainSketch) {
  chain = sketch.chain()
  separate =
    chain.links.map(link => model.size_of(link.stage.input) + model.size_of(link.stage.output))
  expect separate_bytes(chain) == separate.max()
  expect plan_candidate(chain, each(candidates)).region <= separate_bytes(chain)
}

test "extreme numbers are planned or refused, without a panic" {
  sizes = [1, 2, 32768, (1 << 30) - 1, 1 << 30]
  var planned = 0
  for length in sizes {
    for window in sizes {
      for stride in sizes {
        for pixel in sizes {
          for pad in [0, window - 1] {
            planned += count_planned("{length}x1", "{window}x1", stride, "{pad},0,{pad},0", pixel)
            planned += count_planned("1x{length}", "1x{window}", stride, "0,{pad},0,{pad}", pixel)
          }
        }
      }
    }
  }

  expect planned > 1000
}

// Tries the pixel size on the input and then on the output, and returns how many were accepted.
fn count_planned(size: Str, window: Str, stride: Int, pad: Str, pixel: Int) -> Int {
  var planned = 0
  for (before, after) in [(pixel, 1), (1, pixel)] {
    stage = "stage s window={window} stride={stride} pad={pad} pixel={after}"
    chain = parse.read_chain("input {size} pixel={before}\n{stage}") catch _ { continue }
    expect plan_candidate(chain, :stage_by_stage).region <= separate_bytes(chain)
    planned += 1
  }

  planned
}

test "if no size works, the buffers alternate in the memory for separate ones" {
  plan = first_candidate("""
    input 8x1 whole=row
    stage smooth window=3x1 pad=1,0,1,0 direction=backward
    stage widen pixel=2
    stage narrow pixel=1
    """)
  expect plan.region == 24 and plan.offsets == [0, 16, 0, 16]
  expect plan.passes.map(pass => (pass.extra, pass.needs)) == [(15, 24), (9, 24), (8, 24)]
}

// Places the outputs in order, or alternately, by moving each one a byte at a time. Only the
// directions and leads come from `passes`.
fn model_placing(chain: Chain, passes: [Pass], region: Int, is_alternating: Bool) -> Plan {
  var plan = Plan { region, passes: [], offsets: [0] }
  for i, link in chain.links {
    (stage, direction, lead) = (link.stage, passes[i].direction, passes[i].lead)
    (input_bytes, output_bytes) = (model.size_of(stage.input), model.size_of(stage.output))
    var extra = 0
    loop {
      offset = (
        plan.offsets[i] + model.output_start(stage, direction, lead.bytes + extra)
      ).floor_mod(region)
      is_there = if not is_alternating {
        model.suits_layout(stage.output, region, offset)
      } else if i % 2 == 0 {
        offset + output_bytes == region
      } else {
        offset == 0
      }

      if is_there {
        plan.offsets.push(offset)
        break
      }

      extra += 1
    }

    needs = max(max(input_bytes, output_bytes), lead.bytes + extra + model.reach(stage, direction))
    plan.passes.push(Pass { direction, lead, extra, needs })
  }

  plan
}

// Tries every size that holds each buffer, as the rules for placing say.
fn model_plan(chain: Chain) -> Plan {
  var align = 1, largest = 0, separate = 0
  for link in chain.links {
    (input, output) = (link.stage.input, link.stage.output)
    align = max(align, max(input.align, output.align))
    largest = max(largest, max(model.size_of(input), model.size_of(output)))
    separate = max(separate, model.size_of(input) + model.size_of(output))
  }

  while separate % align != 0 { separate += 1 }
  expect separate_bytes(chain) == separate

  passes = choose_passes(chain, :stage_by_stage)
  for region in largest..=separate {
    if region % align != 0 { continue }
    plan = model_placing(chain, passes, region, is_alternating: false)
    if plan.passes.all(pass => pass.needs <= region) { return plan }
  }

  model_placing(chain, passes, separate, is_alternating: true)
}

test "the first candidate's region and offsets are those that the model finds" (
  sketch: LaidOutSketch,
) {
  chain = each(sketch.plain.chain(), sketch.chain())
  expect plan_candidate(chain, :stage_by_stage) == model_plan(chain)
}

// A generated chain hardly ever has to alternate, but some of these do.
test "the model agrees on short signals whose rows stay whole" {
  var stages = List<Text>()
  for settings in ["pixel=1", "pixel=2", "pixel=3 align=4", "window=3x1 pad=1,0,1,0"] {
    for direction in Direction.all {
      stages.push("\nstage s {settings} direction={direction.name}")
    }
  }

  var alternating = 0
  for first in stages {
    for second in stages {
      for third in stages {
        chain = parse.read_chain("input 5x1 whole=row{first}{second}{third}")
        expect plan_candidate(chain, :stage_by_stage) == model_plan(chain)
        passes = choose_passes(chain, :stage_by_stage)
        if smallest_region(chain, passes, separate_bytes(chain)) is none { alternating += 1 }
      }
    }
  }

  expect alternating == 10
}

test "the largest rows, pixels and alignments are planned" {
  layout =
    each("1024x1 pixel=1048576", "2x1 pixel=536870912", "2x1 pixel=357913941 align=1073741824")
  (whole, direction) = (each("pixel", "row"), each(Direction.all))
  smooth = "\nstage s window=3x1 pad=1,0,1,0 direction={direction.name}"
  chain = parse.read_chain("input {layout} whole={whole}{smooth.repeat(3)}")
  plan = plan_candidate(chain, :stage_by_stage)
  expect plan.passes.all(pass => pass.needs <= plan.region) and plan.region <= 1 << 31
  expect plan.offsets.all(offset => model.suits_layout(chain.input(), plan.region, offset))
}

test "at the plan's offsets, every layout is suited and the model finds no clash" (
  sketch: LaidOutSketch,
) {
  chain = sketch.chain()
  plan = plan_candidate(chain, each(candidates))
  for i, link in chain.links {
    steps = model.listed_steps(link.stage, plan.passes[i].direction)
    expect not model.has_clash(steps, plan.offsets[i + 1] - plan.offsets[i], plan.region)
    expect model.suits_layout(link.stage.input, plan.region, plan.offsets[i])
    expect model.suits_layout(link.stage.output, plan.region, plan.offsets[i + 1])
    expect plan.passes[i].needs <= plan.region <= separate_bytes(chain)
  }
}
