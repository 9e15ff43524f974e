import ./model { ChainSketch }
import ./parse

fn plan_for(description: Str) -> Plan { make_plan(parse.read_chain(description)) }

test "forward stages walk down the circle, and backward ones walk up it" {
  plan = plan_for("""
    input 10x10
    stage a window=3 pad=1 direction=forward
    stage b window=3 pad=1 direction=forward
    stage c window=3 pad=1 direction=backward
    """)
  expect plan.region == 111 and plan.offsets == [0, 100, 89, 100]
}

test "an open direction goes the way that needs less, or else forward" {
  plan = plan_for("""
    input 10x10
    stage looks_back  window=2 pad=1,1,0,0
    stage looks_ahead window=2 pad=0,0,1,1
    stage either
    """)
  expect plan.passes.map(pass => pass.direction) == [:backward, :forward, :forward]
  expect plan.region == 100 and plan.offsets == [0, 0, 0, 0]
}

// Returns what a chain's first stage needs and its lead, going forward and then backward.
fn costs_of(description: Str) -> List<(Int, Int)> {
  ["forward", "backward"].map(direction => {
    pass = plan_for("{description} direction={direction}").passes[0]
    (pass.needs, pass.lead.bytes)
  })
}

test "if both directions need the same memory, the smaller lead wins" {
  looks_both_ways = "input 3x1\nstage a window=1x2 pad=0,1,0,1 stride=3x1"
  expect costs_of(looks_both_ways) == [(3, 1), (3, 0)]
  expect plan_for(looks_both_ways).passes[0].direction == :backward

  looks_ahead = "input 3x1\nstage a window=2x1 pad=0,0,1,0 pixel=2"
  expect costs_of(looks_ahead) == [(6, 2), (6, 3)]
  expect plan_for(looks_ahead).passes[0].direction == :forward
}

test "less memory wins over a smaller lead" {
  description = "input 4x1 row=6\nstage a window=3x1 pad=0,0,1,0 pixel=2"
  expect costs_of(description) == [(6, 2), (7, 1)]
  expect plan_for(description).passes[0].direction == :forward
}

test "a lead can lie over input that's never read" {
  plan = plan_for("input 10x10\nstage s window=3x1 pad=1,0,1,0 stride=1x2 direction=forward")
  expect plan.passes[0].lead.bytes == 1 and plan.region == 100
}

// Whether the model can run the stage with this pass's lead in a region of this size.
fn runs_in(region: Int, stage: Stage, pass: Pass) -> Bool {
  output_at = model.output_start(stage, pass.direction, pass.lead.bytes)
  region >= max(model.size_of(stage.input), model.size_of(stage.output))
    and not model.has_clash(model.turns(stage, pass.direction), output_at, region)
}

test "the model finds no clash at the plan's offsets" (sketch: ChainSketch) {
  chain = sketch.chain()
  plan = make_plan(chain)
  expect plan.offsets.size == chain.links.size + 1 and plan.offsets.all(at => at < plan.region)
  for i, link in chain.links {
    turns = model.turns(link.stage, plan.passes[i].direction)
    expect not model.has_clash(turns, plan.offsets[i + 1] - plan.offsets[i], plan.region)
    expect max(model.size_of(link.stage.input), model.size_of(link.stage.output)) <= plan.region
  }
}

test "a stage needs all that it's said to, and the region is the most of those" (
  sketch: ChainSketch,
) {
  chain = sketch.chain()
  plan = make_plan(chain)
  expect plan.region == plan.passes.map(pass => pass.needs).max()
  for i, pass in plan.passes {
    expect runs_in(pass.needs, chain.links[i].stage, pass)
    expect not runs_in(pass.needs - 1, chain.links[i].stage, pass)
  }
}

test "a fixed direction is kept, and an open one can't be bettered" (sketch: ChainSketch) {
  chain = sketch.chain()
  for i, pass in make_plan(chain).passes {
    link = chain.links[i]
    if link.direction is some(fixed) {
      expect pass.direction == fixed
    } else {
      for other in Direction.all {
        expect not runs_in(pass.needs - 1, link.stage, pass_going(link.stage, other))
      }
    }
  }
}

test "the plan never needs more than separate buffers" (sketch: ChainSketch) {
  chain = sketch.chain()
  separate =
    chain.links.map(link => model.size_of(link.stage.input) + model.size_of(link.stage.output))
  expect separate_bytes(chain) == separate.max()
  expect make_plan(chain).region <= separate_bytes(chain)
}

test "extreme numbers are planned or refused, without a panic" {
  sizes = [1, 2, 32768, (1 << 30) - 1, 1 << 30]
  var planned = 0
  for length in sizes {
    for window in sizes {
      for stride in sizes {
        for pixel in sizes {
          for pad in [0, window - 1] {
            planned += count_planned("{length}x1", "{window}x1", stride, "{pad},0,{pad},0", pixel)
            planned += count_planned("1x{length}", "1x{window}", stride, "0,{pad},0,{pad}", pixel)
          }
        }
      }
    }
  }

  expect planned > 1000
}

// Tries the pixel size on the input and then on the output, and returns how many were accepted.
fn count_planned(size: Str, window: Str, stride: Int, pad: Str, pixel: Int) -> Int {
  var planned = 0
  for (before, after) in [(pixel, 1), (1, pixel)] {
    stage = "stage s window={window} stride={stride} pad={pad} pixel={after}"
    chain = parse.read_chain("input {size} pixel={before}\n{stage}") catch _ { continue }
    expect make_plan(chain).region <= separate_bytes(chain)
    planned += 1
  }

  planned
}
