import ./model { ChainSketch }
import ./parse

fn plan_for(description: Str) -> Plan { make_plan(parse.read_chain(description)) }

test "forward stages walk down the circle, and backward ones walk up it" {
  plan = plan_for("""
    input 10x10
    stage a window=3 pad=1 direction=forward
    stage b window=3 pad=1 direction=forward
    stage c window=3 pad=1 direction=backward
    """)
  expect plan.region == 111 and plan.offsets == [0, 100, 89, 100]
}

test "an open direction goes the way that needs less, or else forward" {
  plan = plan_for("""
    input 10x10
    stage looks_back  window=2 pad=1,1,0,0
    stage looks_ahead window=2 pad=0,0,1,1
    stage either
    """)
  expect plan.passes.map(pass => pass.direction) == [:backward, :forward, :forward]
  expect plan.region == 100 and plan.offsets == [0, 0, 0, 0]
}

test "a lead can lie over input that's never read" {
  plan = plan_for("input 10x10\nstage s window=3x1 pad=1,0,1,0 stride=1x2 direction=forward")
  expect plan.passes[0].lead.bytes == 1 and plan.region == 100
}

// Whether the model can run the stage with this pass's lead in a region of this size.
fn works_in(region: Int, stage: Stage, pass: Pass) -> Bool {
  output_at = model.output_start(stage, pass.direction, pass.lead.bytes)
  region >= max(model.size_of(stage.input), model.size_of(stage.output))
    and not model.has_clash(model.turns(stage, pass.direction), output_at, region)
}

test "the model finds no clash at the plan's offsets" (sketch: ChainSketch) {
  chain = sketch.chain()
  plan = make_plan(chain)
  expect plan.offsets.size == chain.links.size + 1 and plan.offsets.all(at => at < plan.region)
  for i, link in chain.links {
    turns = model.turns(link.stage, plan.passes[i].direction)
    expect not model.has_clash(turns, plan.offsets[i + 1] - plan.offsets[i], plan.region)
    expect max(model.size_of(link.stage.input), model.size_of(link.stage.output)) <= plan.region
  }
}

test "a stage needs all that it's said to, and the region is the most of those" (
  sketch: ChainSketch,
) {
  chain = sketch.chain()
  plan = make_plan(chain)
  expect plan.region == plan.passes.map(pass => pass.needs).max()
  for i, pass in plan.passes {
    expect works_in(pass.needs, chain.links[i].stage, pass)
    expect not works_in(pass.needs - 1, chain.links[i].stage, pass)
  }
}

test "a fixed direction is kept, and an open one can't be bettered" (sketch: ChainSketch) {
  chain = sketch.chain()
  for i, pass in make_plan(chain).passes {
    link = chain.links[i]
    if link.direction is some(fixed) {
      expect pass.direction == fixed
    } else {
      for other in Direction.all {
        expect not works_in(pass.needs - 1, link.stage, pass_going(link.stage, other))
      }
    }
  }
}

test "the plan never needs more than separate buffers" (sketch: ChainSketch) {
  chain = sketch.chain()
  separate =
    chain.links.map(link => model.size_of(link.stage.input) + model.size_of(link.stage.output))
  expect separate_bytes(chain) == separate.max()
  expect make_plan(chain).region <= separate_bytes(chain)
}
