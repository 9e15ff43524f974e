import ./model
import ./plan { first_candidate, plan_candidate }
import ./sketches { ChainSketch }

test "stage by stage, an open direction goes the way that needs less, or else forward" {
  plan = first_candidate("""
    input 10x10
    stage looks_back  window=2 pad=1,1,0,0
    stage looks_ahead window=2 pad=0,0,1,1
    stage either
    """)
  expect plan.passes.map(pass => pass.direction) == [:backward, :forward, :forward]
  expect plan.region == 100 and plan.offsets == [0, 0, 0, 0]
}

// Returns what a chain's first stage needs and its lead, going forward and then backward.
fn costs_of(description: Str) -> List<(Int, Int)> {
  ["forward", "backward"].map(direction => {
    pass = first_candidate("{description} direction={direction}").passes[0]
    (pass.needs, pass.lead.bytes)
  })
}

test "if both directions need the same memory, the smaller lead wins" {
  looks_both_ways = "input 3x1\nstage a window=1x2 pad=0,1,0,1 stride=3x1"
  expect costs_of(looks_both_ways) == [(3, 1), (3, 0)]
  expect first_candidate(looks_both_ways).passes[0].direction == :backward

  looks_ahead = "input 3x1\nstage a window=2x1 pad=0,0,1,0 pixel=2"
  expect costs_of(looks_ahead) == [(6, 2), (6, 3)]
  expect first_candidate(looks_ahead).passes[0].direction == :forward
}

test "less memory wins over a smaller lead" {
  description = "input 4x1 row=6\nstage a window=3x1 pad=0,0,1,0 pixel=2"
  expect costs_of(description) == [(6, 2), (7, 1)]
  expect first_candidate(description).passes[0].direction == :forward
}

test "a lead can lie over input that's never read" {
  plan = first_candidate("input 10x10\nstage s window=3x1 pad=1,0,1,0 stride=1x2 direction=forward")
  expect plan.passes[0].lead.bytes == 1 and plan.region == 100
}

test "stage by stage, a fixed direction is kept, and an open one can't be bettered" (
  sketch: ChainSketch,
) {
  chain = sketch.chain()
  for i, pass in plan_candidate(chain, :stage_by_stage).passes {
    link = chain.links[i]
    if link.direction is some(fixed) {
      expect pass.direction == fixed
    } else {
      for other in Direction.all {
        expect not model.runs_in(
          pass.needs - 1,
          link.stage,
          choose_passes(chain, :one_way(other))[i],
        )
      }
    }
  }
}
