import ./chain { Link }
import ./model
import ./parse
import ./sketches { ChainSketch, LaidOutSketch }
import ./turn { result_at_zero }

// The plan that a user gets by writing this direction on every line that has none.
fn plan_fixed(chain: Chain, open: Direction) -> Plan {
  links = chain.links.map(link => Link { ..link, direction: link.direction else open })
  plan_candidate(Chain { links }, :stage_by_stage)
}

fn expected_choice(chain: Chain, should_turn: Bool) -> Plan {
  by_stage = plan_candidate(chain, :stage_by_stage)
  plans = [by_stage, plan_fixed(chain, :forward), plan_fixed(chain, :backward)]
  model.choice(chain, plans, should_turn)
}

test "the chosen plan is the model's" (sketch: LaidOutSketch, should_turn: Bool) {
  chain = sketch.chain()
  expect choose_plan(chain, should_turn) == expected_choice(chain, should_turn)
}

test "without align and whole, each open stage goes the way that suits it" (sketch: ChainSketch) {
  chain = sketch.chain()
  expect choose_plan(chain, should_turn: each(false, true))
    == plan_candidate(chain, :stage_by_stage)
}

// Generated chains seldom tie, or differ in whether they can be turned, but many of these do.
test "on short chains whose rows stay whole, choosing never costs memory or a turn" {
  stages = [
    "window=3 pad=1",
    "window=3x1 pad=1,0,1,0",
    "window=2 pad=1,1,0,0 pixel=3",
    "window=2",
    "pixel=2 align=4",
    "window=3 pad=1 direction=forward",
    "pixel=1 direction=backward",
  ]
  input = each("8x6", "9x4")
  for first in stages {
    for second in stages {
      for third in stages {
        chain = parse.read_chain(
          "input {input} whole=row\nstage a {first}\nstage b {second}\nstage c {third}"
        )
        (plain, to_turn) = (choose_plan(chain, false), choose_plan(chain, true))
        expect plain == expected_choice(chain, false) and to_turn == expected_choice(chain, true)

        stage_by_stage = plan_candidate(chain, :stage_by_stage)
        expect plain.region <= stage_by_stage.region
        if model.can_turn(chain, stage_by_stage) {
          expect result_at_zero(chain, to_turn).region <= stage_by_stage.region
        }
      }
    }
  }
}
