import ./model
import ./parse
import ./plan { candidates, plan_candidate }
import ./sketches { ChainSketch, LaidOutSketch }

fn check_passes(chain: Chain, plan: Plan) -> Bool {
  _ = run_labeled(chain, plan) catch _ { return false }
  true
}

fn model_passes(chain: Chain, plan: Plan) -> Bool { model.losses(chain, plan).is_empty() }

test "every candidate's plan passes" (sketch: LaidOutSketch) {
  chain = each(sketch.plain.chain(), sketch.chain())
  plan = plan_candidate(chain, each(candidates))
  expect check_passes(chain, plan) and model_passes(chain, plan)
}

test "a passed check counts every step" (sketch: ChainSketch) {
  chain = sketch.chain()
  expect run_labeled(chain, plan_candidate(chain, :stage_by_stage))
    == chain.links.sum(link => model.listed_steps(link.stage, :forward).size)
}

test "agrees with the model wherever a buffer is moved" (sketch: ChainSketch, pick: u8) {
  chain = sketch.chain()
  var plan = plan_candidate(chain, :stage_by_stage)
  buffer = Int(pick) % plan.offsets.size
  planned = plan.offsets[buffer]
  for shift in [-50, -7, -2, -1, 1, 2, 7, 50] {
    plan.offsets[buffer] = (planned + shift).floor_mod(plan.region)
    expect check_passes(chain, plan) == model_passes(chain, plan)
  }
}

test "agrees with the model in a smaller region" (sketch: ChainSketch, cut: u8) {
  chain = sketch.chain()
  planned = plan_candidate(chain, :stage_by_stage)
  plan = Plan { ..planned, region: max(planned.region - Int(cut), 1) }
  expect check_passes(chain, plan) == model_passes(chain, plan)
}

test "a lead that's a byte short fails" (sketch: ChainSketch) {
  chain = sketch.chain()
  planned = plan_candidate(chain, :stage_by_stage)
  for i, pass in planned.passes {
    if pass.lead.bytes == 0 { continue }
    var plan = copy planned
    closer = if pass.direction is :forward { 1 } else { -1 }
    plan.offsets[i + 1] = (plan.offsets[i + 1] + closer).floor_mod(plan.region)
    expect run_labeled(chain, plan) fails Lost { buffer, .. } and buffer == i
  }
}

test "a failed check names a byte that's really lost, and its last reader" (
  sketch: ChainSketch,
  places: [u16; 5],
  cut: u8,
) {
  chain = sketch.chain()
  planned = plan_candidate(chain, :stage_by_stage)
  region = max(planned.region - Int(cut % 4), 1)
  offsets = List.filled_by(planned.offsets.size, i => Size(Int(places[i]) % region))
  plan = Plan { ..planned, region, offsets }
  losses = model.losses(chain, plan)
  _ = run_labeled(chain, plan) catch lost {
    expect lost == losses.last_where(loss => loss.buffer == lost.buffer and loss.byte == lost.byte)
    return
  }

  expect losses.is_empty()
}

test "says which byte was lost, and who needed it" {
  chain = parse.read_chain("input 10x10\nstage blur window=3 pad=1")
  plan = plan_candidate(chain, :stage_by_stage)
  expect plan.offsets == [0, 100] and run_labeled(chain, plan) == 100
  expect run_labeled(chain, Plan { ..plan, offsets: [0, 101] }) fails Lost {
    buffer: 0,
    byte: 0,
    reader: some(Step { x: 1, y: 1 }),
  }
}

test "notices a result that wraps onto itself" {
  chain = parse.read_chain("input 1x1\nstage grow pixel=4")
  expect run_labeled(chain, Plan {
    ..plan_candidate(chain, :stage_by_stage),
    region: 3,
  }) fails Lost { buffer: 1, byte: 0, reader: none }
}
