// Chooses the plan that's printed, from three candidates.
//
// The direction that suits a stage by itself can cost a whole row or pixel once `align` and `whole`
// have moved its output. So the chain is also planned with every open stage forward, and with every
// one backward.
import ./chain { Chain, Direction }
import ./plan { Plan, plan_candidate }
import ./rules {
  is_smallest_safe, is_turnable, is_unbeaten, is_valid_plan, loses_nothing, suits_every_layout,
}
import ./turn { can_turn }

// Returns the plan before any turning. If it should be turned and no candidate can be, this is the
// plan that's printed without the option, so that's the one that the refusal is about.
pub fn choose_plan(chain: Chain, should_turn: Bool) -> Plan {
  spec by_stage = plan_candidate(chain, :stage_by_stage)
  spec forward = plan_candidate(chain, :one_way(:forward))
  spec backward = plan_candidate(chain, :one_way(:backward))

  // It's the earliest candidate that no other is better than.
  claim identical(result, by_stage)
    or (identical(result, forward) and is_better(chain, should_turn, forward, by_stage))
    or (identical(result, backward)
      and is_better(chain, should_turn, backward, by_stage)
      and is_better(chain, should_turn, backward, forward))
  claim every other in [by_stage, forward, backward] {
    not is_better(chain, should_turn, other, result)
  }

  // So the other candidates never cost the user memory, or a turn.
  claim if not should_turn { result.region <= by_stage.region }
  claim if should_turn and is_turnable(chain, by_stage) {
    is_turnable(chain, result) and result.region <= by_stage.region
  }

  // Whichever it is, it loses no byte, suits every layout, keeps every fixed direction and has
  // the smallest safe leads.
  claim is_valid_plan(chain, result) and loses_nothing(chain, result)
  claim suits_every_layout(chain, result)
  claim every i, link in chain.links {
    link.direction is none or link.direction == result.passes[i].direction
  }

  claim every i, pass in result.passes {
    is_smallest_safe(chain.links[i].stage, pass.direction, pass.lead.bytes)
  }

  claim should_turn or every open: Direction { is_unbeaten(chain, result.region, open) }
  claim never panics
  claim terminates

  var best = plan_candidate(chain, :stage_by_stage)
  best = better_of(chain, should_turn, best, plan_candidate(chain, :one_way(:forward)))
  better_of(chain, should_turn, best, plan_candidate(chain, :one_way(:backward)))
}

// With the option, a plan that can be turned is better than one that can't. Otherwise the smaller
// is.
spec fn is_better(chain: Chain, should_turn: Bool, plan: Plan, other: Plan) -> Bool {
  if should_turn and is_turnable(chain, plan) != is_turnable(chain, other) {
    is_turnable(chain, plan)
  } else {
    plan.region < other.region
  }
}

// A tie goes to the first.
fn better_of(chain: Chain, should_turn: Bool, take first: Plan, take second: Plan) -> Plan {
  proved require is_valid_plan(chain, first), is_valid_plan(chain, second)
  claim identical(result, if is_better(chain, should_turn, second, first) { second } else { first })

  first_is_refused = should_turn and not can_turn(chain, first)
  second_is_refused = should_turn and not can_turn(chain, second)
  if (second_is_refused, second.region) < (first_is_refused, first.region) { second } else { first }
}
