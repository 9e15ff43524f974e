// What follows for a whole plan, once its outputs have been placed.
part of plan

pub proof fn safe_plan_loses_nothing(chain: Chain, plan: Plan) {
  require is_safe_plan(chain, plan)
  claim loses_nothing(chain, plan)

  prove every i, link in chain.links { keeps_input(link.stage, plan, i) }
}

proof fn only_leads_count(chain: Chain, first: [Pass], second: [Pass]) {
  require first.size == second.size,
    every i, pass in first {
      pass.direction == second[i].direction and pass.lead.bytes == second[i].lead.bytes
    }

  claim every plan: Plan {
    is_placed_in_order(chain, first, plan) == is_placed_in_order(chain, second, plan)
  }
}

// A direction has just one smallest safe lead, so any passes that go one way are placed alike.
proof fn one_way_has_one_set_of_leads(chain: Chain, passes: [Pass], candidate: Candidate) {
  claim if candidate is :one_way(way) and goes_one_way(chain, passes, way) {
    every other: Plan {
      if goes_one_way(chain, other.passes, way) and is_placed_in_order(chain, other.passes, other) {
        is_placed_in_order(chain, passes, other)
      }
    }
  }
}

proof fn default_layouts_move_nothing(chain: Chain, passes: [Pass], plan: Plan) {
  require are_tight(chain, passes)
  claim if has_default_layouts(chain) and is_placed_in_order(chain, passes, plan) {
    every i, pass in plan.passes { pass.extra == 0 and pass.needs == passes[i].needs }
  }

  if has_default_layouts(chain) and is_placed_in_order(chain, passes, plan) {
    prove every i, pass in plan.passes { pass.extra == 0 } by {
      stage = chain.links[i].stage
      prove suits_layout(
        stage.output,
        plan.region,
        output_offset(stage, pass, 0, plan.region, plan.offsets[i]),
      )
    }
  }
}
