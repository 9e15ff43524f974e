// Why a safe plan is still safe once it's turned.
part of turn

// Two bytes that are at different addresses still are, if both buffers move by the same amount.
proof fn turned_stage_is_safe(
  stage: Stage,
  direction: Direction,
  region: Int,
  input_at: Size,
  output_at: Size,
  shift: Int,
) {
  spec (turned_input, turned_output) =
    (address_of(region, input_at, shift), address_of(region, output_at, shift))

  require region > 0, is_safe_in_region(stage, direction, region, input_at, output_at)

  claim is_safe_in_region(stage, direction, region, turned_input, turned_output)
}

proof fn turned_plan_is_safe(chain: Chain, plan: Plan, turned: Plan) {
  require is_safe_plan(chain, plan),
    turned.region == plan.region,
    identical(turned.passes, plan.passes)
  require turned.offsets.size == plan.offsets.size,
    every buffer, offset in turned.offsets { offset == turned_offset(plan, buffer) }
  claim is_safe_plan(chain, turned)

  prove every i, link in chain.links {
    is_safe_in_region(
      link.stage,
      turned.passes[i].direction,
      turned.region,
      turned.offsets[i],
      turned.offsets[i + 1],
    )
  } by {
    turned_stage_is_safe(
      link.stage,
      plan.passes[i].direction,
      plan.region,
      plan.offsets[i],
      plan.offsets[i + 1],
      -plan.offsets[chain.links.size],
    )
  }
}
