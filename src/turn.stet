// Turns a plan around its circular region, until the chain's result is at offset 0.
//
// The buffers keep their distances, so the plan stays safe. But address 0 and the region's end stay
// where they are, so a buffer may no longer suit its `align` or `whole`.
import ./chain { Chain, Direction, Image, Stage, max_region }
import ./layout { can_hold, extra_bytes, moved_by }
import ./plan { Plan, safe_plan_loses_nothing }
import ./rules {
  address_of, has_default_layouts, has_result_at_zero, image_in, is_safe_in_region, is_safe_plan,
  is_turnable, is_valid_plan, loses_nothing, suits_every_layout, suits_layout, turned_offset,
}

part proofs/turn

// The first buffer that the turned plan wouldn't suit, and where it would be. Buffer 0 is the
// chain's input.
pub data Unsuited { buffer: Size, offset: Size }

spec fn is_really_unsuited(chain: Chain, plan: Plan, unsuited: Unsuited) -> Bool {
  unsuited.buffer <= chain.links.size
    and unsuited.offset == turned_offset(plan, unsuited.buffer)
    and not suits_layout(image_in(chain, unsuited.buffer), plan.region, unsuited.offset)
}

pub fn result_at_zero(chain: Chain, plan: Plan) -> Plan fails Unsuited {
  proved require is_valid_plan(chain, plan)

  // It's the same plan, with the result's offset taken from every offset.
  claim if succeeds {
    result.region == plan.region
      and identical(result.passes, plan.passes)
      and result.offsets.size == plan.offsets.size
      and every buffer, offset in result.offsets { offset == turned_offset(plan, buffer) }
  }

  claim if succeeds { has_result_at_zero(chain, result) }

  // Turning loses no byte, misaligns no row, and cuts nothing that has to stay whole.
  claim if succeeds { is_safe_plan(chain, result) and loses_nothing(chain, result) }
  claim if succeeds { suits_every_layout(chain, result) }

  // It's refused only for a buffer that really wouldn't be suited.
  claim if fails Unsuited { buffer, offset } {
    is_really_unsuited(chain, plan, Unsuited { buffer, offset })
  }

  claim succeeds == is_turnable(chain, plan)
  claim if has_default_layouts(chain) { succeeds }
  claim never panics
  claim terminates

  if first_unsuited(chain, plan) is some(unsuited) { fail unsuited }

  offsets = List.filled_by(plan.offsets.size, buffer => offset_once_turned(plan, buffer))
  turned = Plan { ..plan, offsets }
  proof turned_plan_is_safe(chain, plan, turned)
  proof safe_plan_loses_nothing(chain, turned)
  turned
}

pub fn can_turn(chain: Chain, plan: Plan) -> Bool {
  proved require is_valid_plan(chain, plan)
  claim result == is_turnable(chain, plan)

  first_unsuited(chain, plan) is none
}

fn first_unsuited(chain: Chain, plan: Plan) -> Unsuited? {
  proved require is_valid_plan(chain, plan)
  claim (result is none) == is_turnable(chain, plan)
  claim if result is some(unsuited) { is_really_unsuited(chain, plan, unsuited) }

  for buffer in 0..plan.offsets.size {
    offset = offset_once_turned(plan, buffer)
    if not is_suited(chain.image(buffer), plan.region, offset) {
      return Unsuited { buffer, offset }
    }
  }

  none
}

fn offset_once_turned(plan: Plan, buffer: Size) -> Size {
  proved require buffer < plan.offsets.size
  claim result == turned_offset(plan, buffer)

  (plan.offsets[buffer] - plan.offsets[plan.offsets.size - 1]).floor_mod(plan.region)
}

// A buffer is suited where it is if it needn't move, whichever way it would go.
fn is_suited(image: Image, region: Size, offset: Size) -> Bool {
  proved require can_hold(region, image), offset < region <= max_region
  claim result == suits_layout(image, region, offset)

  prove moved_by(:forward, region, offset, 0) == offset
  extra_bytes(image, :forward, region, offset) == 0
}
