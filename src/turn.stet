// Turns a plan around its circular region, until the chain's result is at offset 0.
//
// The buffers keep their distances, so the plan stays safe. But address 0 and the region's end stay
// where they are, so a buffer may no longer suit its `align` or `whole`.
import ./chain { Chain }
import ./layout { extra_bytes }
import ./plan { Plan }

// The first buffer that the turned plan wouldn't suit, and where it would be. Buffer 0 is the
// chain's input.
pub data Unsuited { buffer: Size, offset: Size }

pub fn result_at_zero(chain: Chain, plan: Plan) -> Plan fails Unsuited {
  require plan.is_shaped_for(chain)

  result_at = plan.offsets[chain.links.size]
  var offsets = List<Size>()
  for buffer, unturned in plan.offsets {
    offset = (unturned - result_at).floor_mod(plan.region)

    // A buffer is suited where it is if it needn't move, whichever way it would go.
    if extra_bytes(chain.image(buffer), :forward, plan.region, offset) > 0 {
      fail Unsuited { buffer, offset }
    }

    offsets.push(offset)
  }

  Plan { ..plan, offsets }
}
