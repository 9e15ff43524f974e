// The limits on the region's size. It's a multiple of the chain's largest `align`, and it's never
// larger than the figure for separate input and output.
import ./chain { Align, Chain, max_bytes, max_region }
import ./passes { Pass }
import ./proofs/numbers { larger_align_is_multiple, multiple_of_multiple, rounds_to_least }
import ./rules { fits_every_align, has_default_layouts, is_separate_figure, size_apart }

// The size fits every `align`, and has room for each stage before any extra bytes.
pub spec fn is_possible_size(chain: Chain, passes: [Pass], region: Int) -> Bool {
  region > 0 and fits_every_align(chain, region) and every pass in passes { pass.needs <= region }
}

// Returns the memory that the chain would need if no stage's output overlapped its input.
pub fn separate_bytes(chain: Chain) -> Size {
  claim is_separate_figure(chain, result) and result <= max_region

  var most = 0
  for i, link in chain.links {
    invariant every j in 0..i { size_apart(chain.links[j].stage) <= most }
    invariant if i == 0 {
      most == 0
    } else {
      any j in 0..i { size_apart(chain.links[j].stage) == most }
    }

    most = max(most, link.stage.input.bytes() + link.stage.output.bytes())
  }

  align = largest_align(chain)
  proof multiple_of_multiple(max_region, max_bytes, align)
  proof rounds_to_least(most, align)
  most.round_up(align)
}

pub fn largest_align(chain: Chain) -> Align {
  claim every size: Int { fits_every_align(chain, size) == (size % result == 0) }
  claim if has_default_layouts(chain) { result == 1 }

  var largest = chain.input().align
  for i, link in chain.links {
    invariant largest >= chain.links[0].stage.input.align,
      every j in 0..i { largest >= chain.links[j].stage.output.align }
    invariant largest == chain.links[0].stage.input.align
      or any j in 0..i { largest == chain.links[j].stage.output.align }

    largest = max(largest, link.stage.output.align)
  }

  prove every size: Int {
    if size % largest == 0 { fits_every_align(chain, size) }
  } by {
    largest_align_decides(chain, largest, size)
  }

  largest
}

proof fn largest_align_decides(chain: Chain, largest: Align, size: Int) {
  require size % largest == 0, largest >= chain.links[0].stage.input.align
  require every link in chain.links { largest >= link.stage.output.align }
  claim fits_every_align(chain, size)

  prove every link in chain.links {
    size % link.stage.input.align == 0 and size % link.stage.output.align == 0
  } by {
    larger_align_is_multiple(largest, link.stage.input.align)
    larger_align_is_multiple(largest, link.stage.output.align)
  }
}
