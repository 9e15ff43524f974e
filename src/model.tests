// A slow, plain model of the whole program. It lists every access, and tries every size and offset.
// It shares the program's records, but none of its code, so that one slip can't change both.
import ./chain { Chain, Direction, Image, Stage, Step }
import ./check { Lost }
import ./passes { Pass }
import ./plan { Plan }
import ./turn { Unsuited }

// One step, with the input bytes that it reads and the output bytes that it then writes.
pub data ListedStep { step: Step, reads: List<Int>, writes: List<Int> }

pub fn listed_steps(stage: Stage, direction: Direction) -> List<ListedStep> {
  var all = List<ListedStep>()
  for y in 0..stage.output.height {
    for x in 0..stage.output.width {
      step = Step { x, y }
      all.push(ListedStep {
        step,
        reads: bytes_read(stage, step),
        writes: bytes_written(stage, step),
      })
    }
  }

  if direction is :backward { all.reverse() }
  all
}

fn bytes_read(stage: Stage, step: Step) -> List<Int> {
  input = stage.input
  var bytes = List<Int>()
  for j in 0..stage.down.size {
    for i in 0..stage.across.size {
      x = step.x * stage.across.stride - stage.across.before + i
      y = step.y * stage.down.stride - stage.down.before + j
      if not (0 <= x < input.width and 0 <= y < input.height) { continue }
      for byte in 0..input.pixel { bytes.push(y * input.row + x * input.pixel + byte) }
    }
  }

  bytes
}

fn bytes_written(stage: Stage, step: Step) -> List<Int> {
  output = stage.output
  start = step.y * output.row + step.x * output.pixel
  size = if step.x + 1 < output.width { output.pixel } else { output.row - step.x * output.pixel }
  List.filled_by(size, i => start + i)
}

pub fn size_of(image: Image) -> Int { image.height * image.row }

// The chain's input, and then each stage's output.
pub fn images(chain: Chain) -> List<Image> {
  [chain.links[0].stage.input] + chain.links.map(link => link.stage.output)
}

// Where a lead puts the output's first byte, if the input's first byte is at 0.
pub fn output_start(stage: Stage, direction: Direction, lead: Int) -> Int {
  if direction is :forward { -lead } else { size_of(stage.input) + lead - size_of(stage.output) }
}

// Whether a step reads an address that an earlier step wrote, with the input at 0. The addresses
// wrap if there's a `region`.
pub fn has_clash(steps: [ListedStep], output_at: Int, region: Int? = none) -> Bool {
  var written = Set<Int>()
  for listed in steps {
    if listed.reads.any(byte => written.has(wrapped(byte, region))) { return true }
    for byte in listed.writes { written.add(wrapped(output_at + byte, region)) }
  }

  false
}

fn wrapped(address: Int, region: Int?) -> Int {
  if region is some(size) { address.floor_mod(size) } else { address }
}

// Whether the stage can run with this pass's lead in a region of this size.
pub fn runs_in(region: Int, stage: Stage, pass: Pass) -> Bool {
  output_at = output_start(stage, pass.direction, pass.lead.bytes)
  region >= max(size_of(stage.input), size_of(stage.output))
    and not has_clash(listed_steps(stage, pass.direction), output_at, region)
}

// Whether any stage has a clash at the plan's offsets.
pub fn plan_has_clash(chain: Chain, plan: Plan) -> Bool {
  for i, link in chain.links {
    steps = listed_steps(link.stage, plan.passes[i].direction)
    if has_clash(steps, plan.offsets[i + 1] - plan.offsets[i], plan.region) { return true }
  }

  false
}

// The bytes from the edge of the input at which a stage begins, through the farthest that it reads.
pub fn reach(stage: Stage, direction: Direction) -> Int {
  var farthest = 0
  for listed in listed_steps(stage, direction) {
    for byte in listed.reads {
      farthest =
        max(farthest, if direction is :forward { byte + 1 } else { size_of(stage.input) - byte })
    }
  }

  farthest
}

// Whether every row is aligned, and every row or pixel that has to stay whole ends in the region.
pub fn suits_layout(image: Image, region: Int, offset: Int) -> Bool {
  for y in 0..image.height {
    row_at = (offset + y * image.row).floor_mod(region)
    if row_at % image.align != 0 { return false }
    if image.whole is :row and row_at + image.row > region { return false }
    if image.whole is not :pixel { continue }
    for x in 0..image.width {
      if (row_at + x * image.pixel) % region + image.pixel > region { return false }
    }
  }

  true
}

pub fn unsuited_buffers(chain: Chain, plan: Plan) -> List<Unsuited> {
  var unsuited = List<Unsuited>()
  for buffer, image in images(chain) {
    offset = plan.offsets[buffer]
    if not suits_layout(image, plan.region, offset) { unsuited.push(Unsuited { buffer, offset }) }
  }

  unsuited
}

// The byte that lands at address 0, other than the first.
pub fn wrapping_byte(image: Image, region: Int, offset: Int) -> Int? {
  for byte in 1..size_of(image) {
    if (offset + byte) % region == 0 { return byte }
  }

  none
}

// Moves an output away from its input a byte at a time, until it suits its layout.
pub fn fewest_extra(image: Image, direction: Direction, region: Int, offset: Int) -> Int {
  away = if direction is :forward { -1 } else { 1 }
  var extra = 0
  while not suits_layout(image, region, offset + away * extra) { extra += 1 }
  extra
}

fn fits_every_align(chain: Chain, region: Int) -> Bool {
  images(chain).all(image => region % image.align == 0)
}

pub fn separate_bytes(chain: Chain) -> Int {
  var separate = 0
  for link in chain.links {
    separate = max(separate, size_of(link.stage.input) + size_of(link.stage.output))
  }

  while not fits_every_align(chain, separate) { separate += 1 }
  separate
}

// Places the outputs in order, or alternately, by moving each one a byte at a time. Only the
// directions and leads come from `passes`.
fn placed(chain: Chain, passes: [Pass], region: Int, is_alternating: Bool) -> Plan {
  var plan = Plan { region, passes: [], offsets: [0] }
  for i, link in chain.links {
    (stage, direction, lead) = (link.stage, passes[i].direction, passes[i].lead)
    (input_bytes, output_bytes) = (size_of(stage.input), size_of(stage.output))
    var extra = 0
    loop {
      offset =
        (plan.offsets[i] + output_start(stage, direction, lead.bytes + extra)).floor_mod(region)
      is_there = if not is_alternating {
        suits_layout(stage.output, region, offset)
      } else if i % 2 == 0 {
        offset + output_bytes == region
      } else {
        offset == 0
      }

      if is_there {
        plan.offsets.push(offset)
        break
      }

      extra += 1
    }

    needs = max(max(input_bytes, output_bytes), lead.bytes + extra + reach(stage, direction))
    plan.passes.push(Pass { direction, lead, extra, needs })
  }

  plan
}

// Tries every size that holds each buffer, as the rules for placing say.
pub fn smallest_plan(chain: Chain, passes: [Pass]) -> Plan {
  var largest = 0
  for image in images(chain) { largest = max(largest, size_of(image)) }

  separate = separate_bytes(chain)
  for region in largest..=separate {
    if not fits_every_align(chain, region) { continue }
    plan = placed(chain, passes, region, is_alternating: false)
    if plan.passes.all(pass => pass.needs <= region) { return plan }
  }

  placed(chain, passes, separate, is_alternating: true)
}

// Moves every buffer on by a byte at a time, until the result is at 0.
pub fn turned(plan: Plan) -> Plan {
  var offsets = copy plan.offsets
  while offsets.last() != 0 {
    for edit offset in offsets {
      offset = if offset + 1 == plan.region { 0 } else { offset + 1 }
    }
  }

  Plan { ..plan, offsets }
}

pub fn can_turn(chain: Chain, plan: Plan) -> Bool {
  unsuited_buffers(chain, turned(plan)).is_empty()
}

// The smallest plan that will do, or else the smallest of all. The sort keeps ties in their order.
pub fn choice(chain: Chain, plans: [Plan], should_turn: Bool) -> Plan {
  by_size = plans.sorted_by(plan => plan.region)
  by_size.first_where(plan => not should_turn or can_turn(chain, plan)) else by_size[0]
}

// Runs a plan with labels that never repeat, and tests every read of every step.
pub fn losses(chain: Chain, plan: Plan) -> List<Lost> {
  var memory = List.filled(plan.region, (-1, -1)), lost = List<Lost>()
  for byte in 0..size_of(chain.links[0].stage.input) {
    memory[(plan.offsets[0] + byte) % plan.region] = (0, byte)
  }

  for i, link in chain.links {
    for listed in listed_steps(link.stage, plan.passes[i].direction) {
      for byte in listed.reads {
        if memory[(plan.offsets[i] + byte) % plan.region] != (i, byte) {
          lost.push(Lost { buffer: i, byte, reader: listed.step })
        }
      }

      for byte in listed.writes {
        memory[(plan.offsets[i + 1] + byte) % plan.region] = (i + 1, byte)
      }
    }
  }

  last = chain.links.size
  for byte in 0..size_of(chain.links[last - 1].stage.output) {
    if memory[(plan.offsets[last] + byte) % plan.region] != (last, byte) {
      lost.push(Lost { buffer: last, byte, reader: none })
    }
  }

  lost
}
