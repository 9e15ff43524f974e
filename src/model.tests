// A slow, plain model of a stage that lists every access, and small stages to compare it on. It
// shares the program's records, but none of its arithmetic.
import ./chain { Chain, Direction, Image, Link, Stage, Step, Whole, Window }

// One step, with the input bytes that it reads and the output bytes that it then writes.
pub data ListedStep { step: Step, reads: List<Int>, writes: List<Int> }

pub fn listed_steps(stage: Stage, direction: Direction) -> List<ListedStep> {
  var all = List<ListedStep>()
  for y in 0..stage.output.height {
    for x in 0..stage.output.width {
      step = Step { x, y }
      all.push(ListedStep {
        step,
        reads: bytes_read(stage, step),
        writes: bytes_written(stage, step),
      })
    }
  }

  if direction is :backward { all.reverse() }
  all
}

fn bytes_read(stage: Stage, step: Step) -> List<Int> {
  input = stage.input
  var bytes = List<Int>()
  for j in 0..stage.down.size {
    for i in 0..stage.across.size {
      x = step.x * stage.across.stride - stage.across.before + i
      y = step.y * stage.down.stride - stage.down.before + j
      if not (0 <= x < input.width and 0 <= y < input.height) { continue }
      for byte in 0..input.pixel { bytes.push(y * input.row + x * input.pixel + byte) }
    }
  }

  bytes
}

fn bytes_written(stage: Stage, step: Step) -> List<Int> {
  output = stage.output
  start = step.y * output.row + step.x * output.pixel
  size = if step.x + 1 < output.width { output.pixel } else { output.row - step.x * output.pixel }
  List.filled_by(size, i => start + i)
}

pub fn size_of(image: Image) -> Int { image.height * image.row }

// Where a lead puts the output's first byte, if the input's first byte is at 0.
pub fn output_start(stage: Stage, direction: Direction, lead: Int) -> Int {
  if direction is :forward { -lead } else { size_of(stage.input) + lead - size_of(stage.output) }
}

// Whether a step reads an address that an earlier step wrote, with the input at 0. The addresses
// wrap if there's a `region`.
pub fn has_clash(steps: [ListedStep], output_at: Int, region: Int? = none) -> Bool {
  var written = Set<Int>()
  for listed in steps {
    if listed.reads.any(byte => written.has(wrapped(byte, region))) { return true }
    for byte in listed.writes { written.add(wrapped(output_at + byte, region)) }
  }

  false
}

fn wrapped(address: Int, region: Int?) -> Int {
  if region is some(size) { address.floor_mod(size) } else { address }
}

// The bytes from the edge of the input at which a stage begins, through the farthest that it reads.
pub fn reach(stage: Stage, direction: Direction) -> Int {
  var farthest = 0
  for listed in listed_steps(stage, direction) {
    for byte in listed.reads {
      farthest =
        max(farthest, if direction is :forward { byte + 1 } else { size_of(stage.input) - byte })
    }
  }

  farthest
}

// Whether every row is aligned, and every row or pixel that has to stay whole ends in the region.
pub fn suits_layout(image: Image, region: Int, offset: Int) -> Bool {
  for y in 0..image.height {
    row_at = (offset + y * image.row).floor_mod(region)
    if row_at % image.align != 0 { return false }
    if image.whole is :row and row_at + image.row > region { return false }
    if image.whole is not :pixel { continue }
    for x in 0..image.width {
      if (row_at + x * image.pixel) % region + image.pixel > region { return false }
    }
  }

  true
}

// Moves an output away from its input a byte at a time, until it suits its layout.
pub fn fewest_extra(image: Image, direction: Direction, region: Int, offset: Int) -> Int {
  away = if direction is :forward { -1 } else { 1 }
  var extra = 0
  while not suits_layout(image, region, offset + away * extra) { extra += 1 }
  extra
}

// What follows turns any generated numbers into a valid stage or chain.

pub type Side = Int where 1 <= it <= 9
pub type Few = Int where 1 <= it <= 5
pub type Spare = Int where 0 <= it <= 4

pub data WindowSketch { size: Few, stride: Few, before: Spare, after: Spare }
pub data RowSketch { pixel: Few, slack: Spare }
pub data InputSketch { width: Side, height: Side, row: RowSketch }

pub data StageSketch {
  across: WindowSketch,
  down: WindowSketch,
  row: RowSketch,
  direction: Direction?,
}

pub data ChainSketch { input: InputSketch, first: StageSketch, rest: [StageSketch?; 3] }

fn RowSketch.image(self, width: Int, height: Int) -> Image {
  Image { width, height, pixel: @pixel, row: width * @pixel + @slack }
}

pub fn InputSketch.image(self) -> Image { @row.image(@width, @height) }

// Returns a window that fits, and the number of places that it takes.
fn WindowSketch.fitted(self, length: Int) -> (Window, Int) {
  before = @before % @size
  after = @after % @size
  size = min(@size, before + length + after)
  var places = 0
  while places * @stride + size <= before + length + after { places += 1 }
  (Window { size, stride: @stride, before, after }, places)
}

pub fn StageSketch.stage(self, input: Image) -> Stage {
  (across, width) = @across.fitted(input.width)
  (down, height) = @down.fitted(input.height)
  Stage { input, output: @row.image(width, height), across, down }
}

pub fn ChainSketch.chain(self) -> Chain {
  var links = List<Link>(), image = @input.image()
  for sketch in [@first] + @rest.filter_map(next => next) {
    stage = sketch.stage(image)
    links.push(Link { name: "s{links.size}", stage, direction: sketch.direction })
    image = stage.output
  }

  Chain { links }
}

pub type Doublings = Int where 0 <= it <= 4

pub data LayoutSketch { doublings: Doublings, whole: Whole }

pub fn LayoutSketch.applied_to(self, image: Image) -> Image {
  align = 1 << @doublings
  var row = image.row
  while row % align != 0 { row += 1 }
  Image { ..image, row, align, whole: @whole }
}

// A chain whose buffers each have their own `align` and `whole`.
pub data LaidOutSketch { plain: ChainSketch, layouts: [LayoutSketch; 5] }

pub fn LaidOutSketch.chain(self) -> Chain {
  var links = List<Link>()
  for i, link in @plain.chain().links {
    input = @layouts[i].applied_to(link.stage.input)
    output = @layouts[i + 1].applied_to(link.stage.output)
    links.push(Link { ..link, stage: Stage { ..link.stage, input, output } })
  }

  Chain { links }
}
