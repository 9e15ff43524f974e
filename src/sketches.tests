// Makes a valid stage or chain from any generated numbers, for the tests to share.
import ./chain { Chain, Direction, Image, Link, Stage, Whole, Window }
import ./parse

pub type Side = Int where 1 <= it <= 9
pub type Few = Int where 1 <= it <= 5
pub type Spare = Int where 0 <= it <= 4

pub data WindowSketch { size: Few, stride: Few, before: Spare, after: Spare }
pub data RowSketch { pixel: Few, slack: Spare }
pub data InputSketch { width: Side, height: Side, row: RowSketch }

pub data StageSketch {
  across: WindowSketch,
  down: WindowSketch,
  row: RowSketch,
  direction: Direction?,
}

pub data ChainSketch { input: InputSketch, first: StageSketch, rest: [StageSketch?; 3] }

fn RowSketch.image(self, width: Int, height: Int) -> Image {
  Image { width, height, pixel: @pixel, row: width * @pixel + @slack }
}

pub fn InputSketch.image(self) -> Image { @row.image(@width, @height) }

// Returns a window that fits, and the number of places that it takes.
fn WindowSketch.fitted(self, length: Int) -> (Window, Int) {
  before = @before % @size
  after = @after % @size
  size = min(@size, before + length + after)
  var places = 0
  while places * @stride + size <= before + length + after { places += 1 }
  (Window { size, stride: @stride, before, after }, places)
}

pub fn StageSketch.stage(self, input: Image) -> Stage {
  (across, width) = @across.fitted(input.width)
  (down, height) = @down.fitted(input.height)
  Stage { input, output: @row.image(width, height), across, down }
}

pub fn ChainSketch.chain(self) -> Chain {
  var links = List<Link>(), image = @input.image()
  for sketch in [@first] + @rest.filter_map(next => next) {
    stage = sketch.stage(image)
    links.push(Link { name: "s{links.size}", stage, direction: sketch.direction })
    image = stage.output
  }

  Chain { links }
}

pub type Doublings = Int where 0 <= it <= 4

pub data LayoutSketch { doublings: Doublings, whole: Whole }

pub fn LayoutSketch.applied_to(self, image: Image) -> Image {
  align = 1 << @doublings
  var row = image.row
  while row % align != 0 { row += 1 }
  Image { ..image, row, align, whole: @whole }
}

// A chain whose buffers each have their own `align` and `whole`.
pub data LaidOutSketch { plain: ChainSketch, layouts: [LayoutSketch; 5] }

pub fn LaidOutSketch.chain(self) -> Chain {
  var links = List<Link>()
  for i, link in @plain.chain().links {
    input = @layouts[i].applied_to(link.stage.input)
    output = @layouts[i + 1].applied_to(link.stage.output)
    links.push(Link { ..link, stage: Stage { ..link.stage, input, output } })
  }

  Chain { links }
}

// Stages that keep their image's size, so that a long chain of them goes around the circle.
pub data BlurSketch {
  before: u8,
  after: u8,
  direction: Direction,
  pixel: Few?,
  layout: LayoutSketch?,
}

pub fn blur_chain(width: Int, height: Int, blurs: [BlurSketch]) -> Chain {
  var description = "input {width}x{height}"
  for blur in blurs {
    (before, after) = (Int(blur.before) % width, Int(blur.after) % width)
    description.add("\nstage s window={before + 1 + after}x1 pad={before},0,{after},0")
    description.add(" direction={blur.direction.name}")
    if blur.pixel is some(bytes) { description.add(" pixel={bytes}") }
    if blur.layout is some(layout) {
      description.add(" align={1 << layout.doublings} whole={layout.whole.name}")
    }
  }

  parse.read_chain(description)
}
