// What a chain of stages looks like, and which bytes each step of a stage reads and writes.
import ./rules { image_in, size_of, window_fits, writes }

// The check's labels have 30 bits for a byte's position in its buffer.
pub const max_bytes = 1 << 30

// No region is larger than two buffers.
pub const max_region = 2 * max_bytes

pub type Count = Int where 1 <= it <= max_bytes
pub type Padding = Int where 0 <= it <= max_bytes

// Forward is the order of addresses, and backward is its reverse.
pub type Direction = forward | backward

pub type Align = Int where 1 <= it <= max_bytes, it.is_power_of_two()

// What the region's end may not cut through. A row includes its slack.
pub type Whole = byte | pixel | row

// The layout of a buffer. `pixel` and `row` are in bytes, and a row may end with some slack. Every
// row has to start at an address that's a multiple of `align`.
pub data Image {
  width: Count,
  height: Count,
  pixel: Count,
  row: Count,
  align: Align = 1,
  whole: Whole = :byte,
} where width * pixel <= row, height * row <= max_bytes, row % align == 0

pub fn Image.bytes(self) -> Count {
  claim result == size_of(self)

  @height * @row
}

pub fn Image.slack(self) -> Padding { @row - @width * @pixel }

pub fn Image.limits_its_offset(self) -> Bool { @align > 1 or @whole is not :byte }

// How a window moves along one axis, in pixels. It may hang over the image's edges by `before` and
// `after`, where it reads nothing, but it always covers at least one real pixel.
pub data Window { size: Count, stride: Count = 1, before: Padding = 0, after: Padding = 0 }
  where before < size, after < size

// Returns how many places the window takes along `length` pixels, which is 0 if it doesn't fit.
pub fn Window.positions(self, length: Count) -> Int {
  claim result >= 0
  claim every position: Int {
    (0 <= position < result) == window_fits(self, position, length)
  }

  room = @before + length + @after - @size
  if room < 0 { 0 } else { room / @stride + 1 }
}

// From `start` up to, but not including, `end`.
pub data Span { start: Int, end: Int }

// Returns the real pixels that the window covers at a position.
pub fn Window.covers(self, position: Int, length: Count) -> Span {
  start = position * @stride - @before
  Span { start: max(start, 0), end: min(start + @size, length) }
}

// A stage takes one step for each pixel of its output. A step reads its window, and then writes.
pub data Stage { input: Image, output: Image, across: Window, down: Window }
  where output.width == across.positions(input.width), output.height == down.positions(input.height)

// A step is named by the output pixel that it makes.
pub data Step { x: Int, y: Int }

// Returns the bytes of an output row that the step in column x writes. The last takes the slack.
pub fn Image.written_in_row(self, x: Int) -> Span {
  Span { start: x * @pixel, end: if x == @width - 1 { @row } else { (x + 1) * @pixel } }
}

// Returns the step that writes a byte of this image.
pub fn Image.step_writing(self, byte: Int) -> Step {
  require 0 <= byte < @bytes()
  claim 0 <= result.x < @width and 0 <= result.y < @height and writes(self, result, byte)

  Step { x: min(byte % @row / @pixel, @width - 1), y: byte / @row }
}

// A stage as the user listed it. With no direction, the planner chooses one.
pub data Link { name: Text, stage: Stage, direction: Direction? = none }

pub data Chain { links: List<Link> }
  where links.size > 0,
    every i in 1..links.size { links[i].stage.input == links[i - 1].stage.output }

pub fn Chain.input(self) -> Image { @links[0].stage.input }

pub fn Chain.output(self) -> Image { @links[@links.size - 1].stage.output }

// Buffer 0 is the chain's input, and buffer n is the output of its nth stage.
pub fn Chain.image(self, buffer: Size) -> Image {
  require buffer <= @links.size
  claim result == image_in(self, buffer)

  if buffer == 0 { @input() } else { @links[buffer - 1].stage.output }
}
