import ./model
import ./parse
import ./sketches { InputSketch, RowSketch, StageSketch, WindowSketch }

fn stage_of(input: Str, settings: Str) -> Stage {
  parse.read_chain("input {input}\nstage s {settings}").links[0].stage
}

fn lead_of(input: Str, settings: Str, direction: Direction) -> Int {
  smallest_lead(stage_of(input, settings), direction).bytes
}

test "a stage that maps each pixel to one of the same size works in place" {
  expect smallest_lead(stage_of("320x240 pixel=3", ""), each(Direction.all))
    == Lead { bytes: 0, forced_by: none }
}

test "a centered 3x3 window needs a row and a pixel" {
  expect lead_of("320x240", "window=3 pad=1", each(Direction.all)) == 321
  expect smallest_lead(stage_of("320x240", "window=3 pad=1"), :forward).forced_by
    == Access { writer: Step { x: 0, y: 1 }, written: 320, reader: Step { x: 1, y: 1 }, read: 0 }
}

test "a window that only looks back works in place if the stage runs backward" {
  expect lead_of("320x240", "window=2 pad=1,1,0,0", :forward) == 321
  expect lead_of("320x240", "window=2 pad=1,1,0,0", :backward) == 0
}

test "a stage that triples its input needs the growth before its last step" {
  expect lead_of("320x240", "pixel=3", each(Direction.all)) == 2 * (320 * 240 - 1)
}

test "the largest numbers don't overflow" {
  direction = each(Direction.all)
  most = 1 << 30
  expect lead_of("32768x32768", "window=3 pad=1", direction) == 32769
  expect lead_of("1x1", "window={most}x1 pad={most - 1},0,{most - 1},0", direction) == most - 1
  expect lead_of("1x1 pixel={most}", "window={most} stride={most} pad={most - 1}", direction) == 0
}

// Tries every lead up to the reported one, and looks the forcing access up in the model.
fn expect_smallest(stage: Stage, direction: Direction) {
  lead = smallest_lead(stage, direction)
  steps = model.listed_steps(stage, direction)
  for bytes in 0..=lead.bytes {
    output_at = model.output_start(stage, direction, bytes)
    expect model.has_clash(steps, output_at) == (bytes < lead.bytes)
  }

  expect (lead.forced_by is none) == (lead.bytes == 0)
  access = lead.forced_by else return
  writer = steps.find_where(listed => listed.step == access.writer) else panic("no such writer")
  reader = steps.find_where(listed => listed.step == access.reader) else panic("no such reader")
  expect writer < reader
  expect steps[writer].writes.has(access.written) and steps[reader].reads.has(access.read)
  expect model.output_start(stage, direction, lead.bytes - 1) + access.written == access.read
}

test "the lead is the smallest that the model finds safe" (
  input: InputSketch,
  sketch: StageSketch,
  direction: Direction,
) {
  expect_smallest(sketch.stage(input.image()), direction)
}

test "so it is for every small stage with one row" {
  flat = WindowSketch { size: 1, stride: 1, before: 0, after: 0 }
  rows = [(1, 0), (1, 3), (2, 0), (3, 1)].map(((pixel, slack)) => RowSketch { pixel, slack })
  for across in small_windows() {
    for width in 1..=6 {
      for input_row in rows {
        for row in rows {
          input = InputSketch { width, height: 1, row: input_row }.image()
          stage = StageSketch { across, down: flat, row, direction: none }.stage(input)
          for direction in Direction.all { expect_smallest(stage, direction) }
        }
      }
    }
  }
}

fn small_windows() -> List<WindowSketch> {
  var windows = List<WindowSketch>()
  for size in 1..=4 {
    for stride in 1..=3 {
      for before in 0..size {
        for after in 0..size { windows.push(WindowSketch { size, stride, before, after }) }
      }
    }
  }

  windows
}
