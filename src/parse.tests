import ./model
import ./sketches { ChainSketch, LaidOutSketch }

const every_setting = """
  # A comment.
  input 10x8 pixel=2 row=24

  stage a window=3x5 stride=2x1 pad=1,2,0,3 pixel=3 row=16 direction=backward  # Another.
  stage b window=2 stride=2 pad=1 direction=any
  """

test "reads every setting" {
  expect read_chain(every_setting).links[0] == Link {
    name: "a",
    stage: Stage {
      input: Image { width: 10, height: 8, pixel: 2, row: 24 },
      output: Image { width: 5, height: 9, pixel: 3, row: 16 },
      across: Window { size: 3, stride: 2, before: 1, after: 0 },
      down: Window { size: 5, stride: 1, before: 2, after: 3 },
    },
    direction: :backward,
  }
}

test "one number stands for every side, and a stage keeps its input's pixel size" {
  link = read_chain(every_setting).links[1]
  window = Window { size: 2, stride: 2, before: 1, after: 1 }
  expect link.stage.across == window and link.stage.down == window
  expect link.stage.output == Image { width: 3, height: 5, pixel: 3, row: 9 }
  expect link.direction is none
}

fn description_of(chain: Chain) -> Text {
  input = chain.links[0].stage.input
  var text = "input {input.width}x{input.height} pixel={input.pixel} row={input.row}"
  text.add(" align={input.align} whole={input.whole.name}\n")
  for link in chain.links {
    (across, down, output) = (link.stage.across, link.stage.down, link.stage.output)
    direction = if link.direction is some(fixed) { fixed.name } else { "any" }
    text.add("stage {link.name} direction={direction} row={output.row} pixel={output.pixel}")
    text.add(" whole={output.whole.name} align={output.align}")
    text.add(" window={across.size}x{down.size} stride={across.stride}x{down.stride}")
    text.add(" pad={across.before},{down.before},{across.after},{down.after}\n")
  }

  text
}

test "any chain reads back from its description" (sketch: LaidOutSketch) {
  chain = each(sketch.plain.chain(), sketch.chain())
  expect read_chain(description_of(chain)) == chain
}

test "`align` and `whole` last until a line changes them, and the default row is rounded up" {
  chain = read_chain("""
    input 10x4 align=4 whole=row
    stage a
    stage b pixel=3 align=16
    stage c whole=pixel row=48
    stage d align=1
    """)
  expect model.images(chain).map(image => "{image.row} {image.align} {image.whole.name}")
    == ["12 4 row", "12 4 row", "32 16 row", "48 16 pixel", "30 1 pixel"]
}

type Length = Int where 1 <= it <= 4096
type Several = Int where 1 <= it <= 64

test "with no settings, any number of stages keep their input's pixels, and pack their rows" (
  width: Length,
  height: Length,
  pixel: Several,
  stages: Several,
) {
  image = Image { width, height, pixel, row: width * pixel }
  single = Window { size: 1, stride: 1, before: 0, after: 0 }
  stage = Stage { input: image, output: image, across: single, down: single }
  expect read_chain("input {width}x{height} pixel={pixel}" + "\nstage a".repeat(stages)).links
    == List.filled(stages, Link { name: "a", stage, direction: none })
}

test "names may repeat" {
  expect read_chain("input 4x2\nstage a\nstage a").links.map(link => link.name) == ["a", "a"]
}

test "accepts a file that was saved on Windows" {
  expect read_chain("\u{feff}input 4x2\r\nstage a\r\n") == read_chain("input 4x2\nstage a")
}

fn mistake_in(description: [u8]) -> Mistake? {
  _ = read_chain(description) catch mistake { return mistake }
  none
}

table LineEnd | characters: Str {
  lf          | "\n"
  cr_lf       | "\r\n"
  cr          | "\r"
}

data LineStyle { has_comment: Bool, end: LineEnd }

test "however its lines end, a chain is read whole, or refused where that's in doubt" (
  sketch: ChainSketch,
  styles: [LineStyle; 5],
) {
  lines = description_of(sketch.chain()).lines()
  var text = ""
  for i, line in lines {
    comment = if styles[i].has_comment { "# stage c #2 pixel=9" } else { "" }
    text.add("{line}{comment}{styles[i].end.characters}")
  }

  if styles[..lines.size - 1].find_where(style => style.end is :cr) is some(doubtful) {
    expect mistake_in(text)?.line == doubtful + 1
  } else {
    expect read_chain(text) == sketch.chain()
  }
}

test "a stage after a lone carriage return isn't taken for part of a comment" {
  expect mistake_in("input 8x4\nstage a  # First.\rstage b pixel=4\n")
    == Mistake { line: 2, problem: :lone_carriage_return }
}

test "a comment's first line break is named, and lines are still counted by LF" {
  expect mistake_in("input 8x4\n\u{c}\nstage a # \u{2029}\u{b}\n")
    == Mistake { line: 3, problem: :break_in_comment(:paragraph_separator) }
}

test "a lone 0x85 in a comment is no line break" {
  lone: [u8; 1] = [0x85]
  expect mistake_in(concat(["input 8x4\nstage a # ", lone, "stage b"])) is none
}

// Unicode's white space either prints as a gap, or is a tab, or breaks the line.
fn shows_as_two_lines(comment: [u8]) -> Bool {
  comment.utf8_lossy().chars.any(c => c.is_space() and c.is_unsafe_to_print() and c != '\t')
}

// The comment has no LF or CR, which the tests above cover.
fn expect_ignored_or_refused(before: Str, comment: [u8], after: Str) {
  description = concat([before, "#", comment, after])
  if shows_as_two_lines(comment) {
    expect mistake_in(description)?.line == before.count("\n") + 1
  } else {
    expect read_chain(description) == read_chain("{before}{after}")
  }
}

test "a character in a comment is refused if it's shown as a line break, and otherwise ignored" {
  for code in 0..=0xffff {
    character = Char.of(u32(code)) else continue
    if character is '\n' | '\r' { continue }
    expect_ignored_or_refused("input 8x4\nstage a ", "{character}stage b pixel=3", "\n")
  }
}

// Pieces of these make line breaks, other characters, and bytes that aren't UTF-8.
const comment_pieces: List<Text> = [
  "\u{2028}",
  "\u{2029}",
  "\u{85}",
  "\u{c}\u{b}",
  "Å",
  "…",
  "😅",
  "# a",
]

data Piece { which: u8, skipped: u8, dropped: u8 }

test "wherever a comment is, and whatever its bytes, it's ignored unless it's shown as two lines" (
  pieces: [Piece?; 4],
) {
  var comment = List<u8>()
  for piece in pieces.filter_map(piece => piece) {
    bytes = comment_pieces[Int(piece.which) % comment_pieces.size].bytes
    rest = bytes[Int(piece.skipped) % bytes.size..]
    comment.extend(rest[..rest.size - Int(piece.dropped) % rest.size])
  }

  (before, after) = each(
    ("", "\ninput 8x4\nstage a"),
    ("input 8x4 ", "\r\nstage a"),
    ("input 8x4\n\u{c}\nstage a", "\nstage b"),
    ("input 8x4\nstage a\n", ""),
  )
  expect_ignored_or_refused(before, comment, after)
}

fn problem_in_stage(rest: Str) -> Problem? { mistake_in("input 4x2\nstage {rest}")?.problem }

test "a chain is an input and then stages" {
  expect mistake_in("") == Mistake { line: none, problem: :no_stages }
  expect mistake_in("input 4x2") == Mistake { line: none, problem: :no_stages }
  expect mistake_in("\n# Hi\nstage a") == Mistake { line: 3, problem: :input_not_first }
  expect mistake_in("input 4x2\ninput 4x2") == Mistake { line: 2, problem: :stage_expected }
  expect mistake_in([0xff]) == Mistake { line: 1, problem: :not_utf8 }
  expect mistake_in("input {each("", "4", "0x2", "4x", "4x2x1")}")?.problem == :bad_size
  expect mistake_in("input 4x2 window=2")?.problem == :unknown_setting("window")
}

test "only the first mistake is reported" {
  expect mistake_in("input 4x2\nstage a b\nstage")
    == Mistake { line: 2, problem: :not_a_setting("b") }
}

test "refuses a stage that makes no sense" {
  expect problem_in_stage(each("", "window=2", "a\u{1b}")) == :bad_name
  expect problem_in_stage("a 3x3") == :not_a_setting("3x3")
  expect problem_in_stage("a pixel=1 pixel=1") == :repeated_setting("pixel")
  expect problem_in_stage("a pixel=2 row=7") == :row_too_short(8)
  expect problem_in_stage("a window={each("5x1", "1x3")}") == :window_too_large(4, 2)
}

test "padding is smaller than the window on every side" {
  pad = each("3,0,0,0", "0,2,0,0", "0,0,3,0", "0,0,0,2")
  expect problem_in_stage("a window=3x2 pad={pad}") == :padding_too_wide
  expect problem_in_stage("a window=3x2 pad=2,1,2,1") is none
}

test "refuses a bad value" {
  key = each("window", "stride", "pad", "pixel", "row", "align", "whole", "direction")
  value = each("", "-1", "1,1", "0x1", "up", "1073741825", "99999999999999999999")
  expect problem_in_stage("a {key}={value}") is some(:bad_value(named, _)) and named == key
}

test "`align` is a power of two, and a given row is a multiple of it" {
  value = each("0", "3", "12", "2147483648")
  expect mistake_in("input 4x2 align={value}")
    is some(Mistake { line: some(1), problem: :bad_value("align", _) })
  expect mistake_in("input 4x2 align=4 row=6") == Mistake { line: 1, problem: :row_not_aligned(4) }
  expect mistake_in("input 4x2 align=8\nstage a row=4")
    == Mistake { line: 2, problem: :row_not_aligned(8) }
}

test "the limit of 1 GiB counts the rounded rows" {
  expect mistake_in("input 1x1 align={max_bytes}\nstage a") is none
  expect mistake_in("input 32767x32769\nstage a") is none
  expect mistake_in("input 32767x32769\nstage a align=2")
    == Mistake { line: 2, problem: :buffer_too_large }
  expect mistake_in("input 1x2 align={max_bytes}")?.problem == :buffer_too_large
}

test "a buffer may take 1 GiB and no more" {
  expect mistake_in("input 32768x32768\nstage a") is none
  expect mistake_in("input 32768x32769")?.problem == :buffer_too_large
  expect mistake_in("input {max_bytes}x{max_bytes} pixel={max_bytes}")?.problem == :buffer_too_large
  expect problem_in_stage("a window={max_bytes} pad={max_bytes - 1}") == :buffer_too_large
}

test "a damaged description is read or refused, without a panic" (position: u16, new_byte: u8?) {
  var description = copy every_setting.bytes
  at = Int(position) % description.size
  if new_byte is some(byte) { description[at] = byte } else { description.truncate(at) }
  _ = mistake_in(description)
}
