// Reads the description of a chain. README.md gives the format.
import ./chain {
  Align, Chain, Count, Direction, Image, Link, Padding, Stage, Whole, Window, max_bytes,
}

// Besides LF and CR, these are what an editor may show as a line break.
pub table LineBreak   | character: Char | title: Str {
  vertical_tab        | '\u{b}'         | "U+000B (vertical tab)"
  form_feed           | '\u{c}'         | "U+000C (form feed)"
  next_line           | '\u{85}'        | "U+0085 (next line)"
  line_separator      | '\u{2028}'      | "U+2028 (line separator)"
  paragraph_separator | '\u{2029}'      | "U+2029 (paragraph separator)"
}

pub type Problem =
  | not_utf8
  | lone_carriage_return
  | break_in_comment(LineBreak)
  | input_not_first
  | stage_expected
  | no_stages
  | bad_name
  | bad_size
  | not_a_setting(Text)
  | unknown_setting(Text)
  | repeated_setting(Text)
  | bad_value(key: Text, expected: Text)
  | row_too_short(needed: Int)
  | row_not_aligned(align: Int)
  | padding_too_wide
  | window_too_large(width: Int, height: Int)
  | buffer_too_large

Problem is Shown {
  fn text(self) -> Text {
    match self {
      :not_utf8 => "this isn't UTF-8"
      :lone_carriage_return => "a line has to end with LF or CR LF, and not with CR alone"
      :break_in_comment(found) =>
        "a comment can't hold {found.title}, which an editor may show as a line break"
      :input_not_first => "a chain begins with its input, as in `input 320x240`"
      :stage_expected => "expected a stage, as in `stage blur window=3x3`"
      :no_stages => "a chain needs an input and at least one stage"
      :bad_name => "a stage needs a printable name before its settings"
      :bad_size => "the input needs a size such as 320x240, with each side from 1 to {max_bytes}"
      :not_a_setting(word) => "expected KEY=VALUE, but found `{word}`"
      :unknown_setting(key) => "this line has no setting called `{key}`"
      :repeated_setting(key) => "`{key}` is given twice"
      :bad_value(key, expected) => "`{key}` has to be {expected}"
      :row_too_short(needed) => "`row` is too short for its pixels, which take {needed} bytes"
      :row_not_aligned(align) => "`row` has to be a multiple of `align`, which is {align}"
      :padding_too_wide => "`pad` has to be smaller than the window"
      :window_too_large(width, height) => "the window doesn't fit in its {width}x{height} input"
      :buffer_too_large => "this buffer would be larger than 1 GiB"
    }
  }
}

// There's no line if the description as a whole is at fault.
pub data Mistake { line: Int?, problem: Problem }

pub Mistake is Shown {
  fn text(self) -> Text {
    if @line is some(number) { "line {number}: {@problem}" } else { "{@problem}" }
  }
}

pub fn read_chain(description: [u8]) -> Chain fails Mistake {
  claim never panics
  claim terminates

  var latest: Image? = none, links = List<Link>(), number = 0
  for line in (description.strip_prefix("\u{feff}") else description).split('\n') {
    invariant is_linked(links, latest)

    number += 1
    read_line(line, edit latest, edit links) catch problem {
      fail Mistake { line: number, problem }
    }
  }

  if links.is_empty() { fail Mistake { line: none, problem: :no_stages } }
  Chain { links }
}

// Each stage reads the output of the one before it, and so will the next.
spec fn is_linked(links: [Link], latest: Image?) -> Bool {
  every i in 1..links.size { links[i].stage.input == links[i - 1].stage.output }
    and (links.size == 0 or latest == links[links.size - 1].stage.output)
}

// `latest` is the image that the next stage will read.
fn read_line(line: [u8], edit latest: Image?, edit links: List<Link>) fails Problem {
  claim if is_linked(old links, old latest) { is_linked(links, latest) }

  // An editor may show a lone CR as a line break, and then a comment would hide the lines after it.
  if line.trim().has('\r') { fail :lone_carriage_return }

  (before_comment, comment) = line.cut('#')
  if comment is some(bytes) and first_break(bytes) is some(found) { fail :break_in_comment(found) }

  text = before_comment.utf8() else fail :not_utf8
  words = text.words().list()
  if words.is_empty() { return }

  if latest is some(input) {
    link = read_stage(words, input)
    latest = link.stage.output
    links.push(link)
  } else {
    latest = read_input(words)
  }
}

// A comment needn't be UTF-8, and bytes that aren't are no line break.
fn first_break(comment: [u8]) -> LineBreak? {
  for at in 0..comment.size {
    (character, _) = comment.decode_char(at) else continue
    if LineBreak.all.first_where(each => each.character == character) is some(found) {
      return found
    }
  }

  none
}

fn read_input(words: [Str]) -> Image fails Problem {
  if words.first() != "input" { fail :input_not_first }
  size = words.get(1) else fail :bad_size
  (width, height) = pair(size) else fail :bad_size
  settings = read_settings(words[2..], ["pixel", "row", "align", "whole"])
  settings.image(width, height, previous: none)
}

fn read_stage(words: [Str], input: Image) -> Link fails Problem {
  if words.first() != "stage" { fail :stage_expected }
  name = words.get(1) else fail :bad_name
  if name.has('=') or name.chars.any(c => c.is_unsafe_to_print()) { fail :bad_name }
  settings = read_settings(words[2..], [
    "window", "stride", "pad", "pixel", "row", "align", "whole", "direction",
  ])

  (across, down) = settings.windows()
  width = across.positions(input.width)
  height = down.positions(input.height)
  if width == 0 or height == 0 { fail :window_too_large(input.width, input.height) }

  output = settings.image(width, height, previous: input)
  Link { name, stage: Stage { input, output, across, down }, direction: settings.direction() }
}

// The KEY=VALUE words of one line.
type Settings { values: Map<Text, Text> }

fn read_settings(words: [Str], keys: [Str]) -> Settings fails Problem {
  var values = Map<Text, Text>()
  for word in words {
    (key, some(value)) = word.cut('=') else fail :not_a_setting(word)
    if not keys.has(key) { fail :unknown_setting(key) }
    if values.has(key) { fail :repeated_setting(key) }
    values[key] = value
  }

  Settings { values }
}

// `previous` is the line before's image, which gives the defaults.
fn Settings.image(self, width: Int, height: Int, previous: Image?) -> Image fails Problem {
  require width >= 1, height >= 1

  if width > max_bytes or height > max_bytes { fail :buffer_too_large }
  pixel = @bytes("pixel") else previous?.pixel else 1
  align = @align() else previous?.align else 1
  whole = @whole() else previous?.whole else Whole.byte
  packed = width * pixel
  row = @bytes("row") else packed.round_up(align)
  if row < packed { fail :row_too_short(packed) }
  if row % align != 0 { fail :row_not_aligned(align) }
  if row > max_bytes or height * row > max_bytes { fail :buffer_too_large }
  Image { width, height, pixel, row, align, whole }
}

// Returns the window's movement across the image, and down it.
fn Settings.windows(self) -> (Window, Window) fails Problem {
  (width, height) = @extent("window")
  (stride_x, stride_y) = @extent("stride")
  [left, top, right, bottom] = @padding()
  if max(left, right) >= width or max(top, bottom) >= height { fail :padding_too_wide }

  across = Window { size: width, stride: stride_x, before: left, after: right }
  down = Window { size: height, stride: stride_y, before: top, after: bottom }
  (across, down)
}

fn Settings.bytes(self, key: Str) -> Count? fails Problem {
  value = try @values.get(key)
  bytes = count(value) else fail :bad_value(key, "a number of bytes from 1 to {max_bytes}")
  bytes
}

fn Settings.align(self) -> Align? fails Problem {
  value = try @values.get("align")
  align = alignment(value) else fail :bad_value("align", "a power of two from 1 to {max_bytes}")
  align
}

fn Settings.whole(self) -> Whole? fails Problem {
  value = try @values.get("whole")
  whole = Whole.from_name(value) else fail :bad_value("whole", "byte, pixel or row")
  whole
}

fn Settings.extent(self, key: Str) -> (Count, Count) fails Problem {
  value = @values.get(key) else return (1, 1)
  if count(value) is some(side) { return (side, side) }
  pair(value) else fail :bad_value(key, "N or WIDTHxHEIGHT, each from 1 to {max_bytes}")
}

fn Settings.padding(self) -> [Padding; 4] fails Problem {
  value = @values.get("pad") else return [0; 4]
  sides(value) else fail :bad_value("pad", "N or LEFT,TOP,RIGHT,BOTTOM, each from 0 to {max_bytes}")
}

fn Settings.direction(self) -> Direction? fails Problem {
  value = try @values.get("direction")
  if value == "any" { return none }
  direction =
    Direction.from_name(value) else fail :bad_value("direction", "forward, backward or any")
  direction
}

fn count(text: Str) -> Count? { Count.of(try text.parse_digits(10)) }

fn alignment(text: Str) -> Align? { Align.of(try text.parse_digits(10)) }

fn padding(text: Str) -> Padding? { Padding.of(try text.parse_digits(10)) }

fn pair(text: Str) -> (Count, Count)? {
  (first, second) = text.cut('x')
  (try count(first), try count(try second))
}

fn sides(text: Str) -> [Padding; 4]? {
  if padding(text) is some(each_side) { return [each_side; 4] }
  [left, top, right, bottom] = text.split(',').list() else return none
  [try padding(left), try padding(top), try padding(right), try padding(bottom)]
}
