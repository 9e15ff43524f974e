// Words a plan, and the result of its check, for the user.
import unicode
import ./chain { Chain, Image, Step }
import ./check { Lost }
import ./passes { Pass }
import ./plan { Plan }
import ./region { separate_bytes }
import ./rules { size_of }
import ./turn { Unsuited }

pub fn plan_text(chain: Chain, plan: Plan) -> Text {
  require plan.is_shaped_for(chain)

  // The two figures that are printed first are the ones that `plan_candidate` compares in its
  // claims.
  spec apart = separate_bytes(chain)
  claim result.starts_with(
    "Region size in bytes: {plan.region} (separate input and output would need {apart})\n"
  )

  separate = separate_bytes(chain)
  sections = [
    "Region size in bytes: {plan.region} (separate input and output would need {separate})\n",
    buffer_table(chain, plan),
    stage_table(chain, plan),
    forcing_accesses(chain, plan),
  ]
  sections.join("\n")
}

pub fn passed_text(steps: Int) -> Text {
  "Check passed: in {steps.with_noun("step", "steps")} on labeled bytes, no needed byte was lost.\n"
}

pub fn failed_text(chain: Chain, lost: Lost) -> Text {
  require lost.buffer <= chain.links.size

  what = "Check FAILED: byte {lost.byte} of buffer \"{buffer_name(chain, lost.buffer)}\""
  if lost.reader is some(step) {
    "{what} was written over before {step_text(step)} read it.\n"
  } else {
    "{what} is missing from the result.\n"
  }
}

pub fn unsuited_text(chain: Chain, unsuited: Unsuited) -> Text {
  require unsuited.buffer <= chain.links.size

  (name, image) = (buffer_name(chain, unsuited.buffer), chain.image(unsuited.buffer))
  what = "--result-at-zero would put buffer \"{name}\" at offset {unsuited.offset}"
  if unsuited.offset % image.align != 0 {
    "{what}, which breaks its `align={image.align}`"
  } else {
    "{what}, where the region's end breaks its `whole={image.whole.name}`"
  }
}

// A stage and its output share a name. It's numbered, since a chain may use one name twice.
fn buffer_name(chain: Chain, buffer: Size) -> Text {
  require buffer <= chain.links.size

  if buffer == 0 { "input" } else { "{buffer} {chain.links[buffer - 1].name}" }
}

// A table pads every row to its widest name, so one long name would be paid for on every line.
const max_name_columns = 32

fn name_cell(chain: Chain, buffer: Size) -> Text {
  require buffer <= chain.links.size

  unicode.truncate(buffer_name(chain, buffer), max_name_columns)
}

fn step_text(step: Step) -> Text { "step ({step.x},{step.y})" }

fn buffer_table(chain: Chain, plan: Plan) -> Text {
  require plan.is_shaped_for(chain)

  var rows: List<List<Text>> = [["Buffer", "Size", "Pixel", "Row", "Bytes", "Offset", "Wraps at"]]
  for buffer, offset in plan.offsets {
    rows.push([name_cell(chain, buffer)] + buffer_cells(chain.image(buffer), offset, plan.region))
  }

  unicode.format_table(rows, [:left, :right, :right, :right, :right, :right, :right])
}

fn buffer_cells(image: Image, offset: Size, region: Size) -> List<Text> {
  size = "{image.width}x{image.height}"
  wraps_at = if wrapping_byte(image, offset, region) is some(byte) { "{byte}" } else { "-" }
  [size, "{image.pixel}", "{image.row}", "{image.bytes()}", "{offset}", wraps_at]
}

// Returns the byte of a buffer that lands at address 0, if the buffer crosses the region's end.
fn wrapping_byte(image: Image, offset: Size, region: Size) -> Int? {
  // Firmware that goes back to address 0 at this byte, and at no other, finds every byte.
  claim if offset < region and size_of(image) <= region {
    every byte in 0..size_of(image) {
      (offset + byte) % region
        == if result is some(wrap) and byte >= wrap { byte - wrap } else { offset + byte }
    }
  }

  // A buffer that doesn't cross the end isn't said to.
  claim if offset < region and result is some(wrap) { 0 < wrap < size_of(image) }

  if offset + image.bytes() > region { region - offset } else { none }
}

fn stage_table(chain: Chain, plan: Plan) -> Text {
  require plan.is_shaped_for(chain)

  has_extra = chain.input().limits_its_offset()
    or chain.links.any(link => link.stage.output.limits_its_offset())
  var rows: List<List<Text>> = [["Stage", "Direction", "Lead"]]
  if has_extra { rows[0].push("Extra") }
  rows[0].push("Needs")
  for i, pass in plan.passes {
    var row: List<Text> = [name_cell(chain, i + 1), pass.direction.name, "{pass.lead.bytes}"]
    if has_extra { row.push("{pass.extra}") }
    row.push("{pass.needs}")
    rows.push(row)
  }

  unicode.format_table(rows, [:left, :left, :right, :right, :right])
}

fn forcing_accesses(chain: Chain, plan: Plan) -> Text {
  require plan.is_shaped_for(chain)

  var text = "What forces each lead\n"
  for i, pass in plan.passes {
    is_in_place = plan.offsets[i + 1] == plan.offsets[i]
    text.add("{buffer_name(chain, i + 1)}: {reason(pass, is_in_place)}\n")
  }

  text
}

fn reason(pass: Pass, is_in_place: Bool) -> Text {
  access = pass.lead.forced_by else {
    if pass.extra > 0 {
      return "nothing, though its output is moved to suit the layout."
    }

    if is_in_place { return "nothing, since it works in place." }

    // The stage runs backward, and its buffers differ in size.
    return "nothing, since its output can end where its input ends."
  }

  write = "{step_text(access.writer)} would write output byte {access.written}"
  read = "input byte {access.read}, which {step_text(access.reader)} still has to read"
  "with a lead of {pass.lead.bytes - 1}, {write}\n    over {read}."
}
