import ./chain { Link }
import ./model
import ./parse
import ./plan { candidates, plan_candidate }
import ./sketches { ChainSketch, LaidOutSketch }
import ./turn { result_at_zero }

test "a buffer wraps only if it passes the region's end" {
  image = Image { width: 4, height: 2, pixel: 1, row: 5 }
  (offset, wraps_at) = each((0, "-"), (9, "-"), (10, "-"), (11, "9"), (12, "8"), (19, "1"))
  expect buffer_cells(image, offset, region: 20) == ["4x2", "1", "5", "10", "{offset}", wraps_at]
}

test "a buffer that fills the region wraps unless it's at 0" {
  image = Image { width: 4, height: 2, pixel: 1, row: 5 }
  (offset, wraps_at) = each((0, "-"), (1, "9"))
  expect buffer_cells(image, offset, region: 10).last() == wraps_at
}

// Returns the lines of one section of a printed plan, without its heading, and with single spaces.
fn section(printed: Str, index: Size) -> List<Text> {
  lines = (printed.split_text("\n\n").get(index) else panic("a plan has four sections")).lines()
  lines[1..].map(line => line.words().list().join(" "))
}

fn expect_buffers_printed(chain: Chain, plan: Plan) {
  var expected = List<Text>()
  for i, image in model.images(chain) {
    name = if i == 0 { "input" } else { "{i} {chain.links[i - 1].name}" }
    (offset, bytes) = (plan.offsets[i], model.size_of(image))
    wraps_at = model.wrapping_byte(image, plan.region, offset).map(byte => "{byte}") else "-"
    layout = "{image.width}x{image.height} {image.pixel} {image.row} {bytes}"
    expected.push("{name} {layout} {offset} {wraps_at}")
  }

  expect section(plan_text(chain, plan), 1) == expected
}

test "every buffer is printed where the plan puts it" (sketch: LaidOutSketch) {
  chain = each(sketch.plain.chain(), sketch.chain())
  expect_buffers_printed(chain, plan_candidate(chain, each(candidates)))
}

test "turning a plan changes only its table of buffers, where the result doesn't wrap" (
  sketch: LaidOutSketch,
) {
  chain = each(sketch.plain.chain(), sketch.chain())
  plan = plan_candidate(chain, each(candidates))
  turned = result_at_zero(chain, plan) catch _ { return }  // turn.tests says when that's right.
  expect_buffers_printed(chain, turned)

  (before, after) = (plan_text(chain, plan), plan_text(chain, turned))
  expect section(after, 1)[chain.links.size].ends_with(" 0 -")
  for index in [0, 2, 3] {
    expect after.split_text("\n\n").get(index) == before.split_text("\n\n").get(index)
  }

  if plan.offsets.last() == 0 { expect after == before }
}

test "every stage is printed with its own lead and forcing access" (sketch: LaidOutSketch) {
  chain = each(sketch.plain.chain(), sketch.chain())
  is_plain = model.images(chain).all(image => image.align == 1 and image.whole is :byte)
  plan = plan_candidate(chain, each(candidates))
  var stages = List<Text>(), causes = List<Text>()
  for i, pass in plan.passes {
    (name, stage) = ("{i + 1} {chain.links[i].name}", chain.links[i].stage)
    extra = if is_plain { "" } else { " {pass.extra}" }
    stages.push("{name} {pass.direction.name} {pass.lead.bytes}{extra} {pass.needs}")
    if pass.lead.forced_by is some(access) {
      writer = "step ({access.writer.x},{access.writer.y})"
      reader = "step ({access.reader.x},{access.reader.y})"
      short = pass.lead.bytes - 1
      causes.push(
        "{name}: with a lead of {short}, {writer} would write output byte {access.written}"
      )
      causes.push("over input byte {access.read}, which {reader} still has to read.")
    } else if pass.extra > 0 {
      causes.push("{name}: nothing, though its output is moved to suit the layout.")
    } else if model.output_start(stage, pass.direction, lead: 0) == 0 {
      causes.push("{name}: nothing, since it works in place.")
    } else {
      input_end = plan.offsets[i] + model.size_of(stage.input)
      output_end = plan.offsets[i + 1] + model.size_of(stage.output)
      expect input_end % plan.region == output_end % plan.region
      causes.push("{name}: nothing, since its output can end where its input ends.")
    }
  }

  printed = plan_text(chain, plan)
  expect section(printed, 2) == stages
  expect section(printed, 3) == causes
}

test "a stage that's said to work in place can be given one address for both buffers" (
  sketch: LaidOutSketch,
) {
  chain = each(sketch.plain.chain(), sketch.chain())
  plan = plan_candidate(chain, each(candidates))
  causes = section(plan_text(chain, plan), 3)
  for i, link in chain.links {
    if not causes.has("{i + 1} {link.name}: nothing, since it works in place.") { continue }
    expect not model.has_clash(
      model.listed_steps(link.stage, plan.passes[i].direction),
      output_at: 0,
    )
    expect plan.offsets[i + 1] == plan.offsets[i]
  }
}

test "a backward stage that shrinks its image with no lead isn't said to work in place" {
  chain = parse.read_chain("input 320x240 pixel=3\nstage gray window=2 pad=1,1,0,0 pixel=1")
  plan = plan_candidate(chain, :stage_by_stage)
  expect plan.passes[0].lead.bytes == 0 and plan.offsets == [0, 153600]
  expect section(plan_text(chain, plan), 3)
    == ["1 gray: nothing, since its output can end where its input ends."]
}

test "one setting on any one buffer brings the Extra column" {
  setting = each("align=2", "whole=pixel", "whole=row")
  chain = parse.read_chain(
    each(
      "input 4x2 {setting}\nstage a align=1 whole=byte",
      "input 4x2\nstage a {setting}\nstage b align=1 whole=byte",
      "input 4x2\nstage a\nstage b {setting}",
    )
  )
  expect plan_text(chain, plan_candidate(chain, :stage_by_stage)).contains("  Lead  Extra  Needs\n")
}

type NameSize = Int where 1 <= it <= 2000

test "whatever the names, the figures are the same, and a line is short apart from its own name" (
  sketch: ChainSketch,
  sizes: [NameSize; 4],
) {
  chain = sketch.chain()
  links =
    List.filled_by(chain.links.size, i => Link { ..chain.links[i], name: "Z".repeat(sizes[i]) })
  plan = plan_candidate(chain, :stage_by_stage)
  (usual, renamed) = (plan_text(chain, plan), plan_text(Chain { links }, plan))
  expect renamed.lines().all(line => line.replace("Z", "").size <= 120)

  for index in 1..4 {
    expect section(renamed, index).map(line => without_name(line))
      == section(usual, index).map(line => without_name(line))
  }

  for i, link in links { expect renamed.contains("\n{i + 1} {link.name}: ") }
}

// A line about a stage begins with its number, and then its name.
fn without_name(line: Str) -> List<Text> {
  var words = line.words().map(word => "{word}")
  if words[0].to_int() is not none { _ = words.remove(1) }
  words
}

test "one long name doesn't lengthen every other line" {
  description = "input 1x1\nstage {"n".repeat(10_000)}" + "\nstage a".repeat(1000)
  chain = parse.read_chain(description)
  expect plan_text(chain, plan_candidate(chain, :stage_by_stage)).size < 200_000
}

// No description leads to a failed check, so its words are tried here.
test "a failed check names the byte and its reader" {
  chain = parse.read_chain("input 4x4\nstage blur")
  expect failed_text(chain, Lost { buffer: 0, byte: 5, reader: Step { x: 1, y: 2 } })
    == "Check FAILED: byte 5 of buffer \"input\" was written over before step (1,2) read it.\n"
  expect failed_text(chain, Lost { buffer: 1, byte: 0, reader: none })
    == "Check FAILED: byte 0 of buffer \"1 blur\" is missing from the result.\n"
}
