// These tests run the real main on a simulated machine. They cover the command line, the streams
// and the exit codes, and those in command/ cover what's printed for each rule.
import server/scenarios { CommandResult, run_command, start_command, write_file }
import ./command/helpers { refusal }

const small_chain = """
  input 8x4
  stage blur  window=3 pad=1
  stage edges window=2 pad=1,1,0,0
  stage color pixel=2 row=18 direction=backward
  """

// The leads and offsets here were worked out by hand.
const small_report = """
  Region size in bytes: 72 (separate input and output would need 104)

  Buffer   Size  Pixel  Row  Bytes  Offset  Wraps at
  input     8x4      1    8     32       0         -
  1 blur    8x4      1    8     32      63         9
  2 edges   8x4      1    8     32      63         9
  3 color   8x4      2   18     72      62        10

  Stage    Direction  Lead  Needs
  1 blur   forward       9     41
  2 edges  backward      0     32
  3 color  backward     39     72

  What forces each lead
  1 blur: with a lead of 8, step (0,1) would write output byte 8
      over input byte 0, which step (1,1) still has to read.
  2 edges: nothing, since it works in place.
  3 color: with a lead of 38, step (1,0) would write output byte 2
      over input byte 0, which step (0,0) still has to read.

  Check passed: in 96 steps on labeled bytes, no needed byte was lost.

  """

pub fn with_tool(scene: fn()) {
  scenarios.run(main, autostart: false, files: [("small.chain", small_chain)], scene)
}

test "plans a chain from a file or from standard input" with scenarios {
  with_tool(() => {
    expect run_command("small.chain") == CommandResult { stdout: small_report }
    expect run_command("", input: small_chain) == CommandResult { stdout: small_report }
    expect run_command("-", input: small_chain) == CommandResult { stdout: small_report }
  })
}

// No description leads to a failed check, so this stands in for a planner with a bug.
fn main_with_a_short_lead() -> u8 {
  chain = parse.read_chain(small_chain) catch _ { panic("the sample is a valid chain") }
  var plan = choose_plan(chain, should_turn: false)
  plan.offsets[1] += 1
  print_and_check(chain, plan) catch _ { output_lost }
}

test "a failed check is reported after the plan, and exits with 1" with scenarios {
  scenarios.run(main_with_a_short_lead, autostart: false, () => {
    ended = run_command("")
    expect ended.exit_code == 1 and ended.stderr == ""
    expect ended.stdout.starts_with("Region size in bytes: 72 ")
    expect ended.stdout.lines().filter(line => line.starts_with("Check"))
      == ["Check FAILED: byte 0 of buffer \"input\" was written over before step (1,1) read it."]
  })
}

test "a mistake in the command line exits with 2" with scenarios {
  with_tool(() => {
    ended =
      run_command(each("--unknown", "small.chain small.chain", "--result-at-zero=1 small.chain"))
    expect ended.exit_code == 2 and ended.stdout == "" and ended.stderr != ""
  })
}

test "a file that can't be read exits with 2" with scenarios {
  with_tool(() => {
    expect run_command("missing") == refusal("\"missing\": no such file or folder")
  })
}

test "the help gives the format" with scenarios {
  with_tool(() => {
    help = run_command("--help").stdout
    expect help.contains("input WIDTHxHEIGHT")
    expect help.contains("With align=N") and help.contains("whole=byte|pixel|row, the region's end")
    expect help.contains("With --result-at-zero, the plan is turned")
  })
}

test "a reader that goes away ends the tool with 141" with scenarios {
  with_tool(() => {
    process = start_command("small.chain")
    process.close_output()
    expect process.wait_for_exit(1m) == 141
  })
}

fn expect_report(description: Str, printed: Str) {
  with_tool(() => {
    expect run_command("", input: description) == CommandResult { stdout: printed }
  })
}

test "a signal whose row stays whole is smoothed backward, in half the memory" with scenarios {
  description = """
    input 1000x1 whole=row
    stage smooth window=3x1 pad=1,0,1,0
    """
  expect_report(description, """
    Region size in bytes: 1001 (separate input and output would need 2000)

    Buffer      Size  Pixel   Row  Bytes  Offset  Wraps at
    input     1000x1      1  1000   1000       0         -
    1 smooth  1000x1      1  1000   1000       1         -

    Stage     Direction  Lead  Extra  Needs
    1 smooth  backward      1      0   1001

    What forces each lead
    1 smooth: with a lead of 0, step (1,0) would write output byte 1
        over input byte 1, which step (0,0) still has to read.

    Check passed: in 1,000 steps on labeled bytes, no needed byte was lost.

    """)
}

test "a chain can be smallest with every open stage forward" with scenarios {
  description = """
    input 8x6 whole=row
    stage demosaic window=2 pad=1,1,0,0 pixel=3
    stage blur window=3 pad=1
    """
  expect_report(description, """
    Region size in bytes: 171 (separate input and output would need 288)

    Buffer      Size  Pixel  Row  Bytes  Offset  Wraps at
    input        8x6      1    8     48       0         -
    1 demosaic   8x6      3   24    144      51       120
    2 blur       8x6      3   24    144      24         -

    Stage       Direction  Lead  Extra  Needs
    1 demosaic  forward     103     17    168
    2 blur      forward      27      0    171

    What forces each lead
    1 demosaic: with a lead of 102, step (6,5) would write output byte 140
        over input byte 38, which step (7,5) still has to read.
    2 blur: with a lead of 26, step (0,1) would write output byte 26
        over input byte 0, which step (1,1) still has to read.

    Check passed: in 96 steps on labeled bytes, no needed byte was lost.

    """)
}

test "an aligned camera chain is smaller with its open stages backward" with scenarios {
  description = """
    input 320x240 align=32 whole=row
    stage denoise  window=3 pad=1
    stage demosaic window=2 pad=1,1,0,0 pixel=3
    stage sharpen  window=2 pad=1,1,0,0
    stage shrink   window=2 stride=2 direction=forward
    stage rgb565   pixel=2 row=384
    """
  expect_report(description, """
    Region size in bytes: 230752 (separate input and output would need 460800)

    Buffer         Size  Pixel  Row   Bytes  Offset  Wraps at
    input       320x240      1  320   76800       0         -
    1 denoise   320x240      1  320   76800     352         -
    2 demosaic  320x240      3  960  230400     352         -
    3 sharpen   320x240      3  960  230400     352         -
    4 shrink    160x120      3  480   57600     352         -
    5 rgb565    160x120      2  384   46080   11936         -

    Stage       Direction    Lead  Extra   Needs
    1 denoise   backward      321     31   77152
    2 demosaic  backward   153598      2  230400
    3 sharpen   backward        0      0  230400
    4 shrink    forward         0      0  230400
    5 rgb565    backward       63      1   57664

    What forces each lead
    1 denoise: with a lead of 320, step (1,0) would write output byte 1
        over input byte 321, which step (0,0) still has to read.
    2 demosaic: with a lead of 153597, step (1,0) would write output byte 3
        over input byte 0, which step (0,0) still has to read.
    3 sharpen: nothing, since it works in place.
    4 shrink: nothing, since it works in place.
    5 rgb565: with a lead of 62, step (159,119) would write output byte 46014
        over input byte 57596, which step (158,119) still has to read.

    Check passed: in 268,800 steps on labeled bytes, no needed byte was lost.

    """)
}

test "whole pixels can take less room backward" with scenarios {
  description = """
    input 5x3 pixel=3 whole=pixel align=4
    stage blur window=3 pad=1
    stage again window=3 pad=1
    """
  expect_report(description, """
    Region size in bytes: 68 (separate input and output would need 96)

    Buffer   Size  Pixel  Row  Bytes  Offset  Wraps at
    input     5x3      3   16     48       0         -
    1 blur    5x3      3   16     48      20         -
    2 again   5x3      3   16     48      40        28

    Stage    Direction  Lead  Extra  Needs
    1 blur   backward     19      1     68
    2 again  backward     19      1     68

    What forces each lead
    1 blur: with a lead of 18, step (1,0) would write output byte 3
        over input byte 21, which step (0,0) still has to read.
    2 again: with a lead of 18, step (1,0) would write output byte 3
        over input byte 21, which step (0,0) still has to read.

    Check passed: in 30 steps on labeled bytes, no needed byte was lost.

    """)
}

test "whole rows can take less room backward" with scenarios {
  description = """
    input 8x6 whole=row
    stage blur window=3 pad=1
    stage crop window=3x1
    stage copy
    """
  expect_report(description, """
    Region size in bytes: 57 (separate input and output would need 96)

    Buffer  Size  Pixel  Row  Bytes  Offset  Wraps at
    input    8x6      1    8     48       0         -
    1 blur   8x6      1    8     48       9         -
    2 crop   6x6      1    6     36      21         -
    3 copy   6x6      1    6     36      21         -

    Stage   Direction  Lead  Extra  Needs
    1 blur  backward      9      0     57
    2 crop  backward      0      0     48
    3 copy  backward      0      0     36

    What forces each lead
    1 blur: with a lead of 8, step (1,0) would write output byte 1
        over input byte 9, which step (0,0) still has to read.
    2 crop: nothing, since its output can end where its input ends.
    3 copy: nothing, since it works in place.

    Check passed: in 120 steps on labeled bytes, no needed byte was lost.

    """)
}

test "buffers don't alternate if the open stage can go the other way" with scenarios {
  description = """
    input 8x1 whole=row
    stage smooth window=3x1 pad=1,0,1,0 direction=backward
    stage widen pixel=2
    """
  expect_report(description, """
    Region size in bytes: 16 (separate input and output would need 24)

    Buffer    Size  Pixel  Row  Bytes  Offset  Wraps at
    input      8x1      1    8      8       0         -
    1 smooth   8x1      1    8      8       1         -
    2 widen    8x1      2   16     16       0         -

    Stage     Direction  Lead  Extra  Needs
    1 smooth  backward      1      0      9
    2 widen   backward      7      0     16

    What forces each lead
    1 smooth: with a lead of 0, step (1,0) would write output byte 1
        over input byte 1, which step (0,0) still has to read.
    2 widen: with a lead of 6, step (1,0) would write output byte 2
        over input byte 0, which step (0,0) still has to read.

    Check passed: in 16 steps on labeled bytes, no needed byte was lost.

    """)
}

// The option may come before or after the file's name, or with standard input.
fn expect_turned_report(description: Str, printed: Str) {
  with_tool(() => {
    write_file("a.chain", description)
    expected = CommandResult { stdout: printed }
    expect run_command("--result-at-zero a.chain") == expected
    expect run_command("a.chain --result-at-zero") == expected
    expect run_command("--result-at-zero", input: description) == expected
    expect run_command("--result-at-zero -", input: description) == expected
  })
}

test "the camera's result is turned to offset 0" with scenarios {
  description = """
    # A QVGA sensor's raw frame, on its way to a small display.
    input 320x240

    stage denoise  window=3 pad=1
    stage demosaic window=2 pad=1,1,0,0 pixel=3
    stage sharpen  window=2 pad=1,1,0,0
    stage shrink   window=2 stride=2 direction=forward
    stage rgb565   pixel=2 row=384
    """
  expect_turned_report(description, """
    Region size in bytes: 230400 (separate input and output would need 460800)

    Buffer         Size  Pixel  Row   Bytes  Offset  Wraps at
    input       320x240      1  320   76800     323         -
    1 denoise   320x240      1  320   76800       2         -
    2 demosaic  320x240      3  960  230400       0         -
    3 sharpen   320x240      3  960  230400       0         -
    4 shrink    160x120      3  480   57600       0         -
    5 rgb565    160x120      2  384   46080       0         -

    Stage       Direction    Lead   Needs
    1 denoise   forward       321   77121
    2 demosaic  backward   153598  230400
    3 sharpen   backward        0  230400
    4 shrink    forward         0  230400
    5 rgb565    forward         0   57600

    What forces each lead
    1 denoise: with a lead of 320, step (0,1) would write output byte 320
        over input byte 0, which step (1,1) still has to read.
    2 demosaic: with a lead of 153597, step (1,0) would write output byte 3
        over input byte 0, which step (0,0) still has to read.
    3 sharpen: nothing, since it works in place.
    4 shrink: nothing, since it works in place.
    5 rgb565: nothing, since it works in place.

    Check passed: in 268,800 steps on labeled bytes, no needed byte was lost.

    """)
}

test "a chain from standard input is turned" with scenarios {
  description = """
    input 8x4
    stage blur window=3 pad=1
    """
  expect_turned_report(description, """
    Region size in bytes: 41 (separate input and output would need 64)

    Buffer  Size  Pixel  Row  Bytes  Offset  Wraps at
    input    8x4      1    8     32       9         -
    1 blur   8x4      1    8     32       0         -

    Stage   Direction  Lead  Needs
    1 blur  forward       9     41

    What forces each lead
    1 blur: with a lead of 8, step (0,1) would write output byte 8
        over input byte 0, which step (1,1) still has to read.

    Check passed: in 32 steps on labeled bytes, no needed byte was lost.

    """)
}

test "a buffer that didn't wrap may wrap once it's turned" with scenarios {
  description = """
    input 6x4
    stage blur window=3 pad=1 direction=backward
    stage half window=2 stride=2 direction=backward
    """
  expect_turned_report(description, """
    Region size in bytes: 31 (separate input and output would need 48)

    Buffer  Size  Pixel  Row  Bytes  Offset  Wraps at
    input    6x4      1    6     24       6         -
    1 blur   6x4      1    6     24      13        18
    2 half   3x2      1    3      6       0         -

    Stage   Direction  Lead  Needs
    1 blur  backward      7     31
    2 half  backward      0     24

    What forces each lead
    1 blur: with a lead of 6, step (1,0) would write output byte 1
        over input byte 7, which step (0,0) still has to read.
    2 half: nothing, since its output can end where its input ends.

    Check passed: in 30 steps on labeled bytes, no needed byte was lost.

    """)
}

test "a result that's already at 0 stays there" with scenarios {
  description = """
    input 8x4 pixel=3
    stage gray pixel=1
    stage half window=2 stride=2
    """
  expect_turned_report(description, """
    Region size in bytes: 96 (separate input and output would need 128)

    Buffer  Size  Pixel  Row  Bytes  Offset  Wraps at
    input    8x4      3   24     96       0         -
    1 gray   8x4      1    8     32       0         -
    2 half   4x2      1    4      8       0         -

    Stage   Direction  Lead  Needs
    1 gray  forward       0     96
    2 half  forward       0     32

    What forces each lead
    1 gray: nothing, since it works in place.
    2 half: nothing, since it works in place.

    Check passed: in 40 steps on labeled bytes, no needed byte was lost.

    """)
}

test "a turned input may wrap, and its rows are still aligned" with scenarios {
  description = """
    input 10x4 align=4
    stage blur window=3 pad=1
    stage edge window=3 pad=1
    """
  expect_turned_report(description, """
    Region size in bytes: 64 (separate input and output would need 96)

    Buffer  Size  Pixel  Row  Bytes  Offset  Wraps at
    input   10x4      1   12     48      32        32
    1 blur  10x4      1   12     48      16         -
    2 edge  10x4      1   12     48       0         -

    Stage   Direction  Lead  Extra  Needs
    1 blur  forward      13      3     62
    2 edge  forward      13      3     62

    What forces each lead
    1 blur: with a lead of 12, step (0,1) would write output byte 12
        over input byte 0, which step (1,1) still has to read.
    2 edge: with a lead of 12, step (0,1) would write output byte 12
        over input byte 0, which step (1,1) still has to read.

    Check passed: in 80 steps on labeled bytes, no needed byte was lost.

    """)
}

test "a turned plan keeps its Extras" with scenarios {
  description = """
    input 8x6 whole=row
    stage blur window=3 pad=1
    stage copy
    """
  expect_turned_report(description, """
    Region size in bytes: 64 (separate input and output would need 96)

    Buffer  Size  Pixel  Row  Bytes  Offset  Wraps at
    input    8x6      1    8     48      16         -
    1 blur   8x6      1    8     48       0         -
    2 copy   8x6      1    8     48       0         -

    Stage   Direction  Lead  Extra  Needs
    1 blur  forward       9      7     64
    2 copy  forward       0      0     48

    What forces each lead
    1 blur: with a lead of 8, step (0,1) would write output byte 8
        over input byte 0, which step (1,1) still has to read.
    2 copy: nothing, since it works in place.

    Check passed: in 96 steps on labeled bytes, no needed byte was lost.

    """)
}

test "with the option, the smallest plan that can be turned is printed" with scenarios {
  description = """
    input 8x6 whole=row
    stage blur window=3 pad=1
    stage demosaic window=2 pad=1,1,0,0 pixel=3
    """
  expect_turned_report(description, """
    Region size in bytes: 152 (separate input and output would need 192)

    Buffer      Size  Pixel  Row  Bytes  Offset  Wraps at
    input        8x6      1    8     48     120        32
    1 blur       8x6      1    8     48     104         -
    2 demosaic   8x6      3   24    144       0         -

    Stage       Direction  Lead  Extra  Needs
    1 blur      forward       9      7     64
    2 demosaic  forward     103      1    152

    What forces each lead
    1 blur: with a lead of 8, step (0,1) would write output byte 8
        over input byte 0, which step (1,1) still has to read.
    2 demosaic: with a lead of 102, step (6,5) would write output byte 140
        over input byte 38, which step (7,5) still has to read.

    Check passed: in 96 steps on labeled bytes, no needed byte was lost.

    """)
}

test "a chain is turned with its open stage backward, and its fixed one kept" with scenarios {
  description = """
    input 8x6 whole=row
    stage blur window=3 pad=1 direction=forward
    stage edge window=3
    """
  expect_turned_report(description, """
    Region size in bytes: 64 (separate input and output would need 96)

    Buffer  Size  Pixel  Row  Bytes  Offset  Wraps at
    input    8x6      1    8     48      56         8
    1 blur   8x6      1    8     48      40        24
    2 edge   6x4      1    6     24       0         -

    Stage   Direction  Lead  Extra  Needs
    1 blur  forward       9      7     64
    2 edge  backward      0      0     48

    What forces each lead
    1 blur: with a lead of 8, step (0,1) would write output byte 8
        over input byte 0, which step (1,1) still has to read.
    2 edge: nothing, since its output can end where its input ends.

    Check passed: in 72 steps on labeled bytes, no needed byte was lost.

    """)
}

test "a plan may be larger with the option than without it" with scenarios {
  description = "input 1000x1 whole=row\nstage smooth window=3x1 pad=1,0,1,0"
  with_tool(() => {
    ended = run_command("--result-at-zero", input: description)
    expect ended.exit_code == 0 and ended.stdout.starts_with("Region size in bytes: 2000 ")
  })
}

test "if no plan can be turned, the refusal is of the one without the option" with scenarios {
  description = "input 8x6 whole=row\nstage blur window=3 pad=1\nstage edge window=3"
  with_tool(() => {
    what = "\"input\" at offset 24, where the region's end breaks its `whole=row`"
    expect run_command("--result-at-zero", input: description)
      == refusal("--result-at-zero would put buffer {what}")
  })
}

test "a turn that would break align or whole is refused, and no plan is printed" with scenarios {
  (description, what) = each(
    (
      "input 8x4 align=8\nstage blur window=3 pad=1 align=1",
      "\"input\" at offset 9, which breaks its `align=8`",
    ),
    (
      "input 4x2 pixel=3 whole=pixel\nstage gray window=2 pad=1,1,0,0 pixel=1 direction=backward",
      "\"input\" at offset 8, where the region's end breaks its `whole=pixel`",
    ),
    (
      "input 4x2 pixel=3\nstage copy whole=row\n"
        + "stage gray window=2 pad=1,1,0,0 pixel=1 direction=backward",
      "\"1 copy\" at offset 8, where the region's end breaks its `whole=row`",
    ),
    (
      "input 4x2 pixel=3 align=4 whole=row\nstage gray window=2x1 pixel=1 align=1 direction=backward",
      "\"input\" at offset 6, which breaks its `align=4`",
    ),
  )
  with_tool(() => {
    expect run_command("", input: description).exit_code == 0
    expect run_command("--result-at-zero", input: description)
      == refusal("--result-at-zero would put buffer {what}")
  })
}
