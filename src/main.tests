// These tests run the real main on a simulated machine.
import server/scenarios { CommandResult, run_command, start_command, write_file }

const small_chain = """
  input 8x4
  stage blur  window=3 pad=1
  stage edges window=2 pad=1,1,0,0
  stage color pixel=2 row=18 direction=backward
  """

// The leads and offsets here were worked out by hand.
const small_report = """
  Region size in bytes: 72 (separate input and output would need 104)

  Buffer   Size  Pixel  Row  Bytes  Offset  Wraps at
  input     8x4      1    8     32       0         -
  1 blur    8x4      1    8     32      63         9
  2 edges   8x4      1    8     32      63         9
  3 color   8x4      2   18     72      62        10

  Stage    Direction  Lead  Needs
  1 blur   forward       9     41
  2 edges  backward      0     32
  3 color  backward     39     72

  What forces each lead
  1 blur: with a lead of 8, step (0,1) would write output byte 8
      over input byte 0, which step (1,1) still has to read.
  2 edges: nothing, since it works in place.
  3 color: with a lead of 38, step (1,0) would write output byte 2
      over input byte 0, which step (0,0) still has to read.

  Check passed: in 96 steps on labeled bytes, no needed byte was lost.

  """

fn with_tool(scene: fn()) {
  scenarios.run(main, autostart: false, files: [("small.chain", small_chain)], scene)
}

test "plans a chain from a file or from standard input" with scenarios {
  with_tool(() => {
    expect run_command("small.chain") == CommandResult { stdout: small_report }
    expect run_command("", input: small_chain) == CommandResult { stdout: small_report }
    expect run_command("-", input: small_chain) == CommandResult { stdout: small_report }
  })
}

// No description leads to a failed check, so this stands in for a planner with a bug.
fn main_with_a_short_lead() -> u8 {
  chain = parse.read_chain(small_chain) catch _ { panic("the sample is a valid chain") }
  var plan = choose_plan(chain, should_turn: false)
  plan.offsets[1] += 1
  print_and_check(chain, plan) catch _ { output_lost }
}

test "a failed check is reported after the plan, and exits with 1" with scenarios {
  scenarios.run(main_with_a_short_lead, autostart: false, () => {
    ended = run_command("")
    expect ended.exit_code == 1 and ended.stderr == ""
    expect ended.stdout.starts_with("Region size in bytes: 72 ")
    expect ended.stdout.lines().filter(line => line.starts_with("Check"))
      == ["Check FAILED: byte 0 of buffer \"input\" was written over before step (1,1) read it."]
  })
}

test "a mistake in the command line exits with 2" with scenarios {
  with_tool(() => {
    ended =
      run_command(each("--unknown", "small.chain small.chain", "--result-at-zero=1 small.chain"))
    expect ended.exit_code == 2 and ended.stdout == "" and ended.stderr != ""
  })
}

fn refusal(message: Str) -> CommandResult {
  CommandResult { exit_code: 2, stderr: "overlap: {message}\n" }
}

test "a mistake is reported with its line, and nothing is planned" with scenarios {
  with_tool(() => {
    expect run_command("missing") == refusal("\"missing\": no such file or folder")
    expect run_command("", input: "") == refusal("a chain needs an input and at least one stage")
    expect run_command("", input: "input 8x4\nstage a stride=4\nstage b window=2")
      == refusal("line 3: the window doesn't fit in its 2x1 input")
    expect not run_command("", input: "input 8x4 \u{1b}[2J").stderr.has('\u{1b}')
  })
}

test "a comment that could hide a stage is refused, and nothing is planned" with scenarios {
  (character, name) = each(
    ("\u{2028}", "U+2028 (line separator)"),
    ("\u{2029}", "U+2029 (paragraph separator)"),
    ("\u{85}", "U+0085 (next line)"),
    ("\u{c}", "U+000C (form feed)"),
    ("\u{b}", "U+000B (vertical tab)"),
  )
  with_tool(() => {
    expect run_command("", input: "input 8x4\nstage a # x{character}stage b pixel=3\n")
      == refusal("line 2: a comment can't hold {name}, which an editor may show as a line break")
  })
}

test "the help gives the format" with scenarios {
  with_tool(() => {
    help = run_command("--help").stdout
    expect help.contains("input WIDTHxHEIGHT")
    expect help.contains("With align=N") and help.contains("whole=byte|pixel|row, the region's end")
    expect help.contains("With --result-at-zero, the plan is turned")
  })
}

test "a reader that goes away ends the tool with 141" with scenarios {
  with_tool(() => {
    process = start_command("small.chain")
    process.close_output()
    expect process.wait_for_exit(1m) == 141
  })
}

fn expect_report(description: Str, printed: Str) {
  with_tool(() => {
    expect run_command("", input: description) == CommandResult { stdout: printed }
  })
}

test "other comments are accepted, and so is a form feed outside one" with scenarios {
  description = "# Ångström … 3×3\ninput 8x4\n\u{c}\nstage blur window=3 pad=1 # 光\tsmooth\r\n"
  expect_report(description, """
    Region size in bytes: 41 (separate input and output would need 64)

    Buffer  Size  Pixel  Row  Bytes  Offset  Wraps at
    input    8x4      1    8     32       0         -
    1 blur   8x4      1    8     32      32         9

    Stage   Direction  Lead  Needs
    1 blur  forward       9     41

    What forces each lead
    1 blur: with a lead of 8, step (0,1) would write output byte 8
        over input byte 0, which step (1,1) still has to read.

    Check passed: in 32 steps on labeled bytes, no needed byte was lost.

    """)
}

test "an aligned camera chain wraps only between rows" with scenarios {
  description = """
    input 320x240 align=32 whole=row
    stage denoise  window=3 pad=1 direction=forward
    stage demosaic window=2 pad=1,1,0,0 pixel=3 direction=backward
    stage sharpen  window=2 pad=1,1,0,0 direction=backward
    stage shrink   window=2 stride=2 direction=forward
    stage rgb565   pixel=2 row=384 direction=forward
    """
  expect_report(description, """
    Region size in bytes: 231040 (separate input and output would need 460800)

    Buffer         Size  Pixel  Row   Bytes  Offset  Wraps at
    input       320x240      1  320   76800       0         -
    1 denoise   320x240      1  320   76800  230400       640
    2 demosaic  320x240      3  960  230400       0         -
    3 sharpen   320x240      3  960  230400       0         -
    4 shrink    160x120      3  480   57600       0         -
    5 rgb565    160x120      2  384   46080       0         -

    Stage       Direction    Lead  Extra   Needs
    1 denoise   forward       321    319   77440
    2 demosaic  backward   153598    642  231040
    3 sharpen   backward        0      0  230400
    4 shrink    forward         0      0  230400
    5 rgb565    forward         0      0   57600

    What forces each lead
    1 denoise: with a lead of 320, step (0,1) would write output byte 320
        over input byte 0, which step (1,1) still has to read.
    2 demosaic: with a lead of 153597, step (1,0) would write output byte 3
        over input byte 0, which step (0,0) still has to read.
    3 sharpen: nothing, since it works in place.
    4 shrink: nothing, since it works in place.
    5 rgb565: nothing, since it works in place.

    Check passed: in 268,800 steps on labeled bytes, no needed byte was lost.

    """)
}

test "each buffer has its own align" with scenarios {
  description = """
    input 10x4 align=4
    stage blur window=3 pad=1
    stage rgb pixel=3 align=16
    stage edge window=3 pixel=1 align=1
    """
  expect_report(description, """
    Region size in bytes: 128 (separate input and output would need 176)

    Buffer  Size  Pixel  Row  Bytes  Offset  Wraps at
    input   10x4      1   12     48       0         -
    1 blur  10x4      1   12     48     112        16
    2 rgb   10x4      3   32    128      32        96
    3 edge   8x2      1    8     16      32         -

    Stage   Direction  Lead  Extra  Needs
    1 blur  forward      13      3     62
    2 rgb   forward      78      2    128
    3 edge  forward       0      0    128

    What forces each lead
    1 blur: with a lead of 12, step (0,1) would write output byte 12
        over input byte 0, which step (1,1) still has to read.
    2 rgb: with a lead of 77, step (8,3) would write output byte 122
        over input byte 45, which step (9,3) still has to read.
    3 edge: nothing, since it works in place.

    Check passed: in 96 steps on labeled bytes, no needed byte was lost.

    """)
}

test "the region's end falls between pixels, or in the slack" with scenarios {
  description = """
    input 5x3 pixel=3 whole=pixel align=4
    stage blur window=3 pad=1 direction=forward
    stage again window=3 pad=1 direction=forward
    """
  expect_report(description, """
    Region size in bytes: 76 (separate input and output would need 96)

    Buffer   Size  Pixel  Row  Bytes  Offset  Wraps at
    input     5x3      3   16     48       0         -
    1 blur    5x3      3   16     48      48        28
    2 again   5x3      3   16     48      28         -

    Stage    Direction  Lead  Extra  Needs
    1 blur   forward      19      9     75
    2 again  forward      19      1     67

    What forces each lead
    1 blur: with a lead of 18, step (0,1) would write output byte 18
        over input byte 0, which step (1,1) still has to read.
    2 again: with a lead of 18, step (0,1) would write output byte 18
        over input byte 0, which step (1,1) still has to read.

    Check passed: in 30 steps on labeled bytes, no needed byte was lost.

    """)
}

test "a stage with no lead can be moved to keep its rows whole" with scenarios {
  description = """
    input 8x6 whole=row
    stage blur window=3 pad=1 direction=forward
    stage crop window=3x1 direction=forward
    stage copy direction=forward
    """
  expect_report(description, """
    Region size in bytes: 64 (separate input and output would need 96)

    Buffer  Size  Pixel  Row  Bytes  Offset  Wraps at
    input    8x6      1    8     48       0         -
    1 blur   8x6      1    8     48      48        16
    2 crop   6x6      1    6     36      46        18
    3 copy   6x6      1    6     36      46        18

    Stage   Direction  Lead  Extra  Needs
    1 blur  forward       9      7     64
    2 crop  forward       0      2     50
    3 copy  forward       0      0     36

    What forces each lead
    1 blur: with a lead of 8, step (0,1) would write output byte 8
        over input byte 0, which step (1,1) still has to read.
    2 crop: nothing, though its output is moved to suit the layout.
    3 copy: nothing, since it works in place.

    Check passed: in 120 steps on labeled bytes, no needed byte was lost.

    """)
}

test "if no size works, the buffers alternate" with scenarios {
  description = """
    input 8x1 whole=row
    stage smooth window=3x1 pad=1,0,1,0 direction=backward
    stage widen pixel=2 direction=forward
    """
  expect_report(description, """
    Region size in bytes: 24 (separate input and output would need 24)

    Buffer    Size  Pixel  Row  Bytes  Offset  Wraps at
    input      8x1      1    8      8       0         -
    1 smooth   8x1      1    8      8      16         -
    2 widen    8x1      2   16     16       0         -

    Stage     Direction  Lead  Extra  Needs
    1 smooth  backward      1     15     24
    2 widen   forward       7      9     24

    What forces each lead
    1 smooth: with a lead of 0, step (1,0) would write output byte 1
        over input byte 1, which step (0,0) still has to read.
    2 widen: with a lead of 6, step (6,0) would write output byte 13
        over input byte 7, which step (7,0) still has to read.

    Check passed: in 16 steps on labeled bytes, no needed byte was lost.

    """)
}

test "the figure for separate buffers is rounded up" with scenarios {
  description = """
    input 7x3
    stage blur window=3 pad=1 align=16
    """
  expect_report(description, """
    Region size in bytes: 64 (separate input and output would need 80)

    Buffer  Size  Pixel  Row  Bytes  Offset  Wraps at
    input    7x3      1    7     21       0         -
    1 blur   7x3      1   16     48      32        32

    Stage   Direction  Lead  Extra  Needs
    1 blur  forward      26      6     53

    What forces each lead
    1 blur: with a lead of 25, step (0,2) would write output byte 32
        over input byte 7, which step (1,2) still has to read.

    Check passed: in 21 steps on labeled bytes, no needed byte was lost.

    """)
}

test "the default settings bring no Extra column" with scenarios {
  description = """
    input 8x4 align=1
    stage blur window=3 pad=1 whole=byte
    stage half window=2 stride=2
    """
  expect_report(description, """
    Region size in bytes: 41 (separate input and output would need 64)

    Buffer  Size  Pixel  Row  Bytes  Offset  Wraps at
    input    8x4      1    8     32       0         -
    1 blur   8x4      1    8     32      32         9
    2 half   4x2      1    4      8      32         -

    Stage   Direction  Lead  Needs
    1 blur  forward       9     41
    2 half  forward       0     32

    What forces each lead
    1 blur: with a lead of 8, step (0,1) would write output byte 8
        over input byte 0, which step (1,1) still has to read.
    2 half: nothing, since it works in place.

    Check passed: in 40 steps on labeled bytes, no needed byte was lost.

    """)
}

test "a signal whose row stays whole is smoothed backward, in half the memory" with scenarios {
  description = """
    input 1000x1 whole=row
    stage smooth window=3x1 pad=1,0,1,0
    """
  expect_report(description, """
    Region size in bytes: 1001 (separate input and output would need 2000)

    Buffer      Size  Pixel   Row  Bytes  Offset  Wraps at
    input     1000x1      1  1000   1000       0         -
    1 smooth  1000x1      1  1000   1000       1         -

    Stage     Direction  Lead  Extra  Needs
    1 smooth  backward      1      0   1001

    What forces each lead
    1 smooth: with a lead of 0, step (1,0) would write output byte 1
        over input byte 1, which step (0,0) still has to read.

    Check passed: in 1,000 steps on labeled bytes, no needed byte was lost.

    """)
}

test "a chain can be smallest with every open stage forward" with scenarios {
  description = """
    input 8x6 whole=row
    stage demosaic window=2 pad=1,1,0,0 pixel=3
    stage blur window=3 pad=1
    """
  expect_report(description, """
    Region size in bytes: 171 (separate input and output would need 288)

    Buffer      Size  Pixel  Row  Bytes  Offset  Wraps at
    input        8x6      1    8     48       0         -
    1 demosaic   8x6      3   24    144      51       120
    2 blur       8x6      3   24    144      24         -

    Stage       Direction  Lead  Extra  Needs
    1 demosaic  forward     103     17    168
    2 blur      forward      27      0    171

    What forces each lead
    1 demosaic: with a lead of 102, step (6,5) would write output byte 140
        over input byte 38, which step (7,5) still has to read.
    2 blur: with a lead of 26, step (0,1) would write output byte 26
        over input byte 0, which step (1,1) still has to read.

    Check passed: in 96 steps on labeled bytes, no needed byte was lost.

    """)
}

test "an aligned camera chain is smaller with its open stages backward" with scenarios {
  description = """
    input 320x240 align=32 whole=row
    stage denoise  window=3 pad=1
    stage demosaic window=2 pad=1,1,0,0 pixel=3
    stage sharpen  window=2 pad=1,1,0,0
    stage shrink   window=2 stride=2 direction=forward
    stage rgb565   pixel=2 row=384
    """
  expect_report(description, """
    Region size in bytes: 230752 (separate input and output would need 460800)

    Buffer         Size  Pixel  Row   Bytes  Offset  Wraps at
    input       320x240      1  320   76800       0         -
    1 denoise   320x240      1  320   76800     352         -
    2 demosaic  320x240      3  960  230400     352         -
    3 sharpen   320x240      3  960  230400     352         -
    4 shrink    160x120      3  480   57600     352         -
    5 rgb565    160x120      2  384   46080   11936         -

    Stage       Direction    Lead  Extra   Needs
    1 denoise   backward      321     31   77152
    2 demosaic  backward   153598      2  230400
    3 sharpen   backward        0      0  230400
    4 shrink    forward         0      0  230400
    5 rgb565    backward       63      1   57664

    What forces each lead
    1 denoise: with a lead of 320, step (1,0) would write output byte 1
        over input byte 321, which step (0,0) still has to read.
    2 demosaic: with a lead of 153597, step (1,0) would write output byte 3
        over input byte 0, which step (0,0) still has to read.
    3 sharpen: nothing, since it works in place.
    4 shrink: nothing, since it works in place.
    5 rgb565: with a lead of 62, step (159,119) would write output byte 46014
        over input byte 57596, which step (158,119) still has to read.

    Check passed: in 268,800 steps on labeled bytes, no needed byte was lost.

    """)
}

test "whole pixels can take less room backward" with scenarios {
  description = """
    input 5x3 pixel=3 whole=pixel align=4
    stage blur window=3 pad=1
    stage again window=3 pad=1
    """
  expect_report(description, """
    Region size in bytes: 68 (separate input and output would need 96)

    Buffer   Size  Pixel  Row  Bytes  Offset  Wraps at
    input     5x3      3   16     48       0         -
    1 blur    5x3      3   16     48      20         -
    2 again   5x3      3   16     48      40        28

    Stage    Direction  Lead  Extra  Needs
    1 blur   backward     19      1     68
    2 again  backward     19      1     68

    What forces each lead
    1 blur: with a lead of 18, step (1,0) would write output byte 3
        over input byte 21, which step (0,0) still has to read.
    2 again: with a lead of 18, step (1,0) would write output byte 3
        over input byte 21, which step (0,0) still has to read.

    Check passed: in 30 steps on labeled bytes, no needed byte was lost.

    """)
}

test "whole rows can take less room backward" with scenarios {
  description = """
    input 8x6 whole=row
    stage blur window=3 pad=1
    stage crop window=3x1
    stage copy
    """
  expect_report(description, """
    Region size in bytes: 57 (separate input and output would need 96)

    Buffer  Size  Pixel  Row  Bytes  Offset  Wraps at
    input    8x6      1    8     48       0         -
    1 blur   8x6      1    8     48       9         -
    2 crop   6x6      1    6     36      21         -
    3 copy   6x6      1    6     36      21         -

    Stage   Direction  Lead  Extra  Needs
    1 blur  backward      9      0     57
    2 crop  backward      0      0     48
    3 copy  backward      0      0     36

    What forces each lead
    1 blur: with a lead of 8, step (1,0) would write output byte 1
        over input byte 9, which step (0,0) still has to read.
    2 crop: nothing, since its output can end where its input ends.
    3 copy: nothing, since it works in place.

    Check passed: in 120 steps on labeled bytes, no needed byte was lost.

    """)
}

test "buffers don't alternate if the open stage can go the other way" with scenarios {
  description = """
    input 8x1 whole=row
    stage smooth window=3x1 pad=1,0,1,0 direction=backward
    stage widen pixel=2
    """
  expect_report(description, """
    Region size in bytes: 16 (separate input and output would need 24)

    Buffer    Size  Pixel  Row  Bytes  Offset  Wraps at
    input      8x1      1    8      8       0         -
    1 smooth   8x1      1    8      8       1         -
    2 widen    8x1      2   16     16       0         -

    Stage     Direction  Lead  Extra  Needs
    1 smooth  backward      1      0      9
    2 widen   backward      7      0     16

    What forces each lead
    1 smooth: with a lead of 0, step (1,0) would write output byte 1
        over input byte 1, which step (0,0) still has to read.
    2 widen: with a lead of 6, step (1,0) would write output byte 2
        over input byte 0, which step (0,0) still has to read.

    Check passed: in 16 steps on labeled bytes, no needed byte was lost.

    """)
}

test "twenty stages that end in one block are planned" with scenarios {
  description = "input 640x480 pixel=4 whole=pixel\n"
    + "stage gray pixel=1\nstage color window=3 pad=1 pixel=4\n".repeat(2)
    + "stage blur window=3 pad=1\n".repeat(15)
    + "stage pack window=640x480 pixel=1228800\n"
  expect_report(description, """
    Region size in bytes: 1555870 (separate input and output would need 2457600)

    Buffer      Size    Pixel      Row    Bytes  Offset  Wraps at
    input    640x480        4     2560  1228800       0         -
    1 gray   640x480        1      640   307200  921600         -
    2 color  640x480        4     2560  1228800  922238    633632
    3 gray   640x480        1      640   307200  287968         -
    4 color  640x480        4     2560  1228800  288606         -
    5 blur   640x480        4     2560  1228800  291170         -
    6 blur   640x480        4     2560  1228800  293734         -
    7 blur   640x480        4     2560  1228800  296298         -
    8 blur   640x480        4     2560  1228800  298862         -
    9 blur   640x480        4     2560  1228800  301426         -
    10 blur  640x480        4     2560  1228800  303990         -
    11 blur  640x480        4     2560  1228800  306554         -
    12 blur  640x480        4     2560  1228800  309118         -
    13 blur  640x480        4     2560  1228800  311682         -
    14 blur  640x480        4     2560  1228800  314246         -
    15 blur  640x480        4     2560  1228800  316810         -
    16 blur  640x480        4     2560  1228800  319374         -
    17 blur  640x480        4     2560  1228800  321938         -
    18 blur  640x480        4     2560  1228800  324502         -
    19 blur  640x480        4     2560  1228800  327066         -
    20 pack      1x1  1228800  1228800  1228800  327066         -

    Stage    Direction    Lead  Extra    Needs
    1 gray   backward        0      0  1228800
    2 color  backward   922238      0  1229438
    3 gray   backward        0      0  1228800
    4 color  backward   922238      0  1229438
    5 blur   backward     2564      0  1231364
    6 blur   backward     2564      0  1231364
    7 blur   backward     2564      0  1231364
    8 blur   backward     2564      0  1231364
    9 blur   backward     2564      0  1231364
    10 blur  backward     2564      0  1231364
    11 blur  backward     2564      0  1231364
    12 blur  backward     2564      0  1231364
    13 blur  backward     2564      0  1231364
    14 blur  backward     2564      0  1231364
    15 blur  backward     2564      0  1231364
    16 blur  backward     2564      0  1231364
    17 blur  backward     2564      0  1231364
    18 blur  backward     2564      0  1231364
    19 blur  backward     2564      0  1231364
    20 pack  backward        0      0  1228800

    What forces each lead
    1 gray: nothing, since its output can end where its input ends.
    2 color: with a lead of 922237, step (1,0) would write output byte 4
        over input byte 641, which step (0,0) still has to read.
    3 gray: nothing, since its output can end where its input ends.
    4 color: with a lead of 922237, step (1,0) would write output byte 4
        over input byte 641, which step (0,0) still has to read.
    5 blur: with a lead of 2563, step (1,0) would write output byte 4
        over input byte 2567, which step (0,0) still has to read.
    6 blur: with a lead of 2563, step (1,0) would write output byte 4
        over input byte 2567, which step (0,0) still has to read.
    7 blur: with a lead of 2563, step (1,0) would write output byte 4
        over input byte 2567, which step (0,0) still has to read.
    8 blur: with a lead of 2563, step (1,0) would write output byte 4
        over input byte 2567, which step (0,0) still has to read.
    9 blur: with a lead of 2563, step (1,0) would write output byte 4
        over input byte 2567, which step (0,0) still has to read.
    10 blur: with a lead of 2563, step (1,0) would write output byte 4
        over input byte 2567, which step (0,0) still has to read.
    11 blur: with a lead of 2563, step (1,0) would write output byte 4
        over input byte 2567, which step (0,0) still has to read.
    12 blur: with a lead of 2563, step (1,0) would write output byte 4
        over input byte 2567, which step (0,0) still has to read.
    13 blur: with a lead of 2563, step (1,0) would write output byte 4
        over input byte 2567, which step (0,0) still has to read.
    14 blur: with a lead of 2563, step (1,0) would write output byte 4
        over input byte 2567, which step (0,0) still has to read.
    15 blur: with a lead of 2563, step (1,0) would write output byte 4
        over input byte 2567, which step (0,0) still has to read.
    16 blur: with a lead of 2563, step (1,0) would write output byte 4
        over input byte 2567, which step (0,0) still has to read.
    17 blur: with a lead of 2563, step (1,0) would write output byte 4
        over input byte 2567, which step (0,0) still has to read.
    18 blur: with a lead of 2563, step (1,0) would write output byte 4
        over input byte 2567, which step (0,0) still has to read.
    19 blur: with a lead of 2563, step (1,0) would write output byte 4
        over input byte 2567, which step (0,0) still has to read.
    20 pack: nothing, since it works in place.

    Check passed: in 5,836,801 steps on labeled bytes, no needed byte was lost.

    """)
}

test "a row that doesn't suit an earlier line's align is refused" with scenarios {
  with_tool(() => {
    description = "input 8x4 align=8\nstage blur window=3 pad=1\nstage rgb pixel=3 row=28\n"
    expect run_command("", input: description)
      == refusal("line 3: `row` has to be a multiple of `align`, which is 8")
  })
}

// The option may come before or after the file's name, or with standard input.
fn expect_turned_report(description: Str, printed: Str) {
  with_tool(() => {
    write_file("a.chain", description)
    expected = CommandResult { stdout: printed }
    expect run_command("--result-at-zero a.chain") == expected
    expect run_command("a.chain --result-at-zero") == expected
    expect run_command("--result-at-zero", input: description) == expected
    expect run_command("--result-at-zero -", input: description) == expected
  })
}

test "the camera's result is turned to offset 0" with scenarios {
  description = """
    # A QVGA sensor's raw frame, on its way to a small display.
    input 320x240

    stage denoise  window=3 pad=1
    stage demosaic window=2 pad=1,1,0,0 pixel=3
    stage sharpen  window=2 pad=1,1,0,0
    stage shrink   window=2 stride=2 direction=forward
    stage rgb565   pixel=2 row=384
    """
  expect_turned_report(description, """
    Region size in bytes: 230400 (separate input and output would need 460800)

    Buffer         Size  Pixel  Row   Bytes  Offset  Wraps at
    input       320x240      1  320   76800     323         -
    1 denoise   320x240      1  320   76800       2         -
    2 demosaic  320x240      3  960  230400       0         -
    3 sharpen   320x240      3  960  230400       0         -
    4 shrink    160x120      3  480   57600       0         -
    5 rgb565    160x120      2  384   46080       0         -

    Stage       Direction    Lead   Needs
    1 denoise   forward       321   77121
    2 demosaic  backward   153598  230400
    3 sharpen   backward        0  230400
    4 shrink    forward         0  230400
    5 rgb565    forward         0   57600

    What forces each lead
    1 denoise: with a lead of 320, step (0,1) would write output byte 320
        over input byte 0, which step (1,1) still has to read.
    2 demosaic: with a lead of 153597, step (1,0) would write output byte 3
        over input byte 0, which step (0,0) still has to read.
    3 sharpen: nothing, since it works in place.
    4 shrink: nothing, since it works in place.
    5 rgb565: nothing, since it works in place.

    Check passed: in 268,800 steps on labeled bytes, no needed byte was lost.

    """)
}

test "a chain from standard input is turned" with scenarios {
  description = """
    input 8x4
    stage blur window=3 pad=1
    """
  expect_turned_report(description, """
    Region size in bytes: 41 (separate input and output would need 64)

    Buffer  Size  Pixel  Row  Bytes  Offset  Wraps at
    input    8x4      1    8     32       9         -
    1 blur   8x4      1    8     32       0         -

    Stage   Direction  Lead  Needs
    1 blur  forward       9     41

    What forces each lead
    1 blur: with a lead of 8, step (0,1) would write output byte 8
        over input byte 0, which step (1,1) still has to read.

    Check passed: in 32 steps on labeled bytes, no needed byte was lost.

    """)
}

test "a buffer that didn't wrap may wrap once it's turned" with scenarios {
  description = """
    input 6x4
    stage blur window=3 pad=1 direction=backward
    stage half window=2 stride=2 direction=backward
    """
  expect_turned_report(description, """
    Region size in bytes: 31 (separate input and output would need 48)

    Buffer  Size  Pixel  Row  Bytes  Offset  Wraps at
    input    6x4      1    6     24       6         -
    1 blur   6x4      1    6     24      13        18
    2 half   3x2      1    3      6       0         -

    Stage   Direction  Lead  Needs
    1 blur  backward      7     31
    2 half  backward      0     24

    What forces each lead
    1 blur: with a lead of 6, step (1,0) would write output byte 1
        over input byte 7, which step (0,0) still has to read.
    2 half: nothing, since its output can end where its input ends.

    Check passed: in 30 steps on labeled bytes, no needed byte was lost.

    """)
}

test "a result that's already at 0 stays there" with scenarios {
  description = """
    input 8x4 pixel=3
    stage gray pixel=1
    stage half window=2 stride=2
    """
  expect_turned_report(description, """
    Region size in bytes: 96 (separate input and output would need 128)

    Buffer  Size  Pixel  Row  Bytes  Offset  Wraps at
    input    8x4      3   24     96       0         -
    1 gray   8x4      1    8     32       0         -
    2 half   4x2      1    4      8       0         -

    Stage   Direction  Lead  Needs
    1 gray  forward       0     96
    2 half  forward       0     32

    What forces each lead
    1 gray: nothing, since it works in place.
    2 half: nothing, since it works in place.

    Check passed: in 40 steps on labeled bytes, no needed byte was lost.

    """)
}

test "a turned input may wrap, and its rows are still aligned" with scenarios {
  description = """
    input 10x4 align=4
    stage blur window=3 pad=1
    stage edge window=3 pad=1
    """
  expect_turned_report(description, """
    Region size in bytes: 64 (separate input and output would need 96)

    Buffer  Size  Pixel  Row  Bytes  Offset  Wraps at
    input   10x4      1   12     48      32        32
    1 blur  10x4      1   12     48      16         -
    2 edge  10x4      1   12     48       0         -

    Stage   Direction  Lead  Extra  Needs
    1 blur  forward      13      3     62
    2 edge  forward      13      3     62

    What forces each lead
    1 blur: with a lead of 12, step (0,1) would write output byte 12
        over input byte 0, which step (1,1) still has to read.
    2 edge: with a lead of 12, step (0,1) would write output byte 12
        over input byte 0, which step (1,1) still has to read.

    Check passed: in 80 steps on labeled bytes, no needed byte was lost.

    """)
}

test "a turned plan keeps its Extras" with scenarios {
  description = """
    input 8x6 whole=row
    stage blur window=3 pad=1
    stage copy
    """
  expect_turned_report(description, """
    Region size in bytes: 64 (separate input and output would need 96)

    Buffer  Size  Pixel  Row  Bytes  Offset  Wraps at
    input    8x6      1    8     48      16         -
    1 blur   8x6      1    8     48       0         -
    2 copy   8x6      1    8     48       0         -

    Stage   Direction  Lead  Extra  Needs
    1 blur  forward       9      7     64
    2 copy  forward       0      0     48

    What forces each lead
    1 blur: with a lead of 8, step (0,1) would write output byte 8
        over input byte 0, which step (1,1) still has to read.
    2 copy: nothing, since it works in place.

    Check passed: in 96 steps on labeled bytes, no needed byte was lost.

    """)
}

test "with the option, the smallest plan that can be turned is printed" with scenarios {
  description = """
    input 8x6 whole=row
    stage blur window=3 pad=1
    stage demosaic window=2 pad=1,1,0,0 pixel=3
    """
  expect_turned_report(description, """
    Region size in bytes: 152 (separate input and output would need 192)

    Buffer      Size  Pixel  Row  Bytes  Offset  Wraps at
    input        8x6      1    8     48     120        32
    1 blur       8x6      1    8     48     104         -
    2 demosaic   8x6      3   24    144       0         -

    Stage       Direction  Lead  Extra  Needs
    1 blur      forward       9      7     64
    2 demosaic  forward     103      1    152

    What forces each lead
    1 blur: with a lead of 8, step (0,1) would write output byte 8
        over input byte 0, which step (1,1) still has to read.
    2 demosaic: with a lead of 102, step (6,5) would write output byte 140
        over input byte 38, which step (7,5) still has to read.

    Check passed: in 96 steps on labeled bytes, no needed byte was lost.

    """)
}

test "a chain is turned with its open stage backward, and its fixed one kept" with scenarios {
  description = """
    input 8x6 whole=row
    stage blur window=3 pad=1 direction=forward
    stage edge window=3
    """
  expect_turned_report(description, """
    Region size in bytes: 64 (separate input and output would need 96)

    Buffer  Size  Pixel  Row  Bytes  Offset  Wraps at
    input    8x6      1    8     48      56         8
    1 blur   8x6      1    8     48      40        24
    2 edge   6x4      1    6     24       0         -

    Stage   Direction  Lead  Extra  Needs
    1 blur  forward       9      7     64
    2 edge  backward      0      0     48

    What forces each lead
    1 blur: with a lead of 8, step (0,1) would write output byte 8
        over input byte 0, which step (1,1) still has to read.
    2 edge: nothing, since its output can end where its input ends.

    Check passed: in 72 steps on labeled bytes, no needed byte was lost.

    """)
}

test "a plan may be larger with the option than without it" with scenarios {
  description = "input 1000x1 whole=row\nstage smooth window=3x1 pad=1,0,1,0"
  with_tool(() => {
    ended = run_command("--result-at-zero", input: description)
    expect ended.exit_code == 0 and ended.stdout.starts_with("Region size in bytes: 2000 ")
  })
}

test "if no plan can be turned, the refusal is of the one without the option" with scenarios {
  description = "input 8x6 whole=row\nstage blur window=3 pad=1\nstage edge window=3"
  with_tool(() => {
    what = "\"input\" at offset 24, where the region's end breaks its `whole=row`"
    expect run_command("--result-at-zero", input: description)
      == refusal("--result-at-zero would put buffer {what}")
  })
}

test "a mistake in the chain is reported in the same way with the option" with scenarios {
  with_tool(() => {
    expect run_command(
      each("", "--result-at-zero"),
      input: "input 8x4\nstage blur window=3 pad=3\n",
    ) == refusal("line 2: `pad` has to be smaller than the window")
  })
}

test "a turn that would break align or whole is refused, and no plan is printed" with scenarios {
  (description, what) = each(
    (
      "input 8x4 align=8\nstage blur window=3 pad=1 align=1",
      "\"input\" at offset 9, which breaks its `align=8`",
    ),
    (
      "input 4x2 pixel=3 whole=pixel\nstage gray window=2 pad=1,1,0,0 pixel=1 direction=backward",
      "\"input\" at offset 8, where the region's end breaks its `whole=pixel`",
    ),
    (
      "input 4x2 pixel=3\nstage copy whole=row\n"
        + "stage gray window=2 pad=1,1,0,0 pixel=1 direction=backward",
      "\"1 copy\" at offset 8, where the region's end breaks its `whole=row`",
    ),
    (
      "input 4x2 pixel=3 align=4 whole=row\nstage gray window=2x1 pixel=1 align=1 direction=backward",
      "\"input\" at offset 6, which breaks its `align=4`",
    ),
  )
  with_tool(() => {
    expect run_command("", input: description).exit_code == 0
    expect run_command("--result-at-zero", input: description)
      == refusal("--result-at-zero would put buffer {what}")
  })
}
