// These tests run the real main on a simulated machine. They cover the command line, the streams
// and the exit codes, and those in command/ cover what's printed for each rule.
import server/scenarios { CommandResult, run_command, start_command }
import ./command/helpers { refusal }

const small_chain = """
  input 8x4
  stage blur  window=3 pad=1
  stage edges window=2 pad=1,1,0,0
  stage color pixel=2 row=18 direction=backward
  """

// The leads and offsets here were worked out by hand.
const small_report = """
  Region size in bytes: 72 (separate input and output would need 104)

  Buffer   Size  Pixel  Row  Bytes  Offset  Wraps at
  input     8x4      1    8     32       0         -
  1 blur    8x4      1    8     32      63         9
  2 edges   8x4      1    8     32      63         9
  3 color   8x4      2   18     72      62        10

  Stage    Direction  Lead  Needs
  1 blur   forward       9     41
  2 edges  backward      0     32
  3 color  backward     39     72

  What forces each lead
  1 blur: with a lead of 8, step (0,1) would write output byte 8
      over input byte 0, which step (1,1) still has to read.
  2 edges: nothing, since it works in place.
  3 color: with a lead of 38, step (1,0) would write output byte 2
      over input byte 0, which step (0,0) still has to read.

  Check passed: in 96 steps on labeled bytes, no needed byte was lost.

  """

pub fn with_tool(scene: fn()) {
  scenarios.run(main, autostart: false, files: [("small.chain", small_chain)], scene)
}

test "plans a chain from a file or from standard input" with scenarios {
  with_tool(() => {
    expect run_command("small.chain") == CommandResult { stdout: small_report }
    expect run_command("", input: small_chain) == CommandResult { stdout: small_report }
    expect run_command("-", input: small_chain) == CommandResult { stdout: small_report }
  })
}

// No description leads to a failed check, so this stands in for a planner with a bug.
fn main_with_a_short_lead() -> u8 {
  chain = parse.read_chain(small_chain) catch _ { panic("the sample is a valid chain") }
  var plan = choose_plan(chain, should_turn: false)
  plan.offsets[1] += 1
  print_and_check(chain, plan) catch _ { output_lost }
}

test "a failed check is reported after the plan, and exits with 1" with scenarios {
  scenarios.run(main_with_a_short_lead, autostart: false, () => {
    ended = run_command("")
    expect ended.exit_code == 1 and ended.stderr == ""
    expect ended.stdout.starts_with("Region size in bytes: 72 ")
    expect ended.stdout.lines().filter(line => line.starts_with("Check"))
      == ["Check FAILED: byte 0 of buffer \"input\" was written over before step (1,1) read it."]
  })
}

test "a mistake in the command line exits with 2" with scenarios {
  with_tool(() => {
    ended =
      run_command(each("--unknown", "small.chain small.chain", "--result-at-zero=1 small.chain"))
    expect ended.exit_code == 2 and ended.stdout == "" and ended.stderr != ""
  })
}

test "a file that can't be read exits with 2" with scenarios {
  with_tool(() => {
    expect run_command("missing") == refusal("\"missing\": no such file or folder")
  })
}

test "the help gives the format" with scenarios {
  with_tool(() => {
    help = run_command("--help").stdout
    expect help.contains("input WIDTHxHEIGHT")
    expect help.contains("With align=N") and help.contains("whole=byte|pixel|row, the region's end")
    expect help.contains("With --result-at-zero, the plan is turned")
  })
}

test "a reader that goes away ends the tool with 141" with scenarios {
  with_tool(() => {
    process = start_command("small.chain")
    process.close_output()
    expect process.wait_for_exit(1m) == 141
  })
}
