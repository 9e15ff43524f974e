// overlap [--result-at-zero] [FILE]
//
// Reads a chain of stages, prints a plan for it, and then checks the plan with labeled bytes.
import cli
import io
import system
import ./chain { Chain, Direction }
import ./check
import ./choose { choose_plan }
import ./parse
import ./plan { Plan }
import ./report
import ./rules { has_result_at_zero, is_unbeaten, loses_nothing, suits_every_layout }
import ./turn

// Fits a chain of image stages into one circular region, with each output overlapping its input.
//
// FILE, or else standard input, has an input line, and then a line for each stage:
//
// input WIDTHxHEIGHT [pixel=BYTES] [row=BYTES] [align=N] [whole=byte|pixel|row]
// stage NAME [SETTING...]
//
// A stage's settings are window=N|WxH, stride=N|XxY, pad=N|LEFT,TOP,RIGHT,BOTTOM,
// direction=forward|backward|any, and its output's pixel=BYTES, row=BYTES, align and whole.
//
// With align=N, a power of two, every row of a buffer starts at a multiple of N. With
// whole=byte|pixel|row, the region's end never cuts through one of those. Each lasts until a
// later line changes it, and at first they're 1 and byte.
//
// With --result-at-zero, the plan is turned around the region until the last stage's output is at
// offset 0. The input may then start anywhere, and may wrap. Up to three choices of directions
// are tried. If turning would break a buffer's align or whole in each, no plan is printed.
//
data Options {
  file: cli.FileOrDash?,
  result_at_zero: Bool,  // put the result at offset 0, so that it never wraps
}

Options is cli.Cli { file as "FILE" }

const check_failed: u8 = 1
const bad_input: u8 = 2
const output_lost: u8 = 3

fn main() -> u8 {
  run() catch e { complain(output_lost, "the output is incomplete: {e}") }
}

// Returns the exit code, and fails only if output was lost.
fn run() -> u8 {
  // What's planned is the chain that was read, and exit code 0 means that its check passed, unless
  // the command line went no further than the help.
  claim before plan_and_check(planned, _) {
    any parse.read_chain(_) returned given { identical(given, planned) }
  }

  claim before plan_and_check(_, should_turn) {
    any cli.read<Options> returned given { should_turn == given.result_at_zero }
  }

  claim if succeeds and result == 0 { check.run_labeled returned _ or cli.read failed _ }

  options = cli.read<Options>("overlap", prints_help: false) catch e {
    if e.reason is not :help { return cli.report(e) }
    print(e.help.map(line => "{line}\n").join(""))
    return 0
  }

  description = io.reader_or_stdin(options.file?.path()).read_all() catch e {
    return complain(bad_input, "{e}")
  }

  chain = parse.read_chain(description) catch e { return complain(bad_input, "{e}") }
  plan_and_check(chain, options.result_at_zero)
}

fn plan_and_check(chain: Chain, should_turn: Bool) -> u8 {
  // The planner's own plans always pass, turned or not. If a turn is refused, no plan is printed.
  claim if succeeds {
    if turn.result_at_zero failed _ {
      should_turn and result == 2 and print never called
    } else {
      result == 0 and check.run_labeled returned _
    }
  }

  // The exception is for the count of steps, which would overflow after 2^63 of them.
  claim never panics except [check.run_labeled]

  // Nothing comes between the planner and what's printed and checked, but a turn that was asked
  // for.
  claim before print_and_check(shown_chain, shown_plan) {
    identical(shown_chain, chain) and any choose_plan(planned, to_turn) returned made {
      identical((planned, to_turn), (chain, should_turn))
        and if should_turn {
          any turn.result_at_zero(turned_chain, unturned) returned turned_plan {
            identical((turned_chain, unturned, turned_plan), (chain, made, shown_plan))
          }
        } else {
          identical(made, shown_plan)
        }
    }
  }

  // A refusal is about the planner's plan too.
  claim before turn.result_at_zero(turned_chain, unturned) {
    any choose_plan(planned, to_turn) returned made {
      to_turn and identical((planned, turned_chain, unturned), (chain, chain, made))
    }
  }

  // No plan is printed that breaks a layout, or whose result would have to be copied out after all.
  claim before print_and_check(_, shown_plan) {
    suits_every_layout(chain, shown_plan)
      and if should_turn { has_result_at_zero(chain, shown_plan) }
  }

  // The user couldn't save memory by fixing every open direction the same way.
  claim before print_and_check(_, shown_plan) {
    should_turn or every open: Direction { is_unbeaten(chain, shown_plan.region, open) }
  }

  plan = choose_plan(chain, should_turn)
  if not should_turn { return print_and_check(chain, plan) }

  turned = turn.result_at_zero(chain, plan) catch unsuited {
    return complain(bad_input, report.unsuited_text(chain, unsuited))
  }

  print_and_check(chain, turned)
}

// Returns the exit code. The plan is printed first, since the check takes nearly all of the time.
fn print_and_check(chain: Chain, plan: Plan) -> u8 {
  require plan.is_shaped_for(chain)

  // The exit code says whether this plan loses a byte, and only a plan that passed is said to.
  claim if succeeds {
    result == if loses_nothing(chain, plan) { 0 } else { 1 }
  }

  claim before report.passed_text(_) { check.run_labeled returned _ }
  claim if succeeds and result == 0 { check.run_labeled returned _ }

  // It's this plan that's checked, and it has been printed by then, in case memory runs out.
  claim before check.run_labeled(checked_chain, checked_plan) {
    identical((checked_chain, checked_plan), (chain, plan))
      and any report.plan_text(shown_chain, shown_plan) returned text {
        identical((shown_chain, shown_plan), (chain, plan)) and print(text + "\n") returned _
      }
  }

  print(report.plan_text(chain, plan) + "\n")
  steps = check.run_labeled(chain, plan) catch lost {
    print(report.failed_text(chain, lost))
    return check_failed
  }

  print(report.passed_text(steps))
  0
}

fn print(text: Str) { io.with_stdout(add => add(text)) }

fn complain(exit_code: u8, message: Str) -> u8 {
  claim result == exit_code

  io.report(exit_code, "overlap: {system.unquoted_line(message)}")
}
