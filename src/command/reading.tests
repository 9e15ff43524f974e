// Which descriptions are accepted, and how the others are refused.
import server/scenarios { run_command }
import ../main { with_tool }
import ./helpers { refusal, report_for }

test "a mistake is reported with its line, and nothing is planned" with scenarios {
  with_tool(() => {
    expect run_command("", input: "") == refusal("a chain needs an input and at least one stage")
    expect run_command("", input: "input 8x4\nstage a stride=4\nstage b window=2")
      == refusal("line 3: the window doesn't fit in its 2x1 input")
    expect not run_command("", input: "input 8x4 \u{1b}[2J").stderr.has('\u{1b}')
  })
}

test "a mistake is reported in the same way with --result-at-zero" with scenarios {
  with_tool(() => {
    expect run_command(
      each("", "--result-at-zero"),
      input: "input 8x4\nstage blur window=3 pad=3\n",
    ) == refusal("line 2: `pad` has to be smaller than the window")
  })
}

test "a row that doesn't suit an earlier line's align is refused" with scenarios {
  with_tool(() => {
    description = "input 8x4 align=8\nstage blur window=3 pad=1\nstage rgb pixel=3 row=28\n"
    expect run_command("", input: description)
      == refusal("line 3: `row` has to be a multiple of `align`, which is 8")
  })
}

test "a comment that could hide a stage is refused, and nothing is planned" with scenarios {
  (character, name) = each(
    ("\u{2028}", "U+2028 (line separator)"),
    ("\u{2029}", "U+2029 (paragraph separator)"),
    ("\u{85}", "U+0085 (next line)"),
    ("\u{c}", "U+000C (form feed)"),
    ("\u{b}", "U+000B (vertical tab)"),
  )
  with_tool(() => {
    expect run_command("", input: "input 8x4\nstage a # x{character}stage b pixel=3\n")
      == refusal("line 2: a comment can't hold {name}, which an editor may show as a line break")
  })
}

test "other comments are accepted, and so is a form feed outside one" with scenarios {
  description = "# Ångström … 3×3\ninput 8x4\n\u{c}\nstage blur window=3 pad=1 # 光\tsmooth\r\n"
  printed = report_for("odd_comments", description)
  expect printed.column("Buffer") == "input 1 blur"
}

test "a description that was saved on Windows is accepted" with scenarios {
  printed = report_for("saved_on_windows", "\u{feff}input 4x4\r\nstage mean window=4\r\n", "-")
  expect printed.column("Size") == "4x4 1x1"
}
