// What --result-at-zero prints, and when it's refused.
import server/scenarios { CommandResult, run_command, write_file }
import ../main { with_tool }
import ./helpers { Report, camera, refusal, saved_report }

// This is `report_for` with the option, which may come before or after the file's name, or with
// standard input.
fn turned_report(name: Str, description: Str) -> Report {
  saved = saved_report(name)
  with_tool(() => {
    write_file("a.chain", description)
    expected = CommandResult { stdout: saved.text }
    expect run_command("--result-at-zero a.chain") == expected
    expect run_command("a.chain --result-at-zero") == expected
    expect run_command("--result-at-zero", input: description) == expected
    expect run_command("--result-at-zero -", input: description) == expected
  })

  saved
}

test "the input moves so that the result is at offset 0" with scenarios {
  description = """
    input 8x4
    stage blur window=3 pad=1
    """
  printed = turned_report("turned_blur", description)
  expect printed.column("Offset") == "9 0"
}

test "the camera's result is turned to offset 0" with scenarios {
  printed = turned_report("turned_camera", camera)
  expect printed.column("Offset") == "323 2 0 0 0 0"
}

test "a result that's already at 0 stays there" with scenarios {
  description = """
    input 8x4 pixel=3
    stage gray pixel=1
    stage half window=2 stride=2
    """
  printed = turned_report("turned_already", description)
  expect printed.column("Offset") == "0 0 0"
}

test "a buffer that didn't wrap may wrap once it's turned" with scenarios {
  description = """
    input 6x4
    stage blur window=3 pad=1 direction=backward
    stage half window=2 stride=2 direction=backward
    """
  printed = turned_report("turned_wrapping", description)
  expect printed.column("Wraps at") == "- 18 -"
}

test "a turned input may wrap, and its rows are still aligned" with scenarios {
  description = """
    input 10x4 align=4
    stage blur window=3 pad=1
    stage edge window=3 pad=1
    """
  printed = turned_report("turned_aligned", description)
  expect printed.column("Offset") == "32 16 0" and printed.column("Wraps at") == "32 - -"
}

test "a turned plan keeps its Extras" with scenarios {
  description = """
    input 8x6 whole=row
    stage blur window=3 pad=1
    stage copy
    """
  printed = turned_report("turned_extras", description)
  expect printed.column("Extra") == "7 0"
}

test "alternating buffers are turned too" with scenarios {
  description = """
    input 8x1 whole=row
    stage smooth window=3x1 pad=1,0,1,0 direction=backward
    stage widen pixel=2 direction=forward
    stage narrow pixel=1 direction=forward
    """
  printed = turned_report("turned_alternating", description)
  expect printed.column("Offset") == "8 0 8 0"
}

test "with the option, the smallest plan that can be turned is printed" with scenarios {
  description = """
    input 8x6 whole=row
    stage blur window=3 pad=1
    stage demosaic window=2 pad=1,1,0,0 pixel=3
    """
  printed = turned_report("turned_smallest", description)
  expect printed.column("Direction") == "forward forward" and printed.region() == 152
}

test "a chain is turned with its open stage backward, and its fixed one kept" with scenarios {
  description = """
    input 8x6 whole=row
    stage blur window=3 pad=1 direction=forward
    stage edge window=3
    """
  printed = turned_report("turned_backward", description)
  expect printed.column("Direction") == "forward backward"
}

test "a plan may be larger with the option than without it" with scenarios {
  description = "input 1000x1 whole=row\nstage smooth window=3x1 pad=1,0,1,0"
  with_tool(() => {
    ended = run_command("--result-at-zero", input: description)
    expect ended.exit_code == 0 and ended.stdout.starts_with("Region size in bytes: 2000 ")
  })
}

test "a turn that would break align or whole is refused, and no plan is printed" with scenarios {
  (description, what) = each(
    (
      "input 8x4 align=8\nstage blur window=3 pad=1 align=1",
      "\"input\" at offset 9, which breaks its `align=8`",
    ),
    (
      "input 4x2 pixel=3 whole=pixel\nstage gray window=2 pad=1,1,0,0 pixel=1 direction=backward",
      "\"input\" at offset 8, where the region's end breaks its `whole=pixel`",
    ),
    (
      "input 4x2 pixel=3\nstage copy whole=row\n"
        + "stage gray window=2 pad=1,1,0,0 pixel=1 direction=backward",
      "\"1 copy\" at offset 8, where the region's end breaks its `whole=row`",
    ),
    (
      "input 4x2 pixel=3 align=4 whole=row\nstage gray window=2x1 pixel=1 align=1 direction=backward",
      "\"input\" at offset 6, which breaks its `align=4`",
    ),
  )
  with_tool(() => {
    expect run_command("", input: description).exit_code == 0
    expect run_command("--result-at-zero", input: description)
      == refusal("--result-at-zero would put buffer {what}")
  })
}

test "if no plan can be turned, the refusal is of the one without the option" with scenarios {
  description = "input 8x6 whole=row\nstage blur window=3 pad=1\nstage edge window=3"
  with_tool(() => {
    what = "\"input\" at offset 24, where the region's end breaks its `whole=row`"
    expect run_command("--result-at-zero", input: description)
      == refusal("--result-at-zero would put buffer {what}")
  })
}
