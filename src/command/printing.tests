// How a plan is laid out on the page.
import server/scenarios
import ./helpers { camera, report_for }

test "the camera's plan is the one that README.md shows" with scenarios {
  printed = report_for("camera", camera)
  expect printed.region() == 230400 and printed.separate() == 460800
}

test "the default settings bring no Extra column" with scenarios {
  description = """
    input 8x4 align=1
    stage blur window=3 pad=1 whole=byte
    stage half window=2 stride=2
    """
  printed = report_for("default_settings", description)
  expect printed.column("Extra") is none
}

test "a long name is cut short in the tables, and nowhere else" with scenarios {
  description = """
    input 8x6 whole=row
    stage blur window=3 pad=1 direction=forward
    stage a_stage_whose_name_is_too_long_for_a_table window=3x1 direction=forward
    """
  printed = report_for("long_name", description)
  expect printed.column("Stage") == "1 blur 2 a_stage_whose_name_is_too_lon…"
  expect printed.text.contains("\n2 a_stage_whose_name_is_too_long_for_a_table: ")
}
