// How `align` and `whole` move the buffers, and what that does to the region.
import server/scenarios
import ./helpers { aligned_camera, report_for }

test "each buffer has its own align" with scenarios {
  description = """
    input 10x4 align=4
    stage blur window=3 pad=1
    stage rgb pixel=3 align=16
    stage edge window=3 pixel=1 align=1
    """
  printed = report_for("own_aligns", description)
  expect printed.column("Row") == "12 12 32 8"
  expect printed.column("Offset") == "0 112 32 32"
}

test "the figure for separate buffers is rounded up" with scenarios {
  description = """
    input 7x3
    stage blur window=3 pad=1 align=16
    """
  printed = report_for("rounded_separate", description)
  expect printed.column("Bytes") == "21 48" and printed.separate() == 80
}

// Byte 28 is four pixels into the second row.
test "the region's end falls between pixels, or in the slack" with scenarios {
  description = """
    input 5x3 pixel=3 whole=pixel align=4
    stage blur window=3 pad=1 direction=forward
    stage again window=3 pad=1 direction=forward
    """
  printed = report_for("whole_pixels_forward", description)
  expect printed.column("Wraps at") == "- 28 -"
}

test "an aligned camera chain wraps only between rows" with scenarios {
  var description = aligned_camera()
  for name in ["denoise", "rgb565"] {
    description = description.replace(name, "{name} direction=forward")
  }

  for name in ["demosaic", "sharpen"] {
    description = description.replace(name, "{name} direction=backward")
  }

  printed = report_for("aligned_camera_fixed", description)
  expect printed.column("Wraps at") == "- 640 - - - -"
}

test "a stage with no lead can be moved to keep its rows whole" with scenarios {
  description = """
    input 8x6 whole=row
    stage blur window=3 pad=1 direction=forward
    stage crop window=3x1 direction=forward
    stage copy direction=forward
    """
  printed = report_for("whole_rows_forward", description)
  expect printed.column("Lead") == "9 0 0" and printed.column("Extra") == "7 2 0"
  expect printed.has_line("2 crop: nothing, though its output is moved to suit the layout.")
}

test "the region is the smallest that works, though a byte more wouldn't" with scenarios {
  description = """
    input 8x4
    stage blur window=9x1 pad=4,0,4,0 direction=backward
    stage blur window=9x1 pad=4,0,4,0 direction=backward
    stage blur window=9x1 pad=4,0,4,0 direction=backward
    stage copy whole=row direction=forward
    """
  printed = report_for("smallest_size", description)
  expect printed.region() == 36
}

test "twenty stages that end in one block are planned" with scenarios {
  description = "input 640x480 pixel=4 whole=pixel\n"
    + "stage gray pixel=1\nstage color window=3 pad=1 pixel=4\n".repeat(2)
    + "stage blur window=3 pad=1\n".repeat(15)
    + "stage pack window=640x480 pixel=1228800\n"
  printed = report_for("twenty_stages", description)
  expect printed.region() == 1555870
}

test "if no size works, the buffers alternate" with scenarios {
  description = """
    input 8x1 whole=row
    stage smooth window=3x1 pad=1,0,1,0 direction=backward
    stage widen pixel=2 direction=forward
    """
  printed = report_for("alternating", description)
  expect printed.region() == printed.separate() and printed.column("Offset") == "0 16 0"
}
