// Which of the three candidates is printed.
import server/scenarios
import ./helpers { aligned_camera, report_for, saved_report }

test "if both directions need the same memory, the smaller lead wins" with scenarios {
  description = """
    input 3x1
    stage pick window=1x2 pad=0,1,0,1 stride=3x1
    """
  printed = report_for("smaller_lead", description)
  expect printed.column("Direction") == "backward" and printed.column("Lead") == "0"
}

test "a signal whose row stays whole is smoothed backward, in half the memory" with scenarios {
  description = """
    input 1000x1 whole=row
    stage smooth window=3x1 pad=1,0,1,0
    """
  printed = report_for("signal_backward", description)
  expect printed.column("Direction") == "backward"
  expect printed.region() == 1001 and printed.separate() == 2000
}

test "a chain can be smallest with every open stage forward" with scenarios {
  description = """
    input 8x6 whole=row
    stage demosaic window=2 pad=1,1,0,0 pixel=3
    stage blur window=3 pad=1
    """
  printed = report_for("all_forward", description)
  expect printed.column("Direction") == "forward forward" and printed.region() == 171
}

test "an aligned camera chain is smaller with its open stages backward" with scenarios {
  printed = report_for("aligned_camera", aligned_camera())
  expect printed.column("Direction") == "backward backward backward forward backward"
  expect printed.region() == 230752 and saved_report("aligned_camera_fixed").region() == 231040
}

test "whole pixels can take less room backward" with scenarios {
  description = """
    input 5x3 pixel=3 whole=pixel align=4
    stage blur window=3 pad=1
    stage again window=3 pad=1
    """
  printed = report_for("whole_pixels_backward", description)
  expect printed.column("Direction") == "backward backward"
  expect printed.region() == 68 and saved_report("whole_pixels_forward").region() == 76
}

test "whole rows can take less room backward" with scenarios {
  description = """
    input 8x6 whole=row
    stage blur window=3 pad=1
    stage crop window=3x1
    stage copy
    """
  printed = report_for("whole_rows_backward", description)
  expect printed.column("Direction") == "backward backward backward"
  expect printed.region() == 57 and saved_report("whole_rows_forward").region() == 64
}

test "buffers don't alternate if the open stage can go the other way" with scenarios {
  description = """
    input 8x1 whole=row
    stage smooth window=3x1 pad=1,0,1,0 direction=backward
    stage widen pixel=2
    """
  printed = report_for("not_alternating", description)
  expect printed.column("Direction") == "backward backward"
  expect printed.region() == 16 and saved_report("alternating").region() == 24
}

// README.md gives this chain, which would take 1001 bytes with only its last stage forward.
test "no mix of directions is tried but the three candidates" with scenarios {
  description = """
    input 1000x1 whole=row
    stage smooth window=3x1 pad=1,0,1,0
    stage halve window=2x1 stride=2x1
    stage widen pixel=2
    """
  printed = report_for("no_mix", description)
  expect printed.column("Direction") == "backward backward backward" and printed.region() == 1500
}
