// Runs the command for the tests in this folder, each file of which is about one group of rules.
//
// A test gives a chain and the name of a file in reports/, and all that's printed has to match that
// file. The test then states the figures that the report is there for.
import server/scenarios { CommandResult, run_command }
import ../main { with_tool }

const saved_reports = embed "reports/"

pub const camera: Str = embed "../../examples/camera.chain"

pub fn aligned_camera() -> Text {
  camera.replace("input 320x240", "input 320x240 align=32 whole=row")
}

pub type Report { pub readonly text: Text }

pub fn saved_report(name: Str) -> Report {
  (_, bytes) =
    saved_reports.first_where(((file, _)) => file == "{name}.txt") else panic("no such report")
  Report { text: bytes.utf8() else panic("a report is UTF-8") }
}

// Expects the command to print this saved report for the chain, and returns it.
pub fn report_for(name: Str, description: Str, arguments: Str = "") -> Report {
  saved = saved_report(name)
  with_tool(() => {
    expect run_command(arguments, input: description) == CommandResult { stdout: saved.text }
  })

  saved
}

// Returns the region's size, and the figure for separate input and output.
fn Report.figures(self) -> List<Int> {
  @text.lines()[0].words().filter_map(word => word.trim_suffix(")").to_int())
}

pub fn Report.region(self) -> Int { @figures()[0] }

pub fn Report.separate(self) -> Int { @figures()[1] }

// Returns the cells under a heading of either table, with spaces between them.
pub fn Report.column(self, heading: Str) -> Text? {
  for section in @text.split_text("\n\n") {
    rows = section.lines().map(line => cells_of(line))
    if rows[0].find(heading) is some(at) { return rows[1..].map(row => row[at]).join(" ") }
  }

  none
}

fn cells_of(line: Str) -> List<Text> {
  line.split_text("  ").filter(cell => not cell.is_blank()).map(cell => "{cell.trim()}")
}

pub fn Report.has_line(self, line: Str) -> Bool { @text.lines().has(line) }

pub fn refusal(message: Str) -> CommandResult {
  CommandResult { exit_code: 2, stderr: "overlap: {message}\n" }
}
