// The state of the interface, and what the manager can do to it. It knows nothing of the screen or
// of files.
import ./design { Design }
import ./report { Report }

pub data App {
  // The state is copied for every key, so the large parts are shared.
  report: Frozen<Report>,
  // A row of the report.
  selected: Size = 0,
  // What the last key did, or why it did nothing.
  notice: Text = "",
}

pub fn App.new(take design: Design) -> App { App { report: Frozen.of(Report.new(design)) } }
