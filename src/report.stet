// A design, with all that the screen says about it. It's worked out once for each change.
import ./advice { Suggestion }
import ./design { Design, Line }
import ./timing { Row }

pub type Report {
  pub readonly design: Design,
  pub readonly rows: List<Row>,
  pub readonly longest_waits: List<Row>,
  pub readonly calls: Int,
  pub readonly total: i128,
  pub readonly suggestions: List<Suggestion>,
  pub readonly to_record: List<Line>,
}

pub fn Report.new(take design: Design) -> Report {
  rows = timing.outline(design.menu)
  Report {
    longest_waits: timing.longest_waits(rows),
    calls: design.menu.choices.sum(choice => choice.calls()),
    total: timing.total(design.menu),
    suggestions: advice.suggestions(design.menu),
    to_record: design.to_record(),
    rows,
    design,
  }
}
