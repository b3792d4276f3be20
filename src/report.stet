// A design, with all that the screen says about it. It's worked out once for each change.
import ./advice { Suggestion }
import ./design { Design, Line }
import ./timing { Row }
import ./tree

pub type Report {
  pub readonly design: Design,
  pub readonly rows: List<Row>,
  pub readonly longest_waits: List<Row>,
  pub readonly calls: Int,
  pub readonly total: i128,
  pub readonly suggestions: List<Suggestion>,
  pub readonly to_record: List<Line>,
}
  // Nothing here is about another design, or an earlier one.
  claim @rows == timing.outline(@design.menu)
  claim @longest_waits == timing.longest_waits(@rows)
  claim @calls == tree.calls_in_menu(@design.menu.choices)
  claim @total == timing.all_listening(@design.menu)
  claim @suggestions == advice.suggestions(@design.menu)
  claim @to_record == @design.to_record()

pub fn Report.new(take design: Design) -> Report {
  claim identical(result.design, design)

  rows = timing.outline(design.menu)
  Report {
    longest_waits: timing.longest_waits(rows),
    calls: design.menu.choices.sum(choice => choice.calls()),
    total: timing.total(design.menu),
    suggestions: advice.suggestions(design.menu),
    to_record: design.to_record(),
    rows,
    design,
  }
}
