// A design, with all that the screen says about it. It's worked out once for each change.
import ./advice { Suggestion }
import ./design { Design, Line }
import ./menu { Move }
import ./timing { Row }
import ./tree

pub type Report {
  pub readonly design: Design,
  pub readonly rows: List<Row>,
  pub readonly longest_waits: List<Row>,
  pub readonly calls: Int,
  pub readonly total: i128,
  pub readonly suggestions: List<Suggestion>,
  pub readonly to_record: List<Line>,
}
  // Nothing here is about another design, or an earlier one.
  claim if timing.outline(@design.menu) returns rows { @rows == rows }
  claim if timing.longest_waits(@rows) returns waits { @longest_waits == waits }
  claim @calls == tree.calls_in_menu(@design.menu.choices)
  claim @total == timing.all_listening(@design.menu)
  claim every text: Text { design.says(@to_record, text) == @design.lacks(text) }
  claim advice.are_exact(@suggestions, @design.menu)
  claim every each in @suggestions {
    if @design.menu.moved(each.move) returns after {
      advice.is_allowed(@design.menu, each.move, after)
    }
  }
  claim every move: Move {
    if @design.menu.moved(move) returns after and advice.is_allowed(@design.menu, move, after) {
      advice.saved(@design.menu, after) <= (@suggestions.first()?.saving else 0)
    }
  }

pub fn Report.new(take design: Design) -> Report {
  claim identical(result.design, design)

  rows = timing.outline(design.menu)
  Report {
    longest_waits: timing.longest_waits(rows),
    calls: design.menu.choices.sum(choice => choice.calls()),
    total: timing.total(design.menu),
    suggestions: advice.suggestions(design.menu),
    to_record: design.to_record(),
    rows,
    design,
  }
}
