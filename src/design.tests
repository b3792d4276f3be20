import ./menu { Move }
import ./prompt { Prompt }
import ./testing/samples {
  Growth, Pick, carrier, grown, lines_to_record, menu_of, reason, recorded_carrier, submenu,
}
import ./tree

fn lines_for(menu: Menu) -> List<Text> { lines_to_record(Design { ..recorded_carrier(), menu }) }

test "a new menu needs its greeting, its choices and its reserved digits" {
  design = Design { menu: menu_of([reason("a", 10, 1)]) }
  expect lines_to_record(design).first_items(3)
    == ["Welcome.", "For a, press 1.", "For desk 2, press 2."]
  expect design.to_record().size == 8
}

test "only the choices whose digit changed are recorded again" {
  expect lines_for(carrier()).is_empty()
  expect lines_for(carrier().moved(Move { from: [1], to: [0] }))
    == ["For billing, press 1.", "For sales, press 3."]
}

test "a choice that keeps its digit in another menu keeps its recording" {
  expect lines_for(carrier().moved(Move { from: [2], to: [1, 2] })).is_empty()
}

test "new words need recording, but a corrected length doesn't" {
  expect lines_for(carrier().with_prompt([0], Prompt { words: "To buy", length: 50 }))
    == ["To buy, press 1."]
  expect lines_for(carrier().with_prompt([0], Prompt { words: "For sales", length: 9 })).is_empty()
}

test "a line that two menus share is recorded once" {
  menu = menu_of([submenu("more", 10, [submenu("more", 10, [reason("sales", 50, 1)])])])
  expect lines_for(menu) == ["For more, press 1."]
}

test "moving back uses the old recordings" {
  swapped = Design { ..recorded_carrier(), menu: carrier().moved(Move { from: [1], to: [0] }) }
  expect Design {
    ..swapped.with_script_waiting().with_script_recorded(),
    menu: carrier(),
  }.to_record().is_empty()
}

test "a change after the script was written still needs recording" {
  swapped = Design { ..recorded_carrier(), menu: carrier().moved(Move { from: [1], to: [0] }) }
  later = swapped.menu.moved(Move { from: [1], to: [2] })
  design = Design { ..swapped.with_script_waiting(), menu: later }.with_script_recorded()
  expect lines_to_record(design) == ["For outages, press 3.", "For sales, press 4."]
}

test "the script says where each line is heard, and how long it should take" {
  design = Design { ..recorded_carrier(), menu: carrier().moved(Move { from: [1, 1], to: [1, 0] }) }
  expect design.script() == """
    RECORDING SCRIPT
    2 lines to record.

    1. billing (aim for 2.5 s)
       For payments, press 1.

    2. billing (aim for 4.0 s)
       For refunds, press 3.

    """
  expect recorded_carrier().script() == "RECORDING SCRIPT\nNothing needs recording.\n"
}

// The model walks the menus itself. Each item is a line's text, with the heading that it should
// have.
fn heard_in(choices: [tree.Choice], title: Str) -> List<(Text, Text)> {
  var heard = List<(Text, Text)>()
  for position, choice in choices {
    length = choice.prompt.length
    heard.push(
      (
        "For {choice.name}, press {[1, 3, 4, 5][position]}.",
        "{title} (aim for {(length / 10).with_commas()}.{length % 10} s)",
      )
    )
    if choice.target is :submenu(inner) { heard.append(heard_in(inner, choice.name)) }
  }

  heard
}

test "the script's text has the unrecorded lines and no more" (
  steps: List<Growth>,
  picks: List<Pick>,
) {
  menu = grown(steps)
  var heard: List<(Text, Text)> = [("Welcome.", "Greeting (aim for 10.0 s)")]
  heard.append(heard_in(menu.choices, "Main menu"))
  for digit in [2, 6, 7, 8, 9, 0] {
    heard.push(("For desk {digit}, press {digit}.", "End of every menu (aim for 2.0 s)"))
  }

  recorded = Set.of(picks.map(pick => heard[pick % heard.size].0))
  var expected = List<Text>()
  for at, (text, heading) in heard.filter(each => not recorded.has(each.0)) {
    expected.append(["", "{at + 1}. {heading}", "   {text}"])
  }

  script = Design { menu, recorded }.script()
  expect script.lines()[2..].map(line => copy line) == expected
}
