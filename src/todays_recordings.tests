import ./design { Design }
import ./menu { Move }
import ./testing/samples { Pick, lines_to_record }
import ./testing/sheets { design_from }

test "a file can say which digit today's recording has, or that there's none" {
  expect lines_to_record(design_from(",a,1,2,,1,,\n,b,1,2,,4,,\n")) == ["For b, press 2."]
  expect lines_to_record(design_from(",a,1,2,,,no,\n,b,1,2,,,,\n"))
    == ["For a, press 1.", "For b, press 2."]
}

test "a row isn't taken to be recorded with a digit that the row before it has today" {
  // Today's menu starts at 2, so b can't be saying "press 2".
  expect lines_to_record(design_from(",a,1,2,,2,,\n,b,1,2,,,,\n"))
    == ["For a, press 1.", "For b, press 2."]

  // Here a has key 1 today, and only its new words lack a recording.
  design = design_from(",a,1,2,,{each("1", "")},no,To buy\n,b,100,2,,,,\n")
  swapped = Design { ..design, menu: design.menu.moved(Move { from: [1], to: [0] }) }
  expect lines_to_record(swapped) == ["For b, press 1.", "To buy, press 2."]
}

// A choice that callers hear today may be getting new words, and a new one isn't heard at all.
type Status = recorded | reworded | new

// `pick` chooses today's digit among those that are left, so 0 keeps to the order.
data TodaysChoice { status: Status, pick: Pick, gives_digit: Bool }

test "the first file counts a line as recorded only if callers hear it today" (
  choices: List<TodaysChoice>,
) {
  order = [1, 2, 3, 4, 5, 6, 7, 8, 9, 0]
  var left: List<Int> = copy order[..], rows = "", heard = Set<Text>(), certain = Set<Text>()
  var previous = 0, is_plain = true
  for position, choice in choices.first_items(9) {
    if choice.status is :new {
      rows.add(",r{position},1,2,,,no,\n")
      is_plain = false
      continue
    }

    // A digit can be said to follow from the row's position, or from the digit before it.
    digit = left.remove(choice.pick % 4 % left.size)
    is_given = choice.gives_digit or (digit != order[position] and digit != previous + 1)
    is_recorded = choice.status is :recorded
    cells = "{if is_given { "{digit}" } else { "" }},{if is_recorded { "" } else { "no" }}"
    rows.add(",r{position},1,2,,{cells},\n")

    previous = digit
    is_plain = is_plain and is_recorded and digit == order[position]
    line = "For r{position}, press {digit}."
    if is_recorded { heard.add(line) }
    if is_recorded and (is_given or is_plain) { certain.add(line) }
  }

  recorded = design_from(rows + ",last,1,2,,,no,\n").recorded
  expect heard.has_all(recorded) and recorded.has_all(certain)
}
