import server/scenarios { read_file }
import ./testing/driver { load, shows, shows_total, with_example }
import ./testing/samples { Pick }

const header = "kind,name,calls,seconds,menu,digit,recorded\n"

fn complaint(text: Str) -> Text {
  _ = parse(text) catch e { return "{e}" }
  "accepted"
}

test "three columns are enough, in any order and as a spreadsheet writes them" {
  entries =
    parse("\u{feff}Seconds, Name ,Notes,CALLS\r\n3.5,\"lost\n phones\",x,\"1,200\"\r\n,,,\r\n")
  expect entries.size == 1 and entries[0].kind == :reason(1200)
  expect entries[0].prompt() == Prompt { words: "For lost phones", length: 35 }
}

test "a heading may have a no-break space around it, as a cell may" {
  entries = parse("name,calls,seconds,recorded\u{a0},\u{a0}Words\na,1,2,no\u{a0},To buy\n")
  expect not entries[0].is_recorded and entries[0].words == "To buy"
}

test "a row names the menu that it's in, in any case" {
  entries = parse(header + "greeting,Hello.,,5,,,\nmenu,Billing,,2,,,\n,refunds,4,3,billing,7,No\n")
  expect entries.map(entry => entry.parent) == [none, none, 1]
  expect entries[0].prompt().words == "Hello."
  expect entries[2].digit == 7 and not entries[2].is_recorded
}

test "a mistake is reported with its line" {
  (row, message) = each(
    (",,1,2,,,", "the name is blank"),
    (",A,1,2,,,", `"A" is already on line 2`),
    (",b,,2,,,", "calls must be a whole number from 0 to 1,000,000,000"),
    (",b,1,0,,,", "seconds must be from 0.1 to 86400, with one decimal place at most"),
    (",b,1,2,a,,", `no menu called "a" comes before this row`),
    ("menu,b,,2,b,,", `no menu called "b" comes before this row`),
    ("menu,b,,2,,,", `no row is in the menu "b"`),
    ("menu,b,5,2,,,", "only a reason has calls"),
    ("reserved,b,,2,,,", "a reserved row needs a digit"),
    ("reserved,b,,2,,10,", "digit must be from 0 to 9"),
    ("topic,b,1,2,,,", "kind must be reason, menu, greeting or reserved"),
    (",b,1,2,,,maybe", "recorded must be yes or no"),
  )
  expect complaint("{header},a,1,2,,,\n{row}\n") == "line 3: {message}"
}

test "a file that can't be a menu is refused" {
  expect complaint("name,calls\na,1\n") == `line 1: there's no column "seconds"`
  expect complaint(header) == "there are no reasons for calling"
  expect complaint(header + "greeting,a,,2,,,\ngreeting,b,,2,,,\n")
    == "line 3: there's already a greeting"
  expect complaint(header + "menu,m,,2,,,\nreserved,b,,2,m,0,\n")
    == "line 3: only a reason or a menu can be in a menu"
  expect complaint(header + ",a,1\n").starts_with("line 2: ")
}

test "no text makes the reader panic" (rows: Text) { _ = complaint(header + rows) }

const readme_columns: List<Text> = [
  "kind", "name", "calls", "seconds", "menu", "digit", "recorded", "words",
]

// What may stand in a heading's place.
type Slip = dropped(Pick) | doubled(Pick) | capitals | prefixed(Pick) | blank | other(Text)

fn slipped(heading: Str, slip: Slip) -> Text {
  match slip {
    :dropped(pick) => heading[..pick % heading.size] + heading[pick % heading.size + 1..]
    :doubled(pick) => heading[..pick % heading.size + 1] + heading[pick % heading.size..]
    :capitals => heading.upper_ascii()
    :prefixed(pick) => ["note", " NOTES on ", "not ", "my notes on "][pick % 4] + heading
    :blank => " "
    :other(text) => prompt.tidied(text)
  }
}

const full_rows: List<Text> = [
  "menu,billing,,3,,,,",
  "reason,refunds,20,4,billing,7,no,To be repaid",
]

fn sheet_of(headings: [Text], rows: [Text]) -> Text {
  quoted = headings.map(heading => "\"{heading.replace(`"`, `""`)}\"")
  "{quoted.join(",")}\n{rows.join("\n")}"
}

test "no column is ignored unless its heading is blank or begins with note" (
  column: Pick,
  slip: Slip,
) {
  at = column % readme_columns.size
  heading = slipped(readme_columns[at], slip)
  var headings = copy readme_columns
  headings[at] = heading

  intended = parse(sheet_of(readme_columns, full_rows))
  meaning = heading.trim().lower_ascii()
  if meaning == readme_columns[at] {
    expect parse(sheet_of(headings, full_rows)) == intended
  } else if meaning.is_empty() or meaning.starts_with("note") {
    expect parse(sheet_of(readme_columns + [heading], full_rows.map(row => "{row},no"))) == intended
  } else if readme_columns.has(meaning) {
    expect parse(sheet_of(headings, full_rows)) fails Mistake { line: 1, .. }
  } else {
    message = complaint(sheet_of(headings, full_rows))
    expect message.starts_with("line 1: ") and message.contains("\"{heading}\"")
    expect readme_columns.all(known => message.contains(known))
  }
}

test "a file of reasons can't pass for a script, which w would replace" (rest: Text) {
  expect parse("RECORDING SCRIPT{each("\n", "\r\n")}name,calls,seconds\na,1,2\n{rest}") fails _
}

test "a later file can't have a heading twice, even a note's, unless it's empty" with scenarios {
  with_example(() => {
    before = read_file("menu.json")
    refused = load("name,calls,seconds,Notes,notes\nrefunds,1,2.5,a,b\n")
    expect refused.exit_code() == 1 and read_file("menu.json") == before
    expect shows(refused, "line 1: two columns have the same name")
    expect shows_total(load("name,calls,seconds,,\nrefunds,1000,2.5,a,b\n"), "1,853,575.0")
  })
}
