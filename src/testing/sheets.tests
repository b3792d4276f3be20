// Small files of reasons, which are loaded without running the program. Each is given as its rows.
import ../design { Design }
import ../first_file
import ../later_file { Update }
import ../menu { Menu }
import ../sheet { Entry }
import ../tree { Choice }

pub fn entries_in(rows: Str) -> List<Entry> {
  sheet.parse("kind,name,calls,seconds,menu,digit,recorded,words\n" + rows)
}

pub fn design_from(rows: Str) -> Design { first_file.new_design(entries_in(rows)) }

pub fn update_from(design: Design, rows: Str) -> Update {
  later_file.update(design, entries_in(rows))
}

pub const today = """
  greeting,Hello.,,8,,,,
  reserved,an agent,,2,,0,,
  ,sales,10,5,,,,
  menu,billing,,3,,,,
  ,outages,100,2,,,,To report an outage
  ,refunds,20,4,billing,,,
  ,payments,300,2.5,billing,,,

  """

// This leaves 1, 2 and 3 free.
pub fn seven_reserved() -> Text {
  [4, 5, 6, 7, 8, 9, 0].map(digit => "reserved,desk {digit},,2,,{digit},,\n").join("")
}

pub fn reasons(count: Size) -> Text { List.filled_by(count, i => ",r{i},1,2,,,,\n").join("") }

// Writes out one of the sample menus, with its greeting and its reserved digits.
pub fn sheet_for(menu: Menu) -> Text {
  reserved = [2, 6, 7, 8, 9, 0].map(digit => "reserved,desk {digit},,2,,{digit},,\n")
  "greeting,Welcome.,,10,,,,\n{reserved.join("")}{rows_for(menu.choices, "")}"
}

fn rows_for(choices: [Choice], menu_name: Str) -> Text {
  var rows = ""
  for choice in choices {
    seconds = "{choice.prompt.length / 10}.{choice.prompt.length % 10}"
    rows.add(match choice.target {
      :reason(calls) => ",{choice.name},{calls},{seconds},{menu_name},,,\n"
      :submenu(inner) =>
        "menu,{choice.name},,{seconds},{menu_name},,,\n{rows_for(inner, choice.name)}"
    })
  }

  rows
}
