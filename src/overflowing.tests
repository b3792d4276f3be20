// These tests load files that have a "more options" row into whole copies of the program.
import server/scenarios
import ./testing/driver {
  load, quit, saved_design, saved_list, saved_row, saved_sketch, shows, shows_total,
  with_empty_disk,
}
import ./testing/samples { lines_to_record }

fn numbered(count: Size, row: fn(Int) -> Text) -> Text {
  List.filled_by(count, i => row(i + 1)).join("")
}

fn full_menu() -> Text {
  "kind,name,calls,seconds,menu,digit,words\nreserved,repeat,,3,,9,\nreserved,an agent,,2.5,,0,\n"
    + numbered(8, number => "reason,r{number},100,3,,,\n")
}

const own_more_options = """
  menu,more options,,4,,,For anything else
  reason,careers,50,3,more options,,
  reason,store hours,1000,3,more options,,

  """

const with_own_more_options = "r1 r2 r3 r4 r5 r6 r7 more options(careers store hours r8)"

test "an overfull menu's own more options is its only one" with scenarios {
  with_empty_disk(() => {
    app = load(full_menu() + own_more_options)
    expect saved_sketch() == with_own_more_options and shows_total(app, "44,200.0")

    lines = lines_to_record(saved_design())
    expect lines.size == 9 and lines.has("For anything else, press 8.")
    expect not lines.any(line => line.contains("For more options"))
  })
}

test "so is the one that a later file adds to a full menu" with scenarios {
  with_empty_disk(() => {
    first = load(full_menu())
    expect shows_total(first, "10,800.0")
    quit(first)

    later = load(full_menu() + own_more_options)
    expect not shows(later, "Load this file?")
    expect saved_sketch() == with_own_more_options and shows_total(later, "44,200.0")
  })
}

const header = "kind,name,calls,seconds,menu,words\n"

test "a later file's more options is the one in the menu that its row names" with scenarios {
  with_empty_disk(() => {
    sheet = header
      + "menu,billing,,3,,\n"
      + numbered(11, number => "reason,bill {number},100,3,billing,\n")
      + "menu,more options,,4,,For anything else\nreason,careers,50,3,more options,\n"
    first = load(sheet)
    expect shows_total(first, "24,100.0")
    quit(first)

    later = load(sheet + "reason,store hours,1000,3,more options,\n")
    expect saved_row("store hours").digits == [2, 2] and saved_row("store hours").wait == 130
    expect saved_list("store hours") == "main" and shows_total(later, "37,100.0")
    expect saved_sketch()
      .ends_with("*more options(bill 10 bill 11)) more options(careers store hours)")
  })
}

test "if that menu has none, it gets one" with scenarios {
  with_empty_disk(() => {
    sheet = header
      + "menu,billing,,3,,\nreason,refunds,100,3,billing,\n"
      + numbered(10, number => "reason,r{number},100,3,,\n")
    first = load(sheet)
    expect shows_total(first, "20,600.0")
    quit(first)

    later =
      load(sheet + "menu,more options,,2.5,billing,\nreason,paper bills,1000,3,more options,\n")
    expect saved_sketch()
      == "billing(refunds more options(paper bills)) r1 r2 r3 r4 r5 r6 r7 r8 *more options(r9 r10)"
    expect saved_row("paper bills").digits == [1, 2, 1] and saved_row("paper bills").wait == 115
    expect shows_total(later, "32,100.0")
  })
}
