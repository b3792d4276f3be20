// A Session runs the view with no terminal.
import ./design { Design }
import ./first_file
import ./later_file
import ./menu { Menu }
import ./sheet
import ./testing/keys { clear_field, down, up }
import ./testing/samples {
  Growth, Limit, Pick, carrier, example, four_free, grown, limited, list_of, menu_of, prompt_for,
  reason, recorded_carrier, sketch, submenu,
}
import ./timing
import ./tree

fn carrier_app() -> App { App.new(recorded_carrier()) }

fn render(edit session: ui.Session, edit app: App) -> tui.Frame {
  session.render((edit provider) => with ui.View = edit provider {
    show(edit app, (current, _) => current.note_script_written("script.txt"))
  })
}

// Types the keys, and returns the screen with each run of spaces as one.
fn type_into(edit app: App, keys: Str) -> Text {
  var session = ui.Session.new((80, 24))
  session.send_keys(keys, uses_alt: false)
  render(edit session, edit app).text().lines().map(line => prompt.tidied(line)).join("\n")
}

fn screen_after(keys: Str) -> Text {
  var app = carrier_app()
  type_into(edit app, keys)
}

test "the screen shows the total, each choice's digit and wait, and who waits longest" {
  screen = screen_after("")
  expect screen.contains("430 callers listen for 9,940.0 s a month, about 23.1 s each")
  expect screen.contains("3 payments 300 2.5 24.5 ━━━━━━━━━━━━")
  expect screen.contains("24.5 s payments 3-3")
  expect screen.contains("Reserved: 2 For desk 2")
}

test "a month with no calls has no average" {
  var app = App.new(Design { menu: menu_of([reason("a", 10, 0)]) })
  expect type_into(edit app, "").contains("0 callers listen for 0.0 s a month\n")
}

test "a screen of any size can be drawn" (columns: u8, rows: u8) {
  var app = carrier_app(), session = ui.Session.new((Int(columns), Int(rows)))
  _ = render(edit session, edit app)
}

fn menu_after(keys: Str) -> Text {
  var app = carrier_app()
  _ = type_into(edit app, keys)
  sketch(app.report.design.menu.choices)
}

test "the brackets move a choice within its menu, and the selection follows it" {
  expect menu_after("]") == "billing(refunds payments) sales outages"
  expect menu_after("]]") == "billing(refunds payments) outages sales"
  expect menu_after("{down}{down}{down}[") == "sales billing(payments refunds) outages"
  expect screen_after("]").contains("Moved sales, which saves 1,570.0 s a month.")
  expect screen_after("]").contains("Since opening: 1,570.0 s less")
  expect screen_after("][").contains("Moved sales, which adds 1,570.0 s a month.")
}

test "a choice stops at the ends of its menu" {
  expect screen_after("[").contains("already first")
  expect screen_after("{down}{down}]]").contains("already last")
}

test "l holds a choice last or releases it, and the selection follows it" {
  expect menu_after("l") == "billing(refunds payments) outages *sales"
  expect screen_after("l").contains("4 sales held 10")
  expect screen_after("l").contains("Held sales, which saves 2,050.0 s a month.")
  expect menu_after("l{up}ll") == "billing(refunds payments) outages *sales"
  expect menu_after("l{up}l{down}l") == "billing(refunds payments) sales *outages"
  expect menu_after("l{up}l{down}l[") == "sales billing(refunds payments) *outages"
  expect not screen_after("ll").contains("held")
}

test "a long name doesn't hide the mark of a hold" {
  menu = menu_of([reason("long ".repeat(30), 10, 1)]).with_hold([0], true)
  var app = App.new(Design { menu })
  expect type_into(edit app, "").contains("… held")
}

test "the brackets swap two held choices, but not a held one with another" {
  expect menu_after("l{up}l]") == "billing(refunds payments) *sales *outages"
  keys = each("l[", "l{up}]")
  expect menu_after(keys) == menu_after("l")
  expect screen_after(keys).contains("Not moved, since sales is held last.")
}

fn list_after(keys: Str, name: Str) -> Text {
  var app = carrier_app()
  _ = type_into(edit app, keys)
  list_of(app.menu(), name)
}

test "Space ticks or unticks a menu, Enter keeps that, and Escape drops it" {
  expect screen_after("p").contains("[x] Main menu") and screen_after("p").contains("[ ] billing")
  expect screen_after("p{down} ").contains("[x] billing")
  expect list_after("p{down} \r", "sales") == "billing, main"
  expect list_after("p{down} \rp{down} \r", "sales") == "main"
  expect list_after("p{down} \x1b", "sales") == "main"
  expect screen_after("p{down}  \ru").contains("nothing to undo")
}

test "the menu that a choice is in can't be unticked, even from a more options" {
  keys = each("", "nmore options\t\t1\r{down}") + "p "
  expect screen_after(keys).contains("You can't untick the menu that it's in.")
  expect list_after("{keys}\r", "sales") == "main"
}

test "a more options has no list to show, and isn't offered" {
  keys = "nMORE options\t\t1\r"
  expect screen_after("{keys}p").contains("has no list")
  expect not screen_after("{keys}{down}p").contains("] MORE options")
}

test "a submenu isn't offered itself or those inside it, but is offered one that has only it" {
  screen = screen_after("ninner\t\t1\rnmiddle\t\t1\rnouter\t\t1\r{down}p")
  expect screen.contains("[x] outer") and screen.contains("[ ] billing")
  expect not screen.contains("] middle") and not screen.contains("] inner")
}

test "a submenu that's made again is still ticked, even if the list changed meanwhile" {
  // Refunds leaves billing, is in shop for a while, and then sales goes in a new billing.
  keys = "{down}xnshop\t\t1\r{down}p \r{up}{up}nBilling\t\t1\r{down.repeat(3)}"
  expect list_after(keys, "refunds") == "billing, shop"
  expect screen_after("{keys}p").contains("[x] Billing")
}

test "the last of many menus can be ticked, and a long name is shown in full" {
  var menu = carrier().nested([2], "{"long ".repeat(20)}name", prompt_for("long", 10))
  for number in 0..60 { menu = menu.nested([1], "m{number}", prompt_for("m", 10)) }

  var app = App.new(Design { menu })
  screen = type_into(edit app, "p{down.repeat(70)} ")
  expect screen.contains("[x] long long") and screen.contains("long name")
  expect screen.contains("keep the changes")
}

test "x dissolves a submenu, if its choices fit" {
  expect menu_after("{down}x") == "sales refunds payments outages"
  expect screen_after("x").contains("Only a submenu")

  four = ["a", "b", "c", "d"].map(name => reason(name, 10, 1))
  menu = menu_of([submenu("m", 10, four), reason("e", 10, 1)])
  var app = App.new(Design { ..carrier_app().report.design, menu })
  expect type_into(edit app, "x").contains("There aren't enough free digits")
  expect app.report.design.menu == menu
}

test "changes can be undone and redone, until there's another" {
  expect menu_after("]]uu") == menu_after("")
  expect menu_after("]]uur") == menu_after("]")
  expect screen_after("]u{down}xr").contains("nothing to redo")
  expect screen_after("u").contains("nothing to undo")
}

test "b makes the best move, which saves what was shown" {
  expect screen_after("").contains("Saves 3,275.0 s a month")
  expect screen_after("").contains("Move payments to key 1 of the main")
  expect menu_after("b") == "payments sales billing(refunds) outages"
  expect screen_after("b").contains("listen for 6,665.0 s")
}

test "the best moves run out" {
  expect menu_after("bbbbbb") == "payments outages refunds sales"
  expect screen_after("bbbbbbs").contains("No allowed move saves any time.")
}

test "s lists the best move of each choice" {
  expect screen_after("s").contains("outages to key 1 of the main menu 140.0")
  expect menu_after("s{down}\r") == "billing(refunds payments) outages sales"
  expect menu_after("s\x1b") == menu_after("")
}

test "m moves a choice to another menu, even at a cost" {
  keys = "{down.repeat(4)}m"
  expect screen_after(keys).contains("outages to key 1 of billing · off list -640.0")
  expect screen_after(keys).contains("outages to key 1 of the main menu 140.0")
  expect menu_after("{keys}{down}\r") == "sales billing(outages refunds payments)"
}

fn between(text: Str, start: Str, end: Str) -> Text {
  (_, some(rest)) = text.cut_text(start) else panic("there's no {start} in {text}")
  copy rest.cut_text(end).0
}

fn tenths_in(text: Str) -> i128 {
  var tenths: i128 = 0
  for byte in text.bytes {
    if byte.to_digit(10) is some(digit) { tenths = tenths * 10 + digit }
  }

  if text.starts_with("-") { -tenths } else { tenths }
}

// Says where a choice is, as in "key 3 of billing".
fn where_is(name: Str, choices: [tree.Choice], title: Str) -> Text? {
  for position, choice in choices {
    if choice.name == name { return "key {[1, 3, 4, 5][position]} of {title}" }
    if choice.target is :submenu(inner) and where_is(name, inner, choice.name) is some(found) {
      return found
    }
  }

  none
}

// `offer` is as the screen gave it, such as "r2 to key 3 of m1".
fn keeps_promise(menu: Menu, keys: Str, offer: Str, saving: Str) -> Bool {
  var app = App.new(Design { menu })
  before = between(type_into(edit app, ""), " for ", " s a month")
  after = between(type_into(edit app, keys), " for ", " s a month")
  (name, destination) = offer.cut_text(" to ")
  tenths_in(before) - tenths_in(after) == tenths_in(saving)
    and where_is(name, app.menu().choices, "the main menu") == destination.map(text => copy text)
}

test "b does what the screen says, on any menu" (steps: List<Growth>) {
  menu = grown(steps)
  var app = App.new(Design { menu })
  screen = type_into(edit app, "")
  if screen.contains(nothing_to_suggest) { return }
  expect keeps_promise(menu, "b", between(screen, "Move ", "."), between(screen, "Saves ", " s"))
}

test "Enter does what the picked line says, on any menu" (
  steps: List<Growth>,
  row: Pick,
  pick: Pick,
) {
  menu = grown(steps)
  opening = down.repeat(row) + each("s", "m")
  var app = App.new(Design { menu })
  screen = type_into(edit app, opening)
  if app.dialog is none { return }

  lines = between(screen, "Seconds saved", "make this move")
    .lines()
    .filter(line => line.contains(" to key "))
  at = pick % lines.size
  cells = lines[at].split_text("│").first_where(part => part.contains(" to key "))
    else panic("it's on that line")
  (offer, some(saving)) = cells.replace(" · off list", "").trim_chars(ascii_set(" >")).cut_last(' ')
    else panic("a line ends with its saving")
  expect keeps_promise(menu, "{opening}{down.repeat(at)}\r", offer, saving)
}

test "o orders the menu that offers the selected choice, and names it" {
  expect menu_after(each("o", "{down}o")) == "billing(refunds payments) outages sales"
  expect screen_after("o").contains("The new order saves 2,050.0 s a month in the main menu.")
  expect screen_after("oo").contains("The order can't be bettered in the main menu.")
  expect menu_after("{down}{down}o") == "sales billing(payments refunds) outages"
  expect screen_after("{down}{down}o").contains("The new order saves 1,150.0 s a month in billing.")
  expect screen_after("{down}{down}oo").contains("The order can't be bettered in billing.")
}

test "a long name doesn't hide what o saves" {
  inner: List<tree.Choice> = [reason("idle", 864_000, 0), reason("busy", 1, 1_000_000_000)]
  menu = menu_of([submenu("long ".repeat(30), 10, inner)])
  var app = App.new(Design { menu })
  expect type_into(edit app, "{down}o").contains("saves 86,400,000,000,000.0 s a month in long")
  expect type_into(edit app, "o").contains("can't be bettered in long")
}

test "after o the same choice is selected, even if an edited design has two alike" {
  twin = reason("twin", 10, 1)
  menu = menu_of([twin, twin, reason("busy", 10, 9)])
  var app = App.new(Design { menu })
  _ = type_into(edit app, "{down}o")
  expect app.selected == 2
}

test "o saves what it says and is one change, or else is none, on any menu" (
  steps: List<Growth>,
  limits: List<Limit>,
  row: Pick,
) {
  var app = App.new(Design { menu: limited(grown(steps), limits) })
  app.selected = row % app.report.rows.size
  _ = type_into(edit app, "lu")  // This leaves something to redo.
  before = copy app
  screen = type_into(edit app, "o")
  if screen.contains("can't be bettered") {
    app.notice = before.notice
    expect app == before
    return
  }

  saving = tenths_in(between(screen, "order saves ", " s a month"))
  expect saving > 0 and saving == before.report.total - app.report.total
  (was, now) = (before.selected_row(), app.selected_row())
  expect tree.choice_at(app.menu().choices, now.place)
    == tree.choice_at(before.menu().choices, was.place)

  after = copy app
  expect type_into(edit app, "o").contains("can't be bettered") and app.revision == after.revision
  _ = type_into(edit app, "u")
  expect app.menu() == before.menu() and app.selected == before.selected
  _ = type_into(edit app, "r")
  expect app.menu() == after.menu() and app.selected == after.selected
}

test "a saving is listed in full, however large it is" {
  menu = menu_of([reason("long", 864_000, 0), reason("busy", 1, 1_000_000_000)])
  var app = App.new(Design { menu })
  expect type_into(edit app, "s").contains("busy to key 1 of the main menu 86,400,000,000,000.0")
}

// Types the keys, and returns all that's in these columns without its spaces, so however it wraps.
fn text_in_columns(menu: Menu, keys: Str, left: Size, right: Size) -> Text {
  var app = App.new(Design { menu }), session = ui.Session.new((80, 24))
  session.send_keys(keys, uses_alt: false)
  var text = ""
  for line in render(edit session, edit app).text().lines() {
    for column, char in line.char_list() {
      if left <= column < right and char != ' ' { text.push_char(char) }
    }
  }

  text
}

fn panel_shows(menu: Menu, offer: Str) -> Bool {
  text_in_columns(menu, "", 41, 79).contains(offer.replace(" ", ""))
}

// The savings take 18 columns, or more if one is wider.
fn list_shows(menu: Menu, keys: Str, offer: Str, widest_saving: Size = 0) -> Bool {
  text_in_columns(menu, keys, 4, 74 - max(widest_saving, 18)).contains(offer.replace(" ", ""))
}

test "a long name doesn't hide where its move goes" {
  name = "questions about international roaming charges on my bill"
  menu = menu_of([submenu("billing", 40, [reason("invoices", 30, 50), reason(name, 50, 900)])])
  expect panel_shows(menu, "{name} to key 1 of the main menu")
  expect list_shows(menu, "{down}{down}m", "{name} to key 1 of the main menu")
  expect list_shows(menu, "{down}{down}m", "{name} to key 1 of billing")
}

type NameSize = Int where 1 <= it <= 80

fn lengthened(choices: [tree.Choice], size: NameSize) -> List<tree.Choice> {
  choices.map(choice => {
    name = "{choice.name} {"international calls and texts ".repeat(3)}".first_bytes(size).trim()
    if choice.target is :submenu(inner) {
      submenu(name, choice.prompt.length, lengthened(inner, size))
    } else {
      tree.Choice { ..choice, name }
    }
  })
}

test "the best move and the picked one are shown in full" (
  steps: List<Growth>,
  size: NameSize,
  row: Pick,
  pick: Pick,
) {
  menu = menu_of(lengthened(grown(steps).choices, size))
  if advice.suggestions(menu).first() is some(best) {
    expect panel_shows(menu, advice.describe(menu, best.move))
  }

  rows = timing.outline(menu)
  options = advice.destinations(menu, rows[row % rows.size].place)
  keys = "{down.repeat(row % rows.size)}m{down.repeat(pick % options.size)}"
  widest =
    options.map(each => seconds(each.saving).size).max() else panic("it can stay where it is")
  expect list_shows(menu, keys, advice.describe(menu, options[pick % options.size].move), widest)
}

test "n puts a choice in a new submenu, which others can then join" {
  expect menu_after("nshop\t\t2.5\r") == "shop(sales) billing(refunds payments) outages"

  // The other 420 callers hear 2.5 s less, and its own 10 hear 2.5 s more.
  expect screen_after("nshop\t\t2.5\r").contains("Nested sales, which saves 1,025.0 s")
  expect menu_after("nshop\t\t2.5\r{down.repeat(5)}m\r")
    == "shop(outages sales) billing(refunds payments)"
}

test "a form that's refused stays open, and changes nothing" {
  expect screen_after("n\r").contains("a submenu needs a name")
  expect screen_after("nshop\t\t0\r").contains("seconds must be")
  expect screen_after("e\t\tx\r").contains("calls must be")
  expect menu_after("nshop\r\t\t3\r") == "shop(sales) billing(refunds payments) outages"
  expect menu_after("nshop\t\t3\x1b") == menu_after("")
}

test "a new submenu can't have another's name, but may have a reason's" {
  expect menu_after("nBilling\tTo buy\t2\r") == menu_after("")
  expect screen_after("nBilling\tTo buy\t2\r").contains("there's already a submenu called billing")
  expect menu_after("nsales\t\t2\r") == "sales(sales) billing(refunds payments) outages"
}

test "whatever the manager nests, a later file's row is about one submenu at most" (
  nestings: List<(Pick, Pick)>,
) {
  names = ["billing", "BILLING", " shop ", "Shop", "café", "cafe\u{301}", "sales"]
  var app = carrier_app()
  for (row, name) in nestings.first_items(6) {
    app.selected = row % app.report.rows.size
    _ = type_into(edit app, "n{names[name % names.size]}\t\t1\r")
    app.close_dialog()
  }

  for name in names {
    entries = sheet.parse("kind,name,calls,seconds,menu\nmenu,{name},,77,\n,fees,1,2,{name}\n")
    next = later_file.update(app.report.design, entries).design
    expect timing.outline(next.menu).count(row => row.prompt.length == 770) == 1
  }
}

test "e changes a reason's words, length and calls" {
  var app = carrier_app()
  _ = type_into(edit app, "e{clear_field}To buy\t{clear_field}1.5\t0\r")
  expect app.selected_row().prompt == prompt.Prompt { words: "To buy", length: 15 }
  expect app.selected_row().calls == 100
}

test "a form that's accepted as it opened changes nothing" (steps: List<Growth>, row: Pick) {
  menu = grown(steps)
  var app = App.new(Design { menu })
  expect type_into(edit app, "{down.repeat(row)}e\r").contains("which saves no time")
  expect app.menu() == menu
}

test "Enter in the e form is a change to undo, even if nothing was typed" {
  var app = App.new(first_file.new_design(sheet.parse(example)))
  _ = type_into(edit app, "bue\r")
  for (key, notice) in [
    ("r", "There's nothing to redo."),
    ("u", "Undone."),
    ("u", "There's nothing to undo."),
  ] {
    screen = type_into(edit app, key)
    expect screen.contains(notice) and screen.contains("listen for 1,849,575.0 s")
  }
}

// A # stands for the step's number, since each submenu needs its own name.
table Step | keys: Str {
  next     | "\x1b[B"
  best     | "b"
  later    | "]"
  order    | "o"
  dissolve | "x"
  hold     | "l"
  tick     | "p\x1b[F \r"
  nest     | "nm#\t\t1\r"
  recount  | "e\t\t\x157\r"
  undo     | "u"
  redo     | "r"
}

test "undo and redo agree with a plain list of menus" (steps: List<Step>) {
  var app = carrier_app(), menus: List<Menu> = [carrier()], at = 0
  for number, step in steps.first_items(20) {
    revision = app.revision
    _ = type_into(edit app, step.keys.replace("#", "{number}"))
    if step is :undo {
      at = max(at - 1, 0)
    } else if step is :redo {
      at = min(at + 1, menus.size - 1)
    } else if app.revision != revision {
      at += 1
      menus.truncate(at)
      menus.push(app.menu())
    }

    expect app.menu() == menus[at] and app.selected < app.report.rows.size
  }
}

test "no keys lose a reason, overfill a menu or touch a reserved digit" (choices: List<u8>) {
  var app = carrier_app(), session = ui.Session.new((80, 24))
  _ = render(edit session, edit app)
  for number, choice in choices.first_items(60) {
    events = session.active_events()
    if choice % 8 == 0 {
      session.send_keys("nm{number}\t\t1\r")
    } else {
      session.send_event(events[choice % events.size])
    }

    _ = render(edit session, edit app)
    rows = app.report.rows
    expect rows.filter(row => row.is_reason).map(row => row.name).sorted()
      == ["outages", "payments", "refunds", "sales"]
    expect rows.all(row => row.digits.all(digit => digit is 1 | 3 | 4 | 5))
    expect Set.of(rows.map(row => row.digits)).size == rows.size
    expect app.menu().keypad == four_free()
  }
}

test "v shows the lines to record, which are marked only after a script is written" {
  expect screen_after("v").contains("Nothing needs recording.")
  expect screen_after("]v").contains("For billing, press 1.")
  expect screen_after("]vry").contains("· 2 lines to record")
  expect screen_after("]vwvr\x1b").contains("· 2 lines to record")
  expect screen_after("]vwvry").contains("· 0 lines to record")
}

test "undoing a move doesn't undo its recordings" {
  expect screen_after("]vwvryu]").contains("· 0 lines to record")
}

test "? lists the keys, and the usual ones fit on the last line" {
  expect screen_after("?").contains("x dissolve this submenu")
  expect screen_after("?").contains("p tick the menus where")
  expect screen_after("?").contains("l hold this choice last")
  expect screen_after("").contains("? help q quit")
}

test "all of the help fits 80 columns by 24 rows" {
  screen = screen_after("?")
  expect screen.contains("o put the menu that this choice is in into its best order")
  for text in ["Keys", "↑ ↓ select a choice", "q quit (changes are saved as you go)", "close"] {
    expect screen.contains(text)
  }
}

test "a deeply nested choice still shows its name" {
  nestings = List.filled_by(30, number => "nm{number}\t\t1\r").join("")
  expect screen_after(nestings + down.repeat(30)).contains("level 31: 1 sales")
}
