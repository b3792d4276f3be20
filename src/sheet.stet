// Reads the manager's CSV file of reasons for calling. README.md describes its columns.
import csv
import unicode
import ./keypad { Digit }
import ./more_options
import ./prompt { Length, Prompt }
import ./tree { Calls, Choice, Label, Target }

pub type Kind = reason(Calls) | submenu | greeting | reserved(Digit)

// Which of a file's entries, counting from 0.
pub type EntryIndex = Size

// One row of the file. Other modules call it an entry, and keep "row" for a menu's outline.
pub data Entry {
  line: Size,
  kind: Kind,
  name: Text,
  words: Text?,
  length: Length,
  // The submenu that offers it, or none for the main menu.
  parent: EntryIndex?,
  // The digit that today's recording says, if the file gives it.
  digit: Digit?,
  is_recorded: Bool,
}

pub fn Entry.is_reason(self) -> Bool { @kind is :reason(_) }
pub fn Entry.is_choice(self) -> Bool { @kind is :reason(_) | :submenu }
pub fn Entry.is_more_options(self) -> Bool { @kind is :submenu and more_options.is_its_name(@name) }

pub fn Entry.prompt(self) -> Prompt {
  usual = if @kind is :greeting { copy @name } else { prompt.default_words(@name) }
  Prompt { words: @words else usual, length: @length }
}

pub fn Entry.choice(self, take target: Target) -> Choice {
  Choice { name: @name, prompt: @prompt(), target }
}

// Whether the entry is a reason with this name, prompt and number of calls.
pub spec fn is_reason_for(entry: Entry, label: Label) -> Bool {
  entry.kind is :reason(calls)
    and label.calls == some(calls)
    and label.name == entry.name
    and label.prompt.length == entry.length
    and if entry.words is some(words) {
      label.prompt.words == words
    } else {
      label.prompt.words == "For {entry.name}"
    }
}

// Whether each entry that's in a submenu comes after that submenu's entry.
pub spec fn has_parents_first(entries: [Entry]) -> Bool {
  every at, entry in entries {
    if entry.parent is some(parent) { parent < at and entries[parent].kind is :submenu }
  }
}

// Whether no two reasons or submenus have the same name, whatever its case.
pub spec fn has_unique_names(entries: [Entry]) -> Bool {
  every i in 0..entries.size {
    every j in 0..entries.size {
      if i != j and entries[i].is_choice() and entries[j].is_choice() {
        unicode.name_key(entries[i].name) != unicode.name_key(entries[j].name)
      }
    }
  }
}

pub data Mistake { line: Size?, message: Text }

Mistake is Shown {
  fn text(self) -> Text {
    if @line is some(line) { "line {line}: {@message}" } else { @message }
  }
}

// There's at least one reason in the result, and every submenu comes before its choices and has
// some.
pub fn parse(text: Str) -> List<Entry> fails Mistake {
  claim if succeeds { has_parents_first(result) and has_unique_names(result) }

  entries = read_entries(text) catch csv.ParseError(e) {
    fail Mistake { line: e.line, message: "{e.kind.message()}" }
  }

  parents = Set.of(entries.filter_map(entry => entry.parent))
  for index, entry in entries {
    if entry.kind is :submenu and not parents.has(index) {
      fail Mistake { line: entry.line, message: "no row is in the menu \"{entry.name}\"" }
    }
  }

  if entries.filter(entry => entry.kind is :greeting).get(1) is some(second) {
    fail Mistake { line: second.line, message: "there's already a greeting" }
  }

  if not entries.any(entry => entry.kind is :reason(_)) {
    fail Mistake { line: none, message: "there are no reasons for calling" }
  }

  entries
}

fn read_entries(text: Str) -> List<Entry> {
  claim if succeeds { has_parents_first(result) and has_unique_names(result) }

  var reader = csv.named_reader(text, ',')
  for heading in reader.names { check_heading(reader, prompt.tidied(heading)) }
  reader.rename_columns(name => prompt.tidied(name).lower_ascii())
  for column in ["name", "calls", "seconds"] {
    if not reader.names.has(column) { fail mistake(reader, "there's no column \"{column}\"") }
  }

  var entries = List<Entry>(), indexes = Map<Text, EntryIndex>()
  while reader.next() {
    invariant every at, each in entries {
      if each.is_choice() { indexes.get(unicode.name_key(each.name)) == some(at) }
    }

    // A spreadsheet saves a blank row as a line of commas.
    if reader.row.all(each => each.is_blank()) { continue }

    entry = read_entry(reader, parent_of(reader, entries, indexes))
    if entry.is_choice() {
      key = unicode.name_key(entry.name)
      if indexes.get(key) is some(earlier) {
        fail mistake(reader, "\"{entry.name}\" is already on line {entries[earlier].line}")
      }

      indexes[key] = entries.size
    }

    entries.push(entry)
  }

  entries
}

const known_headings: List<Text> = [
  "name", "calls", "seconds", "kind", "menu", "words", "digit", "recorded",
]

// A misspelled column would read as a blank one, so only notes may go unread.
fn check_heading(reader: csv.Reader, heading: Str) {
  name = heading.lower_ascii()
  if known_headings.has(name) or name.is_empty() or name.starts_with("note") { return }
  fail mistake(
    reader,
    "the heading \"{heading}\" isn't one of {known_headings.join(", ")}, and doesn't begin with \"note\"",
  )
}

fn parent_of(reader: csv.Reader, entries: [Entry], indexes: Map<Text, EntryIndex>) -> EntryIndex? {
  name = try cell(reader, "menu")
  if indexes.get(unicode.name_key(name)) is some(at) and entries[at].kind is :submenu { return at }

  fail mistake(reader, "no menu called \"{name}\" comes before this row")
}

fn read_entry(reader: csv.Reader, parent: EntryIndex?) -> Entry {
  digit = read_digit(reader)
  entry = Entry {
    line: reader.line,
    name: cell(reader, "name") else fail mistake(reader, "the name is blank"),
    kind: read_kind(reader, digit),
    words: cell(reader, "words"),
    length: prompt.parse_length(cell(reader, "seconds") else "")
      else fail mistake(reader, prompt.length_rule),
    parent,
    digit,
    is_recorded: match (cell(reader, "recorded") else "yes").lower_ascii() {
      "yes" => true
      "no" => false
      else => fail mistake(reader, "recorded must be yes or no")
    },
  }

  if entry.kind is not :reason(_) and cell(reader, "calls") is not none {
    fail mistake(reader, "only a reason has calls")
  }

  if not entry.is_choice() and parent is not none {
    fail mistake(reader, "only a reason or a menu can be in a menu")
  }

  entry
}

fn read_kind(reader: csv.Reader, digit: Digit?) -> Kind {
  match (cell(reader, "kind") else "reason").lower_ascii() {
    "reason" => :reason(
      tree.parse_calls(cell(reader, "calls") else "") else fail mistake(reader, tree.calls_rule)
    )
    "menu" => :submenu
    "greeting" => :greeting
    "reserved" => :reserved(digit else fail mistake(reader, "a reserved row needs a digit"))
    else => fail mistake(reader, "kind must be reason, menu, greeting or reserved")
  }
}

fn read_digit(reader: csv.Reader) -> Digit? {
  text = try cell(reader, "digit")
  if text.parse_digits(10) is some(number) and Digit.of(number) is some(digit) { return digit }
  fail mistake(reader, "digit must be from 0 to 9")
}

// Returns none if the cell is blank, or the file has no such column.
fn cell(reader: csv.Reader, column: Str) -> Text? {
  text = prompt.tidied(try reader.get(column))
  if text.is_empty() { none } else { text }
}

fn mistake(reader: csv.Reader, message: Str) -> Mistake { Mistake { line: reader.line, message } }
