// A menu with its recordings, and the script for the lines that it still lacks.
import ./menu { Menu }
import ./prompt { Length }
import ./timing

// A recording is known by what it says, digit included, so it can be used in any menu. Old ones are
// kept, in case a choice moves back.
// `ordered` has the lines of the last script that was written, until they're marked as recorded.
pub data Design { menu: Menu, recorded: Set<Text>, ordered: List<Text> = [] }

// `purpose` tells the voice artist where callers hear it.
pub data Line { text: Text, length: Length, purpose: Text }

// Lists all that callers can hear. Each menu ends with the reserved digits.
pub fn spoken_lines(menu: Menu) -> List<Line> {
  var lines = List<Line>()
  if menu.greeting is some(greeting) {
    lines.push(Line { text: greeting.words, length: greeting.length, purpose: "Greeting" })
  }

  for row in timing.outline(menu) {
    lines.push(Line { text: row.spoken(), length: row.prompt.length, purpose: row.menu_title })
  }

  for each in menu.keypad.reserved {
    text = each.prompt.spoken_with(each.digit)
    lines.push(Line { text, length: each.prompt.length, purpose: "End of every menu" })
  }

  lines
}

pub fn Design.to_record(self) -> List<Line> { unrecorded(spoken_lines(@menu), @recorded) }

// Lists the lines that have no recording, each once.
fn unrecorded(spoken: [Line], recorded: Set<Text>) -> List<Line> {
  claim every line in result { spoken.has(line) and not recorded.has(line.text) }
  claim every line in spoken { recorded.has(line.text) or says(result, line.text) }
  claim every i in 0..result.size {
    every j in 0..i { result[i].text != result[j].text }
  }

  var lines = List<Line>()
  for line in spoken {
    if not recorded.has(line.text) and not lines.any(each => each.text == line.text) {
      lines.push(line)
    }
  }

  lines
}

spec fn says(lines: [Line], text: Text) -> Bool {
  any line in lines { line.text == text }
}

pub fn Design.with_script_ordered(self) -> Design {
  Design { ..self, ordered: @to_record().map(line => line.text) }
}

// The menu may have changed while the voice artist worked, so only the script's lines count.
pub fn Design.with_script_recorded(self) -> Design {
  var recorded = @recorded
  recorded.extend(@ordered)
  Design { menu: @menu, recorded }
}

pub fn Design.script(self) -> Text {
  lines = @to_record()
  if lines.is_empty() { return "RECORDING SCRIPT\nNothing needs recording.\n" }

  var script = "RECORDING SCRIPT\n{lines.size.with_noun("line", "lines")} to record.\n"
  for index, line in lines {
    script.add("\n{index + 1}. {line.purpose} (aim for {prompt.seconds(line.length)} s)\n")
    script.add("   {line.text}\n")
  }

  script
}
