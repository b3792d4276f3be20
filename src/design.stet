// A menu with its recordings, and the script for the lines that it still lacks.
import ./keypad { Digit }
import ./memory { Memory }
import ./menu { Menu }
import ./prompt { Length, Prompt }
import ./timing

// A recording is known by what it says, digit included, so it can be used in any menu. Old ones are
// kept, in case a choice moves back.
pub data Design {
  menu: Menu,
  recorded: Set<Text> = Set(),
  // The last script that was written is *waiting* until it's marked as recorded.
  waiting_lines: List<Text> = [],
  memory: Memory = Memory {},
}

// `purpose` tells the voice artist where callers hear it.
pub data Line { text: Text, length: Length, purpose: Text }

// Whether the text is the prompt's words, and then the digit to press.
pub spec fn announces(text: Text, prompt: Prompt, digit: Digit) -> Bool {
  text == "{prompt.words}, press {digit}."
}

// Whether the text offers the choice that these digits select.
pub spec fn offers(text: Text, menu: Menu, digits: [Digit]) -> Bool {
  timing.dialed(menu.choices, menu.keypad.free, digits) is some(choice)
    and digits.last() is some(digit)
    and announces(text, choice.prompt, digit)
}

// Whether any caller can hear this line. It goes by what callers press, and not by the outline.
pub spec fn is_heard(menu: Menu, text: Text) -> Bool {
  (menu.greeting is some(greeting) and greeting.words == text)
    or (any each in menu.keypad.reserved { announces(text, each.prompt, each.digit) })
    or any digits: List<Digit> { offers(text, menu, digits) }
}

// Lists all that callers can hear. Each menu ends with the reserved digits.
pub fn spoken_lines(menu: Menu) -> List<Line> {
  claim every line in result { is_heard(menu, line.text) }
  claim every text: Text {
    if is_heard(menu, text) { says(result, text) }
  }

  var lines = List<Line>()
  if menu.greeting is some(greeting) {
    lines.push(Line { text: greeting.words, length: greeting.length, purpose: "Greeting" })
  }

  rows = timing.outline(menu)
  for at, row in rows {
    invariant if menu.greeting is some(greeting) { says(lines, greeting.words) }
    invariant every done in rows[..at] {
      any line in lines { announces(line.text, done.prompt, done.digit()) }
    }

    lines.push(Line { text: row.spoken(), length: row.prompt.length, purpose: row.menu_title })
  }

  prove every digits: List<Digit> {
    every text: Text {
      if offers(text, menu, digits) { says(lines, text) }
    }
  }

  spec offered = lines
  for at, each in menu.keypad.reserved {
    invariant offered.is_prefix_of(lines)
    invariant every done in menu.keypad.reserved[..at] {
      any line in lines { announces(line.text, done.prompt, done.digit) }
    }

    text = each.prompt.spoken_with(each.digit)
    lines.push(Line { text, length: each.prompt.length, purpose: "End of every menu" })
  }

  lines
}

pub spec fn Design.lacks(self, text: Text) -> Bool {
  is_heard(@menu, text) and not @recorded.has(text)
}

pub fn Design.to_record(self) -> List<Line> {
  // It has every line that callers hear and that isn't recorded, once, and nothing else.
  claim every text: Text { says(result, text) == @lacks(text) }
  claim every i in 0..result.size {
    every j in 0..i { result[i].text != result[j].text }
  }

  unrecorded(spoken_lines(@menu), @recorded)
}

// Lists the lines that have no recording, each once.
fn unrecorded(spoken: [Line], recorded: Set<Text>) -> List<Line> {
  claim every line in result { spoken.has(line) and not recorded.has(line.text) }
  claim every line in spoken { recorded.has(line.text) or says(result, line.text) }
  claim every i in 0..result.size {
    every j in 0..i { result[i].text != result[j].text }
  }

  var lines = List<Line>()
  for line in spoken {
    if not recorded.has(line.text) and not lines.any(each => each.text == line.text) {
      lines.push(line)
    }
  }

  lines
}

pub spec fn says(lines: [Line], text: Text) -> Bool {
  any line in lines { line.text == text }
}

// Whether a script is waiting to be marked as recorded, and a new one would have other lines.
pub fn Design.has_other_script_waiting(self) -> Bool {
  claim result
    == (not @waiting_lines.is_empty()
      and not every text: Text { @waiting_lines.has(text) == @lacks(text) })

  not @waiting_lines.is_empty()
    and Set.of(@waiting_lines) != Set.of(@to_record().map(line => line.text))
}

pub fn Design.with_script_waiting(self) -> Design {
  claim result.menu == @menu and identical(result.recorded, @recorded)
  claim every text: Text { result.waiting_lines.has(text) == @lacks(text) }

  Design { ..self, waiting_lines: @to_record().map(line => line.text) }
}

// The menu may have changed while the voice artist worked, so only the script's lines count.
pub fn Design.with_script_recorded(self) -> Design {
  claim result.menu == @menu and result.waiting_lines.is_empty()
  claim every text: Text {
    result.recorded.has(text) == (@recorded.has(text) or @waiting_lines.has(text))
  }

  var recorded = @recorded
  recorded.extend(@waiting_lines)
  Design { ..self, recorded, waiting_lines: [] }
}

// A script is known by this first line.
pub const script_title = "RECORDING SCRIPT"

pub fn Design.script(self) -> Text {
  // Each of those lines is on a line of its own.
  claim every text: Text {
    if @lacks(text) { result.contains("   {text}\n") }
  }

  lines = @to_record()
  if lines.is_empty() { return "{script_title}\nNothing needs recording.\n" }

  var script = "{script_title}\n{lines.size.with_noun("line", "lines")} to record.\n"
  for index, line in lines {
    script.add("\n{index + 1}. {line.purpose} (aim for {prompt.seconds(line.length)} s)\n")
    script.add("   {line.text}\n")
  }

  script
}
