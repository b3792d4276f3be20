// A design as JSON. The choices are a flat outline, since JSON can only nest so deep.
import json { Json }
import ./design { Design }
import ./keypad { Keypad, Reserved }
import ./menu { Menu }
import ./prompt { Prompt }
import ./timing
import ./tree { Calls, Choice }

data SavedDesign {
  greeting: Prompt?,
  reserved: List<Reserved>,
  choices: List<SavedChoice>,
  recorded: List<Text>,
  ordered: List<Text>,
}

// A submenu has no calls, and its choices follow it, one level deeper.
data SavedChoice { level: Size, name: Text, prompt: Prompt, calls: Calls? }

SavedDesign is Json { is_saved = true }

pub fn encode(design: Design) -> Text {
  choices = timing.outline(design.menu).map(row => SavedChoice {
    level: row.place.size,
    name: row.name,
    prompt: row.prompt,
    calls: if row.is_reason { Calls(row.calls) } else { none },
  })

  json.pretty(json.encode(SavedDesign {
    greeting: design.menu.greeting,
    reserved: design.menu.keypad.reserved,
    choices,
    recorded: design.recorded.keys(),
    ordered: design.ordered,
  })) + "\n"
}

pub data Damaged { reason: Text }

// The file may have been edited by hand, so its rules are checked again. An unknown field is
// refused, because the next save would drop it.
pub fn decode(bytes: [u8]) -> Design fails Damaged {
  saved = json.decode_strict<SavedDesign>(bytes) catch e { fail Damaged { reason: "{e}" } }
  keys = Keypad.new(saved.reserved) catch e { fail Damaged { reason: "{e}" } }

  var next: Size = 0
  choices = read_level(saved.choices, edit next, 1)
  if saved.choices.get(next) is some(stray) {
    fail Damaged { reason: "\"{stray.name}\" isn't in any menu" }
  }

  menu = Menu.of(keys, saved.greeting, choices)
    else fail Damaged { reason: "a menu is empty, or has more choices than free digits" }
  Design { menu, recorded: Set.of(saved.recorded), ordered: saved.ordered }
}

fn read_level(saved: [SavedChoice], edit next: Size, level: Size) -> List<Choice> {
  var choices = List<Choice>()
  while saved.get(next) is some(each) and each.level == level {
    next += 1
    target: tree.Target = match each.calls {
      some(calls) => :reason(calls)
      none => :submenu(read_level(saved, edit next, level + 1))
    }

    choices.push(Choice { name: each.name, prompt: each.prompt, target })
  }

  choices
}
