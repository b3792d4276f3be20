// A design as JSON. The choices are a flat outline, since JSON can only nest so deep.
part proofs/saved

import json { Json }
import ./design { Design }
import ./holds
import ./keypad { Keypad, Reserved }
import ./lists { MenuName }
import ./memory { Memory }
import ./menu { Menu }
import ./prompt { Prompt }
import ./timing
import ./tree { Calls, Choice, Item }

data SavedDesign {
  greeting: Prompt?,
  reserved: List<Reserved>,
  choices: List<SavedChoice>,
  recorded: List<Text>,
  // The lines of the script that's waiting. Saved designs have this name for them.
  ordered: List<Text>,
  // The first designs were saved without this.
  memory: Memory = Memory {},
}

// A submenu has no calls, and its choices follow it, one level deeper.
data SavedChoice {
  level: Size,
  name: Text,
  prompt: Prompt,
  calls: Calls?,
  // Earlier designs were saved without these two. A choice with no list gets its starting one.
  is_held: Bool = false,
  belongs_in: List<MenuName> = [],
}

SavedDesign is Json { is_saved = true }

// Saving and reopening gives the same design: every choice, prompt, count, list, hold and reserved
// digit.
pub proof fn reads_back(design: Design) {
  claim if encode(design) returns text and decode(text) returns reopened { reopened == design }

  // It's never refused, unless `json.pretty` were to write half a surrogate pair. That function's
  // claims don't rule this out, so a test tries it.
  claim if encode(design) returns text and decode(text) fails _ { json.has_lone_surrogate(text) }
}

spec fn item_of(saved: SavedChoice) -> Item {
  calls = if saved.calls is some(own) { some(Int(own)) } else { none }
  Item {
    level: saved.level,
    label: tree.Label { name: saved.name, prompt: saved.prompt, calls },
    is_held: saved.is_held,
    belongs_in: saved.belongs_in,
  }
}

spec fn stands_for(saved: SavedDesign, design: Design) -> Bool {
  saved.greeting == design.menu.greeting
    and saved.reserved == design.menu.keypad.reserved
    and saved.choices.map(each => item_of(each)) == tree.items_of(design.menu.choices, 1)
    and saved.recorded == design.recorded.keys()
    and saved.ordered == design.waiting_lines
    and saved.memory == design.memory
}

pub fn encode(design: Design) -> Text {
  claim json.means(result, to_saved(design))

  json.pretty(json.encode(to_saved(design))) + "\n"
}

fn to_saved(design: Design) -> SavedDesign {
  claim stands_for(result, design)

  choices = timing.outline(design.menu).map(row => SavedChoice {
    level: row.place.size,
    name: row.name,
    prompt: row.prompt,
    calls: if row.is_reason { Calls(row.calls) } else { none },
    is_held: row.is_held,
    belongs_in: row.belongs_in.value,
  })

  SavedDesign {
    greeting: design.menu.greeting,
    reserved: design.menu.keypad.reserved,
    choices,
    recorded: design.recorded.keys(),
    ordered: design.waiting_lines,
    memory: design.memory,
  }
}

pub data Damaged { reason: Text }

// The file may have been edited by hand, so its rules are checked again. An unknown field is
// refused, because the next save would drop it.
pub fn decode(bytes: [u8]) -> Design fails Damaged {
  from_saved(json.decode_strict<SavedDesign>(bytes) catch e { fail Damaged { reason: "{e}" } })
}

fn from_saved(saved: SavedDesign) -> Design fails Damaged {
  claim every design: Design {
    if stands_for(saved, design) { succeeds and result == design }
  }

  // A file that was edited by hand loses no choice either.
  claim if succeeds {
    tree.items_of(result.menu.choices, 1).map(item => (item.level, item.label, item.is_held))
      == saved.choices
        .map(each => item_of(each))
        .map(item => (item.level, item.label, item.is_held))
  }

  keys = Keypad.new(saved.reserved) catch e { fail Damaged { reason: "{e}" } }

  var next: Size = 0
  choices = read_level(saved.choices, edit next, 1)
  if saved.choices.get(next) is some(stray) {
    fail Damaged { reason: "\"{stray.name}\" isn't in any menu" }
  }

  if not holds.in_order(choices) {
    fail Damaged { reason: "a held choice comes before one that isn't held" }
  }

  spec written = choices
  menu = Menu.of(keys, saved.greeting, choices)
    else fail Damaged { reason: "a menu is empty, or has more choices than free digits" }
  proof lists.alike_outlines(written, menu.choices, 1)
  Design {
    menu,
    recorded: Set.of(saved.recorded),
    waiting_lines: saved.ordered,
    memory: saved.memory,
  }
}

fn read_level(saved: [SavedChoice], edit next: Size, level: Size) -> List<Choice> {
  proved require next <= saved.size
  claim old next <= next <= saved.size
  claim tree.items_of(result, level) == saved[old next..next].map(each => item_of(each))
  claim every written: List<Choice> {
    if has_menu_at(saved, old next, written, level) {
      result == written and next == old next + tree.items_of(written, level).size
    }
  }

  var choices = List<Choice>()
  while saved.get(next) is some(each) and each.level == level {
    invariant old next <= next <= saved.size
    invariant tree.items_of(choices, level) == saved[old next..next].map(each => item_of(each))
    invariant every written: List<Choice> {
      if has_menu_at(saved, old next, written, level) {
        choices.is_prefix_of(written)
          and has_menu_at(saved, next, written[choices.size..], level)
          and next + tree.items_of(written[choices.size..], level).size
            == old next + tree.items_of(written, level).size
      }
    }

    next += 1
    target: tree.Target = match each.calls {
      some(calls) => :reason(calls)
      none => :submenu(read_level(saved, edit next, level + 1))
    }

    choice = Choice {
      name: each.name,
      prompt: each.prompt,
      target,
      is_held: each.is_held,
      belongs_in: Frozen.of(each.belongs_in),
    }

    proof items_grow(choices, choice, level)
    choices.push(choice)
  }

  choices
}
