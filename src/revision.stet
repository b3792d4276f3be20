// What a later file does to the prompts and calls of the choices that a design already has.
import unicode
import ./memory { Memory, has_my_prompt, repeats }
import ./menu { Menu, is_rearranged, is_relabeled, keeps_standings }
import ./prompt { Prompt }
import ./sheet { Entry }
import ./timing { Row }
import ./tree { Label, Place }

// A prompt of the manager's, and what the file would make of it.
pub data Override { row: Row, replacement: Prompt }

pub data Revision {
  menu: Menu,
  // The name key of each reason in the menu.
  known: Set<Text>,
  // The reasons that the file leaves out.
  unlisted: List<Row>,
  // How many of the manager's prompts stay because their entries repeat.
  kept: Size,
  overrides: List<Override>,
}

// Whether the menu has a reason with this name key.
pub spec fn has_reason(menu: Menu, key: Text) -> Bool {
  any place: Place {
    tree.label_at(menu.choices, place) is some(label)
      and label.calls is not none
      and unicode.name_key(label.name) == key
  }
}

// What a choice's entry in `listed` makes of it.
pub spec fn label_after(label: Label, listed: Map<Text, Entry>, memory: Memory) -> Label {
  entry = listed.get(unicode.name_key(label.name)) else return label
  if (entry.kind is :reason(_)) != (label.calls is not none) { return label }
  given = Prompt { words: entry.words else label.prompt.words, length: entry.length }
  Label {
    name: label.name,
    prompt: if repeats(entry, memory) { label.prompt } else { given },
    calls: if entry.kind is :reason(calls) { some(Int(calls)) } else { none },
  }
}

// Whether the choice at `place` is in each of the revision's lists that it belongs in.
pub spec fn is_noted(
  revision: Revision,
  place: Place,
  label: Label,
  listed: Map<Text, Entry>,
  memory: Memory,
) -> Bool {
  key = unicode.name_key(label.name)
  replacement = label_after(label, listed, memory).prompt
  (if has_my_prompt(label, memory) and replacement != label.prompt {
    any each in revision.overrides {
      each.row.place == place
        and each.row.prompt == label.prompt
        and each.replacement == replacement
    }
  })
    and (if label.calls is some(calls) and listed.get(key)?.kind is not some(:reason(_)) {
      any row in revision.unlisted { row.name == label.name and row.calls == calls }
    })
}

// Revises each choice that has an entry in `listed`, which goes by name key.
pub fn revise_all(before: Menu, listed: Map<Text, Entry>, memory: Memory) -> Revision {
  proved require every key, each in listed { key == unicode.name_key(each.name) }
  claim is_rearranged(before, result.menu) and result.menu.greeting == before.greeting
  claim keeps_standings(before, result.menu)
  claim every place: Place {
    if tree.label_at(before.choices, place) is some(label) {
      tree.label_at(result.menu.choices, place) == some(label_after(label, listed, memory))
    }
  }

  claim every key in result.known { has_reason(before, key) }
  claim every place: Place {
    if tree.label_at(before.choices, place) is some(label) {
      is_noted(result, place, label, listed, memory)
    }
  }

  var menu = before, known = Set<Text>(), kept: Size = 0
  var unlisted = List<Row>(), overrides = List<Override>()
  rows = timing.outline(before)
  for at, row in rows {
    invariant is_rearranged(before, menu) and menu.greeting == before.greeting
    invariant keeps_standings(before, menu)
    invariant every place: Place {
      if tree.label_at(before.choices, place) is some(label) {
        tree.label_at(menu.choices, place) == some(label)
          or tree.label_at(menu.choices, place) == some(label_after(label, listed, memory))
      }
    }

    invariant every done in rows[..at] {
      tree.label_at(menu.choices, done.place)
        == some(label_after(timing.item_of(done).label, listed, memory))
    }

    invariant every key in known { has_reason(before, key) }
    invariant every done in rows[..at] {
      is_noted(
        Revision { menu: before, known, unlisted, kept: 0, overrides },
        done.place,
        timing.item_of(done).label,
        listed,
        memory,
      )
    }

    prove tree.label_at(before.choices, row.place) == some(timing.item_of(row).label)

    key = unicode.name_key(row.name)
    if row.is_reason { known.add(key) }
    if listed.get(key) is some(entry) and entry.is_reason() == row.is_reason {
      is_repeated = memory.is_repeated(entry)
      prompt = if is_repeated {
        row.prompt
      } else {
        Prompt { words: entry.words else row.prompt.words, length: entry.length }
      }

      menu = revised(menu, row.place, prompt, entry.kind)
      if memory.is_mine(row.name, row.is_reason, row.prompt) {
        if is_repeated { kept += 1 }
        if prompt != row.prompt { overrides.push(Override { row, replacement: prompt }) }
      }
    } else if row.is_reason {
      unlisted.push(row)
    }
  }

  Revision { menu, known, unlisted, kept, overrides }
}

fn revised(take menu: Menu, place: Place, prompt: Prompt, kind: sheet.Kind) -> Menu {
  claim is_rearranged(menu, result) and keeps_standings(menu, result)
  claim tree.label_at(menu.choices, place) is some(label)
    and is_relabeled(menu, result, place, Label {
      name: label.name,
      prompt,
      calls: if kind is :reason(calls) { some(Int(calls)) } else { label.calls },
    })

  reworded = menu.with_prompt(place, prompt)
  if kind is :reason(calls) { reworded.with_calls(place, calls) } else { reworded }
}
