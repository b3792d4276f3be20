// What files of reasons last gave each reason and submenu. It tells the manager's own prompts from
// the files', and an entry that has changed from one that only repeats.
import unicode
import ./prompt { Length, Prompt }
import ./sheet { Entry }
import ./tree { Label }

// `words` is none if the choice didn't come from a remembered entry, and no entry since has had
// any.
pub data Given { words: Text?, length: Length }

// These go by name key, as a later file does. A reason and a submenu may have the same name.
pub data Memory { reasons: Map<Text, Given> = Map(), submenus: Map<Text, Given> = Map() }

// Whether the entry's length, and its words if it gives any, are those remembered.
pub spec fn repeats(entry: Entry, memory: Memory) -> Bool {
  remembered = if entry.kind is :reason(_) { memory.reasons } else { memory.submenus }
  remembered.get(unicode.name_key(entry.name)) is some(given)
    and given.length == entry.length
    and if entry.words is some(words) { given.words == some(words) } else { true }
}

pub spec fn remembers(memory: Memory, entries: [Entry]) -> Bool {
  every entry in entries {
    if entry.is_choice() { repeats(entry, memory) }
  }
}

// Whether the prompt differs from the remembered one, or none is remembered.
pub spec fn has_my_prompt(label: Label, memory: Memory) -> Bool {
  remembered = if label.calls is none { memory.submenus } else { memory.reasons }
  given = remembered.get(unicode.name_key(label.name)) else return true
  label.prompt.length != given.length
    or if given.words is some(words) {
      label.prompt.words != words
    } else {
      label.prompt.words != "For {label.name}"
    }
}

pub fn Memory.get(self, name: Str, is_reason: Bool) -> Given? {
  key = unicode.name_key(name)
  if is_reason { @reasons.get(key) } else { @submenus.get(key) }
}

// An entry with no words gives a new choice the usual ones, and says nothing about any other's.
pub fn Memory.remember(edit self, entry: Entry, is_new: Bool) {
  words = if is_new {
    some(entry.prompt().words)
  } else {
    entry.words else @get(entry.name, entry.is_reason())?.words
  }

  edit given = if entry.is_reason() { @reasons } else { @submenus }
  given[unicode.name_key(entry.name)] = Given { words, length: entry.length }
}

// Whether the manager wrote this prompt, for all that the design knows.
pub fn Memory.is_mine(self, name: Str, is_reason: Bool, current: Prompt) -> Bool {
  given = @get(name, is_reason) else return true
  current != Prompt { words: given.words else prompt.default_words(name), length: given.length }
}

// Whether the entry says nothing new about its prompt.
pub fn Memory.is_repeated(self, entry: Entry) -> Bool {
  given = @get(entry.name, entry.is_reason()) else return false
  entry.length == given.length and (entry.words is none or entry.words == given.words)
}
