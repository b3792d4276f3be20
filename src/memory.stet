// What files of reasons last gave each reason and submenu. It tells the manager's own prompts from
// the files', and a row that has changed from one that only repeats.
import unicode
import ./prompt { Length, Prompt }
import ./sheet { Entry }

// `words` is none if the choice didn't come from a remembered row, and no row since has had any.
pub data Given { words: Text?, length: Length }

// These go by name key, as a later file does. A reason and a submenu may have the same name.
pub data Memory { reasons: Map<Text, Given> = Map(), submenus: Map<Text, Given> = Map() }

pub fn Memory.get(self, name: Str, is_reason: Bool) -> Given? {
  key = unicode.name_key(name)
  if is_reason { @reasons.get(key) } else { @submenus.get(key) }
}

// A row with no words gives a new choice the usual ones, and says nothing about any other's.
pub fn Memory.remember(edit self, entry: Entry, is_new: Bool) {
  words = if is_new {
    some(entry.prompt().words)
  } else {
    entry.words else @get(entry.name, entry.is_reason())?.words
  }

  edit given = if entry.is_reason() { @reasons } else { @submenus }
  given[unicode.name_key(entry.name)] = Given { words, length: entry.length }
}

// Whether the manager wrote this prompt, for all that the design knows.
pub fn Memory.is_mine(self, name: Str, is_reason: Bool, current: Prompt) -> Bool {
  given = @get(name, is_reason) else return true
  current != Prompt { words: given.words else prompt.default_words(name), length: given.length }
}

// Whether the row says nothing new about its prompt.
pub fn Memory.is_repeated(self, entry: Entry) -> Bool {
  given = @get(entry.name, entry.is_reason()) else return false
  entry.length == given.length and (entry.words is none or entry.words == given.words)
}
