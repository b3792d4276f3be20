// What files of reasons last gave each reason and submenu. It tells the manager's own prompts from
// the files', and a row that has changed from one that only repeats.
import unicode
import ./prompt { Length }
import ./sheet { Entry }

// `words` is none if the choice didn't come from a remembered row, and no row since has had any.
pub data Given { words: Text?, length: Length }

// These go by name key, as a later file does. A reason and a submenu may have the same name.
pub data Memory { reasons: Map<Text, Given> = Map(), submenus: Map<Text, Given> = Map() }

pub fn Memory.get(self, name: Str, is_reason: Bool) -> Given? {
  key = unicode.name_key(name)
  if is_reason { @reasons.get(key) } else { @submenus.get(key) }
}

// A row with no words gives a new choice the usual ones, and says nothing about any other's.
pub fn Memory.remember(edit self, entry: Entry, is_new: Bool) {
  words = if is_new {
    some(entry.prompt().words)
  } else {
    entry.words else @get(entry.name, entry.is_reason())?.words
  }

  edit given = if entry.is_reason() { @reasons } else { @submenus }
  given[unicode.name_key(entry.name)] = Given { words, length: entry.length }
}
