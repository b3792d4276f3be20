// Guesses from the first file of reasons which lines are already recorded.
import ./keypad { Digit, Keypad }
import ./sheet { Entry, EntryIndex }

pub fn guess(entries: [Entry], keys: Keypad) -> Set<Text> {
  var lines = Set<Text>(), menus = Map<EntryIndex?, List<Entry>>()
  for entry in entries {
    match entry.kind {
      :greeting => if entry.is_recorded { lines.add(entry.prompt().words) }
      :reserved(digit) => if entry.is_recorded { lines.add(entry.prompt().spoken_with(digit)) }
      :reason(_) | :submenu => menus.get_or_insert(entry.parent, []).push(entry)
    }
  }

  for _, offered in menus {
    in_order = count_in_order(offered, keys.free)
    for position, entry in offered {
      implied = if position < in_order { some(keys.free[position]) } else { none }
      if entry.is_recorded and (entry.digit else implied) is some(digit) {
        lines.add(entry.prompt().spoken_with(digit))
      }
    }
  }

  lines
}

// Counts the entries at the start of a menu whose order tells which digits they have today. A wrong
// guess would leave a line out of the script, so it stops at the first doubt.
fn count_in_order(offered: [Entry], free: [Digit]) -> Size {
  // If there are too many, this isn't a menu that anyone hears.
  if offered.count(entry => entry.is_recorded) > free.size { return 0 }

  for position, entry in offered {
    // It may be new, or it may have a key today and be waiting for new words.
    if not entry.is_recorded { return position }

    usual = free[position]
    if entry.digit is some(digit) {
      if digit != usual { return position }
    } else if offered.any(other => other.digit == usual) {
      return position
    }
  }

  offered.size
}
