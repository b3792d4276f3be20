// How listening time changes when a menu is delayed, split or altered inside.
part of timing

// A longer wait before a menu is heard once by each of its callers.
pub proof fn delay_costs_each_caller(choices: [Choice], heard: Int, delay: Int) {
  claim listening(choices, heard + delay)
    == listening(choices, heard) + tree.calls_in_menu(choices) * delay

  if not choices.is_empty() {
    wait = heard + choices[0].prompt.length
    if choices[0].target is :submenu(inner) { delay_costs_each_caller(inner, wait, delay) }
    delay_costs_each_caller(choices[1..], wait, delay)
  }
}

pub proof fn listening_splits(first: [Choice], second: [Choice], heard: Int) {
  claim listening(first + second, heard)
    == listening(first, heard) + listening(second, heard + length_of(first))

  if not first.is_empty() {
    listening_splits(first[1..], second, heard + first[0].prompt.length)
  }
}

// If a submenu keeps its prompt and its calls, its menu saves just what's saved inside it.
pub proof fn only_submenu_changes(before: [Choice], after: [Choice], at: Size) {
  require at < before.size, after.size == before.size
  require after[..at] == before[..at], after[at + 1..] == before[at + 1..]
  require after[at].prompt == before[at].prompt
  require before[at].target is :submenu(_), after[at].target is :submenu(_)
  require tree.calls_in_menu(tree.under(before[at])) == tree.calls_in_menu(tree.under(after[at]))
  claim listening(before, 0) - listening(after, 0)
    == listening(tree.under(before[at]), 0) - listening(tree.under(after[at]), 0)

  spec wait = length_of(before[..at]) + before[at].prompt.length
  listening_splits(before[..at], before[at..], 0)
  listening_splits(before[..at], after[at..], 0)
  delay_costs_each_caller(tree.under(before[at]), 0, wait)
  delay_costs_each_caller(tree.under(after[at]), 0, wait)
}
