// What a later file should make of each choice that the design has, for the claims to compare with.
part of loading

// What a choice's row in `listed` makes of it.
spec fn label_after(label: Label, listed: Map<Text, Entry>, memory: Memory) -> Label {
  entry = listed.get(unicode.name_key(label.name)) else return label
  if (entry.kind is :reason(_)) != (label.calls is not none) { return label }
  given = Prompt { words: entry.words else label.prompt.words, length: entry.length }
  Label {
    name: label.name,
    prompt: if repeats(entry, memory) { label.prompt } else { given },
    calls: if entry.kind is :reason(calls) { some(Int(calls)) } else { none },
  }
}

// Whether the choice at `place` is in each of the revision's lists that it belongs in.
spec fn is_noted(
  revision: Revision,
  place: Place,
  label: Label,
  listed: Map<Text, Entry>,
  memory: Memory,
) -> Bool {
  key = unicode.name_key(label.name)
  replacement = label_after(label, listed, memory).prompt
  (if has_my_prompt(label, memory) and replacement != label.prompt {
    any each in revision.overrides {
      each.row.place == place
        and each.row.prompt == label.prompt
        and each.replacement == replacement
    }
  })
    and (if label.calls is some(calls) and listed.get(key)?.kind is not some(:reason(_)) {
      any row in revision.unlisted { row.name == label.name and row.calls == calls }
    })
}
