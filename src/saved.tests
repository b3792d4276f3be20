import ./testing/samples {
  Growth, Limit, carrier, grown, limited, lines_to_record, list_of, prompt_for, reason, sketch,
}

fn carrier_json() -> Text { encode(Design { menu: carrier() }) }

test "a design reads back as it was" (
  steps: List<Growth>,
  limits: List<Limit>,
  recorded: List<Text>,
  waiting_lines: List<Text>,
  memory: Memory,
) {
  design = Design {
    menu: limited(grown(steps), limits),
    recorded: Set.of(recorded),
    waiting_lines,
    memory,
  }

  expect decode(encode(design)) == design
}

test "any words read back, with any reserved digits" (
  words: Text,
  greeting: Prompt?,
  reserved: List<Reserved>,
) {
  text = each(copy words, `\ud83d`, "\u{feff}😀", `a\`, `"\{[,:`)
  keys = Keypad.new(reserved.first_items(1)) catch _ { panic("one digit can be reserved") }
  menu = Menu.of(keys, greeting, [reason(text, 10, 1)]) else panic("one choice fits")
  design = Design { menu, recorded: Set.of([text]), waiting_lines: [text] }
  expect decode(encode(design)) == design
}

// A round trip would still pass if both directions changed, and left saved designs unreadable.
test "a design that was saved earlier still means the same" {
  design = decode("""
    \{
      "reserved": [\{"digit": 1, "prompt": \{"words": "For an agent", "length": 20}}],
      "choices": [
        \{"level": 1, "name": "billing", "prompt": \{"words": "For billing", "length": 30}},
        \{"level": 2, "name": "fees", "prompt": \{"words": "For fees", "length": 45}, "calls": 7},
        \{"level": 1, "name": "sales", "prompt": \{"words": "For sales", "length": 5}, "calls": 0}
      ],
      "recorded": ["For an agent, press 1.", "For billing, press 2.", "For fees, press 2."],
      "ordered": []
    }
    """)
  expect sketch(design.menu.choices) == "billing(fees) sales"
  expect timing.total(design.menu) == 7 * 75 and design.memory == Memory {}
  expect list_of(design.menu, "fees") == "billing, main"
  expect lines_to_record(design) == ["For sales, press 3."]
}

test "lists and holds that were saved earlier still mean the same" {
  design = decode("""
    \{
      "reserved": [], "recorded": [], "ordered": [],
      "choices": [
        \{"level": 1, "name": "Billing", "prompt": \{"words": "For billing", "length": 30},
          "belongs_in": ["main", \{"submenu": "gone"}]},
        \{"level": 2, "name": "fees", "prompt": \{"words": "For fees", "length": 45}, "calls": 7,
          "is_held": true, "belongs_in": [\{"submenu": "billing"}]}
      ]
    }
    """)
  expect sketch(design.menu.choices) == "Billing(*fees)"
  expect ["Billing", "fees"].map(name => list_of(design.menu, name)) == ["gone, main", "billing"]
}

test "in a file that was edited by hand, a choice's menu joins its list" {
  var saved = to_saved(Design { menu: carrier() })
  saved.choices[4].level = 2
  expect list_of(from_saved(saved).menu, "outages") == "billing, main"
}

test "a menu that's nested very deep reads back" {
  var menu = carrier()
  for _ in 0..300 { menu = menu.nested([0], "m", prompt_for("m", 10)) }
  design = Design { menu }
  expect decode(encode(design)) == design
}

test "a file that was edited to break a rule is refused" {
  (before, after, reason) = each(
    (`"level": 2`, `"level": 1`, "a menu is empty, or has more choices than free digits"),
    (`"level": 2`, `"level": 3`, `"refunds" isn't in any menu`),
    (`"digit": 2`, `"digit": 6`, "digit 6 is reserved twice"),
  )
  expect decode(carrier_json().replace(before, after)) fails Damaged { reason }
}

test "a file that was edited to hold a choice too early is refused" {
  var saved = to_saved(Design { menu: carrier() })
  saved.choices[each(0, 2)].is_held = true
  expect from_saved(saved) fails Damaged {
    reason: "a held choice comes before one that isn't held",
  }
}

test "a number that's out of range, or an unknown field, is refused" {
  (before, after) = each((`"calls": 10`, `"calls": -10`), (`"greeting"`, `"welcome"`))
  expect decode(carrier_json().replace(before, after)) fails Damaged { .. }
}
