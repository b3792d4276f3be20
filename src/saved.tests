import ./samples { Growth, carrier, grown }

fn carrier_json() -> Text { encode(Design { menu: carrier(), recorded: Set() }) }

test "a design reads back as it was" (
  steps: List<Growth>,
  recorded: List<Text>,
  ordered: List<Text>,
) {
  design = Design { menu: grown(steps), recorded: Set.of(recorded), ordered }
  expect decode(encode(design)) == design
}

test "a menu that's nested very deep reads back" {
  var menu = carrier()
  for _ in 0..300 { menu = menu.nested([0], "m", samples.prompt_for("m", 10)) }
  design = Design { menu, recorded: Set() }
  expect decode(encode(design)) == design
}

test "a file that was edited to break a rule is refused" {
  (before, after, reason) = each(
    (`"level": 2`, `"level": 1`, "a menu is empty, or has more choices than free digits"),
    (`"level": 2`, `"level": 3`, `"refunds" isn't in any menu`),
    (`"digit": 2`, `"digit": 6`, "digit 6 is reserved twice"),
  )
  expect decode(carrier_json().replace(before, after)) fails Damaged { reason }
}

test "a number that's out of range, or an unknown field, is refused" {
  (before, after) = each((`"calls": 10`, `"calls": -10`), (`"greeting"`, `"welcome"`))
  expect decode(carrier_json().replace(before, after)) fails Damaged { .. }
}
