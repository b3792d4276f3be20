import ./testing/samples { Growth, grown, lines_to_record, sketch }
import ./testing/sheets { design_from, sheet_for, today }
import ./timing

test "the first file is today's menu, so it needs no recording" {
  design = design_from(today)
  expect sketch(design.menu.choices) == "sales billing(refunds payments) outages"
  expect timing.total(design.menu) == 10 * 130 + 20 * 200 + 300 * 225 + 100 * 180
  expect lines_to_record(design).is_empty()
}

test "a digit that's reserved twice is refused" {
  expect design_from(today + "reserved,x,,2,,0,,\n") fails Mistake {
    message: "digit 0 is reserved twice",
    ..,
  }
}

test "any menu that's written as a file loads as it was, with nothing to record" (
  steps: List<Growth>,
) {
  menu = grown(steps)
  design = design_from(sheet_for(menu))
  expect design.menu == menu
  expect lines_to_record(design).is_empty()
  expect design.recorded.size == timing.outline(menu).size + 7
}
