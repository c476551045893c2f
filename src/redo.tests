pub fn tart(price: Price, take allergens: List<Text>) -> Dish { Dish { price, allergens } }

fn change(take before: Dish?, take after: Dish?) -> Change {
  Change { name: "Tart", before, after }
}

test "an added dish is added, or gains the missing warnings and keeps its listed price" {
  is_approved = each(false, true)
  added = change(none, tart(5, ["egg", "eiweiß"]))
  expect dish_after_recovery(none, added, is_approved) == added.after
  expect dish_after_recovery(tart(7, ["soy", "eiweiss"]), added, is_approved)
    == tart(7, ["soy", "eiweiss", "egg"])
}

test "of the changes to a dish that isn't listed, all but a removal are held, even if approved" {
  is_approved = each(false, true)
  before = tart(5, ["egg"])
  expect dish_after_recovery(none, change(before, none), is_approved) is none

  after = each(tart(6, ["egg"]), tart(5, ["egg", "milk"]), tart(5, []))
  expect dish_after_recovery(none, change(before, after), is_approved) fails Hold.not_listed
}

test "a dish that's already that way isn't changed, and needs no approval" {
  listed = tart(6, ["soy", "tree  nuts"])
  after = each(tart(6, ["egg"]), tart(5, ["egg", "tree nuts", "soy"]), tart(5, []))
  expect dish_after_recovery(listed, change(tart(5, ["egg"]), after), each(false, true)) == listed
}

test "just the warnings that a change added are added, even one with a comma" {
  warned = change(tart(5, ["egg"]), tart(5, ["egg", "soy", "milk, fish"]))
  expect dish_after_recovery(tart(7, ["soy"]), warned, false) == tart(7, ["soy", "milk, fish"])
}

test "a price is set if the dish still has the old one, or the manager approves" {
  repriced = change(tart(5, ["egg"]), tart(6, ["egg"]))
  expect dish_after_recovery(tart(5, ["soy"]), repriced, false) == tart(6, ["soy"])
  expect dish_after_recovery(tart(5.50, ["soy"]), repriced, false) fails Hold.repriced(5.50)
  expect dish_after_recovery(tart(5.50, ["soy"]), repriced, true) == tart(6, ["soy"])
}

test "a warning or a dish comes off only with approval" {
  listed = tart(7, ["eiweiss", "soy"])
  (after, left): (Dish?, Dish?) = each((tart(5, ["egg"]), tart(7, ["soy"])), (none, none))
  taken_off = change(tart(5, ["egg", "eiweiß"]), after)
  expect dish_after_recovery(listed, taken_off, false) fails Hold.needs_approval
  expect dish_after_recovery(listed, taken_off, true) == left
}

test "a warning stays if an older build took off just one of its two spellings" {
  listed = tart(7, [each("fıstık", "fistik")])
  tidied = change(tart(5, ["fistik", "fıstık"]), tart(5, ["fıstık"]))
  expect dish_after_recovery(listed, tidied, each(false, true)) == listed
}
