fn satay() -> Dish { Dish { price: 8.50, allergens: ["peanut"] } }
fn menu_with_satay() -> Menu { Menu { dishes: Map.of_pairs([("Satay", satay())]) } }

test "each edit changes only what it names" {
  expect edited(none, :add(8.50, ["peanut", "peanut"])) == satay()
  expect edited(satay(), :reprice(9)) == Dish { price: 9, allergens: ["peanut"] }
  expect edited(satay(), :warn(["soy", "peanut"]))
    == Dish { price: 8.50, allergens: ["peanut", "soy"] }
  expect edited(satay(), :unwarn("peanut")) == Dish { price: 8.50, allergens: [] }
  expect edited(satay(), :remove) is none
}

test "an edit that doesn't fit the menu is refused" {
  expect edited(satay(), :add(8.50, [])) fails Refusal.dish_exists
  expect edited(satay(), :unwarn("peanuts")) fails Refusal.no_such_warning
  request: Edit = each(:reprice(1), :warn(["soy"]), :unwarn("soy"), :remove)
  expect edited(none, request) fails Refusal.no_such_dish
}

test "an edit that's repeated makes no change" {
  request: Edit = each(:add(8.50, ["peanut"]), :reprice(8.50), :warn(["peanut"]))
  expect menu_with_satay().change_for("Satay", request) is none
}

test "a dish is found whatever its case" {
  expect menu_with_satay().change_for("SATAY", :remove)
    == Change { name: "Satay", before: satay(), after: none }
  expect menu_with_satay().change_for("satay", :add(7, [])) fails Refusal.dish_exists
}

test "a change applies once, and is undone once" (request: Edit, is_listed: Bool) {
  original = if is_listed { menu_with_satay() } else { Menu {} }
  change = (original.change_for("Satay", request) catch _ { none }) else return

  var menu = copy original
  expect menu.apply(change) and menu.dish("Satay") == change.after
  expect not menu.apply(change)
  expect menu.undo(change) and menu == original
  expect not menu.undo(change)
}

test "two dishes with one key, which an older copy may list, can each be edited" {
  twin = Dish { price: 9, allergens: [] }
  menu = Menu { dishes: Map.of_pairs([("Satay", satay()), ("Satay\u{200b}", twin)]) }
  (name, dish) = each(("Satay", satay()), ("Satay\u{200b}", twin))
  expect menu.change_for(name, :remove) == Change { name, before: dish, after: none }
}
