test "a change that took off just one of a warning's two spellings names that one" {
  before = Dish { price: 5, allergens: ["fistik", "fıstık"] }
  tidied = Change { name: "Tart", before, after: Dish { price: 5, allergens: ["fıstık"] } }
  expect change_text(tidied) == "Tart: warning taken off: fistik"
}
