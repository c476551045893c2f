// What a dish "may contain": the warnings that were set aside, and that the menu now lacks.
part of state

// A warning that a stranded change added, and that the menu doesn't have now.
pub data MissingWarning { number: Size, dish: Text, allergen: Text }

pub fn State.missing_warnings(self) -> List<MissingWarning> {
  // It has every warning that a stranded change added and the menu lacks, and no other.
  claim every stranded in @stranded { @lists_missing(stranded, result) }
  claim every warning in result {
    not @has_matching_warning(warning.dish, warning.allergen) and any stranded in @stranded {
      stranded.number == warning.number
        and adds_warning(stranded.entry, warning.dish, warning.allergen)
    }
  }

  var missing = List<MissingWarning>()
  for at, stranded in @stranded {
    invariant every done in @stranded[..at] { @lists_missing(done, missing) }

    :changed(change) = stranded.entry.event else continue
    added = change.added_warnings()
    if added.is_empty() { continue }
    dish = @menu.dish(@menu.spelling_of(change.name))
    spec earlier = missing
    for next, allergen in added {
      invariant every warning in earlier { missing.has(warning) }
      invariant every done in added[..next] {
        @has_matching_warning(change.name, done) or missing.has(MissingWarning {
          number: stranded.number,
          dish: change.name,
          allergen: done,
        })
      }

      if has_matching_warning(dish, allergen) { continue }
      missing.push(MissingWarning { number: stranded.number, dish: change.name, allergen })
    }
  }

  missing
}

// Whether the list has each warning that this change added and the menu lacks.
spec fn State.lists_missing(self, stranded: Stranded, missing: [MissingWarning]) -> Bool {
  every dish: Text, allergen: Text {
    if adds_warning(stranded.entry, dish, allergen) and not @has_matching_warning(dish, allergen) {
      missing.has(MissingWarning { number: stranded.number, dish, allergen })
    }
  }
}
