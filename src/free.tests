// Listing the dishes that are free of an allergen, from the command line.
import server/scenarios
import ./history { Fork, Stamp }
import ./menu { Change }
import ./scene { error_of, files_of, ok, run_all, with_machine }

with scenarios

// till is a replica of office.
pub fn with_till(story: fn()) {
  with_machine(() => {
    run_all([
      "init office",
      "add office Soup 12.50 celery",
      "add office Satay 8.50 soy peanut",
      "add office Rice 3",
      "add office 'Bakewell tart' 5 egg 'tree nuts'",
      "add office 'Pad thai' 11 peanut egg",
      "ship office till",
    ])
    story()
  })
}

test "free lists the dishes with none of the allergens, and changes nothing" {
  with_till(() => {
    before = files_of("till")
    expect ok("free till peanut egg") == """
      replica at position 6, term 1
      Rice   3.00  no warnings
      Soup  12.50  contains celery
      2 dishes free of peanut, egg

      """
    expect files_of("till") == before
  })
}

test "allergens match as usual, and each is named once" {
  with_till(() => {
    expect ok("free till 'Tree Nuts' ' PEANUT ' celery peanut") == """
      replica at position 6, term 1
      Rice  3.00  no warnings
      1 dish free of tree nuts, peanut, celery

      """

    _ = ok("warn office Rice EIWEISS")
    expect ok("free office Eiweiß eiweiss 'tree  nuts' 'tree nuts' pea\u{200b}nut").lines() == [
      "primary at position 7, term 1",
      "Soup  12.50  contains celery",
      "1 dish free of eiweiß, tree  nuts, pea\u{200b}nut",
    ]
  })
}

test "an allergen that no dish has a warning for is pointed out" {
  with_till(() => {
    expect ok("free till peanuts soy nuts") == """
      replica at position 6, term 1
      Bakewell tart   5.00  contains egg, tree nuts
      Pad thai       11.00  contains peanut, egg
      Rice            3.00  no warnings
      Soup           12.50  contains celery
      4 dishes free of peanuts, soy, nuts
      ! no dish has a warning for peanuts: check the spelling
      ! no dish has a warning for nuts: check the spelling
      ! Bakewell tart contains tree nuts, which may mean nuts
      ! Pad thai contains peanut, which may mean peanuts

      """
  })
}

test "a warning that was taken off doesn't count, and there may be no dish left" {
  with_machine(() => {
    _ = ok("init cafe")
    expect ok("free cafe egg") == """
      primary at position 1, term 1
      0 dishes free of egg
      ! no dish has a warning for egg: check the spelling

      """

    run_all(["add cafe Satay 8.50 soy peanut", "add cafe Brittle 2 peanut"])
    run_all(["add cafe Noodles 10 egg", "unwarn cafe Satay peanut", "remove cafe Brittle"])
    expect ok("free cafe peanut egg") == """
      primary at position 6, term 1
      Satay  8.50  contains soy
      1 dish free of peanut, egg
      ! no dish has a warning for peanut: check the spelling

      """
    expect ok("free cafe egg soy") == "primary at position 6, term 1\n0 dishes free of egg, soy\n"
  })
}

// office has set these edits aside, to follow till.
fn with_till_promoted_after(edits: [Str], story: fn()) {
  with_till(() => {
    run_all(edits)
    run_all(["promote till", "ship till office"])
    story()
  })
}

test "a dish that may contain the allergen is left out, until the manager dismisses that" {
  with_till_promoted_after(["warn office Rice sesame"], () => {
    expect ok("free office SESAME peanut egg") == """
      replica at position 7, term 2
      Soup  12.50  contains celery
      1 dish free of sesame, peanut, egg
      ! Rice may contain sesame: that warning was set aside (#1)

      """

    _ = ok("dismiss office 1 --anyway")
    expect ok("free office sesame peanut egg") == """
      replica at position 7, term 2
      Rice   3.00  no warnings
      Soup  12.50  contains celery
      2 dishes free of sesame, peanut, egg
      ! no dish has a warning for sesame: check the spelling

      """
  })
}

test "a listed dish keeps its may contain lines, and other stranded changes aren't mentioned" {
  with_till_promoted_after(
    ["warn office Rice sesame", "warn office Satay fish", "price office Soup 9"],
    () => {
      expect ok("free office peanut eg egg") == """
        replica at position 7, term 2
        Rice   3.00  no warnings
        Soup  12.50  contains celery
        2 dishes free of peanut, eg, egg
        ! no dish has a warning for eg: check the spelling
        ! Rice may contain sesame: that warning was set aside (#1)

        """
    },
  )
}

test "a stranded dish's warning is shown, and rules out a dish that's added under a matching name" {
  with_till_promoted_after(["add office 'Nut roast' 9 almond"], () => {
    if each(false, true) { run_all(["add till 'NUT  ROAST' 9", "ship till office"]) }
    expect ok("free office almond peanut egg celery").lines()[1..] == [
      "Rice  3.00  no warnings",
      "1 dish free of almond, peanut, egg, celery",
      "! Nut roast may contain almond: that warning was set aside (#1)",
    ]
  })
}

test "a listed dish's warning is pointed out if it's like a named allergen" {
  with_machine(() => {
    run_all(["init office", "add office Satay 8.50 peanut", "add office Brownie 3 peanuts egg"])
    run_all(["add office Pesto 7 'tree nuts' milk", "add office Koulouri 2 ΣΟΥΣΑΜΙ"])
    run_all(["add office Tempura 9 ｴﾋﾞ", "add office Rice 2", "ship office till"])
    run_all(["warn office Rice soy", "promote till", "ship till office"])
    expect ok("free office PEANUT nuts eggs") == """
      replica at position 8, term 2
      Brownie   3.00  contains peanuts, egg
      Koulouri  2.00  contains σουσαμι
      Pesto     7.00  contains tree nuts, milk
      Rice      2.00  no warnings
      Tempura   9.00  contains ｴﾋﾞ
      5 dishes free of peanut, nuts, eggs
      ! no dish has a warning for nuts: check the spelling
      ! no dish has a warning for eggs: check the spelling
      ! Brownie contains peanuts, which may mean peanut
      ! Brownie contains egg, which may mean eggs
      ! Pesto contains tree nuts, which may mean nuts
      ! Rice may contain soy: that warning was set aside (#1)

      """
    expect ok("free office σουσάμι エビ soy milk egg") == """
      replica at position 8, term 2
      Koulouri  2.00  contains σουσαμι
      Satay     8.50  contains peanut
      Tempura   9.00  contains ｴﾋﾞ
      3 dishes free of σουσάμι, エビ, soy, milk, egg
      ! no dish has a warning for σουσάμι: check the spelling
      ! no dish has a warning for エビ: check the spelling
      ! Koulouri contains σουσαμι, which may mean σουσάμι
      ! Tempura contains ｴﾋﾞ, which may mean エビ
      ! Rice may contain soy: that warning was set aside (#1)

      """
  })
}

test "free needs an allergen, and refuses those that warn does" {
  with_till(() => {
    for allergens in ["", "''", "egg ' '", "\u{200b}", "pea\u{1b}nut", "peanut,egg"] {
      _ = error_of("free till {allergens}", 2)
    }

    expect error_of("free till peanut,egg", 2).contains("comma")
  })
}

test "the help describes free" {
  with_till(() => {
    expect ok("--help").contains("free DIR ALLERGENS...")
    expect ok("free --help").lines()[1] == "list the dishes free of these allergens"
  })
}

fn added(name: Str, take allergens: List<Text>) -> Change {
  Change { name, before: none, after: Dish { price: 9, allergens } }
}

// Takes changes that only an older build would have made.
fn state_after(changes: [Change]) -> State {
  var state = State.new()
  stamp = Stamp { id: 1, time: Clock.now() }
  _ = state.promote(stamp)
  for change in changes {
    state.apply(state.position.next_entry(1, stamp, :changed(change)))
  }

  state
}

test "a dish that reads the same as one with the allergen is left out too" {
  (first, second) = each(("Satay", "Satay\u{200b}"), ("Satay\u{200b}", "Satay"))
  state = state_after([added(first, ["peanut"]), added(second, []), added("Rice", [])])
  expect answer(state, ["peanut"]).dishes.keys() == ["Rice"]
  expect answer(state, ["egg"]).dishes.size == 3
}

test "a set-aside warning with a comma rules its dish out for each allergen" {
  var state = state_after([added("Tart", [])])
  shared = state.position
  stamp = Stamp { id: 2, time: Clock.now() }
  warned = state.edit_dish("Tart", :warn(["egg, milk"]), stamp) else panic("the warning is new")
  _ = state.follow(Fork {
    shared,
    ours: [warned],
    theirs: [shared.next_entry(2, stamp, :promoted)],
  })

  found = answer(state, [each("egg", "milk")])
  expect found.dishes.is_empty() and found.unknown.is_empty()
  expect found.missing == [MissingWarning { number: 1, dish: "Tart", allergen: "egg, milk" }]
}

test "a saved warning with a comma is like what any of its parts is like, and a blank is like nothing" {
  state = state_after([added("Tart", ["egg, milk", "soy,", "\u{200b}"])])
  expect answer(state, ["fish", "milk powder", "eggs", "\u{301}"]).alike
    == [Likeness { dish: "Tart", warning: "egg, milk", allergen: "milk powder" }]
}
