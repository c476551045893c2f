// Runs commands on copies that an older build wrote. It recorded no choices, and allowed commas.
import server/scenarios { write_file }
import ./scene { error_of, ok, replace_in_file, run_all, with_machine }

with scenarios

const older_files = embed "older_copies/"
const failover_files = embed "older_failover/"
const returned_files = embed "older_return/"
const stranded_files = embed "older_stranded/"

fn with_files(saved: [(Str, [u8])], story: fn()) {
  with_machine(() => {
    for (path, contents) in saved { write_file(path, contents) }
    story()
  })
}

// bar is a primary in term 3, and patio is one in term 2.
test "older rivals wait for the manager's choice" {
  with_files(older_files, () => {
    expect error_of("ship bar patio", 1).contains("--over")
    expect error_of("ship patio bar", 1).contains("--over")
    expect ok("promote bar --over patio") == "position 6, term 4: became the primary\n"
    expect ok("ship bar patio") == """
      the histories parted after position 2, term 1
      undid and set aside 1 stranded change:
      #1 2027-01-06T06:15:26.859Z position 4, term 2: Satay: warning added: peanut
      shipped 4 entries: patio is a replica at position 6, term 4

      """
  })
}

// These two were made by `promote b` and `promote c --over b`.
test "a choice that an older build made has to be made again" {
  with_files(older_files, () => {
    expect error_of("ship c b", 1).contains("`promote WINNER --over LOSER`")
    expect error_of("ship b c", 1).contains("`promote WINNER --over LOSER`")
    expect ok("promote c --over b") == "position 3, term 4: became the primary\n"
    _ = ok("ship c b")
    expect ok("check b") == "the menu matches the log at position 3, term 4\n"
  })
}

// till's Tart has the one warning "egg, milk", and entry 2 of its log has Satax for Satay.
test "an older copy that's damaged is promoted anyway, and its comma is taken off" {
  with_files(older_files, () => {
    expect error_of("promote till", 3).contains("--anyway")
    expect ok("promote till --anyway") == "position 4, term 2: became the primary\n"
    expect error_of("add till Cake 3 egg, milk", 2).contains("comma")
    expect ok("unwarn till Tart 'egg, milk'")
      == "position 5, term 2: Tart: warning taken off: egg, milk\n"
  })
}

test "a saved warning with a comma still shows and ships, and its dish takes other warnings" {
  with_files(older_files, () => {
    replace_in_file("till/log", "Satax", "Satay")
    run_all(["promote till", "warn till Tart egg", "ship till new"])
    expect ok("menu new").lines()[2] == "Tart   3.00  contains egg, milk, egg"
  })
}

test "free takes a saved warning with a comma for each of the allergens that the menu shows" {
  with_files(older_files, () => {
    allergen = each("egg", "milk")
    expect ok("free till {allergen}").lines()
      == ["replica at position 3, term 1", "Satay  8.50  contains soy", "1 dish free of {allergen}"]
  })
}

// office has set seven changes aside to follow till. bar received the first two, and hasn't heard
// of till. patio took over from till later, and till hasn't heard of that.
test "an older copy's stranded changes are recovered, closed, and set aside again" {
  with_files(failover_files, () => {
    expect error_of("recover bar till", 1).contains("ship")
    expect ok("recover office till") == """
      #1 position 9, term 2: Satay: warning added: peanut (recovered)
      #2 held: Tart: price 5.00 -> 6.00 (the price is now 5.50)
      #3 held: Tart: warning taken off: milk (needs approval)
      #4 position 10, term 2: Soup: no change (recovered)
      #5 held: Cake: warning added: almond (not on the menu)
      #6 position 11, term 2: Rice: added at 2.00 (no warnings) (recovered)
      #7 position 12, term 2: Satay: price 8.50 -> 9.00 (recovered)
      4 recovered, 3 held

      """
    expect ok("recover office till --approve 2 --approve 5") == """
      #1 already recovered
      #2 position 13, term 2: Tart: price 5.50 -> 6.00 (recovered)
      #3 held: Tart: warning taken off: milk (needs approval)
      #4 already recovered
      #5 held: Cake: warning added: almond (not on the menu)
      #6 already recovered
      #7 already recovered
      1 recovered, 2 held

      """
    expect ok("ship till office") == """
      closed 5 stranded changes: #1, #2, #4, #6, #7
      shipped 5 entries: office is a replica at position 13, term 2

      """
    expect error_of("dismiss office 3 5", 1).contains("--anyway")
    expect ok("menu office") == """
      replica at position 13, term 2
      Rice   2.00  no warnings
      Satay  9.00  contains soy, peanut
      Soup   4.50  contains celery
      Tart   6.00  contains egg, milk
      ! 2 stranded changes for the manager to read
      ! Cake may contain almond: that warning was set aside (#5)

      """
    expect ok("ship till bar") == """
      the histories parted after position 4, term 1
      undid and set aside 2 stranded changes:
      #1 2027-01-06T06:30:45.663Z position 5, term 1: Satay: warning added: peanut
      #2 2027-01-06T06:30:45.665Z position 6, term 1: Tart: price 5.00 -> 6.00
      closed 2 stranded changes: #1, #2
      shipped 9 entries: bar is a replica at position 13, term 2

      """
    expect ok("ship patio office") == """
      the histories parted after position 8, term 2
      undid and set aside 5 stranded changes:
      #8 2027-01-06T06:30:45.663Z position 5, term 1: Satay: warning added: peanut
      #9 2027-01-06T06:30:45.671Z position 8, term 1: soup: added at 4.00 (contains celery)
      #10 2027-01-06T06:30:45.674Z position 10, term 1: Rice: added at 2.00 (no warnings)
      #11 2027-01-06T06:30:45.676Z position 11, term 1: Satay: price 8.50 -> 9.00
      #12 2027-01-06T06:30:45.665Z position 6, term 1: Tart: price 5.00 -> 6.00
      shipped 1 entry: office is a replica at position 9, term 3

      """
  })
}

// a's warning was set aside, came back with c's history, and was left on a's list as #1.
test "a change that an older build brought back is skipped, and is one change if it's listed twice" {
  with_files(returned_files, () => {
    expect ok("recover a c") == "#1 already recovered\n0 recovered, 0 held\n"

    run_all(["promote b --over c", "ship b a"])
    expect ok("recover a b").lines() == [
      "#1 position 5, term 4: Satay: warning added: peanut (recovered)",
      "#2 already recovered",
      "1 recovered, 0 held",
    ]
    expect ok("ship b a").starts_with("closed 2 stranded changes: #1, #2\n")
  })
}

// office has set three changes aside to follow till.
test "an older copy is read, takes over again, and recovers its own stranded changes" {
  with_files(stranded_files, () => {
    expect ok("stranded office") == """
      #1 2027-01-06T13:00:24.298Z position 4, term 1: Satay: warning added: peanut
      #2 2027-01-06T13:00:24.303Z position 5, term 1: Tart: removed (was 5.00, contains egg)
      #3 2027-01-06T13:00:24.308Z position 6, term 1: Satay: price 8.50 -> 9.00

      """
    expect ok("log office") == """
      2027-01-06T13:00:24.270Z position 1, term 1: became the primary
      2027-01-06T13:00:24.276Z position 2, term 1: Satay: added at 8.50 (contains soy)
      2027-01-06T13:00:24.281Z position 3, term 1: Tart: added at 5.00 (contains egg)
      2027-01-06T13:00:24.313Z position 4, term 2: became the primary

      """
    expect ok("dismiss office 3") == "2 stranded changes left\n"
    expect ok("promote office") == "position 5, term 3: became the primary\n"
    expect ok("recover office office") == """
      #1 position 6, term 3: Satay: warning added: peanut (recovered)
      #2 held: Tart: removed (was 5.00, contains egg) (needs approval)
      1 recovered, 1 held

      """
    expect ok("warn office SATAY Peanut") == "SATAY is already that way\n"
    expect error_of("ship till office", 1).contains("earlier")
    expect ok("check office") == "the menu matches the log at position 6, term 3\n"
  })
}
