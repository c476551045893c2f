# Notes

## Open questions about the spec
None.

## Rules that must always hold
1. Whenever a command is killed, it has happened entirely or not at all. The copy reopens with the
   menu that its log gives at its recorded position, and a command that reported success isn't lost.
2. A copy applies changes in order, and never skips one. No history has a change twice, itself or as
   a recovery, however many copies it's recovered from, and whenever a command is killed and repeated.
3. A returning copy undoes exactly the changes that the new primary doesn't have, even if both logs
   use the same numbers, and then has the new primary's menu.
4. Every change that's undone is set aside, once, in order and under its own number. For a recovery,
   that's the original change. Nothing else is set aside. It leaves a copy's list only if the manager
   dismisses it, or that copy's own history has it or its recovery.
5. An allergen warning never silently vanishes. It leaves a menu only if someone took it off, removed
   its dish, or the change that added it was set aside. While it shows as "may contain", that change
   is dismissed only with `--anyway`.
6. Only a primary takes edits, and a primary that was replaced can't overwrite a copy that has heard
   of its successor, unless the manager chose it over that successor. Once the manager has chosen
   between two healthy rivals, shipping from the winner to the loser works.
7. Damage anywhere in a copy's checkpoint or history is reported by `check`, by `promote` unless the
   manager says `--anyway`, and by any other command that reads it. It's never shown as a menu or
   shipped.
8. A command never overwrites a copy other than the one that it read, and `free` changes none.
9. `recover` never takes a warning or a dish off the menu without the manager's approval. Every
   warning that a recovered change added is then on its dish, and an added warning is never left held
   while its dish is listed.
10. Repeating the same `recover` leaves the dishes as they were.
11. `free` never lists a dish that `menu` says contains a named allergen, or may contain one. Nor does
    it list a dish with a warning that's like a named allergen without saying so.

## Other rules that a user would notice

### Names and edits
- Dish names and allergens are free text, and are matched without regard to case, to the kind or
  number of spaces between words, or to invisible characters. The letters i, ı, I and İ are one, in
  sorting too, but other accents and punctuation count. Each keeps the spelling that it was added
  with, an allergen in lower case. Neither can be added if it's blank or invisible, or has control
  characters.
- A price has at most two decimal places, isn't negative, and has no currency.
- `add` refuses a dish that's already listed, unless it's exactly the same, so it can't replace
  warnings. A dish that's removed and added again has only the warnings that it's given then.
- An edit that would change nothing succeeds and logs nothing. But `remove` refuses a dish that isn't
  listed, and `unwarn` a warning that the dish doesn't have, since that's probably a typo.

### Shipping and promoting
- Any copy can be shipped from, and shipping never changes the source. So a replaced primary goes on
  taking edits until something is shipped to it, and those are then stranded too.
- A terminal that got further than the new primary sets its extra changes aside, just as the old
  primary does. A promotion that's undone isn't set aside, as it changed no dish.
- If two copies differ within one term, as after a restored backup, `ship` asks for a choice.
- A new term is one above the copy's own, or with `--over`, one above both copies'.
- Promoting a primary does nothing, unless `--over` names a copy whose term is at least as high, or
  a rival that it hasn't been chosen over yet. So repeating a choice does nothing until the loser has
  followed. After that the two share a term, and the winner is promoted once more.

### Stranded changes
- `recover` takes any number that FROM ever gave after `--approve`, even one that's since been closed
  or dismissed. Its count leaves out the changes that it skips.
- An `add` adds the warnings that it's given, so it can make an earlier `unwarn` outdated. A later
  change counts even if it's held or skipped.
- A recovery's line spells the dish as PRIMARY lists it, and a held line as the stranded change does.
- `dismiss` reports a number that the copy never gave before it objects to a "may contain".
- A set-aside warning that was entered again shows as "may contain" once more if it's later taken off
  or its dish is removed, until its stranded change is closed or dismissed.

### What `free` prints
- `free` names each allergen as it was first typed, in lower case. It doesn't query the spelling of
  one that's in a "may contain" line, and prints that line even if the dish isn't on the menu.
- In finding what's alike, ł and đ count as accented, œ as oe, and ’ as '. Thai and Hindi vowel signs
  and Japanese voicing marks are part of the spelling. A name with nothing left to read is like no
  other. A set-aside warning gets only its "may contain" line.

### Files and damage
- A folder may be a link. So may `log` and `checkpoint`, but only to files within their folder.
- A folder that has a `log` but no `checkpoint` counts as damaged, and is never written to.
- `promote --over` reads the loser's log back to where the two parted, and reports damage there even
  with `--anyway`. If the winner's own damage hides that point, it reads all of the loser's log, and
  takes the two for rivals.
- `recover` reads PRIMARY's log back only to FROM's position and to the oldest of its stranded
  changes, so damage before those doesn't stop it.

### What only an older build could have saved
- A warning with a comma is one warning, so `unwarn` needs its whole text, and if it's set aside, only
  `recover` can put it back as it was. But `free` reads it as `menu` shows it, so "egg, milk" warns of
  both egg and milk. It gets one "may mean" line, in full, if any part of it is alike.
- If a menu has two matching dishes, each is reached by its exact spelling. A waiter can't tell them
  apart, so `free` leaves out both if either has a named allergen. If a `recover` removes one, a price
  that it held for that one is judged once more, against the other, as the next run would judge it.
- If a dish has two matching warnings, such as fistik and fıstık, both show, and `unwarn` takes off
  both. A stranded change that took off just one is recovered with no change.
- A change that's on a stranded list twice doesn't make itself outdated.
