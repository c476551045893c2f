# menulog

menulog is a command that keeps a restaurant's menu and allergen warnings on several machines, so that
a warning isn't silently lost when one of them fails.

Each machine has a *copy* of the menu, which is a folder. The manager edits one copy, the *primary*,
which records each change in a log. That log is *shipped* to the ordering terminals, whose copies are
*replicas*. If the primary fails, the manager *promotes* a replica to take its place, which is called a
*failover*.

You'll meet three more words in its output:
- A copy's *position* is the number of entries in its history. Each change takes one entry, and so
  does each promotion.
- A *term* is one primary's turn. The first is term 1, and each promotion starts a later one.
- A change is *stranded* if a copy had to undo it, because the new primary doesn't have it. That copy
  sets it aside under a number, for the manager to read and recover.

## An example

Build the program, put it on your PATH, and go to an empty folder:

    stet build -o tmp/menulog
    export PATH="$PWD/tmp:$PATH"
    cd "$(mktemp -d)"

Type what follows each `$`. The other lines are what it prints, though your times will differ. First
start a menu in the office, and ship it to a till:

    $ menulog init office
    position 1, term 1: became the primary
    $ menulog add office Satay 8.50 soy
    position 2, term 1: Satay: added at 8.50 (contains soy)
    $ menulog ship office till
    shipped 2 entries: till is a replica at position 2, term 1

Now add a warning. Suppose that the office fails before it's shipped, so the till takes over:

    $ menulog warn office Satay peanut
    position 3, term 1: Satay: warning added: peanut
    $ menulog promote till
    position 3, term 2: became the primary
    $ menulog add till Soup 4 celery
    position 4, term 2: Soup: added at 4.00 (contains celery)

When the office returns, ship to it from the new primary. It undoes its warning, but doesn't forget it:

    $ menulog ship till office
    the histories parted after position 2, term 1
    undid and set aside 1 stranded change:
    #1 2027-01-06T12:00:00.000Z position 3, term 1: Satay: warning added: peanut
    shipped 2 entries: office is a replica at position 4, term 2
    $ menulog menu office
    replica at position 4, term 2
    Satay  8.50  contains soy
    Soup   4.00  contains celery
    ! 1 stranded change for the manager to read
    ! Satay may contain peanut: that warning was set aside (#1)

Read what was set aside, recover it onto the new primary, and ship that to every other copy:

    $ menulog stranded office
    #1 2027-01-06T12:00:00.000Z position 3, term 1: Satay: warning added: peanut
    $ menulog recover office till
    #1 position 5, term 2: Satay: warning added: peanut (recovered)
    1 recovered, 0 held
    $ menulog ship till office
    closed 1 stranded change: #1
    shipped 1 entry: office is a replica at position 5, term 2
    $ menulog menu office
    replica at position 5, term 2
    Satay  8.50  contains soy, peanut
    Soup   4.00  contains celery

## Editing and shipping

Edit the primary with `add`, `price`, `warn`, `unwarn` and `remove`. On any copy, `menu` prints the
dishes, `log` prints the history, and `check` looks for damage. `menulog --help` gives each command's
arguments.

`ship FROM TO` brings TO up to date, and makes it if it isn't there. A copy that receives entries
becomes a replica. `ship` refuses a source that's behind its target, or that came from a different
`init`. If each has entries that the other lacks, the later term wins, unless the two are rivals (see
below). Only a later term can have a copy undo anything.

## Telling a guest what they can have

Use `free DIR ALLERGEN...` on any copy. It lists the dishes that have no warning for any of those
allergens:

    $ menulog free till peanut eggs
    primary at position 5, term 2
    Soup  4.00  contains celery
    1 dish free of peanut, eggs
    ! no dish has a warning for eggs: check the spelling

Case and spacing don't matter, but `nuts` isn't `tree nuts`, so heed the lines that begin with `!`. A
warning is *like* an allergen if either's text contains the other's, ignoring accents and character
width too. Its dish is still listed, since shellfish isn't fish, but with a line such as:

    ! Brownie contains peanuts, which may mean peanut

Other wordings, such as `groundnut` for peanut, aren't caught.

A dish that `menu` says "may contain" one of the allergens is left out. The answer ends with `menu`'s
"may contain" lines for those allergens, and for the dishes that are listed.

## Recovering stranded changes

Stranded changes stay with the copy that undid them, and aren't shipped.

`recover FROM PRIMARY` goes through FROM's stranded changes in the order that they were made: by
term, then position, then number. It writes only to PRIMARY, which may be FROM. PRIMARY has to have
all of FROM's history, so ship to FROM first. A change that it can't make, or that needs the
manager's approval, is *held*.

| The change | What happens |
|-|-|
| PRIMARY's history has it, or a recovery of it | It's skipped. |
| It's outdated (see below) | It's recovered with no change, even if approved. |
| It adds a dish | It's added. If it's listed, it gains missing warnings and keeps its price. |
| Its dish isn't listed | A removal is recovered with no change. The rest are held, even if approved. |
| The dish is already that way | It's recovered with no change. |
| It adds warnings | They're added. |
| It sets a price | It's held if the dish no longer has the old price, unless approved. |
| It takes off a warning or a dish | It's held, unless approved. |

The first row that fits decides. At the end, the changes that were held as `not on the menu` are
judged once more, since a later one may have added their dish. Then `recover` prints a line for each
change, in order of number.

A change is *outdated* if it would be held without approval, and a change on FROM's list that was
made later, to the same dish, adds the warning that it took off, adds the dish that it removed, or
sets a price (by `price` or `add`) where it set one.

Approve a change with `--approve NUMBER`, as FROM numbers it. A held change stays stranded, and is
judged afresh next time. Each recovery is one entry in the log, and if another failover undoes it,
the original change is set aside again, under a new number.

A copy *closes* a stranded change, and so drops it, when that change or its recovery enters its own
history. To drop one without recovering it, use `dismiss DIR NUMBER`. That refuses a change that still
shows as "may contain", unless you add `--anyway`.

## Choosing between two primaries

Two copies are *rivals* if each has a promotion that the other lacks. Whatever their terms, `ship`
refuses until you choose with `menulog promote WINNER --over LOSER`, and ship from the winner. One
choice serves the winner's terminals and successors, against the loser and its terminals, but not
against a later promotion on the losing side.

## Failures and damage

menulog exits with 1 if it refuses a command, 2 for a bad command line, and 3 for damage or a failed
read or write. After a kill or a 3, the command was done entirely or not at all, and is safe to repeat.

`promote` first checks the copy as `check` does, and stops if it's damaged. If no healthy copy is
left, `--anyway` skips that, with or without `--over`. The checkpoint and the log's last entry still
have to be intact, and the copy can ship only to terminals that are already past its damage.

To replace a damaged copy, ship a healthy one to a new folder. Nothing is set aside for you then, so
keep the old folder until you've read any stranded changes in its `checkpoint`, and any changes at
the end of its `log` that the healthy copy lacks.

## Older builds

Copies that older builds wrote still open. But update every terminal before you use `recover` or
`--over`, since an older build takes a recovery or a recorded choice for damage. One that can read
recoveries may still do that if a recovery matches a dish by its Turkish case, as BALIK does Balık.

Older builds didn't record a choice between rivals, so make such a choice again for a loser that hasn't
followed yet.

If an older build set a change aside and later brought it back, the change stays on the stranded list
until you dismiss it, and `recover` says "already recovered". NOTES.md says what happens to names that
only an older build would have accepted.

## The files

A copy has two files, each made of lines of JSON with checksums. `log` has the entries, each with a
random id and a link to the one before it. A promotion also names any that it was chosen over, and a
recovery has its original change. `checkpoint` has the menu, its position and the stranded changes,
and replacing it is what commits a command. An undone entry leaves the history but stays in `log`.

A command writes only to the copy that it read. If you move, remake or relink the folder meanwhile,
it changes nothing and exits with 3. If that's just as it commits, the change may go to the copy
that you moved away. If it's just as it reads, it may report damage that isn't there, so run it
again.

## Speed

An edit rewrites the checkpoint, and a shipment reads only the entries in which two copies differ.
With 1,000 dishes and 200,000 entries, an edit or a small shipment took about 3 ms, and a new replica
0.4 s and 150 MB of memory. A promotion took 0.2 s, nearly all of it for the check. Recovering 20,000
changes took 0.3 s. Each change for a dish that isn't listed costs a search of the menu. With 20,000
of those, `recover`, `menu`, `free` and `dismiss` each take seconds, and `recover` half a minute if
they add different dishes. Long names with accents make that about ten times slower.

## Limits

- A set-aside warning never goes back on the menu by itself. Only the copy that set it aside shows it,
  until it's recovered, entered again or dismissed. A `ship` that's repeated after a kill doesn't list
  it again, so read `stranded`. On any other copy, `free` can't know of it, and lists the dish.
- If a replaced primary answers a `warn` with "already that way", it logs nothing. So if the new
  primary took that warning off, nothing is set aside.
- Approving a removal takes the new primary's warnings off with the dish, and the held line doesn't
  name them.
- Only FROM's list can make a change outdated. If the later change was dismissed or closed, or only
  another copy set it aside, then approving the earlier one still undoes it.
- Entries past the checkpoint count as an unfinished command, and the next commit cuts them off. So
  don't put back an old `checkpoint` by itself: later warnings go without a word, and `check` passes.
- Replace a copy by its whole folder. If you copy files into a folder while a command is writing
  there, it notices a new `checkpoint`, but can miss one that arrives in the instant of its commit.
- A hand-made copy of a primary stays a primary, and takes edits, until it receives an entry. Editing
  one that's made of hard links (`cp -al`) damages the original's log. So make terminals with `ship`.
- Two opposite choices that are made at the same moment may tie, and `ship` then asks again.
- `ship` exits with 3 if its source's folder can't be synced, as on a failing disk. Copy the folder
  elsewhere, and ship from there.
- An allergen can't have a comma, though a dish's name can. Only a plain comma is refused, so
  `花生，鸡蛋` is one warning.

## What's proved

`stet prove` shows that the rules in this section hold for every input, apart from the gaps at its end.

These rules are about a copy's state in memory:
- An entry is applied if and only if it's the very next one of that copy's history and fits its menu.
- A replica refuses edits. A primary takes any warning for a dish that it lists, under any name that
  matches. An edit takes off a warning only if it names that warning and its dish, or removes the
  dish.
- `ship` finds exactly where two histories parted: both lead on from there, and share no later entry.
- If both copies' menus match their logs, the target of a shipment takes on the source's dishes
  whenever it's only behind. It also does if the source is in a later term of the same menu, unless
  that's a rival which wasn't chosen over it.
- A shipment is refused for one of five reasons: a different menu, an earlier term, a source that's
  behind, different histories in one term, or undecided rivals. Each is given in just its own case,
  and changes nothing.
- The changes that are undone are set aside, each once and in order, and nothing else is. For a
  recovery, that's its original. No two share a number, and no number is reused. `ship` and `recover`
  close just the changes that their new entries have or recover.
- A warning that goes in a shipment was either taken off by an entry that arrived, or added by an
  undone change that's now set aside or closed.
- `dismiss` drops just the changes that it names, and without `--anyway`, none that shows as "may
  contain".
- Each entry that `recover` commits is the recovery of one of FROM's stranded changes, and leaves its
  dish with every warning that the change added. It takes off no warning and no dish unless that
  change was approved.
- When `recover` ends, no `add` or `warn` that it held is for a dish that's listed.
- One run of `recover` makes no change twice, and none that it finds in the primary's history, even
  as a recovery. That it reads enough of that history, and so never repeats an earlier run's work, is
  only tested.
- `menu` has a "may contain" line for each warning that a stranded change added and the dish now
  lacks. No other warning counts as "may contain".
- `free` picks just the dishes that neither contain nor may contain a named allergen, as far as that
  copy knows. Dishes whose names match count as one. It keeps each "may contain" line that's for a
  named allergen or a dish that it picks.
- For each warning of a dish that it picks that's like a named allergen, `free` has a "may mean"
  line. Which accents and widths it ignores is only tested.

These are about what any command saves, including one that's added later:
- Only a commit writes to a copy's files. A command makes one at most, and fails if that does.
  `free` makes none. A commit writes only through a folder that's already open, and never by a path.
- A commit's entries lead one by one to its position. If the menu matched the copy's whole history
  before, it matches the new history.
- Entries leave a history only for a later term, and the same commit sets their changes aside.
- A change leaves the stranded list only if the commit's entries have it or its recovery, or by
  `dismiss`, which changes nothing else.
- Promotions leave a history only if an entry that arrives records a choice over the latest of them.
- A commit syncs the log before it saves the checkpoint for its new entries.

Without `--anyway`, `promote` neither commits nor succeeds unless `check`'s replay has passed. That
the replay catches damage is only tested.

These rules share some gaps:
- **The proofs stop at the files.** They cover the state and entries that a commit is given, and not
  the bytes that it writes or that are read back. So surviving a kill or a power cut is only tested.
- **They assume that the open folder holds the copy that the command read.** That's checked as it
  runs.
- **Which names match is only tested.**
- **Reading the command line and printing the answer are only tested.** That includes passing on the
  allergens and approvals that you type, the dishes and warnings that `menu` and `free` print, and the
  words of a "may contain" line.
- The proofs take two entries with the same number, term and random 63-bit id to be the same entry,
  with the same history before it. They also assume that only a promotion starts a term, and so count
  two copies as rivals if the one in the earlier term has a promotion that the other lacks.

## What's checked as it runs

- Whatever a command reads has to pass its checksum, and each entry has to be at the position that
  led to it. Every command reads the checkpoint and the log's last entry, but only `log`, `check`,
  `promote` and a first shipment read the whole history.
- Before a commit opens the log or saves a checkpoint, the folder has to be at its path still, with
  the checkpoint that was read.
- A checkpoint's stranded numbers have to go up, and stay within the count of those ever given.
- A recovery has to be for its original's dish, and can't add a warning that the original didn't.
- Each change that's applied or undone has to fit the menu. `check` replays them all, and compares
  the result with the checkpoint.

## What's only tested

`stet test --scripts` tries the following on chosen and random cases, but none of it is proved.

- What's committed is read back the same, and the checks above catch damage.
- Each kind of write is all or nothing, and lasts once it reports success. A simulation tries a
  kill, a power cut and a failing disk at its file operations, and a script sends real kills. Both
  include undoing several changes on a copy that already has stranded ones.
- `promote --over` records a choice over just the loser's promotions, in a term above the
  loser's, and so that the winner can then ship. Random failovers among five copies try that.
- Repeating a `recover` leaves the dishes as they were, and approving old changes in any
  order doesn't undo a later one on the list. Thousands of random failovers try both.
- `recover` goes in the right order, finds the outdated changes, follows its table, and refuses when
  it should. An undone recovery gives back its original's time, position and wording.
- Commands that run at the same time act as if they took turns, apart from opposite choices.
- A command leaves alone a copy that takes its folder's place. The folder is moved, remade and
  relinked before each file operation of each command that writes.
- The right names match, an allergen is shown in the letters that were typed, and one with a comma is
  refused.
- `free` names the right allergens in its count, and queries the right spellings. Its "may mean" lines
  are in order, and each names the first allergen that's alike.
- Copies that an older build wrote still work.
- A command line becomes the right edit, a command that's allowed gets as far as its commit, and its
  output is worded and printed as it should be. Random edits, shipments, failovers and
  recoveries among three copies are compared with a plain model, with several allergens at once and
  in either case. So are `menu` and `free` after each step.

## Finding your way in src/

| For | Read | Its tests |
|-|-|-|
| The command line, the commands and their output | main, commands, report | main, editing, report, readme |
| Dishes, and which names match | menu, names | menu, spelling |
| A copy's history and state | history, state | state |
| Shipping and failovers | fork, state/following | shipping, rivals |
| Stranded changes | state/stranded_list, state/may_contain | shipping, dismissing |
| `recover` | recovery, redo, outdated | recovery, redo, recover_command |
| `free` | free | free |
| The files | store, seal | store, damage, faults, replacing, older |

model.tests has the plain model, and scene.tests has the helpers that tests share. The scripts in test/
run the built program.
