# menulog

A crash-safe store for a restaurant's menu and allergen warnings. The primary records each change in
a log, which is shipped to a replica on each terminal. If the primary fails, promote a replica. When
the old one returns, it undoes the changes that nobody else kept, and sets them aside for the
manager to read and recover.

## Running it

Build it with `stet build -o tmp/menulog`, and put tmp/ on your PATH. Each copy is a folder.

    menulog init office                    # a new menu, with office as its primary
    menulog add office Satay 8.50 soy
    menulog ship office till               # makes the replica, or brings it up to date
    menulog warn office Satay peanut       # the office fails before this is shipped

    menulog promote till
    menulog add till Soup 4 celery
    menulog ship till office               # the office returns, undoes its warning, and follows
    menulog menu office

The last command prints:

    replica at position 4, term 2
    Satay  8.50  contains soy
    Soup   4.00  contains celery
    ! 1 stranded change for the manager to read
    ! Satay may contain peanut: that warning was set aside (#1)

The manager reads what was set aside, recovers it onto the new primary, and ships that to everyone:

    menulog stranded office
    menulog recover office till            # 1 recovered, 0 held
    menulog ship till office               # closed 1 stranded change: #1

`recover FROM PRIMARY` goes through FROM's stranded changes in the order that they were made: by
term, then position, then number. It writes only to PRIMARY, which may be FROM. PRIMARY has to have
all of FROM's history, so ship to FROM first.

| The change | What happens |
|-|-|
| PRIMARY's history has it, or a recovery of it | It's skipped. |
| It's outdated (see below) | It's recovered with no change, even if approved. |
| It adds a dish | It's added. If it's listed, it gains missing warnings and keeps its price. |
| Its dish isn't listed | A removal is recovered with no change. The rest are held, even if approved. |
| The dish is already that way | It's recovered with no change. |
| It adds warnings | They're added. |
| It sets a price | It's held if the dish no longer has the old price, unless approved. |
| It takes off a warning or a dish | It's held, unless approved. |

The first row that fits decides. At the end, the changes that were held as `not on the menu` are
judged once more, since a later one may have added their dish. Then `recover` prints a line for each
change, in order of number.

A change is *outdated* if it would be held without approval, and a change on FROM's list that was
made later, to the same dish, adds the warning that it took off, adds the dish that it removed, or
sets a price (by `price` or `add`) where it set one.

Approve a change with `--approve NUMBER`, as FROM numbers it. A held change stays stranded, and is
judged afresh next time. Each recovery is one entry in the log, and if another failover undoes it,
the original change is set aside again, under a new number.

A copy *closes* a stranded change, and so drops it, when that change or its recovery enters its own
history. To drop one without recovering it, use `dismiss DIR NUMBER`. That refuses a change that still
shows as "may contain", unless you add `--anyway`.

Update every terminal before you use `recover`. Copies that older builds wrote still open, but an
older build can't read a recovery, and takes it for damage. One that can read them may still do that
if a recovery matches a dish by its Turkish case, as BALIK does Balık.

To tell a guest what they can have, use `free DIR ALLERGEN...` on any copy. It lists the dishes that
have no warning for any of those allergens. `menulog free till peanut eggs` prints:

    primary at position 5, term 2
    Soup  4.00  contains celery
    1 dish free of peanut, eggs
    ! no dish has a warning for eggs: check the spelling

Case and spacing don't matter, but `nuts` isn't `tree nuts`, so heed the lines that begin with `!`. A
warning is *like* an allergen if either's text contains the other's, ignoring accents and character
width too. Its dish is still listed, since shellfish isn't fish, but with a line such as:

    ! Brownie contains peanuts, which may mean peanut

Other wordings, such as `groundnut` for peanut, aren't caught.

A dish that `menu` says "may contain" one of the allergens is left out. The answer ends with `menu`'s
"may contain" lines for those allergens, and for the dishes that are listed.

The other commands are `price`, `unwarn`, `remove`, `log` and `check` (see `menulog --help`). Each
promotion starts a new *term*, and only a later term can have a copy undo anything.

Two copies are *rivals* if each has a promotion that the other lacks. Whatever their terms, `ship`
refuses until you choose with `menulog promote WINNER --over LOSER`, and ship from the winner. One
choice serves the winner's terminals and successors, against the loser and its terminals, but not
against a later promotion on the losing side.

Older builds didn't record choices, so make such a choice again for a loser that hasn't followed yet.
Update every terminal before you use `--over`, since an older build takes a recorded choice for damage.

`promote` first checks the copy as `check` does, and stops if it's damaged. If no healthy copy is
left, `--anyway` skips that, with or without `--over`. The checkpoint and the log's last entry still
have to be intact, and the copy can ship only to terminals that are already past its damage.

It exits with 1 if it refuses a command, 2 for a bad command line, and 3 for damage or a failed read
or write. After a kill or a 3, the command was done entirely or not at all, and is safe to repeat.

## The files

A copy has two, and both are lines of JSON with checksums. `log` has the entries, each with a random
id and a link to the one before it. A promotion also names any that it was chosen over, and a
recovery has its original change. `checkpoint` has the menu, its position and the stranded changes,
and replacing it is what commits a command. An undone entry leaves the history but stays in `log`.

A command writes only to the copy that it read. If you move, remake or relink the folder meanwhile,
it changes nothing and exits with 3. If that's just as it commits, the change may go to the copy
that you moved away. If it's just as it reads, it may report damage that isn't there, so run it
again.

To replace a damaged copy, ship a healthy one to a new folder. Nothing is set aside for you then, so
keep the old folder until you've read any stranded changes in its `checkpoint`, and any changes at
the end of its `log` that the healthy copy lacks.

An edit rewrites the checkpoint, and a shipment reads only the entries in which two copies differ.
With 1,000 dishes and 200,000 entries, an edit or a small shipment took about 3 ms, and a new replica
0.4 s and 150 MB of memory. A promotion took 0.2 s, nearly all of it for the check. Recovering 20,000
changes took 0.3 s. Each change for a dish that isn't listed costs a search of the menu. With 20,000
of those, `recover`, `menu`, `free` and `dismiss` each take seconds, and `recover` half a minute if
they add different dishes. Long names with accents make that about ten times slower.

## Limits

- A set-aside warning never goes back on the menu by itself. Only the copy that set it aside shows it,
  until it's recovered, entered again or dismissed. A `ship` that's repeated after a kill doesn't list
  it again, so read `stranded`. On any other copy, `free` can't know of it, and lists the dish.
- If an older build set a change aside and later brought it back, the change stays on the stranded
  list until you dismiss it. `recover` says "already recovered".
- Only FROM's list can make a change outdated. If the later change was dismissed or closed, or only
  another copy set it aside, then approving the earlier one still undoes it.
- Entries past the checkpoint count as an unfinished command, and the next commit cuts them off. So
  don't put back an old `checkpoint` by itself: later warnings go without a word, and `check` passes.
- Replace a copy by its whole folder. If you copy files into a folder while a command is writing
  there, it notices a new `checkpoint`, but can miss one that arrives in the instant of its commit.
- A hand-made copy of a primary stays a primary, and takes edits, until it receives an entry. Editing
  one that's made of hard links (`cp -al`) damages the original's log. So make terminals with `ship`.
- Two opposite choices that are made at the same moment may tie, and `ship` then asks again.

## What's proved

Of a copy's state in memory:
- An entry is applied if and only if it's the very next one of that copy's history and fits its menu.
- A replica refuses edits. A primary takes any warning for a dish that it lists, under any name that
  matches. An edit takes off a warning only if it names that warning and its dish, or removes the
  dish.
- `ship` finds exactly where two histories parted: both lead on from there, and share no later entry.
- If both copies' menus match their logs, the target of a shipment takes on the source's dishes
  whenever it's only behind. It also does if the source is in a later term of the same menu, unless
  that's a rival which wasn't chosen over it.
- A shipment is refused for one of five reasons: a different menu, an earlier term, a source that's
  behind, different histories in one term, or undecided rivals. Each is given in just its own case,
  and changes nothing.
- The changes that are undone are set aside, each once and in order, and nothing else is. For a
  recovery, that's its original. No two share a number, and no number is reused. `ship` and `recover`
  close just the changes that their new entries have or recover.
- A warning that goes in a shipment was either taken off by an entry that arrived, or added by an
  undone change that's now set aside or closed.
- `dismiss` drops just the changes that it names, and without `--anyway`, none that shows as "may
  contain".
- Each entry that `recover` commits is the recovery of one of FROM's stranded changes, and leaves its
  dish with every warning that the change added. It takes off no warning and no dish unless that
  change was approved.
- When `recover` ends, no `add` or `warn` that it held is for a dish that's listed.
- One run of `recover` makes no change twice, and none that it finds in the primary's history, even
  as a recovery. That it reads enough of that history, and so never repeats an earlier run's work, is
  only tested.
- `menu` has a "may contain" line for each warning that a stranded change added and the dish now
  lacks. No other warning counts as "may contain".
- `free` picks just the dishes that neither contain nor may contain a named allergen, as far as that
  copy knows. Dishes whose names match count as one. It keeps each "may contain" line that's for a
  named allergen or a dish that it picks.
- For each warning of a dish that it picks that's like a named allergen, `free` has a "may mean"
  line. Which accents and widths it ignores is only tested.

Of what any command saves, including one that's added later:
- Only a commit writes to a copy's files. A command makes one at most, and fails if that does.
  `free` makes none. A commit writes only through a folder that's already open, and never by a path.
- A commit's entries lead one by one to its position. If the menu matched the copy's whole history
  before, it matches the new history.
- Entries leave a history only for a later term, and the same commit sets their changes aside.
- A change leaves the stranded list only if the commit's entries have it or its recovery, or by
  `dismiss`, which changes nothing else.
- Promotions leave a history only if an entry that arrives records a choice over the latest of them.
- A commit syncs the log before it saves the checkpoint for its new entries.

Without `--anyway`, `promote` neither commits nor succeeds unless `check`'s replay has passed. That
the replay catches damage is only tested.

These rules share some gaps:
- **The proofs stop at the files.** They cover the state and entries that a commit is given, and not
  the bytes that it writes or that are read back. So surviving a kill or a power cut is only tested.
- **They assume that the open folder holds the copy that the command read.** That's checked as it
  runs.
- **Which names match is only tested.**
- **Reading the command line and printing the answer are only tested.** That includes passing on the
  allergens and approvals that you type, the dishes and warnings that `menu` and `free` print, and the
  words of a "may contain" line.
- The proofs take two entries with the same number, term and random 63-bit id to be the same entry,
  with the same history before it. They also assume that only a promotion starts a term, and so count
  two copies as rivals if the one in the earlier term has a promotion that the other lacks.

## What's checked as it runs

- Whatever a command reads has to pass its checksum, and each entry has to be at the position that
  led to it. Every command reads the checkpoint and the log's last entry, but only `log`, `check`,
  `promote` and a first shipment read the whole history.
- Before a commit opens the log or saves a checkpoint, the folder has to be at its path still, with
  the checkpoint that was read.
- A checkpoint's stranded numbers have to go up, and stay within the count of those ever given.
- A recovery has to be for its original's dish, and can't add a warning that the original didn't.
- Each change that's applied or undone has to fit the menu. `check` replays them all, and compares
  the result with the checkpoint.

## What's only tested

- That what's committed is read back the same, and that the checks above catch damage.
- That each kind of write is all or nothing, and lasts once it reports success. A simulation tries a
  kill, a power cut and a failing disk at its file operations, and a script sends real kills. Both
  include undoing several changes on a copy that already has stranded ones.
- That `promote --over` records a choice over just the loser's promotions, in a term above the
  loser's, and so that the winner can then ship. Random failovers among five copies try that.
- That repeating a `recover` leaves the dishes as they were, and that approving old changes in any
  order doesn't undo a later one on the list. Thousands of random failovers try both.
- The order of recoveries, which changes are outdated, which of the table's rows decides one, when
  `recover` refuses, and that an undone recovery gives back its original's time, position and
  wording.
- That commands which run at the same time act as if they took turns, apart from opposite choices.
- That a command leaves alone a copy that takes its folder's place. The folder is moved, remade and
  relinked before each file operation of each command that writes.
- Which names match, that an allergen is shown in the letters that were typed, and that one with a
  comma is refused.
- Which allergens `free` names in its count, and whose spelling it queries. Which of them a "may
  mean" line names if several are alike, and the order of those lines.
- That copies which an older build wrote still work.
- That a command line becomes the right edit, that a command which is allowed gets as far as its
  commit, and the wording and printing of its output. Random edits, shipments, failovers and
  recoveries among three copies are compared with a plain model, with several allergens at once and
  in either case. So are `menu` and `free` after each step.
