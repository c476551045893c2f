# Reviews

These say what was true when they were written. Since then, both bugs have been fixed. So have the
order of recoveries, old changes that beat later ones, and near spellings that went without a word.

## 2027-01-06, at 238eead

### Bugs, worst first

**1. If its target is replaced while `ship` runs, it overwrites the new copy, and a warning is lost
without a word.** Here a newly promoted copy is moved into place during the old primary's shipment:

    menulog init office
    menulog add office Satay 5
    menulog ship office till
    menulog ship office spare
    for i in $(seq 6 20005); do menulog price office Satay $i; done    # so that shipping takes a while
    menulog promote spare
    menulog warn spare Satay peanut                                    # position 4, term 2

    menulog ship office till & sleep 0.01; mv till old; mv spare till; wait
    menulog menu till

- **Right:** the shipment fails, or goes to the folder that's now `old`. `till` is still the primary
  of term 2, and Satay contains peanut. By NOTES.md, a command that reported success isn't lost (rule
  1), a warning never silently vanishes (5), and a replaced primary can't overwrite its successor (6).
- **Seen, 5 times of 5:** `ship` reports success. `till` is a `replica at position 20002, term 1`, and
  Satay has `no warnings`. There are no stranded changes, `check` passes, and "peanut" is in neither
  folder's files.
- The same happens if, during the shipment, `till` is deleted, shipped afresh, promoted and edited, or
  if it's a link that's pointed at another copy. The window is short on a local disk (a shipment of
  200,000 entries takes 0.3 s), but lasts as long as `ship` is held up. To repeat it with less
  hurry, stop `ship` partway with `kill -STOP`, swap the folders, and send `kill -CONT`.

**2. Case does matter in Turkish names, so `free` offers a dish that has the allergen.** FISTIK is
fıstık (peanut or pistachio) in capitals.

    menulog init office
    menulog add office Baklava 5 FISTIK
    menulog add office Kek 4 fıstık
    menulog free office fıstık

- **Right:** `0 dishes free of fıstık`. README.md says "Case and spacing don't matter", and NOTES.md
  that names are free text, "matched without regard to case". Neither gives an exception.
- **Seen:** `Baklava  5.00  contains fistik` and `1 dish free of fıstık`, with no line about spelling.
  It's the same for `İSTİRİDYE` and `istiridye` (oyster).
- Dishes are affected too. After `add office Balık 9 fish`, `add office BALIK 9` should be refused.
  It adds a second dish, which `free office fish` lists with `no warnings`.
- src/spelling.tests leaves ı out on purpose, but a user isn't told. If the owner accepts this, it
  belongs in README.md's limits.

### For the owner to decide

Each of these follows a ticket, README.md or NOTES.md, but could hurt a guest. All were tried.

- **Approving an old change can cancel a newer warning.** Strand `unwarn Satay peanut` (#1) and then
  `warn Satay peanut` (#2). `recover` holds #1 and recovers #2. A second run with `--approve 1` takes
  peanut off, and shipping closes both. Satay is then "free of peanut", though both primaries had
  ended with the warning. Likewise, a dish that was removed and added again ends up removed.
- **Repeating `recover` can set a stale price with no approval.** Strand 5 -> 6, 6 -> 7 and 7 -> 5,
  with the primary at 7. One run ends at 5.00, and a second at 6.00. README.md gives this limit, but
  also calls a command "safe to repeat" after a kill.
- **The spelling line is silent once any dish has the typed spelling.** If one dish has `peanut` and
  another `peanuts`, `free DIR peanut` lists the second, with no such line. It's the same for
  `cow's milk` and `cow’s milk`, and for `花生` and `花生，鸡蛋`, whose wide comma isn't refused.
- **Only the copy that set a warning aside knows of it.** In README.md's example, before `recover`,
  `free till peanut` lists Satay. Nor does a copy that's shipped from the old primary show the warning.
- **An old `checkpoint` that's put back drops later warnings.** `check` passes, `free` lists the dish,
  and the next edit erases the warning from `log`.
- **Editing a `cp -al` copy erases the original's later entries,** a peanut warning among them. The
  original then reports damage. A `cp -a` copy of a primary goes on taking edits after `ship` has said
  that it's "already at" the primary's position.

### What else was tried, with no bug found

- 300 random runs of 220 steps on three to five copies, against a separate model: edits, shipments,
  rivals and choices, restored copies, recoveries, second failovers and dismissals. Exit codes, `menu`,
  `free` and the stranded numbers were compared after each step.
- 600 real kills during a first shipment, a return and a `recover`, and 180 commands at once.
- Both files cut short at every byte, and with a bit changed in every byte. A missing log.
- A source replaced during `ship`. Linked folders and files, one copy inside another, a copy shipped
  to itself, odd folder names, output to a full disk, and the older builds' copies in src/.
- `free` with every letter that has a case, in either case, decomposed, and with invisible characters.
  Blank and non-UTF-8 allergens, and odd and huge prices.
- 1,000 dishes with 200,000 entries and 2,000 stranded dishes, and 20,000 allergens in one `free`.
  Nothing took over 2 s.

## 2027-01-06, second review, at a4ce8c0

No new bug was found. The code hasn't changed since the review above, so its two bugs still stand.

### For the owner to decide

Each of these was tried, worst first. The first four follow a ticket or NOTES.md, but could hurt a
guest.

- **After two failovers, the stranded list can be in the opposite order to the edits,** and `recover`
  follows the list. Here it puts a dish back without its peanut warning, and needs no approval:

      menulog init office; menulog ship office bar
      menulog add office Cake 5; menulog ship office till
      menulog warn office Cake peanut
      menulog promote till; menulog ship till office              # #1 is the warning
      menulog promote bar --over till; menulog ship bar office    # #2 is the dish
      menulog recover office bar
      menulog ship bar till; menulog free till peanut

  `recover` holds #1 as `not on the menu`, and then adds Cake. `free` on bar and till lists it with
  `no warnings`, until a second `recover` is run and shipped. Likewise, `unwarn` and then `warn` can be
  stranded as #2 and #1. One `recover --approve 2` then leaves the dish without the warning, and
  shipping closes both.
- **Approving a removal can bring the dish back without the new primary's warning.** Strand
  `remove Satay` (#1) and `add Satay 6 soy` (#2), and warn of peanut on the new primary. The held line
  for #1 says `removed (was 5.00, no warnings)`, with no word of peanut. If the first `recover` has
  `--approve 1`, its output does name peanut, but Satay ends up listed with soy alone.
- **A `warn` that succeeded on a replaced primary can go without a trace.** Satay contains peanut, and
  the new primary takes that off. The old one is then told `warn Satay peanut`, and says that it's
  `already that way`. When it returns, Satay has `no warnings`, and nothing is set aside.
- **Greek capitals and Japanese widths don't match.** Greek drops its accents in capitals, so σουσάμι
  (sesame) is ΣΟΥΣΑΜΙ, and `free DIR σουσάμι` lists a dish that was warned of that. It's the same for
  エビ (shrimp) and the half-width ｴﾋﾞ, and for `egg` and `ｅｇｇ`. There's no line about spelling if
  another dish has the typed form.
- **`ship` gives up on a source whose folder can't be synced.** With that call made to fail as on a
  read-only disk (`EROFS`, by strace), it says `the disk is read-only`, though the files can be read.
  A failed primary's disk may be in that state, just when its last changes are wanted.
- **README.md's "about 3 s" doesn't hold for every case that it describes.** With 1,000 dishes and
  20,000 stranded `add`s of different dishes, `recover` took 34 s for names like "Dish 7". For names
  like "Bún thịt nướng chả giò đặc biệt 7", it was stopped after 280 s, and `menu` and `free` took 30 s
  each. It isn't counted as a bug, as no restaurant strands so many: with 2,000, the slowest took 4 s.

### What else was tried, with no bug found

- A kill, `EIO`, `ENOSPC`, `EINTR` and `EACCES` at each file system call of twelve command lines, by
  strace, in about 6,400 runs. They included `init`, a first shipment, a return, `promote --over`,
  `recover`, `dismiss`, and a log with a torn end. Each was all or nothing, gave no false success, and
  came right when it was repeated.
- Limits on file size and open files, closed output streams, and output appended to a copy's own `log`.
- 45,000 random steps on four copies, by this build and four older ones (65594b3, 88b3ad5, 4356ca2 and
  4554ac6) in turn and mixed, with look-alike dishes, commas and invisible names. No change was lost or
  made twice, `check` passed, and `recover` took nothing off without approval.
- Every Unicode character that `add` accepts, in a dish and an allergen, through setting aside,
  recovering, shipping and `check`.
- Odd command lines: names that look like options, empty paths, a file as the folder, repeated options,
  and numbers out of range.
- 200,000 stranded price changes. Each command took 1.5 s at most, but dismissing 2,000 took 7 s.
