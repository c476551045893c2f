# menulog

A crash-safe store for a restaurant's menu and allergen warnings. The primary records each change in
a log, which is shipped to a replica on each terminal. If the primary fails, promote a replica. When
the old one returns, it undoes the changes that nobody else kept, and sets them aside for the
manager to read.

## Running it

Build it with `stet build -o tmp/menulog`, and put tmp/ on your PATH. Each copy is a folder.

    menulog init office                    # a new menu, with office as its primary
    menulog add office Satay 8.50 soy
    menulog ship office till               # makes the replica, or brings it up to date
    menulog warn office Satay peanut       # the office fails before this is shipped

    menulog promote till
    menulog add till Soup 4 celery
    menulog ship till office               # the office returns, undoes its warning, and follows
    menulog menu office

The last command prints:

    replica at position 4, term 2
    Satay  8.50  contains soy
    Soup   4.00  contains celery
    ! 1 stranded change for the manager to read
    ! Satay may contain peanut: that warning was set aside (#1)

The manager reads what was set aside, enters it again on the new primary, and dismisses it:

    menulog stranded office
    menulog warn till Satay peanut
    menulog ship till office
    menulog dismiss office 1

The other commands are `price`, `unwarn`, `remove`, `log` and `check` (see `menulog --help`). Each
promotion starts a new *term*, and only a later term can have a copy undo anything. If two copies
were promoted to the same term, choose one with `menulog promote WINNER --over LOSER`.

It exits with 1 if it refuses a command, 2 for a bad command line, and 3 for damage or a failed read
or write. After a kill or a 3, the command was done entirely or not at all, and is safe to repeat.

## The files

A copy has two, and both are lines of JSON with checksums. `log` has the entries, each with a random
id and a link to the one before it. `checkpoint` has the menu, its position and the stranded changes,
and replacing it is what commits a command. An undone entry leaves the history but stays in `log`.
To replace a damaged copy, ship a healthy one to a new folder. Keep the old folder until you've read
any stranded changes in its `checkpoint`.

An edit rewrites the checkpoint, and a shipment reads only the entries in which two copies differ.
With 1,000 dishes and 200,000 entries, an edit or a small shipment took about 3 ms, and a new replica
0.4 s and 140 MB of memory.

## What's proved

These are about a copy's state in memory, apart from the last:
- An entry is applied if and only if it's the very next one of that copy's history and fits its menu.
- A replica refuses edits. An edit takes off a warning only if it names that warning or removes the
  dish. Matching the typed name to a dish is only tested.
- The search for where two histories parted returns a position that both logs lead on from, with no
  entry in common after it.
- If a copy's menu matched its own log, then after it follows another, it matches the other's.
  Anything is undone only for a later term. That following succeeds when it should is only tested.
- Every change that's undone is set aside, and only dismissing it takes it off that list.
- A warning that goes while following was either taken off by an entry that arrived, or added by a
  change that's now set aside.
- A commit syncs the log before it saves the checkpoint for its new entries.

## What's only tested

- That each kind of write is all or nothing, and lasts once it reports success. A simulation tries a
  kill, a power cut and a failing disk at its file operations, and a script sends real kills.
- That commands which run at the same time act as if they took turns.
- That the commands fit together, and what they print, including the warnings under a menu. Random
  edits, shipments and failovers among three copies are compared with a plain model.
- That damage is reported. Checksums are checked on whatever a command reads. Every command reads the
  checkpoint and the log's last entry, and `check` replays the whole history.
