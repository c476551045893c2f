# Notes

## Open questions about the spec
- **Which copy wins when two were promoted without knowing of each other?** The spec doesn't say.
  Each promotion starts a term, one above the last that the copy knew of, and the higher term wins.
  Between two histories in the same term, `ship` refuses, and the manager picks with
  `promote --over`.
- **Should a set-aside warning go back on the menu by itself?** The spec only says that the manager
  reads it, so it doesn't. The copy that set it aside shows it under its menu until it's entered
  again or dismissed. Copies that never received the warning know nothing of it.

## Rules that must always hold
1. Whenever a copy is killed, it reopens with the menu that its log gives at its recorded position,
   and a command that reported success isn't lost.
2. A copy applies changes in order. It never skips one, and never applies one twice.
3. A returning copy undoes exactly the changes that the new primary doesn't have, even if both logs
   use the same numbers, and then has the new primary's menu.
4. Every change that's undone is set aside, and stays there until the manager dismisses it.
5. An allergen warning never silently vanishes. It leaves a menu only if someone took it off, removed
   its dish, or the change that added it was set aside.
6. Only a primary takes edits, and a primary that was replaced can't overwrite a copy that has heard
   of its successor.
7. Damage to a copy's files is reported. It's never shown as a menu or shipped to another copy.
