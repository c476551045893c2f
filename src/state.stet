// All that one copy knows, and the only ways in which that can change. Nothing here uses a file.
import json { Json }
import ./history {
  Entry, Fork, Position, Stamp, adds_warning, drops_warning, gives, gives_menu, has_change,
  has_consent, keeps_menu_true, lead, needs_choice,
}
import ./menu { Dish, Edit, Menu, has_exact_warning, has_matching_warning, has_warning_with_key_of }
import ./names

part state/following, state/may_contain, state/stranded_list

pub type Role = primary | replica

pub type State {
  pub readonly role: Role = :replica,
  pub readonly position: Position = history.beginning,
  pub readonly menu: Menu = Menu {},
  pub readonly stranded: List<Stranded> = [],
  pub readonly stranded_ever: Size = 0,  // This counts the dismissed ones too.
}
  // The stranded changes' numbers go up. Reading a checkpoint tests this too, in one pass.
  claim every change in @stranded { 1 <= change.number <= @stranded_ever }
  claim every i in 1..@stranded.size { @stranded[i - 1].number < @stranded[i].number }

  // Nothing but dismissing or closing takes a change off the stranded list.
  claim every method except [dismiss, close, follow] {
    every kept in (old self).stranded { @stranded.has(kept) }
  }

  // A number is never reused, even after its change is dismissed.
  claim every method {
    @stranded_ever >= (old self).stranded_ever and every change in @stranded {
      (old self).stranded.has(change) or change.number > (old self).stranded_ever
    }
  }

pub State is Json

pub data NotPrimary {}

// An entry doesn't fit the position or the menu that it meets, which only damage can cause.
pub data Misfit { number: Size }

pub fn Misfit.message(self) -> Text { "entry {@number} doesn't fit the history before it" }

pub fn State.new() -> State { State {} }

pub fn State.is_empty(self) -> Bool { @position.number == 0 }

spec fn State.has_exact_warning(self, name: Str, allergen: Str) -> Bool {
  has_exact_warning(@menu.dish(name), allergen)
}

// Like `has_exact_warning`, however the menu spells the dish and the allergen.
spec fn State.has_matching_warning(self, name: Str, allergen: Str) -> Bool {
  has_matching_warning(@menu.dish(@menu.spelling_of(name)), allergen)
}

// Moves forward by one entry.
pub fn State.apply(edit self, entry: Entry) {
  // It takes the very next entry of its own history, and no other.
  claim succeeds
    == (entry.follows == old @position
      and entry.position.number == old @position.number + 1
      and entry.position.term >= old @position.term
      and if entry.event is :changed(change) { (old self).menu.dish(change.name) == change.before })
  claim if succeeds { @position == entry.position }
  claim every name: Text {
    @menu.dish(name)
      == if succeeds and entry.event is :changed(change) and change.name == name {
        change.after
      } else {
        (old self).menu.dish(name)
      }
  }

  misfit = Misfit { number: entry.position.number }
  if not entry.comes_right_after(@position) { fail misfit }
  if entry.event is :changed(change) and not @menu.apply(change) { fail misfit }
  @position = entry.position
}

// Makes an edit, and returns its entry for the log, or none if the dish is already that way.
pub fn State.edit_dish(edit self, name: Str, request: Edit, stamp: Stamp) -> Entry? {
  claim if old @role is :replica { fails }

  // The entry is the next one, and says all that happened to the menu.
  claim if succeeds and result is some(entry) {
    lead(old @position, [entry], @position) and gives_menu(old @menu, [entry], @menu)
  }

  // A warning goes only if the manager names it and its dish, or removes the dish.
  claim every other: Text, allergen: Text {
    if succeeds
        and (old self).has_exact_warning(other, allergen)
        and not @has_exact_warning(other, allergen) {
      other == (old self).menu.spelling_of(name)
        and (request is :remove
          or request is :unwarn(named) and names.key(named) == names.key(allergen))
    }
  }

  // A primary takes any warning for a dish that it lists, however that's spelled.
  spec listed = (old self).menu.spelling_of(name)
  claim if old @role is :primary
      and (old self).menu.dish(listed) is not none
      and request is :warn(_) {
    succeeds
  }

  claim if succeeds and request is :add(_, allergens) | :warn(allergens) {
    @menu.dish(listed) is some(dish)
      and every allergen in allergens { has_warning_with_key_of(dish, allergen) }
  }

  if @role is not :primary { fail NotPrimary {} }
  change = try @menu.change_for(name, request)
  entry = @position.next_entry(@position.term, stamp, :changed(change))
  @apply(entry)
  entry
}

// Makes this copy the primary of a new term, and returns the entry that records it. The term is
// above both its own and `rival_term`, and `over` has the promotions that it's chosen over.
pub fn State.promote(
  edit self,
  stamp: Stamp,
  rival_term: Size = 0,
  over: [Position] = [],
) -> Entry {
  claim succeeds and @role is :primary and @position.term > max(old @position.term, rival_term)
  claim every name: Text { @menu.dish(name) == (old self).menu.dish(name) }
  claim succeeds and result.over == over

  var entry = @position.next_entry(max(@position.term, rival_term) + 1, stamp, :promoted)
  entry.over = over
  @apply(entry)
  @role = :primary
  entry
}
