// What a hazy party's guests say in place of their evenings, and what can be worked out from it.
//
// Here a memory is just its position in the story. The first is the scarf's, which names its
// evening. Nothing here knows about recipes.
import ./house { Evening }

pub type Saying = same_as(Size) | earlier_than(Size) | later_than(Size) | not_on(Evening)

pub data Clue { about: Size, says: Saying }

pub const weekdays = [Evening.monday, Evening.wednesday, Evening.friday]

// The memory that this clue compares its own with.
pub fn Clue.other(self) -> Size? {
  match @says {
    :same_as(other) | :earlier_than(other) | :later_than(other) => other
    :not_on(_) => none
  }
}

// Whether the clue would be true, if these were the memories' evenings.
pub fn Clue.holds(self, evenings: [Evening]) -> Bool {
  own = evenings.get(@about) else return false
  match @says {
    :same_as(other) => other < evenings.size and own == evenings[other]
    :earlier_than(other) => other < evenings.size and own.number() < evenings[other].number()
    :later_than(other) => other < evenings.size and own.number() > evenings[other].number()
    :not_on(evening) => own != evening
  }
}

type End = earliest | latest

// The earliest, or the latest, that each memory's evening could be. It starts them all at that end
// of the week, and moves one inward only when a clue leaves no choice, so it never has to search.
fn extreme(end: End, evenings: [Evening], clues: [Clue]) -> List<Evening> {
  var guess = List.filled(evenings.size, if end == :earliest { Evening.monday } else { :friday })
  guess[0] = evenings[0]
  while clues.first_where(clue => not clue.holds(guess)) is some(broken) {
    at = must_move(end, broken, guess)
    guess[at] = Evening.all[guess[at].number() + if end == :earliest { 1 } else { -1 }]
  }

  guess
}

// The memory that's too near this end of the week for the clue to hold.
fn must_move(end: End, broken: Clue, guess: [Evening]) -> Size {
  own = broken.about
  (sooner, later) = match broken.says {
    :not_on(_) => return own
    :earlier_than(other) => (own, other)
    :later_than(other) => (other, own)
    :same_as(other) if guess[own].number() < guess[other].number() => (other, own)
    :same_as(other) => (own, other)
  }

  if end == :earliest { later } else { sooner }
}

// Whether these true clues leave the memory just one evening.
pub fn settles(evenings: [Evening], clues: [Clue], at: Size) -> Bool {
  extreme(:earliest, evenings, clues)[at] == extreme(:latest, evenings, clues)[at]
}

// Whether the clues are all true, and together leave each memory just one evening.
pub fn solve(evenings: [Evening], clues: [Clue]) -> Bool {
  not evenings.is_empty()
    and not evenings.has(:saturday)
    and clues.all(clue => clue.holds(evenings))
    and extreme(:earliest, evenings, clues) == extreme(:latest, evenings, clues)
}
