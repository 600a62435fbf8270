// What a hazy party's guests say in place of their evenings, and what can be worked out from it.
//
// Here a memory is just its position in the story. The first is the scarf's, which names its
// evening. Nothing here knows about recipes.
import ./house { Evening }

pub type Saying = same_as(Size) | earlier_than(Size) | later_than(Size) | not_on(Evening)

pub data Clue { about: Size, says: Saying }

pub const weekdays = [Evening.monday, Evening.wednesday, Evening.friday]

// The memory that this clue compares its own with.
pub fn Clue.other(self) -> Size? {
  match @says {
    :same_as(other) | :earlier_than(other) | :later_than(other) => other
    :not_on(_) => none
  }
}

// Whether the clue would be true, if these were the memories' evenings.
pub spec fn Clue.is_true_of(self, way: [Evening]) -> Bool {
  @about < way.size and match @says {
    :same_as(other) => other < way.size and way[@about] == way[other]
    :earlier_than(other) => other < way.size and way[@about].number() < way[other].number()
    :later_than(other) => other < way.size and way[other].number() < way[@about].number()
    :not_on(evening) => way[@about] != evening
  }
}

// A player who has heard these clues, and the scarf's evening, could believe in this way to give
// each memory an evening. Of the real `evenings`, it uses only their number and the first.
pub spec fn fits(way: [Evening], evenings: [Evening], clues: [Clue]) -> Bool {
  0 < way.size == evenings.size
    and way[0] == evenings[0]
    and (every evening in way { evening != :saturday })
    and every clue in clues { clue.is_true_of(way) }
}

// Every way that fits the clues gives this memory its real evening.
pub spec fn leave_one_evening(evenings: [Evening], clues: [Clue], at: Int) -> Bool {
  0 <= at < evenings.size and every way: List<Evening> {
    if fits(way, evenings, clues) { way[at] == evenings[at] }
  }
}

// The clues are all true, and no other way fits them.
pub spec fn have_one_solution(evenings: [Evening], clues: [Clue]) -> Bool {
  fits(evenings, evenings, clues) and every way: List<Evening> {
    if fits(way, evenings, clues) { way == evenings }
  }
}

pub fn Clue.holds(self, evenings: [Evening]) -> Bool {
  claim result == @is_true_of(evenings)

  own = evenings.get(@about) else return false
  match @says {
    :same_as(other) => other < evenings.size and own == evenings[other]
    :earlier_than(other) => other < evenings.size and own.number() < evenings[other].number()
    :later_than(other) => other < evenings.size and own.number() > evenings[other].number()
    :not_on(evening) => own != evening
  }
}

type End = earliest | latest

// No memory is nearer this end of the week in `way` than it is in `limit`.
spec fn is_within(end: End, way: [Evening], limit: [Evening]) -> Bool {
  way.size == limit.size and every at in 0..way.size {
    if end == :earliest {
      limit[at].number() <= way[at].number()
    } else {
      way[at].number() <= limit[at].number()
    }
  }
}

// The earliest, or the latest, that each memory's evening could be. It starts them all at that end
// of the week, and moves one inward only when a clue leaves no choice, so it never has to search.
fn extreme(end: End, evenings: [Evening], clues: [Clue]) -> List<Evening> {
  proved require fits(evenings, evenings, clues)
  claim fits(result, evenings, clues)
  claim every way: List<Evening> {
    if fits(way, evenings, clues) { is_within(end, way, result) }
  }

  var guess = List.filled(evenings.size, if end == :earliest { Evening.monday } else { :friday })
  guess[0] = evenings[0]
  while clues.first_where(clue => not clue.holds(guess)) is some(broken) {
    invariant guess.size == evenings.size and guess[0] == evenings[0]
    invariant every evening in guess { evening != :saturday }
    invariant is_within(end, evenings, guess)

    // No move passes over an evening that the clues would allow.
    invariant every way: List<Evening> {
      if fits(way, evenings, clues) { is_within(end, way, guess) }
    }

    at = must_move(end, broken, guess)
    guess[at] = Evening.all[guess[at].number() + if end == :earliest { 1 } else { -1 }]
  }

  guess
}

// The memory that's too near this end of the week for the clue to hold.
fn must_move(end: End, broken: Clue, guess: [Evening]) -> Size {
  own = broken.about
  (sooner, later) = match broken.says {
    :not_on(_) => return own
    :earlier_than(other) => (own, other)
    :later_than(other) => (other, own)
    :same_as(other) if guess[own].number() < guess[other].number() => (other, own)
    :same_as(other) => (own, other)
  }

  if end == :earliest { later } else { sooner }
}

// Whether these true clues leave the memory just one evening.
pub fn settles(evenings: [Evening], clues: [Clue], at: Size) -> Bool {
  proved require fits(evenings, evenings, clues)
  claim result == leave_one_evening(evenings, clues, at)

  extreme(:earliest, evenings, clues)[at] == extreme(:latest, evenings, clues)[at]
}

// Whether the clues are all true, and together leave each memory just one evening.
pub fn settles_all(evenings: [Evening], clues: [Clue]) -> Bool {
  claim result == have_one_solution(evenings, clues)

  not evenings.is_empty()
    and not evenings.has(:saturday)
    and clues.all(clue => clue.holds(evenings))
    and extreme(:earliest, evenings, clues) == extreme(:latest, evenings, clues)
}
