// Makes up the clues for a hazy party. It drafts them at random until they make a good puzzle.
import random
import ./clues { Clue, Saying, weekdays }
import ./house { Evening }
import ./party { Seed }

// How often a memory gets two clues where one would have done.
const chance_of_two = 0.3

// The clues for memories with these evenings. A party has at least seven memories, and with that
// many there's a good puzzle even if they're all of one evening.
pub fn clues_for(seed: Seed, evenings: [Evening]) -> List<Clue> {
  var rng = random.stream(seed, 1)
  loop {
    drafted = draft(evenings, edit rng)
    if is_good_puzzle(evenings, drafted) { return drafted }
  }
}

// Takes the memories in a random order, and gives each one or two clues that settle it from those
// before it.
fn draft(evenings: [Evening], edit rng: random.Rng) -> List<Clue> {
  var order = List.filled_by(evenings.size, at => Size(at)), drafted = List<Clue>()
  rng.shuffle(edit order[1..])
  for done in 1..order.size {
    var options = true_clues(evenings, order[done], order[..done])
    rng.shuffle(edit options)
    drafted.append(choose(evenings, options, rng.chance(chance_of_two)))
  }

  drafted
}

fn true_clues(evenings: [Evening], about: Size, others: [Size]) -> List<Clue> {
  var sayings = weekdays.map(evening => Saying.not_on(evening))
  for other in others {
    sayings.extend([:same_as(other), :earlier_than(other), :later_than(other)])
  }

  sayings.map(says => Clue { about, says }).filter(clue => clue.holds(evenings))
}

// The first of one memory's clues that's enough alone, or the first two that are only enough
// together. There are always two such, since each wrong evening can be denied.
fn choose(evenings: [Evening], options: [Clue], wants_two: Bool) -> List<Clue> {
  whole = options.first_where(clue => is_enough(evenings, [clue], clue.about))
  if whole is some(clue) and not wants_two { return [clue] }

  halves = options.filter(clue => not is_enough(evenings, [clue], clue.about))
  for one in halves {
    for other in halves {
      if is_enough(evenings, [one, other], one.about) { return [one, other] }
    }
  }

  panic("two denials settle any evening")
}

// Whether these clues would settle the memory, if every other evening were known.
fn is_enough(evenings: [Evening], said: [Clue], at: Size) -> Bool {
  var supposed = copy evenings
  for evening in weekdays {
    supposed[at] = evening
    if evening != evenings[at] and said.all(clue => clue.holds(supposed)) { return false }
  }

  true
}

fn is_good_puzzle(evenings: [Evening], drafted: [Clue]) -> Bool {
  comparisons = drafted.count(clue => clue.other() is not none)
  var hard = 0
  for at in 1..evenings.size {
    if not drafted.any(clue => is_enough(evenings, [clue], at)) { hard += 1 }
  }

  comparisons * 2 >= drafted.size
    and hard >= 2
    and clues.settles_all(evenings, drafted)
    and not drafted.any(spare => clues.settles_all(evenings, drafted.filter(clue => clue != spare)))
}
