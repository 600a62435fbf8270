import ./deduction { agree_on, later_evenings, rules_out, ways }

const truth: List<Evening> = [:monday, :wednesday, :friday]

fn clue(about: Size, says: Saying) -> Clue { Clue { about, says } }

test "the scarf's evening is known, and one clue may not be enough for another" {
  expect settles(truth, [], 0) and not settles(truth, [], 1)
  expect not settles(truth, [clue(1, :later_than(0))], 1)
  expect settles(truth, [clue(1, :later_than(0)), clue(1, :not_on(:friday))], 1)
}

test "a clue also tells of the memory that it's compared with" {
  said = [clue(1, :later_than(0)), clue(1, :earlier_than(2))]
  expect settles(truth, said, 2) and settles_all(truth, said)
}

test "clues don't settle the week if they're false, or about no memory, or leave an evening open" {
  said: List<Clue> = [clue(1, :later_than(0)), clue(1, :earlier_than(2))]
  wrong = each(clue(2, :same_as(0)), clue(2, :earlier_than(2)), clue(3, :not_on(:monday)))
  expect not settles_all(truth, said + [wrong])
    and not settles_all(truth, said + [clue(1, :same_as(3))])
  expect not settles_all(truth, said[..1])
    and not settles_all([], [])
    and not settles_all([:saturday], [])
}

type Position = Size where it < 6
type Weekday = Size where it < 3
type Drawn = List<(Position, Position, Weekday?)> where it.size <= 12

test "a memory is settled just when every way that fits the clues agrees on it" (
  days: [Weekday; 6],
  drawn: Drawn,
) {
  evenings = days.map(day => later_evenings[day])
  said = drawn
    .flat_map(((about, other, day)) => {
      if day is some(denied) { return [clue(about, :not_on(later_evenings[denied]))] }
      [Saying.same_as(other), :earlier_than(other), :later_than(other)].map(
        says => clue(about, says)
      )
    })
    .filter(each => not rules_out(each, evenings))
  found = ways(evenings[0], evenings.size, said)
  for at in 0..evenings.size { expect settles(evenings, said, at) == agree_on(found, at) }
  expect settles_all(evenings, said) == (found == [evenings])
}
