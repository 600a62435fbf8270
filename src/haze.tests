import ./deduction { later_evenings, rules_out, ways }

fn party_evenings(seed: Seed) -> List<Evening> {
  party.generate(seed).memories.map(memory => memory.evening)
}

// Whether each clue alone would leave this memory a second evening, with all the others known.
fn is_hard(evenings: [Evening], said: [Clue], at: Size) -> Bool {
  said.all(clue => {
    later_evenings.count(evening => {
      var way = copy evenings
      way[at] = evening
      not rules_out(clue, way)
    }) >= 2
  })
}

fn check_puzzle(evenings: List<Evening>, said: [Clue]) {
  for at in 0..evenings.size {
    count = said.count(clue => clue.about == at)
    expect if at == 0 { count == 0 } else { count is 1 | 2 }
  }

  expect ways(evenings[0], evenings.size, said) == [evenings]
  for at, clue in said {
    expect clue.other() != clue.about
    expect ways(evenings[0], evenings.size, said[..at] + said[at + 1..]).size > 1
  }

  expect said.count(clue => clue.says is :not_on(_)) <= said.size / 2
  expect Set.of(said.map(clue => clue.about)).count(at => is_hard(evenings, said, at)) >= 2
}

test "a party's clues fit its evenings alone, with none spare, and make a puzzle" (seed: Seed) {
  evenings = party_evenings(seed)
  expect 7 <= evenings.size <= 11
  check_puzzle(evenings, clues_for(seed, evenings))
}

test "so do those of a party whose memories are all of one evening" {
  seed = Seed(each(34103, 4549, 37553))
  evenings = party_evenings(seed)
  expect Set.of(evenings).size == 1
  check_puzzle(evenings, clues_for(seed, evenings))
}

// The draft takes the memories in a random order, so only how many each evening has can matter.
test "clues are found however seven to eleven memories are spread over the week" {
  scarf = each(later_evenings)
  others = each(6..=10)
  for mondays in 0..=others {
    for fridays in 0..=others - mondays {
      evenings = [scarf]
        + List.filled(mondays, Evening.monday)
        + List.filled(others - mondays - fridays, Evening.wednesday)
        + List.filled(fridays, Evening.friday)
      expect clues.settles_all(evenings, clues_for(0, evenings))
    }
  }
}

test "a party's number fixes its clues" {
  expect clues_for(7, party_evenings(7)) == clues_for(7, party_evenings(7))
  expect clues_for(7, party_evenings(7)) != clues_for(8, party_evenings(7))
}
