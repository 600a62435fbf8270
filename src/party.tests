import ./story { Story }

fn story_of(party: Party) -> Story {
  Story.new(party.week, party.memories) else panic("the planner found no way to finish it")
}

test "a party's script is allowed at every step, and only its last step ends the story" (
  seed: Seed,
) {
  party = generate(seed)
  var story = story_of(party)
  while story.at_the_door() is not none { story.answer_door() }
  for act in party.script {
    expect not story.is_happy()
    expect story.attempt(act) == :done
  }

  expect story.is_happy() and story.arrived.size == cast_size
}

test "the first guest speaks only of a scarf, which doesn't exist yet" (seed: Seed) {
  party = generate(seed)
  var story = story_of(party)
  story.answer_door()
  expect story.heard() is [Memory { form: :scarf, fact: :received, .. }]
  expect party.week.things.all(thing => thing.latest().form != :scarf)
}

test "guests bring two gifts, and remember nothing that's already true" (seed: Seed) {
  party = generate(seed)
  expect party.memories.count(memory => memory.fact is :brought(_)) == 2
  expect party.memories.all(
    memory => memory.evening != :saturday and not memory.is_true(party.week)
  )
}

test "a seed always gives the same party, and seeds differ" {
  expect generate(7) == generate(7)
  expect Set.of(List.filled_by(200, seed => "{generate(Seed(seed)).memories}")).size == 200
}
