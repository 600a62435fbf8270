import ./samples { story_of }

test "a party's script is allowed at every step, and only its last step ends the story" (
  seed: Seed,
) {
  party = generate(seed)
  var story = story_of(party.week, party.memories)
  while story.at_the_door() is not none { story.admit_next_guest() }
  for act in party.script {
    expect not story.is_happy()
    expect story.attempt(act) == :done
  }

  expect story.is_happy() and story.arrived.size == cast_size
}

test "the first guest speaks only of a scarf, which doesn't exist yet" (seed: Seed) {
  party = generate(seed)
  var story = story_of(party.week, party.memories)
  story.admit_next_guest()
  expect story.heard() is [Memory { form: :scarf, fact: :received, .. }]
  expect party.week.things.all(thing => thing.latest().form != :scarf)
}

test "guests bring two gifts, and remember nothing that's already true" (seed: Seed) {
  party = generate(seed)
  expect party.memories.count(memory => memory.fact is :brought(_)) == 2
  expect party.memories.all(
    memory => memory.evening != :saturday and not memory.is_true(party.week)
  )
}

test "whatever can't have been lying about the house is a gift, with an origin of its own" (
  seed: Seed,
) {
  party = generate(seed)
  for id, thing in party.week.things {
    origins = party.memories.filter(memory => memory.fact == :brought(id))
    if thing.first_spot == :pockets {
      expect origins is [origin] and origin.form == thing.latest().form
    } else {
      expect origins.is_empty() and thing.latest().form.kind is :material | :tool
    }

    expect party.memories.count(
      memory => memory.thing == id and memory.final_change() is :deed(:give(_))
    ) <= 1
  }
}

test "no party asks the planner to hold work back, or to choose between two things" (seed: Seed) {
  party = generate(seed)
  for memory in party.memories {
    // Nothing more is made of what a guest came across.
    if memory.fact is :found(_) {
      expect party.memories.all(
        other => other.thing != memory.thing or memory.form.lineage().has(other.form)
      )
    }

    // What could become a tool is wanted as that tool, and as nothing else.
    material = party.week.things[memory.thing].latest().form
    if material.descendants().any(form => form.kind == :tool) { expect memory.form.kind == :tool }
  }
}

test "a seed always gives the same party, and seeds differ" {
  expect generate(7) == generate(7)
  expect Set.of(List.filled_by(200, seed => "{generate(Seed(seed)).memories}")).size == 200
}
