import random
import ./party { Seed }
import ./search
import ./samples {
  boat_sighting, gift_needles, give, hazy_story, leave, make, needles_origin, paper, sample_story,
  scarf_thanks, sticks, story_of, week_of, whittling, wool,
}

fn story_after(guests: Int, acts: [Act]) -> Story {
  var story = sample_story()
  for _ in 0..guests { story.admit_next_guest() }
  for act in acts { expect story.attempt(act) == :done }
  story
}

const solution = [
  make(:saturday, wool, :scarf),
  give(:monday, wool, :ada),
  make(:wednesday, sticks, :needles),
  give(:friday, sticks, :otto),
  make(:monday, paper, :boat),
  leave(:monday, paper, :garden),
]

test "the story is happy once everyone has come and everything is true, and not before" {
  guests = each(0..=4)
  done = each(0..=solution.size)
  expect story_after(guests, solution[..done]).is_happy() == (guests >= 3 and done == solution.size)
}

test "guests arrive in order, and a gift comes with its bringer" {
  expect story_after(1, []).heard() == [scarf_thanks]
  expect not story_after(1, []).has_appeared(gift_needles)
  expect story_after(2, []).has_appeared(gift_needles)
  expect story_after(3, []).arrived == [:ada, :otto, :jun]
}

test "the scarf can't become mittens, or go to the wrong guest, or be given on the wrong evening" {
  expect story_after(3, []).attempt(make(:saturday, wool, :mittens)) == :contradicts([scarf_thanks])
  expect story_after(3, []).attempt(make(:wednesday, wool, :scarf)) == :contradicts([scarf_thanks])
  var story = story_after(3, solution[..1])
  expect story.attempt(each(give(:monday, wool, :otto), give(:friday, wool, :ada)))
    == :contradicts([scarf_thanks])
}

test "a guest who's still outside comes in to object" {
  var story = story_after(1, [])
  expect story.attempt(give(:monday, paper, :ada)) == :contradicts([boat_sighting])
  expect story.arrived == [:ada, :jun] and story.at_the_door() == :otto
  expect story.attempt(make(:saturday, sticks, :needles)) == :contradicts([whittling])
  expect story.at_the_door() is none
}

test "what a guest found can't be moved until after they've seen it" {
  var story = story_after(3, solution)
  evening = each(Evening.monday, Evening.wednesday)
  expect story.attempt(leave(evening, paper, :hall)) == :contradicts([boat_sighting])
  expect story.attempt(leave(:friday, paper, :hall)) == :done
}

test "a gift can't be handed back as its own origin" {
  expect story_after(3, solution[..2]).attempt(give(:friday, gift_needles, :otto))
    == :circular(needles_origin)
}

test "a story that can't be finished isn't started" {
  expect Story.new(week_of([:wool]), [scarf_thanks]) is none
}

test "nor is one whose clues are false, or leave an evening open" {
  Story { week, memories, clues: told, .. } = hazy_story()
  untrue = Clue { about: 3, says: :same_as(0) }
  expect Story.new(week, memories, each(copy told[..2], told + [untrue])) is none
}

// An act on any object and evening. Half of the gifts and moves are what some memory asks for.
fn random_act(story: Story, edit rng: random.Rng) -> Act {
  evening = Evening.all[rng.below(Evening.all.size)]
  memory = story.memories[rng.below(story.memories.size)]
  thing = rng.below(story.week.things.size)
  product = rng.choice(story.week.things[thing].stage_on(evening).form.products())
  match rng.below(8) {
    0 => Act { evening, thing: memory.thing, change: memory.final_change() }
    1 => Act { evening: memory.evening, thing: memory.thing, change: memory.final_change() }
    2 => leave(evening, thing, Room.all[rng.below(Room.all.size)])
    _ if product is some(form) => make(evening, thing, form)
    else => give(evening, thing, memory.guest)
  }
}

// Judges what the story made of a possible act, which would have led to `next`.
fn check_outcome(before: Story, next: Week, outcome: Outcome) {
  undone =
    before.memories.filter(memory => memory.is_true(before.week) and not memory.is_true(next))
  if outcome is :contradicts(quoted) and undone.is_empty() {
    // The quoted memories rule the act out, and none of them is quoted needlessly.
    expect not search.finds_way_object_by_object(next, quoted)
    for spared in quoted {
      expect search.finds_way_object_by_object(next, quoted.filter(memory => memory != spared))
    }
  } else if undone.is_empty() {
    expect outcome == :done and search.finds_way_object_by_object(next, before.memories)
  } else {
    expect outcome == :contradicts(undone)
  }
}

test "in a whole party, an act is refused just when a search finds no way to finish after it" (
  seed: Seed,
  luck: u32,
) {
  rehearsed = party.generate(seed)
  var story = story_of(rehearsed.week, rehearsed.memories)
  var rng = random.new(luck)
  for _ in 0..rng.below(6) { story.admit_next_guest() }
  for _ in 0..60 {
    act = random_act(story, edit rng)
    next = story.week.after(act) catch _ { continue }
    before = copy story
    outcome = story.attempt(act)
    if outcome is not :circular(_) { check_outcome(before, next, outcome) }
  }
}
