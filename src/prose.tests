import ./deduction
import ./party { Seed }
import ./samples {
  boat_sighting, hazy_story, needles_origin, sample_story, scarf_thanks, whittling,
}
import ./walkthrough

test "a quote says who, what and when" {
  story = sample_story()
  expect quote(story, scarf_thanks)
    == "Ada: “Thank you for the scarf! You gave it to me on Monday. I haven't taken it off since.”"
  expect quote(story, needles_origin)
    .contains("You made them yourself, and handed them to me on Friday")
  expect quote(story, whittling).contains("on Wednesday when you whittled the needles.")
  expect quote(story, boat_sighting).contains("On Wednesday I came across the boat in the garden.")
}

test "each memory is put as something to do" {
  story = sample_story()
  expect story.memories.map(memory => obligation(story, memory)) == [
    "Give Ada the scarf",
    "Give Otto the new needles",
    "Whittle the needles",
    "Leave the boat in the garden",
  ]
}

test "a hazy quote gives its clues in place of its evening" {
  story = hazy_story()
  expect story.memories.map(memory => quote(story, memory)) == [
    quote(sample_story(), scarf_thanks),
    "Otto: “I've brought you the needles. You made them yourself, and handed them to me one evening so that I'd have something to bring. It was a later evening than when I saw you whittle the needles.”",
    "Otto: “I was there one evening when you whittled the needles. Not a drop of blood, hardly. It was the same evening that Jun came across the boat in the garden.”",
    "Jun: “One evening I came across the boat in the garden. It looks almost seaworthy. It wasn't Monday.”",
  ]
}

test "a player who reads a hazy party's quotes gets just its clues, and only one event fits each" (
  seed: Seed,
) {
  story = walkthrough.prepare(seed, is_hazy: true).game.story
  for at, memory in story.memories {
    expect deduction.read_clues(story, at, quote(story, memory))
      == story.clues.filter(clue => clue.about == at)
  }
}

test "every recipe has its telling" {
  form = each(Form.all)
  expect telling(form).is_empty() == (form.source() is none)
}
