import ./samples { boat_sighting, needles_origin, sample_story, scarf_thanks, whittling }

test "a quote says who, what and when" {
  story = sample_story()
  expect quote(story, scarf_thanks)
    == "Ada: “Thank you for the scarf! You gave it to me on Monday. I haven't taken it off since.”"
  expect quote(story, needles_origin)
    .contains("You made them yourself, and handed them to me on Friday")
  expect quote(story, whittling).contains("on Wednesday when you whittled the needles.")
  expect quote(story, boat_sighting).contains("On Wednesday I came across the boat in the garden.")
}

test "each memory is put as something to do" {
  story = sample_story()
  expect story.memories.map(memory => obligation(story, memory)) == [
    "Give Ada the scarf",
    "Give Otto the new needles",
    "Whittle the needles",
    "Leave the boat in the garden",
  ]
}
