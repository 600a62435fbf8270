import ./samples {
  give, gift_needles, make, needles_origin, paper, remembers, sample_story, scarf_thanks, sticks,
  wool,
}

// The sample's house, with other memories.
fn remembering(take memories: List<Memory>) -> Story {
  Story.new(sample_story().week, memories) else panic("it can be finished")
}

// Why the last of these acts is refused, a passage to a line.
fn refusal_of(acts: [Act], start: Story = sample_story()) -> Text {
  var story = copy start
  while story.at_the_door() is not none { story.answer_door() }
  for act in acts[..acts.size - 1] { expect story.attempt(act) == :done }
  act = acts[acts.size - 1]
  outcome = story.attempt(act)
  explain(story, act, outcome).map(passage => passage.text).join("\n")
}

const scarf_quote =
  "Ada: “Thank you for the scarf! You gave it to me on Monday. I haven't taken it off since.”"

test "a contradiction is refused with the memory quoted" {
  expect refusal_of([make(:monday, wool, :mittens)]) == "That isn't how it happened.\n{scarf_quote}"
}

test "a refusal gives the link to the memory, if that isn't plain" {
  expect refusal_of([make(:friday, wool, :scarf)])
    == "That isn't how it happened. Tonight is too late.\n{scarf_quote}"
  expect refusal_of([give(:saturday, gift_needles, :ada)])
    .starts_with("That isn't how it happened. You'll be needing that.\nAda:")
  expect refusal_of([make(:friday, sticks, :needles)])
    .starts_with("That isn't how it happened.\nOtto:")
}

const gift_given_away = give(:saturday, gift_needles, :ada)

test "a tool that a guest will bring back has gone to them, as if it were lent" {
  story = remembering([
    remembers(:ada, :friday, wool, :scarf, :received),
    remembers(:otto, :monday, sticks, :needles, :brought(gift_needles)),
  ])
  acts = [gift_given_away, make(:saturday, sticks, :needles), make(:wednesday, wool, :scarf)]
  expect refusal_of(acts, story)
    .starts_with("That isn't how it happened. Otto has the needles by then.\nOtto:")
}

test "a tool's material is needed if you burn it, and isn't if you only make the tool too late" {
  story = remembering([scarf_thanks, needles_origin])
  expect refusal_of([gift_given_away, make(:wednesday, sticks, :embers)], story)
    == "That isn't how it happened. You'll be needing that.\n{scarf_quote}"
  expect refusal_of([gift_given_away, make(:wednesday, sticks, :needles)], story)
    == "That isn't how it happened. Tonight is too late.\n{scarf_quote}"
}

test "your own memory of a later evening is quoted too" {
  expect refusal_of([make(:wednesday, paper, :boat), make(:monday, paper, :boat)])
    .ends_with("You: “On Wednesday I folded the boat.”")
  expect refusal_of([make(:monday, wool, :scarf), give(:saturday, gift_needles, :ada)])
    .ends_with("You: “On Monday I knitted the scarf with the needles.”")
}

test "a gift that's handed back would never have been made" {
  expect refusal_of([give(:friday, gift_needles, :otto)])
    .starts_with("Then Otto's needles would go round and round, and never have been made.\nOtto:")
}
