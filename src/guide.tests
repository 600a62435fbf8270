import ./samples { leave, make, paper, penknife, sample_story, sticks, wool }

const at_the_party = Position { evening: :saturday, room: :parlour }

test "a hint sends you to the door for a tool that hasn't been brought yet" {
  var story = sample_story()
  story.answer_door()
  expect next_act(story) == make(:saturday, wool, :scarf)
  expect hint(story, at_the_party) == "answer"
}

test "the way to an act goes by its evening, its tool and its material" {
  var story = sample_story()
  act = make(:wednesday, sticks, :needles)
  expect story.attempt(leave(:monday, penknife, :hall)) == :done
  expect preparation(story, at_the_party, act) == "wednesday"
  expect preparation(story, Position { evening: :wednesday, room: :study }, act) == "hall"
  expect preparation(story, Position { evening: :wednesday, room: :hall }, act) == "take penknife"
  expect preparation(
    story,
    Position { evening: :monday, room: :study },
    make(:monday, paper, :boat),
  ) is none
}
