import ./deduction { can_work_out }
import ./party { Seed }
import ./playing { answer_to, needles_given, scarf_given }
import ./samples { leave, make, paper, penknife, sample_story, sticks, wool }
import ./walkthrough { prepare }

const at_the_party = Position { evening: :saturday, room: :parlour }

test "a hint sends you to the door for a tool that hasn't been brought yet" {
  var story = sample_story()
  story.admit_next_guest()
  expect next_act(story) == make(:saturday, wool, :scarf)
  expect hint(story, at_the_party) == "answer"
}

test "the way to an act goes by its evening, its tool and its material" {
  var story = sample_story()
  act = make(:wednesday, sticks, :needles)
  expect story.attempt(leave(:monday, penknife, :hall)) == :done
  expect preparation(story, at_the_party, act) == "wednesday"
  expect preparation(story, Position { evening: :wednesday, room: :study }, act) == "hall"
  expect preparation(story, Position { evening: :wednesday, room: :hall }, act) == "take penknife"
  expect preparation(
    story,
    Position { evening: :monday, room: :study },
    make(:monday, paper, :boat),
  ) is none
}

test "a hint gives the next goal, and the next command toward it" {
  expect answer_to("answer, hint") == "On Saturday you could “knit scarf”. First, “study”."
  expect answer_to("answer, study, hint") == "Try “knit scarf”."
  expect answer_to("{scarf_given}, {needles_given}, hint")
    == "Someone is at the door. Type “answer”."
}

test "a hint sends you to the door, if a guest who's still outside would object to the next step" {
  // Otto remembers the needles being whittled on Wednesday, so they can't be made tonight.
  expect answer_to("hall, take penknife, parlour, hint", party: 1)
    == "Someone is at the door. Type “answer”."
}

test "a finished party has no hint to give" {
  solution = prepare(7).commands.join(", ")
  expect answer_to("{solution}, hint", party: 7) == "There's nothing left to do but enjoy it."
}

test "a hint sends you to the door while any memory that you've heard is unsettled" {
  expect answer_to("answer, study, hint", is_hazy: true) == "Someone is at the door. Type “answer”."
  expect answer_to("answer, answer, study, hint", is_hazy: true) == "Try “knit scarf”."
  expect answer_to("hint", party: 7, is_hazy: true) == "Try “knit scarf”."
}

test "a hazy hint is the plain one, once the player could work out all that's been heard" (
  seed: Seed,
) {
  var plain = prepare(seed).game, hazy = prepare(seed, is_hazy: true).game
  while plain.story.at_the_door() is not none {
    plain.enter("answer")
    hazy.enter("answer")
    is_clear = can_work_out(hazy.story, hazy.story.arrived, hazy.story.heard())
    expect hint(hazy.story, hazy.position())
      == if is_clear { hint(plain.story, plain.position()) } else { "answer" }
  }
}
