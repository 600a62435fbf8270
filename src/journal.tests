import ./samples { gift_needles, give, leave, make, sample_story, sticks, story_of, week_of }
import ./week { Act }

fn after(start: Story, acts: [Act]) -> Story {
  var story = copy start
  while story.at_the_door() is not none { story.admit_next_guest() }
  for act in acts { expect story.attempt(act) == :done }
  story
}

test "an object's prospects list its recipes, with their tools and waits" {
  expect prospects(story_of(week_of([:paper])), 0, :monday) == [
    "The paper is in the study.",
    "• build kite with glue, wait 1 evening",
    "  then fly kite",
    "• fold boat",
    "  then sail boat",
  ]
}

test "a life story has every deed, wait and move in order" {
  story = after(story_of(week_of([:bulbs, :trowel])), [
    make(:monday, 0, :tulips),
    leave(:saturday, 0, :hall),
    make(:friday, 0, :bouquet),
    leave(:friday, 0, :kitchen),
  ])
  expect life_story(story, 0) == [
    "Saturday: the bulbs lay in the study.",
    "Saturday: you put the bulbs in the hall.",
    "Monday: you planted the bulbs with the trowel.",
    "Friday: the tulips were ready.",
    "Friday: you picked the tulips.",
    "Friday: you put the bouquet in the kitchen.",
  ]
}

test "a gift's life runs from its material, through the week and back to the party" {
  made = after(sample_story(), [make(:wednesday, sticks, :needles)])
  expect youngest_self(made, gift_needles) == sticks
  expect life_story(made, sticks)[2] == "○ Still to come, on Friday: Give Otto the new needles."
  expect life_story(
    after(made, [give(:friday, sticks, :otto), leave(:monday, gift_needles, :hall)]),
    sticks,
  )
    == [
      "Saturday: the sticks lay in the study.",
      "Wednesday: you whittled the needles with the penknife.",
      "Friday: you gave the needles to Otto.",
      "Saturday again: Otto brought them to the party.",
      "Monday: you put Otto's needles in the hall.",
    ]
}
