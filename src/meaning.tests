import ./samples { gift_needles, sample_story, sticks, wool }

test "something that doesn't exist yet leads to its material" {
  var story = sample_story()
  expect subjects(story, ["scarf"]) == [wool]
  while story.at_the_door() is not none { story.answer_door() }
  expect subjects(story, ["needles"]) == [sticks, gift_needles]
}
