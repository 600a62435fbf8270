import ./samples { gift_needles, sample_story, sticks, story_of, week_of, wool }

test "something that doesn't exist yet leads to its material" {
  var story = sample_story()
  expect subjects(story, ["scarf"]) == [wool]
  while story.at_the_door() is not none { story.answer_door() }
  expect subjects(story, ["needles"]) == [sticks, gift_needles]
}

test "a recipe is named by what it makes, or by what it's made from" {
  story = sample_story()
  scarf = Job { thing: wool, form: :scarf }
  expect jobs_named(story, each(some(Verb.knit), none), ["scarf"]) == [scarf]
  expect jobs_named(story, :knit, ["wool"]) == [scarf, Job { thing: wool, form: :mittens }]
  expect jobs_named(story, :bake, ["scarf"]).is_empty()
}

test "“make” doesn't break a thing, or send it up a tree" {
  story = story_of(week_of([:vase, :paper]))
  expect jobs_named(story, none, ["vase"]) == [Job { thing: 0, form: :mended_vase }]
  expect jobs_named(story, none, ["kite"]) == [Job { thing: 1, form: :kite }]
}
