import ./samples { give, leave, make, memory, week_of }

test "a tool is made first, and is lent only once it's been used" {
  memories = [
    memory(:otto, :monday, 1, :needles, :received),
    memory(:ada, :friday, 0, :scarf, :received),
  ]
  expect plan(week_of([:wool, :sticks, :penknife]), memories).acts == [
    make(:saturday, 1, :needles),
    make(:saturday, 0, :scarf),
    give(:monday, 1, :otto),
    give(:friday, 0, :ada),
  ]
}

test "a step that a guest watched waits for its evening" {
  memories = [
    memory(:otto, :monday, 0, :broken_vase, :watched),
    memory(:ada, :friday, 0, :mended_vase, :found(:hall)),
  ]
  expect plan(week_of([:vase, :glue]), memories).acts
    == [make(:monday, 0, :broken_vase), make(:monday, 0, :mended_vase), leave(:friday, 0, :hall)]
}

test "bulbs that go in too late can't flower in time" {
  evening = each(Evening.all)
  week = week_of([:bulbs, :trowel]).after(make(evening, 0, :tulips))
  expect can_come_true(week, [memory(:ada, :friday, 0, :tulips, :found(:garden))])
    == (evening is :saturday | :monday)
}

test "only the memories that clash with the week are blamed" {
  scarf = memory(:ada, :friday, 0, :scarf, :received)
  crash = memory(:otto, :wednesday, 2, :broken_vase, :watched)
  vase = memory(:jun, :friday, 2, :mended_vase, :received)
  week = week_of([:wool, :needles, :vase, :glue])
  expect to_blame(week.after(make(:monday, 0, :mittens)), [crash, scarf, vase]) == [scarf]

  // The vase could be mended on Saturday, if it weren't remembered breaking on Wednesday.
  expect to_blame(week.after(give(:monday, 3, :ada)), [crash, scarf, vase]) == [crash, vase]
}
