import ./samples { give, leave, make, remembers, week_of }

test "thanks come true only for the right thing, guest and evening" {
  thanks = remembers(:ada, :monday, 0, :scarf, :received)
  form = each(Form.scarf, Form.mittens)
  guest = each(Guest.ada, Guest.otto)
  evening = each(Evening.all)
  week = week_of([:wool, :needles]).after(make(:saturday, 0, form))
  expect not thanks.is_true(week)
  expect thanks.is_true(week.after(give(evening, 0, guest)))
    == (form == :scarf and guest == :ada and evening == :monday)
}

test "a gift gets its origin from the object that you make, and not from itself" {
  gift = remembers(:otto, :friday, 0, :boat, :brought(1))
  week = week_of([:paper, :boat])
  expect not gift.is_true(week.after(give(:friday, 1, :otto)))
  expect gift.is_true(week.after(make(:monday, 0, :boat)).after(give(:friday, 0, :otto)))
}

test "what a guest watched has to happen on that evening, and outlasts what follows" {
  crash = remembers(:otto, :monday, 0, :broken_vase, :watched)
  evening = each(Evening.all)
  week = week_of([:vase, :glue])
    .after(make(evening, 0, :broken_vase))
    .after(make(:friday, 0, :mended_vase))
  expect crash.is_true(week) == (evening == :monday)
}

test "what a guest found may have been left earlier, but has to be ready" {
  sight = remembers(:otto, :wednesday, 0, :kite, :found(:hall))
  evening = each(Evening.all)
  week = week_of([:paper, :glue]).after(make(evening, 0, :kite))
  expect not sight.is_true(week)
  expect sight.is_true(week.after(leave(evening, 0, :hall))) == (evening is :saturday | :monday)
}
