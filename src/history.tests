fn lying(form: Form) -> History { History.new(form, :room(:study)) }

test "a deed carries forward, and not back" {
  var wool = lying(:wool)
  wool.record(:monday, :make(:scarf))
  expect Evening.all.map(evening => wool.stage_on(evening).form) == [:wool, :scarf, :scarf, :scarf]
  expect wool.spot_on(:saturday) == :room(:study) and wool.spot_on(:friday) == :pockets
}

test "a move carries forward until the next one" {
  var wool = lying(:wool)
  wool.move(:friday, :pockets)
  wool.move(:monday, :room(:hall))
  expect Evening.all.map(evening => wool.spot_on(evening))
    == [:room(:study), :room(:hall), :room(:hall), :pockets]
}

test "bulbs that are planted on Monday stay in the garden, and can be picked on Friday" {
  var bulbs = lying(:bulbs)
  bulbs.move(:friday, :pockets)
  bulbs.record(:monday, :make(:tulips))
  expect bulbs.spot_on(:friday) == :room(:garden)
  expect bulbs.move(:friday, :pockets) fails :fixed_in_place
  expect bulbs.record(:friday, :give(:ada)) fails :fixed_in_place
  expect bulbs.record(:wednesday, :make(:bouquet)) fails :unripe
  bulbs.record(:friday, :make(:bouquet))
}

test "an object can't be used up before an evening when it was used" {
  var wool = lying(:wool)
  wool.record(:wednesday, :make(:scarf))
  wool.record(:friday, :give(:ada))
  expect wool.record(:monday, each(Deed.make(:mittens), Deed.give(:otto))) fails :later_deed(Stage {
    since: :wednesday,
    form: :scarf,
    ..,
  })
}

test "an object is only made into what its recipes allow, and only while it's yours" {
  var wool = lying(:wool)
  expect wool.record(:monday, :make(:cake)) fails :wrong_form
  wool.record(:monday, :give(:ada))
  expect wool.spot_on(:saturday) == :room(:study) and wool.spot_on(:monday) is none
  expect wool.record(:friday, :make(:scarf)) fails :given_away(:ada)
  expect wool.move(:monday, :pockets) fails :given_away(:ada)
}
