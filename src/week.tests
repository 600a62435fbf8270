import ./samples { give, make, week_of }

test "a tool can't be used before it's made, or after it's given away" {
  week = week_of([:wool, :sticks, :penknife])
    .after(make(:monday, 1, :needles))
    .after(give(:wednesday, 1, :otto))
  expect week.after(
    make(each(Evening.saturday, Evening.wednesday, Evening.friday), 0, :scarf)
  ) fails :no_tool(:needles)
  expect week.after(make(:monday, 0, :scarf)).things[0].latest().form == :scarf
}

test "a tool can't be given away before an evening when it was used" {
  week = week_of([:wool, :needles]).after(make(:wednesday, 0, :scarf))
  expect week.after(give(:monday, 1, :otto)) fails :tool_used_later(0, Stage { form: :scarf, .. })
  _ = week.after(give(:wednesday, 1, :otto))
}

test "a spare tool can be given away" {
  week = week_of([:wool, :needles, :needles])
    .after(make(:friday, 0, :scarf))
    .after(give(:monday, 1, :otto))
  expect week.after(give(:monday, 2, :otto)) fails :tool_used_later(0, _)
}
