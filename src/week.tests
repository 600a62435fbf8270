import random
import ./samples { give, make, week_of }

test "a tool can't be used before it's made, or after it's given away" {
  week = week_of([:wool, :sticks, :penknife])
    .after(make(:monday, 1, :needles))
    .after(give(:wednesday, 1, :otto))
  expect week.after(
    make(each(Evening.saturday, Evening.wednesday, Evening.friday), 0, :scarf)
  ) fails :no_tool(:needles)
  expect week.after(make(:monday, 0, :scarf)).things[0].latest().form == :scarf
}

test "a tool can't be given away before an evening when it was used" {
  week = week_of([:wool, :needles]).after(make(:wednesday, 0, :scarf))
  expect week.after(give(:monday, 1, :otto)) fails :tool_used_later(0, Stage { form: :scarf, .. })
  _ = week.after(give(:wednesday, 1, :otto))
}

test "a spare tool can be given away" {
  week = week_of([:wool, :needles, :needles])
    .after(make(:friday, 0, :scarf))
    .after(give(:monday, 1, :otto))
  expect week.after(give(:monday, 2, :otto)) fails :tool_used_later(0, _)
}

// A deed, and the form that its object had just before.
data Memo { act: Act, form: Form }

// Whether someone who only went forward in time could do these deeds: each evening's in the order
// given, with the object as it was, and with any tool in the house at that moment.
fn can_be_lived(start: [Form], memos: [Memo]) -> Bool {
  var house = start.map(form => some(form))
  for memo in memos.sorted_by(each => each.act.evening.number()) {
    if house[memo.act.thing] != memo.form { return false }
    house[memo.act.thing] = if memo.act.change is :deed(:make(form)) {
      if form.tool() is some(tool) and not house.has(tool) { return false }
      form
    } else {
      none
    }
  }

  true
}

test "a deed is accepted just when the week could still be lived from Saturday to Friday" (
  luck: u32,
) {
  // There can be two of each tool, and nothing here has to ripen.
  start: List<Form> = [:wool, :wool, :sticks, :needles, :penknife, :penknife]
  var rng = random.new(luck)
  for _ in 0..20 {
    var week = week_of(start), memos = List<Memo>()
    for _ in 0..20 {
      evening = Evening.all[rng.below(Evening.all.size)]
      thing = rng.below(start.size)
      form = week.things[thing].stage_on(evening).form
      options = form.products().map(product => make(evening, thing, product))
        + if form.kind == :fixture { [] } else { [give(evening, thing, :ada)] }
      memo = Memo { act: rng.choice(options) else continue, form }
      is_possible = can_be_lived(start, memos + [memo])
      week = week.after(memo.act) catch _ {
        expect not is_possible
        continue
      }

      expect is_possible
      memos.push(memo)
    }
  }
}
