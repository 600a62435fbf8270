import random
import ./forms { Form }
import ./house { Evening }
import ./party { Seed }
import ./planner
import ./week { Week }
import ./samples {
  gift_needles, give, leave, make, needles_origin, paper, remembers, sample_story, scarf_thanks,
  sticks, story_of, week_of, wool,
}

// Why the last of these acts is refused, a passage to a line.
fn refusal_of(acts: [Act], start: Story = sample_story()) -> Text {
  var story = copy start
  while story.at_the_door() is not none { story.admit_next_guest() }
  for act in acts[..acts.size - 1] { expect story.attempt(act) == :done }
  act = acts[acts.size - 1]
  outcome = story.attempt(act)
  explain(story, act, outcome).map(passage => passage.text).join("\n")
}

const scarf_quote =
  "Ada: “Thank you for the scarf! You gave it to me on Monday. I haven't taken it off since.”"

test "a contradiction is refused with the memory quoted" {
  expect refusal_of([make(:monday, wool, :mittens)]) == "That isn't how it happened.\n{scarf_quote}"
}

test "a refusal gives the link to the memory, if that isn't plain" {
  expect refusal_of([make(:friday, wool, :scarf)])
    == "That isn't how it happened. Tonight is too late.\n{scarf_quote}"
  expect refusal_of([give(:saturday, gift_needles, :ada)])
    .starts_with("That isn't how it happened. You'll be needing that.\nAda:")
  expect refusal_of([make(:friday, sticks, :needles)])
    .starts_with("That isn't how it happened.\nOtto:")
}

const gift_given_away = give(:saturday, gift_needles, :ada)

test "a tool that a guest will bring back has gone to them, as if it were lent" {
  story = story_of(sample_story().week, [
    remembers(:ada, :friday, wool, :scarf, :received),
    remembers(:otto, :monday, sticks, :needles, :brought(gift_needles)),
  ])
  acts = [gift_given_away, make(:saturday, sticks, :needles), make(:wednesday, wool, :scarf)]
  expect refusal_of(acts, story)
    .starts_with("That isn't how it happened. Otto has the needles by then.\nOtto:")
}

test "a tool's material is needed if you burn it, and isn't if you only make the tool too late" {
  story = story_of(sample_story().week, [scarf_thanks, needles_origin])
  expect refusal_of([gift_given_away, make(:wednesday, sticks, :embers)], story)
    == "That isn't how it happened. You'll be needing that.\n{scarf_quote}"
  expect refusal_of([gift_given_away, make(:wednesday, sticks, :needles)], story)
    == "That isn't how it happened. Tonight is too late.\n{scarf_quote}"
}

test "your own memory of a later evening is quoted too" {
  expect refusal_of([make(:wednesday, paper, :boat), make(:monday, paper, :boat)])
    .ends_with("You: “On Wednesday I folded the boat.”")
  expect refusal_of([make(:monday, wool, :scarf), give(:saturday, gift_needles, :ada)])
    .ends_with("You: “On Monday I knitted the scarf with the needles.”")
}

test "a gift that's handed back would never have been made" {
  expect refusal_of([give(:friday, gift_needles, :otto)])
    .starts_with("Then Otto's needles would go round and round, and never have been made.\nOtto:")
}

test "what can't be done in the house is explained, with no memory quoted" {
  house = story_of(week_of([:wool, :bulbs, :trowel]))
  planted = make(:wednesday, 1, :tulips)
  expect refusal_of([make(:monday, 0, :scarf)], house)
    == "You need the needles for that, and there's no sign of them on Monday."
  expect refusal_of([give(:monday, 0, :ada), leave(:friday, 0, :hall)], house)
    == "Ada has the wool."
  expect refusal_of([make(:monday, 0, :tulips)], house) == "You can't do that with the wool."
  expect refusal_of([planted, give(:friday, 1, :ada)], house)
    == "The green shoots are best left alone."
  expect refusal_of([planted, make(:friday, 1, :bouquet)], house)
    == "The green shoots won't be ready until next week."
}

// Whether the memories could still come true after the act.
fn would_work(week: Week, act: Act, memories: [Memory]) -> Bool {
  planner.can_come_true(week.after(act) catch _ { return false }, memories)
}

fn with_spare(take week: Week, form: Form) -> Week {
  _ = week.add(form, :pockets)
  week
}

// Judges a reason by what it tells the player to do, since that has to rescue the quoted memories.
fn check_reason(story: Story, act: Act, quoted: [Memory], reason: Str) {
  if act.change is :deed(:make(form)) and form.tool() is some(tool) {
    if would_work(with_spare(story.week, tool), act, quoted) {
      [loan] = quoted else panic("one memory takes a tool away")
      expect loan.form == tool and loan.final_change() == :deed(:give(loan.guest))
      expect loan.evening.number() < act.evening.number()
      expect reason == " {loan.guest.title} has the {tool.noun} by then."
      return
    }
  }

  works_earlier = Evening.all[..act.evening.number()].any(
    evening => would_work(story.week, Act { ..act, evening }, quoted)
  )
  if reason == " Tonight is too late." {
    expect works_earlier
  } else if reason == " You'll be needing that." {
    form = story.week.things[act.thing].stage_on(act.evening).form
    expect would_work(with_spare(story.week, form), act, quoted)

    // Making what the memory needs doesn't use anything up.
    expect act.change is :deed(:give(_)) or not works_earlier
  } else {
    // Only a quote about the very thing speaks for itself.
    expect reason == "" and quoted.any(memory => memory.thing == act.thing)
  }
}

// Everything that could be done to this object, on any evening.
fn acts_on(story: Story, thing: ThingId) -> List<Act> {
  Evening.all.flat_map(evening => {
    products = story.week.things[thing].stage_on(evening).form.products()
    products.map(form => make(evening, thing, form))
      + [give(evening, thing, story.memories[0].guest), leave(evening, thing, :hall)]
  })
}

test "the reason for a refusal is true of what was tried and of what's quoted" (
  seed: Seed,
  luck: u32,
) {
  rehearsed = party.generate(seed)
  var story = story_of(rehearsed.week, rehearsed.memories)
  var rng = random.new(luck)
  for _ in 0..rng.below(6) { story.admit_next_guest() }

  // The gift tool hides most of what can go wrong with making its younger self.
  gift_tool = story.week.ids().first_where(thing => story.origin_of(thing) is not none)
    else panic("every party has one")
  _ = story.attempt(give(Evening.all[rng.below(4)], gift_tool, story.memories[0].guest))
  for _ in 0..rng.below(12) {
    acts = acts_on(story, rng.below(story.week.things.size))
    _ = story.attempt(acts[rng.below(acts.size)])
  }

  for act in story.week.ids().flat_map(thing => acts_on(story, thing)) {
    var tried = copy story
    outcome = tried.attempt(act)
    :contradicts(quoted) = outcome else continue
    reason = explain(tried, act, outcome)[0].text.trim_prefix("That isn't how it happened.")
    check_reason(story, act, quoted, reason)
  }
}
