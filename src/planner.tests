import ./memory { Fact }
import ./samples { give, leave, make, remembers, week_of }
import ./search

test "a tool is made first, and is lent only once it's been used" {
  memories = [
    remembers(:otto, :monday, 1, :needles, :received),
    remembers(:ada, :friday, 0, :scarf, :received),
  ]
  expect plan(week_of([:wool, :sticks, :penknife]), memories).acts == [
    make(:saturday, 1, :needles),
    make(:saturday, 0, :scarf),
    give(:monday, 1, :otto),
    give(:friday, 0, :ada),
  ]
}

test "a step that a guest watched waits for its evening" {
  memories = [
    remembers(:otto, :monday, 0, :broken_vase, :watched),
    remembers(:ada, :friday, 0, :mended_vase, :found(:hall)),
  ]
  expect plan(week_of([:vase, :glue]), memories).acts
    == [make(:monday, 0, :broken_vase), make(:monday, 0, :mended_vase), leave(:friday, 0, :hall)]
}

test "bulbs that go in too late can't flower in time" {
  evening = each(Evening.all)
  week = week_of([:bulbs, :trowel]).after(make(evening, 0, :tulips))
  expect can_come_true(week, [remembers(:ada, :friday, 0, :tulips, :found(:garden))])
    == (evening is :saturday | :monday)
}

test "only the memories that clash with the week are blamed" {
  scarf = remembers(:ada, :friday, 0, :scarf, :received)
  crash = remembers(:otto, :wednesday, 2, :broken_vase, :watched)
  vase = remembers(:jun, :friday, 2, :mended_vase, :received)
  week = week_of([:wool, :needles, :vase, :glue])
  expect to_blame(week.after(make(:monday, 0, :mittens)), [crash, scarf, vase]) == [scarf]

  // The vase could be mended on Saturday, if it weren't remembered breaking on Wednesday.
  expect to_blame(week.after(give(:monday, 3, :ada)), [crash, scarf, vase]) == [crash, vase]
}

// Everything that could be tried in this week, with one guest and one room.
fn all_acts(week: Week) -> List<Act> {
  var acts = List<Act>()
  for evening in Evening.all {
    for thing in week.ids() {
      acts.push(give(evening, thing, :ada))
      for form in week.things[thing].latest().form.products() {
        acts.push(make(evening, thing, form))
      }

      if week.things[thing].stage_on(evening).form == :kite {
        acts.push(leave(evening, thing, :hall))
      }
    }
  }

  acts
}

// The plain way to tell: try every act, in every order.
fn finds_way_trying_every_order(start: Week, memories: [Memory]) -> Bool {
  var seen = Set.of([start]), pending: List<Week> = [start]
  while pending.pop() is some(week) {
    if memories.all(each => each.is_true(week)) { return true }
    for act in all_acts(week) {
      next = week.after(act) catch _ { continue }
      if seen.has(next) { continue }
      seen.add(next)
      pending.push(next)
    }
  }

  false
}

type Puzzle = vase | kite | tulips | scarf | gift_boat | gift_spoon

// Which of three memories to leave out, or 3 for none.
type Forgotten = Size where it <= 3

// A small week, and what may be remembered of it on these three evenings.
fn Puzzle.set_up(self, evenings: [Evening; 3]) -> (Week, List<Memory>) {
  (forms, facts): (List<Form>, List<(ThingId, Form, Fact)>) = match self {
    :vase => (
      [:vase, :glue],
      [(0, :broken_vase, :watched), (0, :mended_vase, :received), (1, :glue, :received)],
    )
    :kite =>
      ([:paper, :glue], [(0, :kite, :watched), (0, :kite, :found(:hall)), (1, :glue, :received)])
    :tulips => (
      [:bulbs, :trowel],
      [(0, :tulips, :watched), (0, :tulips, :found(:garden)), (1, :trowel, :received)],
    )
    :scarf => (
      [:wool, :sticks, :penknife],
      [(0, :scarf, :received), (1, :needles, :received), (2, :penknife, :received)],
    )
    :gift_boat => (
      [:paper, :boat],
      [(0, :boat, :watched), (0, :boat, :brought(1)), (1, :sunken_boat, :watched)],
    )
    :gift_spoon => (
      [:log, :penknife, :ginger, :spoon],
      [(0, :spoon, :watched), (0, :spoon, :brought(3)), (2, :beer, :received)],
    )
  }

  (
    week_of(forms),
    List.filled_by(3, at => remembers(:ada, evenings[at], facts[at].0, facts[at].1, facts[at].2)),
  )
}

// This also checks the quicker search, which judges whole parties in story.tests.
fn check_against_searches(week: Week, memories: [Memory]) {
  has_a_way = finds_way_trying_every_order(week, memories)
  expect can_come_true(week, memories) == has_a_way
  expect search.finds_way_object_by_object(week, memories) == has_a_way
}

test "the planner gives up only when a full search does" (
  puzzle: Puzzle,
  evenings: [Evening; 3],
  forgotten: Forgotten,
  choices: [u8; 2],
) {
  var (week, memories) = puzzle.set_up(evenings)
  if forgotten < memories.size { _ = memories.remove(forgotten) }
  for choice in choices {
    check_against_searches(week, memories)
    acts = all_acts(week)
    week = week.after(acts[choice % acts.size]) catch _ { continue }
  }

  check_against_searches(week, memories)
}
