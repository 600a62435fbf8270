// What a guest remembers of the week, and whether it has come true.
import ./forms { Form }
import ./history { History }
import ./house { Evening, Guest, Room }
import ./week { Change, ThingId, Week }

pub type Fact =
  | received          // You gave it to them.
  | brought(ThingId)  // You gave it to them, and they've brought it back to the party as this gift.
  | watched           // They saw it take this form.
  | found(Room)       // They saw it here, ready, at the end of the evening.

pub data Memory { guest: Guest, evening: Evening, thing: ThingId, form: Form, fact: Fact }
  // A gift comes from an object that's listed before it, so no gift is its own origin.
  where if fact is :brought(gift) { thing < gift } else { true }

// The object was given to the guest on that evening, in that form.
spec fn Memory.was_handed_over(self, life: History) -> Bool {
  any stage in life.stages {
    stage.owner == @guest and stage.since == @evening and stage.form == @form
  }
}

// You made it from its material on that evening. It isn't enough that it had that form already.
spec fn Memory.was_made(self, life: History) -> Bool {
  any at in 1..life.stages.size {
    spec stage = life.stages[at]
    stage.since == @evening
      and stage.form == @form
      and life.stages[at - 1].form == @form.source()
      and stage.owner is none
  }
}

// As that evening ended, it was still yours, in that form, ready and in that room.
spec fn Memory.was_lying(self, life: History, room: Room) -> Bool {
  life.spot_on(@evening) == :room(room) and any at, stage in life.stages {
    life.is_current(at, @evening)
      and stage.owner is none
      and stage.form == @form
      and stage.ripe_from <= @evening.number()
  }
}

// A memory of an object that the week doesn't have is never true.
pub fn Memory.is_true(self, week: Week) -> Bool {
  claim never panics
  claim result
    == (@thing < week.things.size and match @fact {
      :received => @was_handed_over(week.things[@thing])
      :brought(gift) => @was_handed_over(week.things[@thing])
        and gift < week.things.size
        and week.things[gift].stages[0].form == @form
      :watched => @was_made(week.things[@thing])
      :found(room) => @was_lying(week.things[@thing], room)
    })

  // A gift is the very object that its bringer was handed, in the form that it had then.
  claim if result and @fact is :brought(gift) {
    spec last = week.things[@thing].latest()
    gift != @thing and last.owner == @guest and last.form == week.things[gift].stages[0].form
  }

  thing = week.things.get(@thing) else return false
  last = thing.latest()
  was_handed_over = last.owner == @guest and last.since == @evening and last.form == @form
  match @fact {
    :received => was_handed_over
    :brought(gift) =>
      was_handed_over and week.things.get(gift) is some(twin) and twin.stages[0].form == @form
    :watched =>
      thing.stages[1..].any(stage => stage.since == @evening and stage.deed() == :make(@form))
    :found(room) => {
      stage = thing.stage_on(@evening)
      stage.form == @form and stage.is_ripe(@evening) and thing.spot_on(@evening) == :room(room)
    }
  }
}

// The last thing that has to be done to the object for this to come true.
pub fn Memory.final_change(self) -> Change {
  match @fact {
    :received | :brought(_) => :deed(:give(@guest))
    :watched => :deed(:make(@form))
    :found(room) => :move(:room(room))
  }
}

// One object can't stand for two: whoever remembers being handed it remembers the same moment.
pub proof fn nothing_is_given_twice(week: Week, one: Memory, other: Memory) {
  require one.fact is :received | :brought(_), other.fact is :received | :brought(_)
  require one.thing == other.thing, one.is_true(week), other.is_true(week)

  claim one.guest == other.guest and one.evening == other.evening and one.form == other.form
}

// Nobody comes across an object that a guest has already taken away.
pub proof fn what_is_given_is_gone(week: Week, gift: Memory, sighting: Memory) {
  require gift.fact is :received | :brought(_), sighting.fact is :found(_)
  require gift.thing == sighting.thing, gift.is_true(week), sighting.is_true(week)

  claim sighting.evening.number() < gift.evening.number()
}
