// What a guest remembers of the week, and whether it has come true.
import ./forms { Form }
import ./house { Evening, Guest, Room }
import ./week { Change, ThingId, Week }

pub type Fact =
  | received          // You gave it to them.
  | brought(ThingId)  // You gave it to them, and they've brought it back to the party as this gift.
  | watched           // They saw it take this form.
  | found(Room)       // They saw it here, ready, at the end of the evening.

pub data Memory { guest: Guest, evening: Evening, thing: ThingId, form: Form, fact: Fact }
  // A gift comes from an object that's listed before it, so no gift is its own origin.
  where if fact is :brought(gift) { thing < gift } else { true }

// A memory of an object that the week doesn't have is never true.
pub fn Memory.is_true(self, week: Week) -> Bool {
  claim never panics

  // A gift is the very object that its bringer was handed, in the form that it had then.
  claim if result and @fact is :brought(gift) {
    spec last = week.things[@thing].latest()
    gift != @thing and last.owner == @guest and last.form == week.things[gift].stages[0].form
  }

  thing = week.things.get(@thing) else return false
  last = thing.latest()
  was_handed_over = last.owner == @guest and last.since == @evening and last.form == @form
  match @fact {
    :received => was_handed_over
    :brought(gift) =>
      was_handed_over and week.things.get(gift) is some(twin) and twin.stages[0].form == @form
    :watched =>
      thing.stages[1..].any(stage => stage.since == @evening and stage.deed() == :make(@form))
    :found(room) => {
      stage = thing.stage_on(@evening)
      stage.form == @form and stage.is_ripe(@evening) and thing.spot_on(@evening) == :room(room)
    }
  }
}

// The last thing that has to be done to the object for this to come true.
pub fn Memory.final_change(self) -> Change {
  match @fact {
    :received | :brought(_) => :deed(:give(@guest))
    :watched => :deed(:make(@form))
    :found(room) => :move(:room(room))
  }
}
