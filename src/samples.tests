// Shorthand for building weeks in tests.
import ./forms { Form }
import ./history { History }
import ./house { Evening, Guest, Room }
import ./memory { Fact, Memory }
import ./week { Act, ThingId, Week }

// A week in which these things lie in the study.
pub fn week_of(forms: [Form]) -> Week {
  Week { things: forms.map(form => History.new(form, :room(:study))) }
}

pub fn make(evening: Evening, thing: ThingId, form: Form) -> Act {
  Act { evening, thing, change: :deed(:make(form)) }
}

pub fn give(evening: Evening, thing: ThingId, guest: Guest) -> Act {
  Act { evening, thing, change: :deed(:give(guest)) }
}

pub fn leave(evening: Evening, thing: ThingId, room: Room) -> Act {
  Act { evening, thing, change: :move(:room(room)) }
}

pub fn memory(guest: Guest, evening: Evening, thing: ThingId, form: Form, fact: Fact) -> Memory {
  Memory { guest, evening, thing, form, fact }
}
