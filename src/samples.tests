// Shorthand for building weeks in tests.
import ./clues { Clue }
import ./forms { Form }
import ./house { Evening, Guest, Room }
import ./memory { Fact, Memory }
import ./story { Story }
import ./week { Act, ThingId, Week }

// A week in which these things lie in the study.
pub fn week_of(forms: [Form]) -> Week {
  var week = Week.new()
  for form in forms { _ = week.add(form, :room(:study)) }
  week
}

// A story that the test knows can be finished.
pub fn story_of(week: Week, memories: [Memory] = [], told: [Clue] = []) -> Story {
  Story.new(week, memories, told) else panic("it can't be finished, or its clues don't settle it")
}

pub fn make(evening: Evening, thing: ThingId, form: Form) -> Act {
  Act { evening, thing, change: :deed(:make(form)) }
}

pub fn give(evening: Evening, thing: ThingId, guest: Guest) -> Act {
  Act { evening, thing, change: :deed(:give(guest)) }
}

pub fn leave(evening: Evening, thing: ThingId, room: Room) -> Act {
  Act { evening, thing, change: :move(:room(room)) }
}

pub fn remembers(guest: Guest, evening: Evening, thing: ThingId, form: Form, fact: Fact) -> Memory {
  Memory { guest, evening, thing, form, fact }
}

// The things in `sample_story`.
pub const wool = 0
pub const sticks = 1
pub const gift_needles = 2
pub const penknife = 3
pub const paper = 4

pub const scarf_thanks = remembers(:ada, :monday, wool, :scarf, :received)
pub const needles_origin = remembers(:otto, :friday, sticks, :needles, :brought(gift_needles))
pub const whittling = remembers(:otto, :wednesday, sticks, :needles, :watched)
pub const boat_sighting = remembers(:jun, :wednesday, paper, :boat, :found(:garden))

// Ada's scarf has to be knitted with needles that won't be whittled until two days later.
pub fn sample_story() -> Story {
  var week = week_of([:wool, :sticks])
  _ = week.add(:needles, :pockets)
  for form in [Form.penknife, Form.paper] { _ = week.add(form, :room(:study)) }
  story_of(week, [scarf_thanks, needles_origin, whittling, boat_sighting])
}

// The same, with clues. Otto's can't be worked out until Jun has spoken.
pub fn hazy_story() -> Story {
  story_of(sample_story().week, sample_story().memories, [
    Clue { about: 1, says: :later_than(2) },
    Clue { about: 2, says: :same_as(3) },
    Clue { about: 3, says: :not_on(:monday) },
  ])
}
