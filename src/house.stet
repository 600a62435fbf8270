// When and where the story happens.

// The party, and the three evenings after it.
pub table Evening | title: Str  | weather: Str {
  saturday        | "Saturday"  | "The party is in full swing."
  monday          | "Monday"    | "Rain ticks on the windows. The balloons have begun to sag."
  wednesday       | "Wednesday" | "A high wind is rattling the gate."
  friday          | "Friday"    | "It's clear and still, and the week is nearly used up."
}

// How many evenings after the party this one is.
pub fn Evening.number(self) -> Size { Int(self) }

pub table Room | description: Str {
  hall         | "Coats, a stone floor, and a single picture hook."
  parlour      | "Bunting, a small fire, and the good armchair."
  kitchen      | "The oven is warm, and every cup is dirty."
  study        | "More of a workshop, really. The bench is scarred with hobbies."
  garden       | "A pear tree, a pond, a flower bed and a home-made kiln."
}

// On the later evenings, a guest who calls round is found in their favourite room.
pub table Guest | title: Str | haunt: Room | entrance: Str {
  ada           | "Ada"      | :parlour    | "shakes next Tuesday's rain off her umbrella"
  mabel         | "Mabel"    | :kitchen    | "sweeps in, laughing at a joke you've yet to tell"
  priya         | "Priya"    | :study      | "arrives out of breath, apologising for being so early"
  noor          | "Noor"     | :garden     | "steps in with next week's newspaper under her arm"
  otto          | "Otto"     | :kitchen    | "ducks in, sunburnt from a day that hasn't dawned"
  felix         | "Felix"    | :parlour    | "says goodbye, thinks again, and says hello"
  hugo          | "Hugo"     | :garden     | "limps in on an ankle that he'll twist on Thursday"
  jun           | "Jun"      | :hall       | "slips in, humming a song that comes out on Friday"
}
