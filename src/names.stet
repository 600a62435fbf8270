// What objects are called, and the grammar that goes with their names.
import ./forms { Form }
import ./history { Spot }
import ./house { Evening }
import ./story { Story }
import ./week { ThingId }

// A thing's number goes by its form, whoever's it is and whether or not it's ripe. “Canvas” is
// the one singular noun that ends in “s”.
pub fn is_plural(form: Form) -> Bool { form.noun.ends_with("s") and form != :canvas }

pub fn it_or_them(form: Form) -> Str {
  if is_plural(form) { "them" } else { "it" }
}

pub fn is_or_are(form: Form) -> Str {
  if is_plural(form) { "are" } else { "is" }
}

pub fn capitalized(text: Str) -> Text {
  text.first_bytes(1).upper_ascii() + text[text.first_bytes(1).size..]
}

// Joins items as in "a, b and c".
pub fn series(items: [Text], last_link: Str = "and") -> Text {
  if items.size <= 1 { return items.join("") }
  "{items[..items.size - 1].join(", ")} {last_link} {items[items.size - 1]}"
}

// "the kite", or "Otto's kite" for a gift, which may share the house with its younger self.
pub fn with_article(story: Story, thing: ThingId, noun: Str) -> Text {
  if story.origin_of(thing) is some(origin) {
    "{origin.guest.title}'s {noun}"
  } else {
    "the {noun}"
  }
}

pub fn noun_on(story: Story, thing: ThingId, evening: Evening) -> Text {
  stage = story.week.things[thing].stage_on(evening)
  if stage.is_ripe(evening) { stage.form.noun } else { stage.form.unripe_noun }
}

pub fn name_on(story: Story, thing: ThingId, evening: Evening) -> Text {
  with_article(story, thing, noun_on(story, thing, evening))
}

pub fn where_is(story: Story, thing: ThingId, evening: Evening) -> Text {
  name = name_on(story, thing, evening)
  life = story.week.things[thing]
  stage = life.stage_on(evening)
  whereabouts = if stage.owner is some(guest) {
    "with {guest.title}"
  } else {
    place(life.spot_on(evening) else panic("only a guest takes things out of the house"))
  }

  "{capitalized(name)} {is_or_are(stage.form)} {whereabouts}."
}

pub fn place(spot: Spot) -> Text {
  match spot {
    :pockets => "in your pockets"
    :room(room) => "in the {room.name}"
  }
}
