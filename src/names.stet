// What objects are called, and which of them the player's words could mean.
import ./forms { Form }
import ./history { Spot }
import ./house { Evening }
import ./story { Story }
import ./week { ThingId }

// A thing's number goes by its form, whoever's it is and whether or not it's ripe.
pub fn is_plural(form: Form) -> Bool { form.noun.ends_with("s") and form != :canvas }

pub fn it_or_them(form: Form) -> Str {
  if is_plural(form) { "them" } else { "it" }
}

pub fn is_or_are(form: Form) -> Str {
  if is_plural(form) { "are" } else { "is" }
}

pub fn capitalized(text: Str) -> Text {
  text.first_bytes(1).upper_ascii() + text[text.first_bytes(1).size..]
}

// Joins items as in "a, b and c".
pub fn series(items: [Text], last_link: Str = "and") -> Text {
  if items.size <= 1 { return items.join("") }
  "{items[..items.size - 1].join(", ")} {last_link} {items[items.size - 1]}"
}

// "the kite", or "Otto's kite" for a gift, which may share the house with its younger self.
pub fn with_article(story: Story, thing: ThingId, noun: Str) -> Text {
  if story.origin_of(thing) is some(origin) {
    "{origin.guest.title}'s {noun}"
  } else {
    "the {noun}"
  }
}

fn noun_on(story: Story, thing: ThingId, evening: Evening) -> Text {
  stage = story.week.things[thing].stage_on(evening)
  if stage.is_ripe(evening) { stage.form.noun } else { stage.form.unripe_noun }
}

pub fn name_on(story: Story, thing: ThingId, evening: Evening) -> Text {
  with_article(story, thing, noun_on(story, thing, evening))
}

pub fn where_is(story: Story, thing: ThingId, evening: Evening) -> Text {
  name = name_on(story, thing, evening)
  life = story.week.things[thing]
  stage = life.stage_on(evening)
  whereabouts = if stage.owner is some(guest) {
    "with {guest.title}"
  } else {
    place(life.spot_on(evening) else panic("only a guest takes things out of the house"))
  }

  "{capitalized(name)} {is_or_are(stage.form)} {whereabouts}."
}

pub fn place(spot: Spot) -> Text {
  match spot {
    :pockets => "in your pockets"
    :room(room) => "in the {room.name}"
  }
}

// The words that tell a gift from its younger self.
fn qualifiers(story: Story, thing: ThingId) -> Text {
  origin = story.origin_of(thing) else return "new my own"
  "old gift present {origin.guest.name} {origin.guest.name}s {origin.guest.name}'s"
}

pub fn nouns_of(form: Form) -> Text { "{form.noun} {form.unripe_noun}" }

// Whether a thing's name can end with the word.
pub fn is_noun(word: Str) -> Bool {
  word is "gift" | "present"
    or Form.all.any(form => form.short_noun() == word or form.unripe_noun.ends_with(" {word}"))
}

// Whether each of the words is in the phrase.
fn fits(words: [Text], phrase: Str) -> Bool { words.all(word => phrase.words().has(word)) }

// Whether the words would name this object, if it were called by any of these nouns.
pub fn would_name(story: Story, words: [Text], thing: ThingId, nouns: Str) -> Bool {
  fits(words, "{qualifiers(story, thing)} {nouns}")
}

// The same, but never for a gift that's still outside.
pub fn could_mean(story: Story, words: [Text], thing: ThingId, nouns: Str) -> Bool {
  story.has_appeared(thing) and would_name(story, words, thing, nouns)
}

// The objects that the words could mean, as they are on this evening.
pub fn matches(story: Story, words: [Text], evening: Evening) -> List<ThingId> {
  story.week.ids().filter(thing => {
    form = story.week.things[thing].stage_on(evening).form
    could_mean(story, words, thing, "{noun_on(story, thing, evening)} {form.noun}")
  })
}
