// Works out which things a command's words mean, and in jobs.stet, which recipe. If that isn't
// clear, or something is out of reach, it fails with Advice. It changes nothing.
part jobs

import ./advice { Advice }
import ./forms { Form, Verb }
import ./guide
import ./history { Spot, Stage }
import ./house { Evening, Room }
import ./memory { Memory }
import ./names { series }
import ./prose
import ./story { Story }
import ./week { Act, ThingId }

// The story as the player sees it, from one room on one evening.
pub data Viewpoint { story: read Story, evening: Evening, room: Room }

pub fn Viewpoint.thing_in_room(self, words: [Text]) -> ThingId { @find(words, [Spot.room(@room)]) }

pub fn Viewpoint.thing_in_pockets(self, words: [Text]) -> ThingId { @find(words, [Spot.pockets]) }

pub fn Viewpoint.thing_within_reach(self, words: [Text]) -> ThingId { @find(words, @reach()) }

// The objects that a question is about, wherever they are. There's at least one.
pub fn Viewpoint.things_asked_about(self, words: [Text]) -> List<ThingId> {
  things = subjects(@story, words)
  if things.is_empty() {
    fail not_found(@story, words, "That plays no part in your week.")
  }

  things
}

// The one object that the words mean, which has to be in one of these spots.
fn Viewpoint.find(self, words: [Text], spots: [Spot]) -> ThingId {
  named = @named_tonight(words)
  if named.is_empty() {
    name = words.join(" ")
    tip = if subjects(@story, words).is_empty() { "" } else { " Try “how {name}”." }
    fail not_found(@story, words, "You have no {name} on {@evening.title}.{tip}")
  }

  @choose(named, spots)
}

// The only candidate that's in one of these spots.
fn Viewpoint.choose(self, candidates: [ThingId], spots: [Spot]) -> ThingId {
  near = candidates.filter(thing => @is_at(thing, spots))
  if near is [thing] { return thing }
  if near.is_empty() { fail Advice { text: @where_are(candidates) } }
  fail Advice {
    text: "Which do you mean, {series(@names_of(near), "or")}? A gift is “old”, and what you've made is “new”.",
  }
}

// The objects that the words could mean, as they are on this evening.
fn Viewpoint.named_tonight(self, words: [Text]) -> List<ThingId> {
  @story.week.ids().filter(thing => {
    nouns = "{names.noun_on(@story, thing, @evening)} {@stage_of(thing).form.noun}"
    could_mean(@story, words, thing, nouns)
  })
}

fn Viewpoint.reach(self) -> List<Spot> { [:pockets, :room(@room)] }

fn Viewpoint.is_at(self, thing: ThingId, spots: [Spot]) -> Bool {
  @story.week.things[thing].spot_on(@evening) is some(spot) and spots.has(spot)
}

fn Viewpoint.stage_of(self, thing: ThingId) -> Stage {
  @story.week.things[thing].stage_on(@evening)
}

fn Viewpoint.names_of(self, things: [ThingId]) -> List<Text> {
  things.map(thing => names.name_on(@story, thing, @evening))
}

fn Viewpoint.where_are(self, things: [ThingId]) -> Text {
  things.map(thing => names.where_is(@story, thing, @evening)).join(" ")
}

// What to say when the words fit nothing: the denial, unless that would mislead.
fn not_found(story: Story, words: [Text], denial: Str) -> Advice {
  if awaited_gift(story, words) is some(origin) {
    return Advice {
      text: "{origin.guest.title} is still outside, with the {origin.form.noun}. Type “answer”.",
    }
  }

  is_a_name = not subjects(story, words).is_empty()
  if not is_a_name and noun_among(story, words) is some(noun) {
    return Advice { text: "Do you mean the {noun}? Name just one thing, with no other words." }
  }

  Advice { text: denial }
}

// The origin of the gift that the words name, if a guest has spoken of it and it's still outside.
fn awaited_gift(story: Story, words: [Text]) -> Memory? {
  mentioned = story.mentioned()
  mention = try mentioned.first_where(
    memory => not story.has_appeared(memory.thing) and answers_to(story, words, memory.thing)
  )
  story.origin_of(mention.thing)
}

// The first of the week's things to be named somewhere among these words.
fn noun_among(story: Story, words: [Text]) -> Text? {
  nouns = words.filter(word => {
    Form.all.any(form => form.short_noun() == word) and not subjects(story, [word]).is_empty()
  })

  // Two nouns can be one name, as in "ginger beer".
  if subjects(story, nouns).is_empty() { nouns.first() } else { nouns.last() }
}

// The objects that the player can look up by these words.
fn subjects(story: Story, words: [Text]) -> List<ThingId> {
  story.week.ids().filter(thing => story.has_appeared(thing) and answers_to(story, words, thing))
}

// Whether the object is, was or could become what the words name.
fn answers_to(story: Story, words: [Text], thing: ThingId) -> Bool {
  first = story.week.things[thing].stages[0].form
  ([first] + first.descendants()).any(form => would_name(story, words, thing, nouns_of(form)))
}

// Whether the words would name this object, if it were called by any of these nouns.
fn would_name(story: Story, words: [Text], thing: ThingId, nouns: Str) -> Bool {
  fits(words, "{qualifiers(story, thing)} {nouns}")
}

// The same, but never for a gift that's still outside.
fn could_mean(story: Story, words: [Text], thing: ThingId, nouns: Str) -> Bool {
  story.has_appeared(thing) and would_name(story, words, thing, nouns)
}

// The words that tell a gift from its younger self.
fn qualifiers(story: Story, thing: ThingId) -> Text {
  origin = story.origin_of(thing) else return "new my own"
  "old gift present {origin.guest.name} {origin.guest.name}s {origin.guest.name}'s"
}

// Whether each of the words is in the phrase.
fn fits(words: [Text], phrase: Str) -> Bool { words.all(word => phrase.words().has(word)) }

fn nouns_of(form: Form) -> Text { "{form.noun} {form.unripe_noun}" }

// Whether a thing's name can end with the word.
fn is_noun(word: Str) -> Bool {
  word is "gift" | "present"
    or Form.all.any(form => form.short_noun() == word or form.unripe_noun.ends_with(" {word}"))
}
