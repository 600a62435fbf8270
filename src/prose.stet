// What the guests say, how their memories are put as obligations, and how your own work is told.
import ./clues { Clue }
import ./forms { Form }
import ./history { Stage }
import ./house { Evening, Guest }
import ./memory { Memory }
import ./names { capitalized, it_or_them, with_article }
import ./story { Story }
import ./week { ThingId }

// What a guest adds after mentioning a form.
table remark(form: Form) -> Str {
  :needles       => "Not a drop of blood, hardly."
  :spoon         => "Shavings everywhere."
  :scarf         => "I haven't taken it off since."
  :stones        => "You counted the stones and got “sailor”."
  :jam           => "The whole house smelled of plums."
  :jar           => "With your fingers!"
  :dough         => "You seemed to be working through something."
  :loaf          => "What a crust."
  :crusts        => "Eleven slices. I counted."
  :cake          => "It only leans a little."
  :crumbs        => "You did offer me the candle."
  :tulips        => "I've never known bulbs in such a hurry."
  :bouquet       => "Tulips, at this time of year!"
  :raw_teapot    => "It was a while before I knew what it was."
  :teapot        => "It very nearly pours."
  :broken_teapot => "You checked the date first, which I thought odd."
  :mended_teapot => "It pours better than it did."
  :broken_vase   => "You didn't even look surprised."
  :mended_vase   => "I prefer it with the cracks."
  :kite          => "Such a splendid tail."
  :treed_kite    => "It was a very good four seconds."
  :boat          => "It looks almost seaworthy."
  :sunken_boat   => "We took our hats off as it went down."
  :beer          => "I hiccuped for an hour."
  :bottles       => "And then you sang."
  :portrait      => "The eyes follow you, one at a time."
  :hung_portrait => "Nearly straight, too."
  :birdhouse     => "I'd live in it myself."
  :nest          => "They've called the smallest after you."
  else           => "I won't forget it."
}

fn recipe_object(story: Story, thing: ThingId, form: Form) -> Text {
  with_article(story, thing, form.object_noun())
}

// The deed that began this stage, as in "knitted the scarf with the needles".
pub fn past_deed(story: Story, thing: ThingId, stage: Stage) -> Text {
  match stage.deed() {
    :give(guest) => "gave {with_article(story, thing, stage.form.noun)} to {guest.title}"
    :make(form) => {
      tool = if form.tool() is some(used) { " with the {used.noun}" } else { "" }
      "{form.recipe().verb.past} {recipe_object(story, thing, form)}{tool}"
    }
  }
}

pub fn ready_by(stage: Stage) -> Text { Evening.all.get(stage.ripe_from)?.title else "next week" }

pub fn no_tool(tool: Form, evening: Evening) -> Text {
  "You need the {tool.noun} for that, and there's no sign of {it_or_them(tool)} on {evening.title}."
}

// The guest's own words.
pub fn quote(story: Story, memory: Memory) -> Text {
  name = with_article(story, memory.thing, memory.form.noun)
  it = it_or_them(memory.form)
  day = if story.stated_evening(memory) is some(evening) {
    "on {evening.title}"
  } else {
    "one evening"
  }

  words = match memory.fact {
    :received if memory.form.kind == :tool =>
      "Thanks for lending me {name} {day}. I'll try to have {it} back by last week."
    :received => "Thank you for {name}! You gave {it} to me {day}. {remark(memory.form)}"
    :brought(_) => "I've brought you {name}. You made {it} yourself, and handed {it} to me {day} so that I'd have something to bring."
    :watched => "I was there {day} when you {memory.form.recipe().verb.past} {recipe_object(story, memory.thing, memory.form)}. {remark(memory.form)}"
    :found(room) =>
      "{capitalized(day)} I came across {name} in the {room.name}. {remark(memory.form)}"
  }

  told = story.clues_of(memory).map(clue => clue_sentence(story, clue, memory.guest))
  "{memory.guest.title}: “{([words] + told).join(" ")}”"
}

fn clue_sentence(story: Story, clue: Clue, speaker: Guest) -> Text {
  match clue.says {
    :same_as(other) => "It was the same evening that {event(story, other, speaker)}."
    :earlier_than(other) => "It was an earlier evening than when {event(story, other, speaker)}."
    :later_than(other) => "It was a later evening than when {event(story, other, speaker)}."
    :not_on(evening) => "It wasn't {evening.title}."
  }
}

// What happened in the memory at this position, for a player who may not have met its guest.
fn event(story: Story, at: Size, speaker: Guest) -> Text {
  memory = story.memories[at]
  name = with_article(story, memory.thing, memory.form.noun)
  (they, them) = if memory.guest == speaker {
    ("I", "me")
  } else {
    (memory.guest.title, memory.guest.title)
  }

  match memory.fact {
    :received if memory.form.kind == :tool => "you lent {name} to {them}"
    :received => "you gave {name} to {them}"
    :brought(_) => "you gave the new {memory.form.noun} to {them}"
    :watched => "{they} saw you {memory.form.recipe().verb.name} {recipe_object(story, memory.thing, memory.form)}"
    :found(room) => "{they} came across {name} in the {room.name}"
  }
}

// What has to be done, in few enough words for the side pane.
pub fn obligation(story: Story, memory: Memory) -> Text {
  name = with_article(story, memory.thing, memory.form.noun)
  guest = memory.guest.title
  match memory.fact {
    :received if memory.form.kind == :tool => "Lend {guest} {name}"
    :received => "Give {guest} {name}"
    :brought(_) => "Give {guest} the new {memory.form.noun}"
    :watched => "{capitalized(memory.form.recipe().verb.name)} {recipe_object(story, memory.thing, memory.form)}"
    :found(room) if memory.form.kind != :fixture => "Leave {name} in the {room.name}"
    :found(room) => "Have {name} in the {room.name}"
  }
}

pub fn ending(story: Story) -> Text {
  cast = names.series(story.arrived.map(guest => Text(guest.title)))
  "Somewhere in the week, a last loose end pulls tight. Every gift has come from somewhere, and every story told in the parlour is true. {cast} raise their glasses, and {story.arrived[0].title} straightens her scarf. “Same time last week?” she says. You find the invitations in your coat, and go out to post them."
}

// What's said when you make this form, with how long it needs if it isn't ready at once.
pub fn making(form: Form) -> Text {
  wait = match form.wait {
    0 => ""
    1 => " Give {it_or_them(form)} an evening."
    else => " Give {it_or_them(form)} two evenings."
  }

  telling(form) + wait
}

table telling(form: Form) -> Str {
  :needles       => "At the bench you whittle the sticks down to a pair of knitting needles."
  :embers        => "You feed the sticks to the parlour fire."
  :spoon         => "At the bench you carve away everything that isn't a spoon."
  :duck          => "At the bench you carve away everything that isn't a duck."
  :scarf         => "You settle in the good armchair and knit until there's a scarf."
  :mittens       => "You settle in the good armchair and knit two mittens, of different sizes."
  :stones        => "You eat the plums over the kitchen sink. So sweet, and so cold."
  :jam           => "You stir the plums on the stove until they give in, and fill a jar."
  :jar           => "You eat the jam, standing up, in the light of the fridge."
  :dough         => "You knead the dough on the kitchen table, and win on points."
  :loaf          => "You bake the loaf. Knocked on, it sounds hollow and pleased."
  :crusts        => "You eat the loaf at the kitchen table, one last slice at a time."
  :cake          => "You beat the batter and bake a cake, with one candle."
  :crumbs        => "You take the cake to the parlour, make a wish, and eat it."
  :tulips        => "You tuck the bulbs into the flower bed. They start at once."
  :bouquet       => "You pick the tulips and tie them into a bouquet."
  :raw_teapot    => "At the bench you coax the clay into a teapot, spout last."
  :teapot        => "You fire the teapot in the garden kiln. It comes out blue."
  :broken_teapot => "You hold the teapot over the hall's stone floor, let go, and gather the bits."
  :mended_teapot => "At the bench you glue the teapot together. One piece is left over."
  :broken_vase   => "You hold Aunt Vi's vase over the hall's stone floor, let go, and gather the bits."
  :mended_vase   => "At the bench you glue the vase together, shepherdess by shepherdess."
  :kite          => "At the bench you cut and glue a kite with a very long tail."
  :treed_kite    => "You run across the garden. The kite soars, straight into the pear tree."
  :boat          => "At the bench you fold the paper into a boat."
  :sunken_boat   => "You launch the boat on the pond. It sails a yard, with dignity, and sinks."
  :beer          => "In the kitchen you stir up the ginger, bottle it, and stand well back."
  :bottles       => "You drink the ginger beer by the parlour fire."
  :portrait      => "At the bench you paint yourself, looking a week older."
  :hung_portrait => "You hang the portrait in the hall. So that's what the hook was for."
  :birdhouse     => "At the bench you saw and glue a birdhouse, with a porch."
  :nest          => "You hang the birdhouse in the pear tree. Something small is watching."
  else           => ""
}
