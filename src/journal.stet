// What the player can look up about an object: what it could become, and what it has been.
import ./forms { Form }
import ./house { Evening }
import ./names { it_or_them, with_article }
import ./prose
import ./story { Story }
import ./week { ThingId }

// Where the object is, and a line for each recipe that's still open to it.
pub fn prospects(story: Story, thing: ThingId, evening: Evening) -> List<Text> {
  var lines: List<Text> = [names.where_is(story, thing, evening)]
  stage = story.week.things[thing].stage_on(evening)
  if stage.owner is not none { return lines }
  if not stage.is_ripe(evening) { lines.push("Ready by {prose.ready_by(stage)}.") }
  if stage.form.kind == :tool {
    verbs = Set.of(
      Form.all.filter(form => form.tool() == stage.form).map(form => Text(form.recipe().verb.name))
    )
    lines.push("With {it_or_them(stage.form)} you can {names.series(verbs.keys())}.")
  }

  for form in stage.form.descendants() {
    depth = form.lineage().size - stage.form.lineage().size - 1
    lines.push("{"  ".repeat(depth)}{if depth > 0 { "then" } else { "•" }} {recipe_line(form)}")
  }

  lines
}

fn recipe_line(form: Form) -> Text {
  tool = if form.tool() is some(needed) { " with {needed.noun}" } else { "" }
  wait = if form.wait > 0 { ", wait {form.wait.with_noun("evening", "evenings")}" } else { "" }
  "{form.recipe().verb.name} {form.object_noun()}{tool}{wait}"
}

// The object that a gift started out as, or else the object itself.
pub fn youngest_self(story: Story, thing: ThingId) -> ThingId {
  story.origin_of(thing)?.thing else thing
}

// The object's whole life in the order that it lives it, which for a gift includes the party twice.
pub fn life_story(story: Story, thing: ThingId) -> List<Text> {
  life = story.week.things[thing]
  first = life.stages[0].form
  var lines: List<Text> = if story.origin_of(thing) is some(origin) {
    ["Saturday again: {origin.guest.title} brought {it_or_them(first)} to the party."]
  } else {
    ["Saturday: {with_article(story, thing, first.noun)} lay {names.place(life.first_spot)}."]
  }

  for evening in Evening.all {
    for event in events_on(story, thing, evening) { lines.push("{evening.title}: {event}.") }
  }

  about_it = story.listed().filter(memory => memory.thing == thing)
  var to_come = about_it.filter(memory => not memory.is_true(story.week))
  if not story.is_hazy() { to_come.sort_by(memory => memory.evening.number()) }
  for memory in to_come {
    day = if story.stated_evening(memory) is some(evening) { ", on {evening.title}" } else { "" }
    lines.push("○ Still to come{day}: {prose.obligation(story, memory)}.")
  }

  for memory in about_it {
    if memory.fact is :brought(gift) { lines.append(life_story(story, gift)) }
  }

  lines
}

fn events_on(story: Story, thing: ThingId, evening: Evening) -> List<Text> {
  life = story.week.things[thing]
  var events = List<Text>()
  for stage in life.stages[1..] {
    if stage.since == evening { events.push("you {prose.past_deed(story, thing, stage)}") }
    if stage.owner is none and stage.form.wait > 0 and stage.ripe_from == evening.number() {
      name = with_article(story, thing, stage.form.noun)
      events.push("{name} {if names.is_plural(stage.form) { "were" } else { "was" }} ready")
    }
  }

  // A deed leaves the object in your pockets or fixed in place, which needs no mention.
  spot = life.spot_on(evening) else return events
  stage = life.stage_on(evening)
  spot_before = if life.stages[1..].any(each => each.since == evening) {
    :pockets
  } else if evening == :saturday {
    life.first_spot
  } else {
    life.spot_on(Evening.all[evening.number() - 1]) else panic("nothing comes back from a guest")
  }

  if spot != spot_before and stage.form.kind != :fixture {
    events.push("you put {names.name_on(story, thing, evening)} {names.place(spot)}")
  }

  events
}
