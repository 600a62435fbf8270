import ./game { Game }
import ./guide
import ./journal
import ./memory { Memory }
import ./prose
import ./refusal
import ./samples { leave, make, remembers, story_of, week_of }

// Listed by hand, so that it doesn't share the code's rule.
const plurals: List<Form> = [
  :sticks,
  :needles,
  :embers,
  :mittens,
  :plums,
  :stones,
  :crusts,
  :crumbs,
  :bulbs,
  :tulips,
  :bottles,
]

// A game in which an object has just been given this form by typed commands, and that object.
fn just_made(form: Form, is_gift: Bool) -> (Game, ThingId) {
  route = form.lineage()
  tools = route.filter_map(step => step.tool())
  var materials: List<Form> = [route[0]], memories = List<Memory>()
  if is_gift {
    materials.push(route[0])
    memories.push(remembers(:otto, :friday, 0, route[0], :brought(1)))
  }

  thing = ThingId(materials.size - 1)
  story = story_of(week_of(materials + tools), memories)
  var game = Game.new(story)
  for step in route[1..] {
    ready = max(game.story.week.things[thing].latest().ripe_from, game.evening.number())
    act = make(Evening.all[ready], thing, step)
    while guide.preparation(game.story, game.position(), act) is some(line) { game.enter(line) }
    game.enter(guide.final_command(game.story, act))
  }

  expect game.story.week.things[thing].latest().form == form
  (game, thing)
}

test "every sentence agrees with its thing's name, ripe or not, and mine or a gift" {
  form = each(Form.all)
  is_gift = each(false, true)
  (be, was, it) = if plurals.has(form) { ("are", "were", "them") } else { ("is", "was", "it") }
  (game, thing) = just_made(form, is_gift)
  story = game.story
  life = journal.life_story(story, thing).join("\n")

  for evening in Evening.all[game.evening.number()..] {
    name = capitalized(name_on(story, thing, evening))
    expect where_is(story, thing, evening).starts_with("{name} {be} in ")
    refused =
      refusal.explain(story, leave(evening, thing, :hall), :impossible(:obstacle(:fixed_in_place)))
    expect refused[0].text == "{name} {be} best left alone."
  }

  if form.wait > 0 {
    expect game.transcript.last() is some(told) and told.text.contains(" Give {it} ")
    expect life.contains("{form.noun} {was} ready.")
  }

  if form.kind == :tool {
    expect journal.prospects(story, thing, :friday)[1].starts_with("With {it} you can")
    expect prose.no_tool(form, :friday).contains("no sign of {it} on")
  }

  if is_gift and form.source() is none { expect life.contains("Otto brought {it} to the party.") }
  thanks = prose.quote(story, remembers(:ada, :friday, thing, form, :received))
  expect thanks.contains(if form.kind == :tool { "have {it} back" } else { "You gave {it} to me" })
  expect prose.quote(story, remembers(:ada, :friday, thing, form, :brought(thing + 1)))
    .contains("You made {it} yourself, and handed {it} to me")
}
