// What has to hold whatever a player types, in generated parties.
import random
import ./forms { Form }
import ./game { Game }
import ./guide
import ./history { Spot }
import ./house { Evening }
import ./meddler { acts_on_offer, meddle, meddled }
import ./party { Seed }
import ./prose
import ./story { Story }
import ./walkthrough { prepare }

// What a player would find on this evening: each object's form, readiness and place.
fn snapshot(story: Story, evening: Evening) -> List<(Form, Bool, Spot?)> {
  story.week.things.map(life => {
    (life.stage_on(evening).form, life.stage_on(evening).is_ripe(evening), life.spot_on(evening))
  })
}

fn check_command(before: Game, after: Game) {
  said = after.transcript[before.transcript.size..]
  for memory in before.story.memories {
    expect after.story.memories.has(memory)
    if memory.is_true(before.story.week) { expect memory.is_true(after.story.week) }
  }

  for evening in Evening.all[..before.evening.number()] {
    expect snapshot(after.story, evening) == snapshot(before.story, evening)
  }

  // "take all" can take one thing and be refused another.
  if said.find_where(passage => passage.voice == :refusal) is some(at) {
    expect said[0].text == "take all" or after.story.week == before.story.week
    quote = said[at + 1].text
    expect quote.starts_with("You: “On ")
      or after.story.heard().any(memory => prose.quote(after.story, memory) == quote)
  }

  fulfilled = after.story.memories.filter(
    memory => after.story.is_fulfilled(memory) and not before.story.is_fulfilled(memory)
  )
  ticks = said.filter(passage => passage.voice == :success and passage.text.starts_with("✓ "))
  expect ticks.map(tick => Text(tick.text.cut('\'').0))
    == fulfilled.map(memory => "✓ {memory.guest.title}")

  expect said.any(passage => passage.text.starts_with("The End."))
    == (after.story.is_happy() and not before.story.is_happy())
}

// Everything that was made had a tool, which was made no later and given away no earlier.
fn check_tools(story: Story) {
  for life in story.week.things {
    for made in life.stages[1..].filter(stage => stage.owner is none) {
      tool = made.form.tool() else continue
      day = made.since.number()
      expect story.week.things.any(other => {
        other.stages.any(stage => stage.form == tool and stage.since.number() <= day)
          and other.stages.all(stage => stage.owner is none or stage.since.number() >= day)
      })
    }
  }
}

test "however a player meddles, the rules hold, and the hints then finish the story" (
  seed: Seed,
  luck: u32,
  moves: u8,
  is_hazy: Bool,
) {
  var game = prepare(seed, is_hazy).game, rng = random.new(luck)
  for _ in 0..moves {
    before = copy game
    game.enter(meddle(game, edit rng))
    check_command(before, game)
  }

  hinted_from = game.transcript.size
  for _ in 0..200 {
    game.enter(guide.hint(game.story, game.position()) else break)
  }

  // No hint is refused or misunderstood.
  for passage in game.transcript[hinted_from..] {
    expect passage.voice is not :refusal | :aside or passage.text.contains("doorbell is ringing")
  }

  expect game.story.is_happy()
  check_tools(game.story)
}

test "whatever the story allows can be typed, and is then done" (seed: Seed, luck: u32, moves: u8) {
  var rng = random.new(luck)
  start = meddled(prepare(seed).game, moves % 64, edit rng)
  for act in acts_on_offer(start.story, Evening.all[rng.below(Evening.all.size)]) {
    var story = copy start.story
    if story.attempt(act) != :done { continue }
    var game = copy start
    for _ in 0..6 {
      game.enter(guide.preparation(game.story, game.position(), act) else break)
    }

    game.enter(guide.final_command(game.story, act))
    expect game.story.week.things[act.thing] == story.week.things[act.thing]
  }
}

test "no typed line upsets the game" (seed: Seed, verb: u8, rest: Text) {
  verbs = ["", "take", "drop", "give ada", "make", "knit", "examine", "history", "go"]
  var game = prepare(seed).game
  game.enter("{verbs[verb % verbs.size]} {rest}")
  expect game.transcript.last()?.voice != :typed or game.has_quit
}
