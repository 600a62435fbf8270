import random
import ./forms { Form }
import ./house { Evening, Guest, Room }
import ./meddler { acts_on_offer, meddle, meddled }
import ./memory { Memory }
import ./names
import ./playing { check_does_nothing, check_same, play, reply_to, said_since }
import ./samples { give, leave, make, story_of }

test "a party's own commands complete it, with nothing refused or misunderstood" (seed: Seed) {
  Walkthrough { game: start, commands } = prepare(seed)
  var game = copy start
  for line in commands {
    expect not game.story.is_happy()
    game.enter(line)
  }

  expect game.story.is_happy()
  expect not game.transcript[start.transcript.size..].any(
    passage => passage.voice is :refusal | :aside
  )
}

test "a hazy party has the plain one's house, memories and solution" (seed: Seed) {
  (plain, hazy) = (prepare(seed), prepare(seed, is_hazy: true))
  expect hazy.game.story.is_hazy() and not plain.game.story.is_hazy()
  expect hazy.game.story.week == plain.game.story.week
  expect hazy.game.story.memories == plain.game.story.memories
  expect hazy.commands == plain.commands
}

test "commands that stop short don't complete a party" {
  Walkthrough { game, commands } = prepare(1)
  expect not completes(game, commands[..commands.size - 1])
}

test "every verb that moves things understands “all” and “everything”" (
  seed: Seed,
  luck: u32,
  moves: u8,
  room: Room?,
) {
  var rng = random.new(luck)
  game = meddled(prepare(seed).game, moves, edit rng)
  one_by_one = game.story.things_at(game.evening, :pockets)
    .map(thing => guide.final_command(game.story, leave(game.evening, thing, room else game.room)))
  place = if room is some(named) { " in the {named.name}" } else { "" }
  guest = game.story.memories[rng.below(game.story.memories.size)].guest.title
  for all in ["all", "everything"] {
    for dropping in [
      "drop {all}",
      "leave {all}",
      "place {all}",
      "put down {all}",
      "put {all} down",
    ] {
      if one_by_one.is_empty() {
        check_does_nothing(game, dropping + place, "You have nothing in your pockets.")
      } else {
        check_same(game, dropping + place, one_by_one)
      }
    }

    for taking in ["take {all}", "get {all}", "pick up {all}", "pick {all} up"] {
      check_same(game, taking, ["take all"])
    }

    for verb in ["give", "hand", "lend", "offer"] {
      check_does_nothing(game, "{verb} {all} to {guest}", "Give one thing at a time.")
      check_does_nothing(game, "{verb} {guest} {all}", "Give one thing at a time.")
    }
  }
}

// What a guest has mentioned is either described, or said to be with a guest who's still outside.
fn check_mentioned(game: Game, memory: Memory) {
  name = names.with_article(game.story, memory.thing, memory.form.noun)
  if game.story.has_appeared(memory.thing) {
    for verb in ["how", "history"] { expect reply_to(game, "{verb} {name}")[0].voice == :narrator }

    return
  }

  origin = game.story.origin_of(memory.thing) else panic("only a gift can be absent")
  advice = "{origin.guest.title} is still outside, with the {origin.form.noun}. Type “answer”."
  for verb in ["how", "history", "take", "drop", "give Ada", memory.form.recipe().verb.name] {
    check_does_nothing(game, "{verb} {name}", advice)
  }
}

test "whatever a guest mentions can be asked about, in whatever order the guests come in" (
  seed: Seed,
  luck: u32,
) {
  // Guests come to the door in the order of their first memories.
  var rehearsed = party.generate(seed), rng = random.new(luck)
  rng.shuffle(edit rehearsed.memories)
  var game = Game.new(story_of(rehearsed.week, rehearsed.memories))
  while game.story.at_the_door() is not none {
    game.enter("answer")
    for memory in game.story.heard() { check_mentioned(game, memory) }
  }
}

test "so can whatever a clue mentions" (seed: Seed) {
  var game = prepare(seed, is_hazy: true).game
  while game.story.at_the_door() is not none {
    game.enter("answer")
    for clue in game.story.heard().flat_map(memory => game.story.clues_of(memory)) {
      if clue.other() is some(at) { check_mentioned(game, game.story.memories[at]) }
    }
  }
}

// The names of what's yours this evening, among the known things that began as this form's makings.
fn makings_in_hand(game: Game, form: Form) -> List<Text> {
  story = game.story
  story.week.ids()
    .filter(thing => {
      life = story.week.things[thing]
      story.has_appeared(thing)
        and life.spot_on(game.evening) is not none
        and form.recipe().source.lineage().has(life.stages[0].form)
    })
    .map(thing => names.name_on(story, thing, game.evening))
}

test "“all you have” is just what you have toward the recipe" (seed: Seed, luck: u32, moves: u8) {
  var rng = random.new(luck)
  game = meddled(prepare(seed).game, moves, edit rng)
  for form in Form.all.filter(each => each.source() is not none) {
    reply = reply_to(game, "{form.recipe().verb.name} {form.object_noun()}")[0].text
    listed = reply.cut_text("all you have is ").1 else continue
    expect listed == "{names.series(makings_in_hand(game, form))}."
  }
}

test "a stray word beside a thing's name gets a question about that thing, and changes nothing" (
  seed: Seed,
  luck: u32,
  moves: u8,
) {
  var rng = random.new(luck)
  game = meddled(prepare(seed).game, moves % 64, edit rng)
  strays = ["quickly", "for me", "can we", "on Monday", "and so on"]
  for thing in game.story.week.ids().filter(id => game.story.has_appeared(id)) {
    first = game.story.week.things[thing].stages[0].form
    for form in [first] + first.descendants() {
      stray = strays[rng.below(strays.size)]
      name = if rng.chance(0.5) { "{form.noun} {stray}" } else { "{stray} {form.noun}" }
      noun = form.noun.words().last() else panic("every form has a noun")
      for verb in ["how", "history", "take", "drop", "give Ada", "make", "eat"] {
        advice = if stray == "on Monday" and verb is not "how" | "history" {
          "A command is for tonight. Visit the evening first, and then type the command without it."
        } else {
          "Do you mean the {noun}? Name just one thing, with no other words."
        }

        check_does_nothing(game, "{verb} {name}", advice)
      }
    }
  }
}
