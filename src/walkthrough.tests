import random
import ./house { Evening, Guest, Room }
import ./meddler { acts_on_offer, meddle, meddled }
import ./playing { check_does_nothing, check_same, play, reply_to, said_since }
import ./samples { give, leave, make, story_of }

test "a party's own commands complete it, with nothing refused or misunderstood" (seed: Seed) {
  Walkthrough { game: start, commands } = prepare(seed)
  var game = copy start
  for line in commands {
    expect not game.story.is_happy()
    game.enter(line)
  }

  expect game.story.is_happy()
  expect not game.transcript[start.transcript.size..].any(
    passage => passage.voice is :refusal | :aside
  )
}

test "a hazy party has the plain one's house, memories and solution" (seed: Seed) {
  (plain, hazy) = (prepare(seed), prepare(seed, is_hazy: true))
  expect hazy.game.story.is_hazy() and not plain.game.story.is_hazy()
  expect hazy.game.story.week == plain.game.story.week
  expect hazy.game.story.memories == plain.game.story.memories
  expect hazy.commands == plain.commands
}

test "commands that stop short don't complete a party" {
  Walkthrough { game, commands } = prepare(1)
  expect not completes(game, commands[..commands.size - 1])
}

test "every verb that moves things understands “all” and “everything”" (
  seed: Seed,
  luck: u32,
  moves: u8,
  room: Room?,
) {
  var rng = random.new(luck)
  game = meddled(prepare(seed).game, moves, edit rng)
  one_by_one = game.story.things_at(game.evening, :pockets)
    .map(thing => guide.final_command(game.story, leave(game.evening, thing, room else game.room)))
  place = if room is some(named) { " in the {named.name}" } else { "" }
  guest = game.story.memories[rng.below(game.story.memories.size)].guest.title
  for all in ["all", "everything"] {
    for dropping in [
      "drop {all}",
      "leave {all}",
      "place {all}",
      "put down {all}",
      "put {all} down",
    ] {
      if one_by_one.is_empty() {
        check_does_nothing(game, dropping + place, "You have nothing in your pockets.")
      } else {
        check_same(game, dropping + place, one_by_one)
      }
    }

    for taking in ["take {all}", "get {all}", "pick up {all}", "pick {all} up"] {
      check_same(game, taking, ["take all"])
    }

    for verb in ["give", "hand", "lend", "offer"] {
      check_does_nothing(game, "{verb} {all} to {guest}", "Give one thing at a time.")
      check_does_nothing(game, "{verb} {guest} {all}", "Give one thing at a time.")
    }
  }
}
