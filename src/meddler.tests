// A random player, for tests.
import random
import ./game { Game }
import ./guide
import ./house { Evening, Room }

// The game after so many of the meddler's commands.
pub fn meddled(take start: Game, moves: Int, edit rng: random.Rng) -> Game {
  var game = start
  for _ in 0..moves { game.enter(meddle(game, edit rng)) }
  game
}

// A command that a meddling player might type. It's aimed at what's really in the house, since
// random words would never get past the parser.
pub fn meddle(game: Game, edit rng: random.Rng) -> Text {
  story = game.story
  thing = story.week.things[rng.below(story.week.things.size)].stage_on(game.evening).form
  age = ["", "", "old ", "new "][rng.below(4)]
  room = Room.all[rng.below(Room.all.size)].name
  match rng.below(10) {
    0 => Evening.all[rng.below(Evening.all.size)].name
    1 => room
    2 => "take all"
    3 => "leave {age}{thing.noun} in {room}"
    4 => "give {age}{thing.noun} to {story.memories[rng.below(story.memories.size)].guest.name}"
    5 => "{["examine", "history", "make"][rng.below(3)]} {thing.noun}"
    6 => guide.hint(story, game.position()) else "look"
    else => {
      form = rng.choice(thing.products()) else return "take {age}{thing.noun}"
      "{form.recipe().verb.name} {age}{form.object_noun()}"
    }
  }
}
