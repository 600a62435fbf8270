// A random player, and the acts that are open to one, for tests.
import random
import ./game { Game }
import ./guide
import ./house { Evening, Room }
import ./samples { give, leave, make }
import ./story { Story }
import ./week { Act }

// The game after so many of the meddler's commands.
pub fn meddled(take start: Game, moves: Int, edit rng: random.Rng) -> Game {
  var game = start
  for _ in 0..moves { game.enter(meddle(game, edit rng)) }
  game
}

// A command that a meddling player might type. It's aimed at what's really in the house, since
// random words would never get past the parser.
pub fn meddle(game: Game, edit rng: random.Rng) -> Text {
  story = game.story
  thing = story.week.things[rng.below(story.week.things.size)].stage_on(game.evening).form
  age = ["", "", "old ", "new "][rng.below(4)]
  room = Room.all[rng.below(Room.all.size)].name
  match rng.below(10) {
    0 => Evening.all[rng.below(Evening.all.size)].name
    1 => room
    2 => "take all"
    3 => "leave {age}{thing.noun} in {room}"
    4 => "give {age}{thing.noun} to {story.memories[rng.below(story.memories.size)].guest.name}"
    5 => "{["examine", "history", "make"][rng.below(3)]} {thing.noun}"
    6 => guide.hint(story, game.position()) else "look"
    else => {
      form = rng.choice(thing.products()) else return "take {age}{thing.noun}"
      "{form.recipe().verb.name} {age}{form.object_noun()}"
    }
  }
}

// Every act on this evening that a player could ask for: its object is known, and its guest is in.
pub fn acts_on_offer(story: Story, evening: Evening) -> List<Act> {
  guests = Room.all.flat_map(room => story.guests_in(evening, room))
  story.week.ids().filter(thing => story.has_appeared(thing)).flat_map(thing => {
    products = story.week.things[thing].stage_on(evening).form
      .products()
      .filter(
        form => form.tool().map(tool => not story.tools_on(evening, tool).is_empty()) else true
      )
    products.map(form => make(evening, thing, form))
      + guests.first_items(2).map(guest => give(evening, thing, guest))
      + [leave(evening, thing, :hall)]
  })
}
