// Typing lines into a game, and judging what they did, for tests.
import ./game { Game }
import ./passage { Passage }
import ./samples { hazy_story, sample_story }
import ./walkthrough

// In a generated party, this lets in everyone who's still outside.
pub const all_in = "answer, answer, answer, answer"

// In party 7, this brings Mabel's spoon and Jun's jam.
pub const two_gifts = "answer, answer"

// Commands that make the sample party's memories come true.
pub const scarf_given = "answer, study, take all, knit scarf, mon, give Ada the scarf"
pub const boat_left = "fold boat, leave boat in garden"
pub const needles_given = "wed, whittle needles, fri, give new needles to Otto"

// The game after these lines.
pub fn play(take start: Game, lines: [Text]) -> Game {
  var game = start
  for line in lines { game.enter(line) }
  game
}

// A new game after these commands, which are separated by commas. It's the sample party, unless one
// is given by its number.
pub fn played(commands: Str, party: u32? = none, is_hazy: Bool = false) -> Game {
  start = if party is some(seed) {
    walkthrough.prepare(seed, is_hazy).game
  } else {
    Game.new(if is_hazy { hazy_story() } else { sample_story() })
  }

  play(start, commands.split(',').map(line => Text(line)))
}

// What the last of those commands is answered with, a passage to a line.
pub fn answer_to(commands: Str, party: u32? = none, is_hazy: Bool = false) -> Text {
  transcript = played(commands, party, is_hazy).transcript
  typed =
    transcript.find_last_where(passage => passage.voice == :typed) else panic("nothing was typed")
  text_of(transcript[typed + 1..])
}

// All that the game has said since it was at `start`.
pub fn said_since(start: Game, game: Game) -> List<Passage> {
  game.transcript[start.transcript.size..].filter(passage => passage.voice != :typed)
}

pub fn reply_to(start: Game, line: Str) -> List<Passage> { said_since(start, play(start, [line])) }

pub fn text_of(said: [Passage]) -> Text { said.map(passage => passage.text).join("\n") }

// The line gets just this advice, and nothing else changes.
pub fn check_does_nothing(start: Game, line: Str, advice: Str) {
  check_line(start, line, start, [Passage { voice: :aside, text: advice }])
}

// The line gets the same reply as these plainer ones, and has the same effect.
pub fn check_same(start: Game, line: Str, plain: [Text]) {
  model = play(start, plain)
  check_line(start, line, model, said_since(start, model))
}

// The line gets this reply, and leaves the game like `model`. Both sides name the line, so that a
// failure says which one was drawn.
fn check_line(start: Game, line: Str, model: Game, reply: [Passage]) {
  game = play(start, [line])
  expect (line, game.transcript[start.transcript.size + 1..]) == (line, reply)
  expect (line, game.position(), game.has_quit) == (line, model.position(), false)
  expect (line, game.guesses, game.tally) == (line, model.guesses, model.tally)
  expect (line, game.story) == (line, model.story)
}
