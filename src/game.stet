// Carries out typed commands, and tells the story. It knows nothing about the screen.
import ./command
import ./house { Evening, Room }
import ./passage { Passage, Voice }

pub type Game {
  pub readonly evening: Evening = :saturday,
  pub readonly room: Room = :parlour,
  pub readonly transcript: List<Passage> = [],
  pub readonly has_quit: Bool = false,
}

const help_lines = [
  "kitchen, garden… – walk to a room",
  "party, mon, wed, fri – visit an evening",
  "look, help, quit",
]

pub fn Game.new() -> Game {
  var game = Game {}
  game.say(
    :narrator,
    "It's Saturday, it's your birthday, and nobody has come. Then the bell rings.",
  )
  game
}

fn Game.say(edit self, voice: Voice, text: Str) { @transcript.push(Passage { voice, text }) }

pub fn Game.enter(edit self, line: Str) {
  @say(:typed, line)
  match command.parse(line) {
    :walk(room) => {
      @room = room
      @look()
    }
    :travel(evening) => @travel(evening)
    :look => @look()
    :help => for help in help_lines { @say(:aside, help) }
    :quit => @has_quit = true
    :unclear(advice) => @say(:aside, advice)
  }
}

fn Game.travel(edit self, evening: Evening) {
  @evening = evening
  @say(:heading, "{evening.title} evening")
  @say(:narrator, evening.weather)
}

fn Game.look(edit self) {
  @say(:heading, "The {@room.name}, {@evening.title}")
  @say(:narrator, @room.description)
}
