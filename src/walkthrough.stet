// Turns a party's rehearsal into typed commands, and plays them through before anyone else does.
import ./game { Game }
import ./guide
import ./haze
import ./party { Party, Seed }
import ./story { Story, evenings_of }

// A game that hasn't been played yet, and commands that complete it.
pub data Walkthrough { game: Game, commands: List<Text> }

pub fn completes(start: Game, commands: [Text]) -> Bool {
  var game = copy start
  for line in commands { game.enter(line) }
  game.story.is_happy()
}

pub fn prepare(seed: Seed, is_hazy: Bool = false) -> Walkthrough {
  claim completes(result.game, result.commands)

  rehearsed = party.generate(seed)
  clues = if is_hazy { haze.clues_for(seed, evenings_of(rehearsed.memories)) } else { [] }
  story =
    Story.new(rehearsed.week, rehearsed.memories, clues) else panic("party {seed} has no plan")
  game = Game.new(story)
  commands = type_out(game, rehearsed)
  if not completes(game, commands) { panic("party {seed} isn't completed by its own commands") }
  Walkthrough { game, commands }
}

fn Walkthrough.enter(edit self, line: Str) {
  @game.enter(line)
  @commands.push(line)
}

fn type_out(start: Game, rehearsed: Party) -> List<Text> {
  var run = Walkthrough { game: start, commands: [] }
  while run.game.story.at_the_door() is not none { run.enter("answer") }
  for act in rehearsed.script {
    while guide.preparation(run.game.story, run.game.position(), act) is some(line) {
      run.enter(line)
    }

    run.enter(guide.final_command(run.game.story, act))
  }

  run.commands
}
