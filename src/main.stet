// Guests From Next Week: runs the story on the terminal until the player quits.
import cli
import io
import screen_io { ScreenIo }
import terminal
import extra/term_ui as ui
import ./party
import ./view { App }
import ./walkthrough

// A typed story at a birthday party where the guests arrive from next week.
data Options {
  party: party.Seed?,  // play this party, and not a random one
  hazy: Bool,          // have the guests give clues in place of their evenings
  solution: Bool,      // print the commands that complete the party, and don't play it
} where party is not none or not solution, "--solution needs --party"

Options is cli.Cli { party as "-p --party NUMBER" }

// How long the program has to finish after a signal such as SIGTERM.
const time_to_stop = 5s

// Takes over the terminal, runs the view until it ends, and then puts the terminal back.
fn run_on_screen(edit app: App) -> ui.Ending {
  (ending, received) = terminal.full_screen(time_to_stop, screen => with ScreenIo = screen.io() {
    ui.run(edit app, (edit draft, edit provider) => with ui.View = edit provider {
      view.show(edit draft)
    })
  })

  // If a signal stopped the program, it exits by that signal once main has returned.
  if received is some(signal) { Signals.exit_with_signal(signal) }
  ending
}

fn main() -> u8 {
  options = cli.read<Options>("guests") catch e { return cli.report(e) }
  seed = options.party else party.Seed(Random.below(party.random_parties))
  prepared = walkthrough.prepare(seed, options.hazy)
  if options.solution {
    for line in prepared.commands { Console.print(line) }
    return 0
  }

  var app = App { game: prepared.game, seed }
  ending = run_on_screen(edit app) catch e {
    return io.report(1, "guests: can't use the terminal: {e}")
  }

  match ending {
    :quit => 0
    :interrupted => 130  // as a shell reports Ctrl-C
  }
}
