// A Session runs the view with no terminal.

import ./samples { sample_story }

const shift_tab = "\x1b[Z"
const up = "\x1b[A"

fn render(edit session: ui.Session, edit app: App) -> Text {
  session.render((edit provider) => with ui.View = edit provider { show(edit app) }).text()
}

// Returns the app, and the text on an 80 by 24 screen, after these keys are typed.
fn after_typing(keys: Str) -> (App, Text) {
  var app = App { game: Game.new(sample_story()), seed: 1 }, session = ui.Session.new((80, 24))
  session.send_keys(keys)
  screen = render(edit session, edit app)
  (app, screen)
}

test "Enter runs the command, and the answer appears" {
  (app, screen) = after_typing("kitchen\r")
  expect app.game.room == :kitchen and app.draft == ""
  expect screen.contains("The oven is warm")
}

test "Tab and Shift-Tab go round the evenings, and keep what's half typed" {
  (app, _) = after_typing("kit\t\t")
  expect app.game.evening == :wednesday and app.draft == "kit"
  expect after_typing(shift_tab).0.game.evening == :friday
}

test "Up brings back the last command" { expect after_typing("study\r{up}").0.draft == "study" }

test "the scene shows what's here and what you carry" {
  (_, screen) = after_typing("study\rtake wool\r")
  expect screen.contains("Here    sticks, penknife, paper") and screen.contains("Pockets wool")
}

test "each thing that a guest says or brings is added to the side pane" {
  (_, first) = after_typing("")
  expect first.contains("○ Give Ada the scarf") and not first.contains("Whittle")
  (_, second) = after_typing("answer\r")
  expect second.contains("◇ Give Otto the new needles") and second.contains("○ Whittle the needles")
  expect second.contains("To make happen: 3") and second.contains("The doorbell!")
  expect not after_typing("answer\ranswer\r").1.contains("The doorbell!")
}
