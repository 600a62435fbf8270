// A Session runs the view with no terminal.

import random
import ./meddler { meddle }
import ./playing { all_in, play, played }
import ./samples { hazy_story, sample_story }
import ./story { Story }
import ./walkthrough

const shift_tab = "\x1b[Z"
const page_up = "\x1b[5~"
const up = "\x1b[A"

fn draw(edit session: ui.Session, edit app: App) -> tui.Frame {
  session.render((edit provider) => with ui.View = edit provider { show(edit app) })
}

fn render(edit session: ui.Session, edit app: App) -> Text { draw(edit session, edit app).text() }

// Returns the app, and the text on an 80 by 24 screen, after these keys are typed.
fn after_typing(keys: Str) -> (App, Text) {
  var app = App { game: Game.new(sample_story()), seed: 1 }, session = ui.Session.new((80, 24))
  session.send_keys(keys)
  screen = render(edit session, edit app)
  (app, screen)
}

test "Enter runs the command, and the answer appears" {
  (app, screen) = after_typing("kitchen\r")
  expect app.game.room == :kitchen and app.draft == ""
  expect screen.contains("The oven is warm")
}

test "Tab and Shift-Tab go round the evenings, and keep what's half typed" {
  (app, _) = after_typing("kit\t\t")
  expect app.game.evening == :wednesday and app.draft == "kit"
  expect after_typing(shift_tab).0.game.evening == :friday
}

test "Up brings back the last command" { expect after_typing("study\r{up}").0.draft == "study" }

test "the scene shows what's here and what you carry" {
  (_, screen) = after_typing("study\rtake wool\r")
  expect screen.contains("Here    sticks, penknife, paper") and screen.contains("Pockets wool")
}

test "each thing that a guest says or brings is added to the side pane" {
  (_, first) = after_typing("")
  expect first.contains("○ Give Ada the scarf") and not first.contains("Whittle")
  (_, second) = after_typing("answer\r")
  expect second.contains("◇ Give Otto the new needles") and second.contains("○ Whittle the needles")
  expect second.contains("To make happen: 3") and second.contains("The doorbell!")
  expect not after_typing("answer\ranswer\r").1.contains("The doorbell!")
}

test "every obligation of a party fits on an 80 by 24 screen, and is ticked by the end" (
  seed: Seed,
) {
  prepared = walkthrough.prepare(seed)
  var app = App { game: play(prepared.game, prepared.commands), seed }
  var session = ui.Session.new((80, 24))
  screen = render(edit session, edit app)
  expect screen.count("│✓ ") == app.game.story.memories.size
  expect screen.contains("It all came true") and screen.contains("The End.")
}

// The side pane's text on one line, since a long obligation wraps.
fn pane_text(edit app: App) -> Text {
  var session = ui.Session.new((80, 24))
  render(edit session, edit app)
    .lines()
    .filter(line => line.ends_with("│"))
    .filter_map(line => line.split_text("│").list().reversed().get(1))
    .map(line => Text(line.trim()))
    .filter(line => not line.is_empty())
    .join(" ")
}

test "at each step of a party, the pane has what's been heard, under its evening and with its mark" (
  seed: Seed,
) {
  prepared = walkthrough.prepare(seed)
  var app = App { game: prepared.game, seed }
  for line in prepared.commands {
    app.game.enter(line)
    story = app.game.story
    var expected = List<Text>()
    for evening in Evening.all {
      for memory in story.memories {
        if memory.evening != evening or not story.arrived.has(memory.guest) { continue }
        expected.push_unique(evening.title)
        waiting = if memory.fact is :brought(_) { "◇" } else { "○" }
        mark = if memory.is_true(story.week) { "✓" } else { waiting }
        expected.push("{mark} {prose.obligation(story, memory)}")
      }
    }

    if story.arrived.size < 5 { expected.push("♪ The doorbell! (“answer”)") }
    expect pane_text(edit app) == expected.join(" ")
  }
}

test "a refusal and its quote reach the screen, and the count goes down only for what comes true" {
  (_, refused) = after_typing("answer\rstudy\rknit mittens\r")
  expect refused.contains("That isn't how it happened.") and refused.contains("To make happen: 3")
  expect refused.cut_text("That isn't how it happened.").1?.contains("Ada: “Thank you for") == true
  (_, given) = after_typing("answer\rstudy\rknit scarf\rmon\rgive scarf to Ada\r")
  expect given.contains("✓ Give Ada the scarf") and given.contains("To make happen: 2")
}

test "Page Up scrolls the story back, and the next command returns to its end" {
  long = "help\r".repeat(2)
  expect not after_typing(long).1.contains("Guests From Next Week")
  var app = App { game: Game.new(sample_story()), seed: 1 }, session = ui.Session.new((80, 24))
  session.send_keys(long + page_up.repeat(4))
  expect render(edit session, edit app).contains("Guests From Next Week")
  session.send_keys("kitchen\r")
  expect render(edit session, edit app).contains("The oven is warm")
}

test "the game can be played on a screen of any size" (columns: u8, rows: u8, is_hazy: Bool) {
  var app = App { game: Game.new(if is_hazy { hazy_story() } else { sample_story() }), seed: 1 }
  var session = ui.Session.new((columns, rows))
  session.send_keys("answer\rstudy\r")
  _ = render(edit session, edit app)
  expect app.game.room == :study
}

// Just the pane's headings, marks and numbers, in hazy party 7 after these commands.
fn outline(commands: Str) -> Text {
  var app = App { game: played(commands, party: 7, is_hazy: true), seed: 7 }
  pane_text(edit app)
    .words()
    .filter(word => {
      word is "Monday" | "Wednesday" | "Friday" | "Sometime" | "○" | "◇" | "✓" | "?"
        or word.to_int() is not none
    })
    .join(" ")
}

test "the top line says whether the party is hazy" {
  var app = App { game: played("look", party: 7, is_hazy: true), seed: 7 }
  var session = ui.Session.new((80, 24))
  expect render(edit session, edit app).lines()[0].trim().ends_with("  hazy party 7")
  expect after_typing("").1.lines()[0].trim().ends_with("  party 1")
}

test "memories with clues wait under “Sometime”, by number, until they come true" {
  expect outline(all_in) == "Monday ○ 1 Sometime ◇ 2 ◇ 3 ○ 4 ○ 5 ○ 6 ○ 7 ○ 8"
  expect outline("{all_in}, monday, study, paint portrait")
    == "Monday ○ 1 ✓ 8 Sometime ◇ 2 ◇ 3 ○ 4 ○ 5 ○ 6 ○ 7"
  expect outline("study, paint portrait, answer") == "Monday ○ 1 Sometime ○ 2 ○ 3 ◇ 4"
}

test "a guess moves a memory under that evening, until it's replaced or rubbed out" {
  expect outline("{all_in}, pencil 4 monday") == "Monday ○ 1 ? 4 Sometime ◇ 2 ◇ 3 ○ 5 ○ 6 ○ 7 ○ 8"
  replaced = "{all_in}, pencil 4 monday, pencil 4 fri"
  expect outline(replaced) == "Monday ○ 1 Friday ? 4 Sometime ◇ 2 ◇ 3 ○ 5 ○ 6 ○ 7 ○ 8"
  expect outline("{replaced}, pencil 4") == outline(all_in)
}

test "a memory that comes true is ticked under its real evening, whatever was guessed" {
  painted = "{all_in}, pencil 8 friday, monday, study, paint portrait"
  expect outline(each(painted, "{painted}, pencil 8 friday"))
    == "Monday ○ 1 ✓ 8 Sometime ◇ 2 ◇ 3 ○ 4 ○ 5 ○ 6 ○ 7"
}

// All that a hazy pane should show, given each number's guess.
fn expected_pane(story: Story, guesses: [Evening?]) -> Text {
  var heard = List<Memory>(), expected = List<Text>()
  for guest in story.arrived {
    heard.append(story.memories.filter(each => each.guest == guest))
  }

  for heading in ["Monday", "Wednesday", "Friday", "Sometime"] {
    for at, memory in heard {
      waiting = if memory.fact is :brought(_) { "◇" } else { "○" }
      (under, mark) = if memory.is_true(story.week) {
        (memory.evening.title, "✓")
      } else if memory.form == :scarf {
        (memory.evening.title, waiting)
      } else if guesses[at] is some(guess) {
        (guess.title, "?")
      } else {
        ("Sometime", waiting)
      }

      if under != heading { continue }
      expected.push_unique(heading)
      expected.push("{mark} {"{at + 1}".pad_end(2)} {prose.obligation(story, memory)}")
    }
  }

  if story.arrived.size < 5 { expected.push("♪ The doorbell! (“answer”)") }
  expected.join(" ")
}

test "at each step of a hazy party, every line of the pane can be read, and is where it belongs" (
  seed: Seed,
  luck: u32,
) {
  prepared = walkthrough.prepare(seed, is_hazy: true)
  var app = App { game: prepared.game, seed }, rng = random.new(luck)
  var guesses = List<Evening?>.filled(11, none)
  for line in prepared.commands {
    app.game.enter(line)
    story = copy app.game.story
    at = rng.below(story.heard().size)
    guesses[at] = Evening.all[1..].get(rng.below(4))
    app.game.enter("pencil {at + 1} {guesses[at]?.name else ""}")
    expect app.game.story == story
    expect pane_text(edit app) == expected_pane(story, guesses)
  }
}

test "the fullest pane of the first million parties fits, with all four headings" {
  guessed = "{all_in}, pencil 2 mon, pencil 3 wed, pencil 4 fri"
  var app = App { game: played(guessed, party: 1547, is_hazy: true), seed: 1547 }
  guesses: List<Evening?> = [none, :monday, :wednesday, :friday]
  expect app.game.story.memories.size == 11
  expect pane_text(edit app) == expected_pane(app.game.story, guesses + List.filled(7, none))
}

test "a hazy party's whole opening is on the screen" {
  var app = App { game: walkthrough.prepare(7, is_hazy: true).game, seed: 7 }
  var session = ui.Session.new((80, 24))
  screen = render(edit session, edit app)
  expect screen.contains("Guests From Next Week") and screen.contains("“pencil”")
}

// The 80 by 24 screen of a fresh party, after these commands, which are separated by commas.
fn screen_after(commands: Str, seed: Seed = 7, is_hazy: Bool = false) -> tui.Frame {
  var app = App { game: walkthrough.prepare(seed, is_hazy).game, seed }
  var session = ui.Session.new((80, 24))
  if not commands.is_empty() { session.send_keys("{commands.replace(", ", "\r")}\r") }
  draw(edit session, edit app)
}

// Each room in the picture of the house that has anything under its name, as in "hall: Jun".
fn company_after(commands: Str) -> List<Text> {
  lines = screen_after(commands).text().lines().map(line => Text(line))
  (rooms, company) = (lines[2].split_text("│").list()[1], lines[3].split_text("│").list()[1])
  width = rooms.size / Room.all.size
  List
    .filled_by(Room.all.size, at => {
      (from, to) = (at * width, (at + 1) * width)
      "{rooms[from..to].trim()}: {company[from..to].trim()}"
    })
    .filter(tile => not tile.ends_with(": "))
}

test "the picture of the house shows who is in each room" {
  expect company_after("") == ["parlour: Priya"]
  expect company_after("answer") == ["parlour: 2 guests"]
  expect company_after("answer, monday")
    == ["hall: Jun", "parlour: Ada", "study: Priya", "garden: Noor"]
}

// The top line, between Saturday's label and the party's number.
fn tabs_on(screen: Str) -> Text {
  rest = screen.lines()[0].strip_prefix(" Saturday's party  ") else panic("Saturday has changed")
  rest.cut_text("party ").0.trim_suffix("hazy ").trim()
}

fn tabs_after(commands: Str, is_hazy: Bool = false) -> Text {
  tabs_on(screen_after(commands, is_hazy: is_hazy).text())
}

test "the top line counts each evening's memories as they're heard" {
  expect tabs_after("") == "Monday (1)  Wednesday  Friday"
  expect tabs_after("answer") == "Monday (1)  Wednesday  Friday (1)"
  expect tabs_after(all_in) == "Monday (5)  Wednesday  Friday (3)"
}

test "Tab leaves the counts as they are, and a count has its label's colour and highlight" {
  var app = App { game: walkthrough.prepare(7).game, seed: 7 }, session = ui.Session.new((80, 24))
  session.send_keys("answer\r".repeat(4))
  for label in ["Monday (5)", "Wednesday", "Friday (3)", "Saturday's party"] {
    session.send_keys("\t")
    screen = draw(edit session, edit app)
    expect tabs_on(screen.text()) == "Monday (5)  Wednesday  Friday (3)"
    expect ui.highlighted_text(screen).lines()[0].trim() == label
    for (text, color) in [(" Monday (5) ", tui.Color.blue), (" Friday (3) ", tui.Color.yellow)] {
      expect screen.runs()[0].any(run => run.text == text and run.style.color == color)
    }
  }
}

test "a preparation isn't counted, and a count goes when its last memory comes true" {
  expect tabs_after("knit scarf") == "Monday (1)  Wednesday  Friday"
  given = screen_after("knit scarf, monday, give scarf to Priya").text()
  expect tabs_on(given) == "Monday  Wednesday  Friday" and given.contains("The doorbell!")
}

test "a guest who lets themselves in is counted on the screen that has the refusal" {
  refused = screen_after("study, paint portrait").text()
  expect tabs_on(refused) == "Monday (2)  Wednesday  Friday (1)"
  expect refused.contains("That isn't how it happened.")
}

test "a memory that comes true before it's heard is never counted" {
  painted = "monday, study, paint portrait"
  expect tabs_after(painted) == "Monday (1)  Wednesday  Friday"
  expect tabs_after("{painted}, {all_in}") == "Monday (4)  Wednesday  Friday (3)"
}

test "Friday's count goes down when its memory comes true on Saturday" {
  expect tabs_after("{all_in}, hall, carve new spoon, hall, bake cake, leave cake in study")
    == "Monday (5)  Wednesday  Friday (2)"
}

test "a finished party has no counts" {
  solution = walkthrough.prepare(7).commands.join(", ")
  expect tabs_after(solution, each(false, true)) == "Monday  Wednesday  Friday"
}

test "three counts and the longest party number fit on the top line" {
  screen = screen_after(all_in, seed: 4294967295).text()
  expect tabs_on(screen) == "Monday (3)  Wednesday (5)  Friday (3)"
  expect screen.lines()[0].trim().ends_with("  party 4294967295")
}

test "a hazy party counts only the scarf, whatever is settled, guessed or comes true" {
  commands = each(
    "",
    "answer",
    "study, paint portrait",
    all_in,
    "{all_in}, pencil 4 monday, pencil 8 friday",
    "{all_in}, monday, study, paint portrait",
  )
  expect tabs_after(commands, is_hazy: true) == "Monday (1)  Wednesday  Friday"
  expect tabs_after("{all_in}, knit scarf, monday, give scarf to Priya", is_hazy: true)
    == "Monday  Wednesday  Friday"
}

// What `tabs_on` should give. It goes by the quotes in the story's text, and not by who has
// arrived.
fn expected_tabs(game: Game) -> Text {
  story = game.story
  var labels = List<Text>()
  for evening in Evening.all[1..] {
    var left = 0
    for memory in story.memories {
      quote = prose.quote(story, memory)
      is_told = game.transcript.any(said => said.voice == :guest and said.text == quote)
        and memory.evening == evening
        and (memory.form == :scarf or not story.is_hazy())
      if is_told and not memory.is_true(story.week) { left += 1 }
    }

    labels.push(if left == 0 { evening.title } else { "{evening.title} ({left})" })
  }

  labels.join("  ")
}

test "however a player meddles, the top line is whole and up to date after every command" (
  seed: Seed,
  is_hazy: Bool,
  luck: u32,
) {
  var app = App { game: walkthrough.prepare(seed, is_hazy).game, seed }, rng = random.new(luck)
  var session = ui.Session.new((80, 24))
  for _ in 0..40 {
    line = match rng.below(12) {
      0 => "answer"
      1 => "pencil {rng.between(1, 11)} {Evening.all[rng.between(1, 3)].name}"
      else => meddle(app.game, edit rng)
    }

    session.send_keys("{line}\r")
    screen = render(edit session, edit app)
    expect tabs_on(screen) == expected_tabs(app.game)
    expect screen.lines()[0].trim().ends_with(" party {seed}")
  }
}
