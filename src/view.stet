// What the screen shows, and what each key does.
import extra/term_ui as ui
import extra/tui { Run, Style }
import ./game { Game }
import ./history { Spot }
import ./house { Evening, Room }
import ./memory { Memory }
import ./names
import ./party { Seed }
import ./passage { Passage, Voice }
import ./prose

pub data App { game: Game, seed: Seed, draft: Text = "", earlier_lines: List<Text> = [] }

const widest_pane = 44
const number_width = 3
const faint = Style { dim: true }

table evening_color(evening: Evening) -> tui.Color {
  :saturday  => :magenta
  :monday    => :blue
  :wednesday => :cyan
  :friday    => :yellow
}

table voice_style(voice: Voice) -> Style {
  :narrator => Style {}
  :typed    => Style { dim: true }
  :heading  => Style { bold: true }
  :aside    => Style { italic: true }
  :guest    => Style { color: :yellow }
  :refusal  => Style { color: :red, bold: true }
  :success  => Style { color: :green }
}

// This runs again after every key, so the state changes only inside a handler.
pub fn show(edit app: App) {
  ui.intercept_keys(event => {
    match event {
      :key(:tab, :plain) => step_evening(edit app, 1)
      :key(:tab, :shift) => step_evening(edit app, -1)
      else => return false
    }

    true
  })

  ui.row(() => {
    evening_tabs(app.game)
    ui.spacer()
    kind = if app.game.story.is_hazy() { "hazy party" } else { "party" }
    ui.label("{kind} {app.seed} ", style: faint)
  })

  ui.with_size((columns, _) => ui.row(height: :fill, () => {
    ui.column(width: :fill, () => {
      scene(app.game)
      transcript(app.game)
    })

    // The numbers get columns of their own, or more lines would wrap than 24 rows can hold.
    for_numbers = if app.game.story.is_hazy() { number_width } else { 0 }
    obligations(app.game, min(columns * 2 / 5, widest_pane) + for_numbers)
  }))

  command_line(edit app)
  ui.label(" Tab next evening · PgUp/PgDn scroll · help · quit", style: faint)
}

fn submit(edit app: App, line: Str) {
  app.game.enter(line)
  ui.scroll_to("story", app.game.transcript.size)
  if app.game.has_quit { ui.quit() }
}

fn step_evening(edit app: App, step: Int) {
  next = Evening.all[(app.game.evening.number() + step).floor_mod(Evening.all.size)]
  submit(edit app, next.name)
}

fn evening_tabs(game: Game) {
  // Each evening is labelled with its own count, as the story now stands.
  claim ui.styled_text called
  claim before ui.styled_text(runs) {
    runs.size == Evening.all.size and every at, evening in Evening.all {
      runs[at].text == tab_label(evening, game.story.left_on(evening))
    }
  }

  ui.styled_text(
    runs: Evening.all.map(evening => Run {
      text: tab_label(evening, game.story.left_on(evening)),
      style: Style { color: evening_color(evening), reverse: evening == game.evening },
    }),
    wraps: false,
  )
}

fn tab_label(evening: Evening, left: Size) -> Text {
  if evening == :saturday { return " Saturday's party " }
  if left == 0 { " {evening.title} " } else { " {evening.title} ({left}) " }
}

// The house as it stands this evening.
fn scene(game: Game) {
  accent = Style { color: evening_color(game.evening) }
  ui.panel(
    "The house on {game.evening.title}",
    height: :fit,
    padding: (1, 0),
    border_style: accent,
    () => {
      ui.row(() => for room in Room.all { room_tile(game, room, accent) })
      contents(game, "Here", :room(game.room))
      contents(game, "Pockets", :pockets)
    },
  )
}

// A room's name, above whoever is in it.
fn room_tile(game: Game, room: Room, accent: Style) {
  guests = game.story.guests_in(game.evening, room)
  company = if guests.size > 1 {
    "{guests.size} guests"
  } else {
    guests.map(guest => guest.title).join("")
  }

  ui.column(width: :fill, () => {
    ui.label(room.name, style: Style { ..accent, reverse: room == game.room }, align: :center)
    ui.label(company, style: voice_style(:guest), align: :center)
  })
}

fn contents(game: Game, title: Str, spot: Spot) {
  labels = game.story.things_at(game.evening, spot)
    .map(thing => Text(names.name_on(game.story, thing, game.evening).trim_prefix("the ")))
  ui.row(() => {
    ui.label(title, style: faint, width: :fixed(8))
    ui.text(if labels.is_empty() { "–" } else { labels.join(", ") }, width: :fill)
  })
}

fn obligations(game: Game, width: Size) {
  // The title counts the memories that have been heard and haven't come true.
  claim before ui.panel(title) {
    spec left = game.story.memories.count(
      memory => game.story.arrived.has(memory.guest) and not memory.is_true(game.story.week)
    )
    title == if game.story.is_happy() { "It all came true" } else { "To make happen: {left}" }
  }

  // No line is for a guest who's still outside.
  claim before obligation(shown, memory) {
    shown == game and game.story.memories.has(memory) and game.story.arrived.has(memory.guest)
  }

  claim every memory in game.story.memories {
    if game.story.arrived.has(memory.guest) { obligation(memory: memory) called }
  }

  story = game.story
  left = story.heard().count(memory => not memory.is_true(story.week))
  title = if story.is_happy() { "It all came true" } else { "To make happen: {left}" }
  ui.panel(title, width: :fixed(width), height: :fill, () => {
    ui.scroll("obligations", takes_focus: false, () => agenda(game, story.listed()))
    if story.at_the_door() is not none {
      ui.label("♪ The doorbell! (“answer”)", style: Style { color: evening_color(:saturday) })
    }
  })
}

// The memories, each under its evening, and then those that have yet to be given one.
fn agenda(game: Game, memories: [Memory]) {
  claim every memory in memories { obligation(memory: memory) called }

  for done, evening in Evening.all {
    invariant every memory in memories {
      if game.filed_under(memory) is some(filed) and filed.number() < done {
        obligation(memory: memory) called
      }
    }

    section(game, memories.filter(memory => game.filed_under(memory) == evening), evening)
  }

  section(game, memories.filter(memory => game.filed_under(memory) is none), none)
}

fn section(game: Game, due: [Memory], evening: Evening?) {
  claim every memory in due { obligation(memory: memory) called }

  if due.is_empty() { return }
  color = if evening is some(known) { evening_color(known) } else { :usual }
  heading = Style { color, bold: true, underline: evening == game.evening }
  ui.label(evening?.title else "Sometime", style: heading)
  for memory in due { obligation(game, memory) }
}

fn obligation(game: Game, memory: Memory) {
  claim before ui.label(mark) { (mark == "✓") == memory.is_true(game.story.week) }
  claim ui.label called

  story = game.story
  is_done = memory.is_true(story.week)
  style = Style { color: if is_done { :green } else { :usual }, dim: is_done }
  ui.row(() => {
    waiting = if memory.fact is :brought(_) { "◇" } else { "○" }
    mark = if is_done { "✓" } else if game.guess_for(memory) is none { waiting } else { "?" }
    ui.label(mark, style: style, width: :fixed(2))
    if story.number_of(memory) is some(number) {
      ui.text("{number}", style: style, width: :fixed(number_width))
    }

    ui.text(prose.obligation(story, memory), style: style, width: :fill)
  })
}

fn transcript(game: Game) {
  ui.row(padding: (1, 0), () => {
    ui.scroll_list("story", game.transcript.size, follows_end: true, takes_focus: false, at => {
      passage(game.transcript[at])
    })
  })
}

fn passage(shown: Passage) {
  text = if shown.voice == :typed { "\n> {shown.text}" } else { shown.text }
  ui.text(text, style: voice_style(shown.voice))
}

fn command_line(edit app: App) {
  ui.row(() => {
    ui.label(" > ", style: Style { color: evening_color(app.game.evening), bold: true })
    if ui.text_input("command", edit app.draft, history: app.earlier_lines) {
      line = replace(edit app.draft, "")
      if not line.is_blank() { app.earlier_lines.push(line) }
      submit(edit app, line)
    }
  })
}
