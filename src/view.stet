// What the screen shows, and what each key does.
import extra/term_ui as ui
import extra/tui { Run, Style }
import ./game { Game }
import ./history { Spot }
import ./house { Evening, Room }
import ./memory { Memory }
import ./names
import ./party { Seed }
import ./passage { Passage, Voice }
import ./prose
import ./story { Story }

pub data App { game: Game, seed: Seed, draft: Text = "", earlier_lines: List<Text> = [] }

const widest_pane = 44
const faint = Style { dim: true }

table evening_color(evening: Evening) -> tui.Color {
  :saturday  => :magenta
  :monday    => :blue
  :wednesday => :cyan
  :friday    => :yellow
}

table voice_style(voice: Voice) -> Style {
  :narrator => Style {}
  :typed    => Style { dim: true }
  :heading  => Style { bold: true }
  :aside    => Style { italic: true }
  :guest    => Style { color: :yellow }
  :refusal  => Style { color: :red, bold: true }
  :success  => Style { color: :green }
}

// This runs again after every key, so the state changes only inside a handler.
pub fn show(edit app: App) {
  ui.intercept_keys(event => {
    match event {
      :key(:tab, :plain) => step_evening(edit app, 1)
      :key(:tab, :shift) => step_evening(edit app, -1)
      else => return false
    }

    true
  })

  ui.row(() => {
    evening_tabs(app.game.evening)
    ui.spacer()
    ui.label("party {app.seed} ", style: faint)
  })

  ui.with_size((columns, _) => ui.row(height: :fill, () => {
    ui.column(width: :fill, () => {
      scene(app.game)
      transcript(app.game)
    })

    obligations(app.game.story, app.game.evening, min(columns * 2 / 5, widest_pane))
  }))

  command_line(edit app)
  ui.label(" Tab next evening · PgUp/PgDn scroll · help · quit", style: faint)
}

fn submit(edit app: App, line: Str) {
  app.game.enter(line)
  ui.scroll_to("story", app.game.transcript.size)
  if app.game.has_quit { ui.quit() }
}

fn step_evening(edit app: App, step: Int) {
  next = Evening.all[(app.game.evening.number() + step).floor_mod(Evening.all.size)]
  submit(edit app, next.name)
}

fn evening_tabs(current: Evening) {
  ui.styled_text(
    runs: Evening.all.map(evening => Run {
      text: if evening == :saturday { " Saturday's party " } else { " {evening.title} " },
      style: Style { color: evening_color(evening), reverse: evening == current },
    }),
    wraps: false,
  )
}

// The house as it stands this evening.
fn scene(game: Game) {
  accent = Style { color: evening_color(game.evening) }
  ui.panel(
    "The house on {game.evening.title}",
    height: :fit,
    padding: (1, 0),
    border_style: accent,
    () => {
      ui.row(() => for room in Room.all { room_tile(game, room, accent) })
      contents(game, "Here", :room(game.room))
      contents(game, "Pockets", :pockets)
    },
  )
}

// A room's name, above whoever is in it.
fn room_tile(game: Game, room: Room, accent: Style) {
  guests = game.story.guests_in(game.evening, room)
  company = if guests.size > 1 {
    "{guests.size} guests"
  } else {
    guests.map(guest => guest.title).join("")
  }

  ui.column(width: :fill, () => {
    ui.label(room.name, style: Style { ..accent, reverse: room == game.room }, align: :center)
    ui.label(company, style: voice_style(:guest), align: :center)
  })
}

fn contents(game: Game, title: Str, spot: Spot) {
  labels = game.story.things_at(game.evening, spot)
    .map(thing => Text(names.name_on(game.story, thing, game.evening).trim_prefix("the ")))
  ui.row(() => {
    ui.label(title, style: faint, width: :fixed(8))
    ui.text(if labels.is_empty() { "–" } else { labels.join(", ") }, width: :fill)
  })
}

fn obligations(story: Story, now: Evening, width: Size) {
  // The title counts the memories that have been heard and haven't come true.
  claim before ui.panel(title) {
    spec left = story.memories.count(
      memory => story.arrived.has(memory.guest) and not memory.is_true(story.week)
    )
    title == if story.is_happy() { "It all came true" } else { "To make happen: {left}" }
  }

  // Nothing is given away of a guest who's still outside.
  claim before obligation(shown, memory) {
    shown == story and story.memories.has(memory) and story.arrived.has(memory.guest)
  }

  claim every memory in story.memories {
    if story.arrived.has(memory.guest) { obligation(memory: memory) called }
  }

  heard = story.heard()
  left = heard.count(memory => not memory.is_true(story.week))
  title = if story.is_happy() { "It all came true" } else { "To make happen: {left}" }
  ui.panel(title, width: :fixed(width), height: :fill, () => {
    ui.scroll("obligations", takes_focus: false, () => agenda(story, heard, now))
    if story.at_the_door() is not none {
      ui.label("♪ The doorbell! (“answer”)", style: Style { color: evening_color(:saturday) })
    }
  })
}

// The memories, each under its evening.
fn agenda(story: Story, memories: [Memory], now: Evening) {
  claim every memory in memories { obligation(memory: memory) called }

  for done, evening in Evening.all {
    invariant every memory in memories {
      if memory.evening.number() < done { obligation(memory: memory) called }
    }

    due = memories.filter(memory => memory.evening == evening)
    if not due.is_empty() { section(story, due, evening, evening == now) }
  }
}

fn section(story: Story, due: [Memory], evening: Evening, is_tonight: Bool) {
  claim every memory in due { obligation(memory: memory) called }

  heading = Style { color: evening_color(evening), bold: true, underline: is_tonight }
  ui.label(evening.title, style: heading)
  for memory in due { obligation(story, memory) }
}

fn obligation(story: Story, memory: Memory) {
  claim before ui.label(mark) { (mark == "✓") == memory.is_true(story.week) }
  claim ui.label called

  is_done = memory.is_true(story.week)
  style = Style { color: if is_done { :green } else { :usual }, dim: is_done }
  ui.row(() => {
    mark = if is_done { "✓" } else if memory.fact is :brought(_) { "◇" } else { "○" }
    ui.label(mark, style: style, width: :fixed(2))
    ui.text(prose.obligation(story, memory), style: style, width: :fill)
  })
}

fn transcript(game: Game) {
  ui.row(padding: (1, 0), () => {
    ui.scroll_list("story", game.transcript.size, follows_end: true, takes_focus: false, at => {
      passage(game.transcript[at])
    })
  })
}

fn passage(shown: Passage) {
  text = if shown.voice == :typed { "\n> {shown.text}" } else { shown.text }
  ui.text(text, style: voice_style(shown.voice))
}

fn command_line(edit app: App) {
  ui.row(() => {
    ui.label(" > ", style: Style { color: evening_color(app.game.evening), bold: true })
    if ui.text_input("command", edit app.draft, history: app.earlier_lines) {
      line = replace(edit app.draft, "")
      if not line.is_blank() { app.earlier_lines.push(line) }
      submit(edit app, line)
    }
  })
}
