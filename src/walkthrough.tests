import random
import ./clues
import ./deduction
import ./forms { Form }
import ./history { Spot }
import ./house { Evening, Guest, Room }
import ./meddler { meddle, meddled }
import ./memory { Memory }
import ./names
import ./passage { Passage }
import ./playing { check_does_nothing, check_same, play, reply_to, said_since }
import ./prose
import ./samples { give, leave, make, story_of }
import ./week { Act }

test "a party's own commands complete it, with nothing refused or misunderstood" (seed: Seed) {
  Walkthrough { game: start, commands } = prepare(seed)
  var game = copy start
  for line in commands {
    expect not game.story.is_happy()
    game.enter(line)
  }

  expect game.story.is_happy()
  expect not game.transcript[start.transcript.size..].any(
    passage => passage.voice is :refusal | :aside
  )
}

test "a hazy party has the plain one's house, memories and solution" (seed: Seed) {
  (plain, hazy) = (prepare(seed), prepare(seed, is_hazy: true))
  expect hazy.game.story.is_hazy() and not plain.game.story.is_hazy()
  expect hazy.game.story.week == plain.game.story.week
  expect hazy.game.story.memories == plain.game.story.memories
  expect hazy.commands == plain.commands
}

test "commands that stop short don't complete a party" {
  Walkthrough { game, commands } = prepare(1)
  expect not completes(game, commands[..commands.size - 1])
}

// What a player would find on this evening: each object's form, readiness and place.
fn snapshot(story: Story, evening: Evening) -> List<(Form, Bool, Spot?)> {
  story.week.things.map(life => {
    (life.stage_on(evening).form, life.stage_on(evening).is_ripe(evening), life.spot_on(evening))
  })
}

fn check_command(before: Game, after: Game) {
  said = after.transcript[before.transcript.size..]
  for memory in before.story.memories {
    expect after.story.memories.has(memory)
    if memory.is_true(before.story.week) { expect memory.is_true(after.story.week) }
  }

  for evening in Evening.all[..before.evening.number()] {
    expect snapshot(after.story, evening) == snapshot(before.story, evening)
  }

  // "take all" can take one thing and be refused another.
  if said.find_where(passage => passage.voice == :refusal) is some(at) {
    expect said[0].text == "take all" or after.story.week == before.story.week
    quote = said[at + 1].text
    expect quote.starts_with("You: “On ")
      or after.story.heard().any(memory => prose.quote(after.story, memory) == quote)
  }

  fulfilled = after.story.memories.filter(
    memory => after.story.is_fulfilled(memory) and not before.story.is_fulfilled(memory)
  )
  ticks = said.filter(passage => passage.voice == :success and passage.text.starts_with("✓ "))
  expect ticks.map(tick => Text(tick.text.cut('\'').0))
    == fulfilled.map(memory => "✓ {memory.guest.title}")

  expect said.any(passage => passage.text.starts_with("The End."))
    == (after.story.is_happy() and not before.story.is_happy())
}

// Everything that was made had a tool, which was made no later and given away no earlier.
fn check_tools(story: Story) {
  for life in story.week.things {
    for made in life.stages[1..].filter(stage => stage.owner is none) {
      tool = made.form.tool() else continue
      day = made.since.number()
      expect story.week.things.any(other => {
        other.stages.any(stage => stage.form == tool and stage.since.number() <= day)
          and other.stages.all(stage => stage.owner is none or stage.since.number() >= day)
      })
    }
  }
}

test "however a player meddles, the rules hold, and the hints then finish the story" (
  seed: Seed,
  luck: u32,
  moves: u8,
  is_hazy: Bool,
) {
  var game = prepare(seed, is_hazy).game, rng = random.new(luck)
  for _ in 0..moves {
    before = copy game
    game.enter(meddle(game, edit rng))
    check_command(before, game)
  }

  hinted_from = game.transcript.size
  for _ in 0..200 {
    game.enter(guide.hint(game.story, game.position()) else break)
  }

  // No hint is refused or misunderstood.
  for passage in game.transcript[hinted_from..] {
    expect passage.voice is not :refusal | :aside or passage.text.contains("doorbell is ringing")
  }

  expect game.story.is_happy()
  check_tools(game.story)
}

// Every act on this evening that a player could ask for: its object is known, and its guest is in.
fn acts_on_offer(story: Story, evening: Evening) -> List<Act> {
  guests = Room.all.flat_map(room => story.guests_in(evening, room))
  story.week.ids().filter(thing => story.has_appeared(thing)).flat_map(thing => {
    products = story.week.things[thing].stage_on(evening).form
      .products()
      .filter(
        form => form.tool().map(tool => not story.tools_on(evening, tool).is_empty()) else true
      )
    products.map(form => make(evening, thing, form))
      + guests.first_items(2).map(guest => give(evening, thing, guest))
      + [leave(evening, thing, :hall)]
  })
}

test "whatever the story allows can be typed, and is then done" (seed: Seed, luck: u32, moves: u8) {
  var rng = random.new(luck)
  start = meddled(prepare(seed).game, moves % 64, edit rng)
  for act in acts_on_offer(start.story, Evening.all[rng.below(Evening.all.size)]) {
    var story = copy start.story
    if story.attempt(act) != :done { continue }
    var game = copy start
    for _ in 0..6 {
      game.enter(guide.preparation(game.story, game.position(), act) else break)
    }

    game.enter(guide.final_command(game.story, act))
    expect game.story.week.things[act.thing] == story.week.things[act.thing]
  }
}

// Whether a player could work out these memories' evenings from the words of these guests.
fn can_work_out(story: Story, speakers: [Guest], wanted: [Memory]) -> Bool {
  var said = List<clues.Clue>()
  for at, memory in story.memories {
    if speakers.has(memory.guest) {
      said.append(deduction.read_clues(story, at, prose.quote(story, memory)))
    }
  }

  found = deduction.ways(story.memories[0].evening, story.memories.size, said)
  wanted.all(memory => story.memories.find(memory) is some(at) and deduction.agree_on(found, at))
}

test "a hazy party judges an act as the plain one does, and lets in just the guests that it takes" (
  seed: Seed,
  luck: u32,
) {
  var plain = prepare(seed).game.story, hazy = prepare(seed, is_hazy: true).game.story
  var rng = random.new(luck)
  for _ in 0..rng.below(4) {
    plain.answer_door()
    hazy.answer_door()
  }

  for _ in 0..12 {
    acts = acts_on_offer(plain, Evening.all[rng.below(Evening.all.size)])
    act = acts[rng.below(acts.size)]
    var judged = copy plain, tried = copy hazy
    outcome = tried.attempt(act)
    expect outcome == judged.attempt(act) and tried.week == judged.week
    if outcome == :done {
      expect tried.arrived == hazy.arrived
      (plain, hazy) = (judged, tried)
      continue
    }

    while not outcome.quoted().is_empty()
        and not can_work_out(hazy, judged.arrived, outcome.quoted()) {
      expect judged.at_the_door() is not none
      judged.answer_door()
    }

    expect tried.arrived == judged.arrived
  }
}

test "a hazy hint is the plain one, once the player could work out all that's been heard" (
  seed: Seed,
) {
  var plain = prepare(seed).game, hazy = prepare(seed, is_hazy: true).game
  while plain.story.at_the_door() is not none {
    plain.enter("answer")
    hazy.enter("answer")
    is_clear = can_work_out(hazy.story, hazy.story.arrived, hazy.story.heard())
    expect guide.hint(hazy.story, hazy.position())
      == if is_clear { guide.hint(plain.story, plain.position()) } else { "answer" }
  }
}

// A guest's words, or a line of what's still to come, names an evening only to deny it or for the
// scarf.
fn check_gives_nothing_away(said: Passage) {
  is_quote = said.voice == :guest and not said.text.starts_with("You: ")
  if not is_quote and not said.text.starts_with("○") { return }
  is_scarf = said.text.contains("Thank you for the scarf!")
    or (not is_quote and said.text.ends_with(" the scarf."))
  for day in ["Monday", "Wednesday", "Friday"] {
    expect is_scarf or not said.text.replace("It wasn't {day}.", "").contains(day)
  }
}

test "however a player meddles, no quote or history names a hazy evening, or goes by one" (
  seed: Seed,
  luck: u32,
  moves: u8,
) {
  var rng = random.new(luck)
  var game = meddled(prepare(seed, is_hazy: true).game, moves % 64, edit rng)
  game = play(game, ["party", "memories"])
  story = copy game.story
  for guest in story.arrived { game.enter("ask {guest.name}") }
  for thing, life in story.week.things {
    if story.origin_of(thing) is not none { continue }
    asked = play(game, ["history {life.stages[0].form.noun}"])
    said = said_since(game, asked)
    game = asked

    // What's to come for the object is in the order heard.
    to_come = story.arrived
      .flat_map(guest => story.memories.filter(each => each.guest == guest and each.thing == thing))
      .filter(memory => not memory.is_true(story.week))
      .map(memory => "{prose.obligation(story, memory)}.")
    expect said
        .filter_map(line => line.text.cut_text(": ").1.map(rest => Text(rest)))
        .filter(line => to_come.has(line))
      == to_come
  }

  for said in game.transcript { check_gives_nothing_away(said) }
}

test "every verb that moves things understands “all” and “everything”" (
  seed: Seed,
  luck: u32,
  moves: u8,
  room: Room?,
) {
  var rng = random.new(luck)
  game = meddled(prepare(seed).game, moves, edit rng)
  one_by_one = game.story.things_at(game.evening, :pockets)
    .map(thing => guide.final_command(game.story, leave(game.evening, thing, room else game.room)))
  place = if room is some(named) { " in the {named.name}" } else { "" }
  guest = game.story.memories[rng.below(game.story.memories.size)].guest.title
  for all in ["all", "everything"] {
    for dropping in [
      "drop {all}",
      "leave {all}",
      "place {all}",
      "put down {all}",
      "put {all} down",
    ] {
      if one_by_one.is_empty() {
        check_does_nothing(game, dropping + place, "You have nothing in your pockets.")
      } else {
        check_same(game, dropping + place, one_by_one)
      }
    }

    for taking in ["take {all}", "get {all}", "pick up {all}", "pick {all} up"] {
      check_same(game, taking, ["take all"])
    }

    for verb in ["give", "hand", "lend", "offer"] {
      check_does_nothing(game, "{verb} {all} to {guest}", "Give one thing at a time.")
      check_does_nothing(game, "{verb} {guest} {all}", "Give one thing at a time.")
    }
  }
}

// What a guest has mentioned is either described, or said to be with a guest who's still outside.
fn check_mentioned(game: Game, memory: Memory) {
  name = names.with_article(game.story, memory.thing, memory.form.noun)
  if game.story.has_appeared(memory.thing) {
    for verb in ["how", "history"] { expect reply_to(game, "{verb} {name}")[0].voice == :narrator }

    return
  }

  origin = game.story.origin_of(memory.thing) else panic("only a gift can be absent")
  advice = "{origin.guest.title} is still outside, with the {origin.form.noun}. Type “answer”."
  for verb in ["how", "history", "take", "drop", "give Ada", memory.form.recipe().verb.name] {
    check_does_nothing(game, "{verb} {name}", advice)
  }
}

test "whatever a guest mentions can be asked about, in whatever order the guests come in" (
  seed: Seed,
  luck: u32,
) {
  // Guests come to the door in the order of their first memories.
  var rehearsed = party.generate(seed), rng = random.new(luck)
  rng.shuffle(edit rehearsed.memories)
  var game = Game.new(story_of(rehearsed.week, rehearsed.memories))
  while game.story.at_the_door() is not none {
    game.enter("answer")
    for memory in game.story.heard() { check_mentioned(game, memory) }
  }
}

test "so can whatever a clue mentions" (seed: Seed) {
  var game = prepare(seed, is_hazy: true).game
  while game.story.at_the_door() is not none {
    game.enter("answer")
    for clue in game.story.heard().flat_map(memory => game.story.clues_of(memory)) {
      if clue.other() is some(at) { check_mentioned(game, game.story.memories[at]) }
    }
  }
}

// The names of what's yours this evening, among the known things that began as this form's makings.
fn makings_in_hand(game: Game, form: Form) -> List<Text> {
  story = game.story
  story.week.ids()
    .filter(thing => {
      life = story.week.things[thing]
      story.has_appeared(thing)
        and life.spot_on(game.evening) is not none
        and form.recipe().source.lineage().has(life.stages[0].form)
    })
    .map(thing => names.name_on(story, thing, game.evening))
}

test "“all you have” is just what you have toward the recipe" (seed: Seed, luck: u32, moves: u8) {
  var rng = random.new(luck)
  game = meddled(prepare(seed).game, moves, edit rng)
  for form in Form.all.filter(each => each.source() is not none) {
    reply = reply_to(game, "{form.recipe().verb.name} {form.object_noun()}")[0].text
    listed = reply.cut_text("all you have is ").1 else continue
    expect listed == "{names.series(makings_in_hand(game, form))}."
  }
}

test "a stray word beside a thing's name gets a question about that thing, and changes nothing" (
  seed: Seed,
  luck: u32,
  moves: u8,
) {
  var rng = random.new(luck)
  game = meddled(prepare(seed).game, moves % 64, edit rng)
  strays = ["quickly", "for me", "can we", "on Monday", "and so on"]
  for thing in game.story.week.ids().filter(id => game.story.has_appeared(id)) {
    first = game.story.week.things[thing].stages[0].form
    for form in [first] + first.descendants() {
      stray = strays[rng.below(strays.size)]
      name = if rng.chance(0.5) { "{form.noun} {stray}" } else { "{stray} {form.noun}" }
      noun = form.noun.words().last() else panic("every form has a noun")
      for verb in ["how", "history", "take", "drop", "give Ada", "make", "eat"] {
        advice = if stray == "on Monday" and verb is not "how" | "history" {
          "A command is for tonight. Visit the evening first, and then type the command without it."
        } else {
          "Do you mean the {noun}? Name just one thing, with no other words."
        }

        check_does_nothing(game, "{verb} {name}", advice)
      }
    }
  }
}

test "no typed line upsets the game" (seed: Seed, verb: u8, rest: Text) {
  verbs = ["", "take", "drop", "give ada", "make", "knit", "examine", "history", "go"]
  var game = prepare(seed).game
  game.enter("{verbs[verb % verbs.size]} {rest}")
  expect game.transcript.last()?.voice != :typed or game.has_quit
}
