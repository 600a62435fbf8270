// How a line is read: it does what its words ask, or else nothing. Each section has examples, and
// then generated lines. Those are built from parts whose meaning is known, and judged by what
// becomes of the game, so they share nothing with the parser. meaning.tests covers which thing or
// recipe the words name.
import random
import ./forms { Form, Verb }
import ./game { Game }
import ./guide
import ./house { Evening, Guest, Room }
import ./meddler { meddled }
import ./playing { all_in, answer_to, check_does_nothing, check_same, play, played, two_gifts }
import ./samples { leave }
import ./walkthrough

fn words_in(text: Str) -> List<Text> { text.words().map(word => Text(word)) }

const giving_verbs = words_in("give hand lend offer")
const moving_verbs = words_in("take get drop put leave place") + ["pick up", "put down"]

pub const making_verbs = Verb.all.map(verb => Text(verb.name))
  + words_in("make break glue fix repair sow float launch cook")

const verbs = giving_verbs
  + moving_verbs
  + making_verbs
  + words_in("quit exit answer door open greet wait z go walk enter visit travel north")
  + words_in("ask talk look examine how use history pencil memories pockets hint help")

const vocabulary = verbs
  + words_in("front bell doorbell game all and to in on with up of from into out some 1 é")
  + Form.all.map(form => form.short_noun())
  + Room.all.map(room => Text(room.name))
  + Evening.all.map(evening => Text(evening.name))
  + Guest.all.map(guest => Text(guest.name))

fn pick<T: Copy>(options: [T], edit rng: random.Rng) -> T { options[rng.below(options.size)] }

// The same line, with some of what's ignored: capitals, articles, “please” and punctuation.
pub fn dressed(line: Str, edit rng: random.Rng) -> Text {
  var result = ""
  for word in line.words() {
    result.add(pick(["", "", "", "the ", "a ", "an ", "please, "], edit rng))
    result.add(if rng.chance(0.2) { word.upper_ascii() } else { Text(word) })
    result.add(pick([" ", " ", " ", ", ", "! ", " ? ", "... "], edit rng))
  }

  result
}

fn part_played(seed: u32, edit rng: random.Rng) -> Game {
  start = walkthrough.prepare(seed, rng.chance(0.5)).game
  moves = rng.below(30)
  meddled(start, moves, edit rng)
}

// ---- Leaving the game ----

const quit_alone = "“quit” alone leaves the game. To walk to a room, name it."

test "“exit study” and “quit knitting” don't end the game" {
  check_does_nothing(
    played("enter study", party: 7),
    each("exit study", "quit knitting", "exit out"),
    quit_alone,
  )
  expect played("enter study, exit study, quit knitting, exit", party: 7).has_quit
}

test "the game ends just when that's all that the line asks" (seed: u32, luck: u32) {
  var rng = random.new(luck)
  game = part_played(seed, edit rng)
  for word in vocabulary {
    expect play(game, [dressed(word, edit rng)]).has_quit == (word[..] is "quit" | "exit")
    quit = pick(["quit", "exit"], edit rng)
    check_does_nothing(game, dressed("{quit} {word}", edit rng), quit_alone)
    expect not play(game, ["{word} {quit}"]).has_quit
    expect not play(game, ["{word} {pick(vocabulary, edit rng)}"]).has_quit
  }
}

// ---- The door ----

const answer_alone = "“answer” alone lets the next guest in."
const press_tab = "To let time pass, name an evening or press Tab."

test "“open the jam”, “greet Priya” and “wait” don't answer the door" {
  monday = "{two_gifts}, monday"
  game = played(monday, party: 7)
  for line in ["open the jam", "greet Priya", "answer Priya", "open", "greet"] {
    check_does_nothing(game, line, answer_alone)
  }

  for line in ["wait", "z", "wait 1 evening"] { check_does_nothing(game, line, press_tab) }

  expect answer_to("{monday}, open the door", party: 7)
    .starts_with("You hurry back to the party.\nAda shakes")
  expect answer_to("{monday}, open the door, answer the doorbell", party: 7)
    .starts_with("Noor steps in")
}

const door_lines = words_in("answer door")
  + ["door", "front door", "bell", "doorbell"].flat_map(it => ["answer {it}", "open {it}"])

test "the door is answered just when that's all that the line asks" (seed: u32, luck: u32) {
  var rng = random.new(luck)
  game = play(walkthrough.prepare(seed).game, ["monday"])
  for line in door_lines {
    answered = play(game, [dressed(line, edit rng)])
    expect answered.evening == :saturday and answered.story.arrived.size == 2
  }

  for word in vocabulary + [""] {
    line = Text("{pick(door_lines + ["open", "greet", "open front"], edit rng)} {word}".trim())
    if not door_lines.has(line) {
      check_does_nothing(game, dressed(line, edit rng), answer_alone)
    }

    check_does_nothing(game, dressed("{pick(["wait", "z"], edit rng)} {word}", edit rng), press_tab)

    // Whatever a line begins with, nobody else comes in unless it's to object.
    other = Text("{word} {pick(["", "door", pick(vocabulary, edit rng)], edit rng)}".trim())
    tried = play(game, [other])
    expect tried.story.arrived.size == 1
      or door_lines.has(other)
      or tried.transcript.any(passage => passage.voice == :refusal)
  }
}

// ---- Guests' names ----

const to_whom = "To whom? Say “give” with a thing and one guest's name."

fn name_the_thing(verb: Str) -> Text {
  "What do you want to {verb}? Name the thing, and not just a guest."
}

test "“the present from Jun” is Jun's jam, and isn't for Jun" {
  giving = "{two_gifts}, give Mabel the present from Jun"
  expect answer_to(giving, party: 7) == answer_to("{two_gifts}, give Jun's jam to Mabel", party: 7)
  expect answer_to(giving, party: 7).ends_with("when you ate Jun's jam. With your fingers!”")
  expect played(giving, party: 7).story.arrived == [:priya, :mabel, :jun, :ada]
  expect answer_to("{giving}, pockets", party: 7) == "You have Mabel's spoon and Jun's jam."
}

test "“from Mabel” never says who gets a thing" {
  check_does_nothing(
    played(two_gifts, party: 7),
    each("give the spoon from Mabel", "give Mabel the spoon to Jun"),
    to_whom,
  )
  expect answer_to("{two_gifts}, give Priya the present from Mabel", party: 7)
    == "You find Priya in the parlour, and hand over Mabel's spoon."
}

test "a guest's name alone isn't their gift" {
  party = played(two_gifts, party: 7)
  check_does_nothing(party, "give Mabel to Priya", name_the_thing("give"))
  check_does_nothing(party, "give Priya to the wool", name_the_thing("give"))
  check_does_nothing(party, "drop Mabel", name_the_thing("drop"))
  monday = played("{two_gifts}, monday", party: 7)
  check_does_nothing(monday, "eat Jun", name_the_thing("eat"))
  expect answer_to("{two_gifts}, monday, eat the jam from Jun", party: 7)
    .starts_with("You eat the jam")
}

// A part-played party that everyone has come to, on an evening that's picked at random.
fn with_both_gifts(seed: u32, edit rng: random.Rng) -> Game {
  var game = part_played(seed, edit rng)
  while game.story.at_the_door() is not none { game.enter("answer") }
  play(game, [pick(Evening.all, edit rng).name])
}

test "a gift is the one that it's said to be from, and goes to the one guest that it's for" (
  seed: u32,
  luck: u32,
) {
  var rng = random.new(luck)
  game = with_both_gifts(seed, edit rng)
  for origin in game.story.memories {
    :brought(gift) = origin.fact else continue
    noun = pick([origin.form.noun, "present", "gift"], edit rng)
    (name, plain) = ("{noun} from {origin.guest.title}", "{origin.guest.title}'s {noun}")
    for verb in moving_verbs + making_verbs + words_in("examine look how history") {
      check_same(game, dressed("{verb} {name}", edit rng), ["{verb} {plain}"])
    }

    for guest in Guest.all {
      (give, to) = (pick(giving_verbs, edit rng), guest.title)
      for line in ["{give} {to} {name}", "{give} {name} to {to}", "{give} to {to} {name}"] {
        check_same(game, dressed(line, edit rng), ["give {plain} to {to}"])
        for thing, life in play(game, [line]).story.week.things {
          expect life == game.story.week.things[thing]
            or (thing == gift and life.latest().owner == guest)
        }
      }

      other = pick(Guest.all, edit rng).title
      for line in [
        "{give} {name}",
        "{give} {noun} {pick(["of", "from old"], edit rng)} {to}",
        "{give} {to} {name} to {other}",
        "{give} {noun} to {to} {other}",
        "{give} {to} and {other} {plain}",
      ] {
        check_does_nothing(game, dressed(line, edit rng), to_whom)
      }
    }
  }
}

test "nothing is moved, given or changed for just a guest's name" (seed: u32, luck: u32) {
  var rng = random.new(luck)
  game = with_both_gifts(seed, edit rng)
  for guest in game.story.arrived.map(each => each.title) {
    spellings = ["{guest}", "{guest}'s", "{guest}s", "from {guest}", "old {guest}"]
    for verb in moving_verbs + making_verbs {
      endings = match verb[..] {
        "drop" | "put" | "leave" | "place" => ["", " in the hall"]
        _ if making_verbs.has(verb) => ["", " with glue"]
        else => ["", ""]
      }

      line = "{verb} {pick(spellings, edit rng)}{pick(endings, edit rng)}"
      check_does_nothing(game, dressed(line, edit rng), name_the_thing(verb.trim_suffix(" down")))
    }

    for other in game.story.arrived {
      (give, name) = (pick(giving_verbs, edit rng), pick(spellings, edit rng))
      check_does_nothing(game, "{give} {name} to {other.title}", name_the_thing(give))
      check_does_nothing(game, "{give} {other.title} {name}", name_the_thing(give))
    }
  }
}

// ---- A command is for tonight ----

pub const visit_first =
  "A command is for tonight. Visit the evening first, and then type the command without it."

test "a scarf that's to be knitted on Monday isn't knitted on Saturday" {
  line = each(
    "knit scarf with needles on monday",
    "knit scarf on monday",
    "knit scarf with needles on saturday",
  )
  check_does_nothing(walkthrough.prepare(7).game, line, visit_first)
  expect answer_to("{line}, monday, knit scarf with needles", party: 7)
    .ends_with("knit until there's a scarf.")
}

test "naming the right evening in a hazy party isn't a slip" {
  painting = "paint portrait with brush on monday"
  check_does_nothing(played("{all_in}, study", party: 7, is_hazy: true), painting, visit_first)
  solution = walkthrough.prepare(7).commands[4..].join(", ")
  expect answer_to("{all_in}, study, {painting}, {solution}", party: 7, is_hazy: true)
    .contains("You never put a foot wrong.")
}

const evening_phrases = words_in("sat Mon wed weds fri Saturday Wednesday tonight tomorrow later")
  + [
    "on Saturday", "on Monday", "on Wednesday", "on Friday", "at the party", "on Tuesday",
    "(Monday)",
    "on “Friday”", "on Mondays", "for Friday's visit", "next week", "another evening",
  ]

test "a line that would move, give or change something does nothing if it names an evening" (
  seed: u32,
  luck: u32,
) {
  var rng = random.new(luck)
  walkthrough.Walkthrough { game: start, commands } = walkthrough.prepare(seed, rng.chance(0.5))
  var game = copy start
  for step in commands {
    // The solution's own deeds would be done if the evening were overlooked.
    if step.cut(' ') is (_, some(object)) {
      verb = pick(giving_verbs + moving_verbs + making_verbs, edit rng)
      for line in [step, "{step} with glue", "{verb} {object}", "take all", "drop all in hall"] {
        for at in 0..=words_in(line).size {
          var words = words_in(line)
          words.insert(at, pick(evening_phrases, edit rng))
          check_does_nothing(game, dressed(words.join(" "), edit rng), visit_first)
        }
      }
    }

    game.enter(step)
  }
}

// ---- One room or evening ----

const one_place = "Name just one room, or one evening."
const one_room = "Name just one thing, and one room to leave it in."

test "a line with two evenings or rooms in it asks for one" {
  game = walkthrough.prepare(7).game
  for line in ["go from monday to friday", "study on monday", "go from the garden to the hall"] {
    check_does_nothing(game, line, one_place)
  }

  check_does_nothing(game, "leave wool in study and needles in garden", one_room)
}

test "you and your things go to the one room or evening that's named, or else nowhere" (luck: u32) {
  var rng = random.new(luck)
  game = play(walkthrough.prepare(7).game, ["take all"])
  places = Room.all.map(room => room.name) + Evening.all.map(evening => evening.name)
  for place in places {
    go = pick(["", "go to", "walk back to", "enter", "visit", "travel to"], edit rng)
    check_same(game, dressed("{go} {place}", edit rng), [place])
    check_same(game, "{go} {place} {pick(["again", "evening", place], edit rng)}", [place])
    for other in places.filter(each => each != place) + ["tuesday"] {
      both = "{place} {pick(["", "to", "on", "from", "and needles in"], edit rng)} {other}"
      check_does_nothing(game, dressed("{go} {both}", edit rng), one_place)
      advice = if both.contains("day") { visit_first } else { one_room }
      check_does_nothing(game, "leave {pick(["wool", "all"], edit rng)} in {both}", advice)
    }
  }
}

// ---- “All” and “everything” ----

test "everything can be left in a named room, but can't be given at once" {
  giving = "take all, give all to Priya"
  expect answer_to(giving, party: 7) == "Give one thing at a time."
  leaving = "{giving}, leave everything in garden"
  expect answer_to(leaving, party: 7)
    == "You leave the wool in the garden.\nYou leave the needles in the garden."
  expect played(leaving, party: 7).room == :garden
}

test "every verb that moves things understands “all” and “everything”" (
  seed: u32,
  luck: u32,
  moves: u8,
  room: Room?,
) {
  var rng = random.new(luck)
  game = meddled(walkthrough.prepare(seed).game, moves, edit rng)
  one_by_one = game.story.things_at(game.evening, :pockets)
    .map(thing => guide.final_command(game.story, leave(game.evening, thing, room else game.room)))
  place = if room is some(named) { " in the {named.name}" } else { "" }
  guest = game.story.memories[rng.below(game.story.memories.size)].guest.title
  for all in ["all", "everything"] {
    for dropping in [
      "drop {all}",
      "leave {all}",
      "place {all}",
      "put down {all}",
      "put {all} down",
    ] {
      if one_by_one.is_empty() {
        check_does_nothing(game, dropping + place, "You have nothing in your pockets.")
      } else {
        check_same(game, dropping + place, one_by_one)
      }
    }

    for taking in ["take {all}", "get {all}", "pick up {all}", "pick {all} up"] {
      check_same(game, taking, ["take all"])
    }

    for verb in ["give", "hand", "lend", "offer"] {
      check_does_nothing(game, "{verb} {all} to {guest}", "Give one thing at a time.")
      check_does_nothing(game, "{verb} {guest} {all}", "Give one thing at a time.")
    }
  }
}
