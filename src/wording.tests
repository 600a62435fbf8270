// A line does what its words ask, or else nothing. These tests build lines from parts whose meaning
// they know, and judge the game by what becomes of it, so they share nothing with the parser.
import random
import ./forms { Form, Recipe, Verb }
import ./game { Game }
import ./house { Evening, Guest, Room }
import ./meddler { meddled }
import ./playing { check_does_nothing, check_same, play, reply_to, text_of }
import ./walkthrough

fn words_in(text: Str) -> List<Text> { text.words().map(word => Text(word)) }

const giving_verbs = words_in("give hand lend offer")
const moving_verbs = words_in("take get drop put leave place") + ["pick up", "put down"]

pub const making_verbs = Verb.all.map(verb => Text(verb.name))
  + words_in("make break glue fix repair sow float launch cook")

const verbs = giving_verbs
  + moving_verbs
  + making_verbs
  + words_in("quit exit answer door open greet wait z go walk enter visit travel north")
  + words_in("ask talk look examine how use history pencil memories pockets hint help")

const vocabulary = verbs
  + words_in("front bell doorbell game all and to in on with up of from into out some 1 é")
  + Form.all.map(form => form.short_noun())
  + Room.all.map(room => Text(room.name))
  + Evening.all.map(evening => Text(evening.name))
  + Guest.all.map(guest => Text(guest.name))

const quit_alone = "“quit” alone leaves the game. To walk to a room, name it."
const answer_alone = "“answer” alone lets the next guest in."
const press_tab = "To let time pass, name an evening or press Tab."
const to_whom = "To whom? Say “give” with a thing and one guest's name."
const one_place = "Name just one room, or one evening."
const one_room = "Name just one thing, and one room to leave it in."

pub const visit_first =
  "A command is for tonight. Visit the evening first, and then type the command without it."

fn name_the_thing(verb: Str) -> Text {
  "What do you want to {verb}? Name the thing, and not just a guest."
}

fn pick<T: Copy>(options: [T], edit rng: random.Rng) -> T { options[rng.below(options.size)] }

// The same line, with some of what's ignored: capitals, articles, “please” and punctuation.
pub fn dressed(line: Str, edit rng: random.Rng) -> Text {
  var result = ""
  for word in line.words() {
    result.add(pick(["", "", "", "the ", "a ", "an ", "please, "], edit rng))
    result.add(if rng.chance(0.2) { word.upper_ascii() } else { Text(word) })
    result.add(pick([" ", " ", " ", ", ", "! ", " ? ", "... "], edit rng))
  }

  result
}

fn part_played(seed: u32, edit rng: random.Rng) -> Game {
  start = walkthrough.prepare(seed, rng.chance(0.5)).game
  moves = rng.below(30)
  meddled(start, moves, edit rng)
}

test "the game ends just when that's all that the line asks" (seed: u32, luck: u32) {
  var rng = random.new(luck)
  game = part_played(seed, edit rng)
  for word in vocabulary {
    expect play(game, [dressed(word, edit rng)]).has_quit == (word[..] is "quit" | "exit")
    quit = pick(["quit", "exit"], edit rng)
    check_does_nothing(game, dressed("{quit} {word}", edit rng), quit_alone)
    expect not play(game, ["{word} {quit}"]).has_quit
    expect not play(game, ["{word} {pick(vocabulary, edit rng)}"]).has_quit
  }
}

const door_lines = words_in("answer door")
  + ["door", "front door", "bell", "doorbell"].flat_map(it => ["answer {it}", "open {it}"])

test "the door is answered just when that's all that the line asks" (seed: u32, luck: u32) {
  var rng = random.new(luck)
  game = play(walkthrough.prepare(seed).game, ["monday"])
  for line in door_lines {
    answered = play(game, [dressed(line, edit rng)])
    expect answered.evening == :saturday and answered.story.arrived.size == 2
  }

  for word in vocabulary + [""] {
    line = Text("{pick(door_lines + ["open", "greet", "open front"], edit rng)} {word}".trim())
    if not door_lines.has(line) {
      check_does_nothing(game, dressed(line, edit rng), answer_alone)
    }

    check_does_nothing(game, dressed("{pick(["wait", "z"], edit rng)} {word}", edit rng), press_tab)

    // Whatever a line begins with, nobody else comes in unless it's to object.
    other = Text("{word} {pick(["", "door", pick(vocabulary, edit rng)], edit rng)}".trim())
    tried = play(game, [other])
    expect tried.story.arrived.size == 1
      or door_lines.has(other)
      or tried.transcript.any(passage => passage.voice == :refusal)
  }
}

// A part-played party that everyone has come to, on an evening that's picked at random.
fn with_both_gifts(seed: u32, edit rng: random.Rng) -> Game {
  var game = part_played(seed, edit rng)
  while game.story.at_the_door() is not none { game.enter("answer") }
  play(game, [pick(Evening.all, edit rng).name])
}

test "a gift is the one that it's said to be from, and goes to the one guest that it's for" (
  seed: u32,
  luck: u32,
) {
  var rng = random.new(luck)
  game = with_both_gifts(seed, edit rng)
  for origin in game.story.memories {
    :brought(gift) = origin.fact else continue
    noun = pick([origin.form.noun, "present", "gift"], edit rng)
    (name, plain) = ("{noun} from {origin.guest.title}", "{origin.guest.title}'s {noun}")
    for verb in moving_verbs + making_verbs + words_in("examine look how history") {
      check_same(game, dressed("{verb} {name}", edit rng), ["{verb} {plain}"])
    }

    for guest in Guest.all {
      (give, to) = (pick(giving_verbs, edit rng), guest.title)
      for line in ["{give} {to} {name}", "{give} {name} to {to}", "{give} to {to} {name}"] {
        check_same(game, dressed(line, edit rng), ["give {plain} to {to}"])
        for thing, life in play(game, [line]).story.week.things {
          expect life == game.story.week.things[thing]
            or (thing == gift and life.latest().owner == guest)
        }
      }

      other = pick(Guest.all, edit rng).title
      for line in [
        "{give} {name}",
        "{give} {noun} {pick(["of", "from old"], edit rng)} {to}",
        "{give} {to} {name} to {other}",
        "{give} {noun} to {to} {other}",
        "{give} {to} and {other} {plain}",
      ] {
        check_does_nothing(game, dressed(line, edit rng), to_whom)
      }
    }
  }
}

test "nothing is moved, given or changed for just a guest's name" (seed: u32, luck: u32) {
  var rng = random.new(luck)
  game = with_both_gifts(seed, edit rng)
  for guest in game.story.arrived.map(each => each.title) {
    spellings = ["{guest}", "{guest}'s", "{guest}s", "from {guest}", "old {guest}"]
    for verb in moving_verbs + making_verbs {
      endings = match verb[..] {
        "drop" | "put" | "leave" | "place" => ["", " in the hall"]
        _ if making_verbs.has(verb) => ["", " with glue"]
        else => ["", ""]
      }

      line = "{verb} {pick(spellings, edit rng)}{pick(endings, edit rng)}"
      check_does_nothing(game, dressed(line, edit rng), name_the_thing(verb.trim_suffix(" down")))
    }

    for other in game.story.arrived {
      (give, name) = (pick(giving_verbs, edit rng), pick(spellings, edit rng))
      check_does_nothing(game, "{give} {name} to {other.title}", name_the_thing(give))
      check_does_nothing(game, "{give} {other.title} {name}", name_the_thing(give))
    }
  }
}

const evening_phrases = words_in("sat Mon wed weds fri Saturday Wednesday tonight tomorrow later")
  + [
    "on Saturday", "on Monday", "on Wednesday", "on Friday", "at the party", "on Tuesday",
    "(Monday)",
    "on “Friday”", "on Mondays", "for Friday's visit", "next week", "another evening",
  ]

test "a line that would move, give or change something does nothing if it names an evening" (
  seed: u32,
  luck: u32,
) {
  var rng = random.new(luck)
  walkthrough.Walkthrough { game: start, commands } = walkthrough.prepare(seed, rng.chance(0.5))
  var game = copy start
  for step in commands {
    // The solution's own deeds would be done if the evening were overlooked.
    if step.cut(' ') is (_, some(object)) {
      verb = pick(giving_verbs + moving_verbs + making_verbs, edit rng)
      for line in [step, "{step} with glue", "{verb} {object}", "take all", "drop all in hall"] {
        for at in 0..=words_in(line).size {
          var words = words_in(line)
          words.insert(at, pick(evening_phrases, edit rng))
          check_does_nothing(game, dressed(words.join(" "), edit rng), visit_first)
        }
      }
    }

    game.enter(step)
  }
}

test "you and your things go to the one room or evening that's named, or else nowhere" (luck: u32) {
  var rng = random.new(luck)
  game = play(walkthrough.prepare(7).game, ["take all"])
  places = Room.all.map(room => room.name) + Evening.all.map(evening => evening.name)
  for place in places {
    go = pick(["", "go to", "walk back to", "enter", "visit", "travel to"], edit rng)
    check_same(game, dressed("{go} {place}", edit rng), [place])
    check_same(game, "{go} {place} {pick(["again", "evening", place], edit rng)}", [place])
    for other in places.filter(each => each != place) + ["tuesday"] {
      both = "{place} {pick(["", "to", "on", "from", "and needles in"], edit rng)} {other}"
      check_does_nothing(game, dressed("{go} {both}", edit rng), one_place)
      advice = if both.contains("day") { visit_first } else { one_room }
      check_does_nothing(game, "leave {pick(["wool", "all"], edit rng)} in {both}", advice)
    }
  }
}
