// Turns a typed line into a command. If it can't, it fails with Advice. It knows words, but not
// what's in the house.
import ./advice { Advice }
import ./forms { Verb }
import ./house { Evening, Guest, Room }
import ./split { is_guest, words_to_check, words_to_interpret }

// The words that name an object. There's at least one.
pub type Words = List<Text>

pub type Command =
  | walk(Room)
  | travel(Evening)
  | pick_up(Words)
  | pick_up_all
  | drop(Words, Room?)
  | drop_all(Room?)
  | give(Words, Guest)
  | make(Verb?, Words, List<Text>)  // "make" itself has no verb. The list is what follows "with".
  | answer_door
  | examine(Words)
  | history(Words)
  | look
  | recall
  | ask(Guest)
  | pencil(Int, Evening?)  // With no evening, it rubs the guess out.
  | inventory
  | hint
  | help
  | quit

pub fn parse(line: Str) -> Command {
  claim (succeeds and result == :quit) == (words_to_check(line) is ["quit" | "exit"])
  claim if succeeds and result == :answer_door {
    every word in words_to_check(line) {
      word[..] is "answer" | "open" | "front" | "door" | "bell" | "doorbell"
    }
  }

  // Leaving and answering the door can't be undone, so each has to be all that the line says.
  all_words = words_to_check(line)
  match all_words {
    ["quit" | "exit"] => :quit
    ["answer" | "door"] => :answer_door
    ["answer" | "open", "door" | "bell" | "doorbell"] => :answer_door
    ["answer" | "open", "front", "door"] => :answer_door
    else => parse_sentence(words_to_interpret(line), all_words)
  }
}

fn parse_sentence(words: [Text], all_words: [Text]) -> Command {
  verb = words.first() else return :look
  if parse_standing_still(words) is some(command) { return command }

  // What's left moves you or a thing. “Monday, knit scarf” mustn't do either.
  check_is_for_tonight(words, all_words)
  if action_named(verb) is some(action) { return parse_action(action, words) }
  match verb[..] {
    "go" | "walk" | "enter" | "visit" | "travel" => parse_going(words[1..])
    _ if destination_named(verb) is not none => parse_going(words)
    "n" | "s" | "e" | "w" | "north" | "south" | "east" | "west" => fail Advice { text: where_to }
    else => fail Advice { text: "You don't know how to “{verb}”. Try “help”." }
  }
}

// The commands that move neither you nor a thing, or none if the line doesn't begin as one.
fn parse_standing_still(words: [Text]) -> Command? {
  rest = words[1..]
  match words[0][..] {
    "answer" | "door" | "open" | "greet" => fail Advice {
      text: "“answer” alone lets the next guest in.",
    }
    "quit" | "exit" => fail Advice {
      text: "“quit” alone leaves the game. To walk to a room, name it.",
    }
    "wait" | "z" => fail Advice { text: "To let time pass, name an evening or press Tab." }
    "memories" | "remember" | "todo" | "m" => :recall
    "ask" | "talk" | "examine" | "x" | "look" if guests_named(rest) is [guest, ..] => :ask(guest)
    "ask" | "talk" => fail Advice { text: "Name a guest, as in “ask Ada”." }
    "look" | "l" if rest is [] | ["around"] => :look
    "look" | "l" | "examine" | "x" | "how" | "use" => :examine(topic(words))
    "history" | "trace" => :history(parse_name("trace", rest))
    "pencil" => parse_pencil(rest) else fail Advice { text: how_to_pencil }
    "inventory" | "i" | "pockets" => :inventory
    "hint" => :hint
    "help" => :help
    else => none
  }
}

// A way to move, give or change a thing.
type Action = taking | dropping | giving | making(Verb?)

// A verb that's listed here is both parsed as an action and held to `check_is_for_tonight`.
table action_named(word: Str) -> Action? {
  "take" or "get"                       => :taking
  "drop" or "put" or "leave" or "place" => :dropping
  "give" or "hand" or "lend" or "offer" => :giving
  "make"                                => :making(none)
  "break"                               => :making(:smash)
  "glue" or "fix" or "repair"           => :making(:mend)
  "sow"                                 => :making(:plant)
  "float" or "launch"                   => :making(:sail)
  "cook"                                => :making(:boil)
  else                                  => Verb.from_name(word).map(verb => Action.making(verb))
}

fn parse_action(action: Action, words: [Text]) -> Command {
  match action {
    :taking => taking(parse_target(words[0], words[1..]))
    :making(some(:pick)) if words.has("up") => taking(parse_target("pick up", words[1..]))
    :dropping => parse_dropping(words)
    :giving => parse_giving(words)
    :making(verb) => parse_making(verb, words)
  }
}

fn check_is_for_tonight(words: [Text], all_words: [Text]) {
  if words.any(word => action_named(word) is not none) and names_an_evening(all_words) {
    fail Advice {
      text: "A command is for tonight. Visit the evening first, and then type the command without it.",
    }
  }
}

fn parse_evening(word: Str) -> Evening? {
  if word == "party" { return :saturday }
  Evening.all.first_where(evening => word.size >= 3 and evening.name.starts_with(word))
}

// Ways to say when, besides the names that take you to an evening.
const other_times = [
  "sunday", "tuesday", "tue", "thursday", "thu", "thur", "tonight", "today",
  "tomorrow", "yesterday", "earlier", "later", "evening", "night", "day", "week", "weekend",
]

fn names_an_evening(words: [Text]) -> Bool {
  // A recipe's closing "wait 1 evening" doesn't say when to begin.
  end = if words.last_items(3) is ["wait", _, "evening" | "evenings"] {
    words.size - 1
  } else {
    words.size
  }

  words[..end].any(word => {
    singular = word.trim_suffix("s")
    parse_evening(singular) is not none or other_times.has(singular)
  })
}

fn guests_named(words: [Text]) -> List<Guest> { words.filter_map(word => Guest.from_name(word)) }

fn destination_named(word: Str) -> Command? {
  if parse_evening(word) is some(evening) { return :travel(evening) }
  :walk(try Room.from_name(word))
}

const where_to = "Name a room (hall, parlour, kitchen, study, garden) or an evening (party, Monday, Wednesday, Friday)."

fn parse_going(words: [Text]) -> Command {
  destination = words.filter_map(word => destination_named(word)).first()
    else fail Advice { text: where_to }

  // A second place may be a synonym, as “lounge” is, or be hidden by punctuation, as “(Monday)” is.
  others = words.flat_map(word => split.at_punctuation(word)).filter(word => {
    destination_named(word) != destination and word[..] is not "evening" | "night" | "tonight"
  })

  if names_an_evening(others) or others.any(word => Room.from_name(word) is not none) {
    fail Advice { text: "Name just one room, or one evening." }
  }

  destination
}

// The words of an object's name, without the "up" of "pick up" or the "down" of "put down". Whose
// it is comes first, since a reply may repeat the name.
fn parse_name(verb: Str, words: [Text]) -> Words {
  name = words.filter(word => word[..] is not "up" | "down")
  if name.is_empty() { fail Advice { text: "What do you want to {verb}?" } }
  name.sorted_by(word => not word.ends_with("'s"))
}

// "Jun" and "Jun's" can help to name a gift, but aren't enough for doing something to it.
fn check_not_just_a_guest(verb: Str, name: [Text]) {
  if name.any(word => mentions_guest(word))
      and name.all(word => mentions_guest(word) or word[..] is "old" | "back") {
    fail Advice { text: "What do you want to {verb}? Name the thing, and not just a guest." }
  }
}

fn mentions_guest(word: Str) -> Bool { is_guest(word.trim_suffix("s").trim_suffix("'")) }

// The name of what's to be moved, given or changed.
fn parse_target(verb: Str, words: [Text]) -> Words {
  name = parse_name(verb, words)
  check_not_just_a_guest(verb, name)
  name
}

fn parse_making(verb: Verb?, words: [Text]) -> Command {
  at = words.find("with") else return :make(verb, parse_target(words[0], words[1..]), [])
  :make(verb, parse_target(words[0], words[1..at]), words[at + 1..])
}

fn means_all(name: Words) -> Bool { name is ["all" | "everything"] }

fn taking(take name: Words) -> Command {
  if means_all(name) { :pick_up_all } else { :pick_up(name) }
}

fn dropping(take name: Words, room: Room?) -> Command {
  if means_all(name) { :drop_all(room) } else { :drop(name, room) }
}

fn parse_dropping(words: [Text]) -> Command {
  at = words.find("in") else return dropping(parse_target(words[0], words[1..]), none)
  room = Room.from_name(words[words.size - 1]) else fail Advice { text: "In which room?" }
  if words[at..].any(word => Room.from_name(word) is some(other) and other != room) {
    fail Advice { text: "Name just one thing, and one room to leave it in." }
  }

  dropping(parse_target(words[0], words[1..at]), room)
}

const to_whom = "To whom? Say “give” with a thing and one guest's name."

// Takes both "give Ada the scarf" and "give the scarf to Ada".
fn parse_giving(words: [Text]) -> Command {
  at = words.find_last_where(word => is_guest(word)) else fail Advice { text: to_whom }

  // In "give Ada to the scarf", Ada is where the thing should be.
  if words.find("to") is some(to) { check_not_just_a_guest(words[0], words[1..to]) }
  rest = (words[1..at] + words[at + 1..]).filter(word => word[..] is not "to" | "back")
  name = parse_target(words[0], rest)
  [guest] = guests_named(words) else fail Advice { text: to_whom }
  if means_all(name) { fail Advice { text: "Give one thing at a time." } }
  :give(name, guest)
}

const how_to_pencil = "In a hazy party, “pencil 4 friday” guesses that memory 4 was on Friday, and “pencil 4” rubs that out. Guess Monday, Wednesday or Friday."

fn parse_pencil(words: [Text]) -> Command? {
  number = try (try words.first()).to_int()
  match words[1..] {
    [] => :pencil(number, none)
    [day] => :pencil(number, try parse_evening(day))
    else => none
  }
}

fn is_verb(word: Str) -> Bool { Verb.from_name(word) is not none }

// Cuts a question such as "how do I knit the scarf" down to its object.
fn topic(question: [Text]) -> Words {
  start = match question {
    ["how", "to", verb, ..] if is_verb(verb) => 3
    ["how", "do", "i", verb, ..] if is_verb(verb) => 4
    else => 1
  }

  words = question[start..].filter(word => word[..] is not "at" | "to" | "do" | "i" | "make")
  name = parse_name("look into", words)

  // A verb with no other word is itself the name, as in "look at the fire".
  if name.all(word => is_verb(word)) { name } else { name.filter(word => not is_verb(word)) }
}
