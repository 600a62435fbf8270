// Turns a typed line into a command. It knows words, but not what's in the house.
import ./house { Evening, Room }

pub type Command =
  | walk(Room)
  | travel(Evening)
  | look
  | help
  | quit
  | unclear(Text)  // with what to tell the player

const fillers = ["the", "a", "an", "some", "please"]

// The line's words in lower case, without articles or punctuation.
pub fn words_of(line: Str) -> List<Text> {
  line.lower_ascii()
    .replace("’", "'")
    .words()
    .map(word => Text(word.trim_chars(ascii_set(".,!?;\""))))
    .filter(word => not word.is_empty() and not fillers.has(word))
}

fn evening_named(word: Str) -> Evening? {
  if word == "party" { return :saturday }
  Evening.all.first_where(evening => word.size >= 3 and evening.name.starts_with(word))
}

fn room_named(word: Str) -> Room? {
  match word {
    "parlor" | "lounge" => :parlour
    "outside" => :garden
    else => Room.from_name(word)
  }
}

fn parse_destination(words: [Text]) -> Command? {
  for word in words {
    if evening_named(word) is some(evening) { return :travel(evening) }
    if room_named(word) is some(room) { return :walk(room) }
  }

  none
}

const where_to = "Name a room (hall, parlour, kitchen, study, garden) or an evening (party, Monday, Wednesday, Friday)."

pub fn parse(line: Str) -> Command {
  words = words_of(line)
  verb = words.first() else return :look
  rest = words[1..]
  match verb[..] {
    "go" | "walk" | "enter" | "visit" | "travel" => parse_destination(rest) else :unclear(where_to)
    "n" | "s" | "e" | "w" | "north" | "south" | "east" | "west" => :unclear(where_to)
    "look" | "l" => :look
    "help" => :help
    "quit" | "exit" => :quit
    else =>
      parse_destination(words[..1]) else :unclear("You don't know how to “{verb}”. Try “help”.")
  }
}
