// Splits a typed line into words. There are two ways, which differ on purpose:
// - `words_to_interpret` is for finding what a line asks. It forgives synonyms and fillers, and it
//   keeps “Jun's” and “-1” whole.
// - `words_to_check` is for a rule that must overlook no word, such as that “quit” is all that a
//   line says. It keeps the “out” of “exit out”, and it finds the evening in “(Monday)”.
// Both are in lower case, and leave out articles and “please”.
import ./house { Guest }

const ignored = ["the", "a", "an", "please"]
const separators = ascii_set_where(c => not c.is_letter() and not c.is_digit())

table usual_word(word: Str) -> Str? {
  "knife"                 => "penknife"
  "paintbrush"            => "brush"
  "yarn"                  => "wool"
  "needle"                => "needles"
  "stick"                 => "sticks"
  "bulb"                  => "bulbs"
  "tulip" or "flowers"    => "tulips"
  "bread"                 => "loaf"
  "pot"                   => "teapot"
  "picture" or "painting" => "portrait"
  "parlor" or "lounge"    => "parlour"
  "outside"               => "garden"
  else                    => none
}

pub fn words_to_interpret(line: Str) -> List<Text> {
  var words = line.lower_ascii()
    .replace("’", "'")
    .replace("picture hook", "hook")  // It's scenery, though "picture" alone is the portrait.
    .words()
    .map(word => Text(word.trim_chars(ascii_set(".,!?;\""))))
    .map(word => Text(usual_word(word) else word))
  mark_owners(edit words)
  words.retain(word => not is_ignored(word) and not is_filler(word))
  words
}

// The Jun of "from Jun" or "of Jun" becomes "jun's", so as not to be taken for the one who gets the
// thing.
fn mark_owners(edit words: [Text]) {
  var says_whose = false
  for edit word in words {
    match word[..] {
      "from" | "of" => says_whose = true
      "to" => says_whose = false
      else => if says_whose and is_guest(word) { word.add("'s") }
    }
  }
}

pub fn is_guest(word: Str) -> Bool { Guest.from_name(word) is not none }

fn is_filler(word: Str) -> Bool { word is "from" | "of" | "some" | "into" | "out" }

fn is_ignored(word: Str) -> Bool { word.is_empty() or ignored.has(word) }

pub fn words_to_check(line: Str) -> List<Text> { at_punctuation(line.lower_ascii()) }

// The words between the text's spaces and punctuation marks, of whatever kind.
pub fn at_punctuation(take text: Text) -> List<Text> {
  for mark in ["‘", "’", "“", "”", "…", "–", "—"] {
    if text.contains(mark) { text = text.replace(mark, " ") }
  }

  text.split_in(separators).map(word => Text(word)).filter(word => not is_ignored(word))
}
