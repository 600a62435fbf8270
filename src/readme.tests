// README.md's examples run as it shows them.
import ./playing { answer_to, played }
import ./walkthrough

const readme: [u8] = embed "../README.md"

// The text's words, since README.md wraps its lines.
fn unwrapped(text: Str) -> Text { text.words().list().join(" ") }

test "README.md's example is how party 7 goes" {
  text = readme.utf8() else panic("it isn't text")
  example = (text.cut_text("```text\n").1 else panic("it has no example")).cut_text("```").0
  commands = example.lines().filter_map(line => line.strip_prefix("> "))
  opening = walkthrough.prepare(7).game.transcript.size
  shown = played(commands.join(","), party: 7).transcript[opening..].map(passage => {
    if passage.voice == :typed { "> {passage.text}" } else { passage.text }
  })

  expect commands.size == 6 and unwrapped(shown.join(" ")) == unwrapped(example)
}

test "README.md's clue is party 7's" {
  expect answer_to("answer, answer, memories", party: 7, is_hazy: true)
    .lines()[2]
    .ends_with("It was the same evening that you gave the scarf to Priya.”")
}
