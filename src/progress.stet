// Tells the player which memories have just come true, and with the last of them, the ending.
import ./memory { Memory }
import ./passage { Passage }
import ./prose
import ./story { Story }

// How many commands were refused with a guest's memory quoted, and how many asked for a hint.
pub data Tally { slips: Int = 0, hints: Int = 0 }

pub const the_end = Passage { voice: :success, text: "The End. Happy birthday! (“quit” to leave)" }

// What's said when these memories have just been fulfilled.
pub fn report(story: Story, fulfilled: [Memory], tally: Tally) -> List<Passage> {
  claim result.count_of(the_end) == if story.is_happy() { 1 } else { 0 }
  claim result.count(passage => passage.voice == :refusal) == 0

  var said = fulfilled.map(memory => good_news(memory))
  if story.is_happy() {
    said.push(Passage { voice: :narrator, text: prose.ending(story) })
    if story.is_hazy() { said.append(tally.summary()) }
    said.push(the_end)
  } else if story.heard().all(memory => story.is_fulfilled(memory)) {
    said.push(Passage {
      voice: :aside,
      text: "Back at the party, the doorbell is ringing. Type “answer”.",
    })
  }

  said
}

fn Tally.summary(self) -> List<Passage> {
  counts = Passage { voice: :narrator, text: "Slips: {@slips}. Hints: {@hints}." }
  if @slips > 0 or @hints > 0 { return [counts] }
  [counts, Passage { voice: :narrator, text: "You never put a foot wrong." }]
}

fn good_news(memory: Memory) -> Passage {
  claim result.voice == :success and result != the_end

  news = if memory.fact is :brought(_) {
    "{memory.guest.title}'s gift has an origin"
  } else {
    "{memory.guest.title}'s memory of {memory.evening.title} has come true"
  }

  Passage { voice: :success, text: "✓ {news}." }
}
