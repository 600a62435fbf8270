// A slow way to reason from clues, by trying each evening for each memory. It shares no code with
// clues.stet.
import ./clues { Clue, Saying }
import ./house { Evening, Guest }
import ./memory { Memory }
import ./names
import ./prose
import ./story { Story }

pub const later_evenings: List<Evening> = [:monday, :wednesday, :friday]

// Whether the clue is false of these evenings. One about a memory beyond them isn't, yet.
pub fn rules_out(clue: Clue, way: [Evening]) -> Bool {
  own = way.get(clue.about) else return false
  (other, gaps) = match clue.says {
    :not_on(evening) => return own == evening
    :same_as(at) => (at, [0, 0])
    :earlier_than(at) => (at, [1, 2])
    :later_than(at) => (at, [-1, -2])
  }

  way.get(other) is some(theirs) and not gaps.has(Int(theirs) - Int(own))
}

// Every way to give evenings to so many memories that fits the clues, and the scarf's evening.
pub fn ways(scarf: Evening, count: Size, said: [Clue]) -> List<List<Evening>> {
  var found: List<List<Evening>> = [[scarf]]
  for _ in 1..count {
    found = found
      .flat_map(way => later_evenings.map(evening => way + [evening]))
      .filter(way => not said.any(clue => rules_out(clue, way)))
  }

  found
}

pub fn agree_on(found: [List<Evening>], at: Size) -> Bool {
  found.all(way => way[at] == found[0][at])
}

// The one memory that these words of the speaker's could be about.
fn event_named(story: Story, speaker: Guest, words: Str) -> Size {
  plain =
    words.words().map(word => Text(if word is "I" | "me" { speaker.title } else { word })).join(" ")
  var found = List<Size>()
  for at, memory in story.memories {
    the = names.with_article(story, memory.thing, "")
    (who, noun) = (memory.guest.title, memory.form.noun)
    fits = match memory.fact {
      :received => plain.ends_with(" {the}{noun} to {who}")
      :brought(_) => plain.ends_with(" new {noun} to {who}")
      :watched =>
        plain == "{who} saw you {memory.form.recipe().verb.name} {the}{memory.form.object_noun()}"
      :found(room) => plain == "{who} came across {the}{noun} in the {room.name}"
    }

    if fits { found.push(at) }
  }

  [only] = found else panic("“{words}” could be any of {found}")
  only
}

// The clues in the words of the memory at this position, as a player would take them.
pub fn read_clues(story: Story, about: Size, quote: Str) -> List<Clue> {
  speaker = story.memories[about].guest
  quote.split('.').filter_map(sentence => {
    says: Saying = if sentence.cut_text("It wasn't ").1 is some(day) {
      :not_on(Evening.from_name(day.lower_ascii()) else panic("{day} isn't an evening"))
    } else if sentence.cut_text("the same evening that ").1 is some(event) {
      :same_as(event_named(story, speaker, event))
    } else if sentence.cut_text("an earlier evening than when ").1 is some(event) {
      :earlier_than(event_named(story, speaker, event))
    } else {
      :later_than(
        event_named(story, speaker, try sentence.cut_text("a later evening than when ").1)
      )
    }

    Clue { about, says }
  })
}

// Whether a player could work out these memories' evenings from the words of these guests.
pub fn can_work_out(story: Story, speakers: [Guest], wanted: [Memory]) -> Bool {
  var said = List<Clue>()
  for at, memory in story.memories {
    if speakers.has(memory.guest) {
      said.append(read_clues(story, at, prose.quote(story, memory)))
    }
  }

  found = ways(story.memories[0].evening, story.memories.size, said)
  wanted.all(memory => story.memories.find(memory) is some(at) and agree_on(found, at))
}
