import ./game { Game }
import ./playing { answer_to, boat_left, needles_given, play, played, scarf_given }
import ./samples { remembers, story_of, week_of }
import ./walkthrough

// ---- Good news, and the ending ----

test "a memory that comes true is announced" {
  expect answer_to(scarf_given)
    == "You find Ada in the parlour, and hand over the scarf.\n✓ Ada's memory of Monday has come true."
  expect answer_to("{scarf_given}, {needles_given}").ends_with(
    "✓ Otto's gift has an origin.\nBack at the party, the doorbell is ringing. Type “answer”."
  )
}

test "a memory that “drop all” makes true is announced once, straight after its thing" {
  week = week_of([:boat, :wool])
  sighting = remembers(:jun, :monday, 0, :boat, :found(:hall))
  thanks = remembers(:jun, :friday, 1, :wool, :received)
  game =
    play(Game.new(story_of(week, [sighting, thanks])), ["study", "take all", "drop all in hall"])
  expect game.transcript.last_items(3).map(passage => passage.text) == [
    "You leave the boat in the hall.",
    "✓ Jun's memory of Monday has come true.",
    "You leave the wool in the hall.",
  ]
}

test "the ending is told once, when the last memory comes true" {
  solved = "answer, {scarf_given}, {boat_left}, {needles_given}"
  expect answer_to(solved).contains("The End.")
  expect played("{solved}, look, drop penknife").transcript
      .count(passage => passage.text.contains("The End."))
    == 1
}

test "the ending waits for the last guest, even if their memory is true already" {
  solved = "{scarf_given}, {boat_left}, {needles_given}"
  expect not played(solved).story.is_happy()
  expect answer_to("{solved}, answer").contains("The End.")
}

// ---- Slips and hints ----

// The last lines of party 7, if these commands are followed by its solution.
fn ending_after(commands: Str, is_hazy: Bool = true) -> Text {
  solution = walkthrough.prepare(7).commands.join(", ")
  answer_to("{commands}{solution}", party: 7, is_hazy: is_hazy).cut_text("go out to post them.\n").1
    else panic("the story didn't end")
}

test "a hazy party's ending counts slips and hints, and a plain one's doesn't" {
  end = the_end.text
  expect ending_after("") == "Slips: 0. Hints: 0.\nYou never put a foot wrong.\n{end}"
  expect ending_after("knit mittens, hint, ") == "Slips: 1. Hints: 1.\n{end}"
  expect ending_after("knit mittens, knit mittens, ") == "Slips: 2. Hints: 0.\n{end}"
  expect ending_after("answer, hint, hint, ") == "Slips: 0. Hints: 2.\n{end}"
  expect ending_after(each("", "knit mittens, hint, "), is_hazy: false) == end
}

test "only a refusal that quotes a guest is a slip" {
  expect played("answer, fri, give old needles to Otto", is_hazy: true).tally.slips == 1
  own_memory = "study, wed, fold boat, mon, fold boat"
  expect answer_to(own_memory, is_hazy: true).contains("You were there yourself.")
  expect played("{own_memory}, juggle, give wool to Jun, pencil 9", is_hazy: true).tally.slips == 0
}

test "a command is one slip, however many memories it's refused for" {
  sightings = [
    remembers(:ada, :monday, 0, :wool, :found(:study)),
    remembers(:jun, :monday, 0, :wool, :found(:study)),
    remembers(:jun, :monday, 1, :boat, :found(:study)),
    remembers(:jun, :monday, 2, :vase, :received),
  ]
  game = play(Game.new(story_of(week_of([:wool, :boat, :vase]), sightings)), ["study", "take all"])
  expect game.transcript.count(passage => passage.voice == :refusal) == 2 and game.tally.slips == 1
}

test "a slip that brings in the last guest, and so ends the story, is in the tally" {
  solved = "{scarf_given}, {boat_left}, {needles_given}"
  expect not played(solved, is_hazy: true).story.is_happy()
  expect answer_to("{solved}, wed, garden, take boat", is_hazy: true)
    .contains("Slips: 1. Hints: 0.")
}
