import ./playing { all_in, answer_to, play, played, scarf_given }
import ./samples { sample_story, story_of, week_of }

// ---- Going about, and moving things ----

test "you stay in the same room as the evenings change" {
  game = played("garden, friday")
  expect game.room == :garden and game.evening == :friday
}

test "what you pick up is in your pockets on later evenings, and not on earlier ones" {
  expect answer_to("mon, study, take wool, take paper, fri, pockets")
    == "You have the wool and the paper."
  expect answer_to("mon, study, take wool, party, pockets") == "You have nothing in your pockets."
}

test "what you leave in a room is there on later evenings" {
  expect answer_to("study, take all, hall, drop wool, wed, look")
    .ends_with("You can see the wool. Jun is here.")
}

test "“drop all” empties your pockets" {
  expect answer_to("drop all", party: 7) == "You have nothing in your pockets."
  expect answer_to("{each("take all", "pick up everything")}, drop all", party: 7)
    == "You leave the wool in the parlour.\nYou leave the needles in the parlour."
}

test "things, rooms and your pockets have other names too" {
  expect answer_to("take yarn", party: 7) == "You take the wool."
  expect played("take yarn, outside", party: 7).room == :garden
  back = "take yarn, outside, lounge"
  expect played(back, party: 7).room == :parlour
  expect answer_to("{back}, {each("i", "inventory")}", party: 7) == "You have the wool."
  expect answer_to("{back}, study, take paintbrush", party: 7) == "You take the brush."
}

test "a guest who isn't there can't be given anything" {
  expect answer_to("study, give wool to Jun") == "Jun isn't in the house on Saturday."
}

// ---- Guests ----

test "the story opens with thanks for the scarf" {
  opened = Game.new(sample_story())
  expect opened.transcript.any(
    passage => passage.text.starts_with("Ada: “Thank you for the scarf!")
  )
  expect opened.story.arrived == [:ada]
}

test "answering the door brings you back to the party, to hear the guest and take their gift" {
  game = played("fri, garden, answer")
  expect game.evening == :saturday and game.room == :parlour
  expect answer_to("answer").contains("Otto: “I've brought you the needles.")
  expect answer_to("answer, pockets") == "You have Otto's needles."
  expect answer_to("answer, answer, answer") == "Everyone has arrived."
}

test "guests call round on the evenings that they remember" {
  expect answer_to("answer, look").ends_with("Ada and Otto are here.")
  expect answer_to("wed, kitchen").ends_with("Otto is here.")
  expect not answer_to("mon, kitchen").contains("Otto")
}

test "only the memories that you've heard can be recalled" {
  expect answer_to("memories").lines().size == 1 and answer_to("answer, memories").lines().size == 3
}

test "a memory that has come true is ticked when it's recalled" {
  expect answer_to("{scarf_given}, memories").lines().map(line => Text(line.cut(':').0))
    == ["✓ Ada", "○ Otto", "○ Otto"]
}

test "only the guests at the party remember the week" {
  expect answer_to("answer, ask Ada").starts_with("○ Ada: “Thank you for the scarf!")
  expect answer_to("mon, ask Ada").starts_with("This is Monday's Ada")
  expect answer_to("ask Jun") == "Jun isn't in the house on Saturday."
}

test "“ask” needs a guest, and “memories” has other names" {
  expect answer_to(each("ask", "talk"), party: 7) == "Name a guest, as in “ask Ada”."
  expect answer_to(each("m", "todo", "remember"), party: 7) == answer_to("memories", party: 7)
}

// ---- Making things ----

test "making something takes you to its room, and leaves it in your pockets" {
  game = played("answer, study, knit scarf")
  expect game.room == :parlour and game.list(:pockets) == "the scarf and Otto's needles"
  expect answer_to("answer, study, knit scarf, knit scarf") == "You've done that already."
}

test "bulbs are given their time in the plural" {
  game = play(Game.new(story_of(week_of([:bulbs, :trowel]))), ["study", "plant bulbs"])
  expect game.transcript.last()?.text
    == "You tuck the bulbs into the flower bed. They start at once. Give them two evenings."
}

test "the hall's hook isn't called bare once the portrait hangs on it" {
  hall = answer_to("study, monday, paint portrait, friday, hang portrait, look", party: 7)
  expect hall.contains("the hanging portrait") and not hall.contains("bare")
}

// ---- Refusals ----

test "a refusal quotes the memory, and leaves you where you were" {
  expect answer_to("answer, study, knit mittens").contains("Ada: “Thank you for the scarf!")
  expect played("answer, study, knit mittens").room == :study
}

test "a refusal says who has the tool, if it must have been lent by then" {
  knitting = "{all_in}, wednesday, knit scarf"
  expect answer_to(knitting, party: 14).lines() == [
    "That isn't how it happened. Mabel has the needles by then.",
    "Mabel: “Thanks for lending me the needles on Monday. I'll try to have them back by last week.”",
  ]
  expect played(knitting, party: 14).story.week == played(all_in, party: 14).story.week
}

test "a refusal's reason goes with the memory that's quoted" {
  building = "{all_in}, kitchen, take glue, hall, wednesday, build birdhouse"
  expect answer_to(building, party: 5).starts_with(
    "That isn't how it happened. Jun has the glue by then.\nJun: “Thanks for lending me the glue"
  )
  too_late = answer_to("{building}, friday, build birdhouse", party: 5)
  expect too_late.starts_with("That isn't how it happened. Tonight is too late.\nAda:")
    and too_late.contains("the birdhouse")
  needed = answer_to("{all_in}, monday, study, give brush to Ada", party: 7)
  expect needed.starts_with("That isn't how it happened. You'll be needing that.\nNoor:")
    and needed.contains("the portrait")
}

test "you can't knit with needles that a guest took on Monday, once the gift has gone too" {
  gift_gone = "answer, hall, whittle needles, parlour, wednesday, give old needles to Noor"
  expect answer_to("{gift_gone}, parlour, knit scarf", party: 24).starts_with(
    "That isn't how it happened. Hugo has the needles by then.\nHugo: “I've brought you the needles."
  )
}

test "needles that were whittled after the scarf was knitted can't stand in for the gift" {
  whittled_last = "answer, hall, take penknife, parlour, wednesday, knit scarf, whittle needles"
  expect answer_to("{whittled_last}, party, give old needles to Priya", party: 1)
    .ends_with("You: “On Wednesday I knitted the scarf with the needles.”")
}

test "a guest whom you're about to contradict is heard first" {
  lines = answer_to("study, whittle needles").lines().map(line => Text(line))
  expect lines[0].starts_with("Something stays your hand.")
    and lines[1].starts_with("Otto ducks in")
  expect lines[lines.size - 1].starts_with("Otto: “I was there on Wednesday when you whittled")
}

// ---- Looking things up ----

test "you can ask how to make what a guest mentions, and follow it through the week" {
  expect answer_to("how scarf").starts_with("The wool is in the study.\n• knit scarf with needles")
  expect answer_to("{scarf_given}, history scarf").ends_with("Monday: you gave the scarf to Ada.")
  expect answer_to("answer, history needles").count("Otto brought them") == 1
  expect answer_to("examine cake") == "That plays no part in your week."
}

test "“trace” follows a thing through the week, and on to what's still to come" {
  expect answer_to("take wool, trace yarn", party: 7).lines() == [
    "Saturday: the wool lay in the parlour.",
    "Saturday: you put the wool in your pockets.",
    "○ Still to come, on Monday: Give Priya the scarf.",
  ]
}

test "a thing that's examined says when it will be ready, until it is" {
  painted = "monday, study, paint portrait"
  expect answer_to("{painted}, examine portrait", party: 7).lines()
    == ["The wet portrait is in your pockets.", "Ready by Wednesday.", "• hang portrait"]
  expect answer_to("{painted}, wednesday, examine portrait", party: 7).lines()
    == ["The portrait is in your pockets.", "• hang portrait"]
}

test "a canvas is one thing, and needles are two" {
  expect answer_to("how portrait", party: 7).starts_with("The canvas is in the study.")
  expect answer_to("study, take canvas, take canvas", party: 7) == "The canvas is in your pockets."
  expect answer_to("how needles", party: 7).starts_with("The needles are in the parlour.")
}

test "every command in “help” is understood" {
  for help in help_lines[..] + [pencil_help] {
    for line in help.cut_text(" – ").0.trim_suffix("…").split(',') {
      expect command.parse(line) succeeds
    }
  }
}
