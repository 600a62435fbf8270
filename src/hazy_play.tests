// How a hazy party plays: what it tells you, who comes in at a refusal, and your guesses.
// haze.tests covers how its clues are made up.
import random
import ./clues
import ./deduction { can_work_out }
import ./house { Evening }
import ./meddler { acts_on_offer, meddled }
import ./party { Seed }
import ./passage { Passage }
import ./playing { all_in, answer_to, check_does_nothing, play, played, said_since, text_of }
import ./prose
import ./walkthrough { prepare }

fn hazy_answer_to(commands: Str) -> Text { answer_to(commands, party: 7, is_hazy: true) }

// ---- What you're told ----

test "the clues in “memories” fit only the real evenings, and none can be left out" {
  story = played(all_in, party: 7, is_hazy: true).story
  lines = hazy_answer_to("{all_in}, memories").lines().map(line => Text(line))
  expect lines[0].starts_with("○ 1. Priya: “Thank you for the scarf! You gave it to me on Monday.")
  var said = List<clues.Clue>()
  for at, line in lines {
    expect line.starts_with("○ {at + 1}. {story.memories[at].guest.title}: “")
    said.append(deduction.read_clues(story, at, line))
  }

  expect deduction.ways(:monday, 8, []).size == 2187
  expect deduction.ways(:monday, 8, said)
    == [[:monday, :friday, :monday, :friday, :monday, :monday, :friday, :monday]]
  for at in 0..said.size {
    expect deduction.ways(:monday, 8, said[..at] + said[at + 1..]).size > 1
  }
}

test "memories are numbered in the order heard, and keep their numbers" {
  noor_first = "study, paint portrait, {all_in}"
  expect hazy_answer_to("{noor_first}, memories").lines().map(line => Text(line.cut(':').0)) == [
    "○ 1. Priya", "○ 2. Noor", "○ 3. Noor", "○ 4. Mabel", "○ 5. Jun", "○ 6. Jun", "○ 7. Ada",
    "○ 8. Ada",
  ]
  expect hazy_answer_to("{noor_first}, ask Mabel").starts_with("○ 4. Mabel: “I've brought you")
}

test "a hazy history lists what's to come by number, and gives only the scarf's evening" {
  expect hazy_answer_to("{all_in}, history canvas").lines() == [
    "Saturday: the canvas lay in the study.",
    "○ Still to come: Hang the portrait.",
    "○ Still to come: Paint the portrait.",
  ]
  expect hazy_answer_to("history scarf")
    .ends_with("○ Still to come, on Monday: Give Priya the scarf.")
}

test "a plain party names its evenings, goes by them, and has no numbers" {
  expect answer_to("answer", party: 7).contains("handed it to me on Friday")
  expect answer_to("{all_in}, history canvas", party: 7)
    .ends_with("on Monday: Paint the portrait.\n○ Still to come, on Friday: Hang the portrait.")
  expect answer_to("study, paint portrait, answer, memories", party: 7)
      .lines()
      .map(line => Text(line.cut(':').0))
    == ["○ Priya", "○ Mabel", "○ Noor", "○ Noor"]
}

// A guest's words, or a line of what's still to come, names an evening only to deny it or for the
// scarf.
fn check_gives_nothing_away(said: Passage) {
  is_quote = said.voice == :guest and not said.text.starts_with("You: ")
  if not is_quote and not said.text.starts_with("○") { return }
  is_scarf = said.text.contains("Thank you for the scarf!")
    or (not is_quote and said.text.ends_with(" the scarf."))
  for day in ["Monday", "Wednesday", "Friday"] {
    expect is_scarf or not said.text.replace("It wasn't {day}.", "").contains(day)
  }
}

test "however a player meddles, no quote or history names a hazy evening, or goes by one" (
  seed: Seed,
  luck: u32,
  moves: u8,
) {
  var rng = random.new(luck)
  var game = meddled(prepare(seed, is_hazy: true).game, moves % 64, edit rng)
  game = play(game, ["party", "memories"])
  story = copy game.story
  for guest in story.arrived { game.enter("ask {guest.name}") }
  for thing, life in story.week.things {
    if story.origin_of(thing) is not none { continue }
    asked = play(game, ["history {life.stages[0].form.noun}"])
    said = said_since(game, asked)
    game = asked

    // What's to come for the object is in the order heard.
    to_come = story.arrived
      .flat_map(guest => story.memories.filter(each => each.guest == guest and each.thing == thing))
      .filter(memory => not memory.is_true(story.week))
      .map(memory => "{prose.obligation(story, memory)}.")
    expect said
        .filter_map(line => line.text.cut_text(": ").1.map(rest => Text(rest)))
        .filter(line => to_come.has(line))
      == to_come
  }

  for said in game.transcript { check_gives_nothing_away(said) }
}

// ---- Who comes in at a refusal ----

test "before a hazy refusal, guests come in until the clues settle what it quotes" {
  painting = "study, paint portrait"
  game = played(painting, party: 7, is_hazy: true)
  story = game.story
  expect story.week == played("study", party: 7).story.week

  // Noor's own clues are enough in this party.
  expect story.arrived == [:priya, :noor]
  expect hazy_answer_to(painting).ends_with(
    "That isn't how it happened.\nNoor: “I was there one evening when you painted the portrait. The eyes follow you, one at a time. It wasn't Friday. It wasn't Wednesday.”"
  )
}

test "those who are quoted come first, and the others follow in their usual order" {
  // Ada's loan was on the evening of Jun's jam, so Mabel and Jun follow her. Noor isn't needed.
  lending = "study, monday, paint portrait, give brush to Priya"
  expect played(lending, party: 7, is_hazy: true).story.arrived == [:priya, :ada, :mabel, :jun]
  lines = answer_to("study, whittle needles", is_hazy: true).lines()
  expect lines[1].starts_with("Otto ducks in") and lines[lines.size - 4].starts_with("Jun slips in")
  expect lines[lines.size - 2] == "That isn't how it happened."
}

test "the scarf is settled from the start, so nobody comes in for it" {
  expect hazy_answer_to("knit mittens") == answer_to("knit mittens", party: 7)
  expect played("knit mittens", party: 7, is_hazy: true).story.arrived == [:priya]
}

test "guests also come in to settle a gift that would be its own origin" {
  circle = "answer, fri, give old needles to Otto"
  expect answer_to(circle, is_hazy: true).contains("Jun slips in")
  expect answer_to(circle, is_hazy: true).contains("would go round and round")
  expect played(circle).story.arrived == [:ada, :otto]
}

test "a hazy party judges an act as the plain one does, and lets in just the guests that it takes" (
  seed: Seed,
  luck: u32,
) {
  var plain = prepare(seed).game.story, hazy = prepare(seed, is_hazy: true).game.story
  var rng = random.new(luck)
  for _ in 0..rng.below(4) {
    plain.admit_next_guest()
    hazy.admit_next_guest()
  }

  for _ in 0..12 {
    acts = acts_on_offer(plain, Evening.all[rng.below(Evening.all.size)])
    act = acts[rng.below(acts.size)]
    var judged = copy plain, tried = copy hazy
    outcome = tried.attempt(act)
    expect outcome == judged.attempt(act) and tried.week == judged.week
    if outcome == :done {
      expect tried.arrived == hazy.arrived
      (plain, hazy) = (judged, tried)
      continue
    }

    while not outcome.quoted().is_empty()
        and not can_work_out(hazy, judged.arrived, outcome.quoted()) {
      expect judged.at_the_door() is not none
      judged.admit_next_guest()
    }

    expect tried.arrived == judged.arrived
  }
}

// ---- Guesses ----

test "only a hazy party's opening and help mention the pencil" {
  is_hazy = each(false, true)
  opened = text_of(prepare(7, is_hazy).game.transcript)
  expect opened.contains("Monday, Wednesday or Friday") == is_hazy
    and opened.contains("pencil") == is_hazy
  expect answer_to("help", party: 7, is_hazy: is_hazy).contains("pencil 4") == is_hazy
}

test "a guess gets the same reply whether it's right or wrong" {
  day = each("Monday", "Wednesday", "Friday")
  expect hazy_answer_to("{all_in}, pencil 4 {day}") == "You pencil in memory 4 for {day}."
}

test "rubbing out gets the same reply whether or not there was a guess" {
  expect hazy_answer_to("answer, pencil 2 fri, {each("pencil 2", "pencil 2, pencil 2")}")
    == "You leave memory 2 under “Sometime”, with no guess."
}

test "what can't be pencilled in is explained, and changes nothing" {
  game = played("{all_in}, pencil 4 mon, monday, study, paint portrait", party: 7, is_hazy: true)
  check_does_nothing(
    game,
    "pencil 4 {each("saturday", "party")}",
    "Saturday is the party. Guess Monday, Wednesday or Friday.",
  )
  for day in ["monday", "friday", ""] {
    for number in [9, 0, -1, Int.min_value()] {
      check_does_nothing(game, "pencil {number} {day}", "You haven't heard a memory {number}.")
    }

    check_does_nothing(game, "pencil 1 {day}", "There's no need to guess: Priya said Monday.")
    check_does_nothing(game, "pencil 8 {day}", "Memory 8 has already come true.")
  }

  check_does_nothing(
    played("answer", party: 7, is_hazy: true),
    "pencil 3 monday",
    "You haven't heard a memory 3.",
  )
  check_does_nothing(
    played("answer", party: 7),
    "pencil 2 friday",
    "There's nothing to guess, as these guests name their evenings. Start with --hazy for some who don't.",
  )
}
