import random
import ./forms { Recipe }
import ./game { Game }
import ./meddler { meddled }
import ./party { Seed }
import ./playing {
  answer_to, check_does_nothing, check_same, play, played, reply_to, text_of, two_gifts,
}
import ./samples { gift_needles, sample_story, sticks, story_of, week_of, wool }
import ./walkthrough { Walkthrough, prepare }
import ./wording { dressed, making_verbs, visit_first }

// ---- Which thing ----

test "something that doesn't exist yet leads to its material" {
  var story = sample_story()
  expect subjects(story, ["scarf"]) == [wool]
  while story.at_the_door() is not none { story.admit_next_guest() }
  expect subjects(story, ["needles"]) == [sticks, gift_needles]
}

test "you're told where something is if you can't reach it" {
  expect answer_to(each("take sticks", "study, drop sticks")) == "The sticks are in the study."
  expect answer_to("take all") == "There's nothing here to take."
}

test "a gift and its younger self are told apart" {
  both = "answer, wed, study, whittle needles"
  expect answer_to("{both}, drop needles")
    .starts_with("Which do you mean, the needles or Otto's needles?")
  expect answer_to("{both}, drop {each("old", "otto's")} needles")
    == "You leave Otto's needles in the study."
  expect answer_to("{both}, drop new needles") == "You leave the needles in the study."
}

test "the fire can be looked at, though its name is a verb too" {
  expect answer_to(each("look at the fire", "examine fire", "examine armchair"), party: 7)
    == "That plays no part in your week."
  expect answer_to("examine", party: 7) == "What do you want to look into?"
  expect answer_to("how do I knit the scarf", party: 7)
    == "The wool is in the parlour.\n• knit scarf with needles\n• knit mittens with needles"
}

test "no scenery is taken for one of the week's things" (seed: u32) {
  for scenery in [
    "stone floor", "picture hook", "small fire", "good armchair", "pear tree", "flower bed",
    "home-made kiln",
  ] {
    expect answer_to("examine {scenery}", party: seed) == "That plays no part in your week."
  }
}

test "a word too many isn't answered as if the thing weren't there" {
  expect answer_to(each("how can I knit a scarf", "knit a scarf for Priya"), party: 7)
    == "Do you mean the scarf? Name just one thing, with no other words."
  expect answer_to(each("take wool from parlour", "use wool on needles"), party: 7)
    == "Do you mean the wool? Name just one thing, with no other words."
}

test "a stray word beside a thing's name gets a question about that thing, and changes nothing" (
  seed: Seed,
  luck: u32,
  moves: u8,
) {
  var rng = random.new(luck)
  game = meddled(prepare(seed).game, moves % 64, edit rng)
  strays = ["quickly", "for me", "can we", "on Monday", "and so on"]
  for thing in game.story.week.ids().filter(id => game.story.has_appeared(id)) {
    first = game.story.week.things[thing].stages[0].form
    for form in [first] + first.descendants() {
      stray = strays[rng.below(strays.size)]
      name = if rng.chance(0.5) { "{form.noun} {stray}" } else { "{stray} {form.noun}" }
      noun = form.noun.words().last() else panic("every form has a noun")
      for verb in ["how", "history", "take", "drop", "give Ada", "make", "eat"] {
        advice = if stray == "on Monday" and verb is not "how" | "history" {
          visit_first
        } else {
          "Do you mean the {noun}? Name just one thing, with no other words."
        }

        check_does_nothing(game, "{verb} {name}", advice)
      }
    }
  }
}

// ---- A gift that's still outside ----

test "a gift isn't in the house until its bringer is" {
  expect answer_to("drop needles") == "You have no needles on Saturday. Try “how needles”."
}

test "a gift that's spoken of before it arrives is said to be on the doorstep" {
  // Ada comes in early to object, and mentions the teapot that Felix has yet to bring.
  ada_objects = "kitchen, boil jam, give spoon to Priya"
  expect answer_to(ada_objects, party: 1).contains("I came across Felix's mended teapot")
  verb = each("how", "history", "take", "mend")
  expect answer_to("{ada_objects}, {verb} Felix's mended teapot", party: 1)
    == "Felix is still outside, with the teapot. Type “answer”."
}

// What a guest has mentioned is either described, or said to be with a guest who's still outside.
fn check_mentioned(game: Game, memory: Memory) {
  name = names.with_article(game.story, memory.thing, memory.form.noun)
  if game.story.has_appeared(memory.thing) {
    for verb in ["how", "history"] { expect reply_to(game, "{verb} {name}")[0].voice == :narrator }

    return
  }

  origin = game.story.origin_of(memory.thing) else panic("only a gift can be absent")
  advice = "{origin.guest.title} is still outside, with the {origin.form.noun}. Type “answer”."
  for verb in ["how", "history", "take", "drop", "give Ada", memory.form.recipe().verb.name] {
    check_does_nothing(game, "{verb} {name}", advice)
  }
}

test "whatever a guest mentions can be asked about, in whatever order the guests come in" (
  seed: Seed,
  luck: u32,
) {
  // Guests come to the door in the order of their first memories.
  var rehearsed = party.generate(seed), rng = random.new(luck)
  rng.shuffle(edit rehearsed.memories)
  var game = Game.new(story_of(rehearsed.week, rehearsed.memories))
  while game.story.at_the_door() is not none {
    game.enter("answer")
    for memory in game.story.heard() { check_mentioned(game, memory) }
  }
}

test "so can whatever a clue mentions" (seed: Seed) {
  var game = prepare(seed, is_hazy: true).game
  while game.story.at_the_door() is not none {
    game.enter("answer")
    for clue in game.story.heard().flat_map(memory => game.story.clues_of(memory)) {
      if clue.other() is some(at) { check_mentioned(game, game.story.memories[at]) }
    }
  }
}

// ---- Which recipe ----

test "a recipe is named by what it makes, or by what it's made from" {
  story = sample_story()
  scarf = Job { thing: wool, form: :scarf }
  expect jobs_named(story, each(some(Verb.knit), none), ["scarf"]) == [scarf]
  expect jobs_named(story, :knit, ["wool"]) == [scarf, Job { thing: wool, form: :mittens }]
  expect jobs_named(story, :bake, ["scarf"]).is_empty()
}

test "“make” doesn't break a thing, or send it up a tree" {
  story = story_of(week_of([:vase, :paper]))
  expect jobs_named(story, none, ["vase"]) == [Job { thing: 0, form: :mended_vase }]
  expect jobs_named(story, none, ["kite"]) == [Job { thing: 1, form: :kite }]
}

test "you're asked what to make if there's a choice" {
  expect answer_to("answer, study, knit wool") == "Into what: the scarf or the mittens?"
}

test "a recipe needs its material and its tool within reach" {
  expect answer_to("answer, knit scarf") == "The wool is in the study."
  expect answer_to("study, knit scarf")
    .starts_with("You need the needles for that, and there's no sign")
  expect answer_to("answer, drop needles, study, knit scarf")
    == "You need the needles for that. Otto's needles are in the parlour."
  expect answer_to("study, sail boat").starts_with("You need the boat for that")
  expect answer_to("bake cake") == "You can't see how to bake that with what's in the house."
}

test "“all you have” leaves out what you've given away, and takes in a gift" {
  expect answer_to("knit scarf, monday, give scarf to Priya, knit mittens", party: 7)
    == "You need the wool for that. The scarf is with Priya."
  expect answer_to("answer, answer, mend teapot", party: 1)
    == "You need the broken teapot for that, and all you have is the clay and Felix's teapot."
}

// The names of what's yours this evening, among the known things that began as this form's makings.
fn makings_in_hand(game: Game, form: Form) -> List<Text> {
  story = game.story
  story.week.ids()
    .filter(thing => {
      life = story.week.things[thing]
      story.has_appeared(thing)
        and life.spot_on(game.evening) is not none
        and form.recipe().source.lineage().has(life.stages[0].form)
    })
    .map(thing => names.name_on(story, thing, game.evening))
}

test "“all you have” is just what you have toward the recipe" (seed: Seed, luck: u32, moves: u8) {
  var rng = random.new(luck)
  game = meddled(prepare(seed).game, moves, edit rng)
  for form in Form.all.filter(each => each.source() is not none) {
    reply = reply_to(game, "{form.recipe().verb.name} {form.object_noun()}")[0].text
    listed = reply.cut_text("all you have is ").1 else continue
    expect listed == "{names.series(makings_in_hand(game, form))}."
  }
}

// ---- A recipe uses the things that are named for it ----

test "a recipe isn't done with other things than those that are named after “with”" {
  check_does_nothing(
    played("answer, hall", party: 7),
    each("bake cake with plums", "bake cake with the penknife", "bake cake with new spoon"),
    "That would use the flour and Mabel's spoon. If you mean that, type “bake cake”.",
  )
  means = each("flour and spoon", "the spoon from Mabel", "my wooden spoon", "care", "Priya")
  expect answer_to("answer, hall, bake cake with {means}", party: 7).starts_with("You beat")
  expect answer_to("{two_gifts}, monday, eat jam with spoon", party: 7).starts_with("You eat")
}

test "“the runny jam” isn't Jun's, which has set" {
  check_does_nothing(
    played("{two_gifts}, kitchen, boil jam, drop new jam, study", party: 7),
    "eat runny jam",
    "That would use Jun's jam. If you mean that, type “eat old jam”.",
  )
}

// The advice for a line that names something else than the command would use to make this form.
fn would_use(game: Game, thing: ThingId, form: Form, command: Str) -> Text {
  var used: List<ThingId> = [thing]
  if form.tool() is some(tool) {
    at_hand = game.story.tools_on(game.evening, tool).first_where(each => {
      [Spot.pockets, :room(game.room)].any(
        spot => game.story.things_at(game.evening, spot).has(each)
      )
    })

    used.push(at_hand else panic("“{command}” has no tool"))
  }

  listed = used.map(each => names.name_on(game.story, each, game.evening)).join(" and ")
  "That would use {listed}. If you mean that, type “{command}”."
}

test "a recipe with a tool can be typed just as “how” words it" (seed: u32) {
  Walkthrough { game: start, commands } = prepare(seed)
  var game = copy start
  for step in commands {
    if step.cut(' ') is (verb, some(object)) and making_verbs.has(verb) {
      told = text_of(reply_to(game, "how {object}"))
      noun = object.words().last() else panic("a recipe has an object")
      if told.cut_text(" {verb} {noun} with ").1 is some(rest) {
        check_same(game, "{step} with {rest.cut('\n').0}", [step])
      }
    }

    game.enter(step)
  }
}

test "a recipe uses the things that are named for it, or none" (seed: u32, luck: u32) {
  var rng = random.new(luck)
  Walkthrough { game: start, commands } = prepare(seed)
  var game = copy start
  for step in commands {
    things = copy game.story.week.things
    if step.cut(' ') is (verb, some(_)) and making_verbs.has(verb) {
      done = play(game, [step]).story.week.things
      made = game.story.week.ids().first_where(id => done[id] != things[id])
        else panic("“{step}” did nothing")
      form = done[made].latest().form
      for thing, life in things {
        named = life.stage_on(game.evening).form
        name = names.name_on(game.story, thing, game.evening)

        // “The teapot” may just as well be the gift that's being worked on.
        is_namesake = name.starts_with("the ")
          and "{form.noun} {form.recipe().source.noun}".words().has(named.short_noun())
        if thing == made {
          check_same(game, "{step} with {name}", [step])
        } else if named != form.tool()
            and not is_namesake
            and (named.kind != :tool or form.tool() is not none) {
          advice = would_use(game, made, form, step)
          check_does_nothing(game, dressed("{step} with {name}", edit rng), advice)
        }
      }
    }

    game.enter(step)
  }
}

test "what's done to a thing by its name isn't done to its twin in another form" {
  form =
    each(Form.all.filter(made => made.source() is not none and not made.recipe().verb.is_craft))
  Recipe { verb, source, .. } = form.recipe()
  week = week_of([source, form, :trowel, :glue])
  game = play(Game.new(story_of(week)), ["study"])

  // Only the fired teapot's name fits what it was before, too.
  if form == :teapot {
    return check_same(game, "fire teapot", ["fire unfired teapot"])
  }

  advice = would_use(game, 0, form, "{verb.name} {source.short_noun()}")
  check_does_nothing(game, "{verb.name} {form.noun}", advice)
}
