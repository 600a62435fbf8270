test "a room or an evening can be named with or without a verb" {
  expect parse(each("kitchen", "go kitchen", "  Go to the KITCHEN. ")) == :walk(:kitchen)
  expect parse(each("wed", "wednesday", "go to Wednesday")) == :travel(:wednesday)
  expect parse("go back to the party") == :travel(:saturday)
}

test "an empty line looks around" { expect parse(each("", "  ", "the")) == :look }

test "what isn't understood gets advice" {
  expect parse(each("go", "go mars", "north")) fails Advice { text: where_to }
  expect parse("juggle") fails Advice { text: "You don't know how to “juggle”. Try “help”." }
}

test "any line can be parsed" (line: Text) {
  _ = parse(line) catch _ { return }
}

test "objects are named by their usual words" {
  expect parse(each("take knife", "pick up the penknife", "Pick the knife up!"))
    == :pick_up(["penknife"])
  expect parse("put down Otto’s spoon") == :drop(["otto's", "spoon"], none)
  expect parse("take") fails Advice { text: "What do you want to take?" }
}

test "a recipe's verb has synonyms, and its tool can be left out" {
  expect parse(each("mend vase", "glue the vase")) == :make(:mend, ["vase"], [])
  expect parse("fix vase with glue") == :make(:mend, ["vase"], ["glue"])
  expect parse("make a scarf out of the wool") == :make(none, ["scarf", "wool"], [])
  expect parse("pick flowers") == :make(:pick, ["tulips"], [])
  expect parse("knit with needles") fails Advice { text: "What do you want to knit?" }
}

test "a gift and its recipient can come in either order" {
  expect parse(each("give Ada the scarf", "hand the scarf to Ada")) == :give(["scarf"], :ada)
  expect parse("give Otto's spoon back to Otto") == :give(["otto's", "spoon"], :otto)
  expect parse(each("give", "give scarf", "give to Ada")) fails Advice { .. }
}

test "something can be left in a named room" {
  expect parse("leave the kite in the garden") == :drop(["kite"], :garden)
  expect parse("put kite in") fails Advice { text: "In which room?" }
}

test "a question about an object is an examination" {
  expect parse(each("x scarf", "look at the scarf", "how do I knit a scarf?"))
    == :examine(["scarf"])
  expect parse("history of the scarf") == :history(["scarf"])
}

test "any word of a room's description, and any verb's, can name what's looked into" {
  scenery = Room.all.flat_map(room => words_to_interpret(room.description))
  opening = each(
    "look at the",
    "look up at the",
    "l",
    "examine",
    "x a",
    "use the",
    "how",
    "how do I make a",
    "how to build a",
  )
  for word in scenery + Verb.all.map(verb => Text(verb.name)) {
    expect parse("{opening} {word}") is :examine(name) and name.has(word)
  }
}

test "you're asked what to look into only if you've named nothing" {
  question = Advice { text: "What do you want to look into?" }
  expect parse(
    each("examine", "look at", "look up", "x the", "how", "how do I", "how to make")
  ) fails question
  for verb in Verb.all {
    expect parse("how to {verb.name}") fails question
    expect parse("how do I {verb.name}?") fails question
    expect parse("how do I {verb.name} the scarf") == :examine(["scarf"])
  }
}

test "a guest can be asked what they remember" {
  expect parse(each("talk to Ada", "ask ada about the scarf", "look at Ada")) == :ask(:ada)
  expect parse("examine Ada's kite") == :examine(["ada's", "kite"])
}

test "a pencilled guess is a number and an evening, and the number alone rubs it out" {
  expect parse(each("pencil 4 friday", "Pencil 4 Fri?")) == :pencil(4, :friday)
  expect parse("pencil 4") == :pencil(4, none)
  expect parse(
    each(
      "pencil",
      "pencil friday",
      "pencil 4 tuesday",
      "pencil 4 mon fri",
      "pencil 99999999999999999999 fri",
    )
  ) fails Advice { text: how_to_pencil }
}
