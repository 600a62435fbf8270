test "a party's own commands complete it, with nothing refused or misunderstood" (seed: Seed) {
  Walkthrough { game: start, commands } = prepare(seed)
  var game = copy start
  for line in commands {
    expect not game.story.is_happy()
    game.enter(line)
  }

  expect game.story.is_happy()
  expect not game.transcript[start.transcript.size..].any(
    passage => passage.voice is :refusal | :aside
  )
}

test "a hazy party has the plain one's house, memories and solution" (seed: Seed) {
  (plain, hazy) = (prepare(seed), prepare(seed, is_hazy: true))
  expect hazy.game.story.is_hazy() and not plain.game.story.is_hazy()
  expect hazy.game.story.week == plain.game.story.week
  expect hazy.game.story.memories == plain.game.story.memories
  expect hazy.commands == plain.commands
}

test "commands that stop short don't complete a party" {
  Walkthrough { game, commands } = prepare(1)
  expect not completes(game, commands[..commands.size - 1])
}
