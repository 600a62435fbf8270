test "a party's own commands complete it, with nothing refused or misunderstood" (seed: Seed) {
  Walkthrough { game: start, commands } = prepare(seed)
  var game = copy start
  for line in commands {
    expect not game.story.is_happy()
    game.enter(line)
  }

  expect game.story.is_happy()
  expect not game.transcript[start.transcript.size..].any(
    passage => passage.voice is :refusal | :aside
  )
}

test "commands that stop short don't complete a party" {
  Walkthrough { game, commands } = prepare(1)
  expect not completes(game, commands[..commands.size - 1])
}
