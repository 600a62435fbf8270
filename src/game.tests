test "you stay in the same room as the evenings change" {
  var game = Game.new()
  game.enter("garden")
  game.enter("friday")
  expect game.room == :garden and game.evening == :friday
}
