test "a line is interpreted by its usual words, with no fillers" {
  expect words_to_interpret("Please take some yarn out of the lounge!")
    == ["take", "wool", "parlour"]
  expect words_to_interpret("pencil -1 (Monday)") == ["pencil", "-1", "(monday)"]
}

test "a guest after “from” or “of” is an owner, until a “to”" {
  expect words_to_interpret("give the jam {each("from", "of")} Jun to Ada")
    == ["give", "jam", "jun's", "to", "ada"]
}

test "a line is checked by all its words as they were typed, wherever the punctuation is" {
  expect words_to_check("Please take some yarn out of the lounge!")
    == ["take", "some", "yarn", "out", "of", "lounge"]
  expect words_to_check("Jun’s jam—(Monday)") == ["jun", "s", "jam", "monday"]
}
