# Reviews

## 2027-01-07, at 4532257
Two bugs, both in how a typed line is read. None was found in the story's rules, the clues, the hints
or the counts.

### Bugs, worst first
1. **`exit study` quits the program, and the game is lost.**
   - Input: with `--party 7`, type `knit scarf`, `monday`, `give scarf to Priya`, `enter study`,
     `exit study`.
   - Right answer: the game goes on, perhaps asking which room to go to. `enter study` walks in, so
     `exit study` plainly means walking out. README.md and `help` give only `quit` for leaving, and
     nothing is saved.
   - What it did: it ended at once with status 0, and with no question or message.
2. **`open the jam` goes back to Saturday and lets the next guest in.**
   - Input: with `--party 7`, type `answer`, `answer`, `monday`, `open the jam`. Jun's jam is in your
     pockets.
   - Right answer: a question or a refusal about the jam, and nothing done. NOTES.md says that you
     choose when to answer the door, and that nothing is done for a thing's name among words that don't
     fit it.
   - What it did: “You hurry back to the party”, and Ada came in, which can't be undone. The same
     happens for `open gift`, for `greet Priya` with Priya in the room on Monday, and for
     `wait 1 evening`, which is how `how canvas` words a step of its recipe. The party can still be
     finished.

### For the owner to decide
These are as NOTES.md describes them, but could hurt a player.
- **A slip can be counted for what you couldn't have known.** With `--party 7 --hazy`, begin with
  `study`, `paint portrait`. Noor is first heard in that very refusal, yet the ending says “Slips: 1”,
  and not “You never put a foot wrong”. Should it count when guests had to come in for it?
- **A hazy top line can look finished when it isn't** (the open question in NOTES.md). With
  `--party 7 --hazy`, give the scarf and `answer` four times. It reads `Monday  Wednesday  Friday`, as
  in a finished party, beside “To make happen: 7”.
- **A gift that's still outside can make the week look impossible.** With `--party 24`, type `hall`,
  `whittle needles`, `wednesday`, `parlour`, `knit scarf`, `monday`, `give needles to Hugo`. That's
  accepted without remark, so Wednesday's scarf was knitted with no needles that you know of, until
  you `answer` and Hugo brings them. Should he let himself in?

### What was tried
- The built program in a terminal, plain and hazy: scrolling, recall, Tab in a burst of typing,
  changing and rubbing out guesses, text that isn't ASCII, a line of 3,000 characters, shrinking to
  20 by 5 and back, 3,000 commands in a row (3 s), bad options, and piping it into itself.
- 60,000 parties from the whole range of numbers, half of them hazy, each with up to 200 random
  commands and then its hints. All were finished, with no panic and no hint refused.
- 500 parties of mixed-up commands, with the advice and the reasons for refusals grouped by kind and
  read by eye.
- Each rule that README.md calls proved, against its claims. In a scratch copy, five slips each left
  the changed function's claims proved: storing the real evening as your guess, heading a part of the
  pane with a real evening, printing a count that's one too high, giving to a guest who isn't in the
  house, and a move that doesn't last until Friday. The program has none of them.
