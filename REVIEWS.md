# Reviews
Only the second review's bugs 5, 6 and 7 are still open. The others are fixed, and the owner's answers
to both reviews' questions are rules in NOTES.md.

## 2027-01-07, at 4532257
Two bugs, both in how a typed line is read. None was found in the story's rules, the clues, the hints
or the counts.

### Bugs, worst first
1. **`exit study` quits the program, and the game is lost.**
   - Input: with `--party 7`, type `knit scarf`, `monday`, `give scarf to Priya`, `enter study`,
     `exit study`.
   - Right answer: the game goes on, perhaps asking which room to go to. `enter study` walks in, so
     `exit study` plainly means walking out. README.md and `help` give only `quit` for leaving, and
     nothing is saved.
   - What it did: it ended at once with status 0, and with no question or message.
2. **`open the jam` goes back to Saturday and lets the next guest in.**
   - Input: with `--party 7`, type `answer`, `answer`, `monday`, `open the jam`. Jun's jam is in your
     pockets.
   - Right answer: a question or a refusal about the jam, and nothing done. NOTES.md says that you
     choose when to answer the door, and that nothing is done for a thing's name among words that don't
     fit it.
   - What it did: “You hurry back to the party”, and Ada came in, which can't be undone. The same
     happens for `open gift`, for `greet Priya` with Priya in the room on Monday, and for
     `wait 1 evening`, which is how `how canvas` words a step of its recipe. The party can still be
     finished.

### For the owner to decide
These are as NOTES.md describes them, but could hurt a player.
- **A slip can be counted for what you couldn't have known.** With `--party 7 --hazy`, begin with
  `study`, `paint portrait`. Noor is first heard in that very refusal, yet the ending says “Slips: 1”,
  and not “You never put a foot wrong”. Should it count when guests had to come in for it?
- **A hazy top line can look finished when it isn't** (the open question in NOTES.md). With
  `--party 7 --hazy`, give the scarf and `answer` four times. It reads `Monday  Wednesday  Friday`, as
  in a finished party, beside “To make happen: 7”.
- **A gift that's still outside can make the week look impossible.** With `--party 24`, type `hall`,
  `whittle needles`, `wednesday`, `parlour`, `knit scarf`, `monday`, `give needles to Hugo`. That's
  accepted without remark, so Wednesday's scarf was knitted with no needles that you know of, until
  you `answer` and Hugo brings them. Should he let himself in?

### What was tried
- The built program in a terminal, plain and hazy: scrolling, recall, Tab in a burst of typing,
  changing and rubbing out guesses, text that isn't ASCII, a line of 3,000 characters, shrinking to
  20 by 5 and back, 3,000 commands in a row (3 s), bad options, and piping it into itself.
- 60,000 parties from the whole range of numbers, half of them hazy, each with up to 200 random
  commands and then its hints. All were finished, with no panic and no hint refused.
- 500 parties of mixed-up commands, with the advice and the reasons for refusals grouped by kind and
  read by eye.
- Each rule that README.md calls proved, against its claims. In a scratch copy, five slips each left
  the changed function's claims proved: storing the real evening as your guess, heading a part of the
  pane with a real evening, printing a count that's one too high, giving to a guest who isn't in the
  house, and a move that doesn't last until Friday. The program has none of them.

## 2027-01-07, second review, at 7ad5c30
Seven more bugs. In four, a typed line does something that wasn't asked. Two are untrue replies, and
one is in the layout. None stops a party from being finished. The code hasn't changed since the first
review, so its two bugs still stand.

### Bugs, worst first
Each was seen in the built program at 80 by 24, with `--party 7` unless it says otherwise.

1. **The wrong gift is given to the wrong guest.**
   - Input: `answer`, `answer`, `give Mabel the present from Jun`.
   - Right answer: an attempt to give Jun's jam to Mabel, which Ada's memory refuses, or else a
     question and nothing done.
   - What it did: “You find Jun in the parlour, and hand over Mabel's spoon”, which can't be undone.
2. **An evening after a tool is ignored, and the thing is made tonight.**
   - Input: `knit scarf with needles on monday`. The “with needles” is how a recipe is worded by `how`.
   - Right answer: a question and nothing done, as NOTES.md says of words that don't fit, and as
     `knit scarf on monday` gets. Knitting it on Monday would do too.
   - What it did: it knitted the scarf on Saturday, with no word about the evening. With `--hazy`,
     `answer` four times, `study`, `paint portrait with brush on monday` gets “That isn't how it
     happened”, and “Slips: 1” at the end, although Monday is the right evening.
3. **With two rooms in a line, the wrong one is used.**
   - Input: `leave wool in study and needles in garden`, then `go from the garden to the hall`.
   - Right answer: the wool goes to the study and you go to the hall, or each gets a question.
   - What it did: “You leave the wool in the garden”, and then you stay in the garden.
4. **A guest's name alone is taken for their gift.**
   - Input: `answer`, `give Mabel to Priya`, `answer`, `monday`, `eat Jun`.
   - Right answer: a question or a refusal, and nothing done, since neither line names a thing.
   - What it did: it gave Mabel's spoon away, and ate Jun's jam. Neither can be undone.
5. **Tulips that you have to pick are “best left alone”.**
   - Input: with `--party 15`, `answer` four times, `garden`, `take trowel`, `hall`, `plant bulbs`,
     `wednesday`, `take tulips` (or `pick up tulips`).
   - Right answer: a pointer to `pick tulips`. By rule 7 in NOTES.md, a refusal's reason is true.
   - What it did: “The tulips are best left alone”, while the pane says “Pick the tulips” for tonight.
6. **The scarf and its guest are said to play no part.**
   - Input: `how 'scarf'`, `how “scarf”`, `l Priya`, or `examine it` straight after `knit scarf`.
   - Right answer: what `how scarf` or `look Priya` says, or that the words weren't understood.
     NOTES.md gives “plays no part” as the reply for scenery.
   - What it did: “That plays no part in your week.”
7. **Two rooms' guests run together.**
   - Input: with `--party 95 --hazy`, `friday`.
   - Right answer: “2 guests” under the parlour and again under the kitchen, with a gap between.
   - What it did: “2 guests2 guests”.

### For the owner to decide
- **Leaving loses a random party for good.** Nothing is saved, as NOTES.md says. But `quit` and Ctrl-C
  also take the party's number off the screen, with no question, so you can't even start it again
  unless you noted it. Should the number be printed on the way out?
- **The game's own questions can't be answered.** In the hall, `carve log` asks “Into what: the spoon
  or the wooden duck?”, and `spoon` then gets “You don't know how to “spoon””. Should a short answer
  work, or the question say to type the whole command again?
- **Pasted lines become one command.** Pasting what `--solution` prints just answers the door once.
  Should each line be a command?

### What was tried
- Whole sentences as a player might type them: two guests, rooms or things in a line, “with”, “from”
  and “on”, pronouns, quotation marks, and answers to the game's questions.
- 48,406 screens at 80 by 24, from 600 games of random commands, Page Up and hints, half of them hazy.
  Each was compared with its reply. The reply's end, any refusal's reason and the whole side pane were
  always in view. A long reply's start can be above the screen, as it was for an `answer` in half of
  the hazy games.
- 300 parties finished by typing the obligations word for word, except those that begin “Have”. After
  every step, each thing in sight was looked up by its printed name, and none was denied.
- The terminal: Ctrl-Z and `fg`, SIGTERM, SIGHUP and SIGINT, mouse clicks, Escape, Ctrl-D and other
  stray keys, Tab while recalling a command, paging through `memories`, and 60 by 16 and 250 by 70.
