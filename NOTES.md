# Notes

## Open questions about the spec
None.

## Rules that must always hold
1. Every party can be finished, by the commands that it was built from.
2. Nothing I'm allowed to do leaves me stuck.
3. If I contradict a memory, I'm refused, the memory is quoted, and no object changes. A memory that
   has come true stays true. (A guest who comes in at a refusal still brings their gift.)
4. Each object has one continuous history. It's made from what it was before, and nothing happens to
   it once I've given it away.
5. What I change on one evening carries forward to the later ones, and never back. Nothing is made
   with a tool that wasn't in the house at that moment.
6. The story ends happily when every gift has an origin and every memory has come true, and not
   before. A gift can't be its own origin.
7. The reason given with a refusal is true of what I tried and of the memory that's quoted.
8. “Is” and “are”, and “it” and “them”, agree with every thing's name, whether it's mine or a gift.
9. Every clue is true, and in every hazy party the clues together give each memory exactly one
   evening.
10. No guest's memory refuses me over an evening that I couldn't work out from what has been said by
    then.
11. The game never gives away the evening of a memory with clues before it comes true, by stating it
    or by ordering anything by it. Hints, the usual reasons for a refusal, and who is in the house on
    an evening are fair evidence.
12. A count on the top line never includes a memory that I haven't heard, or one that has come true.
13. The counts are up to date after every command, on the same screen as its reply.
14. The program ends, or I answer the door, only when I asked for just that.
15. A line never acts on a different thing, guest or evening from the one that I named for it. If the
    game can't tell, it does nothing and says what to type.
16. Every command in a hint, a solution or `help` works.

## Other rules
- A memory is established once a guest has said it, or once you have lived it yourself. If an action
  would contradict a guest who is still on the doorstep, that guest lets themselves in and says their
  piece, and then the action is refused.
- An action contradicts a memory if it makes a true memory false, or leaves no way for the memories
  to come true. So there's no unhappy ending, and no undo.
- Keys are read one at a time into a command line, and a few act at once.
- Articles, “please” and punctuation are ignored. A line that “does nothing” changes no object, leaves
  you where and when you are, lets no guest in and isn't a slip.
- `quit` or `exit` alone ends the program, as does Ctrl-C. With any other word it does nothing, and says
  that “quit” alone leaves, and that naming a room walks there.
- The door is answered by `answer` or `door` alone, or by `answer` or `open` with just “door”, “front
  door”, “bell” or “doorbell”. Any other line that begins with `answer`, `door`, `open` or `greet` does
  nothing, and says that “answer” lets the next guest in.
- A line that begins with `wait` or `z` does nothing, and says to name an evening or press Tab.
- “From Jun” or “of Jun” says whose gift a thing is, as “Jun's” does, and never who gets it. If a line
  that gives then names no guest to get it, or more than one, it does nothing and asks.
- A line that would move, give or change something does nothing and asks if it has only “Jun” or “Jun's”
  where the thing should be. “Jun's present” is enough.
- Such a line also does nothing if it names an evening anywhere, even tonight's. It says to visit the
  evening first, and then type the command without it. “Tuesday”, “tonight”, “later” and the like count
  as evenings, but a recipe's closing “wait 1 evening” doesn't.
- Going somewhere takes one room or one evening, and leaving a thing takes one room. A line with more,
  such as “study on monday”, does nothing and asks for one.
- A thing that's named after “with” has to be the recipe's own material, or its tool and within reach. Any
  tool within reach will do if it needs none. Otherwise the line does nothing, and says what would be
  used and what to type. So does “eat crumbs”, when that would eat another cake.
- Moving a thing on an earlier evening doesn't undo moving it on a later one. Take the wool on
  Friday, then leave it in the garden on Saturday, and on Friday it's still in your pockets.
- A gift can stand in as a tool before it has arrived, since it has been in your pockets since
  Saturday once you answer the door. That lets nobody in.
- A party has five guests and two gifts, one of which is a tool. You choose when to answer the door,
  and doing so from a later evening takes you back to the party.
- An action happens after everything else that you've done on that evening.
- Your pockets carry forward like any room. Only a guest can carry something back.
- Making something or giving it away is a memory of your own, which an earlier evening can't undo.
  Picking a thing up or putting it down isn't, and is forgotten if you make something of it or give
  it away on an earlier evening.
- A thing that dries, rises, sets or grows can't be used or given for one or two evenings.
- Tools and materials have to be in your pockets or in the room. You then walk by yourself to where
  the work is done, or to the guest.
- A guest visits on just the evenings that they remember. Anything that no memory needs can be given
  to any guest who's in the house.
- A gift can't be handed back to its bringer, on the evening and in the form that they remember,
  until you've given them the one that you made.
- A thing that a guest "came across" has to be in that room, and ready, at the end of that evening.
- A refusal says “Mabel has the needles by then” if the quoted memory gives her the recipe's tool on
  an earlier evening, and “Tonight is too late” if it needs what you're making, but sooner. It says
  “You'll be needing that” only if the memory can't come true without what you'd part with or use up.
- A hint goes by the memories that you've heard. If a guest on the doorstep would object to its next
  step, it sends you to the door.
- Dropping “all” or “everything” puts down each thing in your pockets in the screen's order, as if
  you had typed a command for each. Things are given one at a time.
- “What do you want to look into?” is only for a command that names nothing, as “examine” and “how do
  I knit” do. Scenery, such as the fire, “plays no part in your week”. A thing's name among words
  that don't fit it gets “Do you mean the wool?”, and nothing is done.
- A guest who comes in early, or a clue, may mention a gift that's still outside. Naming it gets
  “Felix is still outside, with the teapot”.
- Each evening on the top line has a count of its memories that you've heard and that haven't come
  true, including gifts that need an origin. Preparations aren't counted. There's no “(0)”, and
  Saturday never has a count.
- A count has its label's colour and highlight, and is the same whichever evening you're visiting. At
  80 by 24 the whole top line can be read, including the party's number.
- A party's number is from 0 to 4,294,967,295. Nothing is saved, and leaving prints nothing.
- A question is answered by typing the whole command again. Pasted lines are one command.

In a hazy party:
- The house, guests, memories, solution and accepted actions are those of the plain party with that
  number, which also fixes the clues.
- Only the scarf's memory names its evening. Every other gives one or two clues, in the same words at
  each telling, even once it's true. A clue says that it was the same evening as another memory's
  event, an earlier one or a later one, or that it wasn't a certain evening.
- The clues need no knowledge of recipes, and none is spare. At least half compare two events. At
  least two memories have an evening that no single clue would settle, even if every other evening
  were known.
- A memory is settled when the clues heard so far leave it one evening. When a refusal quotes guests,
  even for a gift that would be its own origin, those quoted come in first. Then waiting guests let
  themselves in, in their usual order, until every quoted memory is settled, and no further.
- A memory that has come true isn't a clue: only what the guests have said settles a memory. So a
  ticked memory can still send a hint to the door, or bring guests in when it's quoted.
- While any memory that's been heard is unsettled, a hint sends you to the door.
- Memories are numbered from 1 in the order heard, and are listed in that order in `memories`, `ask`,
  `history` and each part of the pane. At 80 by 24, every line of the pane can be read.
- The top line counts only the scarf. A memory with clues is in no count, even if it's settled or
  you've guessed its evening.
- A guess changes only the pane, and gets the same reply whether it's right or wrong. It can't be
  Saturday, or be for a number not yet heard, the scarf or a memory that's true.
- A slip is a command that's refused with a guest's memory quoted. One that only quotes your own
  isn't. A “take all” that's refused for several things is one slip. A slip counts even when guests
  had to come in for it. A hint is any use of `hint`.
