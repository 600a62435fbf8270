# Notes

## Open questions about the spec
None.

## Rules that must always hold
1. Every party can be finished by the commands that it was built from, and every command in a hint or
   in `help` works too.
2. Nothing I'm allowed to do leaves me stuck.
3. If I contradict a memory, I'm refused, the memory is quoted, and no object changes. A memory that
   has come true stays true. (A guest who comes in at a refusal still brings their gift.)
4. Each object has one continuous history. It's made from what it was before, and nothing happens to
   it once I've given it away.
5. What I change on one evening carries forward to the later ones, and never back. Nothing is made
   with a tool that wasn't in the house at that moment.
6. The story ends happily when every gift has an origin and every memory has come true, and not
   before. A gift can't be its own origin.
7. The reason given with a refusal is true of what I tried and of the memory that's quoted.
8. “Is” and “are”, and “it” and “them”, agree with every thing's name, whether it's mine or a gift.
9. Every clue is true, and in every hazy party the clues together give each memory exactly one
   evening.
10. No guest's memory refuses me over an evening that I couldn't work out from what has been said by
    then.
11. The game never gives away the evening of a memory with clues before it comes true, by stating it
    or by ordering anything by it. Hints, the usual reasons for a refusal, and who is in the house on
    an evening are fair evidence.
12. The top line's counts are up to date on the same screen as each command's reply. They never
    include a memory that I haven't heard, or one that has come true.
13. The program ends, or I answer the door, only when I asked for just that.
14. A line never acts on a different thing, guest or evening from the one that I named for it. If the
    game can't tell, it does nothing and says what to type.

## Other rules

### The week
- A party has five guests and two gifts, one of which is a tool. Its number is from 0 to 4,294,967,295.
- You choose when to answer the door, and doing so from a later evening takes you back to the party.
- A guest visits on just the evenings that they remember. Anything that no memory needs can be given
  to any guest who's in the house.
- An action happens after everything else that you've done on that evening, and there's no undo.
- Your pockets carry forward like any room. Only a guest can carry something back.
- A thing that dries, rises, sets or grows can't be used or given for one or two evenings.
- Tools and materials have to be in your pockets or in the room. You then walk by yourself to where
  the work is done, or to the guest.
- Dropping “all” or “everything” puts down each thing in your pockets in the screen's order, as if
  you had typed a command for each.

### Memories and refusals
- A guest who's still outside lets themselves in if an action would contradict them. They say their
  piece, and then the action is refused.
- Making something or giving it away is a memory of your own, which an earlier evening can't undo.
  Moving a thing isn't, and is forgotten if you make something of it or give it away on an earlier
  evening.
- A thing that a guest “came across” has to be in that room at the end of that evening.
- A gift can't be handed back to its bringer, on the evening and in the form that they remember,
  until you've given them the one that you made.
- A refusal says “Mabel has the needles by then” if the quoted memory gives her the recipe's tool on
  an earlier evening, and “Tonight is too late” if it needs what you're making, but sooner. It says
  “You'll be needing that” only if the memory can't come true without what you'd part with or use up.
- A hint goes by the memories that you've heard. It sends you to the door if a guest who's outside
  would object to its next step, or if the clues have yet to settle a memory that you've heard.

### How a line is read
A line that “does nothing” changes no object, leaves you where and when you are, lets no guest in and
isn't a slip.
- `quit` or `exit` with any other word does nothing, and says that “quit” alone leaves, and that naming
  a room walks there.
- The door is answered by `answer` or `door` alone, or by `answer` or `open` with just “door”, “front
  door”, “bell” or “doorbell”. Any other line that begins with `answer`, `door`, `open` or `greet` does
  nothing, and says that “answer” lets the next guest in.
- A line that begins with `wait` or `z` does nothing, and says to name an evening or press Tab.
- “From Jun”, “of Jun” and “Jun's” say whose gift a thing is, and never who gets it. A line that would
  move, give or change something does nothing and asks if it has only a guest where the thing should
  be, or if it gives to no guest or to more than one.
- Such a line also does nothing if it names an evening anywhere, even tonight's, and says to visit the
  evening first. “Tuesday”, “tonight”, “later” and the like count as evenings, but a recipe's closing
  “wait 1 evening” doesn't.
- Going somewhere takes one room or one evening, and leaving a thing takes one room. A line with more,
  such as “study on monday”, does nothing and asks for one.
- A thing that's named after “with” has to be the recipe's own material, or its tool and within reach.
  Any tool within reach will do if it needs none. Otherwise the line does nothing, and says what would
  be used and what to type. So does “eat crumbs”, when that would eat another cake.
- “What do you want to look into?” is only for a command that names nothing, as “examine” and “how do
  I knit” do. Scenery, such as the fire, “plays no part in your week”. A thing's name among words
  that don't fit it does nothing, and gets “Do you mean the wool?”
- A guest who comes in early, or a clue, may mention a gift that's still outside. Naming it gets
  “Felix is still outside, with the teapot”.

### The screen
- A count on the top line has its label's colour and highlight, and is the same whichever evening
  you're visiting.
- At 80 by 24, the whole top line and every line of the side pane can be read.

### Hazy parties
- The party's number fixes its clues, and they're in the same words at each telling, even once their
  memory is true. A clue says that it was the same evening as another memory's event, an earlier one
  or a later one, or that it wasn't a certain evening.
- A memory is settled when the clues heard so far leave it one evening. Coming true doesn't settle it.
- When a refusal quotes guests, even for a gift that would be its own origin, those quoted come in
  first. Then waiting guests follow in their usual order, until every quoted memory is settled.
- Memories are numbered from 1 in the order heard, and are listed in that order in `memories`, `ask`,
  `history` and each part of the pane.
- A guess can't be Saturday, or be for a number not yet heard, the scarf or a memory that's true.
- A slip is a command that's refused with a guest's memory quoted, even one that you hadn't heard yet.
  Quoting only your own isn't, and a “take all” that's refused for several things is one slip. Every
  use of `hint` counts as a hint.
