// Carries out typed commands, and tells the story. It knows nothing about the screen.
import ./advice { Advice }
import ./command { Command, Words }
import ./guide { Position }
import ./history { Spot }
import ./house { Evening, Guest, Room }
import ./journal
import ./meaning { Job, Viewpoint }
import ./memory { Memory }
import ./names { series }
import ./passage { Passage, Voice }
import ./progress { Tally, the_end }
import ./prose
import ./refusal
import ./story { Story }
import ./week { Act, Change, ThingId }

pub type Game {
  pub readonly story: Story,
  pub readonly evening: Evening = :saturday,
  pub readonly room: Room = :parlour,
  pub readonly transcript: List<Passage> = [],
  pub readonly has_quit: Bool = false,
  pub readonly guesses: Map<Int, Evening> = Map(),  // pencilled in, by the memory's number
  pub readonly tally: Tally = Tally {},
  announced: List<Memory> = [],  // those that the player has been told have come true
  has_slipped: Bool = false,     // in this command, since “take all” can be refused more than once
}
  // A memory is announced only when it's been heard and has come true. The end is told once, with
  // the last of them.
  claim every memory in @announced { @story.memories.has(memory) and @story.is_fulfilled(memory) }
  claim @transcript.count_of(the_end) == if covers(@announced, @story.memories) { 1 } else { 0 }
  claim every method { @story.follows_from(old @story) }
  claim every method { (old @transcript).is_prefix_of(@transcript) }
  // No command changes an earlier evening.
  claim every method { (old @story.week).agrees_before(@story.week, old @evening) }
  // Objects change only when the story allows it, and each of its refusals is explained.
  claim every method {
    @story.week == old @story.week or Story.attempt returned :done
  }
  claim every method { explains_each_attempt(@transcript, (old @transcript).size) }

spec fn covers(announced: [Memory], memories: [Memory]) -> Bool {
  not memories.is_empty() and every memory in memories { announced.has(memory) }
}

spec fn explains_each_attempt(transcript: [Passage], from: Int) -> Bool {
  every Story.attempt(story, act) returned outcome {
    every passage in refusal.explain(story, act, outcome) {
      any at in max(from, 0)..transcript.size { transcript[at] == passage }
    }
  }
}

spec fn Game.refusals(self) -> Int { @transcript.count(passage => passage.voice == :refusal) }

spec fn Game.has_only_spoken_since(self, earlier: Game) -> Bool {
  @story.week == earlier.story.week and @evening == earlier.evening and @room == earlier.room
}

spec fn moves_all(order: Command) -> Bool { order is :pick_up_all | :drop_all(_) }

spec fn asks_to_move_all(line: Str) -> Bool {
  command.parse(line) returns order and moves_all(order)
}

const opening = "It's Saturday, it's your birthday, and the invitations are still in your coat. You'll post them next week. The doorbell rings anyway."

const first_advice = "She's wearing it, and you've never seen it before. Try “how scarf”, or “answer” to let the next guest in."

const hazy_advice =
  "Each hazy memory is of Monday, Wednesday or Friday. Use “pencil” to note a guess."

const help_lines = [
  "kitchen, garden… – walk to a room",
  "party, mon, wed, fri – visit an evening",
  "take wool, take all, drop wool",
  "knit scarf, make kite, plant bulbs…",
  "give scarf to Ada",
  "examine wool, how scarf – see recipes",
  "history scarf – follow one object",
  "answer, ask Ada – hear from the guests",
  "look, pockets, memories, hint, help, quit",
]

const pencil_help = "pencil 4 fri, pencil 4 – guess, rub out"

pub fn Game.new(take story: Story) -> Game {
  var game = Game { story }
  game.say(:heading, "Guests From Next Week")
  game.say(:narrator, opening)
  game.welcome_next_guest()
  game.say(:aside, first_advice)
  if game.story.is_hazy() { game.say(:aside, hazy_advice) }
  game
}

fn Game.say(edit self, voice: Voice, text: Str) {
  proved require voice != :success  // Only `report_progress` has good news.

  @transcript.push(Passage { voice, text })
}

pub fn Game.enter(edit self, line: Str) {
  // A command that's refused changes no object, and leaves you where you were. With “all”, the
  // same goes for each thing in turn (see `Game.attempt`).
  claim if not asks_to_move_all(line) and @refusals() > (old self).refusals() {
    @has_only_spoken_since(old self)
  }

  // You leave or answer the door only by asking to, and a line that's unclear does nothing.
  claim @has_quit == (old @has_quit or command.parse(line) returns :quit)
  claim if Game.welcome_next_guest called { command.parse(line) returns :answer_door }
  claim if command.parse(line) fails _ {
    @has_only_spoken_since(old self)
      and @story.arrived == old @story.arrived
      and @tally == old @tally
  }

  // The end has been told, once, just when the story is happy. One with no memories never ends.
  claim @transcript.count_of(the_end)
    == if @story.is_happy() and not @story.memories.is_empty() { 1 } else { 0 }

  @has_slipped = false
  @say(:typed, line)
  prove @refusals() == (old self).refusals()
  @obey(command.parse(line)) catch advice { @say(:aside, advice.text) }
  @report_progress()
}

fn Game.report_progress(edit self) {
  claim @refusals() == (old self).refusals()
  claim covers(@announced, @story.memories)
    == (@story.is_happy() and not @story.memories.is_empty())

  fulfilled =
    @story.heard().filter(memory => @story.is_fulfilled(memory) and not @announced.has(memory))
  if fulfilled.is_empty() { return }
  @announced.extend(fulfilled)
  prove every memory in @story.memories { @announced.has(memory) == @story.is_fulfilled(memory) }
  @transcript.append(progress.report(@story, fulfilled, @tally))
}

fn Game.obey(edit self, order: Command) {
  claim if not moves_all(order) and @refusals() > (old self).refusals() {
    @has_only_spoken_since(old self)
  }

  match order {
    :walk(room) => {
      @room = room
      @look()
    }
    :travel(evening) => @travel(evening)
    :pick_up(words) => @pick_up(@viewpoint().thing_in_room(words))
    :pick_up_all => @pick_up_all()
    :drop(words, none) => @drop(@viewpoint().thing_in_pockets(words), @room)
    :drop(words, some(room)) => @drop(@viewpoint().thing_within_reach(words), room)
    :drop_all(room) => @drop_all(room else @room)
    :give(words, guest) => @give(@viewpoint().thing_within_reach(words), guest)
    :make(verb, words, means) => @make(@viewpoint().job(verb, words, means))
    :answer_door => @answer_door()
    :examine(words) => for thing in @viewpoint().things_asked_about(words) {
      @say(:narrator, journal.prospects(@story, thing, @evening).join("\n"))
    }
    :history(words) => @tell_history(words)
    :look => @look()
    :recall => @recall(@story.listed())
    :ask(guest) => @ask(guest)
    :pencil(number, guess) => @pencil(number, guess)
    :inventory => @say(:narrator, "You have {@list(:pockets) else "nothing in your pockets"}.")
    :hint => {
      @tally.hints += 1
      @say(:aside, @hint())
    }
    :help => {
      for help in help_lines { @say(:aside, help) }
      if @story.is_hazy() { @say(:aside, pencil_help) }
    }
    :quit => @has_quit = true
  }
}

fn Game.travel(edit self, evening: Evening) {
  @evening = evening
  @say(:heading, "{evening.title} evening")
  @say(:narrator, evening.weather)
}

fn Game.look(edit self) {
  seen = if @list(:room(@room)) is some(things) { " You can see {things}." } else { "" }
  guests = @story.guests_in(@evening, @room).map(guest => Text(guest.title))
  company = match guests.size {
    0 => ""
    1 => " {guests[0]} is here."
    else => " {series(guests)} are here."
  }

  @say(:narrator, "{@room.description}{seen}{company}")
}

fn Game.pick_up(edit self, thing: ThingId) {
  @attempt(thing, :move(:pockets), @room, "You take {@name(thing)}.")
}

fn Game.pick_up_all(edit self) {
  loose = @story.things_at(@evening, :room(@room))
    .filter(thing => @story.week.things[thing].stage_on(@evening).form.kind != :fixture)
  if loose.is_empty() { fail Advice { text: "There's nothing here to take." } }
  for thing in loose { @pick_up(thing) }
}

fn Game.drop(edit self, thing: ThingId, room: Room) {
  @attempt(thing, :move(:room(room)), room, "You leave {@name(thing)} in the {room.name}.")
}

fn Game.drop_all(edit self, room: Room) {
  carried = @story.things_at(@evening, :pockets)
  if carried.is_empty() { fail Advice { text: "You have nothing in your pockets." } }
  for thing in carried {
    @drop(thing, room)
    @report_progress()
  }
}

fn Game.give(edit self, thing: ThingId, guest: Guest) {
  room = @room_of(guest)
  @attempt(
    thing,
    :deed(:give(guest)),
    room,
    "You find {guest.title} in the {room.name}, and hand over {@name(thing)}.",
  )
}

fn Game.make(edit self, job: Job) {
  @attempt(job.thing, :deed(:make(job.form)), job.form.recipe().room, prose.making(job.form))
}

// Makes the change if the story allows it, walking to the room where it's done, and says how it
// went.
fn Game.attempt(edit self, thing: ThingId, change: Change, room: Room, telling: Str) {
  claim if @refusals() > (old self).refusals() { @has_only_spoken_since(old self) }

  // The story alone decides, and what it allows is told as done.
  claim Story.attempt.calls.size == 1
  claim before Story.attempt(_, act) { act == Act { evening: old @evening, thing, change } }
  claim if Story.attempt returned :done {
    @transcript == old @transcript + [Passage { voice: :narrator, text: telling }] and @room == room
  } else {
    @has_only_spoken_since(old self)
  }

  act = Act { evening: @evening, thing, change }
  guests_before = @story.arrived.size
  outcome = @story.attempt(act)
  if outcome == :done {
    @room = room
    return @say(:narrator, telling)
  }

  if not outcome.quoted().is_empty() and not @has_slipped {
    @has_slipped = true
    @tally.slips += 1
  }

  for guest in copy @story.arrived[guests_before..] {
    @say(
      :narrator,
      "Something stays your hand. At the party, a guest has tired of ringing the bell.",
    )
    @introduce(guest)
  }

  @transcript.append(refusal.explain(@story, act, outcome))
}

// The “answer” command.
fn Game.answer_door(edit self) {
  claim @refusals() == (old self).refusals()

  if @story.at_the_door() is none { fail Advice { text: "Everyone has arrived." } }
  if @evening != :saturday {
    @evening = :saturday
    @say(:narrator, "You hurry back to the party.")
  }

  @room = :parlour
  @welcome_next_guest()
}

// The story also opens with this, for the first guest.
fn Game.welcome_next_guest(edit self) {
  guest = @story.at_the_door() else return
  @story.admit_next_guest()
  @introduce(guest)
}

fn Game.introduce(edit self, guest: Guest) {
  claim @refusals() == (old self).refusals()

  @say(:narrator, "{guest.title} {guest.entrance}.")
  for memory in @story.memories.filter(each => each.guest == guest) {
    @say(:guest, prose.quote(@story, memory))
    if memory.fact is :brought(gift) {
      @say(:narrator, "You pocket {names.name_on(@story, gift, :saturday)}.")
    }
  }
}

fn Game.ask(edit self, guest: Guest) {
  _ = @room_of(guest)
  if @evening != :saturday {
    return @say(
      :narrator,
      "This is {@evening.title}'s {guest.title}, who hasn't been to your party yet and has no idea what you mean.",
    )
  }

  @recall(@story.heard().filter(memory => memory.guest == guest))
}

fn Game.recall(edit self, take memories: List<Memory>) {
  for memory in memories {
    mark = if memory.is_true(@story.week) { "✓" } else { "○" }
    number = if @story.number_of(memory) is some(heard_as) { "{heard_as}. " } else { "" }
    @say(:guest, "{mark} {number}{prose.quote(@story, memory)}")
  }
}

fn Game.tell_history(edit self, words: Words) {
  things = @viewpoint().things_asked_about(words)
  for thing in Set.of(things.map(each => journal.youngest_self(@story, each))) {
    for line in journal.life_story(@story, thing) { @say(:narrator, line) }
  }
}

fn Game.pencil(edit self, number: Int, guess: Evening?) {
  // A guess changes nothing else in the game, and one that's turned down changes nothing at all.
  claim identical(self, Game { ..old self, guesses: @guesses, transcript: @transcript })
  claim if fails { identical(self, old self) }

  if not @story.is_hazy() {
    fail Advice {
      text: "There's nothing to guess, as these guests name their evenings. Start with --hazy for some who don't.",
    }
  }

  memory = @story.heard().first_where(each => @story.number_of(each) == number)
    else fail Advice { text: "You haven't heard a memory {number}." }
  if memory.is_true(@story.week) {
    fail Advice { text: "Memory {number} has already come true." }
  }

  if @story.stated_evening(memory) is some(named) {
    fail Advice { text: "There's no need to guess: {memory.guest.title} said {named.title}." }
  }

  match guess {
    some(:saturday) => fail Advice {
      text: "Saturday is the party. Guess Monday, Wednesday or Friday.",
    }
    some(evening) => {
      @guesses[number] = evening
      @say(:narrator, "You pencil in memory {number} for {evening.title}.")
    }
    none => {
      _ = @guesses.swap_remove(number)
      @say(:narrator, "You leave memory {number} under “Sometime”, with no guess.")
    }
  }
}

// What's pencilled in for the memory, until it comes true.
pub fn Game.guess_for(self, memory: Memory) -> Evening? {
  if memory.is_true(@story.week) { none } else { @guesses.get(try @story.number_of(memory)) }
}

// The evening that the side pane has the memory under, or none for “Sometime”.
pub fn Game.filed_under(self, memory: Memory) -> Evening? {
  // Until a memory with clues comes true, its place goes by the player's guess alone.
  claim result
    == if memory.is_true(@story.week) or @story.clues_of(memory).is_empty() {
      memory.evening
    } else {
      if @story.number_of(memory) is some(number) { @guesses.get(number) } else { none }
    }

  if memory.is_true(@story.week) { return memory.evening }
  @story.stated_evening(memory) else @guess_for(memory)
}

fn Game.hint(self) -> Text {
  next = guide.hint(@story, @position()) else return "There's nothing left to do but enjoy it."
  act = guide.next_act(@story) else return "Someone is at the door. Type “{next}”."
  goal = guide.final_command(@story, act)
  if goal == next { return "Try “{goal}”." }
  "On {act.evening.title} you could “{goal}”. First, “{next}”."
}

pub fn Game.position(self) -> Position { Position { evening: @evening, room: @room } }

fn Game.viewpoint(self) -> Viewpoint { Viewpoint { story: @story, evening: @evening, room: @room } }

fn Game.room_of(self, guest: Guest) -> Room {
  Room.all.first_where(room => @story.guests_in(@evening, room).has(guest))
    else fail Advice { text: "{guest.title} isn't in the house on {@evening.title}." }
}

fn Game.name(self, thing: ThingId) -> Text { names.name_on(@story, thing, @evening) }

fn Game.list(self, spot: Spot) -> Text? {
  things = @story.things_at(@evening, spot)
  if things.is_empty() { none } else { series(things.map(thing => @name(thing))) }
}
