// The rules of the game: which acts the memories allow, who has arrived, and when it's over.
import ./clues { Clue }
import ./forms { Form }
import ./history { Spot }
import ./house { Evening, Guest, Room }
import ./memory { Memory }
import ./planner
import ./week { Act, Hitch, ThingId, Week }

pub type Story {
  pub readonly week: Week,
  // Every memory, heard or not. Guests come to the door in the order of their first memories.
  pub readonly memories: List<Memory>,
  pub readonly clues: List<Clue>,  // A plain party has none.
  pub readonly arrived: List<Guest> = [],
}
  // The player is never stuck.
  claim planner.can_come_true(@week, @memories)
  // Every clue is true, and together they give each memory exactly one evening.
  claim @clues.is_empty() or clues.have_one_solution(evenings_of(@memories), @clues)
  claim every method { @follows_from(old self) }

// Nothing is forgotten: the memories and clues are the same, no guest has left, and what was true
// still is.
pub spec fn Story.follows_from(self, earlier: Story) -> Bool {
  @memories == earlier.memories
    and @clues == earlier.clues
    and earlier.arrived.is_prefix_of(@arrived)
    and every memory in @memories {
      if memory.is_true(earlier.week) { memory.is_true(@week) }
    }
}

// What it means not to be stuck: some possible acts lead from this week to one where all is true.
pub proof fn there_is_a_way_to_finish(story: Story) {
  spec way = planner.plan(story.week, story.memories)

  claim way.weeks[0] == story.week
  claim every at, act in way.acts { way.weeks[at].after(act) == way.weeks[at + 1] }
  claim every memory in story.memories { memory.is_true(way.weeks[way.acts.size]) }
}

pub fn evenings_of(memories: [Memory]) -> List<Evening> { memories.map(memory => memory.evening) }

// Returns none if the memories can't all come true, or if there are clues and they don't lead
// to their evenings.
pub fn Story.new(
  take week: Week,
  take memories: List<Memory>,
  take told: List<Clue> = [],
) -> Story? {
  claim (result is not none)
    == (planner.can_come_true(week, memories)
      and (told.is_empty() or clues.have_one_solution(evenings_of(memories), told)))

  if not planner.can_come_true(week, memories) { return none }
  if not told.is_empty() and not clues.settles_all(evenings_of(memories), told) { return none }
  Story { week, memories, clues: told }
}

pub fn Story.is_hazy(self) -> Bool { not @clues.is_empty() }

// What the guest says in place of the memory's evening.
pub fn Story.clues_of(self, memory: Memory) -> List<Clue> {
  @clues.filter(clue => @memories[clue.about] == memory)
}

// The memory's evening, if its guest names it.
pub fn Story.stated_evening(self, memory: Memory) -> Evening? {
  if @clues_of(memory).is_empty() { memory.evening } else { none }
}

pub fn Story.heard(self) -> List<Memory> { @memories.filter(memory => @arrived.has(memory.guest)) }

// What's been heard, as it's listed for the player. A hazy party goes by the order of hearing, so
// that a memory keeps its number.
pub fn Story.listed(self) -> List<Memory> {
  claim every memory in result { @memories.has(memory) and @arrived.has(memory.guest) }
  claim every memory in @memories {
    if @arrived.has(memory.guest) { result.has(memory) }
  }

  if not @is_hazy() { return @heard() }
  @arrived.flat_map(guest => @memories.filter(memory => memory.guest == guest))
}

// Only a hazy party numbers its memories, and only once they're heard.
pub fn Story.number_of(self, memory: Memory) -> Int? {
  if @is_hazy() { @listed().find(memory).map(at => at + 1) } else { none }
}

fn Story.heard_clues(self) -> List<Clue> {
  claim every clue in result {
    @clues.has(clue) and @arrived.has(@memories[clue.about].guest)
  }

  claim every clue in @clues {
    if @arrived.has(@memories[clue.about].guest) { result.has(clue) }
  }

  @clues.filter(clue => @arrived.has(@memories[clue.about].guest))
}

// Whether the clues heard so far leave the memory one evening. In a plain party, it's simply told.
pub fn Story.is_settled(self, memory: Memory) -> Bool {
  claim result
    == (not @is_hazy()
      or (@memories.find(memory) is some(at)
        and clues.leave_one_evening(evenings_of(@memories), @heard_clues(), at)))

  if not @is_hazy() { return true }
  at = @memories.find(memory) else return false
  clues.settles(evenings_of(@memories), @heard_clues(), at)
}

// The memories whose events have been spoken of, by their own guests or in a clue.
pub fn Story.mentioned(self) -> List<Memory> {
  @heard() + @heard_clues().filter_map(clue => clue.other()).map(at => @memories[at])
}

fn Story.unheard(self) -> List<Memory> {
  @memories.filter(memory => not @arrived.has(memory.guest))
}

pub fn Story.at_the_door(self) -> Guest? { @unheard().first()?.guest }

pub fn Story.admit_next_guest(edit self) {
  if @at_the_door() is some(guest) { @arrived.push(guest) }
}

// If the object is a gift from the future, the memory that says where it came from.
pub fn Story.origin_of(self, gift: ThingId) -> Memory? {
  claim match result {
    some(origin) => @memories.has(origin) and origin.fact == :brought(gift)
    none => every memory in @memories { memory.fact != :brought(gift) }
  }

  @memories.first_where(memory => memory.fact == :brought(gift))
}

// False for a gift whose bringer is still outside.
pub fn Story.has_appeared(self, thing: ThingId) -> Bool {
  origin = @origin_of(thing) else return true
  @arrived.has(origin.guest)
}

// Whether the memory has been heard, and has come true.
pub fn Story.is_fulfilled(self, memory: Memory) -> Bool {
  @arrived.has(memory.guest) and memory.is_true(@week)
}

// How many of the evening's memories have been heard, and have yet to come true. Those with clues
// are left out, since counting one would give its evening away.
pub fn Story.left_on(self, evening: Evening) -> Size {
  claim result == @memories.count(memory => {
    memory.evening == evening
      and @arrived.has(memory.guest)
      and not memory.is_true(@week)
      and not @clues.any(clue => @memories[clue.about] == memory)
  })

  // The player isn't sent to an evening for nothing, or by a memory that they have to work out.
  claim if result > 0 {
    any memory in @heard() {
      @stated_evening(memory) == evening and not @is_fulfilled(memory)
    }
  }

  // In a plain party, an evening with no count has nothing left that the player knows of.
  claim every memory in @heard() {
    if result == 0 and not @is_hazy() and memory.evening == evening { memory.is_true(@week) }
  }

  @heard().count(memory => @stated_evening(memory) == evening and not memory.is_true(@week))
}

pub fn Story.is_happy(self) -> Bool {
  claim result == every memory in @memories { @arrived.has(memory.guest) and memory.is_true(@week) }

  // Every gift is another of the house's objects, which was handed to the guest who brought it.
  claim every memory in @memories {
    if result and memory.fact is :brought(gift) {
      spec last = @week.things[memory.thing].latest()
      memory.thing < gift
        and last.owner == memory.guest
        and last.form == @week.things[gift].stages[0].form
    }
  }

  @memories.all(memory => @is_fulfilled(memory))
}

pub type Outcome =
  | done
  | impossible(Hitch)
  | contradicts(List<Memory>)
  | circular(Memory)  // It would pass a gift off as its own origin.

// The act hands a gift back to its bringer, just as they remember, in place of the one that you
// still have to make.
pub spec fn Story.passes_off_gift(self, act: Act) -> Bool {
  @origin_of(act.thing) is some(origin)
    and act.change == :deed(:give(origin.guest))
    and act.evening == origin.evening
    and @week.things.get(act.thing) is some(gift)
    and gift.stage_on(act.evening).form == origin.form
    and not origin.is_true(@week)
}

// Changing to this week would make no true memory false, and would leave a way to finish.
pub spec fn Story.can_become(self, next: Week) -> Bool {
  planner.can_come_true(next, @memories) and every memory in @memories {
    if memory.is_true(@week) { memory.is_true(next) }
  }
}

// The act is possible, and nobody would object to it, whether or not they've arrived.
pub spec fn Story.is_fair(self, act: Act) -> Bool {
  @week.after(act) returns next and not @passes_off_gift(act) and @can_become(next)
}

// Changing to this week would make each of these memories false, or leave no way to satisfy them.
pub spec fn Story.is_contradicted(self, quoted: [Memory], next: Week) -> Bool {
  (every memory in quoted { memory.is_true(@week) and not memory.is_true(next) })
    or not planner.can_come_true(next, quoted)
}

// The guests' memories that a refusal quotes.
pub fn Outcome.quoted(self) -> List<Memory> {
  match self {
    :contradicts(memories) => memories
    :circular(origin) => [origin]
    :done | :impossible(_) => []
  }
}

// The memory that the player is trying to satisfy by handing a gift back to its bringer.
fn Story.circle_closed_by(self, act: Act) -> Memory? {
  claim result == if @passes_off_gift(act) { @origin_of(act.thing) } else { none }

  origin = try @origin_of(act.thing)
  is_handed_back = act.evening == origin.evening and act.change == origin.final_change()
  is_unchanged = @week.things[act.thing].stage_on(act.evening).form == origin.form
  if is_handed_back and is_unchanged and not origin.is_true(@week) { origin } else { none }
}

// The memories that stand in the way of changing the week to `next`.
fn Story.contradicted_by(self, next: Week) -> List<Memory> {
  claim result.is_empty() == @can_become(next)
  claim every memory in result { @memories.has(memory) }
  claim result.is_empty() or @is_contradicted(result, next)

  undone = @memories.filter(memory => memory.is_true(@week) and not memory.is_true(next))
  if not undone.is_empty() { return undone }
  if planner.can_come_true(next, @memories) { return [] }

  // A guest only has to come in early if what's been heard isn't reason enough.
  heard = @heard()
  planner.to_blame(next, if planner.can_come_true(next, heard) { @memories } else { heard })
}

// Whether `attempt` would do the act. Asking brings nobody in.
pub fn Story.would_accept(self, act: Act) -> Bool {
  claim result == @is_fair(act)

  next = @week.after(act) catch _ { return false }
  @circle_closed_by(act) is none and @contradicted_by(next).is_empty()
}

// Lets guests in, in their usual order, until the player could work out these memories' evenings.
fn Story.settle(edit self, quoted: [Memory]) {
  claim every memory in quoted { @is_settled(memory) }
  claim @week == old @week

  // Nobody comes in if it's clear already.
  claim if (every memory in quoted { (old self).is_settled(memory) }) { @arrived == old @arrived }

  while not quoted.all(memory => @is_settled(memory)) {
    @arrived.push(@at_the_door() else panic("all the clues together settle every memory"))
  }
}

// Does the act if the memories allow it. A guest who objects comes in, if they're still outside,
// and so do any whose clues it takes to see why.
pub fn Story.attempt(edit self, act: Act) -> Outcome {
  claim if result == :done { @week == (old @week).after(act) } else { @week == old @week }
  claim (old @week).agrees_before(@week, act.evening)

  // A fair act is always accepted, and any other is refused for the reason that applies.
  claim (result == :done) == (old self).is_fair(act)
  claim (result is :impossible(_)) == not (old @week).allows(act)
  claim if (old @week).allows(act) {
    spec next = (old @week).after(act)
    if (old self).passes_off_gift(act) {
      result is :circular(origin) and @origin_of(act.thing) == origin
    } else if (old self).can_become(next) {
      result == :done
    } else {
      result is :contradicts(quoted) and (old self).is_contradicted(quoted, next)
    }
  }

  claim if result is :impossible(hitch) { (old @week).after(act) fails hitch }

  // In a plain party, only those who object come in early.
  claim every guest in @arrived[(old @arrived).size..] {
    @is_hazy() or (result is :contradicts(quoted) and quoted.any(memory => memory.guest == guest))
  }

  // The player could have worked out the evening of whatever is quoted.
  claim if result is :circular(origin) { @is_settled(origin) }
  claim if result is :contradicts(quoted) {
    every memory in quoted { @is_settled(memory) }
  }

  // A refusal always has something to quote, and the player has heard it.
  claim if result is :contradicts(quoted) {
    not quoted.is_empty()
      and every memory in quoted { @memories.has(memory) and @arrived.has(memory.guest) }
  }

  next = @week.after(act) catch hitch { return :impossible(hitch) }
  if @circle_closed_by(act) is some(origin) {
    @settle([origin])
    return :circular(origin)
  }

  quoted = @contradicted_by(next)
  if quoted.is_empty() {
    @week = next
    return :done
  }

  for memory in quoted { @arrived.push_unique(memory.guest) }
  @settle(quoted)
  :contradicts(quoted)
}

// The objects that are in this spot at the end of the evening.
pub fn Story.things_at(self, evening: Evening, spot: Spot) -> List<ThingId> {
  @week.ids().filter(thing => @has_appeared(thing) and @week.things[thing].spot_on(evening) == spot)
}

// The guests in a room. The party is in the parlour, and later each guest calls round on the
// evenings that they remember.
pub fn Story.guests_in(self, evening: Evening, room: Room) -> List<Guest> {
  if evening == :saturday {
    return if room == :parlour { @arrived } else { [] }
  }

  Guest.all.filter(guest => {
    guest.haunt == room
      and @memories.any(memory => memory.guest == guest and memory.evening == evening)
  })
}

// The tools of this sort that the player knows of.
pub fn Story.tools_on(self, evening: Evening, tool: Form) -> List<ThingId> {
  @week.tools_on(evening, tool).filter(thing => @has_appeared(thing))
}
