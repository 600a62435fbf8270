// Spells an act out as the commands that a player would type, for hints and for solutions.
import ./history { Spot }
import ./house { Evening, Room }
import ./planner
import ./story { Story }
import ./week { Act, ThingId }

// Where the player is.
pub data Position { evening: Evening, room: Room }

// Adds "old" or "new", if the object shares the house with itself.
fn typed_name(story: Story, thing: ThingId, noun: Str) -> Text {
  if story.origin_of(thing) is not none { return "old {noun}" }
  has_twin = story.heard().any(memory => memory.thing == thing and memory.fact is :brought(_))
  if has_twin { "new {noun}" } else { noun }
}

fn current_name(story: Story, thing: ThingId, evening: Evening) -> Text {
  typed_name(story, thing, story.week.things[thing].stage_on(evening).form.noun)
}

// The command that does the act, once everything is within reach.
pub fn final_command(story: Story, act: Act) -> Text {
  name = current_name(story, act.thing, act.evening)
  match act.change {
    :deed(:make(form)) =>
      "{form.recipe().verb.name} {typed_name(story, act.thing, form.object_noun())}"
    :deed(:give(guest)) => "give {name} to {guest.title}"
    :move(:room(room)) => "leave {name} in {room.name}"
    :move(:pockets) => "take {name}"
  }
}

// What has to be typed next before the act can be done, or none if it can be done now.
pub fn preparation(story: Story, position: Position, act: Act) -> Text? {
  if not story.has_appeared(act.thing) { return "answer" }
  if position.evening != act.evening { return Text(act.evening.name) }

  spot = spot_of(story, act.thing, act.evening)
  if act.change is :deed(:make(form)) and form.tool() is some(needed) {
    tools = story.tools_on(act.evening, needed)
    tool = tools.first() else return "answer"  // The one that was planned for is a gift.
    is_at_hand = tools.any(each => [Spot.pockets, spot].has(spot_of(story, each, act.evening)))
    if not is_at_hand and spot_of(story, tool, act.evening) is :room(room) {
      return if room == position.room {
        "take {current_name(story, tool, act.evening)}"
      } else {
        Text(room.name)
      }
    }
  }

  if spot is :room(room) and room != position.room { Text(room.name) } else { none }
}

fn spot_of(story: Story, thing: ThingId, evening: Evening) -> Spot {
  story.week.things[thing].spot_on(evening) else panic("a plan only uses what's in the house")
}

// The next act toward the memories that have been heard, so that a hint gives nothing else away.
// There's none if a guest who's still outside would object to it, and so has to be heard first, or
// if it could rest on an evening that the clues have yet to settle.
pub fn next_act(story: Story) -> Act? {
  claim if result is some(act) { story.is_fair(act) }
  claim every memory in story.heard() { story.is_settled(memory) or result is none }

  if not story.heard().all(memory => story.is_settled(memory)) { return none }
  act = try planner.plan(story.week, story.heard()).acts.first()
  if story.would_accept(act) { act } else { none }
}

// The command that a hint suggests, or none if the story is over.
pub fn hint(story: Story, position: Position) -> Text? {
  act = next_act(story) else return if story.is_happy() { none } else { "answer" }
  preparation(story, position, act) else final_command(story, act)
}
