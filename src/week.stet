// Every object's history together, and the rule that joins them: a recipe needs its tool.
import ./forms { Form }
import ./history { Deed, History, Obstacle, Spot, Stage }
import ./house { Evening }

// An object's position in `Week.things`.
pub type ThingId = Size

pub type Change = deed(Deed) | move(Spot)

// One thing that the player does to one object.
pub data Act { evening: Evening, thing: ThingId, change: Change }

pub type Hitch =
  | obstacle(Obstacle)
  | no_tool(Form)
  // It's the only tool that this stage could have been made with.
  | tool_used_later(ThingId, Stage)

// The object became this tool before that stage was made, and wasn't given away until afterward.
pub spec fn was_at_hand(life: History, made: Stage, tool: Form) -> Bool {
  (any stage in life.stages { stage.form == tool and stage.is_before(made) })
    and every stage in life.stages { stage.owner is none or made.is_before(stage) }
}

pub spec fn had_its_tool(things: [History], stage: Stage) -> Bool {
  if stage.owner is none and stage.form.tool() is some(tool) {
    any life in things { was_at_hand(life, stage, tool) }
  } else {
    true
  }
}

spec fn had_their_tools(things: [History]) -> Bool {
  every life in things {
    every stage in life.stages[1..] { had_its_tool(things, stage) }
  }
}

pub type Week { pub readonly things: List<History> }
  // Whatever was made with a tool had one, however the earlier evenings have been changed since.
  claim had_their_tools(@things)

pub fn Week.new() -> Week { Week { things: [] } }

// Puts an object in the house from the start of the party.
pub fn Week.add(edit self, form: Form, spot: Spot) -> ThingId {
  @things.push(History.new(form, spot))
  @things.size - 1
}

pub spec fn Week.has_tool(self, evening: Evening, tool: Form) -> Bool {
  any life in @things {
    life.stage_on(evening).form == tool and life.stage_on(evening).owner is none
  }
}

// The tools of this sort that are in the house at the end of the evening.
pub fn Week.tools_on(self, evening: Evening, tool: Form) -> List<ThingId> {
  claim result.is_empty() == not @has_tool(evening, tool)

  @ids().filter(id => {
    stage = @things[id].stage_on(evening)
    stage.form == tool and stage.owner is none
  })
}

pub fn Week.ids(self) -> List<ThingId> { List.filled_by(@things.size, id => ThingId(id)) }

// The turn for a deed that comes after everything else on this evening.
fn Week.next_turn(self, evening: Evening) -> Size {
  claim every life in @things {
    every stage in life.stages {
      if stage.since == evening { stage.turn < result }
    }
  }

  var last: Size = 0
  for life in @things {
    for stage in life.stages {
      if stage.since == evening { last = max(last, stage.turn) }
    }
  }

  last + 1
}

// Whether the object was this tool, and yours, at the moment when that stage was made.
fn could_serve(thing: History, made: Stage, tool: Form) -> Bool {
  claim result == was_at_hand(thing, made, tool)

  was_yours = thing.latest().owner is none or made.is_before(thing.latest())
  was_yours and thing.stages.any(stage => stage.form == tool and stage.is_before(made))
}

fn lacks_tool(things: [History], stage: Stage) -> Bool {
  claim result == not had_its_tool(things, stage)

  if stage.owner is not none { return false }
  tool = stage.form.tool() else return false
  not things.any(other => could_serve(other, stage, tool))
}

// The first thing that was made with a tool that the house didn't have at the time.
fn made_without_tool(things: [History]) -> (ThingId, Stage)? {
  claim (result is none) == had_their_tools(things)

  claim if result is some((id, stage)) {
    id < things.size and things[id].stages[1..].has(stage) and not had_its_tool(things, stage)
  }

  for id, thing in things {
    if thing.stages[1..].first_where(stage => lacks_tool(things, stage)) is some(stage) {
      return (id, stage)
    }
  }

  none
}

// A deed that takes no tool away leaves every other deed with its tool.
proof fn tools_are_kept(before: [History], after: [History], thing: ThingId) {
  require had_their_tools(before), thing < before.size
  require after.size == before.size, after == before.with_item_at(thing, after[thing])
  require before[thing].stages.is_prefix_of(after[thing].stages)
  require every stage in after[thing].stages[before[thing].stages.size..] {
    stage.owner is none and had_its_tool(before, stage)
  }

  claim had_their_tools(after)

  prove every made: Stage {
    every tool: Form {
      if was_at_hand(before[thing], made, tool) { was_at_hand(after[thing], made, tool) }
    }
  }
}

// The stage was made on a later evening, and this object is the only tool that it could have had.
pub spec fn Week.is_only_tool(self, thing: ThingId, evening: Evening, made: Stage) -> Bool {
  made.owner is none
    and evening.number() < made.since.number()
    and made.form.tool() is some(tool)
    and every id, life in @things { was_at_hand(life, made, tool) == (id == thing) }
}

// Whether the act is possible in the house, whatever the guests remember.
pub spec fn Week.allows(self, act: Act) -> Bool {
  life = @things.get(act.thing) else return false
  match act.change {
    :move(_) => life.allows_moving(act.evening)
    :deed(:make(form)) => life.allows(act.evening, :make(form))
      and if form.tool() is some(tool) { @has_tool(act.evening, tool) } else { true }
    :deed(:give(guest)) => life.allows(act.evening, :give(guest)) and every other in @things {
      every made in other.stages[1..] { not @is_only_tool(act.thing, act.evening, made) }
    }
  }
}

// Every object is the same, and in the same place, on all the evenings before this one.
pub spec fn Week.agrees_before(self, other: Week, evening: Evening) -> Bool {
  other.things.size == @things.size and every id, life in @things {
    every earlier: Evening {
      if earlier.number() < evening.number() {
        other.things[id].stage_on(earlier) == life.stage_on(earlier)
          and other.things[id].spot_on(earlier) == life.spot_on(earlier)
      }
    }
  }
}

// The week as it would be after this act. Fails with a Hitch if the act is impossible.
pub fn Week.after(self, act: Act) -> Week {
  claim succeeds == @allows(act)

  // No other object changes, so no tool wears out. Nor does any earlier evening.
  claim if succeeds {
    result.things == @things.with_item_at(act.thing, result.things[act.thing])
  }

  claim if succeeds { @agrees_before(result, act.evening) }

  // The act is really done.
  claim if succeeds {
    spec was = @things[act.thing]
    spec now = result.things[act.thing]
    match act.change {
      :move(spot) => now.stages == was.stages and now.spot_on(act.evening) == spot
      :deed(deed) => now.stages == was.stages + [now.latest()]
        and now.latest().since == act.evening
        and now.latest().deed() == deed
    }
  }

  // A deed comes after everything else that has been done on its evening.
  claim if succeeds and act.change is :deed(_) {
    every life in @things {
      every stage in life.stages {
        if stage.since == act.evening { stage.is_before(result.things[act.thing].latest()) }
      }
    }
  }

  // What's said to be in the way really is.
  claim if fails Hitch.no_tool(tool) {
    act.change is :deed(:make(form)) and form.tool() == tool and not @has_tool(act.evening, tool)
  }

  claim if fails Hitch.obstacle(:later_deed(later)) {
    @things[act.thing].stages.has(later) and act.evening.number() < later.since.number()
  }

  claim if fails Hitch.tool_used_later(thing, made) {
    thing < @things.size
      and @things[thing].stages.has(made)
      and act.change is :deed(:give(_))
      and @is_only_tool(act.thing, act.evening, made)
  }

  var things = copy @things
  match act.change {
    :move(spot) => things[act.thing].move(act.evening, spot)
    :deed(deed) => things[act.thing].record(act.evening, deed, @next_turn(act.evening))
  } catch obstacle {
    fail Hitch.obstacle(obstacle)
  }

  if act.change is :deed(:make(form)) and form.tool() is some(tool) {
    if @tools_on(act.evening, tool).is_empty() { fail Hitch.no_tool(tool) }
  }

  if act.change is :deed(:give(_)) and made_without_tool(things) is some((id, stage)) {
    fail Hitch.tool_used_later(id, stage)
  }

  proof if act.change is not :deed(:give(_)) { tools_are_kept(@things, things, act.thing) }
  Week { things }
}
