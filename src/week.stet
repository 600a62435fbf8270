// Every object's history together, and the rule that joins them: a recipe needs its tool.
import ./forms { Form }
import ./history { Deed, History, Obstacle, Spot, Stage }
import ./house { Evening }

// An object's position in `Week.things`.
pub type ThingId = Size

pub type Change = deed(Deed) | move(Spot)

// One thing that the player does to one object.
pub data Act { evening: Evening, thing: ThingId, change: Change }

pub type Hitch =
  | obstacle(Obstacle)
  | no_tool(Form)
  // It's the only tool that this stage could have been made with.
  | tool_used_later(ThingId, Stage)

pub data Week { things: List<History> }

// The tools of this sort that are in the house at the end of the evening.
pub fn Week.tools_on(self, evening: Evening, tool: Form) -> List<ThingId> {
  @ids().filter(id => {
    stage = @things[id].stage_on(evening)
    stage.form == tool and stage.owner is none
  })
}

pub fn Week.ids(self) -> List<ThingId> { List.filled_by(@things.size, id => ThingId(id)) }

// Whether the object was this tool for some of the evening, even if it was then given away.
fn could_serve(thing: History, evening: Evening, tool: Form) -> Bool {
  stage = thing.stage_on(evening)
  stage.form == tool and (stage.owner is none or stage.since == evening)
}

// The first thing that was made with a tool that the house didn't have that evening.
fn Week.made_without_tool(self) -> (ThingId, Stage)? {
  for id, thing in @things {
    for stage in thing.stages[1..] {
      if stage.owner is not none { continue }
      tool = stage.form.tool() else continue
      if not @things.any(other => could_serve(other, stage.since, tool)) { return (id, stage) }
    }
  }

  none
}

// The week as it would be after this act. Fails with a Hitch if the act is impossible.
pub fn Week.after(self, act: Act) -> Week {
  var next = copy self
  match act.change {
    :move(spot) => next.things[act.thing].move(act.evening, spot)
    :deed(deed) => next.things[act.thing].record(act.evening, deed)
  } catch obstacle {
    fail Hitch.obstacle(obstacle)
  }

  if act.change is :deed(:make(form)) and form.tool() is some(tool) {
    if @tools_on(act.evening, tool).is_empty() { fail Hitch.no_tool(tool) }
  }

  if act.change is :deed(:give(_)) and next.made_without_tool() is some((id, stage)) {
    fail Hitch.tool_used_later(id, stage)
  }

  next
}
