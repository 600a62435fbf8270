// A model of the planner that's quick enough for a whole party, and assumes nothing about what's
// best done first. It tries everything with each object by itself, and then looks for a choice of
// their futures in which every recipe has its tool.
import ./forms { Form }
import ./history { History, Stage }
import ./house { Evening }
import ./memory { Memory }
import ./week { Week }

fn bears_out(life: History, memory: Memory) -> Bool {
  deeds =
    life.stages[1..].filter(stage => stage.since == memory.evening and stage.form == memory.form)
  stage = life.stage_on(memory.evening)
  match memory.fact {
    :received | :brought(_) => deeds.any(deed => deed.owner == memory.guest)
    :watched => deeds.any(deed => deed.owner is none)
    :found(room) => stage.form == memory.form
      and stage.is_ripe(memory.evening)
      and life.spot_on(memory.evening) == :room(room)
  }
}

// What one more act could make of the object, with any recipe, or a guest or room that's
// remembered.
fn next_steps(life: History, memories: [Memory]) -> List<History> {
  var steps = List<History>()
  changes = life.latest().form.products().map(form => week.Change.deed(:make(form)))
    + memories.filter(memory => memory.fact != :watched).map(memory => memory.final_change())
  for evening in Evening.all {
    for change in changes {
      var next = copy life
      match change {
        :deed(deed) => next.record(evening, deed)
        :move(spot) => next.move(evening, spot)
      } catch _ {
        continue
      }

      steps.push(next)
    }
  }

  steps
}

// The stages of each life that the object could go on to have, and that bears out its memories.
fn futures(start: History, memories: [Memory]) -> List<List<Stage>> {
  var seen = Set.of([start]), pending: List<History> = [start], found = Set<List<Stage>>()
  while pending.pop() is some(life) {
    if memories.all(memory => bears_out(life, memory)) { found.add(life.stages) }
    for next in next_steps(life, memories) {
      if seen.has(next) { continue }
      seen.add(next)
      pending.push(next)
    }
  }

  found.keys()
}

// An object's future, and how many of its stages it has already.
data Future { stages: List<Stage>, lived: Size }

// An evening's number, a part of that evening, and a turn within the part.
type Time = (Int, Int, Int)

// What's been lived comes first in its evening. Then tools are made, then used, then given away.
fn Future.time_of(self, at: Int) -> Time {
  stage = @stages[at]
  if at < @lived { return (stage.since.number(), 0, stage.turn) }
  part = if stage.owner is not none { 3 } else if stage.form.kind == :tool { 1 } else { 2 }
  (stage.since.number(), part, 0)
}

fn Future.can_serve(self, tool: Form, time: Time) -> Bool {
  var can = false
  for at, stage in @stages {
    if @time_of(at) < time { can = stage.form == tool and stage.owner is none }
  }

  can
}

fn Future.is_equipped_by(self, tools: [Future]) -> Bool {
  for at, stage in @stages {
    if at == 0 or stage.owner is not none { continue }
    tool = stage.form.tool() else continue
    if not tools.any(each => each.can_serve(tool, @time_of(at))) { return false }
  }

  true
}

pub fn finds_way_object_by_object(start: Week, memories: [Memory]) -> Bool {
  var toolboxes: List<List<Future>> = [[]], others = List<List<Future>>()
  for thing, life in start.things {
    options = futures(life, memories.filter(memory => memory.thing == thing))
      .map(stages => Future { stages, lived: life.stages.size })
    if options.any(future => future.stages.any(stage => stage.form.kind == :tool)) {
      toolboxes = toolboxes.flat_map(tools => options.map(future => tools + [future]))
    } else {
      others.push(options)
    }
  }

  toolboxes.any(tools => {
    tools.all(future => future.is_equipped_by(tools))
      and others.all(options => options.any(future => future.is_equipped_by(tools)))
  })
}
