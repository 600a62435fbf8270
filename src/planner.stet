// Works out whether some memories can still come true, and how.
//
// It doesn't have to search. There's one way to make each form, nothing spoils, and tools don't
// wear out. So if anything works, this does: make each thing as early as the memories allow, and
// give things away last.
//
// That also takes two things of the memories, which party.tests checks. Nothing more is made of
// what a guest came across, and what could become a tool isn't wanted for anything else. Without
// them, the planner would miss some ways to finish, and fair acts would be refused.
import ./forms { Form }
import ./house { Evening }
import ./memory { Memory }
import ./week { Act, ThingId, Week }

// The acts that are still to do, and the week that they lead to.
pub type Plan {
  pub readonly acts: List<Act>,
  pub readonly outcome: Week,
  pub readonly weeks: ProofOnly<List<Week>>,  // before each act, and then after the last
}
  // A plan takes no short cuts: each act is possible in its turn, and has its usual effect.
  claim @weeks.size == @acts.size + 1 and @weeks[@acts.size] == @outcome
  claim every at, act in @acts {
    @weeks[at].after(act) returns next and next == @weeks[at + 1]
  }
  claim every method { @weeks[0] == (old @weeks)[0] }

// Adds the act, unless it's impossible.
fn Plan.try_to(edit self, act: Act) -> Bool {
  @outcome = @outcome.after(act) catch _ { return false }
  @acts.push(act)
  @weeks = proof_only(@weeks + [@outcome])
  true
}

// Whether the memory needs this object to take this form, on the way to its own or as a tool.
pub fn calls_for(memory: Memory, thing: ThingId, form: Form) -> Bool {
  memory.form.lineage().any(step => (step == form and memory.thing == thing) or step.tool() == form)
}

fn is_due(thing: ThingId, form: Form, evening: Evening, memories: [Memory]) -> Bool {
  is_for_another_evening = memories.any(memory => {
    memory.fact == :watched
      and memory.thing == thing
      and memory.form == form
      and memory.evening != evening
  })

  not is_for_another_evening and memories.any(memory => calls_for(memory, thing, form))
}

// Makes one thing that's due, and returns false if there's nothing to make.
fn Plan.make_next(edit self, evening: Evening, memories: [Memory]) -> Bool {
  for thing in @outcome.ids() {
    for form in @outcome.things[thing].latest().form.products() {
      if not is_due(thing, form, evening, memories) { continue }
      if @try_to(Act { evening, thing, change: :deed(:make(form)) }) { return true }
    }
  }

  false
}

// Gets as far as it can, so the outcome has to be checked.
pub fn plan(week: Week, memories: [Memory]) -> Plan {
  claim result.weeks[0] == week

  var draft = Plan { acts: [], outcome: week, weeks: proof_only([week]) }
  for evening in Evening.all {
    while draft.make_next(evening, memories) {}
    for memory in memories {
      if memory.evening != evening or memory.is_true(draft.outcome) { continue }
      _ = draft.try_to(Act { evening, thing: memory.thing, change: memory.final_change() })
    }
  }

  draft
}

pub fn can_come_true(week: Week, memories: [Memory]) -> Bool {
  claim if memories.is_empty() { result }
  claim result == every memory in memories { memory.is_true(plan(week, memories).outcome) }

  outcome = plan(week, memories).outcome
  memories.all(memory => memory.is_true(outcome))
}

// Narrows memories that can't all come true down to the ones that are to blame, which is usually
// just one. It keeps those that are listed first, where it has a choice.
pub fn to_blame(week: Week, memories: [Memory]) -> List<Memory> {
  proved require not memories.is_empty() and not can_come_true(week, memories)
  claim not can_come_true(week, result)
  claim not result.is_empty() and every memory in result { memories.has(memory) }

  var blamed = copy memories
  for suspect in reverse memories {
    others = blamed.filter(memory => memory != suspect)
    if not can_come_true(week, others) { blamed = others }
  }

  blamed
}
