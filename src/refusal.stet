// Tells the player why an act was refused.
import ./history { Obstacle, Stage }
import ./memory { Memory }
import ./names { capitalized, is_or_are, with_article }
import ./passage { Passage }
import ./planner
import ./prose
import ./story { Outcome, Story }
import ./week { Act, Hitch, ThingId }

// Whether it's a memory that stands in the way, either a guest's or your own.
pub spec fn is_for_a_memory(outcome: Outcome) -> Bool {
  outcome is :contradicts(_) | :circular(_)
    or outcome is :impossible(:obstacle(:later_deed(_)) | :tool_used_later(_, _))
}

pub fn explain(story: Story, act: Act, outcome: Outcome) -> List<Passage> {
  // Something is always said, and it never reads as a success.
  claim result.is_empty() == (outcome == :done)
  claim every passage in result { passage.voice != :success }
  claim result.any(passage => passage.voice == :refusal) == is_for_a_memory(outcome)

  // Every memory that's contradicted is quoted, in the words that the guest first used.
  claim if outcome is :contradicts(memories) {
    every memory in memories { result.has(quotation(story, memory)) }
  }

  // So is the memory of a gift that would be its own origin, and your own of a later evening.
  claim match outcome {
    :circular(origin) => result.has(quotation(story, origin))
    :impossible(:obstacle(:later_deed(later))) => result.has(own_quotation(story, act.thing, later))
    :impossible(:tool_used_later(thing, made)) => result.has(own_quotation(story, thing, made))
    else => true
  }

  match outcome {
    :done => []
    :impossible(hitch) => explain_hitch(story, act, hitch)
    :contradicts(memories) => {
      opening = Passage {
        voice: :refusal,
        text: "That isn't how it happened.{nudge(story, act, memories)}",
      }

      [opening] + memories.map(memory => quotation(story, memory))
    }
    :circular(origin) => {
      name = names.name_on(story, act.thing, act.evening)
      text = "Then {name} would go round and round, and never have been made."
      [Passage { voice: :refusal, text }, quotation(story, origin)]
    }
  }
}

fn quotation(story: Story, memory: Memory) -> Passage {
  Passage { voice: :guest, text: prose.quote(story, memory) }
}

// The missing link, when a quote doesn't mention what the player just tried.
fn nudge(story: Story, act: Act, memories: [Memory]) -> Text {
  if memories is [memory] and act.change is :deed(:make(form)) {
    is_tool_gone = memory.form == form.tool()
      and memory.fact is :received | :brought(_)
      and memory.evening.number() < act.evening.number()
    if is_tool_gone {
      tool = with_article(story, memory.thing, memory.form.noun)
      return " {memory.guest.title} has {tool} by then."
    }

    is_wrong_evening = memory.fact == :watched and memory.form == form
    if planner.calls_for(memory, act.thing, form) and not is_wrong_evening {
      return " Tonight is too late."
    }
  }

  if memories.all(memory => memory.thing != act.thing) { " You'll be needing that." } else { "" }
}

fn explain_hitch(story: Story, act: Act, hitch: Hitch) -> List<Passage> {
  match hitch {
    :obstacle(obstacle) => explain_obstacle(story, act, obstacle)
    :no_tool(tool) => [Passage { voice: :aside, text: prose.no_tool(tool, act.evening) }]
    :tool_used_later(thing, stage) => own_memory(story, thing, stage)
  }
}

fn explain_obstacle(story: Story, act: Act, obstacle: Obstacle) -> List<Passage> {
  name = names.name_on(story, act.thing, act.evening)
  stage = story.week.things[act.thing].stage_on(act.evening)
  text = match obstacle {
    :later_deed(later) => return own_memory(story, act.thing, later)
    :given_away(guest) => "{guest.title} has {name}."
    :wrong_form => "You can't do that with {name}."
    :fixed_in_place => "{capitalized(name)} {is_or_are(stage.form)} best left alone."
    :unripe => "{capitalized(name)} won't be ready until {prose.ready_by(stage)}."
  }

  [Passage { voice: :aside, text }]
}

// What you've done on a later evening is a memory too.
fn own_memory(story: Story, thing: ThingId, stage: Stage) -> List<Passage> {
  [
    Passage { voice: :refusal, text: "That isn't how it happened. You were there yourself." },
    own_quotation(story, thing, stage),
  ]
}

fn own_quotation(story: Story, thing: ThingId, stage: Stage) -> Passage {
  deed = prose.past_deed(story, thing, stage)
  Passage { voice: :guest, text: "You: “On {stage.since.title} I {deed}.”" }
}
