// Works out which recipe a command such as "knit scarf with needles" means, and for which object.
part of meaning

// Giving an object this form, by the form's recipe.
pub data Job { thing: ThingId, form: Form }

// The one job that the command asks for, with its material and its tool within reach. `means` is
// what follows "with".
pub fn Viewpoint.job(self, verb: Verb?, words: [Text], means: [Text]) -> Job {
  job = @choose_job(verb, words)
  tool = @tool_for(job.form)
  is_as_asked = @works_on_thing_named(job, verb, words)
    and means.split_where(word => word == "and").all(phrase => @uses_things_named(job, phrase))
  if not is_as_asked { fail @what_it_would_use(job, tool) }
  job
}

fn Viewpoint.choose_job(self, verb: Verb?, words: [Text]) -> Job {
  named = jobs_named(@story, verb, words)
  first = named.first() else fail not_found(
    @story,
    words,
    "You can't see how to {verb?.name else "make"} that with what's in the house.",
  )

  ready = named.filter(job => @stage_of(job.thing).form == job.form.source())
  if ready.is_empty() {
    if @stage_of(first.thing).form.lineage().has(first.form) {
      fail Advice { text: "You've done that already." }
    }

    fail @lacking(first.form.recipe().source, things_of(named))
  }

  thing = @choose(things_of(ready), @reach())
  options = ready.filter(job => job.thing == thing)
  if options is [job] { return job }
  fail Advice { text: "Into what: {series(options.map(job => "the {job.form.noun}"), "or")}?" }
}

fn things_of(jobs: [Job]) -> List<ThingId> { Set.of(jobs.map(job => job.thing)).keys() }

// Every job that the command could mean, on any evening.
fn jobs_named(story: Story, verb: Verb?, words: [Text]) -> List<Job> {
  var jobs = List<Job>()
  for thing, life in story.week.things {
    for form in life.stages[0].form.descendants() {
      if not suits(verb, words, form) { continue }
      nouns = recipe_nouns(form)
      if could_mean(story, words, thing, nouns) { jobs.push(Job { thing, form }) }
    }
  }

  jobs
}

// With no verb, the command was "make". That names its result, and never breaks a thing or uses it
// up.
fn suits(verb: Verb?, words: [Text], form: Form) -> Bool {
  if verb is not none { return verb == form.recipe().verb }
  is_constructive = form.recipe().verb != :smash and (form.kind != :fixture or form.wait > 0)
  is_constructive and words.any(word => form.noun.words().has(word))
}

fn recipe_nouns(form: Form) -> Text { "{nouns_of(form)} {nouns_of(form.recipe().source)}" }

// What to say when none of these objects is in the form that a recipe needs.
fn Viewpoint.lacking(self, source: Form, things: [ThingId]) -> Advice {
  need = "You need the {source.noun} for that"
  yours = things.filter(thing => @stage_of(thing).owner is none)
  if yours.is_empty() { return Advice { text: "{need}. {@where_are(things)}" } }
  Advice { text: "{need}, and all you have is {series(@names_of(yours))}." }
}

// The tool within reach that the form's recipe would use, or none if it needs no tool.
fn Viewpoint.tool_for(self, form: Form) -> ThingId? {
  needed = try form.tool()
  if @tools_within_reach(needed) is [tool, ..] { return tool }
  elsewhere = @story.tools_on(@evening, needed).first()
    else fail Advice { text: prose.no_tool(needed, @evening) }
  fail Advice { text: "You need the {needed.noun} for that. {@where_are([elsewhere])}" }
}

fn Viewpoint.tools_within_reach(self, tool: Form) -> List<ThingId> {
  @story.tools_on(@evening, tool).filter(thing => @is_at(thing, @reach()))
}

// False if the words name some other object tonight, as "the crumbs" do when the job is to eat a
// cake. A craft is named by what it makes, so there they can't.
fn Viewpoint.works_on_thing_named(self, job: Job, verb: Verb?, words: [Text]) -> Bool {
  if verb?.is_craft else true { return true }
  named = @named_tonight(words)
  named.is_empty() or named.has(job.thing)
}

// Whether the job uses whatever a phrase after "with" names. Only its nouns count, and the words
// that say whose they are, so "with care" and "with my wooden spoon" both pass.
fn Viewpoint.uses_things_named(self, job: Job, phrase: [Text]) -> Bool {
  nouns = phrase.filter(word => is_noun(word))
  if nouns.is_empty() { return true }

  // In "the old spoon", it's the spoon that has to be old, and not just something that's used.
  whose = phrase.filter(word => word[..] is "old" | "new" or word.ends_with("'s"))
  tools = @tools_allowed_for(job.form)
  nouns.all(noun => @names_thing_used([noun], job, tools))
    and whose.all(word => nouns.any(noun => @names_thing_used([word, noun], job, tools)))
}

// A recipe that needs no tool doesn't mind one, as in "eat the jam with the spoon".
fn Viewpoint.tools_allowed_for(self, form: Form) -> List<ThingId> {
  if form.tool() is some(needed) { return @tools_within_reach(needed) }
  Form.all.filter(each => each.kind == :tool).flat_map(tool => @tools_within_reach(tool))
}

// Whether this is a name for the job's own object, or for one of these tools.
fn Viewpoint.names_thing_used(self, name: [Text], job: Job, tools: [ThingId]) -> Bool {
  tools.any(tool => would_name(@story, name, tool, nouns_of(@stage_of(tool).form)))
    or would_name(@story, name, job.thing, recipe_nouns(job.form))
}

fn Viewpoint.what_it_would_use(self, job: Job, tool: ThingId?) -> Advice {
  used: List<ThingId> = if tool is some(needed) { [job.thing, needed] } else { [job.thing] }
  act = Act { evening: @evening, thing: job.thing, change: :deed(:make(job.form)) }
  Advice {
    text: "That would use {series(@names_of(used))}. If you mean that, type “{guide.final_command(@story, act)}”.",
  }
}
