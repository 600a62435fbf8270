// Works out which recipe a command such as "knit scarf" means, and tells how it goes.
import ./forms { Form, Verb }
import ./house { Evening }
import ./meaning { Viewpoint, nouns_of }
import ./story { Story }
import ./week { ThingId }

pub data Job { thing: ThingId, form: Form }

// With no verb, the command was "make". That names its result, and never breaks a thing or uses it
// up.
fn suits(verb: Verb?, words: [Text], form: Form) -> Bool {
  if verb is not none { return verb == form.recipe().verb }
  is_constructive = form.recipe().verb != :smash and (form.kind != :fixture or form.wait > 0)
  is_constructive and words.any(word => form.noun.words().has(word))
}

fn recipe_nouns(form: Form) -> Text { "{nouns_of(form)} {nouns_of(form.recipe().source)}" }

// Every job that the command could mean, on any evening.
pub fn jobs_named(story: Story, verb: Verb?, words: [Text]) -> List<Job> {
  var jobs = List<Job>()
  for thing, life in story.week.things {
    for form in life.stages[0].form.descendants() {
      if not suits(verb, words, form) { continue }
      nouns = recipe_nouns(form)
      if meaning.could_mean(story, words, thing, nouns) { jobs.push(Job { thing, form }) }
    }
  }

  jobs
}

// Whether the object is in the form that the recipe starts from.
pub fn Job.is_next(self, story: Story, evening: Evening) -> Bool {
  story.week.things[@thing].stage_on(evening).form == @form.source()
}

// Whether the words name some other object tonight, as "the crumbs" do when the job is to eat a
// cake. A craft is named by what it makes, so there they can't.
pub fn Job.mistakes_object(self, viewpoint: Viewpoint, verb: Verb?, words: [Text]) -> Bool {
  if verb?.is_craft else true { return false }
  named = viewpoint.named_tonight(words)
  not named.is_empty() and not named.has(@thing)
}

// Whether a phrase after "with" names anything but the job's own object and these tools.
pub fn Job.mistakes_means(self, story: Story, tools: [ThingId], phrase: [Text]) -> Bool {
  nouns = phrase.filter(word => meaning.is_noun(word))
  if nouns.is_empty() { return false }

  used = tools.map(tool => (tool, nouns_of(story.week.things[tool].latest().form)))
    + [(@thing, recipe_nouns(@form))]
  named =
    used.filter(((thing, own)) => nouns.any(noun => meaning.would_name(story, [noun], thing, own)))
  which = phrase.filter(word => word[..] is "old" | "new" or word.ends_with("'s"))
  not (nouns + which).all(
    word => named.any(((thing, own)) => meaning.would_name(story, [word], thing, own))
  )
}

pub table telling(form: Form) -> Str {
  :needles       => "At the bench you whittle the sticks down to a pair of knitting needles."
  :embers        => "You feed the sticks to the parlour fire."
  :spoon         => "At the bench you carve away everything that isn't a spoon."
  :duck          => "At the bench you carve away everything that isn't a duck."
  :scarf         => "You settle in the good armchair and knit until there's a scarf."
  :mittens       => "You settle in the good armchair and knit two mittens, of different sizes."
  :stones        => "You eat the plums over the kitchen sink. So sweet, and so cold."
  :jam           => "You stir the plums on the stove until they give in, and fill a jar."
  :jar           => "You eat the jam, standing up, in the light of the fridge."
  :dough         => "You knead the dough on the kitchen table, and win on points."
  :loaf          => "You bake the loaf. Knocked on, it sounds hollow and pleased."
  :crusts        => "You eat the loaf at the kitchen table, one last slice at a time."
  :cake          => "You beat the batter and bake a cake, with one candle."
  :crumbs        => "You take the cake to the parlour, make a wish, and eat it."
  :tulips        => "You tuck the bulbs into the flower bed. They start at once."
  :bouquet       => "You pick the tulips and tie them into a bouquet."
  :raw_teapot    => "At the bench you coax the clay into a teapot, spout last."
  :teapot        => "You fire the teapot in the garden kiln. It comes out blue."
  :broken_teapot => "You hold the teapot over the hall's stone floor, let go, and gather the bits."
  :mended_teapot => "At the bench you glue the teapot together. One piece is left over."
  :broken_vase   => "You hold Aunt Vi's vase over the hall's stone floor, let go, and gather the bits."
  :mended_vase   => "At the bench you glue the vase together, shepherdess by shepherdess."
  :kite          => "At the bench you cut and glue a kite with a very long tail."
  :treed_kite    => "You run across the garden. The kite soars, straight into the pear tree."
  :boat          => "At the bench you fold the paper into a boat."
  :sunken_boat   => "You launch the boat on the pond. It sails a yard, with dignity, and sinks."
  :beer          => "In the kitchen you stir up the ginger, bottle it, and stand well back."
  :bottles       => "You drink the ginger beer by the parlour fire."
  :portrait      => "At the bench you paint yourself, looking a week older."
  :hung_portrait => "You hang the portrait in the hall. So that's what the hook was for."
  :birdhouse     => "At the bench you saw and glue a birdhouse, with a porch."
  :nest          => "You hang the birdhouse in the pear tree. Something small is watching."
  else           => ""
}
