// The forms that an object can take, and the recipes that turn one into another.
//
// Each form has at most one recipe, so there's only one way to make anything. The planner relies on
// that to tell whether a memory can still come true.
import ./house { Room }

pub type Kind =
  | tool
  | material   // lies about the house when the week begins
  | half_done  // a step on the way to something better
  | present    // fit to give to a guest
  | fixture    // stays in the room where it was made

// How many evenings a form needs to dry, rise, set or grow.
pub type Wait = Size where it <= 2

pub table Form  | kind: Kind | wait: Wait | noun: Str          | unripe_noun: Str {
  penknife      | :tool      | 0          | "penknife"         | ""
  trowel        | :tool      | 0          | "trowel"           | ""
  glue          | :tool      | 0          | "glue"             | ""
  brush         | :tool      | 0          | "brush"            | ""
  sticks        | :material  | 0          | "sticks"           | ""
  needles       | :tool      | 0          | "needles"          | ""
  embers        | :fixture   | 0          | "embers"           | ""
  log           | :material  | 0          | "log"              | ""
  spoon         | :tool      | 0          | "spoon"            | ""
  duck          | :present   | 0          | "wooden duck"      | ""
  wool          | :material  | 0          | "wool"             | ""
  scarf         | :present   | 0          | "scarf"            | ""
  mittens       | :present   | 0          | "mittens"          | ""
  plums         | :material  | 0          | "plums"            | ""
  stones        | :fixture   | 0          | "plum stones"      | ""
  jam           | :present   | 1          | "jam"              | "runny jam"
  jar           | :fixture   | 0          | "empty jar"        | ""
  flour         | :material  | 0          | "flour"            | ""
  dough         | :half_done | 1          | "risen dough"      | "flat dough"
  loaf          | :present   | 0          | "loaf"             | ""
  crusts        | :fixture   | 0          | "crusts"           | ""
  cake          | :present   | 0          | "cake"             | ""
  crumbs        | :fixture   | 0          | "crumbs"           | ""
  bulbs         | :material  | 0          | "bulbs"            | ""
  tulips        | :fixture   | 2          | "tulips"           | "green shoots"
  bouquet       | :present   | 0          | "bouquet"          | ""
  clay          | :material  | 0          | "clay"             | ""
  raw_teapot    | :half_done | 1          | "unfired teapot"   | "wet teapot"
  teapot        | :present   | 0          | "teapot"           | ""
  broken_teapot | :half_done | 0          | "broken teapot"    | ""
  mended_teapot | :present   | 1          | "mended teapot"    | "sticky teapot"
  vase          | :material  | 0          | "vase"             | ""
  broken_vase   | :half_done | 0          | "broken vase"      | ""
  mended_vase   | :present   | 1          | "mended vase"      | "sticky vase"
  paper         | :material  | 0          | "paper"            | ""
  kite          | :present   | 1          | "kite"             | "sticky kite"
  treed_kite    | :fixture   | 0          | "stranded kite"    | ""
  boat          | :present   | 0          | "boat"             | ""
  sunken_boat   | :fixture   | 0          | "sunken boat"      | ""
  ginger        | :material  | 0          | "ginger"           | ""
  beer          | :present   | 2          | "ginger beer"      | "flat beer"
  bottles       | :fixture   | 0          | "empty bottles"    | ""
  canvas        | :material  | 0          | "canvas"           | ""
  portrait      | :present   | 1          | "portrait"         | "wet portrait"
  hung_portrait | :fixture   | 0          | "hanging portrait" | ""
  plank         | :material  | 0          | "plank"            | ""
  birdhouse     | :present   | 1          | "birdhouse"        | "sticky birdhouse"
  nest          | :fixture   | 1          | "wrens' nest"      | "empty birdhouse"
}

// A craft is named by what it makes ("knit the scarf"), and any other verb by what it's done to
// ("break the vase").
pub table Verb | past: Str  | is_craft: Bool {
  whittle      | "whittled" | true
  carve        | "carved"   | true
  knit         | "knitted"  | true
  boil         | "boiled"   | true
  knead        | "kneaded"  | true
  bake         | "baked"    | true
  shape        | "shaped"   | true
  build        | "built"    | true
  fold         | "folded"   | true
  brew         | "brewed"   | true
  paint        | "painted"  | true
  plant        | "planted"  | false
  pick         | "picked"   | false
  fire         | "fired"    | false
  smash        | "smashed"  | false
  mend         | "mended"   | false
  burn         | "burned"   | false
  eat          | "ate"      | false
  drink        | "drank"    | false
  fly          | "flew"     | false
  sail         | "sailed"   | false
  hang         | "hung"     | false
}

pub data Recipe { verb: Verb, source: Form, room: Room, tool: Form? }

fn by(verb: Verb, source: Form, room: Room, tool: Form? = none) -> Recipe? {
  Recipe { verb, source, room, tool }
}

pub table recipe_for(form: Form) -> Recipe? {
  :needles                                => by(:whittle, :sticks, :study, :penknife)
  :embers                                 => by(:burn, :sticks, :parlour)
  :spoon                                  => by(:carve, :log, :study, :penknife)
  :duck                                   => by(:carve, :log, :study, :penknife)
  :scarf                                  => by(:knit, :wool, :parlour, :needles)
  :mittens                                => by(:knit, :wool, :parlour, :needles)
  :stones                                 => by(:eat, :plums, :kitchen)
  :jam                                    => by(:boil, :plums, :kitchen, :spoon)
  :jar                                    => by(:eat, :jam, :kitchen)
  :dough                                  => by(:knead, :flour, :kitchen)
  :loaf                                   => by(:bake, :dough, :kitchen)
  :crusts                                 => by(:eat, :loaf, :kitchen)
  :cake                                   => by(:bake, :flour, :kitchen, :spoon)
  :crumbs                                 => by(:eat, :cake, :parlour)
  :tulips                                 => by(:plant, :bulbs, :garden, :trowel)
  :bouquet                                => by(:pick, :tulips, :garden)
  :raw_teapot                             => by(:shape, :clay, :study)
  :teapot                                 => by(:fire, :raw_teapot, :garden)
  :broken_teapot                          => by(:smash, :teapot, :hall)
  :mended_teapot                          => by(:mend, :broken_teapot, :study, :glue)
  :broken_vase                            => by(:smash, :vase, :hall)
  :mended_vase                            => by(:mend, :broken_vase, :study, :glue)
  :kite                                   => by(:build, :paper, :study, :glue)
  :treed_kite                             => by(:fly, :kite, :garden)
  :boat                                   => by(:fold, :paper, :study)
  :sunken_boat                            => by(:sail, :boat, :garden)
  :beer                                   => by(:brew, :ginger, :kitchen, :spoon)
  :bottles                                => by(:drink, :beer, :parlour)
  :portrait                               => by(:paint, :canvas, :study, :brush)
  :hung_portrait                          => by(:hang, :portrait, :hall)
  :birdhouse                              => by(:build, :plank, :study, :glue)
  :nest                                   => by(:hang, :birdhouse, :garden)
  :penknife or :trowel or :glue or :brush => none
  :sticks or :log or :wool or :plums or :flour or :bulbs => none
  :clay or :vase or :paper or :ginger or :canvas or :plank => none
}

// The recipe for a form that's known to have been made from something.
pub fn Form.recipe(self) -> Recipe { recipe_for(self) else panic("{@noun} can't be made") }

// The noun's last word: "vase" for the mended vase.
pub fn Form.short_noun(self) -> Text { @noun.words().last() else panic("every form has a noun") }

// What follows the recipe's verb: "scarf" in "knit the scarf", and "vase" in "mend the vase".
pub fn Form.object_noun(self) -> Text {
  named = if @recipe().verb.is_craft { self } else { @recipe().source }
  named.short_noun()
}

pub fn Form.source(self) -> Form? { recipe_for(self)?.source }

pub fn Form.tool(self) -> Form? { recipe_for(self)?.tool }

// A tool can be used as soon as it's made, and no recipe uses it up.
pub proof fn tools_last(form: Form, other: Form) {
  claim if form.tool() is some(tool) { tool.kind == :tool and tool.wait == 0 }
  claim if form.tool() is some(tool) { other.source() != tool }
}

// The forms that one recipe can turn this one into.
pub fn Form.products(self) -> List<Form> { Form.all.filter(form => form.source() == self) }

// Nothing is made from two different materials, so the planner has no routes to choose between.
pub proof fn has_one_recipe(form: Form, one: Form, other: Form) {
  require one.products().has(form), other.products().has(form)

  claim one == other
}

// The forms that lead to this one, from its raw material up to and including itself.
pub fn Form.lineage(self) -> List<Form> {
  var forms: List<Form> = [self]
  while forms[0].source() is some(source) { forms.insert(0, source) }
  forms
}

// Every form that this one can lead to, each before its own products.
pub fn Form.descendants(self) -> List<Form> {
  Form.all.filter(form => form != self and form.lineage().has(self))
}
