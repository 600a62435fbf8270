// Generates a party backward from its solution: it rehearses a random week by the rules of the
// game, and has the guests remember some of what happened.
import random
import ./forms { Form }
import ./history { Spot }
import ./house { Evening, Guest, Room }
import ./memory { Fact, Memory }
import ./week { Act, Change, ThingId, Week }

pub type Seed = u32

// Random parties have short numbers, so that they're easy to note down and play again.
pub const random_parties = 100_000

pub data Party {
  week: Week,  // before anything has been done
  memories: List<Memory>,
  script: List<Act>,  // what was done in the rehearsal
}

const cast_size = 5
const last_evening = Evening.friday.number()

// The first guest, who thanks you for the scarf, is a "her".
const first_guests: List<Guest> = [:ada, :mabel, :priya, :noor]

table usual_room(form: Form) -> Room {
  :wool or :needles or :vase            => :parlour
  :plums or :flour or :ginger or :spoon => :kitchen
  :trowel or :sticks or :log or :clay   => :garden
  :bulbs or :plank or :penknife         => :hall
  else                                  => :study
}

type Rehearsal {
  rng: random.Rng,
  cast: List<Guest>,
  opening: Week = Week.new(),
  week: Week = Week.new(),
  memories: List<Memory> = [],
  script: List<Act> = [],
  turn: Size = 0,
}

pub fn generate(seed: Seed) -> Party {
  var rng = random.new(seed)
  first = first_guests[rng.below(first_guests.size)]
  others = rng.sample(Guest.all.filter(guest => guest != first), cast_size - 1)
  var rehearsal = Rehearsal { rng, cast: [first] + others }

  // A gift tool is in the house from Saturday, so it comes before the tales that may use it.
  gift_tool = rehearsal.pick([Form.needles, Form.spoon])
  _ = rehearsal.tale_of_gift(gift_tool, rehearsal.cast[1])
  rehearsal.tale_of_scarf()
  rehearsal.tale(
    form => gift_tool == :needles or form.lineage().any(step => step.tool() == gift_tool)
  )
  rehearsal.tale_of_used_gift()
  rehearsal.tale(_ => true)
  rehearsal.tale_of_loan()

  Party {
    week: rehearsal.opening,
    memories: rehearsal.cast.flat_map(
      guest => rehearsal.memories.filter(each => each.guest == guest)
    ),
    script: rehearsal.script.sorted_by(act => act.evening.number()),
  }
}

fn Rehearsal.tale_of_scarf(edit self) {
  wool = @lay_out(:wool)
  evening = @evening_from(@work(wool, [Form.scarf], none))
  @hand_over(wool, evening, @cast[0], :received)
}

// Something is made from a material that's still unused, and is then given away or left to be seen.
fn Rehearsal.tale(edit self, is_suitable: fn(Form) -> Bool) {
  route = @pick(@unused_endings().filter(form => is_suitable(form))).lineage()
  thing = @lay_out(route[0])
  @finish(thing, route[1..], @next_guest())
}

// Something is made and handed to a guest, who brings it back to the party. Returns that gift.
fn Rehearsal.tale_of_gift(edit self, form: Form, bringer: Guest) -> ThingId {
  route = form.lineage()
  thing = @lay_out(route[0])
  evening = @evening_from(@work(thing, route[1..], bringer))
  gift = @add(form, :pockets)
  @hand_over(thing, evening, bringer, :brought(gift))
  gift
}

// A gift goes on to be eaten, flown or broken, perhaps before it's been made.
fn Rehearsal.tale_of_used_gift(edit self) {
  route = @pick(
    @unused_endings().filter(form => first_present(form) is some(at) and form.lineage()[at] != form)
  ).lineage()
  at = first_present(route[route.size - 1]) else panic("it was picked for having one")
  gift = @tale_of_gift(route[at], @next_guest())
  @finish(gift, route[at + 1..], none)
}

fn first_present(form: Form) -> Size? { form.lineage().find_where(step => step.kind == :present) }

// A guest borrows one of the house's own tools, as soon as the rehearsal has finished with it.
fn Rehearsal.tale_of_loan(edit self) {
  thing = @pick(@opening.ids().filter(id => {
    @opening.things[id].latest().form.kind == :tool and @opening.things[id].first_spot != :pockets
  }))

  tool = @opening.things[thing].latest().form
  var number = 1
  for act in @script {
    if act.change is :deed(:make(form)) and form.tool() == tool {
      number = max(number, act.evening.number())
    }
  }

  @hand_over(thing, Evening.all[number], @next_guest(), :received)
}

// The forms that a tale can end with. Wool, sticks and the log are kept for their own tales.
fn Rehearsal.unused_endings(self) -> List<Form> {
  Form.all.filter(form => {
    material = form.lineage()[0]
    form.kind is :present | :fixture
      and material is not :wool | :sticks | :log
      and not @has(material)
  })
}

// Takes the object through these forms, and has a guest remember how it ended up.
fn Rehearsal.finish(edit self, thing: ThingId, route: [Form], onlooker: Guest?) {
  last = route[route.size - 1]
  guest = @next_guest()
  if last.kind == :fixture and last.wait == 0 {
    evening = @evening_from(@work(thing, route[..route.size - 1], onlooker))
    @make(thing, evening, last)
    return @remember(guest, evening, thing, :watched)
  }

  evening = @evening_from(@work(thing, route, onlooker))
  if last.kind == :fixture {
    @remember(guest, evening, thing, :found(last.recipe().room))
  } else if @rng.chance(0.5) {
    room = @pick(Room.all)
    @perform(evening, thing, :move(:room(room)))
    @remember(guest, evening, thing, :found(room))
  } else {
    @hand_over(thing, evening, guest, :received)
  }
}

// Takes the object through these forms, and returns the number of the evening when it's ready. The
// onlooker may remember one of the steps.
fn Rehearsal.work(edit self, thing: ThingId, route: [Form], onlooker: Guest?) -> Size {
  var number: Size = 0, watcher = onlooker
  for at, form in route {
    latest = last_evening - route[at..].sum(step => step.wait)

    // The lesser of two draws keeps the work from piling up on Friday.
    number = min(@rng.between(number, latest), @rng.between(number, latest))
    @make(thing, Evening.all[number], form)
    if number > 0 and watcher.take() is some(guest) {
      @remember(guest, Evening.all[number], thing, :watched)
    }

    number += form.wait
  }

  number
}

fn Rehearsal.make(edit self, thing: ThingId, evening: Evening, form: Form) {
  if form.tool() is some(tool) and not @has(tool) { _ = @lay_out(tool) }
  @perform(evening, thing, :deed(:make(form)))
}

fn Rehearsal.hand_over(edit self, thing: ThingId, evening: Evening, guest: Guest, fact: Fact) {
  @perform(evening, thing, :deed(:give(guest)))
  @remember(guest, evening, thing, fact)
}

fn Rehearsal.perform(edit self, evening: Evening, thing: ThingId, change: Change) {
  act = Act { evening, thing, change }
  @week = @week.after(act) catch _ { panic("the rehearsal broke a rule") }
  @script.push(act)
}

fn Rehearsal.remember(edit self, guest: Guest, evening: Evening, thing: ThingId, fact: Fact) {
  @memories.push(Memory { guest, evening, thing, form: @week.things[thing].latest().form, fact })
}

fn Rehearsal.has(self, form: Form) -> Bool {
  @opening.things.any(thing => thing.latest().form == form)
}

// Puts a new object in the house. Some have strayed indoors from where they belong.
fn Rehearsal.lay_out(edit self, form: Form) -> ThingId {
  room = if @rng.chance(0.25) {
    @pick(Room.all.filter(each => each != :garden))
  } else {
    usual_room(form)
  }

  @add(form, :room(room))
}

fn Rehearsal.add(edit self, form: Form, spot: Spot) -> ThingId {
  _ = @opening.add(form, spot)
  @week.add(form, spot)
}

// Guests only remember the evenings after the party.
fn Rehearsal.evening_from(edit self, earliest: Size) -> Evening {
  Evening.all[@rng.between(max(earliest, 1), last_evening)]
}

// The first two guests have their own tales, and the others take turns.
fn Rehearsal.next_guest(edit self) -> Guest {
  @turn += 1
  @cast[2 + @turn % (cast_size - 2)]
}

fn Rehearsal.pick<T: Copy>(edit self, options: [T]) -> T { options[@rng.below(options.size)] }
