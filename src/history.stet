// The life of one object through the week.
//
// It's stored once, and each evening's view of the object is read from it. That's why a change
// carries forward, and why two evenings can't disagree.
import ./forms { Form }
import ./house { Evening, Guest, Room }

pub type Spot = pockets | room(Room)

// What can't be taken back: turning an object into something else, or giving it away.
pub type Deed = make(Form) | give(Guest)

// A stretch of an object's life, which a deed begins.
pub data Stage {
  since: Evening,
  turn: Size = 0,  // its place among that evening's deeds, whatever objects they were done to
  form: Form,
  ripe_from: Size,  // an evening's number, which may be after the week is over
  owner: Guest? = none,
}

pub fn Stage.is_ripe(self, evening: Evening) -> Bool { @ripe_from <= evening.number() }

pub fn Stage.is_before(self, other: Stage) -> Bool {
  @since.number() < other.since.number() or (@since == other.since and @turn < other.turn)
}

// The claims about tools share `is_before` with the code, so this says that it's an order of time.
pub proof fn time_runs_one_way(one: Stage, other: Stage) {
  claim not (one.is_before(other) and other.is_before(one))
  claim if one.since.number() < other.since.number() { one.is_before(other) }
}

pub fn Stage.deed(self) -> Deed {
  if @owner is some(guest) { :give(guest) } else { :make(@form) }
}

pub type Obstacle =
  | given_away(Guest)
  | wrong_form
  | unripe
  | fixed_in_place
  | later_deed(Stage)  // The object already has a future, which this would contradict.

// One stage can follow another only if the object is still yours, and it's ready by then. It's
// either given away as it is, or made into something by that thing's recipe.
spec fn follows(earlier: Stage, later: Stage) -> Bool {
  earlier.owner is none
    and earlier.since.number() <= later.since.number()
    and earlier.ripe_from <= later.since.number()
    and if later.owner is none {
      later.form.source() == earlier.form
        and later.ripe_from == later.since.number() + later.form.wait
    } else {
      later.form == earlier.form and earlier.form.kind != :fixture
    }
}

pub type History {
  pub readonly stages: List<Stage>,
  pub readonly first_spot: Spot,
  // Where the object was last put on each evening, if it was touched then.
  pub readonly moves: [Spot?; 4] = [none; 4],
}
  claim @stages.size > 0 and @stages[0].since == :saturday and @stages[0].owner is none
  claim every at in 1..@stages.size { follows(@stages[at - 1], @stages[at]) }
  // So the stages are in order of time, and only the last can be a guest's.
  claim every at, earlier in @stages {
    every later in at + 1..@stages.size {
      earlier.owner is none and earlier.since.number() <= @stages[later].since.number()
    }
  }

pub fn History.new(form: Form, spot: Spot) -> History {
  History { stages: [Stage { since: :saturday, form, ripe_from: 0 }], first_spot: spot }
}

pub fn History.latest(self) -> Stage { @stages[@stages.size - 1] }

// Whether this stage has begun by the end of the evening, and the next one hasn't.
pub spec fn History.is_current(self, at: Int, evening: Evening) -> Bool {
  0 <= at < @stages.size
    and @stages[at].since.number() <= evening.number()
    and (at + 1 == @stages.size or evening.number() < @stages[at + 1].since.number())
}

// What the object is at the end of this evening.
pub fn History.stage_on(self, evening: Evening) -> Stage {
  claim any at, stage in @stages { @is_current(at, evening) and result == stage }
  claim every at, stage in @stages {
    if @is_current(at, evening) { result == stage }
  }

  @stages.last_where(stage => stage.since.number() <= evening.number())
    else panic("every history begins on Saturday")
}

// What's ready stays as it is, and ready, until you next do something with it.
pub proof fn nothing_spoils(life: History, evening: Evening, later: Evening) {
  require evening.number() <= later.number()
  require every stage in life.stages {
    not (evening.number() < stage.since.number() <= later.number())
  }

  claim life.stage_on(later) == life.stage_on(evening)
  claim if life.stage_on(evening).is_ripe(evening) { life.stage_on(later).is_ripe(later) }
}

// Where the object is at the end of this evening, or none if a guest has it.
pub fn History.spot_on(self, evening: Evening) -> Spot? {
  claim result
    == if @stage_on(evening).owner is none {
      @moves[..=evening.number()].last_where(move => move is not none) else @first_spot
    } else {
      none
    }

  if @stage_on(evening).owner is not none { return none }
  for number in reverse 0..=evening.number() {
    if @moves[number] is some(spot) { return spot }
  }

  @first_spot
}

fn History.obstacle_to(self, evening: Evening, deed: Deed) -> Obstacle? {
  stage = @stage_on(evening)
  if stage.owner is some(guest) { return :given_away(guest) }
  match deed {
    :make(form) => if form.source() != stage.form { return :wrong_form }
    :give(_) => if stage.form.kind == :fixture { return :fixed_in_place }
  }

  if not stage.is_ripe(evening) { return :unripe }
  @stages
    .first_where(later => later.since.number() > evening.number())
    .map(later => :later_deed(later))
}

// A deed needs an object that's still yours, that's ready, and that has had nothing done to it on
// a later evening. It has to be the recipe's material, or to be loose if it's given away.
pub spec fn History.allows(self, evening: Evening, deed: Deed) -> Bool {
  last = @stages[@stages.size - 1]
  is_suitable = match deed {
    :make(form) => form.source() == last.form
    :give(_) => last.form.kind != :fixture
  }

  is_suitable
    and last.owner is none
    and last.since.number() <= evening.number()
    and last.ripe_from <= evening.number()
}

// Anything that's yours and loose on that evening can be moved.
pub spec fn History.allows_moving(self, evening: Evening) -> Bool {
  @stage_on(evening).owner is none and @stage_on(evening).form.kind != :fixture
}

pub fn History.record(edit self, evening: Evening, deed: Deed, turn: Size = 0) {
  claim succeeds == (old self).allows(evening, deed)
  claim if fails { identical(self, old self) }

  // A deed that's said to be in the way was really done, on a later evening.
  claim if fails Obstacle.later_deed(later) {
    @stages.has(later) and evening.number() < later.since.number()
  }

  // The past is kept, and the deed is added to it.
  claim if succeeds { @stages == old @stages + [@latest()] }
  claim if succeeds {
    @latest().since == evening and @latest().turn == turn and @latest().deed() == deed
  }

  // The change shows on this evening and on every later one, and on no earlier one.
  claim every other: Evening {
    if other.number() < evening.number() {
      @stage_on(other) == (old self).stage_on(other)
        and @spot_on(other) == (old self).spot_on(other)
    } else if succeeds {
      @stage_on(other) == @latest()
    } else {
      true
    }
  }

  if @obstacle_to(evening, deed) is some(obstacle) { fail obstacle }
  for number in evening.number()..@moves.size { @moves[number] = none }
  match deed {
    :give(guest) => @stages.push(Stage { ..@latest(), since: evening, turn, owner: guest })
    :make(form) => {
      @stages.push(Stage { since: evening, turn, form, ripe_from: evening.number() + form.wait })
      @moves[evening.number()] = if form.kind == :fixture {
        :room(form.recipe().room)
      } else {
        :pockets
      }
    }
  }
}

// Picks the object up or puts it down. It stays there until the next evening that it's touched.
pub fn History.move(edit self, evening: Evening, spot: Spot) {
  claim succeeds == (old self).allows_moving(evening)
  claim if fails { identical(self, old self) }
  claim @stages == old @stages
  claim if succeeds { @spot_on(evening) == spot }
  claim every other: Evening {
    if other.number() < evening.number() { @spot_on(other) == (old self).spot_on(other) }
  }

  claim every later: Evening {
    spec is_untouched = every number in evening.number() + 1..=later.number() {
      @moves[number] is none
    }

    spec is_still_yours = @stage_on(later).owner is none
    if succeeds and evening.number() < later.number() and is_untouched and is_still_yours {
      @spot_on(later) == spot
    }
  }

  claim every other: Evening {
    if other != evening { @moves[other.number()] == (old @moves)[other.number()] }
  }

  stage = @stage_on(evening)
  if stage.owner is some(guest) { fail Obstacle.given_away(guest) }
  if stage.form.kind == :fixture { fail Obstacle.fixed_in_place }
  @moves[evening.number()] = spot
}
