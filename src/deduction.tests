// A slow way to reason from clues, by trying each evening for each memory. It shares no code with
// clues.stet.
import ./clues { Clue }
import ./house { Evening }

pub const later_evenings: List<Evening> = [:monday, :wednesday, :friday]

// Whether the clue is false of these evenings. One about a memory beyond them isn't, yet.
pub fn rules_out(clue: Clue, way: [Evening]) -> Bool {
  own = way.get(clue.about) else return false
  (other, gaps) = match clue.says {
    :not_on(evening) => return own == evening
    :same_as(at) => (at, [0, 0])
    :earlier_than(at) => (at, [1, 2])
    :later_than(at) => (at, [-1, -2])
  }

  way.get(other) is some(theirs) and not gaps.has(Int(theirs) - Int(own))
}

// Every way to give evenings to so many memories that fits the clues, and the scarf's evening.
pub fn ways(scarf: Evening, count: Size, said: [Clue]) -> List<List<Evening>> {
  var found: List<List<Evening>> = [[scarf]]
  for _ in 1..count {
    found = found
      .flat_map(way => later_evenings.map(evening => way + [evening]))
      .filter(way => not said.any(clue => rules_out(clue, way)))
  }

  found
}

pub fn agree_on(found: [List<Evening>], at: Size) -> Bool {
  found.all(way => way[at] == found[0][at])
}
