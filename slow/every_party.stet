// Prepares every party that the game can pick at random, both plain and hazy. That plays its own
// commands through, and panics if they don't complete it or if its clues don't settle its evenings.
// It takes some minutes: `stet run slow/every_party.stet`.
import ../src/party
import ../src/walkthrough

fn main() {
  for seed in 0..party.random_parties {
    plain = walkthrough.prepare(party.Seed(seed))
    hazy = walkthrough.prepare(party.Seed(seed), is_hazy: true)
    if hazy.commands != plain.commands { panic("party {seed} has another solution when it's hazy") }
  }

  Console.print("All {party.random_parties.with_commas()} parties were completed.")
}
