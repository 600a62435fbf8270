// Prepares every party that the game can pick at random, which plays its own commands through and
// panics if they don't complete it. It takes some minutes: `stet run slow/every_party.stet`.
import ../src/party
import ../src/walkthrough

fn main() {
  for seed in 0..party.random_parties { _ = walkthrough.prepare(party.Seed(seed)) }
  Console.print("All {party.random_parties.with_commas()} parties were completed.")
}
