// Generated plans, for tests of whole runs.
import random { Rng }

// Writes the plan of a connected cave with loops, tiny stores, and contacts that keep coming round.
pub fn random_cave(edit rng: Rng) -> Text {
  size = rng.between(2, 8)
  var text = ""
  for node in 0..size {
    kind = ["surface", "relay", "relay", "party"][rng.below(4)]
    text.add("{kind} n{node} slots {rng.between(2, 3)}\n")
  }

  for link in 1..size + rng.below(size) {
    (a, b) = if link < size { (link, rng.below(link)) } else { two_of(size, edit rng) }
    text.add("contact n{a} n{b} at {rng.below(60)}s for {rng.between(1, 3)}s")
    text.add(" every {rng.between(5, 60)}s until 100d\n")
  }

  for id in 1..=rng.between(1, 30) {
    (from, to) = two_of(size, edit rng)
    urgency = if rng.chance(0.3) { "urgent" } else { "" }
    text.add("message n{from} n{to} at {rng.below(100)}s {urgency}: number {id}\n")
  }

  text
}

fn two_of(size: Int, edit rng: Rng) -> (Int, Int) {
  first = rng.below(size)
  (first, (first + rng.between(1, size - 1)) % size)
}

pub fn random_faults(edit rng: Rng) -> Text {
  """
    loss {rng.below(50)}%
    delays {rng.below(50)}% up to {rng.between(1, 300)}s
    repeats {rng.below(50)}% up to {rng.between(1, 3000)}s
    cuts {rng.below(50)}%
    crashes {rng.below(20)}% up to {rng.between(1, 100)}s
    """
}
