// How often each thing goes wrong in the simulated network.
import random { Rng }
import ./message { NodeId, Seconds }

pub type Chance = F64 where 0.0 <= it <= 1.0

// Something that may happen, and then takes from 1 to `longest` seconds.
pub data Setback { chance: Chance = 0.0, longest: Seconds = 1 } where longest >= 1

// How long the setback takes this time, or none if it doesn't happen.
pub fn Setback.draw(self, edit rng: Rng) -> Seconds? {
  if rng.chance(@chance) { rng.between(1, @longest) } else { none }
}

pub data Faults {
  loss: Chance = 0.0,             // of each transmission
  delays: Setback = Setback {},   // of each transmission
  repeats: Setback = Setback {},  // of each transmission
  cuts: Chance = 0.0,             // of each contact
  crashes: Setback = Setback {},  // of a node, each time that a transmission reaches it
}

// A crash that the organizer has placed by hand.
pub data Outage { node: NodeId, start: Seconds, length: Seconds }
