// What a message carries once it has set out round a silent relay.
//
// Only the node next to a relay can tell that it's silent. The others would hand the message
// straight back, so that node's guess is offered and saved along with it.
import ./message { NodeId, Seconds }

// A relay was first found silent at `since`, and is guessed to be back at `until`. The guess is
// firm if the silence was too long to be put down to bad luck.
pub data Guess { since: Seconds, until: Seconds, is_firm: Bool = false }

pub data Bypass {
  dead_ends: Map<NodeId, Guess> = Map(),
  deadline: Seconds? = none,    // when it would have arrived by waiting, which the way round beats
  is_descending: Bool = false,  // whether its latest hop went down, whichever slot it took
}

pub fn Bypass.is_blank(self) -> Bool { @dead_ends.is_empty() and @deadline is none }

pub spec fn Bypass.is_closed(self, relay: NodeId, now: Seconds) -> Bool {
  @dead_ends.get(relay) is some(guess) and now < guess.until
}

// The relays whose guesses have yet to run out.
pub fn Bypass.closed(self, now: Seconds) -> List<NodeId> {
  claim every relay: NodeId { result.has(relay) == @is_closed(relay, now) }

  @dead_ends.filter_map((relay, guess) => if now < guess.until { relay } else { none })
}

// Whether a firm guess has yet to run out.
pub fn Bypass.is_firm(self, now: Seconds) -> Bool {
  @dead_ends.any((_, guess) => guess.is_firm and now < guess.until)
}

// Adds what has been found since.
pub fn Bypass.add(edit self, newer: Bypass) {
  // No guess is cut short.
  claim every relay, guess in old @dead_ends {
    @dead_ends.get(relay) is some(kept) and kept.until >= guess.until
  }

  claim if newer.is_blank() { identical(self, old self) }

  for relay, guess in newer.dead_ends {
    edit known = @dead_ends.get_or_insert(relay, guess)
    known = Guess {
      since: min(known.since, guess.since),
      until: max(known.until, guess.until),
      is_firm: known.is_firm or guess.is_firm,
    }
  }

  if not newer.is_blank() {
    @deadline = newer.deadline
    @is_descending = newer.is_descending
  }
}

// A relay that has saved the message is no dead end.
pub fn Bypass.saved_by(take self, relay: NodeId) -> Bypass {
  @dead_ends.swap_remove(relay)
  self
}
