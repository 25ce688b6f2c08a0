// Messages that have been written, and that their authors keep until the node can save them.
//
// An author isn't part of the node, so a crash doesn't touch these.
import ./message { Message, NodeId }
import ./queues { precedence }

// What the authors at one node have.
type Pile {
  waiting: Heap<Message> = Heap(),
  turned_away: List<Message> = [],  // These aren't tried again, as they have no route.
}

spec fn Pile.copies_of(self, message: Message) -> Int {
  @waiting.items().count_of(message) + @turned_away.count_of(message)
}

fn is_more_pressing(a: Message, b: Message) -> Bool { precedence(a) < precedence(b) }

pub type Authors { piles: List<Pile> }
  // A message stays at the node where it was written.
  claim every node, pile in @piles {
    (every message in pile.waiting.items() { message.sender == node })
      and every message in pile.turned_away { message.sender == node }
  }
  claim every method { @node_count() == (old self).node_count() }

pub spec fn Authors.node_count(self) -> Int { @piles.size }

// How many copies of this message its author has.
pub spec fn Authors.copies_of(self, message: Message) -> Int {
  claim result >= 0

  if @piles.get(message.sender) is some(pile) { pile.copies_of(message) } else { 0 }
}

pub fn Authors.new(node_count: Size) -> Authors {
  claim result.node_count() == node_count
  claim every message: Message { result.copies_of(message) == 0 }

  Authors { piles: List.filled(node_count, Pile {}) }
}

pub fn Authors.add(edit self, written: Message) {
  claim every message: Message {
    @copies_of(message) == (old self).copies_of(message) + if message == written { 1 } else { 0 }
  }

  @piles[written.sender].waiting.push(written, is_more_pressing)
}

// The message that's to get this node's next free slot.
pub fn Authors.next_at(self, node: NodeId) -> read Message? { @piles[node].waiting.peek() }

// Forgets the next message, once its node has saved it.
pub fn Authors.hand_over_next(edit self, node: NodeId) {
  claim every message: Message {
    @copies_of(message) + (if (old self).next_at(node) == message { 1 } else { 0 })
      == (old self).copies_of(message)
  }

  @piles[node].waiting.pop(is_more_pressing)
}

// Leaves the next message with its author for good.
pub fn Authors.turn_away_next(edit self, node: NodeId) {
  claim every message: Message { @copies_of(message) == (old self).copies_of(message) }

  edit pile = @piles[node]
  if pile.waiting.pop(is_more_pressing) is some(message) { pile.turned_away.push(message) }
}

// All the messages that this node's authors have.
pub fn Authors.all_at(self, node: NodeId) -> List<Message> {
  claim every message: Message {
    result.has(message) == (message.sender == node and @copies_of(message) > 0)
  }

  @piles[node].waiting.unordered() + @piles[node].turned_away
}
