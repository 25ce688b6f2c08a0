// The sizes that the organizer has asked each store to change to, and when.
import ./custody { Slots }
import ./message { NodeId, Seconds }

pub data Resize { node: NodeId, time: Seconds, slots: Slots, line_number: Int }

// Of one node's resizes, each replaces those that sort before it.
fn rank(resize: Resize) -> (NodeId, Seconds, Int) { (resize.node, resize.time, resize.line_number) }

pub type Resizes { pub readonly in_order: List<Resize> }
  claim every at, resize in @in_order {
    every earlier in 0..at { rank(@in_order[earlier]) <= rank(resize) }
  }

pub fn Resizes.new(listed: [Resize]) -> Resizes {
  claim every resize: Resize { result.in_order.has(resize) == listed.has(resize) }

  Resizes { in_order: listed.sorted_by(rank) }
}

pub spec fn Resize.is_due(self, node: NodeId, now: Seconds) -> Bool {
  @node == node and @time <= now
}

// The resize that counts for this node at this time, if any has come due.
pub fn Resizes.latest(self, node: NodeId, now: Seconds) -> Resize? {
  claim if result is some(found) { @in_order.has(found) and found.is_due(node, now) }

  // None that's due has a later time, or the same time and a later line.
  claim every other in @in_order {
    if other.is_due(node, now) {
      result is some(found) and (other.time, other.line_number) <= (found.time, found.line_number)
    }
  }

  end = @in_order.partition_point(resize => (resize.node, resize.time) <= (node, now))
  last = try @in_order.get(end - 1)
  if last.node == node { last } else { none }
}
