// The sizes that the organizer has asked each store to change to, and when.
import ./custody { Slots }
import ./message { NodeId, Seconds }

pub data Resize { node: NodeId, time: Seconds, slots: Slots, line_number: Int }

// Of one node's resizes, each replaces those that sort before it.
fn rank(resize: Resize) -> (NodeId, Seconds, Int) { (resize.node, resize.time, resize.line_number) }

pub type Resizes { in_order: List<Resize> }

pub fn Resizes.new(listed: [Resize]) -> Resizes { Resizes { in_order: listed.sorted_by(rank) } }

// The resize that counts for this node at this time, if any has come due.
pub fn Resizes.latest(self, node: NodeId, now: Seconds) -> Resize? {
  end = @in_order.partition_point(resize => (resize.node, resize.time) <= (node, now))
  last = try @in_order.get(end - 1)
  if last.node == node { last } else { none }
}
