// The things that every other module talks about.

// A node's position in the organizer's list of nodes.
pub type NodeId = Size

// No two messages have the same id.
pub type MessageId = Size

// A time since the expedition began, or a length of time.
pub type Seconds = Int

pub data Message {
  id: MessageId,
  sender: NodeId,
  recipient: NodeId,
  written: Seconds = 0,
  is_urgent: Bool = false,
  text: Text = "",
}
