// Who has been warned by each alarm, and whether its sender has heard so.
import ./message { MessageId, NodeId, Seconds }
import ./simulation { Simulation, no_copy_is_altered, no_receipt_is_made_up }

// When an alarm reached a party, and when that party's receipt came back.
pub data Roll { party: NodeId, warned: Seconds?, confirmed: Seconds? }

pub fn find(simulation: Simulation, alarm: MessageId) -> Roll {
  require simulation.plan.alarms.has(alarm)

  // Nobody is confirmed who wasn't warned.
  claim if result.confirmed is not none { result.warned is not none }

  // A party is warned just if it has written its receipt, and that was in the same second.
  claim result.warned == simulation.receipts.get(alarm)?.written

  message = simulation.plan.messages[alarm - 1]
  proof no_copy_is_altered(simulation, message)
  proof no_receipt_is_made_up(simulation, alarm, message.sender)
  stores = simulation.network.stores
  Roll {
    party: message.recipient,
    warned: stores[message.recipient].inbox.get(alarm)?.arrived,
    confirmed: stores[message.sender].inbox.get(simulation.plan.alarms[alarm])?.arrived,
  }
}
