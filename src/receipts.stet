// What a party writes back when an alarm enters its inbox.
import ./custody { Delivery }
import ./message { Message, MessageId }

// Whether this goes back to the alarm's sender, urgently, and was written as the alarm arrived.
pub spec fn answers(receipt: Message, alarm: Delivery) -> Bool {
  receipt.sender == alarm.message.recipient
    and receipt.recipient == alarm.message.sender
    and receipt.written == alarm.arrived
    and receipt.is_urgent
}

pub fn write(id: MessageId, alarm: Delivery) -> Message {
  claim result.id == id and answers(result, alarm)

  Message {
    id,
    sender: alarm.message.recipient,
    recipient: alarm.message.sender,
    written: alarm.arrived,
    is_urgent: true,
    text: "Receipt for #{alarm.message.id}",
  }
}
