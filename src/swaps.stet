// How two nodes swap messages that each need the other's slot for going up.
//
// The lender takes the borrower's message into the slot that it keeps for mail going down. That
// would risk a jam, if other mail took the slot that the message had left. So the borrower first
// pledges to keep that slot for the lender, which can then always repay the loan with a message of
// its own. Only the lender knows when it has, so the borrower keeps asking until it's released.
import ./message { MessageId, NodeId, Seconds }

pub data Pledge {
  borrower: NodeId,
  lender: NodeId,
  id: MessageId,  // the message that's to borrow a slot, and whose own is kept
  made: Seconds,
  until: Seconds,  // when the two nodes' link closes, and the slot is no more use to the lender
}

// A slot that has been lent, and the message that's to go to the borrower in return.
pub data Loan { pledge: Pledge, owed: MessageId }
