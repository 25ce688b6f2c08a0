// Which of the messages that could go to one peer is offered first.
//
// That's the most pressing one, until the peer refuses it. The refused message then mustn't hide
// one that the peer could take. This carries over to the next contact, or very short ones would
// only ever be refusals.
import ./custody { Custody, Heading }
import ./detours { Way }
import ./message { Message, MessageId, Seconds }
import ./peers { Peer, Request }

// A message that could be offered this second, and the heading of the slot that it would ask for.
pub data Candidate { custody: read Custody, way: Way, heading: Heading }

pub fn Candidate.is_firm(self, now: Seconds) -> Bool {
  @custody.bypass.is_firm(now) or @way.found.is_firm(now)
}

fn Candidate.is_for_peer_itself(self) -> Bool { @custody.message.recipient == @way.route.first_hop }

// Sorts urgent messages first, and then older ones.
pub fn precedence(message: Message) -> (Bool, Seconds, MessageId) {
  (not message.is_urgent, message.written, message.id)
}

pub fn first_for(peer: Peer, queue: [Candidate], now: Seconds) -> Candidate? {
  id = peer.refused_by_peer else return queue.min_by(it => precedence(it.custody.message))
  refusal = Refusal.find(id, peer, queue, now)
  queue.min_by(it => (Int(rank(it, refusal)), precedence(it.custody.message)))
}

// The order in which mail goes after a refusal. Mail that's like the refused message waits, so the
// two headings take turns, and within each, so do mail that may start a swap and other mail.
type Rank =
  | needs_no_slot
  | unlike_refused
  | same_part_in_swap
  | same_heading
  | same_heading_and_part

// `refusal` is none if the refused message is no longer in the queue.
fn rank(candidate: Candidate, refusal: Refusal?) -> Rank {
  if candidate.is_for_peer_itself() { return :needs_no_slot }
  known = refusal else return :unlike_refused
  if known.leaves_reserve_for(candidate) { return :unlike_refused }
  match (known.has_same_heading(candidate), known.has_same_part_in_swap(candidate)) {
    (false, false) => :unlike_refused
    (false, true) => :same_part_in_swap
    (true, false) => :same_heading
    (true, true) => :same_heading_and_part
  }
}

// The message that a peer has just refused, as other mail is compared with it.
data Refusal {
  refused: read Candidate,
  peer: read Peer,
  must_make_way: Bool,  // whether mail with a firm guess is waiting, and can't be swapped itself
  now: Seconds,
}

fn Refusal.find(id: MessageId, peer: Peer, queue: [Candidate], now: Seconds) -> Refusal? {
  refused = try queue.first_where(it => it.custody.message.id == id)
  must_make_way = queue.any(it => it.is_firm(now) and not it.custody.can_swap())
  Refusal { refused, peer, must_make_way, now }
}

fn Refusal.has_same_heading(self, candidate: Candidate) -> Bool {
  candidate.heading == @refused.heading
}

// Urgent mail needn't wait its turn after routine mail going the same way, if the peer has a
// reserve.
fn Refusal.leaves_reserve_for(self, candidate: Candidate) -> Bool {
  @peer.stalls.is_reserving
    and not @refused.custody.message.is_urgent
    and candidate.custody.message.is_urgent
    and @has_same_heading(candidate)
}

// Whether both messages may start a swap, or neither. That only counts while the two nodes refuse
// each other.
fn Refusal.has_same_part_in_swap(self, candidate: Candidate) -> Bool {
  request = @peer.refused_here else return false
  @may_start_swap(candidate, request) == @may_start_swap(@refused, request)
}

// Whether it could borrow the peer's free slot, for its own sake or to make way for other mail. If
// the peer is full, it's whether it carries a guess that would let the peer borrow.
fn Refusal.may_start_swap(self, candidate: Candidate, request: Request) -> Bool {
  if not request.has_free_slot { return candidate.is_firm(@now) }
  candidate.custody.can_swap()
    and (candidate.is_firm(@now) or @must_make_way or request.bypass.is_firm(@now))
}
