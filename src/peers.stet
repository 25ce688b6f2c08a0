// What a node remembers of its peers. This is lost in a crash, and no message's safety rests on it.
import ./bypass { Bypass, Guess }
import ./custody { Answer, Offer }
import ./message { MessageId, NodeId, Seconds }
import ./stalls { Attempt, Stalls }

// What a node needs to remember of an offer that it has refused.
pub data Request { bypass: Bypass = Bypass {}, has_free_slot: Bool = true }

pub fn Request.of(offer: Offer) -> Request {
  Request { bypass: offer.bypass, has_free_slot: offer.has_free_slot }
}

// All that a node remembers of one peer.
pub type Peer {
  pub readonly stalls: Stalls = Stalls.new(),
  // the message that the peer last refused, unless it has accepted one since
  pub readonly refused_by_peer: MessageId? = none,
  // the peer's latest offer, if this node had no room for it
  pub readonly refused_here: Request? = none,
  swappable: MessageId? = none,  // the latest message offered to it that could be swapped
}

// `carried` is any guess at this peer that the message carries.
pub fn Peer.note_offer_sent(edit self, attempt: Attempt, carried: Guess?, is_swappable: Bool) {
  @stalls.note_offer_sent(attempt, carried)
  if is_swappable { @swappable = attempt.id }
}

// Notes how the peer answered an offer of this node's.
pub fn Peer.note_answer_heard(edit self, answer: Answer, now: Seconds, has_reserve: Bool = false) {
  @note_heard(now)
  match answer {
    :no_room(id) => {
      @refused_by_peer = id
      @stalls.note_refused_by_peer(has_reserve)
    }
    :saved(_, _) | :delivered(_) => {
      @refused_by_peer = none
      @stalls.note_accepted_by_peer()
    }
  }
}

// Notes how this node answered an offer of the peer's.
pub fn Peer.note_answer_sent(
  edit self,
  answer: Answer,
  now: Seconds,
  take request: Request = Request {},
) {
  @note_heard(now)
  @refused_here = if answer is :no_room(_) { request } else { none }
}

pub fn Peer.note_heard(edit self, now: Seconds) { @stalls.note_heard(now) }

// Whether a peer that has just spoken had counted as silent. The node then grows more patient with
// it, or a lossy radio would keep turning mail back, and its spare copies would fill the stores.
pub fn Peer.was_silent(self, patience: Int, now: Seconds) -> Bool {
  missed = @stalls.unanswered_count(now) - 1  // It may be answering the latest offer.
  missed > patience
}

// The peer's latest offer, if each of the two nodes is refusing the other's mail.
pub fn Peer.head_on_request(self) -> read Request? {
  if @refused_by_peer is none { none } else { @refused_here }
}

// The message to send back, if this node lends a slot to a peer that's refusing its mail.
pub fn Peer.in_return(self) -> MessageId? {
  if @refused_by_peer is none { none } else { @swappable }
}

pub type Peers { by_id: Map<NodeId, Peer> = Map() }

pub fn Peers.new() -> Peers { Peers {} }

// Whether it remembers nothing at all, whatever fields a `Peer` has.
pub spec fn Peers.is_blank(self) -> Bool { identical(self, Peers {}) }

const stranger = Peer {}

pub fn Peers.at(self, peer: NodeId) -> read Peer { @by_id.get(peer) else stranger }

pub fn Peers.edit_at(edit self, peer: NodeId) -> edit Peer {
  @by_id.get_or_insert_by(peer, () => Peer {})
}

pub spec fn Peers.has_silence(self) -> Bool {
  any _, peer in @by_id { peer.stalls.has_silence() }
}

// Whether urgent mail may have other ways to go than routine mail has.
pub fn Peers.is_any_reserving(self) -> Bool { @by_id.any((_, peer) => peer.stalls.is_reserving) }

// Whether this node had no room for some peer's latest offer.
pub fn Peers.is_any_refused_here(self) -> Bool {
  @by_id.any((_, peer) => peer.refused_here is not none)
}
