// What a node offers in each second of a contact.
//
// A node offers each peer its most pressing message, again and again until that's answered. So a
// lost transmission is simply retried, and a routine message can't slip ahead of an urgent one.
import ./bypass { Bypass }
import ./custody { Answer, Custody, Heading, Offer, Store }
import ./depths { Order, Trip }
import ./detours { Course, Way }
import ./message { Message, MessageId, NodeId, Seconds }
import ./routes { Routes }
import ./stalls { Attempt, Stalls }
import ./swaps { Pledge }

pub data Choice { peer: NodeId, id: MessageId, heading: Heading, bypass: Bypass = Bypass {} }

// What a node offers now, and when it will next have something to offer if it hears nothing.
pub data Turn {
  choices: List<Choice>,
  next: Seconds?,
  in_the_way: List<MessageId> = [],  // These should give up their slots for mail that's going down.
  pledge: Pledge? = none,            // This is to be made before the offers are sent.
}

// What a node needs to remember of an offer that it has refused.
pub data Request { bypass: Bypass = Bypass {}, has_free_slot: Bool = true }

pub fn Request.of(offer: Offer) -> Request {
  Request { bypass: offer.bypass, has_free_slot: offer.has_free_slot }
}

// What a node remembers of its peers. This is lost in a crash, and no message's safety rests on it.
pub type Forwarder {
  just_declined: Map<NodeId, MessageId> = Map(),
  // the latest message offered to each that could be swapped
  swappable: Map<NodeId, MessageId> = Map(),
  stalls: Stalls = Stalls.new(),
  refused: Map<NodeId, Request> = Map(),  // each peer's latest offer, if there was no room for it
}

pub fn Forwarder.new() -> Forwarder { Forwarder {} }

// Whether it remembers no refusal and no stall.
pub spec fn Forwarder.is_blank(self) -> Bool {
  @just_declined.is_empty() and @swappable.is_empty() and @stalls.is_empty() and @refused.is_empty()
}

// Whether a peer that has just spoken had counted as silent. The node then grows more patient with
// it, or a lossy radio would keep turning mail back, and its spare copies would fill the stores.
pub fn Forwarder.was_silent(self, store: Store, peer: NodeId, now: Seconds) -> Bool {
  missed = @stalls.unanswered_count(peer, now) - 1  // It may be answering the latest offer.
  missed > store.patience.at(peer)
}

pub fn Forwarder.hear(
  edit self,
  peer: NodeId,
  answer: Answer,
  now: Seconds,
  has_reserve: Bool = false,
) {
  @stalls.note_heard(peer, now)
  match answer {
    :no_room(id) => {
      @just_declined[peer] = id
      @stalls.note_refused(peer, has_reserve)
    }
    :saved(_, _) | :delivered(_) => {
      @just_declined.swap_remove(peer)
      @stalls.note_accepted(peer)
    }
  }
}

pub fn Forwarder.note_heard(edit self, peer: NodeId, now: Seconds) { @stalls.note_heard(peer, now) }

// Notes how this node answered a peer's offer.
pub fn Forwarder.note_offer(
  edit self,
  peer: NodeId,
  answer: Answer,
  now: Seconds,
  take request: Request = Request {},
) {
  @stalls.note_heard(peer, now)
  if answer is :no_room(_) { @refused[peer] = request } else { @refused.swap_remove(peer) }
}

// A message isn't offered to a relay that's closed to it. Unless it or its node has met a silence,
// it only turns back if it has to, and asks for a slot with its hop's own heading. In a swap, it
// goes from one slot for going up to another.
pub spec fn Forwarder.may_offer(
  self,
  store: Store,
  routes: Routes,
  choice: Choice,
  now: Seconds,
) -> Bool {
  store.held.get(choice.id) is some(custody)
    and (choice.peer == store.owner or not custody.bypass.is_closed(choice.peer, now))
    and if store.half_of_swap(now) == (choice.peer, choice.id) and choice.heading is :up {
      custody.heading is :up
    } else if custody.bypass.is_blank() and not @stalls.has_silence() {
      detours.is_in_order(routes, trip_of(store.owner, custody), choice.peer, now)
        and choice.heading == routes.order(now).heading(store.owner, choice.peer)
        and choice.bypass.is_blank()
    }
}

// A message that could be offered this second.
data Candidate { custody: read Custody, way: Way, heading: Heading }

fn Candidate.is_firm(self, now: Seconds) -> Bool {
  @custody.bypass.is_firm(now) or @way.found.is_firm(now)
}

// Whether it could borrow the peer's free slot, for its own sake or to make way for other mail. If
// the peer is full, it's whether it carries a guess that would let the peer borrow.
fn Candidate.may_start_swap(self, refused: Request, makes_way: Bool, now: Seconds) -> Bool {
  if not refused.has_free_slot { return @is_firm(now) }
  @custody.can_swap() and (@is_firm(now) or makes_way or refused.bypass.is_firm(now))
}

spec fn Candidate.is_allowed(
  self,
  stalls: Stalls,
  store: Store,
  routes: Routes,
  now: Seconds,
) -> Bool {
  peer = @way.route.first_hop
  store.held.get(@custody.message.id) is some(held)
    and identical(held, @custody)
    and (peer == store.owner or not held.bypass.is_closed(peer, now))
    and if held.bypass.is_blank() and not stalls.has_silence() {
      detours.is_in_order(routes, trip_of(store.owner, held), peer, now)
        and @way.found.is_blank()
        and @heading == routes.order(now).heading(store.owner, peer)
    }
}

// Chooses at most one message for each peer, of those whose routes leave this second.
pub fn Forwarder.choose(edit self, store: Store, routes: Routes, now: Seconds) -> Turn {
  claim every choice in result.choices { (old self).may_offer(store, routes, choice, now) }

  var queues = Map<NodeId, List<Candidate>>(), by_course = Map<Course, List<Way>>()
  var next: Seconds? = none, climbs = Map<Trip, Bool>()
  for _, custody in store.held {
    invariant every known, ways in by_course {
      every way in ways { detours.may_take(@stalls, routes, known, way, now) }
    }

    invariant every _, queue in queues {
      every candidate in queue { candidate.is_allowed(@stalls, store, routes, now) }
    }

    is_urgent = custody.message.is_urgent and @stalls.depend_on_urgency()
    course = Course.new(trip_of(store.owner, custody), custody.bypass, now, is_urgent)
    for way in by_course.get_or_insert_by(
      course,
      () => detours.usable_ways(@stalls, routes, course, store.patience, now),
    ) {
      invariant every _, queue in queues {
        every candidate in queue { candidate.is_allowed(@stalls, store, routes, now) }
      }

      if way.route.departure == now {
        heading = heading_to_ask(routes, store.owner, custody, way, now, edit climbs)
        queues.get_or_insert(way.route.first_hop, []).push(Candidate { custody, way, heading })
      }

      next = sooner(next, max(way.route.departure, now + 1))
    }

    // A route may open when a guess runs out.
    for relay in course.closed { next = sooner(next, custody.bypass.dead_ends[relay].until) }
  }

  // A new order of depth may open a route that leaves sooner.
  if next is some(time) { next = sooner(routes.next_change(now), time) }

  firsts = queues.filter_map((peer, queue) => @first_for(peer, queue, now))
  prove every first in firsts { first.is_allowed(@stalls, store, routes, now) }

  var choices = firsts.map(first => first.choice(store.owner, routes.order(now)))

  // A swap that has begun goes first, and is finished even if the message's route has changed.
  if store.half_of_swap(now) is some((peer, id)) {
    bypass = store.held[id].bypass
    reopens = max(now, bypass.dead_ends.get(peer)?.until else now)
    chance = routes.timetable.next_open(store.owner, peer, reopens)
    if chance is some(time) { next = sooner(next, max(time, now + 1)) }
    if chance == now {
      var choice = Choice { peer, id, heading: :up, bypass }
      if queues.get(peer)?.first_where(it => it.custody.message.id == id) is some(routed) {
        choice.bypass = routed.choice(store.owner, routes.order(now)).bypass
      }

      choices.retain(other => other.peer != peer)
      choices.push(choice)
    }
  }

  prove every choice in choices { @may_offer(store, routes, choice, now) }

  for choice in choices {
    is_urgent = store.held[choice.id].message.is_urgent
    next_chance = routes.timetable.next_open(store.owner, choice.peer, now + 1) else now
    attempt = Attempt { id: choice.id, is_urgent, time: now, next_chance }
    @stalls.note_offered(choice.peer, attempt, choice.bypass.dead_ends.get(choice.peer))
    if store.has_swappable(choice.id) { @swappable[choice.peer] = choice.id }
  }

  blocking = choices.filter(choice => @is_in_the_way(store, choice))
  pledge = @pledge_for(store, routes, choices, queues, now)
  Turn { choices, next, in_the_way: blocking.map(choice => choice.id), pledge }
}

fn sooner(planned: Seconds?, time: Seconds) -> Seconds { min(planned else time, time) }

// A way round may lead down to a node that the message has to climb out of. It then asks for a slot
// for going up, so that it can always take a route with no turnaround if the relay comes back.
fn heading_to_ask(
  routes: Routes,
  holder: NodeId,
  custody: Custody,
  way: Way,
  now: Seconds,
  edit climbs: Map<Trip, Bool>,  // the searches that have been made in this second
) -> Heading {
  claim if custody.bypass.is_blank() and way.found.is_blank() {
    result == routes.order(now).heading(holder, way.route.first_hop)
  }

  peer = way.route.first_hop
  heading = routes.order(now).heading(holder, peer)
  if custody.bypass.is_blank() and way.found.is_blank() { return heading }

  onward = Trip { holder: peer, heading, recipient: custody.message.recipient }
  must_climb = climbs.get_or_insert_by(onward, () => routes.best(onward, now + 1)?.turnarounds != 0)
  if must_climb { :up } else { heading }
}

fn Candidate.choice(self, holder: NodeId, order: Order) -> Choice {
  claim result.peer == @way.route.first_hop and result.id == @custody.message.id
  claim result.heading == @heading
  claim if @custody.bypass.is_blank() and @way.found.is_blank() { result.bypass.is_blank() }

  var bypass = @custody.bypass
  bypass.add(@way.found)
  peer = @way.route.first_hop
  bypass.is_descending = not bypass.is_blank() and order.heading(holder, peer) is :down
  Choice { peer, id: @custody.message.id, heading: @heading, bypass }
}

// Whether a message that came down is waiting for room to go back up, while this node refuses other
// mail. Each may be waiting for the other's slot.
fn Forwarder.is_in_the_way(self, store: Store, choice: Choice) -> Bool {
  custody = store.held[choice.id]
  is_turning =
    custody.heading is :down and choice.heading is :up and choice.peer != custody.message.recipient
  is_turning and @just_declined.has(choice.peer) and not @refused.is_empty()
}

// The message to send back, if this node lends a slot to a peer that's refusing its mail.
pub fn Forwarder.in_return(self, peer: NodeId) -> MessageId? {
  if @just_declined.has(peer) { @swappable.get(peer) } else { none }
}

// The pledge to make, if one of these offers has met the peer's mail head on. A swap ties up a slot
// at each node, so it's only tried for a firm guess. Other mail waits until every way is open
// again.
fn Forwarder.pledge_for(
  self,
  store: Store,
  routes: Routes,
  choices: [Choice],
  queues: Map<NodeId, List<Candidate>>,
  now: Seconds,
) -> Pledge? {
  for choice in choices {
    request = @refused.get(choice.peer) else continue
    if not @just_declined.has(choice.peer) { continue }
    queue = queues.get(choice.peer) else continue
    if not queue.any(it => it.is_firm(now)) and not request.bypass.is_firm(now) { continue }
    needs_slot_up = choice.heading is :up and choice.peer != store.held[choice.id].message.recipient
    if not needs_slot_up or not store.can_pledge(choice.id) { continue }

    // A node can't lend while it's pledged, so of two that each have a slot to lend, only one asks.
    if not request.has_free_slot or (store.free(:ordinary) > 0 and choice.peer < store.owner) {
      continue
    }

    // The lender has to have a chance to repay before their link closes.
    until = routes.timetable.spell_end(store.owner, choice.peer, now) else continue
    if now + 1 < until {
      return Pledge { borrower: store.owner, lender: choice.peer, id: choice.id, made: now, until }
    }
  }

  none
}

// After each refusal, one message for the peer itself goes first, since that needs no slot. This
// carries over to the next contact, or very short ones would only ever be refusals.
//
// A refused message mustn't hide one that could get another slot. So the two headings take turns.
// While two nodes refuse each other, so do mail that may start a swap and other mail. Urgent mail
// needn't wait its turn after routine mail, if the peer has a reserve.
fn Forwarder.first_for(self, peer: NodeId, queue: [Candidate], now: Seconds) -> Candidate? {
  id = @just_declined.get(peer) else return queue.min_by(it => precedence(it.custody.message))
  declined = queue.first_where(it => it.custody.message.id == id)
  is_reserve_untried = @stalls.is_reserving(peer) and declined?.custody.message.is_urgent == false
  makes_way = queue.any(it => it.is_firm(now) and not it.custody.can_swap())
  queue.min_by(candidate => {
    message = candidate.custody.message
    needs_slot = message.recipient != peer
    is_same_heading = candidate.heading == declined?.heading
    takes_turns = needs_slot and not (is_same_heading and message.is_urgent and is_reserve_untried)
    (
      needs_slot,
      takes_turns and is_same_heading,
      takes_turns
        and @refused.get(peer) is some(request)
        and candidate.may_start_swap(request, makes_way, now)
          == declined.map(it => it.may_start_swap(request, makes_way, now)),
      precedence(message),
    )
  })
}

// Whether the timetable has a route for a message that's still with its author.
pub fn has_route(routes: Routes, message: Message, now: Seconds) -> Bool {
  heading = routes.order(now).first_heading(message.sender)
  routes.best(Trip { holder: message.sender, heading, recipient: message.recipient }, now)
    is not none
}

// Sorts urgent messages first, and then older ones.
pub fn precedence(message: Message) -> (Bool, Seconds, MessageId) {
  (not message.is_urgent, message.written, message.id)
}

pub fn trip_of(holder: NodeId, custody: Custody) -> Trip {
  Trip { holder, heading: custody.heading, recipient: custody.message.recipient }
}
