// Where a message should go next, according to the timetable.
//
// The nodes are put in order of depth, and a route climbs for a while and then descends. A message
// that's heading up then only waits for a slot that's higher up, or for a downward one, and a
// message that's heading down only waits for a slot that's lower down. The last hop needs no slot.
// So the waiting can't form a circle, and full relays can't jam, even in a cave with loops.
//
// A route that descends and then climbs again has a *turnaround*. It could be part of a circle, so
// it's only used when the timetable has no route with fewer of them, within the search's limits.
import ./custody { Heading }
import ./depths { Kind, Order, Trip }
import ./message { NodeId, Seconds }
import ./timetable { Timetable }

pub data Route { first_hop: NodeId, departure: Seconds, arrival: Seconds, turnarounds: Size }

// What a search has to allow for, besides the timetable.
pub data Limits {
  not_before: Map<NodeId, Seconds> = Map(),  // when the holder expects to get through to a peer
  avoided: List<NodeId> = [],                // No hop goes to one of these.
  deadline: Seconds? = none,                 // The route has to arrive before this.
}

// A new order of depth, and when it takes over.
data Change { time: Seconds, order: Order }

pub type Routes { pub readonly timetable: Timetable, first_order: Order, changes: List<Change> }
  claim every change in @changes { change.order.node_count() == @node_count() }

pub spec fn Routes.node_count(self) -> Int { @first_order.node_count() }

pub fn Routes.new(kinds: [Kind], take timetable: Timetable) -> Routes {
  claim result.node_count() == kinds.size

  first_order = Order.new(kinds, timetable, 0)
  var changes = List<Change>()
  for time in timetable.changes() {
    order = Order.new(kinds, timetable, time)
    if order.top_down != (changes.last()?.order.top_down else first_order.top_down) {
      changes.push(Change { time, order })
    }
  }

  Routes { timetable, first_order, changes }
}

fn Routes.changes_by(self, now: Seconds) -> Size {
  @changes.partition_point(change => change.time <= now)
}

// The order that every node follows at this time. They all work it out from the same timetable.
pub fn Routes.order(self, now: Seconds) -> read Order {
  claim result.node_count() == @node_count()

  count = @changes_by(now)
  if count == 0 { @first_order } else { @changes[count - 1].order }
}

// When the order of depth next changes.
pub fn Routes.next_change(self, now: Seconds) -> Seconds? { @changes.get(@changes_by(now))?.time }

// Of the routes with the fewest turnarounds, the one that arrives first. A hop takes one second.
pub fn Routes.best(self, trip: Trip, now: Seconds, limits: Limits = Limits {}) -> Route? {
  // A route that's counted as having no turnaround doesn't begin with one.
  claim if result is some(route) and route.turnarounds == 0 {
    @order(now).is_onward(trip, route.first_hop)
  }

  // Nor does any route begin with a node that's to be avoided.
  claim if result is some(route) and route.first_hop != trip.holder {
    not limits.avoided.has(route.first_hop)
  }

  order = @order(now)
  var search = Search { trip, limits, reached: List<Reach?>.filled(order.top_down.size, none) }
  search.reached[trip.holder] = Reach { first_hop: trip.holder, departure: now, ready: now }

  var turnarounds: Size = 0
  if trip.heading is :up { _ = @sweep(order, edit search, :up) }
  loop {
    invariant if turnarounds == 0 { starts_onward(order, search) }
    invariant starts_clear(search) and search.limits.avoided == limits.avoided

    _ = @sweep(order, edit search, :down)
    if search.reached[trip.recipient] is some(Reach { first_hop, departure, ready }) {
      return Route { first_hop, departure, arrival: ready - 1, turnarounds }
    }

    turnarounds += 1
    if not @sweep(order, edit search, :up) { return none }
  }
}

// When a message would arrive if nothing held it up. Its route is chosen again at each node, and
// whenever the order of depth changes, so this follows it until no change is left on its way.
pub fn Routes.arrival(self, start: Trip, since: Seconds) -> Seconds? {
  var trip = start, now = since
  loop {
    route = try @best(trip, now)
    change = @next_change(now) else return route.arrival
    if route.arrival < change { return route.arrival }
    if route.departure >= change {
      now = change
    } else {
      heading = @order(now).heading(trip.holder, route.first_hop)
      trip = Trip { ..trip, holder: route.first_hop, heading }
      now = route.departure + 1
    }
  }
}

// The earliest that a message could be ready to leave a node, and the first hop on the way there.
data Reach { first_hop: NodeId, departure: Seconds, ready: Seconds }
data Search { trip: Trip, limits: read Limits, reached: List<Reach?> }

spec fn starts_onward(order: Order, search: Search) -> Bool {
  every node, reach in search.reached {
    if reach is some(found) {
      order.is_onward(search.trip, found.first_hop) or node == found.first_hop == search.trip.holder
    }
  }
}

spec fn starts_clear(search: Search) -> Bool {
  every reach in search.reached {
    if reach is some(found) {
      found.first_hop == search.trip.holder or not search.limits.avoided.has(found.first_hop)
    }
  }
}

// Extends every route that has been found by any number of hops with this heading, and a last hop
// with either. Returns whether that reached any node sooner than before.
fn Routes.sweep(self, order: Order, edit search: Search, heading: Heading) -> Bool {
  spec stays_onward =
    starts_onward(order, old search) and (heading is :down or old search.trip.heading is :up)
  claim search.trip == old search.trip and search.limits.avoided == old search.limits.avoided
  claim if starts_clear(old search) { starts_clear(search) }
  claim if stays_onward { starts_onward(order, search) }

  var is_improved = false
  for step in 0..order.top_down.size {
    node = order.top_down[if heading is :down { step } else { order.top_down.size - 1 - step }]
    here = search.reached[node] else continue
    if node == search.trip.recipient { continue }

    for link in @timetable.links_of(node) {
      if order.heading(node, link.peer) != heading and link.peer != search.trip.recipient {
        continue
      }

      if search.limits.avoided.has(link.peer) { continue }
      is_first_hop = node == search.trip.holder
      not_before = if is_first_hop { search.limits.not_before.get(link.peer) } else { none }
      departure = link.next_open(max(here.ready, not_before else here.ready)) else continue
      if search.limits.deadline is some(deadline) and departure >= deadline { continue }
      if search.reached[link.peer] is some(there) and there.ready <= departure + 1 { continue }

      search.reached[link.peer] = if is_first_hop {
        Reach { first_hop: link.peer, departure, ready: departure + 1 }
      } else {
        Reach { ..here, ready: departure + 1 }
      }

      is_improved = true
    }
  }

  is_improved
}
