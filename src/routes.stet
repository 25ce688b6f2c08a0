// Where a message should go next, according to the timetable.
//
// The nodes are put in order of depth, and a route climbs for a while and then descends. A message
// that's heading up then only waits for a slot that's higher up, or for a downward one, and a
// message that's heading down only waits for a slot that's lower down. The last hop needs no slot.
// So the waiting can't form a circle, and full relays can't jam, even in a cave with loops.
//
// A route that descends and then climbs again has a *turnaround*. It could be part of a circle, so
// it's only used when the timetable has no route with fewer of them.
import ./custody { Heading }
import ./message { NodeId, Seconds }
import ./timetable { Timetable }

// All kinds follow the same rules. They're listed in the order in which they're given depths.
pub type Kind = surface | relay | party

pub data Route { first_hop: NodeId, departure: Seconds, arrival: Seconds, turnarounds: Size }

pub type Routes {
  pub readonly timetable: Timetable,
  top_down: List<NodeId>,
  depths: List<Size>,  // each node's position in top_down
}
  // No two nodes have the same depth.
  claim every node, depth in @depths { @top_down.get(depth) == node }

pub fn Routes.new(kinds: [Kind], take timetable: Timetable) -> Routes {
  claim result.node_count() == kinds.size

  top_down = order_by_depth(kinds, timetable)
  var depths = List<Size>.filled(kinds.size, 0)
  for depth, node in top_down { depths[node] = depth }
  Routes { timetable, top_down, depths }
}

// Each node comes after one that it meets, if that's possible, so that any two connected nodes are
// joined by a path that climbs and then descends. Parties come as late as they can, because they
// move, and one that visits both ends of the cave mustn't look like a shortcut between them. Nor
// may a meeting in passing, since the path is needed long after that's over.
fn order_by_depth(kinds: [Kind], timetable: Timetable) -> List<NodeId> {
  claim every node in 0..kinds.size { result.has(node) }

  var unplaced = List<NodeId>.filled_by(kinds.size, node => node), placed = List<NodeId>()
  var frontier = Frontier.new(kinds.size)
  while unplaced.find_min_by(node => (not frontier.is_ready(node, timetable), Int(kinds[node])))
      is some(at) {
    invariant every node in 0..kinds.size { placed.has(node) or unplaced.has(node) }

    node = unplaced.remove(at)
    placed.push(node)
    frontier.place(node, timetable)
  }

  placed
}

// Which nodes have been given a depth, and the lifetime of each node's longest link to one of them.
type Frontier { is_placed: List<Bool>, lifetimes: List<Seconds?> }

fn Frontier.new(node_count: Size) -> Frontier {
  Frontier { is_placed: List.filled(node_count, false), lifetimes: List.filled(node_count, none) }
}

fn Frontier.place(edit self, node: NodeId, timetable: Timetable) {
  @is_placed[node] = true
  for link in timetable.links_of(node) {
    @lifetimes[link.peer] = max(@lifetimes[link.peer] else 0, link.lifetime())
  }
}

// Whether this node meets a placed one, and not just in passing. It's in passing if it's also
// joined to one by way of other nodes, whose links come round for more than twice as long. The
// margin keeps links that last about as long as each other from overruling the order of kinds.
fn Frontier.is_ready(self, node: NodeId, timetable: Timetable) -> Bool {
  lifetime = @lifetimes[node] else return false
  var seen = Set.of([node]), unvisited: List<NodeId> = [node]
  var is_joined = false, comes_round = false
  while unvisited.pop() is some(here) {
    for link in timetable.links_of(here) {
      if link.lifetime() <= 2 * lifetime { continue }
      if link.comes_round() { comes_round = true }
      if @is_placed[link.peer] {
        is_joined = true
      } else if seen.add(link.peer) {
        unvisited.push(link.peer)
      }
    }
  }

  not (is_joined and comes_round)
}

pub fn Routes.heading(self, from: NodeId, to: NodeId) -> Heading {
  claim if from != to { (result is :down) == @is_below(to, from) }
  claim (result is :up) == @is_below(from, to)

  if @depths[to] < @depths[from] { :up } else { :down }
}

// The heading of a new message. It's free to climb, unless it's already at the top.
pub fn Routes.first_heading(self, sender: NodeId) -> Heading {
  if @depths[sender] == 0 { :down } else { :up }
}

// A message's position, and where it's going.
pub data Trip { holder: NodeId, heading: Heading, recipient: NodeId }

// Whether this hop needs no turnaround: the message is still free to climb, or the hop descends, or
// it's the last. src/jams.stet shows that messages which wait for such hops can't jam.
pub spec fn Routes.is_onward(self, trip: Trip, peer: NodeId) -> Bool {
  peer == trip.recipient
    or (peer != trip.holder and (trip.heading is :up or @is_below(peer, trip.holder)))
}

pub spec fn Routes.node_count(self) -> Int { @depths.size }
pub spec fn Routes.depth_count(self) -> Int { @top_down.size }
pub spec fn Routes.depth(self, node: NodeId) -> Int { @depths.get(node) else 0 }

pub spec fn Routes.is_below(self, node: NodeId, other: NodeId) -> Bool {
  @depth(node) > @depth(other)
}

// Of the routes with the fewest turnarounds, the one that arrives first. A hop takes one second.
// `not_before` names peers that the holder doesn't expect to get through to until a later time.
pub fn Routes.best(
  self,
  trip: Trip,
  now: Seconds,
  not_before: Map<NodeId, Seconds> = Map(),
) -> Route? {
  // A route that's counted as having no turnaround doesn't begin with one.
  claim if result is some(route) and route.turnarounds == 0 { @is_onward(trip, route.first_hop) }

  var search = Search { trip, not_before, reached: List<Reach?>.filled(@depths.size, none) }
  search.reached[trip.holder] = Reach { first_hop: trip.holder, departure: now, ready: now }

  var turnarounds: Size = 0
  if trip.heading is :up { _ = @sweep(edit search, :up) }
  loop {
    invariant if turnarounds == 0 { @starts_onward(search) }

    _ = @sweep(edit search, :down)
    if search.reached[trip.recipient] is some(Reach { first_hop, departure, ready }) {
      return Route { first_hop, departure, arrival: ready - 1, turnarounds }
    }

    turnarounds += 1
    if not @sweep(edit search, :up) { return none }
  }
}

// The earliest that a message could be ready to leave a node, and the first hop on the way there.
data Reach { first_hop: NodeId, departure: Seconds, ready: Seconds }
data Search { trip: Trip, not_before: read Map<NodeId, Seconds>, reached: List<Reach?> }

spec fn Routes.starts_onward(self, search: Search) -> Bool {
  every node, reach in search.reached {
    if reach is some(found) {
      @is_onward(search.trip, found.first_hop) or node == found.first_hop == search.trip.holder
    }
  }
}

// Extends every route that has been found by any number of hops with this heading, and a last hop
// with either. Returns whether that reached any node sooner than before.
fn Routes.sweep(self, edit search: Search, heading: Heading) -> Bool {
  spec stays_onward =
    @starts_onward(old search) and (heading is :down or old search.trip.heading is :up)
  claim search.trip == old search.trip
  claim if stays_onward { @starts_onward(search) }

  var is_improved = false
  for step in 0..@top_down.size {
    node = @top_down[if heading is :down { step } else { @top_down.size - 1 - step }]
    here = search.reached[node] else continue
    if node == search.trip.recipient { continue }

    for link in @timetable.links_of(node) {
      if @heading(node, link.peer) != heading and link.peer != search.trip.recipient { continue }
      is_first_hop = node == search.trip.holder
      not_before = if is_first_hop { search.not_before.get(link.peer) } else { none }
      departure = link.next_open(max(here.ready, not_before else here.ready)) else continue
      if search.reached[link.peer] is some(there) and there.ready <= departure + 1 { continue }

      search.reached[link.peer] = if is_first_hop {
        Reach { first_hop: link.peer, departure, ready: departure + 1 }
      } else {
        Reach { ..here, ready: departure + 1 }
      }

      is_improved = true
    }
  }

  is_improved
}
