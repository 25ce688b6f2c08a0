// The order of depth, which routes follow so that full relays can't jam.
import ./custody { Heading }
import ./message { NodeId, Seconds }
import ./timetable { Timetable }

// All kinds follow the same rules. They're listed in the order in which they're given depths.
pub type Kind = surface | relay | party

pub type Order {
  pub readonly top_down: List<NodeId>,
  depths: List<Size>,  // each node's position in top_down
}
  // No two nodes have the same depth.
  claim every node, depth in @depths { @top_down.get(depth) == node }

pub fn Order.new(kinds: [Kind], timetable: Timetable) -> Order {
  claim result.node_count() == kinds.size

  top_down = order_by_depth(kinds, timetable)
  var depths = List<Size>.filled(kinds.size, 0)
  for depth, node in top_down { depths[node] = depth }
  Order { top_down, depths }
}

// Each node comes after one that it meets, if that's possible, so that any two connected nodes are
// joined by a path that climbs and then descends. Parties come as late as they can, because they
// move, and one that visits both ends of the cave mustn't look like a shortcut between them. Nor
// may a meeting in passing, since the path is needed long after that's over.
fn order_by_depth(kinds: [Kind], timetable: Timetable) -> List<NodeId> {
  claim every node in 0..kinds.size { result.has(node) }

  var unplaced = List<NodeId>.filled_by(kinds.size, node => node), placed = List<NodeId>()
  var frontier = Frontier.new(kinds.size)
  while unplaced.find_min_by(node => (not frontier.is_ready(node, timetable), Int(kinds[node])))
      is some(at) {
    invariant every node in 0..kinds.size { placed.has(node) or unplaced.has(node) }

    node = unplaced.remove(at)
    placed.push(node)
    frontier.place(node, timetable)
  }

  placed
}

// Which nodes have been given a depth, and the lifetime of each node's longest link to one of them.
type Frontier { is_placed: List<Bool>, lifetimes: List<Seconds?> }

fn Frontier.new(node_count: Size) -> Frontier {
  Frontier { is_placed: List.filled(node_count, false), lifetimes: List.filled(node_count, none) }
}

fn Frontier.place(edit self, node: NodeId, timetable: Timetable) {
  @is_placed[node] = true
  for link in timetable.links_of(node) {
    @lifetimes[link.peer] = max(@lifetimes[link.peer] else 0, link.lifetime())
  }
}

// Whether this node meets a placed one, and not just in passing. It's in passing if it's also
// joined to one by way of other nodes, whose links come round for more than twice as long. The
// margin keeps links that last about as long as each other from overruling the order of kinds.
fn Frontier.is_ready(self, node: NodeId, timetable: Timetable) -> Bool {
  lifetime = @lifetimes[node] else return false
  var seen = Set.of([node]), unvisited: List<NodeId> = [node]
  var is_joined = false, comes_round = false
  while unvisited.pop() is some(here) {
    for link in timetable.links_of(here) {
      if link.lifetime() <= 2 * lifetime { continue }
      if link.comes_round() { comes_round = true }
      if @is_placed[link.peer] {
        is_joined = true
      } else if seen.add(link.peer) {
        unvisited.push(link.peer)
      }
    }
  }

  not (is_joined and comes_round)
}

pub fn Order.heading(self, from: NodeId, to: NodeId) -> Heading {
  claim if from != to { (result is :down) == @is_below(to, from) }
  claim (result is :up) == @is_below(from, to)

  if @depths[to] < @depths[from] { :up } else { :down }
}

// The heading of a new message. It's free to climb, unless it's already at the top.
pub fn Order.first_heading(self, sender: NodeId) -> Heading {
  if @depths[sender] == 0 { :down } else { :up }
}

// A message's position, and where it's going.
pub data Trip { holder: NodeId, heading: Heading, recipient: NodeId }

// Whether this hop needs no turnaround: the message is still free to climb, or the hop descends, or
// it's the last. src/jams.stet shows that messages which wait for such hops can't jam.
pub spec fn Order.is_onward(self, trip: Trip, peer: NodeId) -> Bool {
  peer == trip.recipient
    or (peer != trip.holder and (trip.heading is :up or @is_below(peer, trip.holder)))
}

pub spec fn Order.node_count(self) -> Int { @depths.size }
pub spec fn Order.depth(self, node: NodeId) -> Int { @depths.get(node) else 0 }

pub spec fn Order.is_below(self, node: NodeId, other: NodeId) -> Bool {
  @depth(node) > @depth(other)
}
