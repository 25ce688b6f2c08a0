// The order of depth, which routes follow so that full relays can't jam.
//
// Each node comes after one that it meets, if that's possible, so that any two connected nodes are
// joined by a path that climbs and then descends. That path has to be one that mail can use, so the
// order is worked out for a given time, from the links that are coming round then.
//
// src/timetable.stet says what a link's rounds, rests, lulls and spells are.
import ./custody { Heading }
import ./message { NodeId, Seconds }
import ./timetable { Link, Lull, Timetable }

// All kinds follow the same rules. They're listed in the order in which they're given depths.
pub type Kind = surface | relay | party

pub type Order {
  pub readonly top_down: List<NodeId>,
  depths: List<Size>,  // each node's position in top_down
}
  // No two nodes have the same depth.
  claim every node, depth in @depths { @top_down.get(depth) == node }

pub fn Order.new(kinds: [Kind], timetable: Timetable, now: Seconds) -> Order {
  claim result.node_count() == kinds.size

  top_down = order_by_depth(kinds, timetable, now)
  var depths = List<Size>.filled(kinds.size, 0)
  for depth, node in top_down { depths[node] = depth }
  Order { top_down, depths }
}

// Parties come as late as they can, because they move, and one that visits both ends of the cave
// mustn't look like a shortcut between them.
fn order_by_depth(kinds: [Kind], timetable: Timetable, now: Seconds) -> List<NodeId> {
  claim every node in 0..kinds.size { result.has(node) }

  var unplaced = List<NodeId>.filled_by(kinds.size, node => node), placed = List<NodeId>()
  unplaced.sort_by(node => Int(kinds[node]))
  var frontier = Frontier.new(kinds, timetable, now)
  while not unplaced.is_empty() {
    invariant every node in 0..kinds.size { placed.has(node) or unplaced.has(node) }

    node = unplaced.remove(frontier.find_next(unplaced))
    placed.push(node)
    frontier.place(node)
  }

  placed
}

// Which nodes have been given a depth, and each node's links to those.
type Frontier {
  kinds: [Kind],
  timetable: read Timetable,
  now: Seconds,
  is_placed: List<Bool>,
  links_up: List<List<read Link>>,
}

fn Frontier.new(kinds: [Kind], timetable: Timetable, now: Seconds) -> Frontier {
  is_placed = List.filled(kinds.size, false)
  Frontier {
    kinds,
    timetable,
    now,
    is_placed,
    links_up: List.filled(kinds.size, List<read Link>()),
  }
}

fn Frontier.place(edit self, node: NodeId) {
  @is_placed[node] = true
  for link in @timetable.links_of(node) { @links_up[link.peer].push(link) }
}

// Finds the first node with a lasting link to a placed one, or else the first that meets one in
// passing. If there's neither, a separate part of the cave begins.
fn Frontier.find_next(self, unplaced: [NodeId]) -> Size {
  lasting = unplaced.find_where(node => {
    @links_up[node].any(link => not @is_idle(node, link) and not @is_in_passing(node, link))
  })

  lasting
    else unplaced.find_where(node => @links_up[node].any(link => not @is_idle(node, link)))
    else 0
}

// The part of a lull in which some other links are all coming round, and the longest of their
// rounds.
data Cover { start: Seconds, end: Seconds?, round: Seconds = 0 }

fn Cover.of(lull: Lull) -> Cover { Cover { start: lull.start, end: lull.end } }

// What's left once this link is needed too. That has to last over two rounds, so that the order
// doesn't change as links take turns to begin, or as a party moves from one relay to the next.
fn Cover.along(self, link: Link, now: Seconds) -> Cover? {
  spell = try link.spell(now)
  (start, end) = (max(@start, spell.start), min(@end else spell.end, spell.end))
  round = max(@round, spell.round())
  if end - start > 2 * round { Cover { start, end, round } } else { none }
}

// Whether this link is in a lull, while others that are coming round join the node to a placed one
// or to a surface. A part of the cave that's cut off from both keeps its place in the order.
//
// So does every node where there's no loop. A new order couldn't open a better route there, and
// would only make the mail that's on its way turn back up, and perhaps jam.
fn Frontier.is_idle(self, node: NodeId, link_up: Link) -> Bool {
  if @timetable.is_in_tree(node) { return false }
  lull = link_up.lull(@now) else return false
  var seen = Set.of([node]), unvisited: List<(NodeId, Cover)> = [(node, Cover.of(lull))]
  while unvisited.pop() is some((here, cover)) {
    for link in @timetable.links_of(here) {
      if @is_wandering(here, link) { continue }
      further = cover.along(link, @now) else continue
      if not seen.add(link.peer) { continue }
      if @is_placed[link.peer] or @kinds[link.peer] is :surface { return true }
      unvisited.push((link.peer, further))
    }
  }

  false
}

// Whether this is a party's link whose rests aren't steady. If mail relied on that, it
// would follow the party about for days.
fn Frontier.is_wandering(self, node: NodeId, link: Link) -> Bool {
  (@kinds[node] is :party or @kinds[link.peer] is :party)
    and link.spell(@now) is some(spell)
    and not spell.is_steady()
}

// Whether the node is also joined to a placed one by way of other nodes, whose links have more than
// twice this one's lifetime. The margin keeps links that last about as long as each other from
// overruling the order of kinds. However long one lasts, it doesn't count in a lull that this one
// covers.
fn Frontier.is_in_passing(self, node: NodeId, link_up: Link) -> Bool {
  var seen = Set.of([node]), unvisited: List<NodeId> = [node]
  var is_joined = false, opens_often = false
  while unvisited.pop() is some(here) {
    for link in @timetable.links_of(here) {
      if link.lifetime() <= 2 * link_up.lifetime() { continue }
      if link.lull(@now) is some(lull) and Cover.of(lull).along(link_up, @now) is not none {
        continue
      }

      if link.opens_often() { opens_often = true }
      if @is_placed[link.peer] {
        is_joined = true
      } else if seen.add(link.peer) {
        unvisited.push(link.peer)
      }
    }
  }

  is_joined and opens_often
}

pub fn Order.heading(self, from: NodeId, to: NodeId) -> Heading {
  claim if from != to { (result is :down) == @is_below(to, from) }
  claim (result is :up) == @is_below(from, to)

  if @depths[to] < @depths[from] { :up } else { :down }
}

// The heading of a new message. It's free to climb, unless it's already at the top.
pub fn Order.first_heading(self, sender: NodeId) -> Heading {
  if @depths[sender] == 0 { :down } else { :up }
}

// A message's position, and where it's going.
pub data Trip { holder: NodeId, heading: Heading, recipient: NodeId }

// Whether this hop needs no turnaround: the message is still free to climb, or the hop descends, or
// it's the last. src/jams.stet shows that messages which wait for such hops can't jam.
pub spec fn Order.is_onward(self, trip: Trip, peer: NodeId) -> Bool {
  peer == trip.recipient
    or (peer != trip.holder and (trip.heading is :up or @is_below(peer, trip.holder)))
}

pub spec fn Order.node_count(self) -> Int { @depths.size }
pub spec fn Order.depth(self, node: NodeId) -> Int { @depths.get(node) else 0 }

pub spec fn Order.is_below(self, node: NodeId, other: NodeId) -> Bool {
  @depth(node) > @depth(other)
}
