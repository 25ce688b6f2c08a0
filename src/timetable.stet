// When each pair of nodes is meant to be in radio contact.
//
// A *contact* is one line of the plan, and opens for one or more *windows*. A *link* is all of two
// nodes' contacts. Its *round* is how long mail may have to wait for the next window.
//
// A *gap* is a time between two of a link's contacts. One of up to two rounds is just the ordinary
// wait. A longer one is either a *rest*, such as a night, which mail waits through, or a *lull*, in
// which the link counts as closed. A *spell* runs from one lull to the next, and a link that's in a
// spell is *coming round*.
import ./message { NodeId, Seconds }

// The seconds from `start` up to, but not including, `end`.
pub data Window { start: Seconds, end: Seconds }

// A contact that first opens at `start`, and again every `period` seconds, `count` times in all.
pub data Contact {
  ends: (NodeId, NodeId),
  start: Seconds,
  length: Seconds,
  period: Seconds = 1,
  count: Int = 1,
} where ends.0 != ends.1 and length >= 1 and period >= 1 and count >= 1

fn Contact.last_end(self) -> Seconds { @start + (@count - 1) * @period + @length }

// The first of this contact's windows that hasn't closed by `now`.
fn Contact.next_window(self, now: Seconds) -> Window? {
  if now >= @last_end() { return none }
  closed_count = if now < @start + @length { 0 } else { (now - @start - @length) / @period + 1 }
  start = @start + closed_count * @period
  Window { start, end: start + @length }
}

// That's its period if it repeats. Otherwise the period means nothing, and this is 0.
fn Contact.round(self) -> Seconds {
  if @count > 1 { @period } else { 0 }
}

// A spell, such as a party's stay beside a relay.
pub data Spell { start: Seconds, end: Seconds, window_count: Int, rests: Rests? = none }

pub data Rests { shortest: Seconds, longest: Seconds }

fn Spell.of(contact: Contact) -> Spell {
  Spell { start: contact.start, end: contact.last_end(), window_count: contact.count }
}

fn Spell.extend(edit self, contact: Contact) {
  @end = max(@end, contact.last_end())
  @window_count += contact.count
}

// A spell has no one period, so its round is the average wait, or else its longest rest. That's 0
// if it has a single window.
pub fn Spell.round(self) -> Seconds {
  if @window_count == 1 { return 0 }
  max((@end - @start) / (@window_count - 1), @rests?.longest else 0)
}

// Whether its rests are all about as long as each other: none is over a quarter longer.
pub fn Spell.is_steady(self) -> Bool {
  rests = @rests else return true
  rests.longest - rests.shortest <= rests.shortest / 4
}

// Goes on after a rest. One before a brief meeting isn't measured, as it's an ordinary round.
fn Spell.resume(edit self, next: Spell) {
  if not next.is_brief() {
    rest = next.start - @end
    known = @rests else Rests { shortest: rest, longest: rest }
    @rests = Rests { shortest: min(known.shortest, rest), longest: max(known.longest, rest) }
  }

  @end = next.end
  @window_count += next.window_count
}

// Whether it's a single meeting of under an hour.
fn Spell.is_brief(self) -> Bool { @window_count == 1 and @end - @start < 60 * 60 }

// The times before a link first opens and after it last closes are lulls too. The last has no end.
pub data Lull { start: Seconds, end: Seconds? }

// All of one node's contacts with one peer.
pub type Link {
  pub readonly peer: NodeId,
  contacts: List<Contact> = [],  // in order of their starts
  over_by: List<Seconds> = [],   // when each contact, and all before it, have closed for good
  longest_gap: Seconds = 0,
  window_count: Int = 0,
  spells: List<Spell> = [],
}

fn Link.add(edit self, contact: Contact) {
  gap = @over_by.last().map(end => contact.start - end)
  @longest_gap = max(@longest_gap, gap else 0)
  if gap is some(length) and @is_ordinary_wait(length, contact) {
    @spells[@spells.size - 1].extend(contact)
  } else {
    @spells.push(Spell.of(contact))
  }

  @over_by.push(max(contact.last_end(), @over_by.last() else 0))
  @contacts.push(contact)
  @window_count += contact.count
}

// Whether a gap lasts at most two rounds of the contact before it, or of the next.
fn Link.is_ordinary_wait(self, gap: Seconds, next: Contact) -> Bool {
  last_to_close = @contacts[@over_by.partition_point(end => end != @over_by.last())]
  gap <= 2 * max(last_to_close.round(), next.round())
}

// Mail may as well wait this long. A lull can change the order of depth, and that risks a jam.
const shortest_lull: Seconds = 60

// Until now, each longer gap has ended a spell. This joins those on each side of a rest, which is a
// gap that has two others at least half as long. If the link has too few gaps to tell, it's one
// between brief meetings.
fn Link.join_rests(edit self) {
  gaps = List.filled_by(@spells.size - 1, at => @spells[at + 1].start - @spells[at].end)
  third_longest = gaps.sorted().reversed().get(2)
  var joined: List<Spell> = [@spells[0]]
  for at, gap in gaps {
    next = @spells[at + 1]
    is_rest = match third_longest {
      some(usual) => gap <= 2 * usual
      none => @spells[at].is_brief() and next.is_brief()
    }

    if is_rest or gap < shortest_lull {
      joined[joined.size - 1].resume(next)
    } else {
      joined.push(next)
    }
  }

  @spells = joined
}

fn Link.spells_over(self, now: Seconds) -> Size {
  @spells.partition_point(spell => spell.end <= now)
}

// The spell that the link is in. One that begins in the expedition's first round counts from 0s.
pub fn Link.spell(self, now: Seconds) -> Spell? {
  spell = try @spells.get(@spells_over(now))
  if spell.start <= max(now, spell.round()) { spell } else { none }
}

// The lull that the link is in: it has yet to open, has closed for good, or is between spells.
pub fn Link.lull(self, now: Seconds) -> Lull? {
  over = @spells_over(now)
  start = if over == 0 { 0 } else { @spells[over - 1].end }
  next = @spells.get(over) else return Lull { start, end: none }
  if next.start <= now or next.start - start < shortest_lull { return none }
  Lull { start, end: next.start }
}

// The time from its first contact to its last, less the longest gap. So nodes that only meet on the
// way in and on the way out don't have a lasting link.
//
// Spells can't give this. They say whether mail can wait for a link now, and to them the gap
// between two brief meetings is a rest, even if it takes the whole expedition.
pub fn Link.lifetime(self) -> Seconds {
  @over_by[@over_by.size - 1] - @contacts[0].start - @longest_gap
}

// Whether it has more windows than one on the way in and one on the way out.
pub fn Link.opens_often(self) -> Bool { @window_count > 2 }

// The window that's open at `now`, or else the next to open. Of those that overlap, it's the one
// that opened first.
pub fn Link.next_window(self, now: Seconds) -> Window? {
  var earliest: Window? = none
  for contact in @contacts[@over_by.partition_point(end => end <= now)..] {
    if earliest is some(found) and found.start <= contact.start { break }
    window = contact.next_window(now) else continue
    if earliest is none or (earliest is some(found) and window.start < found.start) {
      earliest = window
    }
  }

  earliest
}

// The first second, from `now` on, in which the link is open.
pub fn Link.next_open(self, now: Seconds) -> Seconds? { max(now, (try @next_window(now)).start) }

pub type Timetable { links: List<List<Link>>, in_trees: Set<NodeId> }

pub fn Timetable.new(node_count: Size, contacts: [Contact]) -> Timetable {
  var links = List.filled(node_count, Map<NodeId, Link>())
  for contact in contacts.sorted_by(contact => contact.start) {
    (a, b) = contact.ends
    links[a].get_or_insert(b, Link { peer: b }).add(contact)
    links[b].get_or_insert(a, Link { peer: a }).add(contact)
  }

  for edit by_peer in links {
    for _, edit link in by_peer { link.join_rests() }
  }

  lists = links.map(by_peer => by_peer.values())
  Timetable { in_trees: nodes_in_trees(lists), links: lists }
}

// A part of the cave has no loop if it has fewer links than nodes. Each link is listed at both
// ends.
fn nodes_in_trees(links: [List<Link>]) -> Set<NodeId> {
  var seen = Set<NodeId>(), in_trees = Set<NodeId>()
  for first in 0..links.size {
    if not seen.add(first) { continue }
    var joined = List<NodeId>(), unvisited: List<NodeId> = [first]
    while unvisited.pop() is some(node) {
      joined.push(node)
      for link in links[node] {
        if seen.add(link.peer) { unvisited.push(link.peer) }
      }
    }

    if joined.sum(node => links[node].size) / 2 < joined.size { in_trees.extend(joined) }
  }

  in_trees
}

// Whether the links that ever join this node to others, directly or not, form no loop.
pub fn Timetable.is_in_tree(self, node: NodeId) -> Bool { @in_trees.has(node) }

pub fn Timetable.links_of(self, node: NodeId) -> [Link] { @links[node] }

// Each time at which a spell begins or ends, in order.
pub fn Timetable.changes(self) -> List<Seconds> {
  var times = Set<Seconds>()
  for links in @links {
    for link in links {
      for spell in link.spells { times.extend([spell.start, spell.end]) }
    }
  }

  times.keys().sorted()
}

fn Timetable.link(self, node: NodeId, peer: NodeId) -> read Link? {
  @links[node].first_where(link => link.peer == peer)
}

// The first second, from `now` on, in which the two nodes are in contact.
pub fn Timetable.next_open(self, node: NodeId, peer: NodeId, now: Seconds) -> Seconds? {
  (try @link(node, peer)).next_open(now)
}

// The window in which the two nodes are in contact at `now`, if they are.
pub fn Timetable.open_window(self, node: NodeId, peer: NodeId, now: Seconds) -> Window? {
  window = try (try @link(node, peer)).next_window(now)
  if window.start <= now { window } else { none }
}

// When the spell that the two nodes' link is in gives way to a lull.
pub fn Timetable.spell_end(self, node: NodeId, peer: NodeId, now: Seconds) -> Seconds? {
  (try @link(node, peer)).spell(now)?.end
}
