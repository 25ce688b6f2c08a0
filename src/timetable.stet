// When each pair of nodes is meant to be in radio contact.
import ./message { NodeId, Seconds }

// The seconds from `start` up to, but not including, `end`.
pub data Window { start: Seconds, end: Seconds }

// A contact that first opens at `start`, and again every `period` seconds, `count` times in all.
pub data Contact {
  ends: (NodeId, NodeId),
  start: Seconds,
  length: Seconds,
  period: Seconds = 1,
  count: Int = 1,
} where ends.0 != ends.1 and length >= 1 and period >= 1 and count >= 1

fn Contact.last_end(self) -> Seconds { @start + (@count - 1) * @period + @length }

// The first of this contact's windows that hasn't closed by `now`.
fn Contact.next_window(self, now: Seconds) -> Window? {
  if now >= @last_end() { return none }
  closed_count = if now < @start + @length { 0 } else { (now - @start - @length) / @period + 1 }
  start = @start + closed_count * @period
  Window { start, end: start + @length }
}

// How often it repeats, or 0 if it doesn't.
fn Contact.rhythm(self) -> Seconds {
  if @count > 1 { @period } else { 0 }
}

// A run of contacts with no pause in it, such as a party's stay beside a relay.
pub data Spell { start: Seconds, end: Seconds, window_count: Int }

// The usual time from one opening to the next, or 0 if it's open throughout.
pub fn Spell.round(self) -> Seconds {
  if @window_count == 1 { 0 } else { (@end - @start) / (@window_count - 1) }
}

// A time when a link is closed, and not just between rounds. It has no end if that's for good.
pub data Lull { start: Seconds, end: Seconds? }

// All of one node's contacts with one peer.
pub type Link {
  pub readonly peer: NodeId,
  contacts: List<Contact> = [],  // in order of their starts
  over_by: List<Seconds> = [],   // when each contact, and all before it, have closed for good
  longest_break: Seconds = 0,    // from one of those times to the start of the next contact
  window_count: Int = 0,
  spells: List<Spell> = [],
}

fn Link.add(edit self, contact: Contact) {
  @add_to_spells(contact)
  if @over_by.last() is some(end) { @longest_break = max(@longest_break, contact.start - end) }
  @over_by.push(max(contact.last_end(), @over_by.last() else 0))
  @contacts.push(contact)
  @window_count += contact.count
}

// A pause is a gap of over two rounds, before or after a contact that repeats.
fn Link.add_to_spells(edit self, contact: Contact) {
  last_to_close = @contacts.get(@over_by.partition_point(end => end != @over_by.last()))
  rhythm = max(contact.rhythm(), last_to_close.map(last => last.rhythm()) else 0)
  if edit @spells.last() is some(spell)
      and (rhythm == 0 or contact.start - spell.end <= 2 * rhythm) {
    spell.end = max(spell.end, contact.last_end())
    spell.window_count += contact.count
  } else {
    @spells.push(Spell {
      start: contact.start,
      end: contact.last_end(),
      window_count: contact.count,
    })
  }
}

fn Link.spells_over(self, now: Seconds) -> Size {
  @spells.partition_point(spell => spell.end <= now)
}

// The spell that the link is in. One that begins in the expedition's first round counts from 0s.
pub fn Link.spell(self, now: Seconds) -> Spell? {
  spell = try @spells.get(@spells_over(now))
  if spell.start <= max(now, spell.round()) { spell } else { none }
}

// Mail may as well wait this long. A lull can change the order of depth, and that risks a jam.
const shortest_lull: Seconds = 60

// The lull that the link is in: it has yet to open, has closed for good, or has paused. A link that
// pauses more often than after the way in and before the way out, as it may each night, is taken to
// be coming round all the while.
pub fn Link.lull(self, now: Seconds) -> Lull? {
  over = @spells_over(now)
  start = if over == 0 { 0 } else { @spells[over - 1].end }
  next = @spells.get(over) else return Lull { start, end: none }
  is_routine = over > 0 and @spells.size > 3
  if next.start <= now or next.start - start < shortest_lull or is_routine { return none }
  Lull { start, end: next.start }
}

// The time from its first contact to its last, less the longest break. So nodes that only meet on
// the way in and on the way out don't have a lasting link.
pub fn Link.lifetime(self) -> Seconds {
  @over_by[@over_by.size - 1] - @contacts[0].start - @longest_break
}

// Whether it opens more often than once on the way in and once on the way out.
pub fn Link.comes_round(self) -> Bool { @window_count > 2 }

// The window that's open at `now`, or else the next to open. Of those that overlap, it's the one
// that opened first.
pub fn Link.next_window(self, now: Seconds) -> Window? {
  var earliest: Window? = none
  for contact in @contacts[@over_by.partition_point(end => end <= now)..] {
    if earliest is some(found) and found.start <= contact.start { break }
    window = contact.next_window(now) else continue
    if earliest is none or (earliest is some(found) and window.start < found.start) {
      earliest = window
    }
  }

  earliest
}

// The first second, from `now` on, in which the link is open.
pub fn Link.next_open(self, now: Seconds) -> Seconds? { max(now, (try @next_window(now)).start) }

pub type Timetable { links: List<List<Link>> }

pub fn Timetable.new(node_count: Size, contacts: [Contact]) -> Timetable {
  var links = List.filled(node_count, Map<NodeId, Link>())
  for contact in contacts.sorted_by(contact => contact.start) {
    (a, b) = contact.ends
    links[a].get_or_insert(b, Link { peer: b }).add(contact)
    links[b].get_or_insert(a, Link { peer: a }).add(contact)
  }

  Timetable { links: links.map(by_peer => by_peer.values()) }
}

pub fn Timetable.links_of(self, node: NodeId) -> [Link] { @links[node] }

// Each time at which a spell begins or ends, in order.
pub fn Timetable.changes(self) -> List<Seconds> {
  var times = Set<Seconds>()
  for links in @links {
    for link in links {
      for spell in link.spells { times.extend([spell.start, spell.end]) }
    }
  }

  times.keys().sorted()
}

fn Timetable.link(self, node: NodeId, peer: NodeId) -> read Link? {
  @links[node].first_where(link => link.peer == peer)
}

// The first second, from `now` on, in which the two nodes are in contact.
pub fn Timetable.next_open(self, node: NodeId, peer: NodeId, now: Seconds) -> Seconds? {
  (try @link(node, peer)).next_open(now)
}

// The window in which the two nodes are in contact at `now`, if they are.
pub fn Timetable.open_window(self, node: NodeId, peer: NodeId, now: Seconds) -> Window? {
  window = try (try @link(node, peer)).next_window(now)
  if window.start <= now { window } else { none }
}
