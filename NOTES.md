# Notes

## Open questions about the spec

There are none.

## Rules that must always hold

1. **No message is lost or altered.** Its author keeps it until a node has saved it. From then on
   it's in some node's store or in its recipient's inbox, as it was written, whatever the network
   does.
2. **A node keeps a message until it hears that another has saved it.** A lost acknowledgment leaves
   both with a copy.
3. **Two nodes never each drop a message believing that the other has it.**
4. **A recipient sees each message only once,** and nobody else is shown it.
5. **A full relay declines new custody,** even of an urgent message, and evicts nothing.
6. **Full relays don't jam each other.** While the same contacts keep coming round, and some offers
   and their answers get through on each, every message between connected nodes arrives. That isn't
   promised for a message that has to turn back up, or that's behind one that can never arrive.
7. **Links that have closed, or have yet to open, don't jam mail** that sets out through empty relays
   on the links that are coming round. Nor do they hold it up.
8. **The report tells the truth.** It lists every message once, as arrived or with where it is.

## Other rules that a user would notice

- Each node has the organizer's timetable and a clock. It doesn't know which contacts will be cut
  short, or who has crashed.
- An inbox takes no slot. It survives crashes and has no limit, so a full node still takes a message
  that's addressed to it. To "see" a message is to have it added to the inbox, in one atomic write.
- A message waits with its author while its node is full or down, and isn't in anyone's custody until
  the node saves it.
- Mail that can never arrive keeps its slot, and never expires. So does a spare copy whose last
  acknowledgment was lost. Such mail can block a relay in both directions, even to urgent messages.
- A message doesn't turn back just to arrive sooner. An urgent one waits for a weekly contact rather
  than take an hourly route with a turn.
- A stuck run goes on offering until its contacts run out.
- A node that only ever carries messages one way uses at most one less than its slots. Its own
  messages count as going up, except at the top node.
- Every kind of node can send, receive and carry. Kinds only set the order of depth: each next node is
  one that meets a node above it, with surfaces before relays before parties, and then as listed.
- A meeting in passing doesn't set a node's depth. It's in passing if the node is also joined to those
  above it by contacts that come round for more than twice as long.
- A link sets no depth before it opens or after it has closed, if other links then come round
  together, for more than two rounds of the slowest, and join the node to those above it or to a
  surface. The same goes for a pause of over two rounds, in a link that has at most two. A wait of
  under a minute for a link is just sat out.
- A message that came down and has to go back up counts as going up once it's been refused, if its
  own node is refusing mail too and has a slot to count it against.
- Mail for a link that has yet to open sets out at once, and keeps its slot while it waits there.
- A message only moves if the timetable has a route for it all the way. One of a node's own that has
  no route doesn't get that node's last usable slot, and stays with its author instead.
- A node's own waiting messages get a freed slot before a peer's do, urgent ones first.
- A node takes a detour round a stalled peer if that's quicker than waiting for as long again as the
  stall has lasted. If the detour's peer stalls too, it keeps offering to both, and looks for a way
  round both. A detour only avoids a stalled peer as its first hop, and never adds a turn back up. A
  node forgets stalls and refusals when it crashes.
- A node goes on offering once a second through a planned contact, even if that has been cut, or the
  peer is down or full. The report counts each of those transmissions.
- A repeating contact last opens at or before its `until`. Contacts that overlap add no capacity,
  and a cut in the one that opened first silences the others until its planned end.
- An answer is only sent during a contact. So an offer that's delayed past the end gets none.
- If a plan sets a fault twice, the later line counts. Messages are numbered in the order listed.
- The report's "due" and "no route" come from the timetable alone. They don't allow for a node that's
  down or full, or for a delayed offer that's still in the air.
- Without `--until`, the report's time is when the simulation ran out of things to do.
