# Notes

README.md explains the terms that are used here, and src/timetable.stet those for a link's gaps.

## Rules that must always hold

A message here may be a receipt, or one that has turned back.

1. **No message is lost or altered.** Its author keeps it until a node has saved it. From then on
   it's in some node's store or in its recipient's inbox, as it was written, whatever the network
   does.
2. **A node keeps a message until it hears that another has saved it.** A lost acknowledgment leaves
   both with a copy, and two nodes never each drop one believing that the other has it.
3. **A recipient sees each message only once,** and nobody else is shown it.
4. **A full relay declines new custody,** even of an urgent message, and evicts nothing.
5. **Full relays don't jam each other.** While the same contacts keep coming round, and some offers
   and their answers get through on each, every message between connected nodes arrives. Links that
   have closed, or have yet to open, neither jam nor hold up mail that sets out through empty relays on
   the others. Once every relay is back, a slot that was lent leaves no jam. None of this is promised
   for a message that has to turn back up, or that's behind one that can never arrive. In a cave with
   no loop, only the second exception applies, however many surfaces it has and whenever its links open
   or close.
6. **A relay that stays down doesn't strand mail** that has another way round, with room on it and
   contacts that keep coming, except at a node that keeps crashing. Turning back never keeps a message
   going round in circles when it could arrive.
7. **A stall that's over sends no later mail the slow way round.**
8. **A reserve is only for urgent mail, and is never lent.** A node that has one only declines an
   urgent offer if it holds another urgent message that's going the same way.
9. **A node never gives a reserved slot, or its last usable ordinary one, to a message of its own
   that has already missed every route.**
10. **A party writes exactly one receipt for each alarm that it sees,** whatever is repeated or
    crashes. Nobody is confirmed who wasn't warned.
11. **A store only changes size for a resize that has come due,** and its reserve never changes. It
    takes and declines mail just like one declared with the size that it has reached.
12. **The report tells the truth.** It lists every message once, as arrived or with where it is.

## Other rules that a user would notice

### Stores and authors

- An inbox survives crashes and has no limit, so a full node still takes a message that's addressed to
  it. To "see" a message is to have it added to the inbox, in one atomic write.
- A message waits with its author while its node is down, and isn't in anyone's custody until the node
  saves it. So does a receipt, if the node crashes as the alarm enters its inbox.
- A node's own messages count as going up, except at the top node. Those that are waiting get a freed
  slot before a peer's do, urgent ones first, unless that slot is pledged.
- A node's own message only has a route if it could still be offered in time to take it. So if its slot
  comes free through an answer, or it's a receipt for an alarm that has just arrived, the route has to
  leave in a later second. If rule 9 keeps it from a slot, it stays with its author for good, even if
  the store grows.
- Mail that can never arrive can block a relay in both directions. Only urgent mail can block a reserve.

### Routes and the order of depth

- Each node has the organizer's timetable and a clock. It doesn't know which contacts will be cut
  short, or who has crashed.
- A message only moves if the timetable has a route for it all the way. Mail for a link that has yet to
  open sets out at once, and keeps its slot while it waits there.
- An urgent message waits for a weekly contact rather than take an hourly route with a turn.
- Every kind of node can send, receive and carry. Kinds only set the order of depth: each next node is
  one that meets a node above it, with surfaces before relays before parties, and then as listed.
- A meeting in passing doesn't set a node's depth. It's in passing if the node is also joined to those
  above it by contacts that come round for more than twice as long.
- In a cave with a loop, a link sets no depth during a lull, if other links then come round together,
  for more than two rounds of the slowest, and join the node to those above it or to a surface. Parts
  of a plan that no link ever joins are separate caves.
- A link is in a lull before it opens, after it has closed, and in a gap of over two rounds that isn't
  a rest. Such a gap is a rest if the link has two others that are at least half as long, or if it's
  under a minute. In a link with only one or two, it's a rest if it's between meetings of under an hour.
- A party's link only stands in for a closed one if the longest rest before one of its stays is at
  most a quarter longer than the shortest. So mail doesn't come to rely on a party that wanders.

### After a refusal

- One message that's addressed to the peer itself goes next, since it needs no slot. Otherwise mail
  that's going up takes turns with mail that's going down, whichever is urgent. While two nodes refuse
  each other, so does mail that may start a swap with other mail.
- If a peer has a reserve, its refusals of routine mail don't send urgent mail on a detour, or make
  urgent mail that's going the same way wait its turn.
- A message that came down and has to go back up counts as going up once it's been refused, if its
  own node is refusing mail too and has a slot to count it against.

### Stalls and ways round

- A detour only avoids a stalled peer as its first hop, and never adds a turn back up. That's all that
  a full peer or a silent recipient gets. For a silent relay, a way round it altogether comes first. If
  the new peer stalls too, the node keeps offering to both, and looks for a way round both.
- A silence runs from the first unanswered offer to the latest, and anything heard from the peer ends
  it. Its time is then left out of the stall, so only the peer's refusals count.
- A stall is forgotten once its guess has run out, and a second of contact with the peer has gone by
  with no offer. At a peer with a reserve, the stall of urgent mail is forgotten by itself. A silence
  that's forgotten makes the node no more patient.
- A forgotten stall is taken up again for a message that it has already kept waiting, if that's offered
  to the peer again and still isn't accepted. Otherwise two dead relays could strand it.
- A message that has set out round a relay keeps its guess until that runs out, even at a node that has
  since heard from the relay.
- If a message goes back to a relay that's still silent, the silence counts from its beginning, so each
  guess is longer. It doesn't at a node that has heard from the relay since then.
- Of the ways round that beat the wait, a message takes one with the fewest turns. It keeps to that
  after the guess has run out, for as long as it still beats the wait.
- A message on a way round counts as going up while it still has to climb. While its guess is in force,
  one that has gone down only climbs again if that's needed, and not just to arrive sooner.
- If a message heads back for a silent relay and finds the way there full, it goes on round, and its
  guess is renewed for as long as it has been refused.

### Swaps

- A node is in one swap at a time. If both nodes have a slot to lend, the one that's declared first
  borrows. No swap begins in a link's last second.
- A swap that has begun survives crashes, and is finished before other mail, even if that's urgent, and
  even if a message's route has changed. If the lender grows, its loan is over.
- A borrower asks whether to keep its slot until it hears that it needn't. It asks with each offer to
  the lender, and in any other second of their contacts with a query. That and its reply count as
  transmissions.

### Resizes

- A store that's shrinking gives up a freed slot before any waiting mail can have it. A later resize
  replaces what's left to do. It doesn't shrink when a message comes to count as going up, or for a
  resize to the size that it was last told to have.
- A node that crashes in the second of a resize is down for it. Of the resizes that it has missed, it
  only takes up the latest.
- Waiting mail gets new slots before mail that's written in that second, even if that's urgent. At a
  restart they all wait together.
- Resizes of different nodes in one second are logged in the order listed. A line that's replaced by
  a later one still has to leave 2 ordinary slots.

### The plan, the radio and the report

- If a plan sets a fault twice, the later line counts. Messages are numbered in the order listed.
- An alarm with nobody to warn is only reported if the plan has no other mistake.
- A repeating contact last opens at or before its `until`. Contacts that overlap add no capacity,
  and a cut in the one that opened first silences the others until its planned end.
- A node goes on offering once a second through a planned contact, even if that has been cut, or the
  peer is down or full. The report counts each of those transmissions.
- An answer is only sent during a contact. So an offer that's delayed past the end gets none.
- The report's "due" and "no route" come from the timetable alone. They don't allow for a node that's
  down or full, or for a delayed offer that's still in the air. They do allow for each change in the
  order of depth, so with no faults and no other mail, a message arrives just when it's due.
- Without `--until`, the report's time is when the simulation ran out of things to do. A resize is one
  of those, even if it changes nothing.
