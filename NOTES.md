# Notes

## Rules that must always hold

1. **No message is lost or altered.** Its author keeps it until a node has saved it. From then on
   it's in some node's store or in its recipient's inbox, as it was written, whatever the network
   does.
2. **A node keeps a message until it hears that another has saved it.** A lost acknowledgment leaves
   both with a copy.
3. **Two nodes never each drop a message believing that the other has it.**
4. **A recipient sees each message only once,** and nobody else is shown it.
5. **A full relay declines new custody,** even of an urgent message, and evicts nothing.
6. **Full relays don't jam each other.** While the same contacts keep coming round, and some offers
   and their answers get through on each, every message between connected nodes arrives. That isn't
   promised for a message that has to turn back up, or that's behind one that can never arrive. Once
   every relay is back, a slot that was lent leaves no jam.
7. **Links that have closed, or have yet to open, don't jam mail** that sets out through empty relays
   on the links that are coming round. Nor do they hold it up.
8. **A relay that stays down doesn't strand mail** that has another way round, with room on it and
   contacts that keep coming. The exception is mail at a node that keeps crashing, and so keeps
   forgetting the silence (see README.md).
9. **Turning back never keeps a message going round in circles** when it could arrive. Rules 1 to 5
   hold for it too.
10. **The report tells the truth.** It lists every message once, as arrived or with where it is.
11. **A node with a reserve only declines an urgent offer** if it holds another urgent message that's
    going the same way. A reserved slot is never lent, and never holds routine mail.
12. **A party writes exactly one receipt for each alarm that it sees,** whatever is repeated or
    crashes. Rules 1 to 5 hold for that receipt too. Nobody is confirmed who wasn't warned.
13. **No store changes size unless a resize has come due for it.** Its reserve never changes.
14. **Once resized, a store takes and declines mail just like one declared with that size.**
15. **A node never gives a reserved slot, or its last usable ordinary one, to a message of its own
    that has already missed every route.**
16. **In a cave with no loop, full relays never jam each other,** however many surfaces it has, and
    whenever its links open or close. Mail may still wait behind some that can never arrive.
17. **A stall that's over sends no later mail the slow way round.**

## Other rules that a user would notice

- Each node has the organizer's timetable and a clock. It doesn't know which contacts will be cut
  short, or who has crashed.
- An inbox takes no slot. It survives crashes and has no limit, so a full node still takes a message
  that's addressed to it. To "see" a message is to have it added to the inbox, in one atomic write.
- A message waits with its author while its node is full or down, and isn't in anyone's custody until
  the node saves it.
- Mail that can never arrive keeps its slot, and never expires. So does a spare copy that has no
  route, whether a lost acknowledgment or a late repeat left it. Such mail can block a relay in both
  directions, even to urgent messages. Only urgent mail can block a reserve.
- A message doesn't turn back just to arrive sooner, unless a relay is silent. An urgent one waits for
  a weekly contact rather than take an hourly route with a turn.
- A stuck run goes on offering until its contacts run out.
- A node that only ever carries messages one way leaves one ordinary slot free, unless it lends it,
  and one of any reserve. Its own messages count as going up, except at the top node.
- Every kind of node can send, receive and carry. Kinds only set the order of depth: each next node is
  one that meets a node above it, with surfaces before relays before parties, and then as listed.
- A meeting in passing doesn't set a node's depth. It's in passing if the node is also joined to those
  above it by contacts that come round for more than twice as long.
- A link sets no depth before it opens or after it has closed, if other links then come round
  together, for more than two rounds of the slowest, and join the node to those above it or to a
  surface. The same goes for a pause of over two rounds, unless it's only a rest, such as a night.
- Where there's no loop, every link sets depth all the time, so the order never changes. A loop counts
  even if its links are never open together. Parts of a plan that no link ever joins are separate caves.
- A pause is a rest if the link has two others that are at least half as long, or if it's under a
  minute. In a link with only one or two pauses, it's a rest if it's between meetings of under an
  hour. A link is still coming round while it rests.
- A party's link only stands in for a closed one if the longest rest before one of its stays is at
  most a quarter longer than the shortest. So mail doesn't come to rely on a party that wanders.
- A message that came down and has to go back up counts as going up once it's been refused, if its
  own node is refusing mail too and has a slot to count it against.
- Mail for a link that has yet to open sets out at once, and keeps its slot while it waits there.
- A message only moves if the timetable has a route for it all the way. One of a node's own only has
  a route if it could still be offered in time to take it. So if its slot comes free through an
  answer, or it's a receipt for an alarm that has just arrived, the route has to leave in a later
  second. If rule 15 keeps it from a slot, it stays with its author for good.
- A node's own waiting messages get a freed slot before a peer's do, urgent ones first, unless that
  slot is pledged.
- A node takes a detour round a stalled peer if that's quicker than waiting for as long again as the
  stall has lasted. If the detour's peer stalls too, it keeps offering to both, and looks for a way
  round both. A node forgets stalls, silences and refusals when it crashes.
- A detour only avoids a stalled peer as its first hop, and never adds a turn back up. That's all that
  a full peer or a silent recipient gets. For a silent relay, a way round (see README.md) comes first.
- A silence runs from the first unanswered offer to the latest, and anything heard from the peer ends
  it. Its time is then left out of the stall, so only the peer's refusals count. A message's memory of
  a silence doesn't count at a node that has heard from the peer since that began.
- A stall is forgotten once its guess has run out, and a second of contact with the peer has gone by
  with no offer. A second is enough, since a contact may never end. At a peer with a reserve, the stall
  of urgent mail is forgotten by itself. A silence that's forgotten makes the node no more patient.
- A forgotten stall is taken up again for a message that it has already kept waiting, if that's offered
  to the peer again and still isn't accepted. Otherwise two dead relays could strand it.
- A message that has set out round a relay keeps its guess until that runs out, even at a node that has
  since heard from the relay.
- Of the ways round that beat the wait, a message takes one with the fewest turns. It keeps to that
  after the guess has run out, for as long as it still beats the wait.
- While a guess is in force, a message that has gone down only climbs again if that's needed for its
  way round, and not just to arrive sooner.
- If a message heads back for a dead end and finds the way there full, it goes on round, and its guess
  is renewed for as long as it has been refused.
- A message on a way round counts as going up while it still has to climb. At a peer that
  declines, mail that's going up takes turns with mail that's going down, whichever is urgent. While
  two nodes refuse each other, so does mail that may start a swap with other mail. If the peer has a
  reserve and refuses routine mail, urgent mail that's going the same way doesn't wait its turn.
- A node is in one swap at a time. If both nodes have a slot to lend, the one that's declared first
  borrows. No swap begins in a link's last second. One that has begun is finished before other mail,
  even if that's urgent, and even if a message's route has changed.
- A borrower's query and its reply count as transmissions. It asks in each second of a contact in
  which it has no offer for the lender.
- A store that has more slots still to give up works like one of the size that it has reached. It
  gives up a freed slot before any waiting mail can have it. A later resize replaces what's left to do.
- A message that comes to count as going up doesn't make its store shrink, since it does so to free a
  slot for other mail. Nor does a resize to the size that it was last told to have.
- A lender that grows has a slot for each direction again, so its loan is over.
- A node that crashes in the second of a resize is down for it. Of the resizes that it has missed, it
  only takes up the latest.
- Waiting mail gets a resize's new slots before mail that's written in that second, even if that's
  urgent. At a restart they all wait together.
- Resizes of different nodes in one second are logged in the order listed. A line that's replaced by
  a later one still has to leave 2 ordinary slots.
- If a node crashes as an alarm enters its inbox, the receipt is written, and waits with its author.
- An alarm with nobody to warn is only reported if the plan has no other mistake.
- A node goes on offering once a second through a planned contact, even if that has been cut, or the
  peer is down or full. The report counts each of those transmissions.
- A repeating contact last opens at or before its `until`. Contacts that overlap add no capacity,
  and a cut in the one that opened first silences the others until its planned end.
- An answer is only sent during a contact. So an offer that's delayed past the end gets none.
- If a plan sets a fault twice, the later line counts. Messages are numbered in the order listed.
- The report's "due" and "no route" come from the timetable alone. They don't allow for a node that's
  down or full, or for a delayed offer that's still in the air. They do allow for each change in the
  order of depth, so with no faults and no other mail, a message arrives just when it's due.
- Without `--until`, the report's time is when the simulation ran out of things to do. A resize is one
  of those, even if it changes nothing.
