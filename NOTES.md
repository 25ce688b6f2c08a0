# Notes

## Open questions about the spec

- **Do nodes know the contacts in advance?** Here they do. Each node has the organizer's timetable
  and a clock. It doesn't know which contacts will be cut short, or who has crashed.
- **Does a recipient's inbox count against its small store?** Here it doesn't. The inbox survives
  crashes and has no limit, so a full node still takes a message that is addressed to it. To "see" a
  message is to have it added to the inbox, which is one atomic write.
- **What if the sender's own node is full, or down?** The message waits with its author, and isn't in
  anyone's custody until the node saves it.

## Rules that must always hold

1. **No message is lost.** Once a node has saved it, it's in some node's store or in its recipient's
   inbox, whatever the network does.
2. **A node keeps a message until it hears that another has saved it.** A lost acknowledgment leaves
   both with a copy.
3. **Two nodes never each drop a message believing that the other has it.**
4. **A recipient sees each message only once,** and nobody else is shown it.
5. **A full relay declines new custody,** even of an urgent message, and evicts nothing.
6. **Full relays don't jam each other.** While the same contacts keep coming round, and some
   transmissions get through, every message between connected nodes arrives.
7. **The report tells the truth.** It lists every message once, as arrived or with where it is.
