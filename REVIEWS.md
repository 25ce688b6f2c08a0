# Reviews

## 2027-01-07, of ec88f91

### What was tried

- 76,000 generated plans with reserves, alarms, resizes, outages and every fault. None panicked.
  In those whose logs were checked, nobody was shown a message twice. In the 60,000 whose mail set out
  after every link had opened, all of it arrived. No bug was found in resizing.
- The report's "due" against the real arrival, on 44,000 plans with no faults.
- CRLF, a byte order mark, control characters, `#` and `:` in text, a link, a pipe, a folder, a full
  disk, the report fed back in as a plan, and the largest times and stores.
- 1,000 relays, 72,000 contacts, and 200,000 waiting messages, each in seconds. A single store's
  backlog is slower: 5,000 messages take 0.6 s, 20,000 take 12 s and 40,000 take 50 s. That isn't
  counted as a bug, since the spec's stores are small.

### Bugs

**1. A node's own message that has just missed its last contact takes the last slot, and blocks urgent
mail for good.**

```
surface top slots 4
party deep slots 2
party survey slots 2
contact deep survey at 1h for 1s
contact deep top at 2h for 10s every 1h until 9h
message deep survey at 10m: Need rope
message deep survey at 20m: Need bolts
message deep top at 90m urgent: Water rising
```

*Right answer:* #3 arrives at 2h, and #2 stays with its author. #1 uses the only second of contact
with `survey`, so #2 has no route by the time that a slot is free. NOTES.md says that such a message
"doesn't get that node's last usable ordinary slot, and stays with its author instead". That's what
happens if #2 is written at `1h1s`.

*What it did:* the log has `1h deep saves #2`. The report has #2 `held by deep (no route)`, and #3
`with its author (deep hasn't saved it)`. Nothing is sent in any of the eight contacts with `top`.

A receipt takes a reserved slot in the same way, if its alarm comes in a link's last second:

```
surface top slots 4
party deep slots 4 reserve 2
party survey slots 2
contact survey deep at 1h for 1s
contact deep top at 2h for 1s
alarm survey at 10m: Flood
message deep top at 80m: Menu
message deep top at 90m urgent: Water rising
```

*Right answer:* "Water rising" takes the reserved slot and arrives at 2h. README.md says that a
reserved slot is never "given to a node's own message that has no route".

*What it did:* receipt #4, which can never be offered, is saved at 1h and keeps that slot. "Menu"
arrives at 2h, and "Water rising" never does.

**2. A message can arrive days before the time that the report calls its best.**

```
surface top slots 4
relay sump slots 4
relay west slots 4
party deep slots 4
contact sump west at 2d for 10s every 1h until 30d
contact top west at 3d for 10s every 1h until 30d
contact top deep at 3d for 10s every 1h until 30d
contact top sump at 9d for 10s every 1h until 30d
message sump deep at 0s: Need rope
```

*Right answer:* with `--until 1h`, #1 is due no later than 3d2s, which is when it arrives in the full
run. The plan has no faults and no other mail, so none of the exceptions in NOTES.md applies.

*What it did:* `held by sump (due 9d1s at best)`. If `west` is declared before `sump`, it says
`due 3d1s at best`.

### Known limits that could hurt a user, for the owner to decide

- **A plain chain can jam for good, with no faults, just because a daily link first opens at noon.**
  README.md allows this for mail that's on its way "when the cave changes", but an organizer wouldn't
  think that this cave changes. None of these three arrives in 30 days, and the report only says
  "no route". Adding `resize sump at 5d slots 3` clears it. Two of 4,000 generated caves with steady
  contacts jammed like this, each with a second surface.

  ```
  surface top slots 2
  surface east slots 2
  relay sump slots 2
  party deep slots 2
  contact deep top at 0s for 10s every 1h until 30d
  contact top sump at 12h for 10s every 1d until 30d
  contact sump east at 0s for 10s every 1h until 30d
  message east deep at 1h: Menu
  message sump deep at 1h: Battery low
  message deep east at 1h urgent: Water rising
  ```
- **Mail that can never arrive blocks urgent mail for good.** One routine message in a 2-slot relay,
  whose recipient was down for their last contact, kept a flood warning from another party.
- **A shrink can silence a node.** A 4-slot party that held one message with no route was resized to
  2, and could never send again, even urgently. One declared with 2 would have left it with its author.
- **A store may never reach the size that was asked for.** A relay with four stranded messages, told
  to have 2 slots, ended at `4/5`. Nothing in the report says that a shrink is unfinished.
- **Urgent mail waits rather than turn back.** It waited 7 days for a weekly link, and 11 days for a
  link with three long closures, beside an empty hourly route.
- **A small reserve delays warnings.** With `reserve 2` and three parties, one that was in contact
  every hour was warned five days late, once the other two had collected their warnings.
- **A dead relay strands mail in a crowded ring.** It did in 129 of 500 rings with two slots a node.
  With the relay back after a day, and resizes too, all 500 cleared.
- **A stuck run is slow.** 400 messages behind a dead surface, on 30 days of unbroken contact, took 63 s.

Not tried: the jam after a pledge lapses, a limit that the owner has already accepted.
