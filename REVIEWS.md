# Reviews

## 2027-01-07, of ec88f91

### What was tried

- 76,000 generated plans with reserves, alarms, resizes, outages and every fault. None panicked.
  In those whose logs were checked, nobody was shown a message twice. In the 60,000 whose mail set out
  after every link had opened, all of it arrived. No bug was found in resizing.
- The report's "due" against the real arrival, on 44,000 plans with no faults.
- CRLF, a byte order mark, control characters, `#` and `:` in text, a link, a pipe, a folder, a full
  disk, the report fed back in as a plan, and the largest times and stores.
- 1,000 relays, 72,000 contacts, and 200,000 waiting messages, each in seconds. A single store's
  backlog is slower: 5,000 messages take 0.6 s, 20,000 take 12 s and 40,000 take 50 s. That isn't
  counted as a bug, since the spec's stores are small.

### Bugs

**1. A node's own message that has just missed its last contact takes the last slot, and blocks urgent
mail for good.**

```
surface top slots 4
party deep slots 2
party survey slots 2
contact deep survey at 1h for 1s
contact deep top at 2h for 10s every 1h until 9h
message deep survey at 10m: Need rope
message deep survey at 20m: Need bolts
message deep top at 90m urgent: Water rising
```

*Right answer:* #3 arrives at 2h, and #2 stays with its author. #1 uses the only second of contact
with `survey`, so #2 has no route by the time that a slot is free. NOTES.md says that such a message
"doesn't get that node's last usable ordinary slot, and stays with its author instead". That's what
happens if #2 is written at `1h1s`.

*What it did:* the log has `1h deep saves #2`. The report has #2 `held by deep (no route)`, and #3
`with its author (deep hasn't saved it)`. Nothing is sent in any of the eight contacts with `top`.

A receipt takes a reserved slot in the same way, if its alarm comes in a link's last second:

```
surface top slots 4
party deep slots 4 reserve 2
party survey slots 2
contact survey deep at 1h for 1s
contact deep top at 2h for 1s
alarm survey at 10m: Flood
message deep top at 80m: Menu
message deep top at 90m urgent: Water rising
```

*Right answer:* "Water rising" takes the reserved slot and arrives at 2h. README.md says that a
reserved slot is never "given to a node's own message that has no route".

*What it did:* receipt #4, which can never be offered, is saved at 1h and keeps that slot. "Menu"
arrives at 2h, and "Water rising" never does.

**2. A message can arrive days before the time that the report calls its best.**

```
surface top slots 4
relay sump slots 4
relay west slots 4
party deep slots 4
contact sump west at 2d for 10s every 1h until 30d
contact top west at 3d for 10s every 1h until 30d
contact top deep at 3d for 10s every 1h until 30d
contact top sump at 9d for 10s every 1h until 30d
message sump deep at 0s: Need rope
```

*Right answer:* with `--until 1h`, #1 is due no later than 3d2s, which is when it arrives in the full
run. The plan has no faults and no other mail, so none of the exceptions in NOTES.md applies.

*What it did:* `held by sump (due 9d1s at best)`. If `west` is declared before `sump`, it says
`due 3d1s at best`.

### Known limits that could hurt a user, for the owner to decide

- **A plain chain can jam for good, with no faults, just because a daily link first opens at noon.**
  README.md allows this for mail that's on its way "when the cave changes", but an organizer wouldn't
  think that this cave changes. None of these three arrives in 30 days, and the report only says
  "no route". Adding `resize sump at 5d slots 3` clears it. Two of 4,000 generated caves with steady
  contacts jammed like this, each with a second surface.

  ```
  surface top slots 2
  surface east slots 2
  relay sump slots 2
  party deep slots 2
  contact deep top at 0s for 10s every 1h until 30d
  contact top sump at 12h for 10s every 1d until 30d
  contact sump east at 0s for 10s every 1h until 30d
  message east deep at 1h: Menu
  message sump deep at 1h: Battery low
  message deep east at 1h urgent: Water rising
  ```
- **Mail that can never arrive blocks urgent mail for good.** One routine message in a 2-slot relay,
  whose recipient was down for their last contact, kept a flood warning from another party.
- **A shrink can silence a node.** A 4-slot party that held one message with no route was resized to
  2, and could never send again, even urgently. One declared with 2 would have left it with its author.
- **A store may never reach the size that was asked for.** A relay with four stranded messages, told
  to have 2 slots, ended at `4/5`. Nothing in the report says that a shrink is unfinished.
- **Urgent mail waits rather than turn back.** It waited 7 days for a weekly link, and 11 days for a
  link with three long closures, beside an empty hourly route.
- **A small reserve delays warnings.** With `reserve 2` and three parties, one that was in contact
  every hour was warned five days late, once the other two had collected their warnings.
- **A dead relay strands mail in a crowded ring.** It did in 129 of 500 rings with two slots a node.
  With the relay back after a day, and resizes too, all 500 cleared.
- **A stuck run is slow.** 400 messages behind a dead surface, on 30 days of unbroken contact, took 63 s.

Not tried: the jam after a pledge lapses, a limit that the owner has already accepted.

## 2027-01-07, second review, of fc84470

The code hasn't changed since the first review, so its two bugs stand. This one looked elsewhere.

### What was tried

- What a node remembers once trouble is over: the same late mail with and without earlier traffic and
  outages, in 15,000 caves. That found the bug below.
- A lone message on 40,000 irregular timetables, against a separate search. It arrived just when it
  had a route. It also always got round up to three dead nodes, if there was a way.
- 20,000 plans each of dead relays with roomy stores; tiny stores with long outages, and contacts up
  to three days apart; shifts, weekends and contacts listed one by one; and links that have closed or
  have yet to open. The first two had random faults too. Nothing jammed, circled or panicked.
- 4,000 plans with no resize, against the build from before resizes (1d945f3). The output was the same.
  `--until` gave the start of the full log, and `--log` didn't change the report.
- Parties that wander among up to 100 relays. Most runs took seconds. Two with 80 nodes and heavy
  faults took 2 and 3 minutes, which is counted with the first review's slow stuck runs.

### Bugs

**1. Weeks after a relay is back, and has been heard from, urgent mail is still sent the slow way round
it.**

```
surface top slots 4
relay sump slots 4
relay west slots 4
party deep slots 4
contact deep west at 10m for 10s every 1h until 90d
contact deep sump at 30m for 10s every 1h until 90d
contact sump top at 40m for 10s every 1h until 90d
contact west top at 0s for 10s every 7d until 90d
crash sump at 0s for 4d
message deep top at 1h: At camp
message top deep at 10d: Menu
message deep top at 32d urgent: Water rising
message deep top at 60d urgent: Injury
```

*Right answer:* #3 arrives at 32d40m and #4 at 60d40m, by way of `sump`. README.md says that a message
takes the route that arrives first, and that another is only tried "if a peer stays silent or full".
`sump` is neither. It has been up since 4d, it's empty, and it handed `deep` #2 at 10d1h30m. NOTES.md
says that "anything heard from the peer" ends a silence.

*What it did:* #3 arrives at 35d and #4 at 63d, each three days late. Both go to `west`, and neither is
ever offered to `sump`. They arrive on time if "At camp" is left out, or if `crash deep at 20d for 1s`
is added.

Late mail on an empty network was delayed in 102 of 5,000 generated caves that had had one outage, some
six months before. It was in 6 of 5,000 that had had no fault at all, but only other mail. It never was
in 5,000 where every node had crashed in between.

### Known limits that could hurt a user, for the owner to decide

- **One repeated transmission can block a relay for good, with nothing lost.** With `--seed 36`, a
  repeat of #1 reaches `sump` after `survey` has received it and left. `sump` keeps that spare copy,
  and the flood warning never arrives. README.md and NOTES.md only tell of spare copies that come from
  a lost acknowledgment.

  ```
  surface top slots 2
  relay sump slots 2
  party survey slots 2
  party deep slots 2
  contact top sump at 0s for 10s every 1h until 9d
  contact sump survey at 1m for 10s
  contact sump deep at 30m for 10s every 1h until 9d
  message top survey at 0s: Menu
  message top deep at 1d urgent: Flood coming
  repeats 5% up to 30m
  ```

  Such copies also multiply at each hop. On a chain of 30 relays in unbroken contact, one message took
  62 transmissions with no faults, 10,656 with `repeats 25% up to 30m`, and 1,433,901 with
  `repeats 50% up to 1d`.
- **A lender that dies in a swap silences a healthy neighbor.** Here `upper` is empty, and has a working
  hourly route to `top`. Its own urgent message waits 26 days, until the link to the dead `lower` closes.
  At `--until 29d` the report shows `upper` as `0/2`, and says nothing of the pledge.

  ```
  surface top slots 3
  relay sump slots 2
  relay upper slots 2
  relay lower slots 2
  relay west slots 2
  party deep slots 3
  contact deep lower at 0m for 1s every 12h until 30d
  contact lower upper at 10m for 1s every 6h until 30d
  contact upper sump at 20m for 1s every 1h until 30d
  contact sump top at 30m for 1s every 1h until 30d
  contact deep west at 40m for 1s every 1h until 30d
  contact west top at 50m for 1s every 12h until 30d
  crash sump at 0s for 1d8h
  crash lower at 1d6h for 90d
  message deep top at 0s: Need rope
  message lower top at 1h: Battery low
  message upper top at 3d urgent: Water rising
  ```
- **Patience never wears off, and one peer's silences count for all.** A relay's neighboring party was
  down for 10 minutes on each of nine days. The relay then took 49 days to turn a flood warning back
  from another neighbor, which was dead, and which it met for 2s every 6h. Without those outages, the
  warning arrived in under 2 hours.
- **A node that restarts each night may never go round a dead relay.** With a one-minute crash each
  day, as for a change of battery, a party held an urgent message for all 30 days. The way round was
  empty, and came every two days. Without the crashes, it arrived at 3d11h. Rule 8 in NOTES.md names no
  such exception, though README.md does.
- **A way round can close while a node is still waiting.** A party offered an urgent message to a dead
  relay for 18 hours, meeting an empty relay every hour that would have delivered it at 2d. Then that
  link closed, and the message never arrived.
- **A relay's own routine backlog goes before a peer's urgent mail.** Behind 100 routine messages that
  left at one an hour, an urgent one took four days. With `reserve 2` it took an hour.
