# Notes

## Rules that must always hold
1. An acknowledgment is removed only if a later queued one carries all its information, including its flags.
2. Nothing is dropped or marked for delay until waits have stayed above target for a full interval. From then on the pace rises for as long as they stay there, whatever acknowledgments are among the flow's data.
3. Surviving packets of each flow keep their order.
4. Every packet that I hand in comes back exactly once: sent, marked, dropped, replaced or refused.
5. My game's packets go ahead of other people's uploads, and no upload is starved for it. Where that would take more than its device's equal share, rule 7 wins, even on the favorite.
   - **On the favorite,** a game waits only for the packet that's on the line, and for that device's own small packets. It passes large packets on the favorite's other flows, even ones that have just started, and they don't use up its favor. It doesn't starve those uploads either: once the favorite's small packets take more than about half of its share, the game takes turns with them.
   - **On another device,** a game is never passed by the favorite's large packets, whichever came first. If its own device is uploading, it may wait for that device's turn, and then goes ahead of those uploads. It doesn't pass one of them that has just started, so that one packet may wait for two turns.
   - **A packet is large** if it costs more than half of what one of `mtu` bytes does, and small otherwise. Only small packets get the favor. So a game's large packets get none, and an upload in small packets may get some.
6. Memory is fixed once the queue is made, and a packet takes a small, fixed amount of work.
7. Whatever another device sends, on however many flows, my device gets its turn and its equal share, which goes by cost. This rule and rule 5 go by the device that a packet counts for.
8. When `devices` is above 1, no device holds more than half of the slots, rounded up. A packet within the settings that counts for a device with nothing queued gets in if any slot is free.
9. Over any stretch at one rate, the packets sent or marked, apart from the last, cost no more than the rate allows in that stretch plus `catch_up`.
10. Asking early changes no later answer, and asking at the time given always gets a packet.

## Other rules
These are the ones that neither SPEC.md nor README.md gives.

### Room
- Nothing that's queued is pushed out. A full queue refuses arrivals, and those can be acknowledgments.
- A flow may grow only while it holds fewer slots than are free. An eighth, rounded down, of the slots that other devices don't hold is kept for flows with fewer than four packets. When `devices` is above 1, the slots that count as free are the free ones less those that the packet's device holds.
- A packet that's refused doesn't move an empty flow to another device. A flow that does move gets a new share even if it has been there before.
- Memory that the system has supplied for flows isn't given back when they fall idle.

### Thinning
- An exact repeat of an acknowledgment replaces the one before it. None is thinned past data, so a flow that alternates the two is never thinned.
- An acknowledgment's wait starts when it arrives, and not when the one that it replaced did.
- If you make headers for acknowledgments of different sizes, one that replaces another keeps its flow's place in line, even if only one of them is large. A large one still gets no favor.

### Delay control
- A flow with no more than one `mtu` of bytes behind a packet, by size and not by cost, isn't slow, however long that packet waited. A wait of exactly the target isn't slow either.
- A stalled line saves up drops, as in RFC 8289. If it stops for 2 s while a flow is being dropped from, that flow then loses about 110 packets at once.
- Drops or marks that are due when an acknowledgment leaves fall on the flow's next data packets, provided that the queue is still slow. Those that have been due for more than an interval are forgotten, even if a stalled line saved them up. Nothing is saved up before a spell's first one.
- A flow whose drops or marks start again, within 16 intervals of when the next was due, picks up at the pace that its last spell added, as in RFC 8289. After a spell of only one or two, that's the slowest pace.

### Pacing
- Setting the rate that's already set rounds the last packet's end up too, so each such call can cost the line up to a microsecond.
- An arrival that's refused, or that replaces an acknowledgment, doesn't end a late caller's catching up. A new rate doesn't either, and the rest is caught up at that rate.
- The line is never busy past the latest time that a Duration holds, which is 36,000 years on. At that one instant rules 9 and 10 clash, and 10 wins.

### Turns
- Each device has its own rounds for its flows. Devices other than the favorite take turns by the same rules as flows do, and a drop uses neither's share.
- In each round, sparse flows may send the cost of an `mtu` for each flow that has been in line at once, and three more. After that, a flow that's new to the round waits for the next one, however little it sends. One that has sent in this round still goes first with the rest of its share.
- A flow that spent its share in the last round and then emptied gets a late turn in this one when it comes back. A round has as many late turns as flows have been in line at once, and three more. Any other such flow waits for the next round.
- Rounds stop being counted after 2^63, which would take centuries. From then on flows still take turns, but a share never lapses.

### The favorite's turns
- The favorite has the same share of each round as any device, and may draw on the next round's. Its small packets go first while it has used less than the cost of two `mtu`s, counting the packet. Each round takes one off, and an empty queue clears it all.
- Once it can't afford a packet in that way, the favorite is busy, until a round ends with some of its share unused or the queue empties. A busy favorite's turn comes last in each round, and only its light packets go first. Large packets wait for that turn whether it's busy or not.
- A packet of the favorite's is light if it isn't large, its flow is sparse, and one like it from each of the favorite's sparse flows that are waiting with small packets would cost less than an `mtu` does. If those have used up their part of this round of its flows or the last, so that a new one was put off, all its waiting flows count.
- While the favorite has packets waiting, a device that's new to a round joins it however full it is. If one was told to wait for the next round before then, the favorite's large packets wait for that round too.
- On the favorite, a sparse flow that comes to a large packet goes behind the other sparse flows, and stays ahead of the busy ones. That takes a late turn, so if the round has none left, it waits for the next.
- A small packet for an empty flow on the favorite makes that flow new to the round, with a new share, if small sparse packets have cost no more in this round of its flows than the rest have.
