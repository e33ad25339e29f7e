# Notes

## Open questions
- **May an acknowledgment be dropped for delay, or pushed out of a full queue?** SPEC.md says that one is removed only if a later one carries all its information, and this package takes that literally. A queued acknowledgment is never dropped, and nothing queued is pushed out. A full queue refuses arrivals, and those can be acknowledgments.
- **Whose waits have to stay above target?** Each flow's own. One flow's standing queue never costs another flow a packet for delay.
- **Does a repeated acknowledgment mean anything?** Not in the header invented here, which reports loss by a bitmap. So an exact repeat replaces the one before it. That would be wrong for TCP.
- **Should shares go by device?** They go by flow, since the header names no device, so a device with more flows gets more. With 300 uploads on a 5 Mbit/s line, a game loses two thirds of its packets, and some wait 0.7 s. Sharing by device would need the caller to say whose each packet is.
- **Should a queue that's slow as a whole be controlled?** Only each flow's own backlog counts. So a flood of one-packet flows fills every slot, waits for seconds with nothing dropped for delay, and gets a game's packets refused. The other way is to count the whole queue's backlog, and to push data out of a full one.
- **Should a stalled line save up drops?** It does, as in RFC 8289. If the line stops for 2 s while a flow is being dropped from, that flow then loses about 110 packets at once. The other way is to keep just one drop due.
- **Should acknowledgments be thinned past data?** One with another packet of its flow behind it is kept, so that data can't hold its news back for ever. So a flow that alternates data and acknowledgments is never thinned.

## Rules that must always hold
1. An acknowledgment is removed only if a later queued one carries all its information.
2. Nothing is dropped or marked for delay until waits have stayed above target for a full interval. From then on the pace rises for as long as they stay there.
3. Surviving packets of each flow keep their order.
4. Every packet that I hand in comes back exactly once: sent, marked, dropped, replaced or refused.
5. My game's packets go ahead of other people's uploads, and no upload is starved for it.
6. Memory is fixed once the queue is made, and a packet takes a small, fixed amount of work.

## Other rules
- Rounds stop being counted after 2^63, which would take centuries. From then on flows still take turns, but a share never lapses.
- All memory is reserved when the queue is made, but the system may only supply it as more flows are in use at once. What has been supplied isn't given back.
- A flow may grow only while it holds fewer slots than are free. The last eighth of the slots is kept for flows with fewer than four packets. Past that, its arrivals are refused.
- An acknowledgment that replaces another gets in even if the queue is full.
- An acknowledgment's wait starts when it arrives, and not when the one that it replaced did.
- A flow with no more than one `mtu` of bytes behind a packet isn't slow, however long that packet waited. A wait of exactly the target isn't slow either.
- A sender that heeds marks is never dropped for delay. If it doesn't slow down, it only meets the limit on room.
- If a drop or a mark is due when an acknowledgment leaves, it falls on the flow's next data packet, provided that the queue is still slow.
- A flow whose drops or marks start again, within 16 intervals of when the next was due, picks up at the pace that its last spell added, as in RFC 8289. After a spell of only one or two, that's the slowest pace.
- In each round, sparse flows may send an `mtu` for each flow that has been in line at once, and three more. After that, a flow that's new to the round waits for the next one, however little it sends. One that has sent in this round still goes first with the rest of its share.
- A flow that spent its share in the last round and then emptied gets a turn in this one when it comes back. Only as many flows as have been in line at once, and three more, may do so, and the others wait for the next round.
