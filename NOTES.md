# Notes

## Open questions
- **Should the favorite's game pass its own uploads however little that leaves them?** It doesn't, since rule 5 says that no upload is starved. Rule 16 holds while the favorite's small packets take up to about half of its share. Past that, the game takes turns with those uploads.

## Rules that must always hold
1. An acknowledgment is removed only if a later queued one carries all its information, including its flags.
2. Nothing is dropped or marked for delay until waits have stayed above target for a full interval. From then on the pace rises for as long as they stay there, whatever acknowledgments are among the flow's data.
3. Surviving packets of each flow keep their order.
4. Every packet that I hand in comes back exactly once: sent, marked, dropped, replaced or refused.
5. My game's packets go ahead of other people's uploads, and no upload is starved for it. If its own device is uploading, it may wait for that device's turn, and then goes ahead of those uploads.
6. Memory is fixed once the queue is made, and a packet takes a small, fixed amount of work.
7. Whatever another device sends, on however many flows, my device gets its turn and its equal share, which goes by cost.
8. When `devices` is above 1, no device holds more than half of the slots, rounded up. A packet within the settings that counts for a device with nothing queued gets in if any slot is free.
9. When `devices` is 1, devices change no answer: shares and room go by flow alone.
10. Over any stretch at one rate, the packets sent or marked, apart from the last, cost no more than the rate allows in that stretch plus `catch_up`.
11. Asking early changes no later answer, and asking at the time given always gets a packet.
12. With `rate`, `catch_up`, `overhead`, `min_frame` and `cells` left alone, pacing and costs change no answer.
13. A favorite that sends as little as a game does, in packets that aren't large, waits only for the packet that's on the line, and for its own packets. Where that's more than an equal share, rule 7 wins.
14. With no favorite, the setting changes no answer. Nor does it when `devices` is 1, or when the number isn't one of the queue's devices.
15. The favorite's large packets don't pass another device's game, whichever came first. A packet is large if it costs more than half of what one of `mtu` bytes does. Where the game's device has used up its share, rule 7 wins.
16. The favorite's game passes large packets on that device's other flows, even ones that have just started, and they don't use up its favor. Where that would starve them, rule 5 wins.

## Other rules
The owner has settled these:
- A queued acknowledgment is never dropped, and nothing queued is pushed out. A full queue refuses arrivals, and those can be acknowledgments.
- Waits are each flow's own, and the whole queue's delay doesn't count.
- An exact repeat of an acknowledgment is redundant, and replaces the one before it.
- A stalled line saves up drops, as in RFC 8289. If it stops for 2 s while a flow is being dropped from, that flow then loses about 110 packets at once.
- Acknowledgments aren't thinned past data, so a flow that alternates the two is never thinned.
- One flow number is one flow, whichever devices use it. Rules 5 and 7 go by the device that a packet counts for.
- A game doesn't pass an upload that has just started on its own device, since both are sparse. That one packet may wait for two of its device's turns. On the favorite, rule 16 makes an exception for large packets.
- Setting the rate that's already set rounds the last packet's end up too, so each such call can cost the line up to a microsecond.
- The favorite gets no more than an equal share. So a game on it does wait for other devices where an equal share is less than the game sends.
- The favor is only for packets that aren't large. So a game's large packets get none, and an upload in small packets may get some.

And the rest:
- Rounds stop being counted after 2^63, which would take centuries. From then on flows still take turns, but a share never lapses.
- The line is never busy past the latest time that a Duration holds, which is 36,000 years on. At that one instant rules 10 and 11 clash, and 11 wins.
- The packet that I get at the time given may be a drop. The line is still free then, and another packet is waiting.
- Asking early is still a call, so the next call's time can't be earlier.
- An arrival that's refused, or that replaces an acknowledgment, doesn't end a late caller's catching up. A new rate doesn't either, and the rest is caught up at that rate.
- All memory is reserved when the queue is made, but the system may only supply it as more flows are in use at once. What has been supplied isn't given back.
- A flow may grow only while it holds fewer slots than are free. An eighth, rounded down, of the slots that other devices don't hold is kept for flows with fewer than four packets. Past that, its arrivals are refused. When `devices` is above 1, the slots that count as free are the free ones less those that the packet's device holds.
- A device out of range, which includes a negative one, is refused as `unknown_device` ahead of any other reason, and replaces nothing.
- While a flow has packets waiting, its arrivals count for the same device as those, whichever valid one they name. Once it's empty, the next packet that's queued may move it, and one that's refused doesn't. It starts with a new flow's share there, even if it has been there before, and keeps its pace of drops.
- An acknowledgment that replaces another gets in even if the queue is full.
- An acknowledgment's wait starts when it arrives, and not when the one that it replaced did.
- A flow with no more than one `mtu` of bytes behind a packet, by size and not by cost, isn't slow, however long that packet waited. A wait of exactly the target isn't slow either.
- A sender that heeds marks is never dropped for delay. If it doesn't slow down, it only meets the limit on room.
- Drops or marks that are due when an acknowledgment leaves fall on the flow's next data packets, provided that the queue is still slow. Those that have been due for more than an interval are forgotten, even if a stalled line saved them up. Nothing is saved up before a spell's first one.
- A flow whose drops or marks start again, within 16 intervals of when the next was due, picks up at the pace that its last spell added, as in RFC 8289. After a spell of only one or two, that's the slowest pace.
- In each round, sparse flows may send the cost of an `mtu` for each flow that has been in line at once, and three more. After that, a flow that's new to the round waits for the next one, however little it sends. One that has sent in this round still goes first with the rest of its share.
- A flow that spent its share in the last round and then emptied gets a turn in this one when it comes back. Only as many flows as have been in line at once, and three more, may do so, and the others wait for the next round.
- Each device has its own rounds for its flows. Devices other than the favorite take turns by the same rules as flows do, including the two above, and a drop uses neither's share.
- The favorite has the same share of each round as any device, and may draw on the next round's. Its small packets go first while it has used less than the cost of two `mtu`s, counting the packet. Each round takes one off, and an empty queue clears it all.
- Once a packet doesn't fit in that, the favorite is busy, until a round ends with some of its share unused or the queue empties. A busy favorite's turn comes last in each round, and only its light packets go first. Large packets wait for that turn whether it's busy or not.
- While the favorite has packets waiting, a device that's new to a round joins it however full it is. If one was told to wait for the next round before then, the favorite's large packets wait for that round too.
- A packet of the favorite's is light if it isn't large, its flow is sparse, and one like it from each of the favorite's sparse flows that are waiting with small packets would cost less than an `mtu` does. If those have used up their part of this round of its flows or the last, so that a new one was put off, all its waiting flows count.
- On the favorite, a sparse flow that comes to a large packet goes behind the other sparse flows, and stays ahead of the busy ones. It counts among those that come back for a turn, above, so if a round has had too many, it waits for the next.
- A small packet for an empty flow on the favorite makes that flow new to the round, with a new share, if small sparse packets have cost no more in this round of its flows than the rest have.
- If you make headers for acknowledgments of different sizes, one that replaces another keeps its flow's place in line, even if only one of them is large. A large one still gets no favor.
