# Reviews

## 2027-01-08, at 4e304da
Times are in microseconds unless given. The game is 100 bytes every 16,667, data doesn't heed marks, each sender has a flow of its own, and the caller asks on time.

### What I tried
- 12,000 random households at 1 to 5 Mbit/s, each with and without a favorite, with games, voice, bursts, floods, and uploads that back off on a loss. A favorite with only a game and voice, under its equal share, was never passed over.
- 255 uploading devices on 65,280 flows, with a million slots at 100 Mbit/s. The game waited at most 119, and the uploads' shares were within two packets.
- The ends of `rate` and `mtu`, with 1 to 1,024 slots. Nothing panicked.
- 144,000 more calls under valgrind, aimed at the longest path. The most was 590 instructions with a u32 item. With README.md's `List<u8>` it was 602, but that includes the counting loop, so I don't call it a breach of the ticket's 600.
- The demo, which prints README.md's figures, and slow/import.sh, which passes.

### Bugs
**1. A steady upload on the favorite goes ahead of another device's game.**
- **Input:** `Settings { devices: 8, favorite: 0, rate: 5_000_000 }`, for 20 s, with all starting at 0. Device 0 uploads 1,500 bytes every 2,500, which is 96% of the line. Device 1 has the game, and device 2 sends 1,200 bytes every 100,000. `play` in tests/favorite.tests can run this.
- **Right answer:** The game goes ahead of the upload, so after the start it waits at most 2,400 for the packet on the line. That's rule 5 in NOTES.md, whose second open question says that the favorite's uploads don't pass a game once it's over its share. With no favorite, the game waits at most 2,398.
- **What it did:** In the last 18 s, the game's 1,080 packets were passed over 720 times, and waited up to 4,798. With the upload's packets at 1,460 bytes, they waited about 6,600, against 4,250 with no favorite.
- It happens with no third device too. Beside one upload of 1,400-byte packets that backs off on a loss, with a round trip of 30 ms, the game's 95th percentile was 6,226, against 2,173. An upload that always has a backlog, as in the tests, doesn't show it.
- The last lines of NOTES.md describe a way of counting that allows this. I took rule 5 to outrank them, as NOTES.md does.

### For the owner to decide
The documents allow each of these, but each can hurt a player. The game is on the favorite.
1. **Two large packets from the console can put its game last.** With `devices` 4, devices 1, 2 and 3 each queue 1,500 bytes. The favorite queues two of 1,450, and both are sent. Its next 100 bytes, on another flow, then leave after all three. After two of 1,449, or two of 1,500, they leave next. With such a pair every 100,000 added to the ticket's case 5, the game waited up to 17.7 ms. README.md's list of what the game can wait for doesn't name this case.
2. **Naming a favorite can make its game's worst wait longer.** At 1 Mbit/s, with voice on the favorite (160 bytes every 20,000) and eight other devices whose uploads back off, the favorite is 1% over its share. The game's typical wait fell from 46 to 8 ms, but its worst rose from 122 to 341 ms.
3. **Past an equal share, the game is unplayable, and that comes sooner than "about 20 devices".** At 1 Mbit/s with 21 others uploading, it typically waits 245 ms and loses 4%. With README.md's DSL framing (`overhead: 10, cells: true`), 13 others are enough. So are six, if the favorite has three uploads of its own: then it waits 354 ms and loses 25%. The ticket says that a light favorite must never wait for others, and NOTES.md's first open question asks about that.
4. **The favorite's game can be refused while slots are free.** If its own upload holds 299 slots and two other devices then flood, a game packet is refused with 180 slots free. A flood of one-packet flows on the favorite itself got 95% of its game refused. Eleven flooding devices can fill the queue, and then it's refused with nothing of its own queued.
5. **A flow number that another device is using loses the favor.** The favorite's packet on that number left after all 100 that the other device had queued.
6. **Acknowledgment numbers mustn't wrap around.** A late one with `first_missing` 4,294,967,290 replaced a newer one with 5. Only a comment in acks.stet said so.

## 2027-01-08, at 51c3088
The review above was mostly about the favorite, so this one is about delay control, thinning, room and importing. The code hasn't changed, so that review's bug is still there. Times, senders and the game are as above.

### What I tried
- Flows that don't slow down, for up to ten minutes, with and without acknowledgments among their data, and heeding marks or not.
- 6,000 random households with no favorite, at 1 to 20 Mbit/s, with one device or eight. They had up to six senders: steady uploads, uploads that back off, or streams of one-packet flows. The game lost nothing, and waited at most the time of six full-size packets.
- Up to 200 uploads on one device, up to seven flooding devices, downloads on the console, and 100 million packets at the highest rate.
- A new project that adds the package. README.md's first example prints what it says. Its pacing loop kept to 4.9 Mbit/s on the real clock, with packets that were cut short or named unknown devices. A `unique type` and an optional both work as items, and `must not panic` is proved for them.

### Bugs
**1. When a flow has acknowledgments among its data, its pace of drops stops rising, and it stays seconds behind.**
- **Input:** `Settings { devices: 4, rate: 1_000_000 }`, for 120 s, with all starting at 0. Every 8,000, device 0 queues 1,200 bytes of data and then a 28-byte acknowledgment on the same flow, each covering the one before. That's like a two-way video call that doesn't slow down. Devices 1 and 2 each send 1,500 bytes every 12,000.
- **Right answer:** The drops come faster and faster until the flow's waits come down. SPEC.md says "at a rising pace when a queue stays slow", and rule 2 says that "the pace rises for as long as they stay there". NOTES.md only lets an acknowledgment pass a drop that's due on to the next data packet.
- **What it did:** From 10 s to 120 s, every packet that the flow sent had waited over 1.8 s, yet its drops stayed at about 49 a second. By tens of seconds they were 386, 508, 494, 478, 492, 492, 504, 496, 481, 489, 463 and 487. Only the limit on room held the wait, at 2.1 s, and in those 110 s it refused 4,707 data packets and 4,650 acknowledgments.
- Without the acknowledgments, the flow gets 90 drops a second, typically waits 110 ms, and has nothing refused. With 28 bytes of data in place of each one, it gets 200 a second, typically waits 462 ms, and has nothing refused.
- With one acknowledgment to three data packets, the wait is still 2.0 s. With one to ten, it's 96 ms. It also happens to a flow that's alone: with `Settings { rate: 1_000_000 }` and the same pair every 4,000, drops stay at 106 a second and the wait at 1.1 s. A sender that backs off on a loss didn't show it.

### For the owner to decide
The documents allow each of these.
1. **A download on the console undoes the favor.** Take 1 Mbit/s with README.md's DSL framing, two other devices' uploads that back off, and a game on a fourth. Four downloads on the favorite, each with an acknowledgment every 2,000, raise its game's typical wait from 6.8 to 12.7 ms, and its worst from 13.6 to 30.5. With no favorite, the typical wait is 9.9 ms. The acknowledgments use up the favorite's share, though the ticket calls them light. At 5 Mbit/s, one download did no harm.
2. **Beside several flooding devices, one that sends in bursts gets far less than an equal share.** At 5 Mbit/s with eight devices, one sends 20 packets of 1,500 bytes at once every 400,000, which is 600 kbit/s. Seven others each send a one-packet flow of 1,500 bytes every 4,000. It gets 120 kbit/s where an equal share is 625, since 80% of its packets are refused. With five flooding, 26% are, and with four, none. Rule 7 speaks of one other device, and the rule on room allows it.
3. **An acknowledgment that says its sender heeds marks is never thinned,** and nor is one that's padded, as to Ethernet's 46 bytes. wire.stet's layout doesn't keep that flag for data. At 1 Mbit/s beside two uploads, with one every 500, they wait 197 ms, 26% are refused, and they take a third of the line. Plain ones take 3% of it.
4. **A sender that says it heeds marks, and doesn't slow down, stays seconds behind.** At 1 Mbit/s, 1,500 bytes every 10,000 wait 3.6 s for as long as it goes on. A game on the same device wasn't hurt.
5. **A very low rate outlasts its correction.** After one packet of 1,500 bytes at `rate` 1,000, as a modem might report while it reconnects, `set_rate(none)` still leaves every device waiting until 12 s.
