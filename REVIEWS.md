# Reviews

## 2027-01-08, at 4e304da
Times are in microseconds unless given. The game is 100 bytes every 16,667, data doesn't heed marks, each sender has a flow of its own, and the caller asks on time.

### What I tried
- 12,000 random households at 1 to 5 Mbit/s, each with and without a favorite, with games, voice, bursts, floods, and uploads that back off on a loss. A favorite with only a game and voice, under its equal share, was never passed over.
- 255 uploading devices on 65,280 flows, with a million slots at 100 Mbit/s. The game waited at most 119, and the uploads' shares were within two packets.
- The ends of `rate` and `mtu`, with 1 to 1,024 slots. Nothing panicked.
- 144,000 more calls under valgrind, aimed at the longest path. The most was 590 instructions with a u32 item. With README.md's `List<u8>` it was 602, but that includes the counting loop, so I don't call it a breach of the ticket's 600.
- The demo, which prints README.md's figures, and slow/import.sh, which passes.

### Bugs
**1. A steady upload on the favorite goes ahead of another device's game.**
- **Input:** `Settings { devices: 8, favorite: 0, rate: 5_000_000 }`, for 20 s, with all starting at 0. Device 0 uploads 1,500 bytes every 2,500, which is 96% of the line. Device 1 has the game, and device 2 sends 1,200 bytes every 100,000. `play` in tests/favorite.tests can run this.
- **Right answer:** The game goes ahead of the upload, so after the start it waits at most 2,400 for the packet on the line. That's rule 5 in NOTES.md, whose second open question says that the favorite's uploads don't pass a game once it's over its share. With no favorite, the game waits at most 2,398.
- **What it did:** In the last 18 s, the game's 1,080 packets were passed over 720 times, and waited up to 4,798. With the upload's packets at 1,460 bytes, they waited about 6,600, against 4,250 with no favorite.
- It happens with no third device too. Beside one upload of 1,400-byte packets that backs off on a loss, with a round trip of 30 ms, the game's 95th percentile was 6,226, against 2,173. An upload that always has a backlog, as in the tests, doesn't show it.
- The last lines of NOTES.md describe a way of counting that allows this. I took rule 5 to outrank them, as NOTES.md does.

### For the owner to decide
The documents allow each of these, but each can hurt a player. The game is on the favorite.
1. **Two large packets from the console can put its game last.** With `devices` 4, devices 1, 2 and 3 each queue 1,500 bytes. The favorite queues two of 1,450, and both are sent. Its next 100 bytes, on another flow, then leave after all three. After two of 1,449, or two of 1,500, they leave next. With such a pair every 100,000 added to the ticket's case 5, the game waited up to 17.7 ms. README.md's list of what the game can wait for doesn't name this case.
2. **Naming a favorite can make its game's worst wait longer.** At 1 Mbit/s, with voice on the favorite (160 bytes every 20,000) and eight other devices whose uploads back off, the favorite is 1% over its share. The game's typical wait fell from 46 to 8 ms, but its worst rose from 122 to 341 ms.
3. **Past an equal share, the game is unplayable, and that comes sooner than "about 20 devices".** At 1 Mbit/s with 21 others uploading, it typically waits 245 ms and loses 4%. With README.md's DSL framing (`overhead: 10, cells: true`), 13 others are enough. So are six, if the favorite has three uploads of its own: then it waits 354 ms and loses 25%. The ticket says that a light favorite must never wait for others, and NOTES.md's first open question asks about that.
4. **The favorite's game can be refused while slots are free.** If its own upload holds 299 slots and two other devices then flood, a game packet is refused with 180 slots free. A flood of one-packet flows on the favorite itself got 95% of its game refused. Eleven flooding devices can fill the queue, and then it's refused with nothing of its own queued.
5. **A flow number that another device is using loses the favor.** The favorite's packet on that number left after all 100 that the other device had queued.
6. **Acknowledgment numbers mustn't wrap around.** A late one with `first_missing` 4,294,967,290 replaced a newer one with 5. Only a comment in acks.stet said so.
