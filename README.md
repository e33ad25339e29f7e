# uplink
This package is a packet queue for a home gateway's narrow uplink. It keeps game packets prompt while the rest of the household uploads and downloads. You hand it each packet that arrives, and it tells you which one to send next, and when.

- **It paces the line,** so that packets wait here and not in the modem. You give the line's rate and framing, and it tells you when to ask for the next packet.
- **Devices share the line and the room.** Busy devices get equal shares, by what their packets cost on the line, however many flows each has. One that uses well under its share goes first. None can take more than half of the queue's slots.
- **You can name a favorite,** such as the console. Its game and other light traffic go ahead of every other device's packets, and its large packets go behind their games.
- **Sparse flows go first.** A flow is the packets that have one flow number, such as those of one connection. Each has its own queue and an equal share of its device's part. One that uses well under its share, such as a game, is sparse, and goes ahead of the rest. A stream of new flows can't keep the others from their turns.
- **Standing delay is controlled,** by CoDel (RFC 8289). When a flow's waits stay above a target for a full interval, its packets are marked or dropped at a rising pace, even if it has acknowledgments among its data.
- **Acknowledgments are thinned.** One that says all that its flow's last queued packet says takes that packet's place.

## Using it
Add this folder to your project with `stet add DIR home/uplink`. That takes a minute or two, since it proves that the package can't panic. Then put this in src/main.stet, and start it with `stet run`. A laptop starts an upload on a line of 1 Mbit/s, and a console's game packet arrives 5 ms later.

```stet
import home/uplink { Settings, Uplink }
import home/uplink/wire { Header }

const console = 0
const laptop = 1

fn main() {
  // The queue holds an item of your choice for each packet. Here that's a name.
  var queue = Uplink<Text>.new(Settings { devices: 2, favorite: console, rate: 1_000_000 })

  upload = Header { flow: 1, size: 1500, kind: :droppable_data }
  for n in 1..=3 { _ = queue.enqueue(0ms, upload, "upload {n}", device: laptop) }
  send_until(edit queue, 5ms)

  game = Header { flow: 2, size: 100, kind: :droppable_data }
  _ = queue.enqueue(5ms, game, "the game's packet", device: console)
  send_until(edit queue, 1s)
}

// Asks for packets whenever the line is free. A real gateway would sleep until those times.
fn send_until(edit queue: Uplink<Text>, end: Duration) {
  var now = queue.time
  while now < end {
    match queue.dequeue(now) {
      :empty => return
      :not_until(time) => now = time
      :send(name, waited) => Console.print("{now}: send {name}, which waited {waited}")
      :mark(name, _) => Console.print("{now}: send {name} with a mark")
      :drop(name, _) => Console.print("{now}: drop {name}")
    }
  }
}
```
```text
0s: send upload 1, which waited 0s
12ms: send the game's packet, which waited 7ms
12.8ms: send upload 2, which waited 12.8ms
24.8ms: send upload 3, which waited 24.8ms
```

The game's packet waits for the one that's already on the line, and then passes the rest of the upload.

You supply the time, as a Duration from any start. `enqueue` answers `queued`, or `refused` with your item and the reason, or `replaced` with the item of an older acknowledgment that's no longer needed. So every item comes back to you exactly once. `Uplink.new` takes these `Settings`:

| Setting | Default | Meaning |
|-|-|-|
| `target` | 5ms | The wait that a flow should get back under |
| `interval` | 100ms | How long waits may stay above it |
| `capacity` | 1024 | The most packets that can wait. Each slot takes 56 bytes if the item is a u32 |
| `flows` | 65536 | How many flow numbers there are. Each reserves 73 bytes, but takes only 1 unless its flow is in use |
| `mtu` | 1500 | The largest packet's size, at most 2^31. Its cost is what a flow or a device may send in each round |
| `devices` | 1 | How many devices there are, up to 256. Each takes 6 KB with the default `capacity`, and more in step with that, up to 384 KB |
| `favorite` | none | The device whose light traffic goes first, from 0 to 255 |
| `rate` | none | The bits a second that packets may cost, from 1,000 to 100,000,000,000. With none, you pace the line |
| `catch_up` | 1ms | How much of the line's time you may make up if you ask late. It's above zero |
| `overhead` | 0 | The bytes that the line adds to each packet, up to 256 |
| `min_frame` | 0 | The least that a packet costs with its overhead, up to 256 |
| `cells` | false | Whether every 48 bytes of that, or part of 48, cost 53, as on ATM |

### Pacing the line
**Set `rate` a little under your line's,** such as by 2%. If it's over, or you leave out some of the line's framing, the modem's buffer fills and games wait there. Without a rate, ask for a packet whenever the line is free. After a drop, it still is.

While packets are waiting and the line is busy, `dequeue` answers `not_until`, with the first whole microsecond at which it's free. Sleep until then or until the next arrival, as this loop does. It queues real packets, and reads their headers with `wire.read_header`. The top of wire.stet gives their layout.

```stet
import home/uplink { Settings, Uplink }
import home/uplink/wire

data Received { packet: List<u8>, device: Int }

// `receive` sleeps until a packet arrives, or returns none after the time that it's given.
fn run(receive: fn(Duration) -> Received?, send: fn([u8])) {
  // This is for DSL that connects at 5 Mbit/s.
  settings = Settings { devices: 4, rate: 4_900_000, overhead: 10, cells: true }
  var queue = Uplink<List<u8>>.new(settings)
  start = Clock.monotonic()
  loop {
    sleep = match queue.dequeue(Clock.monotonic() - start) {
      :empty => forever
      :not_until(time) => max(time - (Clock.monotonic() - start), 0s)
      :send(packet, _) => {
        send(packet)
        0s
      }
      :mark(packet, _) => {
        var marked = packet
        wire.mark(edit marked)
        send(marked)
        0s
      }
      :drop(_, _) => 0s
    }

    Received { packet, device } = receive(sleep) else continue
    header = wire.read_header(packet) catch _ { continue }  // It's malformed.
    _ = queue.enqueue(Clock.monotonic() - start, header, packet, device)
  }
}
```

- **A packet's cost** is its size with the line's framing, which `settings.cost(size)` gives. One that's sent or marked keeps the line busy for that at the rate, and a drop takes no time. Shares go by cost even without a rate.
- **A late timer loses nothing within `catch_up`,** since you then get several packets at once, and the modem holds them for up to that long. An idle line saves up nothing. Time spent waiting for the line counts in a packet's wait.
- **If the line changes speed,** call `queue.set_rate(4_000_000)`, or pass `none` to stop pacing. `queue.settings.rate` reads it back. The last packet sent keeps its time, with its end rounded up to a whole microsecond.

### Naming devices
Number the devices from 0, such as by port or by address, and pass each packet's to `enqueue`. If you leave it out, that's device 0. One that's out of range is refused as `unknown_device`.

While a flow has packets waiting, its arrivals count for the same device as those, whichever valid one they name. Once it's empty it can move, and then it starts with a new flow's share and keeps its pace of drops.

### Naming a favorite
With `Settings { devices: 4, favorite: 0 }`, a game's packet that counts for device 0 is the next to leave, with a rate or without. So is that device's other light traffic, such as voice chat and acknowledgments. It passes packets that came before it, however little their devices send, even partway through a turn. It also passes large packets on the favorite's other flows, even ones that have just started. `queue.settings.favorite` reads the number back. One that isn't among the devices favors nobody, and with one device the setting changes nothing.

**The favor is only for packets that aren't large.** A packet is large if it costs more than half of what one of `mtu` bytes does, which by default is over 750 bytes. The favorite's large packets go behind other devices' games, whichever came first.

**The favorite goes sooner, but gets no more.** Its share, room, thinning and drops are like any device's.

## Limits
The game in these figures sends 100 bytes 60 times a second. DSL framing is `overhead: 10, cells: true`.

### A game on the favorite
- **It waits for the packet that's on the line,** which takes up to 2.4 ms at 5 Mbit/s, and 12 ms at 1 Mbit/s.
- **Enough busy devices ruin it.** Once an equal share is less than it sends, it waits for hundreds of milliseconds and loses packets. At 1 Mbit/s with DSL framing, 13 other busy devices are enough. Without that framing it takes about 20, or 100 at 5 Mbit/s.
- **Fewer do if the favorite is uploading.** The game doesn't starve those uploads, so once it needs more than about half of its device's share, it takes turns with them. At 1 Mbit/s with three uploads of its own, seven other busy devices ruin it with DSL framing, and 11 without. It then loses over half of its packets.
- **The favorite's other small packets compete with it,** since those flows take turns and use the same share. That includes the acknowledgments of downloads. At 1 Mbit/s with DSL framing, four downloads on the favorite double its game's worst wait.
- **It can be refused while slots are free,** since the favorite gets no more room than any device. If its own upload holds 299 slots and two other devices then flood, its game is refused with 181 of the 1,024 slots free.
- **Its large packets get no favor.** Each waits for the favorite's turn, and so do the packets behind it on its flow.
- **An upload in small packets may get some of the favor,** since nothing in a packet says that it's an upload. The favorite may go first with just under two `mtu`s of small packets at once. If it wants more, its uploads take turns with the others', behind their games.
- **Such an upload can make it wait for other devices' turns.** The game usually still goes first. But it doesn't pass one that has just started. Nor does it go first if so many sparse flows have small packets waiting there that one like its own from each would cost an `mtu`, which is 15 flows for this game. That could be a flood, which mustn't pass other people's games.

### A game on any other device
- **It waits for sparse devices and flows that came before it,** such as uploads that have just started, as well as for the packet that's on the line. If its own device is uploading, it may also wait for that device's turn.
- **It queues like an upload if its share is less than it sends.** For a device that has a line of 5 Mbit/s to itself, that takes about 100 uploads, or fewer senders if they keep changing flows.

### Senders and devices
- **A sender that heeds marks and doesn't slow down stays seconds behind.** It's never dropped for delay, so only the limit on room holds it back.
- **A flood of one-packet flows still hurts its own device, which is everyone if no devices are named.** Waits are each flow's own, so nothing in such a flood is dropped for delay. It fills its device's room, waits for seconds, and gets that device's other packets refused.
- **Keep different devices' flow numbers apart.** Two devices that use one number at once can spend each other's share and room, and the favorite's packets can lose their favor.
- **Have many more slots than devices.** Each device can take half of the slots that the others leave, so 11 that flood one after another can fill 1,024 if nothing leaves.

### The line and acknowledgments
- **Take a link's padding off acknowledgments, or they aren't thinned.** Both the older and the newer have to be exactly 28 bytes. They also have to have either no flags or just the one that says that the sender heeds marks, which is `heeds_marks` in `wire.Ack`.
- **A connection has to end before its numbers wrap around,** since a higher number always counts as later.
- **A very low rate outlasts its correction,** since the last packet sent keeps its time. After 1,500 bytes at a `rate` of 1,000, every device waits for up to 12 s, whatever rate you set next.

## The demo
`stet build demo/main.stet -o tmp/demo && tmp/demo` simulates a console's game, a laptop's three uploads and a television's download on a 5 Mbit/s uplink, behind a modem whose buffer is first come, first served. The waits include the modem's. It names no favorite. demo/gateway.stet is the part to copy.

| | Without a rate | Paced at 4.9 Mbit/s |
|-|-|-|
| The game's typical and worst wait | 204 ms, 242 ms | 1.2 ms, 2.4 ms |
| Game packets lost | 42 | 0 |
| The uploads' typical wait | 204 ms | 21 ms |
| The uploads' total speed | 4.1 Mbit/s | 4.7 Mbit/s |

## Speed and memory
Each time here is the median of five runs on one core of a shared x86-64 server, where runs vary by a quarter or more. The benchmarks have one device and no rate.

`stet build bench/household/main.stet -o tmp/household && tmp/household` plays two hours of a busy household on a 20 Mbit/s line, which is 165 million packets. That takes 2.9 s, or 17 ns a packet, including the caller's own work.

`stet build bench/main.stet -o tmp/bench && tmp/bench` times 20 million packets under each of six other loads. A packet's whole trip takes 13 to 44 ns, or about 150 ns with 65,536 flows and a million slots, where it waits for memory.

Neither `enqueue` nor `dequeue` has a loop. With a rate and DSL framing, a call takes these numbers of instructions:

| | On average | The most that's been counted |
|-|-|-|
| One device | 194 | 431 |
| Four devices | 223 | 550 |
| Four devices and a favorite | 250 | 681 |

Both calls are inlined, so make each from few places if the size of your code matters.

With the default settings, a household's queue uses about 160 KB. `Uplink.new` reserves 4.7 MB, which is enough for every flow at once, and Linux only supplies the pages that get used. Where it has transparent huge pages, about one run in 200 gets one of those, and uses 2.2 MB. Lower `flows` to reserve less.

## What's proved
These hold for any settings and any traffic.

- **Order.** No packet leaves ahead of an earlier one of its flow. `enqueue` changes only the back of the packet's own flow, and `dequeue` takes only the front of one flow. It says `empty` only when nothing is waiting.
- **Each item once.** After any run of calls, every item has either come back exactly once, or is still waiting. A refusal gives back the arriving item, and `size` and each reported wait are right.
- **Thinning.** An acknowledgment is removed only by an arriving one of the same flow and connection, which takes its place, says the same about heeding marks, and reports every arrival, permission to send and mark that it did. That holds along a chain of replacements too. If a flow's last packet is covered in that way, it is replaced, unless the new one is over the `mtu` or names an unknown device.
- **The full interval.** `dequeue` drops or marks a packet only if one of the same flow left at least an interval earlier, and that one and all of the flow's since waited longer than the target. It marks only data whose sender heeds marks, and drops only other data.
- **A rising pace.** Once a flow's drops or marks have started, and while it stays slow, its data gets each one that's due, and each adds to the pace, for the first four billion. An acknowledgment never lowers the pace, or loses one that came due in the last interval, and it keeps none from before that. That a higher pace means shorter gaps is only tested.
- **Each flow's own record.** A flow's drops and marks are just what its delay controller would give if it saw every packet. A packet on one flow never resets another flow's pace of drops, or a share that still counts.
- **Cost.** A packet's cost is its size and `overhead`, or `min_frame` if that's more, in the fewest cells that hold it if `cells` is on.
- **The pace.** Over any stretch at one rate, the packets sent or marked, apart from the last, cost no more than the rate allows in that stretch plus `catch_up`. Each keeps the line busy for exactly its cost at that rate. That starts at the latest of three times: when the line came free, when a packet last found the queue empty, and `catch_up` before the call. The proofs leave out a line that's busy until the last time that a Duration holds, 36,000 years on, and it's only tested that this never happens by mistake.
- **Asking.** If packets are waiting, one leaves exactly when the line is free. Otherwise `not_until` gives the first whole microsecond at which it is, and changes nothing but the queue's `time`. Asking at that time gets a packet, which may be a drop, whatever calls came before it.
- **A new rate.** `set_rate` changes the rate, rounds the last packet's end up to a whole microsecond, and changes nothing else.
- **Devices' shares.** While your device has packets waiting, no other device gets four `mtu`-sized packets ahead of it, by the cost of what each has been sent. That holds whatever the other sends, on however many flows, and whether or not either is the favorite. So your device's turn always comes. Dropped packets don't count as sent.
- **The favorite.** While the favorite sends little, no other device's packet leaves while it has one waiting.
  - "Little" is no large packet, and less than the cost of one `mtu`, counting its next packet, in each stretch. A stretch ends when any one device has been sent the cost of two `mtu`s in it, or when the queue is empty.
  - For small, evenly spaced packets, that's about half of an equal share.
  - Once the favorite has sent too much, the proof says nothing until the queue is next empty.
- **The favorite's large packets.** One only leaves when no other waiting device has a turn left in that round. Once it's sent, the favorite has used less than one of the two `mtu`s that it may go first with. That a game on another device always has a turn left by then, and that the favorite's own game passes them, are only tested.
- **Room.** No flow ever has more than half of the slots, rounded up, and nor has any device when there are several. A packet within the settings gets in if any slot is free and the device that it counts for has nothing queued. With one device, it's enough that its flow has nothing queued.
- **Whose packet it is.** A packet counts for the device that it names, unless its flow has packets waiting that count for another. It's refused as `unknown_device` exactly when the one that it names is out of range.
- **Headers.** An acknowledgment that `wire.ack_packet` wrote reads back the same. That its fields are where wire.stet's layout says is only tested. One is read as the kind that can be thinned exactly if it has no extra bytes, and no flag but the one for heeding marks, which is read too.
- **No panics,** apart from the caller's mistakes that are listed below. `Uplink.new` can still run out of memory. `enqueue`, `dequeue` and `set_rate` always end, and the compiler checks that they never allocate.

The claims are on `enqueue`, `dequeue` and `set_rate` in uplink.stet, and parts/terms.stet defines their terms. parts/lemmas.stet has two laws about the favorite, and proved.stet has those about whole runs. They start from the `Header`, the device and the time that you pass, and are proved for the item types that this project uses: Int, u32 and `List<u8>`. To have panics ruled out for your own type, write `must not panic` in the code that calls the queue. slow/import.sh checks that this and `stet add` work, so run it after changing a claim.

## What's only tested
- A queue that stays slow does get drops or marks, at the rising pace of RFC 8289, and a flow's pace is remembered for 16 intervals. tests/two_way.tests has flows with acknowledgments among their data.
- A device that uses well under its share goes first. A flow that moves starts with a new share, and one that stays keeps its own. tests/devices.tests has a game's waits beside other devices' floods and uploads.
- A favorite that sends small packets evenly still goes first up to an equal share. Its game goes first while it uploads, and its large packets don't pass another device's game. tests/favorite.tests has the waits, and draws random traffic around each game.
- With no favorite, or a number that isn't a device, every answer is what it would be without the setting.
- A queue that's asked early gives the same later answers as one that isn't.
- With the settings for pacing and cost left alone, every answer is what it would be without them.
- A paced line is kept full, and a game's waits on it are short. tests/pacing.tests has those, with an exact timer and a coarse one.
- With one device, every answer is what it would be if there were no devices.
- Within a device, sparse flows go first, and busy flows get equal shares, so that no packet waits for ever. Nothing is proved about which of a device's flows sends next. Where other senders keep changing flows, or a flow of small packets on the favorite keeps emptying, shares are only roughly equal, and tests/shares.tests and tests/favorite.tests check that they stay within a fixed factor.
- A flow gets a fair part of the room once it or its device has packets queued. tests/room.tests has the exact amounts, beside other devices' floods too.
- A call's work is small and fixed. test/work.py counts the instructions of each of 68,000 calls on a large queue, with 1, 4 and 256 devices, with and without a rate and a favorite, and allows none more than 700. It needs valgrind.
- The figures for memory are right. test/memory.py measures them on Linux, with huge pages turned off.

Random traffic is checked against the rules, and against a plain version made of lists (tests/). test/household.sh checks a digest of every answer in the household's two hours.

## What's checked at run time
These are a caller's mistakes, and panic unless the compiler rules them out in your program:
- A time that's negative, or earlier than the last call's.
- A setting, a rate for `set_rate`, a size for `cost`, or the size in a `Header` that you make yourself, that's outside its type's range.
- Giving less than a header to `wire.mark`, `wire.is_marked` or `wire.data_number`. Any packet that `wire.read_header` accepts is long enough.
