// Simulates a household: a game, some uploads and the acknowledgments of one download.
import uplink/wire
import ./gateway { Gateway }
import ./modem { Modem }

const game_flow = 0
const download_flow = 1
const first_upload_flow = 2

// The game has a console to itself, and all the uploads come from one laptop.
const console = 0
const television = 1
const laptop = 2
pub const devices = 3

const tick = 50us
const game_period = 16_650us  // 60 packets a second.
const ack_period = 250us      // A download of 48 Mbit/s.
const round_trip = 30ms
const timeout = 2s

// Waits are only recorded after this, when the uploads have found their speed.
const warm_up = 5s

pub data Household { bits_per_second: Int, uploads: Size, duration: Duration }

pub data Report {
  game_waits: List<Duration> = [],
  ack_waits: List<Duration> = [],
  upload_waits: List<Duration> = [],
  game_packets_lost: Int = 0,
  longest_modem_wait: Duration = 0s,
  modem_drops: Int = 0,
  // How many bytes each upload got through.
  uploaded: List<Int>,
}

// A sender that grows its window until it sees a loss or a mark, and then halves it.
type Upload {
  flow: u16,
  heeds_marks: Bool,
  window: F64 = 4.0,
  is_starting: Bool = true,
  next: u32 = 0,
  first_unanswered: u32 = 0,
  // Trouble with a packet before this one has been allowed for already.
  recovered_at: u32 = 0,
  last_heard: Duration = 0s,
}

data Answer { due: Duration, upload: Size, number: u32, is_marked: Bool }

fn Upload.hear(edit self, answer: Answer) {
  if answer.number < @first_unanswered { return }
  if answer.is_marked or answer.number > @first_unanswered {
    if answer.number >= @recovered_at { @slow_down() }
  } else {
    @window += if @is_starting { 1.0 } else { 1.0 / @window }
  }

  @first_unanswered = answer.number + 1
  @last_heard = answer.due
}

fn Upload.slow_down(edit self) {
  @window = max(@window / 2.0, 2.0)
  @is_starting = false
  @recovered_at = @next
}

fn Upload.send(edit self, edit gateway: Gateway, now: Duration) {
  if now - @last_heard > timeout {
    @slow_down()
    @first_unanswered = @next
    @last_heard = now
  }

  while F64(@next - @first_unanswered) + 1.0 <= @window {
    gateway.receive(now, laptop, data_packet(@flow, @next, @heeds_marks, 1500))
    @next += 1
  }
}

fn data_packet(flow: u16, number: u32, heeds_marks: Bool, size: Size) -> List<u8> {
  var packet = copy wire.data_header(flow, 1, number, heeds_marks)[..]
  packet.grow_to(size, 0)
  packet
}

fn download_ack(received: u32) -> List<u8> {
  ack = wire.Ack { connection: 1, first_missing: received, send_limit: received + 1000 }
  copy wire.ack_packet(download_flow, ack)[..]
}

pub fn Household.simulate(self, edit gateway: Gateway) -> Report {
  var uploads = List.filled_by(@uploads, n => Upload {
    flow: u16(first_upload_flow + n),
    heeds_marks: n % 2 == 1,
  })

  var report = Report { uploaded: List.filled(@uploads, 0) }
  var modem = Modem(), answers = Deque<Answer>(), line_free_at = 0s, next_game_packet = 0
  for step in 0..@duration / tick {
    now = tick * step
    while answers.first() is some(answer) and answer.due <= now {
      uploads[answer.upload].hear(answer)
      _ = answers.pop_front()
    }

    for edit upload in uploads { upload.send(edit gateway, now) }
    if now % ack_period == 0s {
      gateway.receive(now, television, download_ack(u32(now / ack_period)))
    }

    if now % game_period == 0s {
      gateway.receive(now, console, data_packet(game_flow, u32(now / game_period), false, 100))
    }

    while gateway.next(now) is some(sent) { modem.receive(now, sent) }
    while line_free_at <= now and modem.next(now) is some(sent) {
      line_free_at = max(line_free_at, now - tick) + 8s * sent.packet.size / @bits_per_second
      flow = wire.read_header(sent.packet).flow
      number = wire.data_number(sent.packet)
      if now >= warm_up { report.record(flow, sent.waited) }
      if flow == game_flow {
        report.game_packets_lost += number - next_game_packet
        next_game_packet = number + 1
      } else if flow >= first_upload_flow {
        upload = flow - first_upload_flow
        report.uploaded[upload] += sent.packet.size
        is_marked = wire.is_marked(sent.packet)
        answers.push_back(Answer { due: line_free_at + round_trip, upload, number, is_marked })
      }
    }
  }

  Report { ..report, longest_modem_wait: modem.longest_wait, modem_drops: modem.dropped }
}

fn Report.record(edit self, flow: u16, waited: Duration) {
  match flow {
    household.game_flow => @game_waits.push(waited)
    household.download_flow => @ack_waits.push(waited)
    else => @upload_waits.push(waited)
  }
}

pub fn percentile(waits: [Duration], percent: Int) -> Duration {
  require waits.size > 0, 0 <= percent <= 100

  waits.sorted()[(waits.size - 1) * percent / 100]
}
