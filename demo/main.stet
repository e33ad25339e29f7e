// Plays the same half minute in a busy household with and without pacing, and compares them.
import ./gateway { Gateway }
import ./household { Household, percentile }

const home = Household { bits_per_second: 5_000_000, uploads: 3, duration: 30s }
const rate = home.bits_per_second * 98 / 100

fn describe(waits: [Duration]) -> Text {
  "{milliseconds(percentile(waits, 50))} typical, {milliseconds(percentile(waits, 100))} at worst"
}

fn milliseconds(wait: Duration) -> Text { "{(wait.float_seconds() * 1000.0).to_fixed(1)} ms" }

fn megabits(bytes: Int) -> Text {
  (F64(bytes * 8) / home.duration.float_seconds() / 1e6).to_fixed(2)
}

fn show(title: Str, take gateway: Gateway) {
  report = home.simulate(edit gateway)
  Console.print("\n{title}")
  Console.print("  game waits    {describe(report.game_waits)}, {report.game_packets_lost} lost")
  Console.print("  ack waits     {describe(report.ack_waits)}")
  Console.print("  upload waits  {describe(report.upload_waits)}")
  Console.print("  uploads get   {report.uploaded.map(megabits).join(" + ")} Mbit/s")
  Console.print(
    "  in the modem  {milliseconds(report.longest_modem_wait)} at worst, {report.modem_drops} dropped"
  )
  Console.print(
    "  in the queue  {gateway.dropped} dropped, {gateway.marked} marked, {gateway.thinned} thinned"
  )
}

fn main() {
  Console.print(
    "A game, {home.uploads} uploads and a download share an uplink of {home.bits_per_second / 1_000_000} Mbit/s."
  )
  show("Without a rate, so the modem's buffer fills", Gateway(household.devices, rate: none))
  show("Paced at {F64(rate) / 1e6} Mbit/s", Gateway(household.devices, rate))
}
