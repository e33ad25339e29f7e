test "a game waits for about one upload packet, while the uploads share the rest" {
  (bits_per_second, uploads) = each((1_000_000, 3), (5_000_000, 1), (5_000_000, 30))
  home = Household { bits_per_second, uploads, duration: 10s }
  var gateway = Gateway(devices, rate: bits_per_second)
  report = home.simulate(edit gateway)

  // The packet that's on the line has to finish, and an acknowledgment may be ahead too.
  expect percentile(report.game_waits, 100) <= 8s * (1500 + 28) / bits_per_second
  expect report.game_packets_lost == 0
  expect report.uploaded.sum() * 8 >= bits_per_second * 10 * 80 / 100
  expect report.uploaded.all(bytes => (bytes - report.uploaded[0]).abs() * 20 <= bytes)
}

test "the uploads' own standing delay is a fraction of what a plain queue gives them" {
  home = Household { bits_per_second: 5_000_000, uploads: 3, duration: 10s }
  var managed = Gateway(devices, rate: home.bits_per_second)
  var first_come = Gateway(devices, rate: none)
  expect percentile(home.simulate(edit managed).upload_waits, 50) < 25ms
  expect percentile(home.simulate(edit first_come).upload_waits, 50) > 150ms
  expect managed.dropped > 0 and managed.marked > 0 and managed.thinned > 0
}

test "the laptop's 300 uploads cost the game nothing" {
  home = Household { bits_per_second: 5_000_000, uploads: 300, duration: 6s }
  var gateway = Gateway(devices, rate: home.bits_per_second)
  report = home.simulate(edit gateway)
  expect percentile(report.game_waits, 100) <= 8s * (1500 + 28) / home.bits_per_second
  expect report.game_packets_lost == 0
}

test "the wait is in the gateway at a rate a little under the line's, and in the modem over it" {
  home = Household { bits_per_second: 5_000_000, uploads: 3, duration: 6s }
  var under = Gateway(devices, rate: 4_900_000), over = Gateway(devices, rate: 5_100_000)
  expect home.simulate(edit under).longest_modem_wait <= tick
  expect home.simulate(edit over).longest_modem_wait > 50ms
}
