test "a long drag that ties each write to the next only costs the writes of one timeout" {
  var ties = Ties<Int>.new()
  start = Clock.monotonic()
  writes =
    List.filled_by(1000, n => SentWrite { number: n, form: n, deadline: start + (n + 10) * 1s })
  for n in 1..1000 { ties.join(writes[n - 1..=n], start + n * 1s) }
  expect ties.ties.map(tie => tie.size) == [10]
}
