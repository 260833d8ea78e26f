fn is_equal(written: Int, report: Int) -> Bool { written == report }

test "an endpoint that never answers only costs the writes of one timeout" {
  var outbox = Outbox<Int>.new(each(:numbered, :in_order, :any_order), is_equal, 1s)
  start = Clock.monotonic()
  for n in 0..1000 { outbox.send(n, start + n * 100ms, :ordinary) }
  expect outbox.unanswered.size == 10 and outbox.by_number.size == 10
}
