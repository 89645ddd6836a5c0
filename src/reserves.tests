test "an order replaces its priority's reserve from its own second, however they're listed" {
  first = Reserve { priority: 1, bytes: 30 }
  second = Reserve { priority: 1, bytes: 20, ordered_at: 0 }
  third = Reserve { priority: 1, bytes: 0, ordered_at: 50 }
  listed = each([first, second, third], [third, second, first], [second, third, first])
  expect [at_start, 0, 49, 50].map(now => latest(listed, now))
    == [[first], [second], [second], [third]]
}

type Few = Int where 0 <= it <= 3

test "reserves are too large from the first time that the latest add up to too much" (
  drawn: Map<(Few, Few?), Few>,
  capacity: Few,
) {
  listed = drawn.map(((priority, ordered_at), bytes) => Reserve { priority, bytes, ordered_at })
  times = [at_start, 0, 1, 2, 3]
  expect first_repeat(listed) is none
  expect first_excess(listed, capacity).map(reserve => reserve.given_at())
    == times.first_where(now => latest(listed, now).sum(reserve => reserve.bytes) > capacity)
}

test "reserves that add up to more than an Int holds are too large" {
  most = 100_000_000_000_000
  listed = List.filled_by(100_000, priority => Reserve { priority, bytes: most })
  expect first_excess(listed, most) == listed[0]
}
