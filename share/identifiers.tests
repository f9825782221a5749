import ./grouping { share_a_lot }
import ./patterns { pattern_of }

test "identifiers are blanked" {
  identifier = each(
    "550e8400-e29b-41d4-a716-446655440000",
    "deadbeef-abcd-4abc-face-abcdefabcdef",
    "2027-01-08T10:00:00.123+01:00",
    "10.0.4.17:5432",
    "2001:db8:abcd::1",
    "ann.lee+logs@example.com",
    "7d9f8b6c5-xkqzp",
  )

  expect pattern_of("lost {identifier} again") == "lost <*> again"
}

test "a unit with µ in it is blanked only when it's joined to its number, as any other is" {
  expect pattern_of("耗时850µs完成") == "耗时<*>完成"
  expect pattern_of("took 850 µs, or 0.85 ms") == "took <*> µs, or <*> ms"
}

test "a time in microseconds is in the same lot as one in milliseconds" {
  // The first has the micro sign, and the second has the Greek letter.
  fast = "INFO api GET /orders/17 200 took {each("850\u{b5}s", "850.25\u{3bc}s")}"
  expect share_a_lot([fast, "INFO api GET /orders/92 200 took 1.2ms"])
}
