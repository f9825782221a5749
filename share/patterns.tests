test "numbers are blanked, whatever their form" {
  number = each("7", "-7", "+7", "0.25", "1,200,000", "12ms", "1.5e-3", "0x1F")
  expect pattern_of("lag={number} after {number} tries") == "lag=<*> after <*> tries"
}

test "identifiers are blanked" {
  identifier = each(
    "550e8400-e29b-41d4-a716-446655440000",
    "deadbeef-abcd-4abc-face-abcdefabcdef",
    "2027-01-08T10:00:00.123+01:00",
    "10.0.4.17:5432",
    "2001:db8:abcd::1",
    "ann.lee+logs@example.com",
    "7d9f8b6c5-xkqzp",
  )

  expect pattern_of("lost {identifier} again") == "lost <*> again"
}

test "a field that names someone is blanked, even with no digits" {
  expect pattern_of("login user=alice ok") == "login user=<*> ok"
  expect pattern_of("order_id=abc&cartId=xyz") == "order_id=<*>&cartId=<*>"
  expect pattern_of(`{"tenant": "acme-west","level":"warn"}`) == `{"tenant": "<*>","level":"warn"}`
}

test "the words that tell lines apart are kept" {
  expect pattern_of("GET /users/42/orders") == "GET /users/<*>/orders"
  expect pattern_of("checkout-api-7d9f8b6c5-x2qzp ready") == "checkout-api-<*> ready"
  expect pattern_of("s3-uploader done") != pattern_of("s3-janitor done")
  expect pattern_of("state=paid valid=false bad token: expired")
    == "state=paid valid=false bad token: expired"
  expect pattern_of("größe 12 überschritten") == "größe <*> überschritten"
}

test "spacing makes no difference" {
  expect pattern_of("  INFO \t cache   miss ") == "INFO cache miss"
}

test "changing a number never changes the pattern" (before: Text, after: Text, a: Int, b: Int) {
  expect pattern_of("{before} {a} {after}") == pattern_of("{before} {b} {after}")
}
