import ./practice { Practice }

test "the operator moves the clock by a number of days, or to a date" {
  var registry = Practice {}
  expect registry.send("ann", "CLOCK") == "1000 ok\ntoday 2027-01-01"
  expect registry.send("operator", "ADVANCE 31") == "1000 ok\ntoday 2027-02-01"
  for _ in 0..2 {
    expect registry.send("operator", "ADVANCE 2028-02-29") == "1000 ok\ntoday 2028-02-29"
  }

  expect registry.send("ann", "ADVANCE 1") == "2201 only the operator may move the clock"
  expect registry.send("ann", "CLOCK") == "1000 ok\ntoday 2028-02-29"
}

test "the clock doesn't go back, or too far" {
  (line, refusal) = each(
    ("ADVANCE 2026-12-31", "2004 the clock can't go back"),
    ("ADVANCE 36526", "2004 the clock can't go that far"),
    ("ADVANCE 9223372036854775807", "2004 the clock can't go that far"),
    ("ADVANCE 2027-02-29", "2005 not a date"),
    ("ADVANCE -1", "2005 not a date"),
  )
  var registry = Practice {}
  expect registry.send("operator", line) == refusal
}

test "the clock stops at the end of 9800" {
  var registry = Practice { state: State { today: calendar.last_day - 1 } }
  expect registry.send("operator", "ADVANCE 1") == "1000 ok\ntoday 9800-12-31"
  expect registry.send("operator", "ADVANCE 1") == "2004 the clock can't go that far"
}
