import ./practice { Practice }

test "the operator moves the clock by a number of days, or to a date" {
  var registry = Practice {}
  expect registry.send("ann", "CLOCK") == "1000 ok\ntoday 2027-01-01"
  expect registry.send("operator", "ADVANCE 31") == "1000 ok\ntoday 2027-02-01"
  for _ in 0..2 {
    expect registry.send("operator", "ADVANCE 2028-02-29") == "1000 ok\ntoday 2028-02-29"
  }

  expect registry.send("ann", "ADVANCE 1") == "2201 only the operator may move the clock"
  expect registry.send("ann", "CLOCK") == "1000 ok\ntoday 2028-02-29"
}

test "the clock doesn't go back, or too far" {
  (line, refusal) = each(
    ("ADVANCE 2026-12-31", "2004 the clock can't go back"),
    ("ADVANCE 36526", "2004 the clock can't go that far"),
    ("ADVANCE 9223372036854775807", "2004 the clock can't go that far"),
    ("ADVANCE 2027-02-29", "2005 not a date"),
    ("ADVANCE -1", "2005 not a date"),
  )
  var registry = Practice {}
  expect registry.send("operator", line) == refusal
}

test "the clock stops at the end of 9800" {
  var registry = Practice { state: State { today: calendar.last_day - 1 } }
  expect registry.send("operator", "ADVANCE 1") == "1000 ok\ntoday 9800-12-31"
  expect registry.send("operator", "ADVANCE 1") == "2004 the clock can't go that far"
}

// ## What a day costs

// Counts the rows that were added, changed or removed.
fn count_edits<K: Equal, V: Equal>(before: [(K, V)], after: [(K, V)]) -> Int {
  after.count(row => not before.has(row))
    + before.count(was => not after.any(now => now.0 == was.0))
}

type Few = Int where 0 <= it <= 40

// No jump is shorter than a day, and the store gives up on a change with too many edits. So a day's
// edits have to depend on what happens that day, and not on how much has piled up before it.
test "a day makes a few edits for each name that it moves on, whatever the quota now drops" (
  entries: Few,
  transfers: Few,
  quota: Few,
) {
  var registry = Practice.with_name(Policy { auto_renew: true, renew_price: 3, transfer_days: 1 })
  registry.prepare("ann", ["CREATE cafe.test 1 pat"])
  registry.advance("2028-02-14")
  for _ in 0..entries { registry.credit("ann", 1) }

  for i in 0..=transfers {
    if i > 0 { registry.prepare("bo", ["CANCEL cafe.test"]) }
    registry.prepare("ann", ["CODE cafe.test open-sesame"])
    registry.prepare("bo", ["TRANSFER cafe.test open-sesame"])
  }

  // Today shop.test renews itself, and cafe.test passes to Bo.
  registry.policy.quota = quota + 1
  before = copy registry.state
  registry.advance("1")
  after = registry.state
  expect count_edits(before.entries.all().to_list(), after.entries.all().to_list()) is 1..=3
  expect count_edits(before.notices.all().to_list(), after.notices.all().to_list()) is 2..=6
}
