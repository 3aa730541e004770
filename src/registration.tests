fn day(text: Str) -> Day { calendar.parse(text) else panic("not a date") }

// Lists the first stages of a name that nobody touches, each with the day that it ends.
fn life(policy: Policy) -> List<Text> {
  var current = Registration("ann", 1, day("2027-01-01"), policy), stages = List<Text>()
  for _ in 0..7 {
    stages.push("{current.stage} {calendar.format(current.ends)}")
    current = current.following(policy) else break
  }

  stages
}

test "a name that nobody renews goes through every period" {
  expect life(Policy {}) == [
    "new 2027-01-06",
    "active 2027-12-02",
    "renewal 2028-01-01",
    "grace 2028-02-15",
    "recovery 2028-03-16",
    "release 2028-03-21",
  ]
}

test "automatic renewal adds a year at the end of grace" {
  expect life(Policy { auto_renew: true })[3..] == [
    "grace 2028-02-15",
    "active 2028-12-02",
    "renewal 2029-01-01",
    "grace 2029-02-15",
  ]
}

test "a period of no days is skipped" {
  policy = Policy { new_days: 0, renewal_days: 0, grace_days: 0 }
  expect life(policy) == ["active 2028-01-01", "recovery 2028-01-31", "release 2028-02-05"]
  expect life(Policy { ..policy, auto_renew: true })[..2]
    == ["active 2028-01-01", "active 2029-01-01"]
}

test "a stage is over on the day that it ends" {
  policy = Policy {}
  name = Registration("ann", 1, day("2027-01-01"), policy)
  expect name.on(day("2027-12-31"), policy)?.stage == :renewal
  expect name.on(day("2028-01-01"), policy)?.stage == :grace
  expect name.on(day("2028-03-20"), policy)?.stage == :release
  expect name.on(day("2028-03-21"), policy) is none
}

test "a term that begins on February 29 ends on the last day of February" {
  expect Registration("ann", 1, day("2028-02-29"), Policy {}).expires == day("2029-02-28")
  expect Registration("ann", 4, day("2028-02-29"), Policy {}).expires == day("2032-02-29")
}
