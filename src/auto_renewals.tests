import ./practice { Practice, priced }

const renewing: Policy = Policy { ..priced, auto_renew: true }

// Moves the clock to the date, either in one jump or day by day.
fn Practice.reach(edit self, date: Str) {
  if each(true, false) { return @advance(date) }
  while @field("ann", "CLOCK", "today") != date { @advance("1") }
}

test "the clock charges in order of day and then of name, even below 0" {
  var registry = Practice.with_contacts(Policy { ..renewing, quota: 3 })
  registry.credit("ann", 20)
  registry.prepare("ann", ["CREATE b.test 1 pat", "CREATE a.test 1 pat"])
  registry.reach("2029-02-15")
  expect registry.statement("ann") == [
    "balance -32",
    "entry 5 2028-02-15 auto-renew b.test -8 -16",
    "entry 6 2029-02-15 auto-renew a.test -8 -24",
    "entry 7 2029-02-15 auto-renew b.test -8 -32",
    "more no",
  ]
  registry.expect_reply("ann", "RENEW a.test 2030-01-01 1", "2104")
  registry.expect_reply("ann", "LOCK a.test", "1000")
}

// Bo asks for Ann's shop.test on the last day of its grace period. Both then have nothing left.
fn with_late_transfer() -> Practice {
  var registry = Practice.with_contacts(renewing)
  registry.credit("ann", 10)
  registry.credit("bo", 7)
  registry.prepare("ann", ["CREATE shop.test 1 pat", "CODE shop.test open-sesame"])
  registry.advance("2028-02-14")
  registry.prepare("bo", ["TRANSFER shop.test open-sesame"])
  registry
}

test "calling a transfer off after grace charges the sponsor, and each sees only its own entry" {
  refund = "entry 3 2028-02-16 refund shop.test 7 7"
  charge = "entry 3 2028-02-16 auto-renew shop.test -8 -8"
  (registrar, verb, entry) = each(("bo", "CANCEL", refund), ("ann", "REJECT", charge))
  var registry = with_late_transfer()
  registry.advance("2028-02-16")
  registry.expect_reply(registrar, "{verb} shop.test", "1000", ["expires 2029-01-01", entry])
  expect registry.statement("ann", "2") == ["balance -8", charge, "more no"]
  expect registry.statement("bo", "2") == ["balance 7", refund, "more no"]
}

test "a transfer's own year is free, and its new sponsor pays for the next" {
  var registry = with_late_transfer()
  registry.reach("2029-02-15")
  expect registry.statement("ann", "2") == ["balance 0", "more no"]
  expect registry.statement("bo", "2")
    == ["balance -8", "entry 3 2029-02-15 auto-renew shop.test -8 -8", "more no"]
}

test "a deleted name isn't charged for, though its grace period ends during recovery" {
  var registry = Practice.with_name()
  registry.policy = renewing
  registry.advance("2028-01-16")
  registry.prepare("ann", ["DELETE shop.test"])
  registry.reach("2028-06-01")
  expect registry.statement("ann") == ["balance 0", "more no"]
}

test "a year is charged when it's added, even if an earlier policy's stage made that late" {
  var registry = Practice.with_name(Policy { grace_days: 100 })
  registry.advance("2028-01-01")
  registry.policy = renewing
  registry.reach("2029-02-15")
  expect registry.statement("ann") == [
    "balance -16",
    "entry 1 2028-04-10 auto-renew shop.test -8 -8",
    "entry 2 2029-02-15 auto-renew shop.test -8 -16",
    "more no",
  ]
}

test "the operator's jump doesn't show the entries that it makes" {
  var registry = Practice { policy: Policy { auto_renew: true, renew_price: 8 } }
  registry.prepare("operator", ["CONTACT CREATE op op@example.com Op", "CREATE shop.test 1 op"])
  expect registry.send("operator", "ADVANCE 2028-02-15") == "1000 ok\ntoday 2028-02-15"
  expect registry.field("operator", "STATEMENT", "balance") == "-8"
}

test "the rows of dropped entries go as the clock makes new ones, or all at once with a command" {
  var registry = Practice.with_name(Policy { auto_renew: true, renew_price: 3 })
  registry.advance("2037-01-01")
  registry.policy.quota = 2
  for (date, rows) in [("2037-02-15", 8), ("2038-02-15", 7), ("2040-02-15", 5)] {
    registry.advance(date)
    expect registry.state.entries.size() == rows
  }

  if each(true, false) {
    registry.credit("ann", 1)
  } else {
    registry.advance("2042-02-15")
    registry.advance("2044-02-15")
  }

  expect registry.state.entries.size() == 2
}
