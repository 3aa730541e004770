import ./practice { Practice, priced }

test "the operator credits an account, which then sees that in its own statement" {
  var registry = Practice {}
  expect registry.send("operator", "CREDIT ann 20") == "1000 ok\nregistrar ann\nbalance 20"
  registry.advance("1")
  expect registry.send("operator", "CREDIT ann -25") == "1000 ok\nregistrar ann\nbalance -5"
  expect registry.statement("ann") == [
    "balance -5",
    "entry 1 2027-01-01 credit - 20 20",
    "entry 2 2027-01-02 credit - -25 -5",
    "more no",
  ]
  expect registry.statement(each("bo", "operator")) == ["balance 0", "more no"]
}

test "a credit of 0 shows the operator a balance, and changes nothing" {
  var registry = Practice {}
  registry.credit("ann", 100)
  before = registry.contents()
  zero = each("0", "-0", "+0")
  expect registry.send("operator", "CREDIT ann {zero}") == "1000 ok\nregistrar ann\nbalance 100"
  expect registry.send("operator", "CREDIT bo {zero}") == "1000 ok\nregistrar bo\nbalance 0"
  expect registry.send("operator", "CREDIT zed {zero}") == "2303 no such account"
  expect registry.send(each("ann", "bo"), "CREDIT ann {zero}")
    == "2201 only the operator may give credit"
  expect registry.statement("ann")
    == ["balance 100", "entry 1 2027-01-01 credit - 100 100", "more no"]
  expect registry.contents() == before
}

test "a credit of 0 drops no entry, even under a lower quota" {
  var registry = Practice {}
  for _ in 0..3 { registry.credit("ann", 5) }

  before = registry.statement("ann")
  registry.policy.quota = 1
  registry.expect_reply("operator", "CREDIT ann 0", "1000", ["balance 15"])
  expect before.size == 5 and registry.statement("ann") == before
}

test "CREDIT checks its amount, then its sender, and then its account" {
  (sender, line, code) = each(
    ("ann", "CREDIT zed 1.5", "2004"),
    ("ann", "CREDIT zed 0", "2201"),
    ("ann", "CREDIT zed 20", "2201"),
    ("ann", "CREDIT é 20", "2201"),
    ("ann", "CREDIT ann 20", "2201"),
    ("operator", "CREDIT zed 20", "2303"),
    ("operator", "CREDIT é 20", "2303"),
    ("operator", "CREDIT ANN 20", "2303"),
    ("operator", "CREDIT ann", "2001"),
  )
  var registry = Practice {}
  expect registry.outcome(sender, line).first_bytes(4) == code
  expect registry.contents() == Practice {}.contents()
}

test "a credit is a whole number of at most a billion either way" {
  var registry = Practice {}
  for amount in ["0.0", "1000000001", "-1000000001", "1.5", "ten", "-", "99999999999999999999"] {
    expect registry.outcome("operator", "CREDIT ann {amount}").starts_with("2004 ")
  }

  for (amount, balance) in [
    ("1000000000", "1000000000"),
    ("+1", "1000000001"),
    ("-1000000000", "1"),
  ] {
    expect registry.field("operator", "CREDIT operator {amount}", "balance") == balance
  }
}

test "a long statement comes in pages" {
  var registry = Practice {}
  for _ in 0..101 {
    registry.prepare("operator", ["CREDIT ann 1", "CREDIT bo 2"])
  }

  first = registry.statement("ann")
  expect first.size == 102 and first[0] == "balance 101"
  expect first[100..] == ["entry 100 2027-01-01 credit - 1 100", "more yes"]
  expect registry.statement("ann", "0") == first
  expect registry.statement("ann", "1")[100..] == ["entry 101 2027-01-01 credit - 1 101", "more no"]
  expect registry.statement("ann", each("101", "9223372036854775807", "99999999999999999999"))
    == ["balance 101", "more no"]
}

test "a statement's starting point has to be digits" {
  var registry = Practice {}
  expect registry.send("ann", "STATEMENT {each("-1", "+1", "1.0", "bo")}")
    == "2005 not an entry's number"
}

test "a lower quota drops a registrar's oldest entries at its next one, and no other's" {
  var registry = Practice {}
  for _ in 0..4 {
    registry.prepare("operator", ["CREDIT ann 1", "CREDIT bo 1"])
  }

  registry.policy.quota = 2
  before = registry.statement("bo")
  expect before.size == 6
  registry.prepare("operator", ["CREDIT ann 1"])
  expect registry.statement("ann") == [
    "balance 5",
    "entry 4 2027-01-01 credit - 1 4",
    "entry 5 2027-01-01 credit - 1 5",
    "more no",
  ]
  expect registry.statement("bo") == before
}

// ## Charges

test "CREATE takes credit, and costs its price for each year" {
  var registry = Practice.with_contacts(priced)
  registry.expect_reply("ann", "CREATE shop.test 2 pat", "2104", [
    "status available", "next CREATE",
  ])
  registry.expect_reply("ann", "CREATE shop.test 11 pat", "2306")
  registry.expect_reply("ann", "CREDIT ann 20", "2201")
  registry.expect_reply("operator", "CREDIT zed 20", "2303")
  registry.expect_reply("operator", "CREDIT ann 0", "1000", ["balance 0"])
  registry.expect_reply("operator", "CREDIT ann 20", "1000", ["registrar ann", "balance 20"])
  entry = "entry 2 2027-01-01 create shop.test -20 0"
  registry.expect_reply("ann", "CREATE shop.test 2 pat", "1000", [entry])
  expect registry.statement("ann")
    == ["balance 0", "entry 1 2027-01-01 credit - 20 20", entry, "more no"]
  expect registry.statement("bo") == ["balance 0", "more no"]
}

test "RESTORE costs a year too if it adds one" {
  var registry = Practice.with_contacts(priced)
  registry.credit("ann", 100)
  registry.prepare("ann", ["CREATE shop.test 1 pat"])
  registry.advance("2027-01-06")
  registry.expect_reply("ann", "DELETE shop.test", "1000")
  registry.expect_reply("ann", "RESTORE shop.test", "1000", [
    "entry 3 2027-01-06 restore shop.test -40 50",
  ])
  registry.advance("2028-02-15")
  registry.credit("ann", -3)
  registry.expect_reply("ann", "RESTORE shop.test", "2104", ["status recovery", "next RESTORE"])
  registry.credit("ann", 1)
  registry.expect_reply("ann", "RESTORE shop.test", "1000", [
    "expires 2029-02-15",
    "entry 6 2028-02-15 restore shop.test -48 0",
  ])
}

test "a command is only refused for money if nothing else refuses it" {
  (registrar, line, code) = each(
    ("ann", "CREATE cafe.test 1 pat", "2104"),
    ("ann", "CREATE cafe.test 1 pat ns=no.example.com", "2303"),
    ("ann", "CREATE cafe.test 1 pat tech=sam", "2201"),
    ("ann", "CREATE shop.test 1 pat", "2302"),
    ("ann", "RENEW shop.test 2028-01-01 1", "2104"),
    ("ann", "RENEW shop.test 2028-01-02 1", "2306"),
    ("ann", "RESTORE shop.test", "2304"),
    ("cy", "TRANSFER shop.test open-sesame", "2104"),
    ("cy", "TRANSFER shop.test wrong-guess", "2202"),
    ("bo", "TRANSFER shop.test open-sesame", "2308"),
  )
  var registry = Practice.with_name(Policy { quota: 2 })
  registry.prepare("ann", ["CODE shop.test open-sesame"])
  registry.prepare("bo", ["CREATE a.test 1 sam", "CREATE b.test 1 sam"])
  registry.advance("2027-12-31")
  registry.policy = Policy { ..priced, quota: 2 }
  before = registry.contents()
  registry.expect_reply(registrar, line, code)
  expect registry.contents() == before
}

test "a free command makes no entry, and works below 0" {
  var registry = Practice.with_contacts()
  registry.credit("ann", -5)
  for line in ["CREATE shop.test 1 pat", "RENEW shop.test 2028-01-01 1", "DELETE shop.test"] {
    registry.expect_reply("ann", line, "1000")
  }

  expect registry.statement("ann") == ["balance -5", "entry 1 2027-01-01 credit - -5 -5", "more no"]
}

test "a session without the feature is charged just the same" {
  var registry = Practice.with_contacts(priced)
  registry.features = []
  registry.credit("ann", 10)
  expect registry.send("ann", "PRICES")
    == "1000 ok\ncreate_price 10\nrenew_price 8\ntransfer_price 7\nrestore_price 40"
  expect registry.send("ann", "CREATE shop.test 1 pat").ends_with("\nlocked no")
  expect registry.statement("ann", "1")
    == ["balance 0", "entry 2 2027-01-01 create shop.test -10 0", "more no"]
}

// ## Refunds

test "a name that's created again isn't refunded for its earlier life" {
  var registry = Practice.with_contacts(priced)
  registry.credit("ann", 100)
  registry.prepare("ann", ["CREATE shop.test 3 pat", "DELETE shop.test", "CREATE shop.test 1 pat"])
  registry.expect_reply("ann", "DELETE shop.test", "1000", [
    "entry 5 2027-01-01 refund shop.test 10 100",
  ])
  registry.expect_reply("ann", "DELETE shop.test", "2303")
}

test "a name that's no longer new isn't refunded" {
  (new_days, days) = each((0, "0"), (5, "5"))
  var registry = Practice.with_contacts(Policy { ..priced, new_days })
  registry.credit("ann", 100)
  registry.prepare("ann", ["CREATE shop.test 1 pat"])
  registry.advance(days)
  registry.prepare("ann", ["RENEW shop.test 2028-01-01 1", "DELETE shop.test"])
  expect registry.field("ann", "STATEMENT", "balance") == "82"
}

test "a transfer that was free isn't refunded, whatever else was paid for the name" {
  var registry = Practice.with_contacts(Policy { create_price: 10 })
  registry.credit("ann", 10)
  registry.prepare("ann", ["CREATE shop.test 1 pat", "CODE shop.test open-sesame"])
  registry.advance("2027-06-01")
  registry.prepare("bo", ["TRANSFER shop.test open-sesame"])
  registry.policy = priced
  registry.expect_reply("bo", "CANCEL shop.test", "1000")
  expect registry.statement("bo") == ["balance 0", "more no"]
}
