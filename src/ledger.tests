import ./practice { Practice }

test "the operator credits an account, which then sees that in its own statement" {
  var registry = Practice {}
  expect registry.send("operator", "CREDIT ann 20") == "1000 ok\nregistrar ann\nbalance 20"
  registry.advance("1")
  expect registry.send("operator", "CREDIT ann -25") == "1000 ok\nregistrar ann\nbalance -5"
  expect registry.statement("ann") == [
    "balance -5",
    "entry 1 2027-01-01 credit - 20 20",
    "entry 2 2027-01-02 credit - -25 -5",
    "more no",
  ]
  expect registry.statement(each("bo", "operator")) == ["balance 0", "more no"]
}

test "CREDIT checks its amount, then its sender, and then its account" {
  (sender, line, code) = each(
    ("ann", "CREDIT zed 0", "2004"),
    ("ann", "CREDIT zed 20", "2201"),
    ("ann", "CREDIT é 20", "2201"),
    ("ann", "CREDIT ann 20", "2201"),
    ("operator", "CREDIT zed 20", "2303"),
    ("operator", "CREDIT é 20", "2303"),
    ("operator", "CREDIT ANN 20", "2303"),
    ("operator", "CREDIT ann", "2001"),
  )
  var registry = Practice {}
  expect registry.outcome(sender, line).first_bytes(4) == code
  expect registry.contents() == Practice {}.contents()
}

test "a credit is a whole number other than 0, of at most a billion either way" {
  var registry = Practice {}
  for amount in [
    "0", "-0", "1000000001", "-1000000001", "1.5", "ten", "-", "99999999999999999999",
  ] {
    expect registry.outcome("operator", "CREDIT ann {amount}").starts_with("2004 ")
  }

  for (amount, balance) in [
    ("1000000000", "1000000000"),
    ("+1", "1000000001"),
    ("-1000000000", "1"),
  ] {
    expect registry.field("operator", "CREDIT operator {amount}", "balance") == balance
  }
}

test "a long statement comes in pages" {
  var registry = Practice {}
  for _ in 0..101 {
    registry.prepare("operator", ["CREDIT ann 1", "CREDIT bo 2"])
  }

  first = registry.statement("ann")
  expect first.size == 102 and first[0] == "balance 101"
  expect first[100..] == ["entry 100 2027-01-01 credit - 1 100", "more yes"]
  expect registry.statement("ann", "0") == first
  expect registry.statement("ann", "1")[100..] == ["entry 101 2027-01-01 credit - 1 101", "more no"]
  expect registry.statement("ann", each("101", "9223372036854775807", "99999999999999999999"))
    == ["balance 101", "more no"]
}

test "a statement's starting point has to be digits" {
  var registry = Practice {}
  expect registry.send("ann", "STATEMENT {each("-1", "+1", "1.0", "bo")}")
    == "2005 not an entry's number"
}

test "a lower quota drops a registrar's oldest entries at its next one, and no other's" {
  var registry = Practice {}
  for _ in 0..4 {
    registry.prepare("operator", ["CREDIT ann 1", "CREDIT bo 1"])
  }

  registry.policy.quota = 2
  before = registry.statement("bo")
  expect before.size == 6
  registry.prepare("operator", ["CREDIT ann 1"])
  expect registry.statement("ann") == [
    "balance 5",
    "entry 4 2027-01-01 credit - 1 4",
    "entry 5 2027-01-01 credit - 1 5",
    "more no",
  ]
  expect registry.statement("bo") == before
}
