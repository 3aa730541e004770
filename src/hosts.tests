import ./practice { Practice }

test "a host is created, changed and deleted" {
  var registry = Practice.with_name()
  registry.prepare("ann", ["HOST CREATE NS1.shop.test 192.0.2.1"])
  expect registry.send("ann", "HOST UPDATE ns1.shop.test 192.0.2.2 2001:DB8:0::1 2001:db8::1")
    == "1000 ok\nhost ns1.shop.test\nsponsor ann\naddresses 192.0.2.2 2001:db8::1\nlinked 0"
  for line in ["HOST UPDATE ns1.shop.test 192.0.2.3", "HOST DELETE ns1.shop.test"] {
    expect registry.send("bo", line) == "2201 it belongs to another registrar"
  }

  expect registry.send("ann", "HOST CREATE ns1.shop.test 192.0.2.3") == "2302 it already exists"
  registry.prepare("ann", ["HOST DELETE ns1.shop.test"])
  expect registry.send("ann", "HOST DELETE ns1.shop.test") == "2303 no such host"
  expect registry.send("ann", "HOST INFO ns1.shop.test") == "2303 no such host"
}

test "a host has addresses exactly when it's under one of the registrar's names" {
  (registrar, host, outcome) = each(
    ("bo", "ns.example.com", "1000 ok"),
    ("bo", "ns.example.com 192.0.2.1", "2306 a host in another zone can't have addresses"),
    ("bo", "a.b.shop.test 192.0.2.1", "2201 it belongs to another registrar"),
    ("ann", "ns.shop.test", "2003 a host in this zone needs an address"),
    ("ann", "ns.cafe.test 192.0.2.1", "2303 the name that the host is under isn't registered"),
    ("ann", "ns.shop.test 192.0.2.256", "2005 not an IP address"),
    ("ann", "192.0.2.1", "2005 not a host name"),
    ("ann", "localhost", "2005 not a host name"),
  )
  var registry = Practice.with_name()
  expect registry.outcome(registrar, "HOST CREATE {host}") == outcome
}

test "a host can't be created or updated under a name that can't be updated" {
  wrong_stage = "2304 the name's status doesn't allow that"
  (registrar, line, refusal) = each(
    ("ann", "LOCK shop.test", "2304 the name is locked"),
    ("bo", "TRANSFER shop.test open-sesame", wrong_stage),
    ("ann", "DELETE shop.test", wrong_stage),
    ("operator", "ADVANCE 2028-03-16", wrong_stage),
  )
  var registry = Practice.with_name()
  registry.advance("2027-06-01")
  registry.prepare("ann", ["HOST CREATE ns1.shop.test 192.0.2.1", "CODE shop.test open-sesame"])
  registry.prepare(registrar, [line])
  expect registry.send("ann", "HOST CREATE ns2.shop.test 192.0.2.2") == refusal
  expect registry.send("ann", "HOST UPDATE ns1.shop.test 192.0.2.2") == refusal
}

test "a lock on a name stops a host under it from being updated, but not from being deleted" {
  var registry = Practice.with_name()
  registry.prepare("ann", ["HOST CREATE ns1.shop.test 192.0.2.1", "LOCK shop.test"])
  registry.expect_reply("ann", "HOST UPDATE ns1.shop.test 192.0.2.2", "2304")
  registry.expect_reply("ann", "HOST DELETE ns1.shop.test", "1000")
  registry.expect_reply("ann", "HOST INFO ns1.shop.test", "2303")
}

test "a host that another registrar updates stays in its creator's quota, and goes back to it" {
  var registry = Practice.with_name(Policy { quota: 1 })
  registry.prepare("ann", ["HOST CREATE ns.shop.test 192.0.2.1"])

  // Cy's name keeps the host from being cleared.
  registry.prepare("cy", [
    "CONTACT CREATE kim kim@example.com Kim",
    "CREATE cafe.test 5 kim ns=ns.shop.test",
  ])
  registry.prepare("ann", ["DELETE shop.test"])
  registry.prepare("bo", [
    "CREATE shop.test 1 sam",
    "HOST UPDATE ns.shop.test 192.0.2.2",
    "HOST CREATE bo.example.com",
  ])
  expect registry.send("ann", "HOST CREATE ann.example.com") == "2308 you have reached your quota"
  registry.advance("2028-03-21")
  expect registry.field("bo", "HOST INFO ns.shop.test", "sponsor") == "ann"
}

test "a host can't be deleted while any registrar's name uses it" {
  var registry = Practice.with_name()
  registry.prepare("ann", [
    "HOST CREATE ns.example.com",
    "UPDATE shop.test ns=ns.example.com,NS.example.com",
  ])
  registry.prepare("bo", ["CREATE cafe.test 1 sam ns=ns.example.com"])
  expect registry.field("bo", "INFO shop.test", "ns") == "ns.example.com"
  registry.prepare("ann", ["UPDATE shop.test ns="])
  expect registry.outcome("ann", "HOST DELETE ns.example.com") == "2305 a name still uses it"
  registry.prepare("bo", ["DELETE cafe.test"])
  registry.prepare("ann", ["HOST DELETE ns.example.com"])
  expect registry.outcome("ann", "UPDATE shop.test ns=ns.example.com") == "2303 no such host"
}

test "a host in use outlives the name that it's under, and passes to whoever registers that next" {
  var registry = Practice.with_name()
  registry.prepare("ann", [
    "HOST CREATE ns.shop.test 192.0.2.1",
    "CREATE cafe.test 5 pat ns=ns.shop.test",
  ])
  registry.advance("2029-01-01")
  expect registry.outcome("ann", "HOST UPDATE ns.shop.test 192.0.2.2").starts_with("2303 ")
  expect registry.outcome("ann", "HOST DELETE ns.shop.test") == "2305 a name still uses it"
  registry.prepare("bo", ["CREATE shop.test 1 sam", "HOST UPDATE ns.shop.test 192.0.2.3"])
  expect registry.field("ann", "HOST INFO ns.shop.test", "sponsor") == "bo"
}

test "a name has up to 13 hosts, and a host up to 13 addresses" {
  (count, outcome) = each((13, "1000 ok"), (14, "2004 more than 13 hosts or addresses"))
  var registry = Practice.with_name()
  hosts = List.filled_by(count, i => "ns{i}.example.com")
  for host in hosts { registry.prepare("ann", ["HOST CREATE {host}"]) }

  expect registry.outcome("ann", "UPDATE shop.test ns={hosts.join(",")}") == outcome
  addresses = List.filled_by(count, i => "192.0.2.{i}")
  expect registry.outcome("ann", "HOST CREATE ns.shop.test {addresses.join(" ")}") == outcome
}

// ## Clearing

// Ann has shop.test, and ns1.shop.test under it.
fn with_host(policy: Policy = Policy {}) -> Practice {
  var registry = Practice.with_name(policy)
  registry.prepare("ann", ["HOST CREATE ns1.shop.test 192.0.2.1"])
  registry
}

test "deleting a new name clears its host, which the next sponsor can create afresh" {
  var registry = with_host()
  expect registry.send("ann", "DELETE shop.test")
    == "1000 ok\nname shop.test\nstatus available\nnext CREATE"
  registry.expect_reply("ann", "HOST INFO ns1.shop.test", "2303")
  registry.expect_reply("ann", "CONTACT INFO pat", "1000")
  registry.prepare("bo", ["CREATE shop.test 1 sam"])
  registry.expect_reply("bo", "HOST CREATE ns1.shop.test 192.0.2.9", "1000", [
    "sponsor bo",
    "addresses 192.0.2.9",
    "linked 0",
  ])
}

test "hosts are cleared at any depth under the name, and nowhere else" {
  var registry = with_host()
  registry.prepare("ann", [
    "CREATE myshop.test 1 pat",
    "HOST CREATE shop.test 192.0.2.2",
    "HOST CREATE a.b.shop.test 192.0.2.3",
    "HOST CREATE ns1.myshop.test 192.0.2.4",
    "HOST CREATE shop.test.myshop.test 192.0.2.5",
    "HOST CREATE ns1.shop.example",
    "UPDATE shop.test ns=ns1.myshop.test,ns1.shop.example",
    "DELETE shop.test",
  ])
  for host in ["ns1.shop.test", "a.b.shop.test", "shop.test"] {
    registry.expect_reply("ann", "HOST INFO {host}", "2303")
  }

  for host in ["ns1.myshop.test", "ns1.shop.example", "shop.test.myshop.test"] {
    registry.expect_reply("ann", "HOST INFO {host}", "1000", ["linked 0"])
  }
}

test "deleting a new name spares a host that another name uses, but not one that only it used" {
  (user, contact) = each(("ann", "pat"), ("bo", "sam"))
  var registry = with_host()
  registry.prepare(user, ["CREATE cafe.test 1 {contact} ns=ns1.shop.test"])
  registry.prepare("ann", [
    "HOST CREATE ns2.shop.test 192.0.2.2",
    "UPDATE shop.test ns=ns1.shop.test,ns2.shop.test",
    "DELETE shop.test",
  ])
  registry.expect_reply("ann", "HOST INFO ns2.shop.test", "2303")
  registry.expect_reply("ann", "HOST INFO ns1.shop.test", "1000", ["sponsor ann", "linked 1"])
  registry.expect_reply(user, "INFO cafe.test", "1000", ["ns ns1.shop.test"])

  // It doesn't go with its last user, but with the name that it's under, when that's next gone.
  registry.prepare(user, [each("DELETE cafe.test", "UPDATE cafe.test ns=")])
  registry.expect_reply("ann", "HOST INFO ns1.shop.test", "1000", ["linked 0"])
  registry.prepare("bo", ["CREATE shop.test 1 sam", "DELETE shop.test"])
  registry.expect_reply("ann", "HOST INFO ns1.shop.test", "2303")
}

test "a name that's restored finds its hosts as they were" {
  var registry = with_host()
  registry.advance("2027-01-06")
  registry.prepare("ann", ["DELETE shop.test"])
  registry.advance("2027-02-04")
  registry.prepare("ann", ["RESTORE shop.test"])
  registry.advance("2027-03-01")
  registry.expect_reply("ann", "HOST INFO ns1.shop.test", "1000", [
    "sponsor ann",
    "addresses 192.0.2.1",
  ])
}

test "a host is cleared whoever created it, and then leaves its creator's quota" {
  var registry = with_host(Policy { quota: 1 })
  registry.prepare("ann", ["CODE shop.test open-sesame"])
  registry.advance("2027-03-02")
  registry.prepare("bo", ["TRANSFER shop.test open-sesame"])
  registry.prepare("ann", ["APPROVE shop.test"])
  registry.prepare("bo", ["DELETE shop.test"])
  registry.advance("2027-04-05")
  registry.expect_reply("ann", "HOST CREATE ns1.other.example", "2308")
  registry.advance("2027-04-06")
  registry.expect_reply("ann", "HOST CREATE ns1.other.example", "1000")
}

test "a released name's host is only spared by a name that's released on a later day" {
  (user, user_delay, shop_delay) = (each("cafe.test", "zoo.test"), each(0, 1), each(0, 1))
  var registry = with_host()
  registry.prepare("bo", [
    "CREATE {user} 1 sam ns=ns1.shop.test",
    "HOST CREATE ns1.{user} 192.0.2.2",
  ])
  registry.prepare("ann", ["UPDATE shop.test ns=ns1.{user}"])
  registry.advance("2027-01-06")
  for delay in 0..2 {
    if delay == user_delay { registry.prepare("bo", ["DELETE {user}"]) }
    if delay == shop_delay { registry.prepare("ann", ["DELETE shop.test"]) }
    registry.advance("1")
  }

  step = each(1, 40)
  for _ in 0..(40 / step) { registry.advance("{step}") }

  for (host, is_spared) in [
    ("ns1.shop.test", user_delay > shop_delay),
    ("ns1.{user}", shop_delay > user_delay),
  ] {
    registry.expect_reply("ann", "HOST INFO {host}", if is_spared { "1000" } else { "2303" })
  }
}

// ## Other zones

test "a host that has outlived its name can't be updated, even once its zone is dropped" {
  var registry = with_host()
  registry.prepare("bo", ["CREATE blog.test 1 sam ns=ns1.shop.test"])
  registry.prepare("ann", ["DELETE shop.test"])
  registry.policy.zones = [each("test", "demo")]
  for line in ["HOST UPDATE ns1.shop.test", "HOST UPDATE ns1.shop.test 192.0.2.2"] {
    registry.expect_reply("ann", line, "2303")
    registry.expect_reply("bo", line, "2201")
  }

  registry.expect_reply("ann", "HOST INFO ns1.shop.test", "1000", [
    "sponsor ann",
    "addresses 192.0.2.1",
    "linked 1",
  ])
  registry.prepare("bo", ["UPDATE blog.test ns="])
  registry.expect_reply("ann", "HOST DELETE ns1.shop.test", "1000")
}

test "dropping a zone changes nothing for a host whose name is registered, or that's elsewhere" {
  var registry = with_host()
  registry.prepare("ann", ["HOST CREATE ns1.far.example"])
  registry.policy.zones = ["demo"]
  registry.expect_reply("ann", "HOST UPDATE ns1.shop.test 192.0.2.2", "1000")
  registry.expect_reply("ann", "HOST UPDATE ns1.far.example", "1000")
  registry.expect_reply("ann", "HOST UPDATE ns1.far.example 192.0.2.3", "2306")
}

test "when a zone is added, its hosts come under its names like any others" {
  var registry = Practice.with_name()
  registry.prepare("ann", ["HOST CREATE ns1.dns.demo"])
  registry.policy.zones = ["test", "demo"]
  registry.expect_reply("ann", "HOST UPDATE ns1.dns.demo", "2303")
  registry.prepare("bo", ["CREATE dns.demo 1 sam", "HOST UPDATE ns1.dns.demo 192.0.2.1"])
  registry.prepare("bo", ["DELETE dns.demo"])
  registry.expect_reply("ann", "HOST INFO ns1.dns.demo", "2303")
}
