// Two registries differ only in Ann's secrets, and nobody else may be able to tell them apart.
import ./practice { Practice }

// Ann's shop.test has a code, contacts and a host, and can be transferred.
fn world(person: Str, roles: Str, code: Str) -> Practice {
  var registry = Practice.with_name()
  registry.prepare("ann", [
    "CONTACT UPDATE pat {person}@example.com {person}",
    "CONTACT CREATE kim {person}@example.org {person}",
    "HOST CREATE ns.shop.test 192.0.2.1",
    "UPDATE shop.test {roles} ns=ns.shop.test",
    "CODE shop.test {code}",
  ])
  registry.advance("2027-06-01")
  registry
}

fn worlds() -> (Practice, Practice) {
  (
    world("Pat", "registrant=pat admin=pat", "first-secret"),
    world("Lee", "registrant=kim tech=kim", "another-secret-altogether"),
  )
}

// Every kind of request, aimed at what's Ann's.
const probes: List<Text> = [
  "CLOCK",
  "ADVANCE 1",
  "LIST",
  "POLL",
  "PRICES",
  "STATEMENT",
  "CREDIT ann 1",
  "CREDIT ann 0",
  "ACK 1",
  "ACK 2",
  "INFO shop.test",
  "CREATE shop.test 1 sam",
  "CREATE cafe.test 1 pat",
  "CREATE cafe.test 1 sam admin=kim",
  "CREATE cafe.test 1 sam ns=ns.shop.test",
  "UPDATE shop.test registrant=pat",
  "UPDATE shop.test tech=kim",
  "UPDATE shop.test admin=",
  "UPDATE cafe.test tech=pat",
  "RENEW shop.test 2028-01-01 1",
  "DELETE shop.test",
  "RESTORE shop.test",
  "LOCK shop.test",
  "UNLOCK shop.test",
  "CODE shop.test first-secret",
  "TRANSFER shop.test first-secreT",
  "APPROVE shop.test",
  "REJECT shop.test",
  "CANCEL shop.test",
  "CONTACT INFO pat",
  "CONTACT INFO sam",
  "CONTACT CREATE pat Pat@example.com Pat",
  "CONTACT CREATE new Pat@example.com Pat",
  "CONTACT UPDATE pat Pat@example.com Pat",
  "CONTACT DELETE pat",
  "CONTACT DELETE kim",
  "HOST INFO ns.shop.test",
  "HOST CREATE ns2.shop.test 192.0.2.2",
  "HOST UPDATE ns.shop.test 192.0.2.2",
  "HOST DELETE ns.shop.test",
]

// Sends every pair of probes to both.
fn expect_alike(one: Practice, two: Practice, registrar: Str) {
  for first in probes {
    for second in probes {
      var left = copy one, right = copy two
      for line in [first, second] {
        expect left.send(registrar, line) == right.send(registrar, line)
      }
    }
  }
}

test "in every stage, no two requests tell another registrar a name's contacts or its code" {
  steps: List<(Text, Text)> = each(
    [],
    [("ann", "LOCK shop.test")],
    [("ann", "CODE shop.test open-sesame"), ("bo", "TRANSFER shop.test open-sesame")],
    [("ann", "DELETE shop.test")],
    [("operator", "ADVANCE 2027-12-31")],
    [("operator", "ADVANCE 2028-02-14")],
    [("operator", "ADVANCE 2028-03-20")],
  )
  var (one, two) = worlds()
  for (registrar, line) in steps {
    one.prepare(registrar, [line])
    two.prepare(registrar, [line])
  }

  expect_alike(one, two, each("bo", "operator"))
}

test "no wrong guess at a code gets a reply of its own" {
  var (one, two) = worlds()
  refusal = one.send("bo", "TRANSFER shop.test first-secreT")
  expect refusal.starts_with("2202 ")

  // With this many, some hashes begin or end as the right one does.
  for i in 0..2_000 {
    line = "TRANSFER shop.test first-secret{i}"
    expect one.send("bo", line) == refusal and two.send("bo", line) == refusal
  }
}

test "not even the sponsor is shown a code" {
  var one = world("Pat", "admin=", "first-secret"), two = world("Pat", "admin=", "second-secret")
  expect_alike(one, two, "ann")
  expect one.send("ann", "CODE shop.test third-secret")
    == two.send("ann", "CODE shop.test fourth-secret")
}

test "a name's new sponsor isn't shown the details of the contacts that it came with" {
  var one = world("Pat", "admin=kim", "open-sesame"), two = world("Lee", "admin=kim", "open-sesame")
  for (registrar, line) in [
    ("bo", "TRANSFER shop.test open-sesame"),
    ("ann", "APPROVE shop.test"),
  ] {
    expect one.send(registrar, line).starts_with("1000 ")
      and two.send(registrar, line).starts_with("1000 ")
  }

  expect_alike(one, two, "bo")
}

test "no two requests tell a registrar another's entries, or any but the operator its balance" {
  registrar = each("bo", "operator")
  var (one, two) = worlds()
  one.credit("ann", 100)
  for amount in [7, 3, if registrar == "operator" { 90 } else { -50 }] { two.credit("ann", amount) }

  // A CANCEL then charges Ann for a year, and refunds the asker.
  prices = Policy { ..practice.priced, auto_renew: true }
  (one.policy, two.policy) = (prices, prices)
  for (sender, line) in [
    ("operator", "CREDIT {registrar} 50"),
    ("operator", "ADVANCE 2028-02-14"),
    ("ann", "CODE shop.test open-sesame"),
    (registrar, "TRANSFER shop.test open-sesame"),
    ("operator", "ADVANCE 2"),
  ] {
    one.prepare(sender, [line])
    two.prepare(sender, [line])
  }

  expect_alike(one, two, registrar)
}
