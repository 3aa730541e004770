import ./calendar
import ./practice { Practice }

test "a new name has a status, and only its sponsor sees its contact" {
  var registry = Practice.with_contacts()
  expect registry.send("bo", "INFO shop.test")
    == "1000 ok\nname shop.test\nstatus available\nnext CREATE"
  summary = """
    1000 ok
    name shop.test
    status new
    until 2027-01-06
    then active
    next RENEW UPDATE CODE DELETE LOCK
    changes 2027-01-06
    sponsor ann
    expires 2029-01-01
    locked no
    """
  expect registry.send("ann", "CREATE Shop.TEST 2 pat") == summary
  expect registry.send("bo", "INFO shop.test")
    == "{summary.replace("RENEW UPDATE CODE DELETE LOCK", "none")}\ncreated 2027-01-01\nns none"
  expect registry.field("ann", "INFO shop.test", "registrant") == "pat"
}

test "a name that can't be created is refused" {
  (line, refusal) = each(
    ("CREATE SHOP.test 1 pat", "2302 it already exists"),
    ("CREATE cafe.com 1 pat", "2306 this registry doesn't serve that zone"),
    ("CREATE www.cafe.test 1 pat", "2005 not a domain name"),
    ("CREATE cafe.test. 1 pat", "2005 not a domain name"),
    ("CREATE -cafe.test 1 pat", "2005 not a domain name"),
    ("CREATE café.test 1 pat", "2005 not a domain name"),
    ("CREATE cafe.test 0 pat", "2004 not a number of years from 1 to 99"),
    ("CREATE cafe.test 11 pat", "2306 the name would be paid for too far ahead"),
    ("CREATE cafe.test 1 nobody", "2303 no such contact"),
    ("CREATE cafe.test 1 sam", "2201 it belongs to another registrar"),
  )
  var registry = Practice.with_name()
  expect registry.outcome("ann", line) == refusal
  expect registry.field("ann", "INFO cafe.test", "status") == "available"
}

test "a name keeps its contact until it's released, and then anyone can have it" {
  var registry = Practice.with_name()
  registry.advance("2028-03-20")
  expect registry.field("ann", "INFO shop.test", "status") == "release"
  expect registry.outcome("ann", "CONTACT DELETE pat") == "2305 a name still uses it"
  expect registry.outcome("bo", "CREATE shop.test 1 sam") == "2302 it already exists"

  registry.advance("1")
  registry.prepare("ann", ["CONTACT DELETE pat"])
  expect registry.field("bo", "CREATE shop.test 1 sam", "sponsor") == "bo"
}

test "a name in another zone is never available" {
  var registry = Practice {}
  expect registry.send("ann", "INFO shop.contest")
    == "1000 ok\nname shop.contest\nstatus unserved\nnext none"
}

test "a renewal counts from the expiry date, and one that's sent twice is carried out once" {
  (today, stage) = each(
    ("2027-01-05", "new"),
    ("2027-06-01", "active"),
    ("2027-12-31", "active"),
    ("2028-02-14", "active"),
  )
  var registry = Practice.with_name()
  registry.advance(today)
  expect registry.field("ann", "RENEW shop.test 2028-01-01 2", "status") == stage
  expect registry.outcome("ann", "RENEW shop.test 2028-01-01 2")
    == "2306 that isn't the name's expiry date"
  expect registry.field("ann", "INFO shop.test", "expires") == "2030-01-01"
}

test "a name that's paid for as far ahead as it can be says when it can be renewed" {
  var registry = Practice.with_name()
  expect registry.outcome("ann", "RENEW shop.test 2028-01-01 10")
    == "2306 the name would be paid for too far ahead"
  registry.prepare("ann", ["RENEW shop.test 2028-01-01 9"])
  registry.advance("2027-12-31")
  expect registry.outcome("ann", "RENEW shop.test 2037-01-01 1") == "2304 it's too early for that"
  expect registry.field("ann", "INFO shop.test", "changes") == "2028-01-01"
  registry.advance("1")
  expect registry.field("ann", "RENEW shop.test 2037-01-01 1", "expires") == "2038-01-01"
}

test "a name in renewal gets one more year, though that passes `max_years`" {
  var registry = Practice.with_name(Policy { max_years: 1 })
  registry.advance("2027-12-01")
  expect registry.outcome("ann", "RENEW shop.test 2028-01-01 1") == "2304 it's too early for that"
  expect registry.field("ann", "RENEW shop.test 2028-01-01 1", "changes") == "2027-12-02"

  registry.advance("1")
  expect registry.field("ann", "INFO shop.test", "status") == "renewal"
  expect registry.field("ann", "INFO shop.test", "next") == "RENEW UPDATE CODE DELETE LOCK"
  expect registry.field("ann", "INFO shop.test", "changes") == "2028-01-01"
  expect registry.outcome("ann", "RENEW shop.test 2028-01-01 2")
    == "2306 the name would be paid for too far ahead"
  expect registry.send("ann", "RENEW shop.test 2028-01-01 1") == """
    1000 ok
    name shop.test
    status active
    until 2028-12-02
    then renewal
    next UPDATE CODE DELETE LOCK
    changes 2028-12-02
    sponsor ann
    expires 2029-01-01
    locked no
    """
  expect registry.outcome("ann", "RENEW shop.test 2029-01-01 1") == "2304 it's too early for that"
}

test "with no grace period, a name can be renewed on its last day, given its expiry date" {
  var registry = Practice.with_name(Policy { max_years: 1, grace_days: 0 })
  registry.advance("2027-12-31")
  expect registry.outcome("ann", "RENEW shop.test 2027-12-31 1")
    == "2306 that isn't the name's expiry date"
  registry.prepare("ann", ["RENEW shop.test 2028-01-01 1"])
  registry.advance("1")
  expect registry.field("ann", "INFO shop.test", "status") == "active"
  expect registry.field("ann", "INFO shop.test", "expires") == "2029-01-01"
}

test "a longer term in renewal keeps to `max_years`" {
  var registry = Practice.with_name(Policy { max_years: 2 })
  registry.advance("2027-12-02")
  expect registry.outcome("ann", "RENEW shop.test 2028-01-01 2")
    == "2306 the name would be paid for too far ahead"
}

test "February 29 doesn't move the limit on how far ahead a name is paid for" {
  var registry = Practice.with_contacts(Policy { max_years: 5 })
  registry.advance("2028-02-29")
  registry.prepare("ann", ["CREATE shop.test 4 pat"])

  // Five years from this day is 2036-02-28.
  registry.advance("2031-02-28")
  expect registry.outcome("ann", "RENEW shop.test 2032-02-29 4")
    == "2306 the name would be paid for too far ahead"

  // One more year will end on 2037-02-28.
  registry.advance("1")
  expect registry.field("ann", "RENEW shop.test 2032-02-29 4", "changes") == "2032-02-28"
}

test "deleting a new name makes it available at once" {
  var registry = Practice.with_name()
  registry.advance("4")
  expect registry.field("ann", "DELETE shop.test", "status") == "available"
  expect registry.outcome("ann", "DELETE shop.test") == "2303 no such name"
  registry.prepare("ann", ["CONTACT DELETE pat"])
}

test "deleting an older name starts its recovery period, and a refusal gives its status" {
  var registry = Practice.with_name()
  registry.advance("5")
  expect registry.outcome("bo", "DELETE shop.test") == "2201 it belongs to another registrar"
  registry.prepare("ann", ["DELETE shop.test"])
  expect registry.send("ann", "RENEW shop.test 2028-01-01 1") == """
    2304 the name's status doesn't allow that
    name shop.test
    status recovery
    until 2027-02-05
    then release
    next RESTORE
    changes 2027-02-05
    sponsor ann
    expires 2028-01-01
    locked no
    """
}

test "a restored name keeps its expiry date, or gets a year from today if that has passed" {
  (deleted, restored, stage, expires) = each(
    ("2027-06-01", "2027-06-30", "active", "2028-01-01"),
    ("2027-12-20", "2027-12-31", "renewal", "2028-01-01"),
    ("2027-12-20", "2028-01-01", "active", "2029-01-01"),
    ("2028-02-14", "2028-03-14", "active", "2029-03-14"),
  )
  var registry = Practice.with_name()
  registry.advance(deleted)
  registry.prepare("ann", ["DELETE shop.test"])
  registry.advance(restored)
  expect registry.outcome("bo", "RESTORE shop.test") == "2201 it belongs to another registrar"
  expect registry.field("ann", "RESTORE shop.test", "status") == stage
  expect registry.field("ann", "INFO shop.test", "expires") == expires
}

test "a name can't be restored before or after its recovery period" {
  var registry = Practice.with_name()
  registry.advance(each("2028-02-14", "2028-03-16"))
  expect registry.outcome("ann", "RESTORE shop.test") == "2304 the name's status doesn't allow that"
}

test "a lock prevents deletion, but not renewal" {
  var registry = Practice.with_name()
  expect registry.outcome("ann", "UNLOCK shop.test") == "2304 the name isn't locked"
  expect registry.field("ann", "LOCK shop.test", "next") == "RENEW UNLOCK"
  expect registry.outcome("ann", "DELETE shop.test") == "2304 the name is locked"
  expect registry.field("ann", "RENEW shop.test 2028-01-01 1", "locked") == "yes"
  registry.prepare("ann", ["UNLOCK shop.test", "DELETE shop.test"])
}

test "a session that lacks a feature isn't offered its commands, and can't use them" {
  var registry = Practice.with_name()
  registry.features = []
  registry.advance("5")
  expect registry.field("ann", "INFO shop.test", "next") == "RENEW UPDATE CODE DELETE"
  expect registry.outcome("ann", "LOCK shop.test").starts_with("2103 ")
  expect registry.field("ann", "DELETE shop.test", "next") == "none"
  expect registry.outcome("ann", "RESTORE shop.test").starts_with("2103 ")
}

test "a contact is in use for as long as it has any role" {
  var registry = Practice.with_contacts()
  registry.prepare("ann", [
    "CONTACT CREATE kim kim@example.com Kim",
    "CREATE shop.test 1 kim admin=kim tech=kim",
  ])
  expect registry.send("ann", "INFO shop.test").ends_with("registrant kim\nadmin kim\ntech kim")
  roles = each(
    ["registrant=pat", "admin=", "tech=pat"],
    ["tech=", "registrant=pat", "admin=pat"],
    ["admin=pat", "tech=", "registrant=pat"],
  )
  for setting in roles {
    expect registry.outcome("ann", "CONTACT DELETE kim") == "2305 a name still uses it"
    registry.prepare("ann", ["UPDATE shop.test {setting}"])
  }

  registry.prepare("ann", ["CONTACT DELETE kim"])
}

test "each role only takes a contact that exists and is the registrar's own" {
  role = each("registrant", "admin", "tech")
  (id, refusal) =
    each(("nobody", "2303 no such contact"), ("sam", "2201 it belongs to another registrar"))
  var registry = Practice.with_name()
  expect registry.outcome("ann", "UPDATE shop.test {role}={id}") == refusal
  expect registry.outcome("ann", "CREATE cafe.test 1 pat {role}={id}") == refusal
}

test "an update that's refused partway changes nothing" {
  (setting, refusal) = each(
    ("tech=nobody", "2303 no such contact"),
    ("tech=sam", "2201 it belongs to another registrar"),
    ("registrant=", "2005 not a contact id"),
    ("owner=pat", "2005 not a setting that a name has"),
  )
  var registry = Practice.with_name()
  expect registry.outcome("ann", "UPDATE shop.test admin=pat {setting}") == refusal
  expect registry.field("ann", "INFO shop.test", "admin") is none
}

test "only the sponsor can update a name, and only while it's unlocked and in good standing" {
  var registry = Practice.with_name()
  expect registry.outcome("bo", "UPDATE shop.test admin=sam")
    == "2201 it belongs to another registrar"
  registry.prepare("ann", ["LOCK shop.test"])
  expect registry.outcome("ann", "UPDATE shop.test admin=pat") == "2304 the name is locked"
  registry.advance("2028-02-15")
  expect registry.outcome("ann", "UPDATE shop.test admin=pat")
    == "2304 the name's status doesn't allow that"
}

// ## Transfers

test "a name stays with its sponsor while a transfer is pending" {
  var registry = Practice.with_transfer("2027-06-01")
  expect registry.field("ann", "INFO shop.test", "next") == "APPROVE REJECT"
  expect registry.field("cy", "INFO shop.test", "next") == "none"
  expect registry.send("bo", "APPROVE shop.test") == """
    2201 it belongs to another registrar
    name shop.test
    status transfer
    until 2027-06-06
    then active
    next CANCEL
    changes 2027-06-06
    sponsor ann
    expires 2028-01-01
    locked no
    gaining bo
    """
  expect registry.outcome("cy", "CANCEL shop.test") == "2201 you haven't asked for this name"
  expect registry.outcome("cy", "TRANSFER shop.test open-sesame").starts_with("2304 ")
  expect registry.outcome("ann", "DELETE shop.test").starts_with("2304 ")
}

test "a registrar that has asked for a name doesn't see its contacts until it gets it" {
  var registry = Practice.with_transfer("2027-06-01")
  expect registry.send("bo", "INFO shop.test").ends_with("gaining bo\ncreated 2027-01-01\nns none")
  registry.prepare("ann", ["APPROVE shop.test"])
  expect registry.send("ann", "INFO shop.test").ends_with("\nns none")
  expect registry.field("bo", "INFO shop.test", "registrant") == "pat"
  expect registry.send("bo", "CONTACT INFO pat") == "2201 it belongs to another registrar"
}

test "a transfer that's approved or left unanswered moves the name and its hosts, and adds a year" {
  var registry = Practice.with_name()
  registry.advance("2027-06-01")
  registry.prepare("ann", ["HOST CREATE ns.shop.test 192.0.2.1", "CODE shop.test open-sesame"])
  registry.prepare("bo", ["TRANSFER shop.test open-sesame"])
  if each(true, false) {
    registry.prepare("ann", ["APPROVE shop.test"])
  } else {
    registry.advance("5")
  }

  expect registry.field("bo", "INFO shop.test", "sponsor") == "bo"
  expect registry.field("bo", "INFO shop.test", "expires") == "2029-01-01"
  expect registry.field("bo", "HOST INFO ns.shop.test", "sponsor") == "bo"
  expect registry.field("ann", "INFO shop.test", "next") == "none"

  // The name keeps its contacts until the new sponsor replaces them.
  expect registry.outcome("ann", "CONTACT DELETE pat") == "2305 a name still uses it"
  registry.prepare("bo", ["UPDATE shop.test registrant=sam"])
  registry.prepare("ann", ["CONTACT DELETE pat"])
}

test "a transfer that's rejected or canceled leaves the name where it was, and uses up the code" {
  (registrar, verb) = each(("ann", "REJECT"), ("bo", "CANCEL"))
  var registry = Practice.with_transfer("2027-06-01")
  expect registry.field(registrar, "{verb} shop.test", "status") == "active"
  expect registry.outcome("bo", "TRANSFER shop.test open-sesame")
    == "2106 the sponsor hasn't set a transfer code"
  registry.advance("10")
  expect registry.field("ann", "INFO shop.test", "sponsor") == "ann"
  expect registry.field("ann", "INFO shop.test", "expires") == "2028-01-01"
}

test "a transfer needs the code, an unlocked name and the end of the waiting period" {
  var registry = Practice.with_name()
  expect registry.outcome("ann", "CODE shop.test short")
    == "2005 a code is 8 to 64 ASCII characters"
  registry.prepare("ann", ["CODE shop.test open-sesame"])
  registry.advance("59")
  expect registry.outcome("bo", "TRANSFER shop.test open-sesame") == "2304 it's too early for that"
  expect registry.field("bo", "INFO shop.test", "changes") == "2027-03-02"
  expect registry.field("ann", "INFO shop.test", "changes") == "2027-12-02"

  registry.advance("1")
  expect registry.outcome("bo", "TRANSFER shop.test Open-sesame") == "2202 wrong transfer code"
  expect registry.outcome("ann", "TRANSFER shop.test open-sesame")
    == "2106 you already sponsor the name"
  registry.prepare("ann", ["LOCK shop.test"])
  expect registry.outcome("bo", "TRANSFER shop.test open-sesame") == "2304 the name is locked"
  expect registry.field("ann", "UNLOCK shop.test", "locked") == "no"
  expect registry.field("bo", "INFO shop.test", "next") == "TRANSFER"
  registry.prepare("ann", ["CODE shop.test"])
  expect registry.field("bo", "INFO shop.test", "next") == "none"
}

test "a transfer adds no year to a name that would then be paid for too far ahead" {
  var registry = Practice.with_transfer("2027-06-01", Policy { max_years: 1 })
  expect registry.field("ann", "APPROVE shop.test", "expires") == "2028-01-01"
}

test "a transfer in the renewal period keeps to `max_years`, and the new sponsor can renew" {
  var registry = Practice.with_transfer("2027-12-10", Policy { max_years: 1 })
  expect registry.outcome("ann", "RENEW shop.test 2028-01-01 1")
    == "2304 the name's status doesn't allow that"
  expect registry.field("ann", "APPROVE shop.test", "status") == "renewal"
  expect registry.field("bo", "INFO shop.test", "sponsor") == "bo"
  expect registry.field("bo", "INFO shop.test", "expires") == "2028-01-01"
  expect registry.field("bo", "RENEW shop.test 2028-01-01 1", "expires") == "2029-01-01"
}

test "a transfer can outlast the grace period" {
  (verb, auto_renew, stage, until) = each(
    ("APPROVE", false, "active", "2028-12-02"),
    ("APPROVE", true, "active", "2028-12-02"),
    ("REJECT", false, "recovery", "2028-03-19"),
    ("REJECT", true, "active", "2028-12-02"),
  )
  var registry = Practice.with_transfer("2028-02-14", Policy { auto_renew })
  registry.advance("4")
  expect registry.field("ann", "{verb} shop.test", "status") == stage
  expect registry.field("ann", "INFO shop.test", "until") == until
}

// ## Extremes

test "the asker's CANCEL after the grace period sends the name to recovery" {
  var registry = Practice.with_transfer("2028-02-14")
  registry.advance("2028-02-15")
  registry.expect_reply("bo", "CANCEL shop.test", "1000", [
    "status recovery",
    "until 2028-03-16",
    "next none",
    "sponsor ann",
  ])
  registry.expect_reply("ann", "INFO shop.test", "1000", ["next RESTORE"])
}

test "the longest term works on the clock's last day, even if the policy then shortens it" {
  var registry = Practice.with_contacts(Policy { max_years: 99 })
  registry.state.today = calendar.last_day
  expect registry.field("ann", "CREATE shop.test 99 pat", "expires") == "9899-12-31"
  registry.policy.max_years = 1
  expect registry.outcome("ann", "RENEW shop.test 9899-12-31 99") == "2304 it's too early for that"
}
