// What becomes of a registry when the real server restarts under another policy.
import server/scenarios
import ./live {
  connect, expect_reply, prepare, prices, restart_with, send, set_up_contacts, set_up_name,
  set_up_transferable_name, with_policy, with_server,
}

with scenarios

// ## Periods

test "a new policy leaves the current stage to end when it was promised to" {
  with_policy(`{"renewal_days": 1}`, () => {
    set_up_transferable_name()
    restart_with(none, :sigterm)
    _ = send("operator", "ADVANCE 2027-12-30")
    expect send("operator", "INFO shop.test").contains("\nstatus active\nuntil 2027-12-31\n")
  })
}

test "a new policy that starts the next stage later prolongs the current one" {
  (policy, restart, today, forecast) = each(
    (`{"renewal_days": 60}`, "2027-06-01", "2027-11-02", "active\nuntil 2027-12-02\nthen renewal"),
    (`{"grace_days": 7}`, "2028-01-01", "2028-01-08", "grace\nuntil 2028-02-15\nthen recovery"),
  )
  with_policy(policy, () => {
    set_up_transferable_name()
    _ = send("operator", "ADVANCE {restart}")
    restart_with(none, :sigterm)
    _ = send("operator", "ADVANCE {today}")
    expect send("operator", "INFO shop.test").contains("\nstatus {forecast}\n")
  })
}

test "a name that was promised no renewal period can only be renewed if the new policy has grace" {
  (policy, code) = each(
    (`{"max_years": 1, "grace_days": 0}`, "2304"),
    (`{"max_years": 1, "grace_days": 1}`, "1000"),
  )
  with_policy(`{"renewal_days": 0}`, () => {
    set_up_transferable_name()
    restart_with(policy, :sigterm)
    _ = send("operator", "ADVANCE 2027-12-31")
    expect send("ann", "RENEW shop.test 2028-01-01 1").starts_with("2304 ")
    _ = send("operator", "ADVANCE 1")
    expect send("ann", "RENEW shop.test 2028-01-01 1").starts_with(code)
  })
}

// ## Zones

test "a name outlasts its zone and its lock's feature" {
  with_server(() => {
    set_up_transferable_name()
    prepare("ann", ["LOCK shop.test"])
    restart_with(`{"zones": ["example"], "features": []}`, :sigterm)
    expect send("ann", "RENEW shop.test 2028-01-01 1").ends_with("2029-01-01\nlocked yes")
    expect send("ann", "UNLOCK shop.test").ends_with("2029-01-01\nlocked no")
  })
}

// Ann deletes shop.test, and the server restarts without its zone. The name is then released
// tomorrow.
fn release_without_zone() {
  set_up_name()
  expect_reply("operator", "ADVANCE 2027-01-06", "1000")
  expect_reply("ann", "DELETE shop.test", "1000")
  restart_with(`{"zones": ["demo"]}`)
  expect_reply("ann", "INFO shop.test", "1000", ["status recovery", "then release"])
  expect_reply("operator", "ADVANCE 2027-02-09", "1000")
}

test "a name whose zone is gone is said to become unserved, and does" {
  with_server(() => {
    release_without_zone()
    forecast = ["status release", "until 2027-02-10", "then unserved"]
    for account in ["ann", "bo"] { expect_reply(account, "INFO shop.test", "1000", forecast) }

    expect_reply("ann", "RESTORE shop.test", "2304", forecast)
    expect_reply("operator", "ADVANCE 2027-02-10", "1000")
    expect_reply("ann", "INFO shop.test", "1000", ["status unserved"])
  })
}

test "a name whose zone is back is said to become available, and does" {
  with_server(() => {
    release_without_zone()
    restart_with("\{}")
    expect_reply("ann", "INFO shop.test", "1000", ["then available"])
    expect_reply("operator", "ADVANCE 2027-02-10", "1000")
    expect_reply("ann", "CREATE shop.test 1 pat", "1000")
  })
}

test "a host is cleared even if the policy has dropped its zone" {
  with_server(() => {
    set_up_name()
    prepare("ann", ["HOST CREATE ns1.shop.test 192.0.2.1"])
    expect_reply("operator", "ADVANCE 2027-01-06", "1000")
    expect_reply("ann", "DELETE shop.test", "1000")
    restart_with(`{"zones": ["demo"]}`)
    expect_reply("ann", "HOST INFO ns1.shop.test", "1000")
    expect_reply("operator", "ADVANCE 2027-02-10", "1000")
    expect_reply("ann", "INFO shop.test", "1000", ["status unserved"])
    expect_reply("ann", "HOST INFO ns1.shop.test", "2303")
  })
}

// ## Locks

// Ann locks shop.test, and the server restarts without that feature.
fn strand_lock() {
  set_up_name()
  prepare("ann", ["LOCK shop.test"])
  restart_with(`{"features": ["restore", "notices"]}`, :sigterm)
}

test "a lock that the policy no longer offers binds until the name's sponsor lifts it" {
  with_server(() => {
    strand_lock()
    expect_reply("ann", "INFO shop.test", "1000", ["next RENEW UNLOCK"])
    expect_reply("ann", "DELETE shop.test", "2304")
    expect_reply("ann", "LOCK shop.test", "2103")
    expect_reply("bo", "UNLOCK shop.test", "2201", ["next none", "locked yes"])
    expect_reply("ann", "UNLOCK shop.test", "1000", ["next RENEW UPDATE CODE DELETE", "locked no"])
    for connection in ["ann", "bo"] {
      for line in ["UNLOCK shop.test", "LOCK shop.test", "UNLOCK none.test"] {
        expect_reply(connection, line, "2103")
      }
    }
  })
}

test "a name that lapsed with such a lock is restored first, and then unlocked" {
  with_server(() => {
    strand_lock()
    expect_reply("operator", "ADVANCE 2028-02-15", "1000")
    expect_reply("ann", "UNLOCK shop.test", "2304", ["status recovery", "next RESTORE"])
    expect_reply("ann", "RESTORE shop.test", "1000", ["next RENEW UNLOCK", "locked yes"])
    expect_reply("ann", "UNLOCK shop.test", "1000", ["locked no"])
  })
}

// ## Prices

test "deleting a new name refunds what was paid, though the prices and the entries are gone" {
  with_policy(prices, () => {
    set_up_contacts()
    expect_reply("operator", "CREDIT ann 100", "1000")
    expect_reply("ann", "CREATE shop.test 1 pat", "1000", [
      "entry 2 2027-01-01 create shop.test -10 90",
    ])
    expect send("ann", "RENEW shop.test 2028-01-01 2")
      .ends_with("\nentry 3 2027-01-01 renew shop.test -16 74")
    expect_reply("ann", "RENEW shop.test 2028-01-01 2", "2306")
    expect send("ann", "STATEMENT").starts_with("1000 ok\nbalance 74\n")
    restart_with(prices.replace(": 10,", `: 50, "quota": 1,`))
    expect_reply("operator", "ADVANCE 2027-01-05", "1000")
    refund = "entry 4 2027-01-05 refund shop.test 26 100"
    expect send("ann", "DELETE shop.test").ends_with("\n{refund}")
    expect send("ann", "STATEMENT") == "1000 ok\nbalance 100\n{refund}\nmore no"
  })
}

test "a transfer is charged when it's asked for, and a rejection refunds what was paid" {
  with_policy(prices, () => {
    set_up_contacts()
    expect_reply("operator", "CREDIT ann 10", "1000")
    prepare("ann", ["CREATE shop.test 1 pat", "CODE shop.test open-sesame"])
    expect_reply("operator", "ADVANCE 2027-03-02", "1000")
    expect_reply("bo", "TRANSFER shop.test wrong-guess", "2202")
    ask = "TRANSFER shop.test open-sesame"
    expect_reply("bo", ask, "2104")
    expect_reply("operator", "CREDIT bo 7", "1000")
    expect_reply("bo", ask, "1000", ["entry 2 2027-03-02 transfer shop.test -7 0"])
    restart_with(prices.replace(": 7,", ": 9,"))
    rejection = send("ann", "REJECT shop.test")
    expect rejection.starts_with("1000 ") and not rejection.contains("\nentry ")
    expect send("bo", "STATEMENT 2")
      == "1000 ok\nbalance 7\nentry 3 2027-03-02 refund shop.test 7 7\nmore no"
    expect_reply("ann", "CODE shop.test open-sesame", "1000")
    expect_reply("operator", "CREDIT bo 2", "1000")
    expect_reply("bo", ask, "1000", ["entry 5 2027-03-02 transfer shop.test -9 0"])
    expect_reply("operator", "ADVANCE 2027-03-07", "1000")
    expect_reply("bo", "INFO shop.test", "1000", ["sponsor bo", "expires 2029-01-01"])
    expect send("bo", "STATEMENT")
      .ends_with("\nentry 5 2027-03-02 transfer shop.test -9 0\nmore no")
  })
}

test "a name that was created for nothing is refunded nothing once there are prices" {
  with_server(() => {
    expect connect("stranger").ends_with("\nfeatures restore lock notices fees")
    set_up_contacts()
    expect send("ann", "CREATE shop.test 1 pat").ends_with("\nlocked no")
    restart_with(prices)
    expect send("ann", "DELETE shop.test")
      == "1000 ok\nname shop.test\nstatus available\nnext CREATE"
    expect send("ann", "STATEMENT") == "1000 ok\nbalance 0\nmore no"
  })
}

// ## Quotas

// Bo asks for shop.test and Ann rejects, four times over, which gives each of them eight notices.
fn set_up_notices() {
  set_up_transferable_name()
  for _ in 0..4 {
    expect_reply("bo", "TRANSFER shop.test open-sesame", "1000")
    expect_reply("ann", "REJECT shop.test", "1000")
    expect_reply("ann", "CODE shop.test open-sesame", "1000")
  }
}

test "a lower quota drops notices at a registrar's next one, and for good" {
  with_server(() => {
    set_up_notices()
    expect_reply("bo", "TRANSFER shop.test open-sesame", "1000")
    restart_with(`{"quota": 2}`)
    expect_reply("ann", "POLL", "1000", ["waiting 9", "notice 1"])
    expect_reply("operator", "ADVANCE 5", "1000")
    restart_with("\{}")
    expect_reply("ann", "POLL", "1000", ["waiting 2", "notice 17"])
    for id in 1..17 { expect_reply("ann", "ACK {id}", "2303") }

    expect_reply("ann", "ACK 19", "1000", ["waiting 1", "notice 17"])
    expect_reply("ann", "ACK 17", "1000", ["waiting 0"])
    expect_reply("bo", "POLL", "1000", ["waiting 2", "notice 18"])
  })
}

test "a higher quota brings back no notice that was dropped, and makes room for new ones" {
  with_server(() => {
    set_up_notices()
    restart_with(`{"quota": 2}`)
    expect_reply("bo", "TRANSFER shop.test open-sesame", "1000")
    expect_reply("ann", "POLL", "1000", ["waiting 2", "notice 15"])
    restart_with(`{"quota": 4}`)
    expect_reply("ann", "REJECT shop.test", "1000")
    expect_reply("ann", "POLL", "1000", ["waiting 3", "notice 15"])
    expect_reply("ann", "ACK 13", "2303")
    expect_reply("ann", "ACK 15", "1000", ["waiting 2", "notice 17"])
  })
}

test "a lower quota drops entries at the next automatic renewal, and for good" {
  policy = `{"quota": 100, "auto_renew": true, "renew_price": 3}`
  with_policy(policy, () => {
    set_up_name()
    expect_reply("operator", "ADVANCE 2037-01-01", "1000")
    before = send("ann", "STATEMENT")
    expect before.count("\nentry ") == 9
    restart_with(policy.replace("100", "2"))
    expect send("ann", "STATEMENT") == before
    expect_reply("operator", "ADVANCE 2037-02-15", "1000")
    after = """
      1000 ok
      balance -30
      entry 9 2036-02-15 auto-renew shop.test -3 -27
      entry 10 2037-02-15 auto-renew shop.test -3 -30
      more no
      """
    expect send("ann", "STATEMENT") == after
    restart_with(policy)
    expect send("ann", "STATEMENT") == after
  })
}
