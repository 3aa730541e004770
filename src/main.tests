// These tests run the real main on a simulated network, disk and clock.
import tasks
import server/scenarios { checkpoint, power_loss, send_sigterm, set_disk_fault, start, write_bytes }
import ./live {
  connect, expect_reply, prepare, prices, restart_with, send, set_up_contacts, set_up_name,
  set_up_transferable_name, sign_in, sign_in_everyone, start_with, tokens, with_policy, with_server,
  with_stopped_server,
}
import ./practice { Practice }

with scenarios

test "anything but a valid sign-in closes the connection, and the lines after it aren't run" {
  (line, refusal) = each(
    ("LOGIN ann wrong", "2200 wrong account or token"),
    ("LOGIN ann bo-0123456789abcdef", "2200 wrong account or token"),
    ("CONTACT CREATE pat pat@example.com Pat", "2002 sign in first"),
    ("HELO example.com", "2000 unknown command"),
  )
  with_server(() => {
    _ = connect("stranger")
    answer = write_bytes("stranger", "{line}\nLOGIN ann ann-0123456789abcdef\n", 1s)
    expect answer.bytes() == "{refusal}\n\n"
    expect answer.is_closed()
  })
}

test "a session outlasts a bad line, and ends at LOGOUT" {
  with_server(() => {
    sign_in("ann", "ann")
    expect send("ann", "HELO") == "2000 unknown command"
    expect send("ann", "LOGIN bo bo-0123456789abcdef") == "2002 already signed in"
    answer = write_bytes("ann", "LOGOUT\r\n", 1s)
    expect answer.bytes() == "1500 goodbye\n\n"
    expect answer.is_closed()
  })
}

test "a line that's too long ends the session" {
  with_server(() => {
    sign_in("ann", "ann")
    expect send("ann", "CLOCK".pad_end(8_192)) == "1000 ok\ntoday 2027-01-01"
    expect send("ann", "x".repeat(8_193)) == "2500 the line is too long"
  })
}

test "a connection that's silent for ten minutes is closed" {
  with_server(() => {
    sign_in("ann", "ann")
    scenarios.wait(590s)
    expect not write_bytes("ann", "", 1s).is_closed()
    expect write_bytes("ann", "", 20s).is_closed()
  })
}

test "a confirmed contact survives a power failure" {
  with_server(() => {
    sign_in("before", "ann")
    expect send("before", "CONTACT CREATE pat pat@example.com Pat Lee").starts_with("1000 ")
    power_loss()
    start([])
    sign_in("after", "bo")
    expect send("after", "CONTACT CREATE PAT x@example.com X") == "2302 it already exists"
  })
}

test "the policy file sets the zones and the periods" {
  with_policy(`{"zones": ["example", "invalid"], "new_days": 9}`, () => {
    expect connect("stranger").starts_with("1000 ok\nzones example invalid\n")
    sign_in("ann", "ann")
    _ = send("ann", "CONTACT CREATE pat pat@example.com Pat")
    expect send("ann", "CREATE shop.example 1 pat").contains("status new\nuntil 2027-01-10\n")
    expect send("ann", "CREATE shop.test 1 pat").starts_with("2306 ")
  })
}

test "the policy file sets the prices, which are 0 by default" {
  with_policy(`{"create_price": 10, "renew_price": 8, "restore_price": 1000000}`, () => {
    sign_in("ann", "ann", "")
    expect send("ann", "PRICES")
      == "1000 ok\ncreate_price 10\nrenew_price 8\ntransfer_price 0\nrestore_price 1000000"
    expect send("ann", "PRICES shop.test") == "2001 wrong arguments for this command"
  })
}

test "only the accounts in TOKENS can be credited, whether or not they have signed in" {
  with_server(() => {
    sign_in("operator", "operator", "")
    expect send("operator", "CREDIT bo 5") == "1000 ok\nregistrar bo\nbalance 5"
    expect send("operator", "CREDIT cy 5") == "2303 no such account"
  })
}

test "an account that's taken out of TOKENS is still charged, but can't be credited" {
  with_policy(`{"auto_renew": true, "renew_price": 3}`, () => {
    set_up_name()
    expect_reply("operator", "CREDIT ann 10", "1000")
    start(["TOKENS=operator:operator-0123456789abcdef"])
    sign_in("alone", "operator")
    expect_reply("alone", "CREDIT ann 0", "2303")
    expect_reply("alone", "ADVANCE 2028-02-15", "1000")
    start([tokens])
    sign_in("back", "ann")
    expect send("back", "STATEMENT") == """
      1000 ok
      balance 7
      entry 1 2027-01-01 credit - 10 10
      entry 2 2028-02-15 auto-renew shop.test -3 7
      more no
      """
  })
}

test "the greeting lists the features in the policy's order, and a session in the usual one" {
  with_policy(`{"features": ["fees", "lock"]}`, () => {
    expect connect("ann") == "1000 ok\nzones test\nfeatures fees lock"
    expect send("ann", "LOGIN ann ann-0123456789abcdef fees restore lock")
      == "1000 ok\nregistrar ann\nfeatures lock fees"
  })
}

test "a session gets the features that it asks for and the policy offers" {
  (asked_for, agreed) =
    each(("", "none"), ("lock", "none"), ("dnssec restore lock restore", "restore"))
  with_policy(`{"features": ["restore"]}`, () => {
    expect connect("ann") == "1000 ok\nzones test\nfeatures restore"
    expect send("ann", "LOGIN ann ann-0123456789abcdef {asked_for}")
      == "1000 ok\nregistrar ann\nfeatures {agreed}"
  })
}

test "one registrar's sessions each keep to their own features" {
  with_server(() => {
    set_up_transferable_name()
    sign_in("poller", "ann", "notices")
    sign_in("locker", "ann", "lock")
    expect send("poller", "LOCK shop.test").starts_with("2103 ")
    expect send("locker", "POLL").starts_with("2103 ")
    expect send("locker", "LOCK shop.test").contains("\nnext RENEW UNLOCK\n")
    expect send("poller", "INFO shop.test").contains("\nnext RENEW\n")
    expect send("poller", "DELETE shop.test").starts_with("2304 the name is locked\n")
  })
}

// ## Races and failures

// Sends each line on its connection at the same time, and returns the result codes.
fn race(requests: [(Str, Str)]) -> List<Text> {
  simulate(only: [], () => {
    tasks.map(requests, ((connection, line)) => Text(send(connection, line).first_bytes(4)))
  })
}

test "when two registrars create a name at once, one gets it" {
  with_server(() => {
    set_up_transferable_name()
    codes = race([("ann", "CREATE cafe.test 1 pat"), ("bo", "CREATE cafe.test 1 sam")])
    expect codes.sorted() == ["1000", "2302"]
    winner = if codes[0] == "1000" { "ann" } else { "bo" }
    expect send("ann", "INFO cafe.test").contains("\nsponsor {winner}\n")
  })
}

test "two sessions at once can't spend the same credit, or be charged for the same renewal" {
  (credit, first, second, refusal, left) = each(
    (10, "CREATE bar.test 1 pat", "CREATE inn.test 1 pat", "2104", 0),
    (20, "RENEW shop.test 2028-01-01 1", "RENEW shop.test 2028-01-01 1", "2306", 12),
  )
  with_server(() => {
    set_up_transferable_name()
    restart_with(prices)
    sign_in("ann-2", "ann")
    expect_reply("operator", "CREDIT ann {credit}", "1000")
    expect race([("ann", first), ("ann-2", second)]).sorted() == ["1000", refusal]
    expect send("ann", "STATEMENT").starts_with("1000 ok\nbalance {left}\n")
  })
}

test "a contact or a host can't be deleted just as a name starts to use it" {
  (delete, connection, use) = each(
    ("CONTACT DELETE kim", "ann-2", "UPDATE shop.test tech=kim"),
    ("HOST DELETE ns.example.com", "bo", "CREATE cafe.test 1 sam ns=ns.example.com"),
  )
  with_server(() => {
    set_up_transferable_name()
    sign_in("ann-2", "ann")
    codes = race([("ann", delete), (connection, use)])
    expect codes == ["1000", "2303"] or codes == ["2305", "1000"]
  })
}

test "a rejection, a cancellation and the deadline at once end a transfer just one way" {
  with_server(() => {
    set_up_transferable_name()
    expect send("bo", "TRANSFER shop.test open-sesame").starts_with("1000 ")
    codes =
      race([("ann", "REJECT shop.test"), ("bo", "CANCEL shop.test"), ("operator", "ADVANCE 5")])
    withdrawals = codes[..2].count(code => code == "1000")
    expect withdrawals <= 1 and codes[2] == "1000"
    outcome = if withdrawals == 1 { "ann\nexpires 2028-01-01" } else { "bo\nexpires 2029-01-01" }
    expect send("ann", "INFO shop.test").contains("\nsponsor {outcome}\n")
    expect send("ann", "POLL").starts_with("1000 ok\nwaiting 2\n")
  })
}

fn expect_whole_jump_or_none(replay: Str = "") {
  with_server(() => {
    set_up_transferable_name()
    expect send("bo", "TRANSFER shop.test open-sesame").starts_with("1000 ")
    answer = simulate(replay: replay, () => send("operator", "ADVANCE 2028-01-01"))

    // A jump that got no reply may still be on its way to the disk, and land between two queries.
    if answer.is_empty() { scenarios.wait(10s) }
    sign_in("reader", "bo")
    (clock, info, poll) =
      (send("reader", "CLOCK"), send("reader", "INFO shop.test"), send("reader", "POLL"))
    if clock == "1000 ok\ntoday 2028-01-01" {
      expect info.contains("\nsponsor bo\n") and poll.contains("\nwaiting 2\n")
    } else {
      expect clock == "1000 ok\ntoday 2027-06-01" and not answer.starts_with("1000 ")
      expect info.contains("\nsponsor ann\n") and poll.contains("\nwaiting 1\n")
    }
  })
}

test "whatever fails, a jump happens whole or not at all, and a confirmed one is kept" {
  expect_whole_jump_or_none()
}

test "a jump is whole if its connection is reset while it's being saved" {
  faults = "random_fault(step, 1), random_fault(step, 2), random_fault(step, 6)"
  expect_whole_jump_or_none("{faults}, order(3705528000), dice(926382)")
}

test "whatever fails, an operator who looks before sending a CREDIT again pays just once" {
  with_server(() => {
    sign_in("first", "operator")
    answer = simulate(() => send("first", "CREDIT ann 5"))

    // The server may not have read the line yet.
    if answer.is_empty() { scenarios.wait(10s) }
    sign_in("second", "operator")
    look = send("second", "CREDIT ann 0")
    power_loss()
    start([])
    sign_in("third", "operator")
    if look != "1000 ok\nregistrar ann\nbalance 5" {
      expect look == "1000 ok\nregistrar ann\nbalance 0" and not answer.starts_with("1000 ")
      expect_reply("third", "CREDIT ann 5", "1000")
    }

    sign_in("ann", "ann")
    expect send("ann", "STATEMENT")
      == "1000 ok\nbalance 5\nentry 1 2027-01-01 credit - 5 5\nmore no"
  })
}

test "after a CREDIT whose saving is in doubt, a look only gives a balance that will last" {
  with_server(() => {
    sign_in("first", "operator")
    set_disk_fault(:error)
    expect send("first", "CREDIT ann 5") == "2500 the change may or may not have been saved"
    set_disk_fault(:ok)
    sign_in("second", "operator")
    look = send("second", "CREDIT ann 0")
    power_loss()
    start([])
    sign_in("third", "operator")
    expect send("third", "CREDIT ann 0") == look
  })
}

test "a look at a balance waits for a CREDIT that's still being saved" {
  with_server(() => {
    for connection in ["first", "second"] { sign_in(connection, "operator") }

    set_disk_fault(:slow(2s))
    expect write_bytes("first", "CREDIT ann 5\n", 100ms).bytes().is_empty()
    scenarios.close("first")
    expect_reply("second", "CREDIT ann 0", "1000", ["balance 5"])
    power_loss()
    set_disk_fault(:ok)
    start([])
    sign_in("ann", "ann")
    expect send("ann", "STATEMENT")
      == "1000 ok\nbalance 5\nentry 1 2027-01-01 credit - 5 5\nmore no"
  })
}

test "a command that can't be saved ends its session, and isn't seen by others" {
  with_server(() => {
    set_up_transferable_name()
    set_disk_fault(:full)
    answer = write_bytes("ann", "DELETE shop.test\n", 10s)
    expect answer.bytes() == "2500 the change wasn't saved\n\n"
    expect answer.is_closed()
    expect send("bo", "INFO shop.test").contains("\nstatus active\n")
  })
}

test "a command whose saving is in doubt isn't said to be unsaved" {
  with_server(() => {
    set_up_transferable_name()
    set_disk_fault(:error)
    expect send("ann", "DELETE shop.test") == "2500 the change may or may not have been saved"
  })
}

test "a reply doesn't wait for the next command to be saved" {
  (first, answer) = each(
    ("CLOCK", "1000 ok\ntoday 2027-06-01\n\n"),
    ("HELO", "2000 unknown command\n\n"),
    ("CONTACT DELETE kim", "1000 ok\n\n"),
  )
  with_server(() => {
    set_up_transferable_name()
    set_disk_fault(:slow(5s))
    expect write_bytes("ann", "{first}\nHOST DELETE ns.example.com\n", 60s).bytes() == answer
    expect write_bytes("ann", "", 60s).bytes() == "1000 ok\n\n"
  })
}

// Every kind of command that changes something. Each depends on what earlier ones saved.
const story: List<(Text, Text)> = [
  ("operator", "CREDIT ann 50"),
  ("operator", "CREDIT bo 50"),
  ("ann", "CONTACT CREATE pat pat@example.com Pat"),
  ("ann", "CONTACT CREATE kim kim@example.com Kim"),
  ("ann", "CONTACT UPDATE kim lee@example.com Kim Lee"),
  ("ann", "CREATE shop.test 1 pat admin=kim"),
  ("ann", "HOST CREATE ns.shop.test 192.0.2.1"),
  ("ann", "HOST UPDATE ns.shop.test 192.0.2.2 2001:db8::1"),
  ("ann", "UPDATE shop.test tech=kim ns=ns.shop.test"),
  ("ann", "RENEW shop.test 2028-01-01 2"),
  ("ann", "CODE shop.test open-sesame"),
  ("ann", "LOCK shop.test"),
  ("operator", "ADVANCE 2027-06-01"),
  ("ann", "UNLOCK shop.test"),
  ("bo", "TRANSFER shop.test open-sesame"),
  ("ann", "REJECT shop.test"),
  ("ann", "CODE shop.test open-barley"),
  ("bo", "TRANSFER shop.test open-barley"),
  ("bo", "CANCEL shop.test"),
  ("ann", "ACK 1"),
  ("ann", "CODE shop.test open-wheat"),
  ("bo", "TRANSFER shop.test open-wheat"),
  ("ann", "APPROVE shop.test"),
  ("bo", "DELETE shop.test"),
  ("bo", "RESTORE shop.test"),
  ("operator", "ADVANCE 2040-01-01"),
  ("ann", "CREATE shop.test 1 pat"),
  ("ann", "HOST CREATE ns.shop.test 192.0.2.3"),
  ("ann", "HOST DELETE ns.shop.test"),
  ("ann", "HOST CREATE ns.shop.test 192.0.2.4"),
  ("ann", "DELETE shop.test"),
  ("ann", "CONTACT DELETE kim"),
]

test "after a power failure at each step, the server answers as a registry that never stopped" {
  queries = [
    "CLOCK",
    "INFO shop.test",
    "LIST",
    "POLL",
    "STATEMENT",
    "CONTACT INFO kim",
    "HOST INFO ns.shop.test",
  ]
  policy = prices.replace("}", `, "max_years": 3, "grace_days": 7}`)
  with_policy(policy, () => {
    var steady = Practice { policy: Policy { ..practice.priced, max_years: 3, grace_days: 7 } }
    sign_in_everyone()
    for (registrar, line) in story {
      answer = send(registrar, line)
      expect answer.starts_with("1000 ") and answer == steady.send(registrar, line)
      restart_with(policy, :power_loss)
      for account in live.everyone {
        for query in queries { expect send(account, query) == steady.send(account, query) }
      }
    }
  })
}

test "each folder that --data names holds a registry of its own" {
  with_server(() => {
    set_up_transferable_name()
    for (folder, today) in [("other", "2027-01-01"), ("data", "2027-06-01")] {
      send_sigterm()
      start(["--listen", "127.0.0.1:8090", "--data", folder])
      sign_in(folder, "ann")
      expect send(folder, "CLOCK") == "1000 ok\ntoday {today}"
    }
  })
}

test "a second server doesn't start on the same data, and the first carries on" {
  with_server(() => {
    set_up_name()
    expect scenarios.run_command("--listen 127.0.0.1:8091").exit_code == 3
    expect_reply("ann", "CONTACT CREATE kim kim@example.com Kim", "1000")
  })
}

test "no token or transfer code is saved or logged" {
  with_server(() => {
    since = checkpoint()
    set_up_transferable_name()
    set_disk_fault(:full)
    expect send("bo", "TRANSFER shop.test open-sesame").starts_with("2500 ")
    expect scenarios.count_files_containing("kim@example.com") > 0
    for secret in ["0123456789abcdef", "open-sesame"] {
      expect scenarios.count_writes_containing(secret) == 0 and not since.was_logged(secret)
    }
  })
}

test "a new policy leaves the current stage to end when it was promised to" {
  with_policy(`{"renewal_days": 1}`, () => {
    set_up_transferable_name()
    restart_with(none, :sigterm)
    _ = send("operator", "ADVANCE 2027-12-30")
    expect send("operator", "INFO shop.test").contains("\nstatus active\nuntil 2027-12-31\n")
  })
}

test "a lower quota drops notices at a registrar's next one, and for good" {
  with_server(() => {
    set_up_transferable_name()
    for _ in 0..4 {
      expect_reply("bo", "TRANSFER shop.test open-sesame", "1000")
      expect_reply("ann", "REJECT shop.test", "1000")
      expect_reply("ann", "CODE shop.test open-sesame", "1000")
    }

    expect_reply("bo", "TRANSFER shop.test open-sesame", "1000")
    restart_with(`{"quota": 2}`)
    expect_reply("ann", "POLL", "1000", ["waiting 9", "notice 1"])
    expect_reply("operator", "ADVANCE 5", "1000")
    restart_with("\{}")
    expect_reply("ann", "POLL", "1000", ["waiting 2", "notice 17"])
    for id in 1..17 { expect_reply("ann", "ACK {id}", "2303") }

    expect_reply("ann", "ACK 19", "1000", ["waiting 1", "notice 17"])
    expect_reply("ann", "ACK 17", "1000", ["waiting 0"])
    expect_reply("bo", "POLL", "1000", ["waiting 2", "notice 18"])
  })
}

test "a higher quota brings back no notice that was dropped, and makes room for new ones" {
  with_server(() => {
    set_up_transferable_name()
    for _ in 0..4 {
      expect_reply("bo", "TRANSFER shop.test open-sesame", "1000")
      expect_reply("ann", "REJECT shop.test", "1000")
      expect_reply("ann", "CODE shop.test open-sesame", "1000")
    }

    restart_with(`{"quota": 2}`)
    expect_reply("bo", "TRANSFER shop.test open-sesame", "1000")
    expect_reply("ann", "POLL", "1000", ["waiting 2", "notice 15"])
    restart_with(`{"quota": 4}`)
    expect_reply("ann", "REJECT shop.test", "1000")
    expect_reply("ann", "POLL", "1000", ["waiting 3", "notice 15"])
    expect_reply("ann", "ACK 13", "2303")
    expect_reply("ann", "ACK 15", "1000", ["waiting 2", "notice 17"])
  })
}

test "a new policy that starts the next stage later prolongs the current one" {
  (policy, restart, today, forecast) = each(
    (`{"renewal_days": 60}`, "2027-06-01", "2027-11-02", "active\nuntil 2027-12-02\nthen renewal"),
    (`{"grace_days": 7}`, "2028-01-01", "2028-01-08", "grace\nuntil 2028-02-15\nthen recovery"),
  )
  with_policy(policy, () => {
    set_up_transferable_name()
    _ = send("operator", "ADVANCE {restart}")
    restart_with(none, :sigterm)
    _ = send("operator", "ADVANCE {today}")
    expect send("operator", "INFO shop.test").contains("\nstatus {forecast}\n")
  })
}

test "a name that was promised no renewal period can only be renewed if the new policy has grace" {
  (policy, code) = each(
    (`{"max_years": 1, "grace_days": 0}`, "2304"),
    (`{"max_years": 1, "grace_days": 1}`, "1000"),
  )
  with_policy(`{"renewal_days": 0}`, () => {
    set_up_transferable_name()
    restart_with(policy, :sigterm)
    _ = send("operator", "ADVANCE 2027-12-31")
    expect send("ann", "RENEW shop.test 2028-01-01 1").starts_with("2304 ")
    _ = send("operator", "ADVANCE 1")
    expect send("ann", "RENEW shop.test 2028-01-01 1").starts_with(code)
  })
}

test "a name outlasts its zone and its lock's feature" {
  with_server(() => {
    set_up_transferable_name()
    prepare("ann", ["LOCK shop.test"])
    restart_with(`{"zones": ["example"], "features": []}`, :sigterm)
    expect send("ann", "RENEW shop.test 2028-01-01 1").ends_with("2029-01-01\nlocked yes")
    expect send("ann", "UNLOCK shop.test").ends_with("2029-01-01\nlocked no")
  })
}

// Ann deletes shop.test, and the server restarts without its zone. The name is then released
// tomorrow.
fn release_without_zone() {
  set_up_name()
  expect_reply("operator", "ADVANCE 2027-01-06", "1000")
  expect_reply("ann", "DELETE shop.test", "1000")
  restart_with(`{"zones": ["demo"]}`)
  expect_reply("ann", "INFO shop.test", "1000", ["status recovery", "then release"])
  expect_reply("operator", "ADVANCE 2027-02-09", "1000")
}

test "a name whose zone is gone is said to become unserved, and does" {
  with_server(() => {
    release_without_zone()
    forecast = ["status release", "until 2027-02-10", "then unserved"]
    for account in ["ann", "bo"] { expect_reply(account, "INFO shop.test", "1000", forecast) }

    expect_reply("ann", "RESTORE shop.test", "2304", forecast)
    expect_reply("operator", "ADVANCE 2027-02-10", "1000")
    expect_reply("ann", "INFO shop.test", "1000", ["status unserved"])
  })
}

test "a name whose zone is back is said to become available, and does" {
  with_server(() => {
    release_without_zone()
    restart_with("\{}")
    expect_reply("ann", "INFO shop.test", "1000", ["then available"])
    expect_reply("operator", "ADVANCE 2027-02-10", "1000")
    expect_reply("ann", "CREATE shop.test 1 pat", "1000")
  })
}

// Ann locks shop.test, and the server restarts without that feature.
fn strand_lock() {
  set_up_name()
  prepare("ann", ["LOCK shop.test"])
  restart_with(`{"features": ["restore", "notices"]}`, :sigterm)
}

test "a lock that the policy no longer offers binds until the name's sponsor lifts it" {
  with_server(() => {
    strand_lock()
    expect_reply("ann", "INFO shop.test", "1000", ["next RENEW UNLOCK"])
    expect_reply("ann", "DELETE shop.test", "2304")
    expect_reply("ann", "LOCK shop.test", "2103")
    expect_reply("bo", "UNLOCK shop.test", "2201", ["next none", "locked yes"])
    expect_reply("ann", "UNLOCK shop.test", "1000", ["next RENEW UPDATE CODE DELETE", "locked no"])
    for connection in ["ann", "bo"] {
      for line in ["UNLOCK shop.test", "LOCK shop.test", "UNLOCK none.test"] {
        expect_reply(connection, line, "2103")
      }
    }
  })
}

test "a name that lapsed with such a lock is restored first, and then unlocked" {
  with_server(() => {
    strand_lock()
    expect_reply("operator", "ADVANCE 2028-02-15", "1000")
    expect_reply("ann", "UNLOCK shop.test", "2304", ["status recovery", "next RESTORE"])
    expect_reply("ann", "RESTORE shop.test", "1000", ["next RENEW UNLOCK", "locked yes"])
    expect_reply("ann", "UNLOCK shop.test", "1000", ["locked no"])
  })
}

test "while the policy offers locks, a session has to agree to them to lift one" {
  with_server(() => {
    set_up_transferable_name()
    sign_in("plain", "ann", "")
    expect_reply("ann", "LOCK shop.test", "1000")
    expect_reply("plain", "INFO shop.test", "1000", ["next RENEW"])
    expect_reply("plain", "UNLOCK shop.test", "2103", ["locked yes"])
  })
}

test "the server doesn't start with a mistake in its policy or its accounts" {
  (policy, accounts) = each(
    (`{"grace_day": 1}`, tokens),
    (`{"grace_days": 181}`, tokens),
    (`{"recovery_days": 0}`, tokens),
    (`{"zones": ["co.uk"]}`, tokens),
    (`{"restore_price": 1000001}`, tokens),
    (`{"create_price": -1}`, tokens),
    (`{"renew_price": 1.5}`, tokens),
    ("\{}", "TOKENS=ann lee:ann-0123456789abcdef"),
  )
  with_stopped_server(() => {
    since = checkpoint()
    start_with(policy, accounts)
    expect since.exit_codes() == [2]
  })
}

test "the server doesn't start with a policy that leaves no day on which to renew" {
  policy = `{"max_years": 1, "renewal_days": 0, "grace_days": 0}`
  with_stopped_server(() => {
    since = checkpoint()
    start_with(policy)
    expect since.exit_codes() == [2]
    for setting in ["max_years", "renewal_days", "grace_days", "auto_renew"] {
      expect since.was_logged(setting)
    }
  })
}

test "a policy that differs from that in any one setting lets a name be renewed" {
  (policy, today) = each(
    (`{"max_years": 2, "renewal_days": 0, "grace_days": 0}`, "2027-12-31"),
    (`{"max_years": 1, "renewal_days": 1, "grace_days": 0}`, "2027-12-31"),
    (`{"max_years": 1, "renewal_days": 0, "grace_days": 1}`, "2028-01-01"),
    (`{"max_years": 1, "renewal_days": 0, "grace_days": 0, "auto_renew": true}`, "2028-01-01"),
  )
  with_policy(policy, () => {
    set_up_transferable_name()
    _ = send("operator", "ADVANCE {today}")
    if not policy.contains("auto_renew") {
      expect send("ann", "RENEW shop.test 2028-01-01 1").starts_with("1000 ")
    }

    expect send("ann", "INFO shop.test").contains("\nexpires 2029-01-01\n")
  })
}

// ## Money

test "deleting a new name refunds what was paid, though the prices and the entries are gone" {
  with_policy(prices, () => {
    set_up_contacts()
    expect_reply("operator", "CREDIT ann 100", "1000")
    expect_reply("ann", "CREATE shop.test 1 pat", "1000", [
      "entry 2 2027-01-01 create shop.test -10 90",
    ])
    expect send("ann", "RENEW shop.test 2028-01-01 2")
      .ends_with("\nentry 3 2027-01-01 renew shop.test -16 74")
    expect_reply("ann", "RENEW shop.test 2028-01-01 2", "2306")
    expect send("ann", "STATEMENT").starts_with("1000 ok\nbalance 74\n")
    restart_with(prices.replace(": 10,", `: 50, "quota": 1,`))
    expect_reply("operator", "ADVANCE 2027-01-05", "1000")
    refund = "entry 4 2027-01-05 refund shop.test 26 100"
    expect send("ann", "DELETE shop.test").ends_with("\n{refund}")
    expect send("ann", "STATEMENT") == "1000 ok\nbalance 100\n{refund}\nmore no"
  })
}

test "a transfer is charged when it's asked for, and a rejection refunds what was paid" {
  with_policy(prices, () => {
    set_up_contacts()
    expect_reply("operator", "CREDIT ann 10", "1000")
    prepare("ann", ["CREATE shop.test 1 pat", "CODE shop.test open-sesame"])
    expect_reply("operator", "ADVANCE 2027-03-02", "1000")
    expect_reply("bo", "TRANSFER shop.test wrong-guess", "2202")
    ask = "TRANSFER shop.test open-sesame"
    expect_reply("bo", ask, "2104")
    expect_reply("operator", "CREDIT bo 7", "1000")
    expect_reply("bo", ask, "1000", ["entry 2 2027-03-02 transfer shop.test -7 0"])
    restart_with(prices.replace(": 7,", ": 9,"))
    rejection = send("ann", "REJECT shop.test")
    expect rejection.starts_with("1000 ") and not rejection.contains("\nentry ")
    expect send("bo", "STATEMENT 2")
      == "1000 ok\nbalance 7\nentry 3 2027-03-02 refund shop.test 7 7\nmore no"
    expect_reply("ann", "CODE shop.test open-sesame", "1000")
    expect_reply("operator", "CREDIT bo 2", "1000")
    expect_reply("bo", ask, "1000", ["entry 5 2027-03-02 transfer shop.test -9 0"])
    expect_reply("operator", "ADVANCE 2027-03-07", "1000")
    expect_reply("bo", "INFO shop.test", "1000", ["sponsor bo", "expires 2029-01-01"])
    expect send("bo", "STATEMENT")
      .ends_with("\nentry 5 2027-03-02 transfer shop.test -9 0\nmore no")
  })
}

test "a name that was created for nothing is refunded nothing once there are prices" {
  with_server(() => {
    expect connect("stranger").ends_with("\nfeatures restore lock notices fees")
    set_up_contacts()
    expect send("ann", "CREATE shop.test 1 pat").ends_with("\nlocked no")
    restart_with(prices)
    expect send("ann", "DELETE shop.test")
      == "1000 ok\nname shop.test\nstatus available\nnext CREATE"
    expect send("ann", "STATEMENT") == "1000 ok\nbalance 0\nmore no"
  })
}

test "a lower quota drops entries at the next automatic renewal, and for good" {
  policy = `{"quota": 100, "auto_renew": true, "renew_price": 3}`
  with_policy(policy, () => {
    set_up_name()
    expect_reply("operator", "ADVANCE 2037-01-01", "1000")
    before = send("ann", "STATEMENT")
    expect before.count("\nentry ") == 9
    restart_with(policy.replace("100", "2"))
    expect send("ann", "STATEMENT") == before
    expect_reply("operator", "ADVANCE 2037-02-15", "1000")
    after = """
      1000 ok
      balance -30
      entry 9 2036-02-15 auto-renew shop.test -3 -27
      entry 10 2037-02-15 auto-renew shop.test -3 -30
      more no
      """
    expect send("ann", "STATEMENT") == after
    restart_with(policy)
    expect send("ann", "STATEMENT") == after
  })
}

// Starts the server on files that an earlier build saved, and signs in everyone.
fn with_older_data(files: [(Str, [u8])], policy: Str?, scenario: fn()) {
  with_stopped_server(() => {
    for (name, bytes) in files { scenarios.write_file("data/{name}", bytes) }

    start_with(policy)
    sign_in_everyone()
    scenario()
  })
}

// What the build before billing saved, after Ann had created pat and shop.test.
const before_billing = embed "../test/before_billing/"

test "data from before billing opens, with no balance and nothing to refund" {
  with_older_data(before_billing, prices, () => {
    expect send("ann", "DELETE shop.test")
      == "1000 ok\nname shop.test\nstatus available\nnext CREATE"
    expect send("ann", "STATEMENT") == "1000 ok\nbalance 0\nmore no"
  })
}

// What the last build that removed every dropped entry at once saved. Under a quota of 3, Ann had
// been credited 5 five times.
const before_dropping = embed "../test/before_dropping/"

test "in older data, a statement has the entries that it had, and goes on from there" {
  with_older_data(before_dropping, `{"quota": 2}`, () => {
    entries = [3, 4, 5, 6].map(n => "entry {n} 2027-01-01 credit - 5 {5 * n}")
    expect send("ann", "STATEMENT") == "1000 ok\nbalance 25\n{entries[..3].join("\n")}\nmore no"
    expect_reply("operator", "CREDIT ann 5", "1000")
    expect send("ann", "STATEMENT") == "1000 ok\nbalance 30\n{entries[2..].join("\n")}\nmore no"
  })
}

// ## Clearing hosts

// Ann has shop.test, and ns1.shop.test under it.
fn set_up_host() {
  set_up_name()
  expect_reply("ann", "HOST CREATE ns1.shop.test 192.0.2.1", "1000")
}

test "a lapsed name's host is cleared for good on the day that its release ends, with no notice" {
  with_server(() => {
    set_up_host()
    expect_reply("ann", "UPDATE shop.test ns=ns1.shop.test", "1000")
    expect_reply("operator", "ADVANCE 2028-03-20", "1000")
    expect_reply("ann", "INFO shop.test", "1000", ["status release"])
    expect_reply("ann", "HOST INFO ns1.shop.test", "1000", ["addresses 192.0.2.1", "linked 1"])
    expect send("operator", "ADVANCE 2028-03-21") == "1000 ok\ntoday 2028-03-21"
    expect_reply("ann", "INFO shop.test", "1000", ["status available"])
    expect_reply("ann", "HOST INFO ns1.shop.test", "2303")
    expect send("ann", "POLL") == "1000 ok\nwaiting 0"
    expect send("ann", "STATEMENT") == "1000 ok\nbalance 0\nmore no"
    restart_with("\{}")
    expect_reply("ann", "HOST INFO ns1.shop.test", "2303")
  })
}

test "a host is cleared even if the policy has dropped its zone" {
  with_server(() => {
    set_up_host()
    expect_reply("operator", "ADVANCE 2027-01-06", "1000")
    expect_reply("ann", "DELETE shop.test", "1000")
    restart_with(`{"zones": ["demo"]}`)
    expect_reply("ann", "HOST INFO ns1.shop.test", "1000")
    expect_reply("operator", "ADVANCE 2027-02-10", "1000")
    expect_reply("ann", "INFO shop.test", "1000", ["status unserved"])
    expect_reply("ann", "HOST INFO ns1.shop.test", "2303")
  })
}

test "a host isn't cleared just as another name starts to use it" {
  (connection, line) = each(("ann", "DELETE shop.test"), ("operator", "ADVANCE 2028-03-21"))
  with_server(() => {
    set_up_host()
    codes = race([(connection, line), ("bo", "CREATE cafe.test 5 sam ns=ns1.shop.test")])
    expect codes == ["1000", "2303"] or codes == ["1000", "1000"]
    expect_reply("bo", "HOST INFO ns1.shop.test", codes[1])
  })
}

// What the last build that cleared no hosts saved. Ann had created shop.test and cafe.test, each
// with a host under it, and then deleted cafe.test.
const before_clearing = embed "../test/before_clearing/"

test "in older data, a host that was left behind stays, and one goes with its name" {
  (connection, line) = each(("ann", "DELETE shop.test"), ("operator", "ADVANCE 2028-03-21"))
  with_older_data(before_clearing, none, () => {
    expect_reply("ann", "HOST INFO ns1.shop.test", "1000")
    expect_reply(connection, line, "1000")
    expect_reply("ann", "HOST INFO ns1.shop.test", "2303")
    expect_reply("ann", "HOST INFO ns1.cafe.test", "1000", ["addresses 192.0.2.2"])
  })
}
