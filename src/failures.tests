// What the real server keeps when its power, its disk or its network fails.
import server/scenarios { power_loss, set_disk_fault, start, write_bytes }
import ./live {
  expect_reply, prepare, prices, restart_with, send, set_up_name, set_up_transferable_name, sign_in,
  sign_in_everyone, with_policy, with_server,
}
import ./policy { Policy }
import ./practice { Practice }

with scenarios

// ## Crashes

test "a confirmed contact survives a power failure" {
  with_server(() => {
    sign_in("before", "ann")
    expect send("before", "CONTACT CREATE pat pat@example.com Pat Lee").starts_with("1000 ")
    power_loss()
    start([])
    sign_in("after", "bo")
    expect send("after", "CONTACT CREATE PAT x@example.com X") == "2302 it already exists"
  })
}

// Every kind of command that changes something. Each depends on what earlier ones saved.
const story: List<(Text, Text)> = [
  ("operator", "CREDIT ann 50"),
  ("operator", "CREDIT bo 50"),
  ("ann", "CONTACT CREATE pat pat@example.com Pat"),
  ("ann", "CONTACT CREATE kim kim@example.com Kim"),
  ("ann", "CONTACT UPDATE kim lee@example.com Kim Lee"),
  ("ann", "CREATE shop.test 1 pat admin=kim"),
  ("ann", "HOST CREATE ns.shop.test 192.0.2.1"),
  ("ann", "HOST UPDATE ns.shop.test 192.0.2.2 2001:db8::1"),
  ("ann", "UPDATE shop.test tech=kim ns=ns.shop.test"),
  ("ann", "RENEW shop.test 2028-01-01 2"),
  ("ann", "CODE shop.test open-sesame"),
  ("ann", "LOCK shop.test"),
  ("operator", "ADVANCE 2027-06-01"),
  ("ann", "UNLOCK shop.test"),
  ("bo", "TRANSFER shop.test open-sesame"),
  ("ann", "REJECT shop.test"),
  ("ann", "CODE shop.test open-barley"),
  ("bo", "TRANSFER shop.test open-barley"),
  ("bo", "CANCEL shop.test"),
  ("ann", "ACK 1"),
  ("ann", "CODE shop.test open-wheat"),
  ("bo", "TRANSFER shop.test open-wheat"),
  ("ann", "APPROVE shop.test"),
  ("bo", "DELETE shop.test"),
  ("bo", "RESTORE shop.test"),
  ("operator", "ADVANCE 2040-01-01"),
  ("ann", "CREATE shop.test 1 pat"),
  ("ann", "HOST CREATE ns.shop.test 192.0.2.3"),
  ("ann", "HOST DELETE ns.shop.test"),
  ("ann", "HOST CREATE ns.shop.test 192.0.2.4"),
  ("ann", "DELETE shop.test"),
  ("ann", "CONTACT DELETE kim"),
]

test "after a power failure at each step, the server answers as a registry that never stopped" {
  queries = [
    "CLOCK",
    "INFO shop.test",
    "LIST",
    "POLL",
    "STATEMENT",
    "CONTACT INFO kim",
    "HOST INFO ns.shop.test",
  ]
  policy_file = prices.replace("}", `, "max_years": 3, "grace_days": 7}`)
  with_policy(policy_file, () => {
    var steady = Practice { policy: Policy { ..practice.priced, max_years: 3, grace_days: 7 } }
    sign_in_everyone()
    for (registrar, line) in story {
      answer = send(registrar, line)
      expect answer.starts_with("1000 ") and answer == steady.send(registrar, line)
      restart_with(policy_file, :power_loss)
      for account in live.everyone {
        for query in queries { expect send(account, query) == steady.send(account, query) }
      }
    }
  })
}

test "a lapsed name's host is cleared for good on the day that its release ends, with no notice" {
  with_server(() => {
    set_up_name()
    prepare("ann", ["HOST CREATE ns1.shop.test 192.0.2.1"])
    expect_reply("ann", "UPDATE shop.test ns=ns1.shop.test", "1000")
    expect_reply("operator", "ADVANCE 2028-03-20", "1000")
    expect_reply("ann", "INFO shop.test", "1000", ["status release"])
    expect_reply("ann", "HOST INFO ns1.shop.test", "1000", ["addresses 192.0.2.1", "linked 1"])
    expect send("operator", "ADVANCE 2028-03-21") == "1000 ok\ntoday 2028-03-21"
    expect_reply("ann", "INFO shop.test", "1000", ["status available"])
    expect_reply("ann", "HOST INFO ns1.shop.test", "2303")
    expect send("ann", "POLL") == "1000 ok\nwaiting 0"
    expect send("ann", "STATEMENT") == "1000 ok\nbalance 0\nmore no"
    restart_with("\{}")
    expect_reply("ann", "HOST INFO ns1.shop.test", "2303")
  })
}

// ## Disk faults

test "a command that can't be saved ends its session, and isn't seen by others" {
  with_server(() => {
    set_up_transferable_name()
    set_disk_fault(:full)
    answer = write_bytes("ann", "DELETE shop.test\n", 10s)
    expect answer.bytes() == "2500 the change wasn't saved\n\n"
    expect answer.is_closed()
    expect send("bo", "INFO shop.test").contains("\nstatus active\n")
  })
}

test "a command whose saving is in doubt isn't said to be unsaved" {
  with_server(() => {
    set_up_transferable_name()
    set_disk_fault(:error)
    expect send("ann", "DELETE shop.test") == "2500 the change may or may not have been saved"
  })
}

// ## Jumps

fn expect_whole_jump_or_none(replay: Str = "") {
  with_server(() => {
    set_up_transferable_name()
    expect send("bo", "TRANSFER shop.test open-sesame").starts_with("1000 ")
    answer = simulate(replay: replay, () => send("operator", "ADVANCE 2028-01-01"))

    // A jump that got no reply may still be on its way to the disk, and land between two queries.
    if answer.is_empty() { scenarios.wait(10s) }
    sign_in("reader", "bo")
    (clock, info, poll) =
      (send("reader", "CLOCK"), send("reader", "INFO shop.test"), send("reader", "POLL"))
    if clock == "1000 ok\ntoday 2028-01-01" {
      expect info.contains("\nsponsor bo\n") and poll.contains("\nwaiting 2\n")
    } else {
      expect clock == "1000 ok\ntoday 2027-06-01" and not answer.starts_with("1000 ")
      expect info.contains("\nsponsor ann\n") and poll.contains("\nwaiting 1\n")
    }
  })
}

test "whatever fails, a jump happens whole or not at all, and a confirmed one is kept" {
  expect_whole_jump_or_none()
}

test "a jump is whole if its connection is reset while it's being saved" {
  faults = "random_fault(step, 1), random_fault(step, 2), random_fault(step, 6)"
  expect_whole_jump_or_none("{faults}, order(3705528000), dice(926382)")
}

// ## Looking at a CREDIT

test "whatever fails, an operator who looks before sending a CREDIT again pays just once" {
  with_server(() => {
    sign_in("first", "operator")
    answer = simulate(() => send("first", "CREDIT ann 5"))

    // The server may not have read the line yet.
    if answer.is_empty() { scenarios.wait(10s) }
    sign_in("second", "operator")
    look = send("second", "CREDIT ann 0")
    power_loss()
    start([])
    sign_in("third", "operator")
    if look != "1000 ok\nregistrar ann\nbalance 5" {
      expect look == "1000 ok\nregistrar ann\nbalance 0" and not answer.starts_with("1000 ")
      expect_reply("third", "CREDIT ann 5", "1000")
    }

    sign_in("ann", "ann")
    expect send("ann", "STATEMENT")
      == "1000 ok\nbalance 5\nentry 1 2027-01-01 credit - 5 5\nmore no"
  })
}

test "after a CREDIT whose saving is in doubt, a look only gives a balance that will last" {
  with_server(() => {
    sign_in("first", "operator")
    set_disk_fault(:error)
    expect send("first", "CREDIT ann 5") == "2500 the change may or may not have been saved"
    set_disk_fault(:ok)
    sign_in("second", "operator")
    look = send("second", "CREDIT ann 0")
    power_loss()
    start([])
    sign_in("third", "operator")
    expect send("third", "CREDIT ann 0") == look
  })
}

test "a look at a balance waits for a CREDIT that's still being saved" {
  with_server(() => {
    for connection in ["first", "second"] { sign_in(connection, "operator") }

    set_disk_fault(:slow(2s))
    expect write_bytes("first", "CREDIT ann 5\n", 100ms).bytes().is_empty()
    scenarios.close("first")
    expect_reply("second", "CREDIT ann 0", "1000", ["balance 5"])
    power_loss()
    set_disk_fault(:ok)
    start([])
    sign_in("ann", "ann")
    expect send("ann", "STATEMENT")
      == "1000 ok\nbalance 5\nentry 1 2027-01-01 credit - 5 5\nmore no"
  })
}
