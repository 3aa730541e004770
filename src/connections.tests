// Connections to the real server, and the sessions on them.
import server/scenarios { set_disk_fault, write_bytes }
import ./live {
  connect, expect_reply, send, set_up_transferable_name, sign_in, with_policy, with_server,
}

with scenarios

test "anything but a valid sign-in closes the connection, and the lines after it aren't run" {
  (line, refusal) = each(
    ("LOGIN ann wrong", "2200 wrong account or token"),
    ("LOGIN ann bo-0123456789abcdef", "2200 wrong account or token"),
    ("CONTACT CREATE pat pat@example.com Pat", "2002 sign in first"),
    ("HELO example.com", "2000 unknown command"),
  )
  with_server(() => {
    _ = connect("stranger")
    answer = write_bytes("stranger", "{line}\nLOGIN ann ann-0123456789abcdef\n", 1s)
    expect answer.bytes() == "{refusal}\n\n"
    expect answer.is_closed()
  })
}

test "a session outlasts a bad line, and ends at LOGOUT" {
  with_server(() => {
    sign_in("ann", "ann")
    expect send("ann", "HELO") == "2000 unknown command"
    expect send("ann", "LOGIN bo bo-0123456789abcdef") == "2002 already signed in"
    answer = write_bytes("ann", "LOGOUT\r\n", 1s)
    expect answer.bytes() == "1500 goodbye\n\n"
    expect answer.is_closed()
  })
}

test "a line that's too long ends the session" {
  with_server(() => {
    sign_in("ann", "ann")
    expect send("ann", "CLOCK".pad_end(8_192)) == "1000 ok\ntoday 2027-01-01"
    expect send("ann", "x".repeat(8_193)) == "2500 the line is too long"
  })
}

test "a connection that's silent for ten minutes is closed" {
  with_server(() => {
    sign_in("ann", "ann")
    scenarios.wait(590s)
    expect not write_bytes("ann", "", 1s).is_closed()
    expect write_bytes("ann", "", 20s).is_closed()
  })
}

test "a reply doesn't wait for the next command to be saved" {
  (first, answer) = each(
    ("CLOCK", "1000 ok\ntoday 2027-06-01\n\n"),
    ("HELO", "2000 unknown command\n\n"),
    ("CONTACT DELETE kim", "1000 ok\n\n"),
  )
  with_server(() => {
    set_up_transferable_name()
    set_disk_fault(:slow(5s))
    expect write_bytes("ann", "{first}\nHOST DELETE ns.example.com\n", 60s).bytes() == answer
    expect write_bytes("ann", "", 60s).bytes() == "1000 ok\n\n"
  })
}

// ## Features

test "a session gets the features that it asks for and the policy offers" {
  (asked_for, agreed) =
    each(("", "none"), ("lock", "none"), ("dnssec restore lock restore", "restore"))
  with_policy(`{"features": ["restore"]}`, () => {
    expect connect("ann") == "1000 ok\nzones test\nfeatures restore"
    expect send("ann", "LOGIN ann ann-0123456789abcdef {asked_for}")
      == "1000 ok\nregistrar ann\nfeatures {agreed}"
  })
}

test "the greeting lists the features in the policy's order, and a session in the usual one" {
  with_policy(`{"features": ["fees", "lock"]}`, () => {
    expect connect("ann") == "1000 ok\nzones test\nfeatures fees lock"
    expect send("ann", "LOGIN ann ann-0123456789abcdef fees restore lock")
      == "1000 ok\nregistrar ann\nfeatures lock fees"
  })
}

test "one registrar's sessions each keep to their own features" {
  with_server(() => {
    set_up_transferable_name()
    sign_in("poller", "ann", "notices")
    sign_in("locker", "ann", "lock")
    expect send("poller", "LOCK shop.test").starts_with("2103 ")
    expect send("locker", "POLL").starts_with("2103 ")
    expect send("locker", "LOCK shop.test").contains("\nnext RENEW UNLOCK\n")
    expect send("poller", "INFO shop.test").contains("\nnext RENEW\n")
    expect send("poller", "DELETE shop.test").starts_with("2304 the name is locked\n")
  })
}

test "while the policy offers locks, a session has to agree to them to lift one" {
  with_server(() => {
    set_up_transferable_name()
    sign_in("plain", "ann", "")
    expect_reply("ann", "LOCK shop.test", "1000")
    expect_reply("plain", "INFO shop.test", "1000", ["next RENEW"])
    expect_reply("plain", "UNLOCK shop.test", "2103", ["locked yes"])
  })
}
