// These tests run the real main on a simulated network, disk and clock.
import server/scenarios { power_loss, start, write_bytes }

with scenarios

const tokens =
  "TOKENS=ann:ann-0123456789abcdef,bo:bo-0123456789abcdef,operator:operator-0123456789abcdef"

fn with_server(scenario: fn()) { with_policy("\{}", scenario) }

fn with_policy(json: Str, scenario: fn()) {
  scenarios.run(
    main,
    settings: ["--listen", "127.0.0.1:8090", "--policy", "policy.json", tokens],
    files: [("policy.json", json)],
    scenario,
  )
}

// Sends a line on the named connection, which stays open. Returns the reply without its empty line.
fn send(connection: Str, line: Str) -> Text {
  write_bytes(connection, "{line}\n", 10s).bytes().utf8_lossy().trim_end()
}

// Opens a connection, and returns the greeting.
fn connect(connection: Str) -> Text {
  write_bytes(connection, "", 10s).bytes().utf8_lossy().trim_end()
}

fn sign_in(connection: Str, account: Str) {
  _ = connect(connection)
  expect send(connection, "LOGIN {account} {account}-0123456789abcdef").starts_with("1000 ")
}

test "anything but a valid sign-in closes the connection, and the lines after it aren't run" {
  (line, refusal) = each(
    ("LOGIN ann wrong", "2200 wrong account or token"),
    ("LOGIN ann bo-0123456789abcdef", "2200 wrong account or token"),
    ("CONTACT CREATE pat pat@example.com Pat", "2002 sign in first"),
    ("HELO example.com", "2000 unknown command"),
  )
  with_server(() => {
    _ = connect("stranger")
    answer = write_bytes("stranger", "{line}\nLOGIN ann ann-0123456789abcdef\n", 1s)
    expect answer.bytes() == "{refusal}\n\n"
    expect answer.is_closed()
  })
}

test "a session outlasts a bad line, and ends at LOGOUT" {
  with_server(() => {
    sign_in("ann", "ann")
    expect send("ann", "HELO") == "2000 unknown command"
    expect send("ann", "LOGIN bo bo-0123456789abcdef") == "2002 already signed in"
    answer = write_bytes("ann", "LOGOUT\r\n", 1s)
    expect answer.bytes() == "1500 goodbye\n\n"
    expect answer.is_closed()
  })
}

test "a line that's too long ends the session" {
  with_server(() => {
    sign_in("ann", "ann")
    expect send("ann", "x".repeat(8_193)) == "2500 the line is too long"
  })
}

test "a confirmed contact survives a power failure" {
  with_server(() => {
    sign_in("before", "ann")
    expect send("before", "CONTACT CREATE pat pat@example.com Pat Lee").starts_with("1000 ")
    power_loss()
    start([])
    sign_in("after", "bo")
    expect send("after", "CONTACT CREATE PAT x@example.com X") == "2302 it already exists"
  })
}

test "the policy file sets the zones and the periods" {
  with_policy(`{"zones": ["example", "invalid"], "new_days": 9}`, () => {
    expect connect("stranger").starts_with("1000 ok\nzones example invalid\n")
    sign_in("ann", "ann")
    _ = send("ann", "CONTACT CREATE pat pat@example.com Pat")
    expect send("ann", "CREATE shop.example 1 pat").contains("status new\nuntil 2027-01-10\n")
    expect send("ann", "CREATE shop.test 1 pat").starts_with("2306 ")
  })
}

test "a session gets the features that it asks for and the policy offers" {
  (asked_for, agreed) =
    each(("", "none"), ("lock", "none"), ("dnssec restore lock restore", "restore"))
  with_policy(`{"features": ["restore"]}`, () => {
    expect connect("ann") == "1000 ok\nzones test\nfeatures restore"
    expect send("ann", "LOGIN ann ann-0123456789abcdef {asked_for}")
      == "1000 ok\nregistrar ann\nfeatures {agreed}"
  })
}
