// Runs the real main on a simulated network, disk and clock, for the tests that need more than a
// Practice. A helper that shares its name with one of Practice's does the same as that.
import server/scenarios { start, write_bytes }
import ./main
import ./practice

// ## Starting and stopping

pub const tokens =
  "TOKENS=ann:ann-0123456789abcdef,bo:bo-0123456789abcdef,operator:operator-0123456789abcdef"

// `practice.priced`, as a policy file.
pub const prices =
  `{"create_price": 10, "renew_price": 8, "transfer_price": 7, "restore_price": 40}`

pub fn with_server(scenario: fn()) { with_policy("\{}", scenario) }

pub fn with_policy(policy: Str, scenario: fn()) {
  with_stopped_server(() => {
    start_with(policy)
    scenario()
  })
}

pub fn with_stopped_server(scenario: fn()) { scenarios.run(main.main, autostart: false, scenario) }

// With none for the policy, the server isn't given `--policy` at all.
pub fn start_with(policy: Str?, accounts: Str = tokens) {
  var settings: List<Text> = ["--listen", "127.0.0.1:8090", accounts]
  if policy is some(json) {
    scenarios.write_file("policy.json", json)
    settings.append(["--policy", "policy.json"])
  }

  start(settings)
}

pub type Stop = kill | sigterm | power_loss

// Stops the server and starts it under this policy. Everyone has to have signed in, and then does
// so again.
pub fn restart_with(policy: Str?, stop: Stop = :kill) {
  match stop {
    :kill => scenarios.kill()
    :sigterm => scenarios.send_sigterm()
    :power_loss => scenarios.power_loss()
  }

  start_with(policy)
  for account in everyone { scenarios.close(account) }

  sign_in_everyone()
}

// ## Requests

// Opens a connection, and returns the greeting.
pub fn connect(connection: Str) -> Text {
  write_bytes(connection, "", 10s).bytes().utf8_lossy().trim_end()
}

// Sends a line on the named connection, which stays open. Returns the reply without its empty line.
pub fn send(connection: Str, line: Str) -> Text {
  write_bytes(connection, "{line}\n", 10s).bytes().utf8_lossy().trim_end()
}

pub fn expect_reply(connection: Str, line: Str, code: Str, fields: [Str] = []) {
  practice.expect_answer(line, send(connection, line), code, fields)
}

// Sends lines that all have to be accepted.
pub fn prepare(connection: Str, lines: [Str]) {
  for line in lines {
    expect (line, send(connection, line).cut('\n').0) == (line, "1000 ok")
  }
}

pub fn sign_in(connection: Str, account: Str, features: Str = "restore lock notices fees") {
  _ = connect(connection)
  prepare(connection, ["LOGIN {account} {account}-0123456789abcdef {features}"])
}

// ## Starting points, each of which builds on the one before

pub const everyone: List<Text> = ["ann", "bo", "operator"]

// Each has every feature, on a connection that's named after it.
pub fn sign_in_everyone() {
  for account in everyone { sign_in(account, account) }
}

// Ann has the contact pat, and Bo has sam.
pub fn set_up_contacts() {
  sign_in_everyone()
  prepare("ann", ["CONTACT CREATE pat pat@example.com Pat"])
  prepare("bo", ["CONTACT CREATE sam sam@example.com Sam"])
}

// Ann also has shop.test, which expires on 2028-01-01.
pub fn set_up_name() {
  set_up_contacts()
  prepare("ann", ["CREATE shop.test 1 pat"])
}

// It's 2027-06-01, and shop.test can be transferred. Ann also has a spare contact and host.
pub fn set_up_transferable_name() {
  set_up_name()
  prepare("ann", [
    "CONTACT CREATE kim kim@example.com Kim",
    "HOST CREATE ns.example.com",
    "CODE shop.test open-sesame",
  ])
  prepare("operator", ["ADVANCE 2027-06-01"])
}
