// The real server opens what earlier builds saved.
import server/scenarios
import ./live { expect_reply, prices, send, sign_in_everyone, start_with, with_stopped_server }

with scenarios

// Starts the server on files that an earlier build saved, and signs in everyone.
fn with_older_data(files: [(Str, [u8])], policy: Str?, scenario: fn()) {
  with_stopped_server(() => {
    for (name, bytes) in files { scenarios.write_file("data/{name}", bytes) }

    start_with(policy)
    sign_in_everyone()
    scenario()
  })
}

// What the build before billing saved, after Ann had created pat and shop.test.
const before_billing = embed "../test/before_billing/"

test "data from before billing opens, with no balance and nothing to refund" {
  with_older_data(before_billing, prices, () => {
    expect send("ann", "DELETE shop.test")
      == "1000 ok\nname shop.test\nstatus available\nnext CREATE"
    expect send("ann", "STATEMENT") == "1000 ok\nbalance 0\nmore no"
  })
}

// What the last build that cleared no hosts saved. Ann had created shop.test and cafe.test, each
// with a host under it, and then deleted cafe.test.
const before_clearing = embed "../test/before_clearing/"

test "in older data, a host that was left behind stays, and one goes with its name" {
  (connection, line) = each(("ann", "DELETE shop.test"), ("operator", "ADVANCE 2028-03-21"))
  with_older_data(before_clearing, none, () => {
    expect_reply("ann", "HOST INFO ns1.shop.test", "1000")
    expect_reply(connection, line, "1000")
    expect_reply("ann", "HOST INFO ns1.shop.test", "2303")
    expect_reply("ann", "HOST INFO ns1.cafe.test", "1000", ["addresses 192.0.2.2"])
  })
}

// What the last build that removed every dropped entry at once saved. Under a quota of 3, Ann had
// been credited 5 five times.
const before_dropping = embed "../test/before_dropping/"

test "in older data, a statement has the entries that it had, and goes on from there" {
  with_older_data(before_dropping, `{"quota": 2}`, () => {
    entries = [3, 4, 5, 6].map(n => "entry {n} 2027-01-01 credit - 5 {5 * n}")
    expect send("ann", "STATEMENT") == "1000 ok\nbalance 25\n{entries[..3].join("\n")}\nmore no"
    expect_reply("operator", "CREDIT ann 5", "1000")
    expect send("ann", "STATEMENT") == "1000 ok\nbalance 30\n{entries[2..].join("\n")}\nmore no"
  })
}
