// Requests that reach the real server at the same time.
import tasks
import server/scenarios
import ./live {
  expect_reply, prepare, prices, restart_with, send, set_up_name, set_up_transferable_name, sign_in,
  with_server,
}

with scenarios

// Sends each line on its connection at the same time, and returns the result codes.
fn race(requests: [(Str, Str)]) -> List<Text> {
  simulate(only: [], () => {
    tasks.map(requests, ((connection, line)) => Text(send(connection, line).first_bytes(4)))
  })
}

test "when two registrars create a name at once, one gets it" {
  with_server(() => {
    set_up_transferable_name()
    codes = race([("ann", "CREATE cafe.test 1 pat"), ("bo", "CREATE cafe.test 1 sam")])
    expect codes.sorted() == ["1000", "2302"]
    winner = if codes[0] == "1000" { "ann" } else { "bo" }
    expect send("ann", "INFO cafe.test").contains("\nsponsor {winner}\n")
  })
}

test "two sessions at once can't spend the same credit, or be charged for the same renewal" {
  (credit, first, second, refusal, left) = each(
    (10, "CREATE bar.test 1 pat", "CREATE inn.test 1 pat", "2104", 0),
    (20, "RENEW shop.test 2028-01-01 1", "RENEW shop.test 2028-01-01 1", "2306", 12),
  )
  with_server(() => {
    set_up_transferable_name()
    restart_with(prices)
    sign_in("ann-2", "ann")
    expect_reply("operator", "CREDIT ann {credit}", "1000")
    expect race([("ann", first), ("ann-2", second)]).sorted() == ["1000", refusal]
    expect send("ann", "STATEMENT").starts_with("1000 ok\nbalance {left}\n")
  })
}

test "a contact or a host can't be deleted just as a name starts to use it" {
  (delete, connection, use) = each(
    ("CONTACT DELETE kim", "ann-2", "UPDATE shop.test tech=kim"),
    ("HOST DELETE ns.example.com", "bo", "CREATE cafe.test 1 sam ns=ns.example.com"),
  )
  with_server(() => {
    set_up_transferable_name()
    sign_in("ann-2", "ann")
    codes = race([("ann", delete), (connection, use)])
    expect codes == ["1000", "2303"] or codes == ["2305", "1000"]
  })
}

test "a host isn't cleared just as another name starts to use it" {
  (connection, line) = each(("ann", "DELETE shop.test"), ("operator", "ADVANCE 2028-03-21"))
  with_server(() => {
    set_up_name()
    prepare("ann", ["HOST CREATE ns1.shop.test 192.0.2.1"])
    codes = race([(connection, line), ("bo", "CREATE cafe.test 5 sam ns=ns1.shop.test")])
    expect codes == ["1000", "2303"] or codes == ["1000", "1000"]
    expect_reply("bo", "HOST INFO ns1.shop.test", codes[1])
  })
}

test "a rejection, a cancellation and the deadline at once end a transfer just one way" {
  with_server(() => {
    set_up_transferable_name()
    expect send("bo", "TRANSFER shop.test open-sesame").starts_with("1000 ")
    codes =
      race([("ann", "REJECT shop.test"), ("bo", "CANCEL shop.test"), ("operator", "ADVANCE 5")])
    withdrawals = codes[..2].count(code => code == "1000")
    expect withdrawals <= 1 and codes[2] == "1000"
    outcome = if withdrawals == 1 { "ann\nexpires 2028-01-01" } else { "bo\nexpires 2029-01-01" }
    expect send("ann", "INFO shop.test").contains("\nsponsor {outcome}\n")
    expect send("ann", "POLL").starts_with("1000 ok\nwaiting 2\n")
  })
}
