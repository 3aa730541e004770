// Fills the built server with as many names as it allows, from many connections at once. Then it
// makes the longest jump, in which every name renews itself at a price, kills the server, and
// checks that everything is still there. Last, it opens more connections than a server has room
// for.
import exec
import io
import net
import settings
import tasks
import server/listener
import ./support/client { check, read_reply, start_server, token, with_session }

const connections = 200
const names_each = 500
const accounts: List<Text> = ["ann", "bo", "cy", "di", "operator"]

// Signs in on one connection after another, and returns the greeting that turns one away.
fn crowd(port: net.Port, tries: Int) -> Text {
  if tries == 0 { panic("no connection was turned away") }
  socket = net.connect("127.0.0.1", port)
  var connection = listener.wrap_outgoing(socket.id(), 120s)
  greeting = read_reply(edit connection)
  if not greeting.starts_with("1000 ") { return greeting }
  check(edit connection, "LOGIN ann {token("ann")}", "1000 ok")
  farewell = crowd(port, tries - 1)
  check(edit connection, "CLOCK", "1000 ok")  // Nobody loses a session to the crowd.
  farewell
}

fn main() {
  port = settings.port("PORT") else panic("PORT isn't set")
  io.save("policy.json", `{"auto_renew": true, "renew_price": 1000000}`)
  server = start_server(port, accounts)
  _ = tasks.map_index(connections, i => with_session(port, accounts[i % 4], connection => {
    check(edit connection, "CONTACT CREATE c{i} c@example.com C", "1000 ok")
    for n in 0..names_each {
      check(edit connection, "CREATE n{i}-{n}.test 1 c{i}", "1000 ok")
    }
  }))

  with_session(port, "operator", connection => {
    check(edit connection, "CONTACT CREATE last c@example.com C", "1000 ok")
    check(edit connection, "CREATE last.test 1 last", "2308 the registry has no room")
    check(edit connection, "ADVANCE 36525", "today 2127-01-02")
  })

  _ = exec.stop(server, :kill, 10s)
  restarted = start_server(port, accounts, max_files: 128)
  with_session(port, "ann", connection => {
    check(edit connection, "INFO n0-0.test", "status grace\nuntil 2127-02-15\nthen active\n")
    check(edit connection, "CONTACT INFO c0", "linked {names_each}")
    check(edit connection, "LIST", "more yes")

    // Each of Ann's 25,000 names has been renewed 99 times, and the last time is all that's kept.
    check(
      edit connection,
      "STATEMENT",
      "balance -2475000000000\nentry 2450001 2126-02-15 auto-renew n0-0.test -1000000 -2450001000000\n",
    )
    check(
      edit connection,
      "STATEMENT 2474999",
      "\nentry 2475000 2126-02-15 auto-renew n96-99.test -1000000 -2475000000000\nmore no",
    )
  })

  farewell = crowd(port, 128)
  if farewell != "2502 too many connections\n" { panic("a full server said {farewell}") }
  if exec.stop(restarted, :term, 30s) is not :exited(0) { panic("the server didn't stop cleanly") }
}
