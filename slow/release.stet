// Fills the built server with the longest names, each using 13 hosts under the next one. Then it
// releases them all in one jump, while another registrar waits to write, and kills the server.
//
// It takes minutes and 5 GB. Build it, and run it in an empty folder, with the server's path in
// PROGRAM and a free port in PORT.
import exec
import io
import settings
import tasks
import ../test/support/client { check, start_server, with_session }

const names = 100_000
const connections = 200
const registrars = 20

fn zone() -> Text { "z".repeat(63) }

fn name(n: Int) -> Text { "{(n % names).zero_pad(63)}.{zone()}" }

fn hosts_under(n: Int) -> List<Text> {
  List.filled_by(13, i => "{i.zero_pad(63)}.{"h".repeat(61)}.{name(n)}")
}

fn main() {
  port = settings.port("PORT") else panic("PORT isn't set")
  io.save("policy.json", `{"quota": 100000, "zones": ["` + zone() + `"]}`)
  accounts = List.filled_by(registrars, i => "r{i}") + ["operator"]
  server = start_server(port, accounts)
  _ = tasks.map_index(connections, i => with_session(port, accounts[i % registrars], connection => {
    check(edit connection, "CONTACT CREATE c{i} c@example.com C", "1000 ok")
    for n in i..names by connections {
      check(edit connection, "CREATE {name(n)} 1 c{i}", "1000 ok")
      for host in hosts_under(n) {
        check(edit connection, "HOST CREATE {host} 192.0.2.1", "1000 ok")
      }
    }
  }))

  _ = tasks.map_index(connections, i => with_session(port, accounts[i % registrars], connection => {
    for n in i..names by connections {
      servers = hosts_under(n + 1).join(",")
      check(edit connection, "UPDATE {name(n)} ns={servers}", "1000 ok")
    }
  }))

  // The first name outlasts the others by a year, so the hosts that it uses stay.
  with_session(port, "r0", connection => {
    check(edit connection, "RENEW {name(0)} 2028-01-01 1", "1000 ok")
  })

  _ = tasks.all(
    () => with_session(port, "operator", connection => {
      check(edit connection, "ADVANCE 36525", "today 2127-01-02")
    }),
    () => with_session(port, "r0", connection => {
      _ = tasks.sleep(500ms)
      check(edit connection, "HOST CREATE ns.example.com", "1000 ok")
    }),
  )

  _ = exec.stop(server, :kill, 10s)
  restarted = start_server(port, accounts)
  with_session(port, "r0", connection => {
    for n in [0, 1, 2, names / 2, names - 1] {
      check(edit connection, "INFO {name(n)}", "status available")
      for host in hosts_under(n) {
        check(edit connection, "HOST INFO {host}", if n == 1 { "linked 0" } else { "2303 " })
      }
    }
  })

  if exec.stop(restarted, :term, 30s) is not :exited(0) { panic("the server didn't stop cleanly") }
}
