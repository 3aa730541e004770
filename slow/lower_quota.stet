// Gives 100 registrars 9.9 million entries between them, and restarts the built server with a quota
// that keeps 100,000. Then it moves the clock one day, on which every name renews itself.
//
// It takes minutes and 2 GB. Build it, and run it in an empty folder, with the server's path in
// PROGRAM and a free port in PORT.
import exec
import io
import settings
import tasks
import ../test/support/client { check, start_server, with_session }

const registrars = 100
const names_each = 1_000

fn set_quota(quota: Int) {
  io.save("policy.json", `{"auto_renew": true, "renew_price": 3, "quota": ` + "{quota}}")
}

fn main() {
  port = settings.port("PORT") else panic("PORT isn't set")
  accounts = List.filled_by(registrars, i => "r{i}") + ["operator"]
  set_quota(100_000)
  server = start_server(port, accounts)
  _ = tasks.map_index(registrars, i => with_session(port, accounts[i], connection => {
    check(edit connection, "CONTACT CREATE c{i} c@example.com C", "1000 ok")
    for n in 0..names_each {
      check(edit connection, "CREATE n{i}-{n}.test 1 c{i}", "1000 ok")
    }
  }))

  with_session(port, "operator", connection => {
    for _ in 0..3 { check(edit connection, "ADVANCE 12175", "1000 ok") }
  })

  _ = exec.stop(server, :kill, 10s)
  set_quota(1_000)
  lowered = start_server(port, accounts)
  with_session(port, "operator", connection => {
    check(edit connection, "ADVANCE 2127-02-14", "1000 ok")
    started = Clock.monotonic()
    check(edit connection, "ADVANCE 1", "1000 ok\ntoday 2127-02-15")
    took = Clock.monotonic() - started
    if took > 12s { panic("the day took {took}") }
  })

  // A higher quota brings back nothing that was dropped.
  _ = exec.stop(lowered, :kill, 10s)
  set_quota(100_000)
  raised = start_server(port, accounts)
  for i in 0..registrars {
    with_session(port, accounts[i], connection => {
      oldest = "entry 99001 2127-02-15 auto-renew n{i}-0.test -3 -297003"
      check(edit connection, "STATEMENT", "balance -300000\n{oldest}\n")
    })
  }

  if exec.stop(raised, :term, 30s) is not :exited(0) { panic("the server didn't stop cleanly") }
}
