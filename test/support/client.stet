// Starts the built server and talks to it, for the scripts in test/ and slow/.
import exec
import net
import server/listener

pub fn token(account: Str) -> Text { "{account}-0123456789abcdef" }

// Sends a line, and returns the reply without its empty line.
fn ask(edit connection: listener.Connection, line: Str) -> Text {
  connection.send("{line}\n")
  read_reply(edit connection)
}

pub fn read_reply(edit connection: listener.Connection) -> Text {
  var answer = ""
  loop {
    line = connection.read_line(8_192).utf8_lossy()
    if line.is_empty() { return answer }
    answer.add("{line}\n")
  }
}

pub fn check(edit connection: listener.Connection, line: Str, wanted: Str) {
  answer = ask(edit connection, line)
  if not answer.contains(wanted) { panic("{line} gave {answer}") }
}

pub fn with_session(
  port: net.Port,
  account: Str,
  work: fn(edit listener.Connection) fails listener.EndReason,
) {
  socket = net.connect("127.0.0.1", port)
  var connection = listener.wrap_outgoing(socket.id(), 300s)
  _ = read_reply(edit connection)
  check(edit connection, "LOGIN {account} {token(account)}", "1000 ok")
  work(edit connection)
}

pub fn start_server(port: net.Port, accounts: [Text], max_files: Int = 1_000) -> exec.Child {
  program = Env.get("PROGRAM") else panic("PROGRAM isn't set")
  script = `ulimit -n "$1" && exec "$0" --listen "$2" --policy policy.json`
  command =
    exec.any_program("sh", ["-c", script, copy Str(program), "{max_files}", "127.0.0.1:{port}"])
  tokens = accounts.map(account => "{account}:{token(account)}").join(",")
  :started(server) = exec.start(command, exec.Start {
    output: :pipe,
    error: :inherit,
    env: [exec.Variable { name: "TOKENS", value: tokens }],
  }) else panic("the server didn't start")

  if Exec.stream(server, :output)?.next() is none { panic("the server didn't start") }
  server
}
