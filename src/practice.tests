// A registry for tests, which answers lines as talk.stet does, but with no network or disk.
import ./desk { Session }
import ./names { Registrar }
import ./protocol
import ./reply
import ./state { State }

pub data Practice { state: State = State {} }

// Returns the reply without its empty line.
pub fn Practice.send(edit self, registrar: Str, line: Str) -> Text {
  session = Session { registrar: Registrar.of(registrar) else panic("not a registrar's name") }
  request = protocol.parse(line) catch refusal { return reply.refused(refusal).trim_end() }
  answer = match request {
    :query(query) => desk.answer(@state, session, query)
    :command(command) => desk.run(edit @state, session, command)
    :login(_, _) | :logout => panic("main.tests covers signing in and out")
  }

  answer.trim_end()
}

// Returns just the reply's first line.
pub fn Practice.outcome(edit self, registrar: Str, line: Str) -> Text {
  @send(registrar, line).cut('\n').0
}

// Sends lines that all have to be accepted.
pub fn Practice.prepare(edit self, registrar: Str, lines: [Str]) {
  for line in lines { expect @outcome(registrar, line) == "1000 ok" }
}
