// Handles one connection. A command gets its reply only once it's safely on disk, and a query sees
// only what's on disk.
import net
import server/auth_throttle
import server/config
import server/listener
import server/rules
import ./desk
import ./names { Registrar }
import ./policy { Policy }
import ./protocol { Command, Request }
import ./reply { Farewell, Refusal }
import ./session { Session, features_field, negotiate }
import ./state { database }

const max_line_size = 8_192

pub const options: listener.Options = listener.Options {
  idle_timeout: 10m,
  request_read_timeout: 30s,
  shutdown_timeout: 4s,
  files_per_connection: 0,
}

pub fn handle_connection(
  edit connection: listener.Connection,
  policy: Policy,
  tokens: config.Tokens,
  accounts: [Registrar],
) {
  connection.send(reply.accepted([
    reply.list_field("zones", policy.zones.map(zone => Text(zone))),
    features_field(policy.features),
  ]))
  converse(edit connection, policy, tokens, accounts) catch Farewell(reason) {
    connection.send(reply.farewell(reason))
  }
}

fn converse(
  edit connection: listener.Connection,
  policy: Policy,
  tokens: config.Tokens,
  accounts: [Registrar],
) {
  // Each request is carried out for the registrar that signed in on this connection, with the
  // features that were agreed then, and under the server's policy.
  claim before desk.run(policy: applied, session: used) {
    applied == policy and any sign_in returned opened { used == opened }
  }

  claim before desk.answer(policy: applied, session: used) {
    applied == policy and any sign_in returned opened { used == opened }
  }

  session = sign_in(edit connection, policy, tokens) catch Refusal(refusal) {
    // The client may be speaking another protocol, so its later lines mustn't run as commands.
    return connection.send(reply.refused(refusal))
  }

  loop {
    request = read_request(edit connection) catch Refusal(refusal) {
      connection.send(reply.refused(refusal))
      continue
    }

    // The listener holds replies back while more requests are waiting, and saving may be slow.
    if request is :command(_) { connection.flush() }
    connection.send(respond(policy, accounts, session, request))
  }
}

fn read_request(edit connection: listener.Connection) -> Request {
  connection.mark_idle()  // A shutdown doesn't wait for a connection that is between requests.
  protocol.parse(connection.read_line(max_line_size))
}

fn sign_in(edit connection: listener.Connection, policy: Policy, tokens: config.Tokens) -> Session {
  // A session is only opened for the account that the token belongs to.
  claim if succeeds {
    last auth_throttle.verify_token_text returned :valid(owner) and owner == Text(result.registrar)
  }

  :login(account, token, features) = read_request(edit connection) else fail Refusal.not_signed_in
  match auth_throttle.verify_token_text(connection.socket, token, tokens) {
    :valid(owner) if owner == account => {}
    :valid(_) | :invalid => fail Refusal.bad_token
    :try_later => fail Farewell.try_later
  }

  registrar = Registrar.of(account) else panic("main has checked the accounts' names")
  session = negotiate(registrar, features, policy.features)
  connection.send(reply.accepted(session.describe()))
  session
}

fn respond(policy: Policy, accounts: [Registrar], session: Session, request: Request) -> Text {
  match request {
    :login(_, _, _) => reply.refused(:signed_in)
    :logout => fail Farewell.signed_out
    :query(query) => desk.answer(database.state(), policy, session, query)
    :command(command) => save(policy, accounts, session, command)
  }
}

fn save(policy: Policy, accounts: [Registrar], session: Session, command: Command) -> Text {
  database.change(
    rules.no_caller(),
    (state, _) => desk.run(edit state, policy, accounts, session, command),
  ) catch e {
    Log.line("can't save a change: {e}")
    fail if e.had_no_effect() { Farewell.not_saved } else { Farewell.unsure }
  }
}

pub fn send_goodbye(socket: net.Conn, reason: listener.EndReason) {
  match reason {
    :full => _ = Net.write(socket, reply.farewell(:full))
    :too_long => _ = Net.write(socket, reply.farewell(:too_long))
    :draining | :idle | :stopped(_) | :closed | :aborted => {}
  }
}
