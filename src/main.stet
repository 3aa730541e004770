// registry --listen HOST:PORT [--policy FILE] [--data DIR]
//
// A practice registry for domain names. TOKENS lists the accounts, as in `ann:TOKEN,bo:TOKEN`.
import cli
import net
import settings
import system
import tasks
import server/config
import server/listener
import server/saved_state
import ./names { Registrar }
import ./policy { Policy }
import ./privacy
import ./state { database }
import ./talk

// Every change goes through talk.save, and so through desk.run.
claim never uses saved_state.Database.change except [talk.save]

data Options is cli.Cli {
  listen: net.Address,  // where registrars connect
  policy: cli.File?,    // a JSON file with the zones and the length of each period
  data: cli.File?,      // the folder that holds the registry (data by default)
}

// A jump that was too large to save would stop the clock for good.
const store_options = saved_state.Options { max_change_bytes: system.no_limit }

// The exit code is 2 for a bad setting, 3 if the data is in use, 4 if it's damaged, and 1 for any
// other failure.
fn main() {
  system.private_file_modes()  // so that this machine's other users can't read what it saves
  options = cli.read<Options>("registry")
  policy = if options.policy is some(file) {
    settings.json_file<Policy>(file.path())
  } else {
    Policy {}
  }

  tokens = config.tokens_from_env("TOKENS")
  accounts = tokens.names().map(read_account)
  data: Path = options.data?.path() else "data"
  with saved_state.Store = database.open_in(data, store_options) {
    database.upkeep().run(() => serve(options.listen, policy, tokens, accounts))
  }
}

fn read_account(name: Text) -> Registrar {
  Registrar.of(name) else fail config.exit_error(
    2,
    "each name in TOKENS must be a word of at most 64 ASCII characters",
  )
}

fn serve(address: net.Address, policy: Policy, tokens: config.Tokens, accounts: [Registrar]) {
  has_listened = listener.serve(
    address.host,
    address.port,
    talk.options,
    port => Console.line("listening on {address.line_with_port(port)}"),
    connection => talk.handle_connection(edit connection, policy, tokens, accounts),
    talk.send_goodbye,
  )
  if not has_listened { tasks.quit(1) }
}
