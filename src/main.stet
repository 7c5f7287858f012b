// CLERKS=name:token,… addresses --listen HOST:PORT [--data DIR]
//
// Rewrites Japanese addresses into one standard form. README.md describes the protocol.
import cli
import net
import system
import tasks
import server/auth_throttle
import server/config
import server/listener
import server/saved_state
import ./talk
import ./town { database }

// Only a connection whose latest token was a clerk's changes the table.
claim before saved_state.Database.change inside talk.handle_connection {
  last auth_throttle.verify_token_text returned :valid(_)
}

data Options is cli.Cli {
  listen: net.Address,  // where clients connect
  data: cli.File?,      // the folder that holds the town's table (data by default)
}

fn run_listener(address: net.Address, clerks: config.Tokens) {
  has_listened = listener.serve(
    address.host,
    address.port,
    talk.options,
    port => Console.line("listening on {address.line_with_port(port)}"),
    connection => talk.handle_connection(edit connection, clerks),
    talk.send_goodbye,
  )
  if not has_listened { tasks.quit(1) }
}

fn main() {
  system.private_file_modes()
  options = cli.read<Options>("addresses")
  clerks = config.tokens_from_env("CLERKS")
  folder: Path = options.data?.path() else "data"
  with saved_state.Store = database.open_in(folder) {
    database.upkeep().run(() => run_listener(options.listen, clerks))
  }
}
