// TOKENS=owner:TOKEN,SCALE:TOKEN,… gold-bench --listen HOST:PORT [--data DIR]
//
// Collects a workshop's scale readings, and keeps a balance of each job's gold. README.md
// describes the protocol.
import cli
import net
import system
import tasks
import server/config
import server/listener
import server/saved_state
import server/saved_state_disk
import ./clients
import ./state { database }
import ./talk

data Options is cli.Cli {
  listen: net.Address,  // where the scales and the owner connect
  data: cli.File?,      // the folder that holds the books (data by default)
}

fn run_listener(address: net.Address, tokens: config.Tokens) {
  has_listened = listener.serve(
    address.host,
    address.port,
    talk.options,
    port => Console.line("listening on {address.line_with_port(port)}"),
    connection => talk.handle_connection(edit connection, tokens),
    talk.send_goodbye,
  )
  if not has_listened { tasks.quit(1) }
}

pub fn main() {
  system.private_file_modes()  // so that this machine's other users can't read the books
  options = cli.read<Options>("gold-bench")
  tokens = clients.read_tokens()
  data: Path = options.data?.path() else "data"
  with saved_state.Store = saved_state_disk.open_in(database, data) {
    database.upkeep().run(() => run_listener(options.listen, tokens))
  }
}
