// TOKENS=name:token,… pruner --listen HOST:PORT [--data DIR] [--grace 168h]
//
// A console for pruning a software mirror. README.md lists its commands.
import cli
import net
import runtime
import system
import tasks
import server/config
import server/listener
import server/saved_state
import ./arrivals { Arrivals }
import ./budget
import ./limits { Limits }
import ./state { database }
import ./talk

type Grace = Duration where 1s <= it <= 8_760h, "has to be from 1s to 8760h, which is a year"

data Options is cli.Cli {
  listen: net.Address,  // where maintainers connect
  data: cli.File?,      // the folder that holds the catalog (data by default)
  grace: Grace = 168h,  // how long a retired release keeps its files
}

// The largest change is a COLLECT, which may write each of 200,000 long paths twice.
const store_options = saved_state.Options { max_change_bytes: 256 << 20 }

fn run_listener(address: net.Address, tokens: config.Tokens, grace: Duration, limits: Limits) {
  // A client can reach the saved data only through the function that makes it sign in.
  claim never uses saved_state.Store except [talk.handle_connection]

  has_listened = listener.serve(
    address.host,
    address.port,
    talk.options,
    port => Console.line("listening on {address.line_with_port(port)}"),
    connection => talk.handle_connection(edit connection, tokens, grace, limits),
    talk.send_goodbye,
  )
  if not has_listened { tasks.quit(1) }
}

// The exit code is 2 for a bad setting, 3 if the data is in use, 4 if it's damaged, and 1 for any
// other failure.
fn main() {
  system.private_file_modes()  // so that this machine's other users can't read what it saves
  options = cli.read<Options>("pruner")
  tokens = config.tokens_from_env("TOKENS")
  data: Path = options.data?.path() else "data"
  limits = Limits.for_server(runtime.read(:memory_limit) else system.no_limit)
  with saved_state.Store = database.open_in(data, store_options),
      Arrivals = arrivals.Room { free_weight: limits.room_for_uploads() } {
    budget.warn_if_too_full(database.state(), limits.memory)
    database.upkeep().run(() => run_listener(options.listen, tokens, options.grace, limits))
  }
}
