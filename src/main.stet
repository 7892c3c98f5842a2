// TOKENS=NAME:TOKEN,… starmatch --listen HOST:PORT --catalog FILE [--data DIR]
//
// A sky catalog server with a line-based protocol. README.md lists the commands.
import cli
import io
import net
import system
import tasks
import server/config
import server/listener
import server/saved_state
import ./catalog { Catalog }
import ./commands
import ./room { Ledger, Room }
import ./saving
import ./state { database }
import ./talk
import ./tokens { load_tokens }

// There's just one way to write to the histories, so the claims along it cover all that's saved.
claim never uses saved_state.Database.change except [saving.save]
claim never uses saving.save except [commands.Client.commit]
claim never uses saved_state.Database.write

data Options is cli.Cli {
  listen: net.Address,  // where students connect
  catalog: cli.File,    // a CSV file with the columns id, ra, dec, mag and steady
  data: cli.File?,      // the folder that holds the histories (data by default)
}

fn load_catalog(file: cli.File) -> Catalog {
  text = io.read_text(file.path()) catch e {
    fail config.exit_error(2, "can't read the catalog: {e}")
  }

  Catalog.from_csv(text) catch e { fail config.exit_error(2, "bad catalog: {e.problem}") }
}

fn run_listener(address: net.Address, tokens: config.Tokens, catalog: Catalog) {
  has_listened = listener.serve(
    address.host,
    address.port,
    talk.options,
    port => Console.line("listening on {address.line_with_port(port)}"),
    connection => talk.handle_connection(edit connection, tokens, catalog),
    talk.send_goodbye,
  )
  if not has_listened { tasks.quit(1) }
}

// The exit code is 2 for a bad option, token or catalog, 3 if the data is in use, 4 if it's
// damaged, and 1 for any other failure.
fn main() {
  system.private_file_modes()  // so that this machine's other users can't read what it saves
  options = cli.read<Options>("starmatch")
  tokens = load_tokens()
  catalog = load_catalog(options.catalog)
  data: Path = options.data?.path() else "data"
  with saved_state.Store = database.open_in(data), Room = Ledger(database.state()) {
    database.upkeep().run(() => run_listener(options.listen, tokens, catalog))
  }
}
