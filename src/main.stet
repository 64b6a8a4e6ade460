// TEACHERS=NAME:TOKEN,… ratings --listen HOST:PORT [--data DIR]
//
// Rates a go academy's students from their handicap games. README.md describes the protocol.
import cli
import net
import system
import tasks
import server/config
import server/listener
import server/saved_state
import ./board { Board, Notices }
import ./fitter
import ./state { database }
import ./talk

data Options is cli.Cli {
  listen: net.Address,  // where clients connect
  data: cli.File?,      // the folder that holds the games (data by default)
}

fn run_listener(address: net.Address, teachers: config.Tokens) {
  has_listened = listener.serve(
    address.host,
    address.port,
    talk.options,
    port => Console.line("listening on {address.line_with_port(port)}"),
    connection => talk.handle_connection(edit connection, teachers),
    talk.send_goodbye,
    background: fitter.run,
  )
  if not has_listened { tasks.quit(1) }
}

fn main() {
  system.private_file_modes()  // so that this machine's other users can't read what it saves
  options = cli.read<Options>("ratings")
  teachers = config.tokens_from_env("TEACHERS")
  data: Path = options.data?.path() else "data"
  with saved_state.Store = database.open_in(data, saved_state.Options {}) {
    published = fitter.restore() else return
    with Board = Notices(published) {
      database.upkeep().run(() => run_listener(options.listen, teachers))
    }
  }
}
