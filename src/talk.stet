// Handles one connection: it reads each line, carries it out, and sends the reply.
import error
import net
import server/listener
import server/rules
import ./games { Game, GameId }
import ./protocol
import ./rejection { Rejection }
import ./state { database }

const max_line_size = 256

pub const options: listener.Options = listener.Options {
  idle_timeout: 5m,
  request_read_timeout: 30s,
  shutdown_timeout: 4s,
}

pub fn handle_connection(edit connection: listener.Connection) {
  loop {
    connection.mark_idle()  // A shutdown doesn't wait for a connection that is between requests.
    line = connection.read_line(max_line_size)
    respond(edit connection, protocol.parse(line)) catch e {
      match e {
        // The client may be speaking another protocol, so its later lines mustn't run as commands.
        Rejection(:unknown_command) => return connection.send("ERR unknown_command\n")
        Rejection(reason) => connection.send("ERR {reason.name}\n")
        error.Error(failure) => {
          Log.line("can't save a change: {failure}")
          return connection.send("ERR down\n")
        }
        listener.EndReason(reason) => fail reason
      }
    }
  }
}

pub fn send_goodbye(socket: net.Conn, reason: listener.EndReason) {
  match reason {
    :full => _ = Net.write(socket, "ERR busy\n")
    :too_long => _ = Net.write(socket, "ERR too_long\n")
    :draining | :idle | :stopped(_) | :closed | :aborted => {}
  }
}

fn respond(edit connection: listener.Connection, request: protocol.Request) {
  match request {
    :game(id, game) => connection.send("OK {record(id, game).name}\n")
  }
}

// Returns once the game is on disk.
fn record(id: GameId, game: Game) -> state.Receipt {
  if game.is_in_future(Clock.now()) { fail Rejection.future_date }
  database.change(rules.no_caller(), (state, _) => state.record(id, game))
}
