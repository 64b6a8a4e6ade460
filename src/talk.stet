// Handles one connection: it reads each line, carries it out, and sends the reply.
import error
import net
import server/auth_throttle
import server/config
import server/listener
import server/rules
import server/saved_state
import server/slots
import ./board { Board }
import ./disputes
import ./evidence { Submission }
import ./fitting
import ./following
import ./lines
import ./long_calls { stream }
import ./names { EntryId }
import ./protocol
import ./rejection { Rejection }
import ./replies
import ./sessions { Session }
import ./state { database, State }

pub const options: listener.Options = listener.Options {
  idle_timeout: 5m,
  request_read_timeout: 30s,
  shutdown_timeout: 4s,
}

pub fn handle_connection(edit connection: listener.Connection, teachers: config.Tokens) {
  var session = Session(), is_first_line = true
  loop {
    connection.mark_idle()  // A shutdown doesn't wait for a connection that is between requests.
    line = lines.read_request(edit connection) catch Rejection(reason) {
      // The listener only knows HTTP by a line that has ended.
      if is_first_line and protocol.looks_like_http(connection.buffered()) { return }
      return connection.send(reason.reply())
    }

    is_first_line = false
    respond(edit connection, edit session, teachers, protocol.parse(line)) catch e {
      reason = match e {
        Rejection(reason) => reason
        error.Error(failure) => {
          Log.line("can't save a change: {failure}")
          Rejection.down
        }
        listener.EndReason(reason) => fail reason
      }

      connection.send(reason.reply())

      // After the first two, the client may be speaking another protocol, so its later lines
      // mustn't run as commands.
      if reason is :unknown_command | :bad_token | :down { return }
    }
  }
}

pub fn send_goodbye(socket: net.Conn, reason: listener.EndReason) {
  rejection: Rejection = match reason {
    :full => :busy
    :too_long => :too_long
    :draining => :stopping
    :idle | :stopped(_) | :closed | :aborted => return
  }

  _ = Net.write(socket, rejection.reply())
}

fn respond(
  edit connection: listener.Connection,
  edit session: Session,
  teachers: config.Tokens,
  request: protocol.Request,
) {
  // Only a teacher can change what's saved, or start a calculation.
  claim if not old session.is_teacher {
    saved_state.Database.change never called
      and Board.want never called
      and fitting.run_saved never called
  }

  claim if session.is_teacher and not old session.is_teacher {
    auth_throttle.verify_token_text returned :valid(_)
  }

  // **An answer comes from one fit.**
  claim Board.latest.calls.size <= 1

  // **A suggestion, a pairing, a curve or a ranking neither starts a fit nor waits for one.**
  claim if request is :suggest(_, _) | :pair(_) | :curve(_) | :ranking {
    Board.news never called
      and Board.want never called
      and fitting.run_saved never called
      and slots.run_when_free never called
      and saved_state.Database.change never called
  }

  if request.needs_teacher() and not session.is_teacher { fail Rejection.teachers_only }
  match request {
    :auth(token) => {
      teacher = session.sign_in(connection.socket, token, teachers)
      connection.send("OK teacher={teacher}\n")
    }
    :enter(id, submission) => connection.send("OK {record(id, submission).name}\n")
    :void(id) => {
      database.change(rules.no_caller(), (state, _) => state.void(id))
      connection.send("OK voided\n")
    }
    :fit => following.follow_fit(edit connection)
    :suggest(first, second) => connection.send(replies.suggestion(Board.latest(), first, second))
    :pair(names) => connection.send(replies.pairing(Board.latest(), names))
    :curve(name) => stream(edit connection, emit => replies.curve(Board.latest(), name, emit))
    :ranking => stream(edit connection, emit => replies.ranking(Board.latest(), emit))
    :without(id) => disputes.rank_without(edit connection, id)
  }
}

// Returns once it's on disk.
fn record(id: EntryId, submission: Submission) -> state.Receipt {
  claim if succeeds {
    any saved_state.Database<State>.change<state.Receipt>(_, _, _) returned receipt {
      receipt == result
    }
  }

  if submission.is_in_future(Clock.now()) { fail Rejection.future_date }
  database.change(rules.no_caller(), (state, _) => state.record(id, submission))
}
