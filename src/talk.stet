// Handles one connection: it reads each line, carries it out, and sends the reply.
import error
import net
import tasks
import server/auth_throttle
import server/config
import server/listener
import server/rules
import server/saved_state
import server/slots
import ./board { Board }
import ./evidence { Submission }
import ./fitting
import ./games { EntryId }
import ./lines
import ./protocol
import ./rejection { Rejection }
import ./replies
import ./state { database, State }

const chunk_size = 16 << 10

// Each WITHOUT takes a core, and as much memory as a fit.
const max_disputes_at_once = 2
const max_wait_for_turn = 60s

pub const options: listener.Options = listener.Options {
  idle_timeout: 5m,
  request_read_timeout: 30s,
  shutdown_timeout: 4s,
}

data Session { is_teacher: Bool = false }

pub fn handle_connection(edit connection: listener.Connection, teachers: config.Tokens) {
  var session = Session {}, is_first_line = true
  loop {
    connection.mark_idle()  // A shutdown doesn't wait for a connection that is between requests.
    line = lines.read_request(edit connection) catch Rejection(reason) {
      // The listener only knows HTTP by a line that has ended.
      if is_first_line and protocol.looks_like_http(connection.buffered()) { return }
      return connection.send(reason.reply())
    }

    is_first_line = false
    respond(edit connection, edit session, teachers, protocol.parse(line)) catch e {
      reason = match e {
        Rejection(reason) => reason
        error.Error(failure) => {
          Log.line("can't save a change: {failure}")
          Rejection.down
        }
        listener.EndReason(reason) => fail reason
      }

      connection.send(reason.reply())

      // After the first two, the client may be speaking another protocol, so its later lines
      // mustn't run as commands.
      if reason is :unknown_command | :bad_token | :down { return }
    }
  }
}

pub fn send_goodbye(socket: net.Conn, reason: listener.EndReason) {
  rejection: Rejection = match reason {
    :full => :busy
    :too_long => :too_long
    :draining => :stopping
    :idle | :stopped(_) | :closed | :aborted => return
  }

  _ = Net.write(socket, rejection.reply())
}

fn respond(
  edit connection: listener.Connection,
  edit session: Session,
  teachers: config.Tokens,
  request: protocol.Request,
) {
  // Only a teacher can change what's saved, or start a calculation.
  claim if not old session.is_teacher {
    saved_state.Database.change never called
      and Board.want never called
      and fitting.run_saved never called
  }

  claim if session.is_teacher and not old session.is_teacher {
    auth_throttle.verify_token_text returned :valid(_)
  }

  // **An answer comes from one fit.**
  claim Board.latest.calls.size <= 1

  // **A suggestion, a pairing, a curve or a ranking neither starts a fit nor waits for one.**
  claim if request is :suggest(_, _) | :pair(_) | :curve(_) | :ranking {
    Board.news never called
      and Board.want never called
      and fitting.run_saved never called
      and slots.run_when_free never called
      and saved_state.Database.change never called
  }

  if request.needs_teacher() and not session.is_teacher { fail Rejection.teachers_only }
  match request {
    :auth(token) => {
      teacher = match auth_throttle.verify_token_text(connection.socket, token, teachers) {
        :valid(name) => name
        :invalid => fail Rejection.bad_token
        :try_later => fail Rejection.busy
      }

      session.is_teacher = true
      connection.send("OK teacher={teacher}\n")
    }
    :enter(id, submission) => connection.send("OK {record(id, submission).name}\n")
    :void(id) => {
      database.change(rules.no_caller(), (state, _) => state.void(id))
      connection.send("OK voided\n")
    }
    :fit => follow_fit(edit connection)
    :suggest(first, second) => connection.send(replies.suggestion(Board.latest(), first, second))
    :pair(names) => connection.send(replies.pairing(Board.latest(), names))
    :curve(name) => stream(edit connection, emit => replies.curve(Board.latest(), name, emit))
    :ranking => stream(edit connection, emit => replies.ranking(Board.latest(), emit))
    :without(id) => rank_without(edit connection, id)
  }
}

// Returns once it's on disk.
fn record(id: EntryId, submission: Submission) -> state.Receipt {
  claim if succeeds {
    any saved_state.Database<State>.change<state.Receipt>(_, _, _) returned receipt {
      receipt == result
    }
  }

  if submission.is_in_future(Clock.now()) { fail Rejection.future_date }
  database.change(rules.no_caller(), (state, _) => state.record(id, submission))
}

// Asks for a fit that has everything confirmed so far, and sends its progress until it's published.
fn follow_fit(edit connection: listener.Connection) {
  target = database.state().revision
  Board.want(target)
  var sent = (Board.news().published + 1, -1)  // A fit that's already finished isn't news.
  loop {
    news = Board.news()
    for report in news.reports {
      if report.position() <= sent { continue }
      connection.send(replies.progress(report.revision, report.progress))
      sent = report.position()
    }

    if news.published >= target { return connection.send(replies.summary(Board.latest())) }
    if news.wanted < target { fail Rejection.fit_failed }
    give_way_to_shutdown(edit connection)

    // A client that has closed its sending side may still be reading, so that doesn't end the call.
    _ = connection.wait_for(board.changed, 500ms, () => Board.news() != news)
  }
}

// Fits the published fit's evidence again, but for one game or assessment.
fn rank_without(edit connection: listener.Connection, id: EntryId) {
  // **A dispute changes nothing.**
  claim saved_state.Database.change never called
  claim Board.publish never called

  // It works no further once it finds that its caller has gone.
  claim before fitting.improve(_, _) {
    listener.Connection.send never failed and listener.Connection.flush never failed
  }

  // What it shows is a fit of the published revision's evidence, without that one.
  claim before replies.ranking_without(shown, named, other, _) {
    named == id
      and (last Board.latest returned latest and identical(shown, latest))
      and any saved_state.Database<State>.state(_) returned saved {
        fitting.is_fit_of(other, saved.evidence_at(shown.revision, left_out: id))
      }
  }

  published = Board.latest()
  revision = published.revision
  database.state().check_counted(id, revision)
  give_way_to_shutdown(edit connection)

  slots.run_when_free("disputes", dispute_slots, max_wait_for_turn, () => {
    other = fitting.run_saved(revision, left_out: id, progress => {
      connection.send(replies.progress(revision, progress))
      give_way_to_shutdown(edit connection)
    }) else fail listener.EndReason.aborted

    stream(edit connection, emit => replies.ranking_without(published, id, other, emit))
  }) else {
    give_way_to_shutdown(edit connection)  // A shutdown also ends the wait.
    fail Rejection.busy
  }
}

fn dispute_slots() -> Int? {
  if listener.is_draining() { none } else { max_disputes_at_once }
}

// A long call does this between its lines, since a shutdown can't wait for all of it.
fn give_way_to_shutdown(edit connection: listener.Connection) {
  connection.flush()
  if listener.is_draining() {
    connection.mark_idle()
    fail listener.EndReason.draining
  }
}

// Sends the lines that `write` emits, a chunk at a time, so that a long reply needs little memory
// and doesn't hold up other clients.
fn stream(
  edit connection: listener.Connection,
  write: fn(fn(Str) fails listener.EndReason) fails listener.EndReason | Rejection,
) {
  var chunk = ""
  write(line => {
    chunk.add(line)
    if chunk.size >= chunk_size {
      connection.send(chunk)
      chunk.clear()
      if not tasks.yield_now() { fail listener.EndReason.aborted }
    }
  })

  connection.send(chunk)
}
