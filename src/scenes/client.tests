// How the scenes talk to the server. A connection is opened when its name is first used, and stays
// open.
import server/scenarios { write_bytes, write_bytes_until }

pub const token = "a-token-of-more-than-16-bytes"

// Sends bytes, and returns what has arrived by the first pause.
pub fn peek(connection: Str, bytes: Str, timeout: Duration) -> Text {
  write_bytes(connection, bytes, timeout).bytes().utf8_lossy()
}

pub fn is_open_and_quiet(connection: Str) -> Bool {
  more = write_bytes(connection, "", 1s)
  more.bytes().is_empty() and not more.is_closed()
}

// Sends a request, and returns all the lines of its reply.
pub fn ask(connection: Str, request: Str) -> Text { whole_reply(connection, "{request}\n", 30s) }

// The last line of the reply that's on its way, or nothing if none comes in that time.
pub fn outcome(connection: Str, timeout: Duration) -> Text {
  last_line(whole_reply(connection, "", timeout))
}

fn whole_reply(connection: Str, bytes: Str, timeout: Duration) -> Text {
  reply = write_bytes_until(connection, bytes, timeout, it => is_whole(it.bytes().utf8_lossy()))
  reply.bytes().utf8_lossy().trim_end()
}

fn is_whole(reply: Str) -> Bool {
  last = last_line(reply)
  reply.ends_with("\n") and (last.starts_with("OK") or last.starts_with("ERR"))
}

pub fn last_line(reply: Str) -> Text { reply.lines().last() else "" }

pub fn without_progress(reply: Str) -> Text {
  reply.lines().filter(it => not it.starts_with("PROGRESS ")).join("\n")
}

pub fn sign_in(connection: Str) { expect ask(connection, "AUTH {token}") == "OK teacher=sato" }

// Signs the connection in first. If a fault stops that, it returns what came back instead.
pub fn ask_as_teacher(connection: Str, request: Str) -> Text {
  signed_in = ask(connection, "AUTH {token}")
  if signed_in == "OK teacher=sato" { ask(connection, request) } else { signed_in }
}

// Sends GAME and ASSESS lines together on the connection "teacher". Each has to be new.
pub fn record(lines: [Text]) {
  sign_in("teacher")
  all_recorded = "OK recorded\n".repeat(lines.size)
  batch = lines.map(line => "{line}\n").join("")
  reply = write_bytes_until("teacher", batch, 30s, it => it.bytes().size >= all_recorded.size)
  expect reply.bytes().utf8_lossy() == all_recorded
}

// Has a fit made on the connection "teacher", and waits for it.
pub fn refit() {
  expect last_line(ask_as_teacher("teacher", "FIT")).starts_with("OK fit=")
}
