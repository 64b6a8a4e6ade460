// Reads a request's line, and decides how long one may be.
import server/listener
import ./protocol
import ./rejection { Rejection }

const max_line_size = 256
const max_pair_line_size = 4096
const max_token_size = 16_384  // the longest that `config.tokens_from_env` accepts
const before_token = "AUTH "

// The most bytes that a line may have, going by as much of it as has arrived. Only two requests get
// more room than the rest: AUTH has to carry any token, and PAIR a whole class.
fn room_for(line: [u8], has_ended: Bool) -> Int {
  if line.starts_with(before_token) { return before_token.size + max_token_size }

  // After enough spaces, a PAIR's first word may not all have arrived yet.
  may_become_pair = not has_ended and "PAIR".bytes.starts_with(line.trim_start())
  if may_become_pair or protocol.is_pair_line(line) { max_pair_line_size } else { max_line_size }
}

pub fn read_request(edit connection: listener.Connection) -> List<u8> {
  // **A request is a whole line,** up to its newline.
  claim if succeeds {
    connection.consumed
      == old connection.consumed + result + listener.line_ending(connection.had_crlf)
  }

  // **It only ends as a closed or idle connection, which gets no reply, if no bytes are left
  // over.**
  claim if fails listener.EndReason(:closed | :idle) { connection.buffered().is_empty() }

  line = (connection.read_line(max_line_size) catch :too_long {
    connection.read_line(room_for(connection.buffered(), has_ended: false))
  }) catch e {
    rest = connection.buffered()
    if e is not :closed | :idle or rest.is_empty() { fail e }

    // A last CR may be the start of the line's ending.
    size = (rest.strip_suffix("\r") else rest).size
    if size > room_for(rest, has_ended: false) { fail listener.EndReason.too_long }
    fail Rejection.unfinished_line
  }

  if line.size > room_for(line, has_ended: true) { fail listener.EndReason.too_long }
  line
}
