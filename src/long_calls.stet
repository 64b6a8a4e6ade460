// What a call needs if it takes a long time, or has a long reply.
import tasks
import server/listener
import ./rejection { Rejection }

const chunk_size = 16 << 10

// A long call does this between its lines, since a shutdown can't wait for all of it.
pub fn give_way_to_shutdown(edit connection: listener.Connection) {
  connection.flush()
  if listener.is_draining() {
    connection.mark_idle()
    fail listener.EndReason.draining
  }
}

// Sends the lines that `write` emits, a chunk at a time, so that a long reply needs little memory
// and doesn't hold up other clients.
pub fn stream(
  edit connection: listener.Connection,
  write: fn(fn(Str) fails listener.EndReason) fails listener.EndReason | Rejection,
) {
  var chunk = ""
  write(line => {
    chunk.add(line)
    if chunk.size >= chunk_size {
      connection.send(chunk)
      chunk.clear()
      if not tasks.yield_now() { fail listener.EndReason.aborted }
    }
  })

  connection.send(chunk)
}
