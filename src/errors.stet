// Writes to standard error in a way that lets other tasks run, and a signal be noticed, while its
// reader is slow.
import exec
import io
import net
import unix

// `conn` is none if the stream can't be opened that way, and then a write blocks.
pub type Errors { conn: net.ConnId? }

// Each call takes a descriptor, so make just one.
pub fn Errors.open() -> Errors {
  Errors { conn: if Exec.standard_stream(:error) is :ok(conn) { conn } else { none } }
}

// Fails only if it's canceled. If standard error can't be written, there's nowhere to say so.
pub fn Errors.write(self, bytes: [u8]) {
  conn = @conn else {
    _ = unix.Stderr.write(bytes)
    return
  }

  if Net.write(conn, bytes) is :canceled | :timed_out { fail io.error("standard error", :canceled) }
}
