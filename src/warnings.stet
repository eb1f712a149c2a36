// Standard error, for use while the worker runs. A reader that has stalled holds up only the task
// that's writing, and not for long.
import exec
import io
import net
import printf
import tasks

// How long the reader has to take a warning.
pub const time_limit = 10s

// `conn` is none if the stream can't be opened again, as on the tests' simulated machine. Then an
// ordinary print is better than losing the lines.
pub type Warnings { conn: net.ConnId? }

// Call this once, since it takes a file descriptor.
pub fn Warnings.open() -> Warnings {
  Warnings { conn: if Exec.standard_stream(:error) is :ok(conn) { conn } else { none } }
}

// If the lines can't be written, there's nowhere left to say so.
pub fn Warnings.print(self, lines: [Text]) {
  text = lines.map(line => printf.replace_control_chars(line)).join("\n")
  conn = @conn else return io.print_error(text)
  _ = tasks.uncanceled(time_limit, () => Net.write(conn, text + "\n"))
}
