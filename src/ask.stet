// The commands that review the history. They ask a running collector, through its review port.
import io
import net
import server/listener

// A trap of 64 KB can take about four times that to describe.
const max_line_size = 1 << 20

// Prints the reply, and returns the exit code.
pub fn run(port: net.Port, request: Str) -> u8 {
  refusal = relay(port, request) catch e {
    return io.report(1, "collector: no whole reply from the review port, {port}: {e}")
  }

  if refusal is some(message) { io.report(1, "collector: {message}") } else { 0 }
}

// Returns the collector's message if it refused.
fn relay(port: net.Port, request: Str) -> Text? {
  socket = net.connect("127.0.0.1", port)
  var connection = listener.wrap_outgoing(socket.id(), 30s)
  connection.send("{request}\n")
  loop {
    line = connection.read_line(max_line_size).utf8_lossy()
    if line == "end" { return none }
    if line.strip_prefix("error: ") is some(message) { return message }
    Console.print(line)
  }
}
