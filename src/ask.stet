// The commands that review the history. They ask a running collector, through its review port.
import io
import net
import server/listener

// A trap of 64 KB can take about four times that to describe.
const max_line_size = 1 << 20

// Prints the reply as it comes, and returns the exit code.
pub fn run(port: net.Port, request: Str) -> u8 { ask(port, request, line => Console.print(line)) }

// Prints nothing unless the whole reply comes, so that a report that failed never shows a total.
pub fn run_whole(port: net.Port, request: Str) -> u8 {
  var lines = List<Text>()
  code = ask(port, request, line => lines.push(line))
  if code == 0 {
    for line in lines { Console.print(line) }
  }

  code
}

fn ask(port: net.Port, request: Str, on_line: fn(Str)) -> u8 {
  refusal = relay(port, request, on_line) catch e {
    return io.report(1, "collector: no whole reply from the review port, {port}: {e}")
  }

  if refusal is some(message) { io.report(1, "collector: {message}") } else { 0 }
}

// Returns the collector's message if it refused.
fn relay(port: net.Port, request: Str, on_line: fn(Str)) -> Text? {
  socket = net.connect("127.0.0.1", port)
  var connection = listener.wrap_outgoing(socket.id(), 30s)
  connection.send("{request}\n")
  loop {
    line = connection.read_line(max_line_size).utf8_lossy()
    if line == "end" { return none }
    if line.strip_prefix("error: ") is some(message) { return message }
    on_line(line)
  }
}
