// The review port. A client sends one request as a line, and gets lines of text back. The last of
// them is "end", or else begins with "error: ".
import net
import server/listener
import ./state { database }

const max_line_size = 256

pub const options: listener.Options = listener.Options { shutdown_timeout: 4s }

pub fn handle_connection(edit connection: listener.Connection) {
  connection.mark_idle()
  line = connection.read_line(max_line_size)
  if line != "inverters" { return connection.send("error: unknown request\n") }
  for (address, inverter) in database.state().inverters.all().to_list() {
    connection.send("{address} {inverter.traps} {inverter.heard}\n")
  }

  connection.send("end\n")
}

// A client can tell that a reply was cut short by its last line, so nothing more is sent.
pub fn send_goodbye(_socket: net.Conn, _reason: listener.EndReason) {}
