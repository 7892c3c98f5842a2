// Handles one connection: it reads each request, carries it out, and sends the reply.
import net
import server/listener
import ./catalog { Catalog }
import ./commands { Client }
import ./protocol
import ./rejection { Rejection }

const max_line_size = 1_024

pub const options: listener.Options = listener.Options { shutdown_timeout: 4s }

pub fn handle_connection(edit connection: listener.Connection, catalog: Catalog) {
  var client = Client()
  loop {
    connection.mark_idle()  // A shutdown doesn't wait for a connection that is between requests.
    line = connection.read_line(max_line_size).utf8_lossy()
    reply = client.run(protocol.parse(line), catalog) catch Rejection(rejection) {
      refusal(rejection)
    }

    connection.send("{reply}\n")
  }
}

fn refusal(rejection: Rejection) -> Text { "ERR {rejection.code.name} {rejection.explanation}" }

// The listener calls this when a connection ends, unless handle_connection returned normally.
pub fn send_goodbye(socket: net.Conn, reason: listener.EndReason) {
  match reason {
    :full => _ = Net.write(socket, "BYE the server is full\n")
    :draining => _ = Net.write(socket, "BYE the server is shutting down\n")
    :idle => _ = Net.write(socket, "BYE timed out\n")
    :too_long => _ = Net.write(socket, "BYE that line is too long\n")
    :stopped(_) | :closed | :aborted => {}
  }
}
