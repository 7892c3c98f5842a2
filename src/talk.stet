// Handles one connection: it reads each request, carries it out, and sends the reply.
import net
import server/listener
import ./catalog { Catalog }
import ./protocol { Request }
import ./rejection { Rejection }
import ./rows

const max_line_size = 1_024

pub const options: listener.Options = listener.Options { shutdown_timeout: 4s }

pub fn handle_connection(edit connection: listener.Connection, catalog: Catalog) {
  loop {
    connection.mark_idle()  // A shutdown doesn't wait for a connection that is between requests.
    line = connection.read_line(max_line_size).utf8_lossy()
    reply = respond(protocol.parse(line), catalog) catch rejection { refusal(rejection) }
    connection.send("{reply}\n")
  }
}

fn respond(request: Request, catalog: Catalog) -> Text {
  match request {
    :star(id) => {
      star = catalog.star(id) else fail Rejection(:missing, "the catalog has no star {id}")
      "OK {rows.star(star)}"
    }
  }
}

fn refusal(rejection: Rejection) -> Text { "ERR {rejection.code.name} {rejection.explanation}" }

// The listener calls this when a connection ends, unless handle_connection returned normally.
pub fn send_goodbye(socket: net.Conn, reason: listener.EndReason) {
  match reason {
    :full => _ = Net.write(socket, "BYE the server is full\n")
    :draining => _ = Net.write(socket, "BYE the server is shutting down\n")
    :idle => _ = Net.write(socket, "BYE timed out\n")
    :too_long => _ = Net.write(socket, "BYE that line is too long\n")
    :stopped(_) | :closed | :aborted => {}
  }
}
