// Handles one connection: it reads each request, carries it out, and sends the reply.
import net
import server/auth_throttle
import server/config
import server/listener
import ./catalog { Catalog }
import ./commands { Client }
import ./protocol
import ./rejection { Rejection }
import ./stars { Name }

const max_line_size = 1_024
const idle_timeout_after_login = 1h

pub const options: listener.Options = listener.Options {
  idle_timeout: 60s,
  request_read_timeout: 60s,
  shutdown_timeout: 4s,
}

pub fn handle_connection(
  edit connection: listener.Connection,
  tokens: config.Tokens,
  catalog: Catalog,
) {
  // A stranger may be speaking another protocol, so nothing after a failed login is read.
  student = log_in(edit connection, tokens) catch Rejection(rejection) {
    return connection.send("{refusal(rejection)}\n")
  }

  connection.idle_timeout = idle_timeout_after_login
  connection.send("OK {student}\n")
  var client = Client()
  loop {
    connection.mark_idle()  // A shutdown doesn't wait for a connection that is between requests.
    line = read_line(edit connection)
    if protocol.is_only(line, "QUIT") { return connection.send("BYE\n") }
    reply = client.run(protocol.parse(line), catalog) catch Rejection(rejection) {
      refusal(rejection)
    }

    connection.send("{reply}\n")
  }
}

// Returns the student's name.
fn log_in(edit connection: listener.Connection, tokens: config.Tokens) -> Name {
  connection.mark_idle()
  token = protocol.parse_login(read_line(edit connection))
  match auth_throttle.verify_token_text(connection.socket, token, tokens) {
    :valid(name) => Name.of(name) else panic("main checked the students' names")
    :invalid => fail Rejection(:denied, "that token isn't known")
    :try_later => fail Rejection(:denied, "too many wrong tokens, so try again later")
  }
}

// Skips blank lines.
fn read_line(edit connection: listener.Connection) -> Text {
  loop {
    line = connection.read_line(max_line_size).utf8_lossy()
    if not line.is_blank() { return line }
  }
}

fn refusal(rejection: Rejection) -> Text { "ERR {rejection.code.name} {rejection.explanation}" }

// The listener calls this when a connection ends, unless handle_connection returned normally.
pub fn send_goodbye(socket: net.Conn, reason: listener.EndReason) {
  match reason {
    :full => _ = Net.write(socket, "BYE the server is full\n")
    :draining => _ = Net.write(socket, "BYE the server is shutting down\n")
    :idle => _ = Net.write(socket, "BYE timed out\n")
    :too_long => _ = Net.write(socket, "BYE that line is too long\n")
    :stopped(_) | :closed | :aborted => {}
  }
}
