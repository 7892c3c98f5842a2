// Handles one connection: it reads each request, carries it out, and sends the reply.
import net
import server/auth_throttle
import server/config
import server/listener
import server/saved_state
import server/slots
import ./catalog { Catalog }
import ./commands { Client }
import ./matches { Detection }
import ./protocol { Request }
import ./rejection { Rejection }
import ./room { Room }
import ./session
import ./stars { Name }
import ./state { State }

const idle_timeout_after_login = 1h

// A student may send this much before reading a reply, which is enough for the largest session.
const max_read_ahead = 16 << 20

// With the quotas on sessions and cursors, this bounds the memory that one student can hold.
const connections_per_student = slots.Limit { name: "connections", max_per_key: 8 }

pub const options: listener.Options = listener.Options {
  idle_timeout: 60s,
  request_read_timeout: 5m,
  shutdown_timeout: 4s,
  files_per_connection: 0,
  memory_per_connection: 1 << 20,
}

pub fn handle_connection(
  edit connection: listener.Connection,
  tokens: config.Tokens,
  catalog: Catalog,
) {
  // **Names.** Readings are saved only under the name whose token this connection gave.
  claim before State.commit(_, student, _) {
    any auth_throttle.verify_token_text(_, _, _) returned :valid(name) { name == student }
  }

  // A stranger may be speaking another protocol, so nothing after a failed login is read.
  student = log_in(edit connection, tokens) catch Rejection(rejection) {
    return connection.send("{refusal(rejection)}\n")
  }

  slots.try_run(
    connections_per_student,
    student,
    () => serve_student(edit connection, student, catalog),
  ) else connection.send("{refusal(Rejection(:limit, "you have too many connections open"))}\n")
}

fn serve_student(edit connection: listener.Connection, student: Name, catalog: Catalog)
    uses network.io, tasks, Clock, Log, Random, Room, saved_state.Store {
  // Replies go only to this connection, and only requests reach the store.
  claim never uses network.io except [
    listener.Connection.send_while_reading,
    listener.Connection.read_line,
  ]
  claim never uses saved_state.Store except [Client.run]

  connection.idle_timeout = idle_timeout_after_login
  send_reply(edit connection, "OK {student}")
  lease = Room.open_account()
  var client = Client(student, lease.account)
  loop {
    line = wait_for_request(edit connection)
    if protocol.is_only(line, "QUIT") { return send_reply(edit connection, "BYE") }
    reply = client.reply_to(
      read_request(edit connection, line),
      Clock.now(),  // This comes second, since an upload can take minutes to arrive.
      catalog,
    ) catch Rejection(rejection) {
      refusal(rejection)
    }

    send_reply(edit connection, reply)
  }
}

// Returns the student's name. This reads just one line, even if it's blank, since a full listener
// only evicts a connection that has had nothing read from it.
fn log_in(edit connection: listener.Connection, tokens: config.Tokens) -> Name {
  connection.mark_idle()
  token = protocol.parse_login(read_line(edit connection))
  match auth_throttle.verify_token_text(connection.socket, token, tokens) {
    :valid(name) => Name.of(name) else panic("main checked the students' names")
    :invalid => fail Rejection(:denied, "that token isn't known")
    :try_later => fail Rejection(:denied, "too many wrong tokens, so try again later")
  }
}

fn read_request(edit connection: listener.Connection, first_line: Str) -> Request {
  if not protocol.begins_upload(first_line) { return protocol.parse(first_line) }
  protocol.parse(first_line, read_detections(edit connection))
}

// This reads through END even if it fails, so that an upload always gets just one reply.
fn read_detections(edit connection: listener.Connection) -> List<Detection> {
  var detections = List<Detection>()
  loop {
    line = read_line(edit connection)
    if line.is_blank() { continue }
    if protocol.is_only(line, "END") { return detections }
    add_detection(edit detections, line) catch rejection {
      while not protocol.is_only(read_line(edit connection), "END") {}
      fail rejection
    }
  }
}

fn add_detection(edit detections: List<Detection>, line: Str) {
  if detections.size >= session.max_detections { fail session.too_many_detections() }
  detections.push(protocol.parse_detection(line, detections.size + 1))
}

// Returns a request's first line. The connection is idle until then, even if blank lines come, so
// it has the longer timeout and a shutdown doesn't wait for it.
fn wait_for_request(edit connection: listener.Connection) -> Text {
  loop {
    connection.mark_idle()
    line = read_line(edit connection)
    if not line.is_blank() { return line }
  }
}

fn read_line(edit connection: listener.Connection) -> Text {
  connection.read_line(protocol.max_line_size).utf8_lossy()
}

fn send_reply(edit connection: listener.Connection, reply: Str) {
  connection.send_while_reading("{reply}\n", max_read_ahead)
}

fn refusal(rejection: Rejection) -> Text { "ERR {rejection.code.name} {rejection.explanation}" }

// The listener calls this when a connection ends, unless handle_connection returned normally.
pub fn send_goodbye(socket: net.Conn, reason: listener.EndReason) {
  match reason {
    :full => _ = Net.write(socket, "BYE the server is full\n")
    :draining => _ = Net.write(socket, "BYE the server is shutting down\n")
    :idle => _ = Net.write(socket, "BYE timed out\n")
    :too_long => _ = Net.write(socket, "BYE that line is too long\n")
    :stopped(_) | :closed | :aborted => {}
  }
}
