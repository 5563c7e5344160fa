// Handles one connection. Its requests take effect in the order that they were sent.
import net
import tasks
import server/auth_throttle
import server/config
import server/listener
import ./calls { Calls }
import ./replies { ClosingReason, SignedIn }
import ./requests

const max_line_size = 64 << 10
const max_sign_in_size = 1 << 10
const max_unread_input = 16 << 20

// A connection that passes this is cut off, so it has to cover all of the limits at once. Open
// searches hold 64 MB, unread input takes 48 MB as it grows, and a reply of 80 MB may be held three
// times over.
const max_memory = 512 << 20

pub const options: listener.Options = listener.Options {
  request_read_timeout: 60s,
  shutdown_timeout: 4s,
  files_per_connection: 0,
  limits: tasks.Limits { cpu: :per_slice(10s), memory: max_memory },
}

pub fn handle_connection(edit connection: listener.Connection, tokens: config.Tokens) {
  // No request is read, let alone run, for a client without a valid token.
  claim before serve_calls(_, name) {
    any sign_in(_, known) returned some(owner) { identical(known, tokens) and owner == name }
  }

  staff = sign_in(edit connection, tokens)
    else return connection.send(replies.closing_line(:not_signed_in))

  // Staff may be silent for hours. TCP keepalive drops a connection that's dead.
  connection.idle_timeout = forever
  serve_calls(edit connection, staff)
}

// Returns the name of the member of staff whose token the client sent.
fn sign_in(edit connection: listener.Connection, tokens: config.Tokens) -> Text? {
  claim if succeeds and result is some(name) {
    any auth_throttle.verify_token_text(_, token, known) returned :valid(owner) {
      identical(known, tokens)
        and owner == name
        and any requests.parse_sign_in(_) returned some(sent) { sent.token == token }
    }
  }

  connection.mark_idle()
  call = try requests.parse_sign_in(connection.read_line(max_sign_in_size))
  :valid(staff) =
    auth_throttle.verify_token_text(connection.socket, call.token, tokens) else return none
  connection.send(replies.last_line(call.id, :signed_in(SignedIn { staff })))
  staff
}

// Takes turns between reading a request and answering for one title, so a long search holds up
// neither the other searches nor new requests.
fn serve_calls(edit connection: listener.Connection, staff: Str) {
  var calls = Calls.new(staff)
  loop {
    calls.report_changes(news => send(edit connection, news))
    if calls.is_searching() { advance_search(edit connection, edit calls) }

    connection.mark_idle()  // A shutdown doesn't wait for a connection that is between requests.
    line = connection.read_line_or(
      max_line_size,
      calls.wake_key(),
      () => calls.has_work(),
    ) catch :closed {
      // The client may have closed only its sending side, and be waiting for its answers.
      while calls.is_searching() { advance_search(edit connection, edit calls) }
      return
    } else continue

    // The client may be speaking another protocol, so its later lines mustn't be run.
    id = requests.call_id(line) else return send(edit connection, replies.closing_line(:not_a_call))

    // An error with this id would pass for the end of the call that's open.
    if calls.is_open(id) {
      return send(edit connection, replies.closing_line(:id_in_use))
    }

    send(edit connection, calls.start(id, line))
  }
}

fn advance_search(edit connection: listener.Connection, edit calls: Calls) {
  send(edit connection, calls.advance_search() else fail listener.EndReason.aborted)
}

// An app may write all of its contracts before it reads a reply, so sending mustn't stop reading.
fn send(edit connection: listener.Connection, lines: Str) {
  if not lines.is_empty() { connection.send_while_reading(lines, max_unread_input) }
}

// The listener calls this whenever a connection ends, unless handle_connection returned normally.
pub fn send_goodbye(socket: net.Conn, reason: listener.EndReason) {
  closing: ClosingReason = match reason {
    :full => :full
    :idle => :timed_out
    :draining => :shutdown
    :too_long => :too_long
    :stopped(_) | :closed | :aborted => return
  }

  _ = Net.write(socket, replies.closing_line(closing))
}
