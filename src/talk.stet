// Handles one connection. Its requests take effect in the order that they were sent.
import error
import json
import net
import tasks
import server/auth_throttle
import server/config
import server/listener
import ./commands
import ./replies { ClosingReason, Reply, SignedIn }
import ./requests
import ./state { Refusal }
import ./wording { BadTerms }

const max_line_size = 64 << 10
const max_sign_in_size = 1 << 10

pub const options: listener.Options = listener.Options {
  request_read_timeout: 60s,
  shutdown_timeout: 4s,
  files_per_connection: 0,
  limits: tasks.Limits { cpu: :per_slice(10s), memory: 16 << 20 },
}

pub fn handle_connection(edit connection: listener.Connection, tokens: config.Tokens) {
  // No request is read, let alone run, for a client without a valid token.
  claim before serve_calls(_, _) { sign_in returned some(_) }

  staff = sign_in(edit connection, tokens)
    else return connection.send(replies.closing_line(:not_signed_in))

  // Staff may be silent for hours. TCP keepalive drops a connection that's dead.
  connection.idle_timeout = forever
  serve_calls(edit connection, staff)
}

// Returns the name of the member of staff whose token the client sent.
fn sign_in(edit connection: listener.Connection, tokens: config.Tokens) -> Text? {
  connection.mark_idle()
  call = try requests.parse_sign_in(connection.read_line(max_sign_in_size))
  :valid(staff) =
    auth_throttle.verify_token_text(connection.socket, call.token, tokens) else return none
  connection.send(replies.line(call.id, :signed_in(SignedIn { staff })))
  staff
}

fn serve_calls(edit connection: listener.Connection, staff: Str) {
  loop {
    connection.mark_idle()  // A shutdown doesn't wait for a connection that is between requests.
    line = connection.read_line(max_line_size)

    // The client may be speaking another protocol, so its later lines mustn't be run.
    id = requests.call_id(line) else return connection.send(replies.closing_line(:not_a_call))
    connection.send(replies.line(id, respond(line, staff)))
  }
}

fn respond(line: [u8], staff: Str) -> Reply {
  run(requests.parse(line), staff) catch e {
    match e {
      json.Error(problem) => replies.error(:bad_request, problem.public_message())
      BadTerms(problem) => replies.error(:bad_terms, problem.message)
      Refusal(reason) => replies.refusal(reason)
      error.Error(failure) => failed_save(failure)
    }
  }
}

fn run(request: requests.Request, staff: Str) -> Reply {
  match request {
    :add_title(title) => commands.add_title(title)
    :add_contract(contract) => commands.add_contract(contract, staff)
  }
}

fn failed_save(failure: error.Error) -> Reply {
  Log.line("can't save a change: {failure}")
  if failure.had_no_effect() { return replies.error(:not_saved, "nothing was saved") }
  replies.error(:maybe_saved, "this may have been saved, so send it again to find out")
}

// The listener calls this whenever a connection ends, unless handle_connection returned normally.
pub fn send_goodbye(socket: net.Conn, reason: listener.EndReason) {
  closing: ClosingReason = match reason {
    :full => :full
    :idle => :timed_out
    :draining => :shutdown
    :too_long => :too_long
    :stopped(_) | :closed | :aborted => return
  }

  _ = Net.write(socket, replies.closing_line(closing))
}
