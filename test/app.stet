// What the scripts share. It starts the built server, and plays the agency's app against it.
import exec
import json
import net
import server/listener

const token: Literal = "0123456789abcdef0123"
pub const tokens: exec.EnvVar = exec.EnvVar { name: "TOKENS", value: "ann:{token}" }

const language_lines: [u8] = embed "../src/words/languages.txt"
const format_lines: [u8] = embed "../src/words/formats.txt"
const territory_lines: [u8] = embed "../src/words/territories.txt"

pub fn check(holds: Bool, problem: Str) {
  if not holds { panic("{problem}") }
}

pub fn server_command(port: net.Port, flags: List<Text>) -> exec.Command {
  program = Env.get("PROGRAM") else panic("PROGRAM isn't set")
  exec.any_program(program, ["--listen", "127.0.0.1:{port}"] + flags)
}

// Its data is in the default folder, which is data/.
pub fn start_server(port: net.Port) -> exec.Child {
  start = exec.Start { output: :pipe, error: :inherit, settings: [tokens] }
  :started(server) =
    exec.start(server_command(port, []), start) else panic("the server didn't start")
  check(Exec.stream(server, :output)?.next() is not none, "the server didn't listen")
  server
}

pub unique type Client { pub socket: net.Conn, connection: listener.Connection }

pub fn connect(port: net.Port) -> Client {
  socket = net.connect("127.0.0.1", port)
  var client = Client { connection: listener.wrap_outgoing(socket.id(), 60s), socket }
  reply = client.ask(request(0, "sign_in").put("token", token).finish())
  check(reply.contains("signed_in"), "couldn't sign in")
  client
}

pub fn Client.send(edit self, line: Str) { @socket.add("{line}\n") }

// Any replies that arrive meanwhile are kept for `next`.
pub fn Client.send_while_reading(edit self, line: Str) {
  @connection.send_while_reading("{line}\n", 1 << 30)
}

pub fn Client.next(edit self) -> Text { @connection.read_line(128 << 20).utf8_lossy() }

// Whether the server closes the connection without sending another line.
pub fn Client.is_closed_next(edit self) -> Bool {
  _ = @next() catch :closed { return true }
  false
}

pub fn Client.ask(edit self, line: Str) -> Text {
  @send(line)
  @next()
}

pub fn request(id: Int, op: Str) -> json.Writer { json.object().put("id", id).put("op", op) }

pub fn add_title(id: Int, title: Str) -> Text {
  request(id, "add_title").put("title", title).finish()
}

pub fn search(id: Int, terms: Str) -> json.Writer { request(id, "search").put("terms", terms) }

pub fn amend(ref: Str, revision: Int) -> json.Writer {
  request(1, "amend").put("ref", ref).put("revision", revision)
}

fn deal(id: Int, op: Str, ref: Str, title: Str, terms: Str) -> json.Writer {
  request(id, op).put("ref", ref).put("title", title).put("buyer", "Lizzie").put("terms", terms)
}

pub fn contract(id: Int, ref: Str, title: Str, terms: Str) -> Text {
  deal(id, "add_contract", ref, title, terms).finish()
}

pub fn offer(id: Int, ref: Str, title: Str, terms: Str, hold_seconds: Int) -> Text {
  deal(id, "offer", ref, title, terms).put("hold_seconds", hold_seconds).finish()
}

// ## The largest sizes

// Fills the title with 1,000 offers, and returns a request for the contract "largest", each of
// whose 20 grants clashes with all of them. They all have the longest wording.
pub fn Client.prepare_largest_refusal(edit self, id: Int, title: Str) -> Text {
  scope = longest_scope()
  @make_offers(title, List.filled(1_000, "non-exclusive {scope}, in perpetuity"))
  request(id, "add_contract")
    .put("ref", "largest")
    .put("title", title)
    .put("buyer", longest_name(""))
    .put("grants", List.filled_by(20, i => "{scope}, from {3000 + i} for 1 year"))
    .finish()
}

// Makes an offer with the longest names for each of these terms. Their calls stay open, and their
// ids count up from 2.
pub fn Client.make_offers(edit self, title: Str, offers: [Text]) {
  buyer = json.quote(longest_name(""))
  for i, terms in offers {
    line = offer(i + 2, longest_name("{title}{i}"), title, terms, 3600).replace(`"Lizzie"`, buyer)
    check(@ask(line).contains(`"status":"open"`), "an offer wasn't made")
  }
}

// It's padded with quotes, since each takes two bytes in JSON.
fn longest_name(ending: Str) -> Text { ending.pad_start(300, '"') }

// The languages, formats and territories that take the most words in a reply.
pub fn longest_scope() -> Text {
  "{longest(language_lines)} {longest(format_lines)}, {longest(territory_lines)}"
}

// Lists the longer half of the names. A reply would give more than half by what they leave out.
fn longest(lines: [u8]) -> Text {
  names = lines.utf8_lossy()
    .lines()
    .filter(line => not line.has('='))
    .map(line => Text(line.cut('|').0.trim()))
  names.sorted_by(name => -name.size)[..(names.size + 1) / 2].join(", ")
}
