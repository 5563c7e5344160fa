// Plays the agency's app against the real main, on a simulated network, disk and clock. Every scene
// begins on 2027-03-01, just after 09:00 UTC.
import json
import tasks
import server/scenarios { close, power_loss, start, write_bytes }
import ./expected
import ./main

// ## Starting a scene

pub fn with_server(scene: fn()) { with_data([], scene) }

// Starts the server with these files in its data folder.
pub fn with_data(saved: [(Str, [u8])], scene: fn()) {
  paths = saved.map(file => "data/{file.0}")
  files = List.filled_by(saved.size, i => (paths[i][..], saved[i].1))
  tokens = "TOKENS=ann:{token_of("ann")},bo:{token_of("bo")}"
  scenarios.run(main.main, settings: ["--listen", "127.0.0.1:8090", tokens], files: files, () => {
    connect("ann")
    connect("bo")
    scene()
  })
}

// Starts the server with the titles Dune and Emma.
pub fn with_titles(scene: fn()) {
  with_server(() => {
    expect send("ann", [add_title(1, "Dune"), add_title(2, "Emma")]).size == 2
    scene()
  })
}

// Also opens Ann's offer O1 on Dune, as her call 1.
pub fn with_offer(grants: [Text], scene: fn()) {
  line = if grants is [terms] { offer(1, "O1", terms) } else { offer_for(1, "O1", grants) }
  with_titles(() => {
    expect ask("ann", [line]) == ["1 O1 open…"]
    scene()
  })
}

// ## Connections

pub fn token_of(staff: Str) -> Text { "{staff}-0123456789abcdef" }

// Opens a new connection that's named after a member of staff, and signs them in.
fn connect(staff: Str) {
  expect send(staff, [sign_in(token_of(staff))]) == [expected.signed_in(staff)]
}

pub fn reconnect(staff: Str) {
  close(staff)
  connect(staff)
}

// Starts the server again once it has stopped, and signs Ann and Bo back in.
pub fn restart() {
  start([])
  reconnect("ann")
  reconnect("bo")
}

// Whatever hadn't reached the disk is lost.
pub fn restart_after_power_loss() {
  power_loss()
  restart()
}

// Sends lines on the named connection, which stays open, and returns the lines that come back.
pub fn send(connection: Str, lines: [Text]) -> List<Text> {
  reply = write_bytes(connection, lines.map(line => "{line}\n").join(""), 2s)
  reply.bytes().utf8_lossy().lines().map(line => Text(line))
}

// Like `send`, but returns each reply in `brief`.
pub fn ask(connection: Str, lines: [Text]) -> List<Text> {
  send(connection, lines).map(line => brief(line) catch e { panic("a bad reply: {e}") })
}

// Ann and Bo each send their lines at the same time, and get their replies in brief.
pub fn ask_at_once(ann: [Text], bo: [Text]) -> (List<Text>, List<Text>) {
  simulate(only: [], () => tasks.all(() => ask("ann", ann), () => ask("bo", bo)))
}

// ## Requests

// An offer is still open if a scene moves on to the small hours of the next day.
const usual_hold: Duration = 24h

pub fn request(id: Int, op: Str) -> json.Writer { json.object().put("id", id).put("op", op) }

pub fn sign_in(token: Str) -> Text { request(0, "sign_in").put("token", token).finish() }

pub fn add_title(id: Int, title: Str) -> Text {
  request(id, "add_title").put("title", title).finish()
}

pub fn add_contract(id: Int, ref: Str, terms: Str, title: Str = "Dune") -> Text {
  deal_request(id, "add_contract", ref, title).put("terms", terms).finish()
}

pub fn offer(
  id: Int,
  ref: Str,
  terms: Str,
  title: Str = "Dune",
  hold: Duration = usual_hold,
) -> Text {
  deal_request(id, "offer", ref, title)
    .put("terms", terms)
    .put("hold_seconds", hold.seconds())
    .finish()
}

pub fn contract_for(id: Int, ref: Str, grants: [Text], title: Str = "Dune") -> Text {
  deal_request(id, "add_contract", ref, title).texts("grants", grants).finish()
}

pub fn offer_for(
  id: Int,
  ref: Str,
  grants: [Text],
  title: Str = "Dune",
  hold: Duration = usual_hold,
) -> Text {
  deal_request(id, "offer", ref, title)
    .texts("grants", grants)
    .put("hold_seconds", hold.seconds())
    .finish()
}

// These rights for the five years that most scenes use, as staff ask for them and as the server
// says them back.
pub fn asked(rights: Str) -> Text { "{rights}, from 2028 through 2032" }
pub fn said(rights: Str) -> Text { "{rights}, from 2028-01-01 through 2032-12-31" }

// Gives each of these those same five years.
pub fn from_2028(grants: [Str]) -> List<Text> { grants.map(grant => asked(grant)) }

// An amendment that doesn't say yet what's to change.
pub fn amendment(id: Int, ref: Str, revision: Int) -> json.Writer {
  request(id, "amend").put("ref", ref).put("revision", revision)
}

pub fn amend(id: Int, ref: Str, revision: Int, terms: Str) -> Text {
  amendment(id, ref, revision).put("terms", terms).finish()
}

pub fn release(id: Int, ref: Str, revision: Int, terms: Str) -> Text {
  amendment(id, ref, revision).put("release", terms).finish()
}

pub fn set_hold(id: Int, ref: Str, revision: Int, seconds: Int) -> Text {
  amendment(id, ref, revision).put("hold_seconds", seconds).finish()
}

pub fn sign(id: Int, ref: Str, revision: Int) -> Text {
  request(id, "sign").put("ref", ref).put("revision", revision).finish()
}

// A request that only names a deal, such as "sign".
pub fn by_ref(id: Int, op: Str, ref: Str) -> Text { request(id, op).put("ref", ref).finish() }

fn deal_request(id: Int, op: Str, ref: Str, title: Str) -> json.Writer {
  request(id, op).put("ref", ref).put("title", title).put("buyer", "Lizzie")
}

pub fn cancel(id: Int, call: Int) -> Text { request(id, "cancel").put("call", call).finish() }

pub fn search(id: Int, terms: Str, titles: List<Text>? = none) -> Text {
  question = request(id, "search").put("terms", terms)
  if titles is some(names) { question.put("titles", names).finish() } else { question.finish() }
}

// ## Reading replies

// Sums up a reply, as in "2 refused by contract C1". One that leaves its call open ends with "…". A
// revision after the first is shown, as in "2 O1 open r2".
pub fn brief(line: Str) -> Text {
  reply = json.parse(line)
  kind = reply.at("type").text()
  if kind == "closing" { return "closing {reply.at("reason").text()}" }
  summary = match kind {
    "deal" => {
      revision = reply.at("revision").int()
      amended = if revision == 1 { "" } else { " r{revision}" }
      "{reply.at("ref").text()} {reply.at("status").text()}{amended}"
    }
    "refused" => "refused by {holders(reply.at("in_the_way"))}"
    "rights" => {
      free = if reply.at("free").item(0).has_value() { " free" } else { "" }
      "{reply.at("title").text()}{free} [{holders(reply.at("taken"))}]"
    }
    "error" => reply.at("code").text()
    else => kind
  }

  more = if reply.at("more").opt_bool() == true { "…" } else { "" }
  "{reply.at("id").int()} {summary}{more}"
}

pub fn field(line: Str, name: Str) -> Text {
  json.parse(line).at(name).text() catch e { panic("a bad reply: {e}") }
}

fn holders(pieces: json.Node) -> Text {
  var names = List<Text>()
  for piece in pieces.items() {
    holder = piece.at("held_by")
    names.push_unique("{holder.at("kind").text()} {holder.at("ref").text()}")
  }

  names.join(", ")
}
