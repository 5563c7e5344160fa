// Plays the agency's app against the real main, on a simulated network, disk and clock. Every scene
// begins on 2027-03-01, just after 09:00 UTC.
import json
import server/scenarios { close, write_bytes }
import ./main

pub fn with_server(scene: fn()) {
  tokens = "TOKENS=ann:{token_of("ann")},bo:{token_of("bo")}"
  scenarios.run(main.main, settings: ["--listen", "127.0.0.1:8090", tokens], () => {
    connect("ann")
    connect("bo")
    scene()
  })
}

pub fn token_of(staff: Str) -> Text { "{staff}-0123456789abcdef" }

// Opens a new connection that's named after a member of staff, and signs them in.
fn connect(staff: Str) {
  expect send(staff, [sign_in(token_of(staff))])
    == [`{"type":"signed_in","id":0,"staff":"STAFF"}`.replace("STAFF", staff)]
}

pub fn reconnect(staff: Str) {
  close(staff)
  connect(staff)
}

// Sends lines on the named connection, which stays open, and returns the lines that come back.
pub fn send(connection: Str, lines: [Text]) -> List<Text> {
  reply = write_bytes(connection, lines.map(line => "{line}\n").join(""), 2s)
  reply.bytes().utf8_lossy().lines().map(line => Text(line))
}

pub fn request(id: Int, op: Str) -> json.Writer { json.object().put("id", id).put("op", op) }

pub fn sign_in(token: Str) -> Text { request(0, "sign_in").put("token", token).finish() }

pub fn add_title(id: Int, title: Str) -> Text {
  request(id, "add_title").put("title", title).finish()
}
