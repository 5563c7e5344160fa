// Plays the agency's app against the real main, on a simulated network, disk and clock. Every scene
// begins on 2027-03-01, just after 09:00 UTC.
import json
import server/scenarios { write_bytes }
import ./main

pub fn with_server(scene: fn()) {
  scenarios.run(main.main, settings: ["--listen", "127.0.0.1:8090"], scene)
}

// Sends lines on the named connection, which stays open, and returns the lines that come back.
pub fn send(connection: Str, lines: [Text]) -> List<Text> {
  reply = write_bytes(connection, lines.map(line => "{line}\n").join(""), 2s)
  reply.bytes().utf8_lossy().lines().map(line => Text(line))
}

pub fn request(id: Int, op: Str) -> json.Writer { json.object().put("id", id).put("op", op) }

pub fn add_title(id: Int, title: Str) -> Text {
  request(id, "add_title").put("title", title).finish()
}
