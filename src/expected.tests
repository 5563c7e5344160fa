// The exact lines that scenes expect from the server. They share nothing with replies.stet.
import json

fn reply(kind: Str, id: Int) -> json.Writer { json.object().put("type", kind).put("id", id) }

pub fn signed_in(staff: Str) -> Text { reply("signed_in", 0).put("staff", staff).finish() }
pub fn title(id: Int, name: Str) -> Text { reply("title", id).put("title", name).finish() }

// Ann's contract with Lizzie for Dune.
pub fn contract(id: Int, ref: Str, grants: [Text], revision: Int = 1) -> Text {
  with_deal(reply("deal", id), ref, grants)
    .put("status", "signed")
    .put("revision", revision)
    .finish()
}

// Ann's open offer to Lizzie for Dune.
pub fn offer(id: Int, ref: Str, grants: [Text], expires: Str) -> Text {
  with_deal(reply("deal", id).put("more", true), ref, grants)
    .put("status", "open")
    .put("revision", 1)
    .put("expires", expires)
    .finish()
}

fn with_deal(take line: json.Writer, ref: Str, grants: [Text]) -> json.Writer {
  named = line.put("ref", ref).put("title", "Dune").put("buyer", "Lizzie")
  granted = if grants is [terms] {
    named.put("terms", terms)
  } else {
    named.texts("grants", grants)
  }

  granted.put("staff", "ann")
}

// A taken piece of an answer, or an entry in a refusal, that names a contract with Lizzie.
pub fn held(terms: Str, ref: Str, staff: Str = "ann") -> Text {
  holder = json.object().put("kind", "contract").put("ref", ref).put("buyer", "Lizzie")
  json.object().put("terms", terms).object("held_by", holder.put("staff", staff)).finish()
}

pub fn refused(id: Int, in_the_way: [Text]) -> Text {
  reply("refused", id).raw_list("in_the_way", in_the_way).finish()
}

pub fn rights(id: Int, free: [Text], taken: [Text], book: Str = "Dune") -> Text {
  reply("rights", id)
    .put("more", true)
    .put("title", book)
    .texts("free", free)
    .raw_list("taken", taken)
    .finish()
}

pub fn done(id: Int, titles: Int) -> Text { reply("done", id).put("titles", titles).finish() }

pub fn error(id: Int, code: Str, message: Str) -> Text {
  reply("error", id).put("code", code).put("message", message).finish()
}

pub fn closing(reason: Str) -> Text {
  json.object().put("type", "closing").put("reason", reason).finish()
}

// The server uses the same JSON library, so these are written without it.
test "the lines are spelled as they are on the wire" {
  expect title(1, "Émile") == `{"type":"title","id":1,"title":"Émile"}`
  expect closing("shutdown") == `{"type":"closing","reason":"shutdown"}`
  expect rights(1, free: ["a", "b"], taken: [held("c", "C1")], book: "Ender's Game")
    == `{"type":"rights","id":1,"more":true,"title":"Ender's Game","free":["a","b"],"taken":[`
      + `{"terms":"c","held_by":{"kind":"contract","ref":"C1","buyer":"Lizzie","staff":"ann"}}]}`
}
