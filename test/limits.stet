// Takes one connection to README.md's limits, where it must never be cut off. Only the built server
// shows how much memory that takes.
import exec
import json
import net
import settings
import ./app {
  add_title, amend, check, Client, connect, contract, longest_scope, offer, request, search,
  start_server,
}

const question = "French audio, France, for five years"

fn main() {
  port = settings.port("PORT") else panic("PORT isn't set")
  server = start_server(port)
  books = List.filled_by(4_500, i => "Book {i}")
  add_titles(port, books)
  flood_with_searches(port, books)

  numbers = List.filled_by(9_000, i => "{i}")
  add_titles(port, numbers)
  flood_with_searches(port, numbers)

  // These are saved under far longer spellings than a search needs, and they fill its line.
  padded = List.filled_by(9_490, i => "x{i.to_radix(36, 1)}")
  add_titles(port, padded.map(title => title + "\u{200b}".repeat(98)))
  reach_every_limit_at_once(port, padded)
  follow_the_largest_offer(port)

  check(exec.stop(server, :term, 10s) is :exited(0), "the server didn't stop cleanly")
}

fn add_titles(port: net.Port, titles: [Text]) {
  var client = connect(port)
  for title in titles { client.send(add_title(1, title)) }
  for _ in titles {
    check(client.next().contains(`"type":"title"`), "a title wasn't added")
  }
}

// With the offer's call open, the last of the 1,000 searches is one too many, unless another is
// done.
fn flood_with_searches(port: net.Port, titles: List<Text>) {
  var client = connect(port)
  check(
    client.ask(offer(1_000, titles[0], titles[0], question, 3600)).contains(`"open"`),
    "no offer",
  )
  send_searches(edit client, 1_000, titles)
  endings = cancel_all(edit client, 1_000)
  check(endings[..999].all(ending => ending is "done" | "canceled"), "a search ended wrongly")
  check(endings[999] is "done" | "canceled" | "too_many_calls", "the last search ended wrongly")

  client.send(search(1, question).put("titles", titles).finish())
  for _ in titles {
    check(client.next().contains(`"type":"rights"`), "a title was missed")
  }

  check(client.next().contains(`"type":"done"`), "the last search didn't end")
  signed = client.ask(request(1, "sign").put("ref", titles[0]).finish())
  check(signed.contains(`"status":"signed"`), "the offer couldn't be signed")
}

// The largest refusal and the largest answer are each made while the connection has 999 of the
// longest searches open, and holds 16 MB of requests.
fn reach_every_limit_at_once(port: net.Port, titles: List<Text>) {
  scope = longest_scope()
  add_titles(port, ["Refusal", "Answer"])
  var filler = connect(port), client = connect(port)
  refused = filler.prepare_largest_refusal(1_000, "Refusal")

  // Twenty strips of languages are each cut into 980 years.
  for language in scope.split(',').list()[..19] {
    terms = "{language} all formats, worldwide, from 9999 in perpetuity"
    _ = client.ask(contract(1, language.trim(), "Answer", terms))
  }

  filler = connect(port)  // The first has no room for more calls.
  filler.make_offers("Answer", List.filled_by(980, i => "{scope}, from {3000 + i} for 1 year"))

  send_searches(edit client, 999, titles)

  // While the first refusal goes unread, the server takes in all that's sent after it.
  client.send_while_reading(refused)
  client.send(refused)
  client.send(search(1_000, "{scope}, from 3000 in perpetuity").put("titles", ["Answer"]).finish())
  for _ in 0..255 { client.send(add_title(1_001, "Answer") + " ".repeat(65_000)) }

  for entries in [20_000, 20_000, 19_619] {
    var line = client.next()
    while not line.contains("held_by") { line = client.next() }
    check(line.count("held_by") == entries, "a reply had {line.count("held_by")} entries")
  }
}

// A thousand calls all hear of a change to an offer with 100 of the longest grants.
fn follow_the_largest_offer(port: net.Port) {
  scope = longest_scope()
  add_titles(port, ["Followed"])
  var owner = connect(port), client = connect(port)
  _ = owner.ask(offer(1, "followed", "Followed", "{scope}, from 3000 in perpetuity", 3600))
  _ = owner.ask(request(2, "cancel").put("call", 1).finish())
  for revision in 1..100 {
    year = "{scope}, from {3000 + 2 * revision} for 1 year"
    _ = client.ask(amend("followed", revision).put("release", year).finish())
  }

  for id in 2..1_002 {
    _ = client.ask(request(id, "follow").put("ref", "followed").finish())
  }

  _ = client.ask(request(1, "withdraw").put("ref", "followed").finish())
  for _ in 0..1_000 {
    check(client.next().ends_with(`"withdrawn","revision":100}`), "a call didn't hear the ending")
  }
}

// Their ids count up from 0.
fn send_searches(edit client: Client, count: Size, titles: List<Text>) {
  for id in 0..count {
    client.send_while_reading(search(id, question).put("titles", titles).finish())
  }
}

// Cancels the calls whose ids are below `count`, and returns how each ended, which it must just
// once.
fn cancel_all(edit client: Client, count: Size) -> List<Text> {
  for id in 0..count {
    client.send_while_reading(request(2_000, "cancel").put("call", id).finish())
  }

  var endings = List<Text>.filled(count, ""), confirmed = 0
  while confirmed < count {
    reply = json.parse(client.next())
    (id, kind) = (reply.at("id").int(), reply.at("type").text())
    if kind == "ok" {
      confirmed += 1
    } else {
      check(endings[id] == "", "a call went on after it had ended")
      if not reply.at("more").has_value() { endings[id] = reply.at("code").opt_text() else kind }
    }
  }

  endings
}
