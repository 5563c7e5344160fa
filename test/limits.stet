// Takes one connection to README.md's limits, where it must never be cut off. Only the built server
// shows how much memory that takes.
import exec
import json
import net
import settings
import ./app { add_title, check, Client, connect, offer, request, search, start_server }

const question = "French audio, France, for five years"

fn main() {
  port = settings.port("PORT") else panic("PORT isn't set")
  server = start_server(port)
  books = List.filled_by(4_500, i => "Book {i}")
  add_titles(port, books)
  flood_with_searches(port, books)

  numbers = List.filled_by(9_000, i => "{i}")
  add_titles(port, numbers)
  flood_with_searches(port, numbers)

  check(exec.stop(server, :term, 10s) is :exited(0), "the server didn't stop cleanly")
}

fn add_titles(port: net.Port, titles: [Text]) {
  var client = connect(port)
  for title in titles { client.send(add_title(1, title)) }
  for _ in titles {
    check(client.next().contains(`"type":"title"`), "a title wasn't added")
  }
}

// With the offer's call open, the last of the 1,000 searches is one too many, unless another is
// done.
fn flood_with_searches(port: net.Port, titles: List<Text>) {
  var client = connect(port)
  check(
    client.ask(offer(1_000, titles[0], titles[0], question, 3600)).contains(`"open"`),
    "no offer",
  )
  send_searches(edit client, 1_000, titles)
  endings = cancel_all(edit client, 1_000)
  check(endings[..999].all(ending => ending is "done" | "canceled"), "a search ended wrongly")
  check(endings[999] is "done" | "canceled" | "too_many_calls", "the last search ended wrongly")

  client.send(search(1, question).put("titles", titles).finish())
  for _ in titles {
    check(client.next().contains(`"type":"rights"`), "a title was missed")
  }

  check(client.next().contains(`"type":"done"`), "the last search didn't end")
  signed = client.ask(request(1, "sign").put("ref", titles[0]).finish())
  check(signed.contains(`"status":"signed"`), "the offer couldn't be signed")
}

// Their ids count up from 0.
fn send_searches(edit client: Client, count: Size, titles: List<Text>) {
  for id in 0..count {
    client.send_while_reading(search(id, question).put("titles", titles).finish())
  }
}

// Cancels the calls whose ids are below `count`, and returns how each ended, which it must just
// once.
fn cancel_all(edit client: Client, count: Size) -> List<Text> {
  for id in 0..count {
    client.send_while_reading(request(2_000, "cancel").put("call", id).finish())
  }

  var endings = List<Text>.filled(count, ""), confirmed = 0
  while confirmed < count {
    reply = json.parse(client.next())
    (id, kind) = (reply.at("id").int(), reply.at("type").text())
    if kind == "ok" {
      confirmed += 1
    } else {
      check(endings[id] == "", "a call went on after it had ended")
      if not reply.at("more").has_value() { endings[id] = reply.at("code").opt_text() else kind }
    }
  }

  endings
}
