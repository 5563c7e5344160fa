// Runs the built server, for what a simulation can't show: real sockets, many clients and the
// largest sizes. It starts in an empty folder, with PROGRAM and PORT set.
import exec
import json
import net
import settings
import tasks
import ./app {
  add_title, amend, check, connect, contract, offer, request, search, server_command, start_server,
  tokens,
}

const everything = "all languages all formats, worldwide, from 2000 in perpetuity"

fn main() {
  port = settings.port("PORT") else panic("PORT isn't set")
  server = start_server(port)
  refuse_bad_starts(port)
  load_and_search_a_catalog(port)
  race_for_one_right(port)
  fill_a_title(port)
  half_close(port)
  send_the_longest_lists(port)
  race_to_amend(port)
  send_the_largest_deals(port)

  _ = exec.stop(server, :kill, 10s)
  restarted = start_server(port)
  var client = connect(port)
  check(
    client.ask(contract(1, "late", "Book 7", everything)).contains(`"refused"`),
    "a deal was lost",
  )
  check(
    client.ask(offer(2, "brief", "Book 7", everything.replace("all languages", "Zulu"), 1))
      .contains(`"open"`),
    "no offer",
  )
  check(client.next().contains(`"expired"`), "an offer didn't expire")
  check(exec.stop(restarted, :term, 10s) is :exited(0), "the server didn't stop cleanly")
}

// None of these other servers gets as far as listening, and the first goes on answering.
fn refuse_bad_starts(port: net.Port) {
  var client = connect(port)
  data_there = exec.EnvVar { name: "DATA_THERE", value: "1" }
  no_tokens = exec.EnvVar { name: "TOKENS", value: "" }
  check(failed_start(port + 1, "data", [tokens]) == 3, "two servers shared a folder")
  check(failed_start(port + 1, "mistyped", [tokens, data_there]) == 2, "missing data was ignored")
  check(failed_start(port + 1, "other", [no_tokens]) == 2, "a server started with no staff")
  check(client.ask(add_title(1, "Book 0")).contains(`"type":"title"`), "the first server stopped")
}

// Returns the server's exit code.
fn failed_start(port: net.Port, folder: Str, variables: List<exec.EnvVar>) -> Int {
  ended = exec.run(
    server_command(port, ["--data", folder]),
    exec.Start { settings: variables },
    timeout: 60s,
  )
  check(
    not ended.unchecked_output.contains("listening"),
    "a server that failed said it's listening",
  )
  ended.code()
}

// The client writes everything before it reads a reply.
fn load_and_search_a_catalog(port: net.Port) {
  var client = connect(port)
  for i in 0..1_000 {
    client.send(add_title(i, "Book {i}"))
    client.send(contract(i, "C{i}", "Book {i}", "French audio, worldwide, from 2020 for 90 years"))
  }

  for _ in 0..2_000 {
    check(not client.next().contains(`"error"`), "the catalog didn't load")
  }

  for id in 0..100 { client.send(search(id, everything).finish()) }
  var taken = 0, done = 0
  while done < 100 {
    line = client.next()
    taken += line.count("held_by")
    done += line.count(`"type":"done"`)
  }

  check(taken == 100 * 1_000, "a search missed a contract")
}

fn race_for_one_right(port: net.Port) {
  replies = tasks.map_index(200, i => {
    var client = connect(port)
    client.ask(offer(1, "O{i}", "Book 0", "German ebook, worldwide, for five years", 600))
  })

  check(replies.count(reply => reply.contains(`"status":"open"`)) == 1, "not just one offer won")
  check(replies.count(reply => reply.contains(`"type":"refused"`)) == 199, "a loser wasn't refused")
}

// Gives a title as many deals as it can hold. The first ones cut across each other, so that the
// answer has more pieces the more years it covers.
fn fill_a_title(port: net.Port) {
  var client = connect(port)
  _ = client.ask(add_title(1, "Full"))
  for i in 0..1_001 {
    reply = client.ask(contract(1, "{"F".repeat(290)}{i}", "Full", crossing_terms(i)))
    check(reply.contains(if i < 1_000 { `"signed"` } else { "title_full" }), "the wrong limit")
  }

  refusal = client.ask(offer(1, "all", "Full", everything, 60))
  check(refusal.count("held_by") == 1_000, "a refusal left out a contract")

  var largest = 0, years = 0
  loop {
    years += 1
    terms = "all languages all formats, worldwide, from 3000 for {years} years"
    answer = client.ask(search(1, terms).put("titles", ["Full"]).finish())
    check(client.next().contains(`"done"`), "a search didn't end")
    if answer.contains("too_many_pieces") { break }
    largest = answer.count(", from ")
  }

  check(15_000 < largest <= 20_000, "the largest answer had {largest} pieces")
}

// Terms for the year 3000 + i, which take a different scatter of the languages and territories.
fn crossing_terms(i: Int) -> Text {
  languages = ["French", "German", "Dutch", "Polish", "Greek", "Thai", "Welsh"]
  territories = ["Chad", "Chile", "China", "Cuba", "Fiji", "Iran", "Italy", "Mali", "Peru", "Togo"]
  formats = ["hardcover", "paperback", "ebook", "audio", "serial", "film", "stage"]
  "{scatter(languages, i * 37)} {scatter(formats, i * 53)}, {scatter(territories, i * 389)}, from {3000 + i} for 1 year"
}

fn scatter(names: [Str], seed: Int) -> Text {
  bits = 1 + seed % ((1 << names.size) - 1)
  var chosen = List<Str>()
  for i, name in names {
    if ((bits >> i) & 1) == 1 { chosen.push(name) }
  }

  chosen.join(", ")
}

// The client gets the rest of its search, and its offer outlasts the connection.
fn half_close(port: net.Port) {
  var client = connect(port), other = connect(port)
  client.send(offer(2, "left open", "Book 4", "Zulu film, Peru, from 2028 through 2032", 3600))
  client.send(search(1, "Zulu film, Peru, for 1 year").finish())
  _ = Net.shutdown(client.socket)
  check(client.next().contains(`"status":"open"`), "no offer")
  for _ in 0..1_001 {
    check(client.next().contains(`"type":"rights"`), "a title was missed")
  }

  check(
    client.next() == `{"type":"done","id":1,"titles":1001}`,
    "a half-closed search was cut short",
  )
  check(client.is_closed_next(), "a half-closed connection stayed open")

  signed = other.ask(request(1, "sign").put("ref", "left open").finish())
  check(signed.contains(`"status":"signed"`), "an offer ended with its connection")
}

// Each list fills a line. Exceptions are compared in pairs, which mustn't hold up the server.
fn send_the_longest_lists(port: net.Port) {
  var client = connect(port)
  names = "UK,".repeat(21_000)
  plain = client.ask(contract(1, "long", "Book 1", "Zulu film, {names} from 2030 for 1 year"))
  check(plain.contains(`"signed"`), "a long list was refused")
  unclear = client.ask(search(1, "Zulu film, worldwide except {names} for 1 year").finish())
  check(unclear.contains("bad_terms"), "a repeated exception was accepted")
}

// Each client asks for a different period. Then a shorter hold has to wake the real timer.
fn race_to_amend(port: net.Port) {
  var follower = connect(port)
  _ = follower.ask(offer(1, "raced", "Book 2", "Zulu film, Peru, for 1 year", 600))
  replies = tasks.map_index(200, i => {
    var client = connect(port)
    client.ask(amend("raced", 1).put("terms", "Zulu film, Peru, for {i + 2} years").finish())
  })

  check(replies.count(reply => reply.contains(`"revision":2`)) == 1, "not just one amendment won")
  check(replies.count(reply => reply.contains("stale_revision")) == 199, "a loser wasn't stale")
  check(follower.next().contains(`"revision":2`), "an offer's call didn't hear its amendment")

  var client = connect(port)
  _ = client.ask(amend("raced", 2).put("hold_seconds", 1).finish())
  while not follower.next().contains(`"status":"expired","revision":3`) {}
}

fn send_the_largest_deals(port: net.Port) {
  var client = connect(port)
  _ = client.ask(add_title(1, "Shared"))
  wanted = client.prepare_largest_refusal(1, "Shared")
  check(client.ask(wanted).count("held_by") == 20_000, "a refusal left out a pair of grants")

  // The grants in a reply have to fit in a line when they're sent back.
  said =
    json.parse(client.ask(wanted.replace("Shared", "Book 3"))).at("grants").decode<List<Text>>()
  amended = client.ask(amend("largest", 1).put("grants", said).finish())
  check(amended.contains(`"revision":2`), "the longest grants couldn't be sent back")
  released = client.ask(
    amend("largest", 2).put("release", everything.replace("all formats", "print")).finish()
  )
  check(released.contains(`"revision":3`), "the longest grants couldn't be cut")
}
