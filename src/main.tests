// Scenes about connections, and the lines that are sent on them.
import server/scenarios { checkpoint, send_sigterm, wait, write_bytes }
import ./expected
import ./scenes {
  add_contract, add_title, amendment, ask, asked, brief, by_ref, field, request, said, search, send,
  set_hold, sign_in, token_of, with_offer, with_server,
}

with scenarios

test "nothing is run for a client that doesn't begin with a valid token" {
  with_server(() => {
    first = each(
      sign_in("ann-wrong"),
      sign_in(""),
      add_title(1, "DUNE"),
      request(0, "hello").put("token", token_of("ann")).finish(),
    )
    reply = write_bytes("stranger", "{first}\n{add_title(2, "DUNE")}\n", 1s)
    expect reply.bytes().utf8_lossy() == expected.closing("not_signed_in") + "\n"
    expect reply.is_closed()
    expect send("bo", [add_title(1, "Dune")]) == [expected.title(1, "Dune")]
  })
}

test "staff may be silent for hours, but not a stranger, and not halfway through a line" {
  with_server(() => {
    _ = send("stranger", [])
    _ = write_bytes("bo", `{"id":1,`, 1s)
    wait(3h, jumps: 10)
    expect send("ann", [add_title(1, "Dune")]) == [expected.title(1, "Dune")]
    expect send("stranger", []) == [expected.closing("timed_out")]
    expect send("bo", []) == [expected.closing("timed_out")]
  })
}

test "a bad request gets an error, and the connection goes on" {
  with_server(() => {
    bad = each(
      `{"id":1}`,
      `{"id":1,"op":"burn"}`,
      `{"id":1,"op":"add_title"}`,
      `{"id":1,"op":"add_title","title":"Dune","author":"Herbert"}`,
      add_title(1, ""),
      add_title(1, "Dune "),
      add_title(1, "Du\nne"),
      add_title(1, "Du\u{200f}ne"),
      add_title(1, "a".repeat(301)),
    )
    lines = send("ann", [bad, add_title(2, "Dune")])
    expect lines[0].starts_with(`{"type":"error","id":1,"code":"bad_request"`)
    expect lines[1..] == [expected.title(2, "Dune")]
  })
}

test "a null counts as left out, except as a signature's revision" {
  with_offer([asked("Thai audio, Peru")], () => {
    expect ask("bo", [
      with_nulls(add_contract(1, "C1", asked("French audio, France")), ["grants"]),
      with_nulls(search(2, asked("French audio, France")), ["titles"]),
    ]) == ["1 C1 signed", "2 Dune [contract C1]…", "2 Emma free []…", "2 done"]

    reply = send("bo", [with_nulls(set_hold(1, "O1", 1, 7200), ["terms", "release"])])[0]
    expect brief(reply) == "1 O1 open r2"
    expect field(reply, "terms") == said("Thai audio, Peru")

    expect ask("bo", [
      with_nulls(amendment(1, "O1", 2).finish(), ["hold_seconds"]),
      with_nulls(by_ref(2, "sign", "O1"), ["revision"]),
    ]) == ["1 bad_request", "2 bad_request"]
  })
}

fn with_nulls(line: Str, fields: [Str]) -> Text {
  line.trim_suffix("}") + fields.map(name => ",\"{name}\":null").join("") + "}"
}

test "a line that isn't a call closes the connection, and the lines after it aren't run" {
  with_server(() => {
    line = each("hello", "", "[1]", `{"op":"add_title","title":"Dune"}`, `{"id":-1}`)
    reply = write_bytes("ann", "{line}\n{add_title(1, "DUNE")}\n", 1s)
    expect reply.bytes().utf8_lossy() == expected.closing("not_a_call") + "\n"
    expect reply.is_closed()
    expect send("bo", [add_title(1, "Dune")]) == [expected.title(1, "Dune")]
  })
}

test "a line that's too long closes the connection" {
  with_server(() => {
    expect send("ann", [add_title(1, "a".repeat(66_000))]) == [expected.closing("too_long")]
  })
}

test "the line that signs in can have only 1 KB" {
  with_server(() => {
    line = sign_in(token_of("ann"))
    expect send("short", [line.pad_end(1_000)]) == [expected.signed_in("ann")]
    expect send("long", [line.pad_end(2_000)]) == [expected.closing("too_long")]
  })
}

test "a shutdown tells an idle client, and doesn't wait for it" {
  with_server(() => {
    _ = send("ann", [add_title(1, "Dune")])
    since = checkpoint()
    send_sigterm()
    expect since.exit_codes() == [0]
    expect checkpoint().at - since.at < 1000
    expect send("ann", []) == [expected.closing("shutdown")]
  })
}
