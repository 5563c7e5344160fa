// Scenes about connections, and the lines that are sent on them.
import server/scenarios { checkpoint, send_sigterm, wait, write_bytes }
import ./expected
import ./scenes { add_title, request, send, sign_in, token_of, with_server }

with scenarios

test "nothing is run for a client that doesn't begin with a valid token" {
  with_server(() => {
    first = each(
      sign_in("ann-wrong"),
      sign_in(""),
      add_title(1, "DUNE"),
      request(0, "hello").put("token", token_of("ann")).finish(),
    )
    reply = write_bytes("stranger", "{first}\n{add_title(2, "DUNE")}\n", 1s)
    expect reply.bytes().utf8_lossy() == expected.closing("not_signed_in") + "\n"
    expect reply.is_closed()
    expect send("bo", [add_title(1, "Dune")]) == [expected.title(1, "Dune")]
  })
}

test "staff may be silent for hours, but not a stranger, and not halfway through a line" {
  with_server(() => {
    _ = send("stranger", [])
    _ = write_bytes("bo", `{"id":1,`, 1s)
    wait(3h, jumps: 10)
    expect send("ann", [add_title(1, "Dune")]) == [expected.title(1, "Dune")]
    expect send("stranger", []) == [expected.closing("timed_out")]
    expect send("bo", []) == [expected.closing("timed_out")]
  })
}

test "a bad request gets an error, and the connection goes on" {
  with_server(() => {
    bad = each(
      `{"id":1}`,
      `{"id":1,"op":"burn"}`,
      `{"id":1,"op":"add_title"}`,
      `{"id":1,"op":"add_title","title":"Dune","author":"Herbert"}`,
      add_title(1, ""),
      add_title(1, "Dune "),
      add_title(1, "Du\nne"),
      add_title(1, "a".repeat(301)),
    )
    lines = send("ann", [bad, add_title(2, "Dune")])
    expect lines[0].starts_with(`{"type":"error","id":1,"code":"bad_request"`)
    expect lines[1..] == [expected.title(2, "Dune")]
  })
}

test "a line that isn't a call closes the connection, and the lines after it aren't run" {
  with_server(() => {
    line = each("hello", "", "[1]", `{"op":"add_title","title":"Dune"}`, `{"id":-1}`)
    reply = write_bytes("ann", "{line}\n{add_title(1, "DUNE")}\n", 1s)
    expect reply.bytes().utf8_lossy() == expected.closing("not_a_call") + "\n"
    expect reply.is_closed()
    expect send("bo", [add_title(1, "Dune")]) == [expected.title(1, "Dune")]
  })
}

test "a line that's too long closes the connection" {
  with_server(() => {
    expect send("ann", [add_title(1, "a".repeat(66_000))]) == [expected.closing("too_long")]
  })
}

test "a shutdown tells an idle client, and doesn't wait for it" {
  with_server(() => {
    _ = send("ann", [add_title(1, "Dune")])
    since = checkpoint()
    send_sigterm()
    expect since.exit_codes() == [0]
    expect checkpoint().at - since.at < 1000
    expect send("ann", []) == [expected.closing("shutdown")]
  })
}
