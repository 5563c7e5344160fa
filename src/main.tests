// Scenes about connections and titles.
import json
import server/scenarios { checkpoint, send_sigterm, set_disk_fault, wait, write_bytes }
import ./expected
import ./scenes {
  add_title, request, restart_after_power_loss, send, sign_in, token_of, with_server,
}

with scenarios

test "a title keeps its first spelling, even through a power failure" {
  with_server(() => {
    expect send("ann", [add_title(1, "Émile")]) == [expected.title(1, "Émile")]

    restart_after_power_loss()
    expect send("bo", [add_title(7, "E\u{301}MILE")]) == [expected.title(7, "Émile")]
  })
}

test "a title can be in any script" {
  with_server(() => {
    title = each("三体", "کتاب\u{200c}ها", "Pourquoi\u{a0}?", `"Quoted" \ slashed`)
    expect json.parse(send("ann", [add_title(1, title)])[0]).at("title").text() == title
  })
}

test "nothing is run for a client that doesn't begin with a valid token" {
  with_server(() => {
    first = each(
      sign_in("ann-wrong"),
      sign_in(""),
      add_title(1, "DUNE"),
      request(0, "hello").put("token", token_of("ann")).finish(),
    )
    reply = write_bytes("stranger", "{first}\n{add_title(2, "DUNE")}\n", 1s)
    expect reply.bytes().utf8_lossy() == expected.closing("not_signed_in") + "\n"
    expect reply.is_closed()
    expect send("bo", [add_title(1, "Dune")]) == [expected.title(1, "Dune")]
  })
}

test "staff may be silent for hours, but not a stranger, and not halfway through a line" {
  with_server(() => {
    _ = send("stranger", [])
    _ = write_bytes("bo", `{"id":1,`, 1s)
    wait(3h, jumps: 10)
    expect send("ann", [add_title(1, "Dune")]) == [expected.title(1, "Dune")]
    expect send("stranger", []) == [expected.closing("timed_out")]
    expect send("bo", []) == [expected.closing("timed_out")]
  })
}

test "a bad request gets an error, and the connection goes on" {
  with_server(() => {
    bad = each(
      `{"id":1}`,
      `{"id":1,"op":"burn"}`,
      `{"id":1,"op":"add_title"}`,
      `{"id":1,"op":"add_title","title":"Dune","author":"Herbert"}`,
      add_title(1, ""),
      add_title(1, "Dune "),
      add_title(1, "Du\nne"),
      add_title(1, "a".repeat(301)),
    )
    lines = send("ann", [bad, add_title(2, "Dune")])
    expect lines[0].starts_with(`{"type":"error","id":1,"code":"bad_request"`)
    expect lines[1..] == [expected.title(2, "Dune")]
  })
}

test "a line that isn't a call closes the connection, and the lines after it aren't run" {
  with_server(() => {
    line = each("hello", "", "[1]", `{"op":"add_title","title":"Dune"}`, `{"id":-1}`)
    reply = write_bytes("ann", "{line}\n{add_title(1, "DUNE")}\n", 1s)
    expect reply.bytes().utf8_lossy() == expected.closing("not_a_call") + "\n"
    expect reply.is_closed()
    expect send("bo", [add_title(1, "Dune")]) == [expected.title(1, "Dune")]
  })
}

test "a line that's too long closes the connection" {
  with_server(() => {
    expect send("ann", [add_title(1, "a".repeat(66_000))]) == [expected.closing("too_long")]
  })
}

test "a change that can't be saved is reported, and leaves nothing behind" {
  with_server(() => {
    set_disk_fault(:full)
    expect send("ann", [add_title(1, "DUNE")])
      == [expected.error(1, "not_saved", "nothing was saved")]

    set_disk_fault(:ok)
    expect send("ann", [add_title(2, "Dune")]) == [expected.title(2, "Dune")]
  })
}

test "a shutdown tells an idle client, and doesn't wait for it" {
  with_server(() => {
    _ = send("ann", [add_title(1, "Dune")])
    since = checkpoint()
    send_sigterm()
    expect since.exit_codes() == [0]
    expect checkpoint().at - since.at < 1000
    expect send("ann", []) == [expected.closing("shutdown")]
  })
}
