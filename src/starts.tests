// Scenes about amendments that don't say when they start.
import server/scenarios
import ./scenes { amend, amendment, ask, brief, field, offer, release, send, set_hold, with_titles }

with scenarios

test "an offer that starts later can only be amended with a start" {
  france = "French audio, France, from 2028 through 2032"
  with_titles(() => {
    expect ask("ann", [offer(1, "O1", france, hold: 1h)]) == ["1 O1 open…"]
    expect ask("bo", [
      amend(1, "O1", 1, "French audio, France and Belgium, for five years"),
      amendment(2, "O1", 1)
        .put("grants", [france, "French audio, Belgium, for five years"])
        .finish(),
      release(3, "O1", 1, "French audio, France, for two years"),
      set_hold(4, "O1", 1, 3600),
    ]) == ["1 bad_terms", "2 bad_terms", "3 bad_terms", "4 O1 open r2"]

    both = "French audio, France and Belgium, from 2029 for five years"
    reply = send("bo", [amend(1, "O1", 2, both)])[0]
    expect brief(reply) == "1 O1 open r3"
    expect field(reply, "terms")
      == "French audio, Belgium and France, from 2029-01-01 through 2033-12-31"
  })
}

test "an offer's amendments need no start until one of its grants starts later" {
  both = "German audio, Germany and Austria, for five years"
  with_titles(() => {
    _ = ask("ann", [offer(1, "O2", "German audio, Germany, for five years", hold: 1h)])
    cut = release(2, "O2", 2, "German audio, Austria, for 1 year")
    replies = send("bo", [amend(1, "O2", 1, both), cut, cut, amend(3, "O2", 3, both)])
    expect replies.map(reply => brief(reply))
      == ["1 O2 open r2", "2 O2 open r3", "2 O2 open r3", "3 bad_terms"]
    expect field(replies[0], "terms")
      == "German audio, Austria and Germany, from 2027-03-01 through 2032-02-29"
    expect replies[2] == replies[1]
  })
}
