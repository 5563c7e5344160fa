// Scenes about amendments that don't say when they start.
import server/scenarios { move_clock, set_disk_fault }
import ./scenes {
  amend, amendment, ask, brief, by_ref, field, offer, release, send, set_hold, with_offer,
  with_titles,
}

with scenarios

test "an offer that starts later can only be amended with a start" {
  france = "French audio, France, from 2028 through 2032"
  with_titles(() => {
    expect ask("ann", [offer(1, "O1", france, hold: 1h)]) == ["1 O1 open…"]
    expect ask("bo", [
      amend(1, "O1", 1, "French audio, France and Belgium, for five years"),
      amendment(2, "O1", 1)
        .put("grants", [france, "French audio, Belgium, for five years"])
        .finish(),
      release(3, "O1", 1, "French audio, France, for two years"),
      set_hold(4, "O1", 1, 3600),
    ]) == ["1 bad_terms", "2 bad_terms", "3 bad_terms", "4 O1 open r2"]

    both = "French audio, France and Belgium, from 2029 for five years"
    reply = send("bo", [amend(1, "O1", 2, both)])[0]
    expect brief(reply) == "1 O1 open r3"
    expect field(reply, "terms")
      == "French audio, Belgium and France, from 2029-01-01 through 2033-12-31"
  })
}

test "an offer's amendments need no start until one of its grants starts later" {
  both = "German audio, Germany and Austria, for five years"
  with_titles(() => {
    _ = ask("ann", [offer(1, "O2", "German audio, Germany, for five years", hold: 1h)])
    cut = release(2, "O2", 2, "German audio, Austria, for 1 year")
    replies = send("bo", [amend(1, "O2", 1, both), cut, cut, amend(3, "O2", 3, both)])
    expect replies.map(reply => brief(reply))
      == ["1 O2 open r2", "2 O2 open r3", "2 O2 open r3", "3 bad_terms"]
    expect field(replies[0], "terms")
      == "German audio, Austria and Germany, from 2027-03-01 through 2032-02-29"
    expect replies[2] == replies[1]
  })
}

// O1 was sent on 2027-03-01, and its two grants start on these days.
fn with_yesterdays_offer(starts: (Str, Str), scene: fn()) {
  grants = [
    "Thai audio, Peru, from {starts.0} through 2040",
    "non-exclusive Thai audio, Chad, from {starts.1} through 2040",
  ]
  with_offer(grants, () => {
    move_clock(16h)
    scene()
  })
}

// Each kind of amendment to O1 that leaves out `from`.
fn without_start(revision: Int) -> Text {
  terms = "Thai audio, Peru, for 5 years"
  request = amendment(1, "O1", revision).put("hold_seconds", each(none, some(3600)))
  match each("terms", "release", "grants") {
    "grants" => request.put("grants", ["Thai audio, Mali, from 2030 for 1 year", terms]).finish()
    name => request.put(name, terms).finish()
  }
}

test "a missing start means the day that an offer was sent and all its grants start, or is refused" {
  days = ["2027-02-28", "2027-03-01", "2027-03-02"]
  starts = (days[each(0..3)], days[each(0..3)])
  request = without_start(1)
  with_yesterdays_offer(starts, () => {
    reply = send("bo", [request])[0]
    explicit = send("bo", [request.replace("for 5", "from 2027-03-01 for 5")])[0]
    expect brief(explicit) == "1 O1 open r2"
    if starts == ("2027-03-01", "2027-03-01") {
      expect reply == explicit
      expect send("bo", [request]) == [reply]
    } else {
      expect brief(reply) == "1 bad_terms"
    }
  })
}

test "a stale revision, or an offer's ending, is reported before a missing start" {
  request = without_start(1)
  with_yesterdays_offer(("2028", "2028"), () => {
    (earlier, error) = each(
      (set_hold(1, "O1", 1, 60), "stale_revision"),
      (by_ref(1, "withdraw", "O1"), "wrong_status"),
    )
    expect ask("bo", [earlier, request])[1] == "1 {error}"
  })
}

test "an offer's deadline is reported before a missing start, even if its expiry isn't saved yet" {
  request = without_start(1)
  with_yesterdays_offer(("2028", "2028"), () => {
    set_disk_fault(:full)
    move_clock(9h)
    expect ask("ann", []) == []
    set_disk_fault(:ok)
    expect ask("bo", [request]) == ["1 wrong_status"]
  })
}
