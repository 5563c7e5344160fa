// Scenes about amending a deal.
import json
import server/scenarios { checkpoint, move_clock, set_disk_fault, wait }
import ./expected
import ./scenes {
  add_contract, amend, amendment, ask, ask_at_once, brief, by_ref, contract_for, field, from_2028,
  offer, reconnect, release, restart_after_power_loss, said, search, send, set_hold, sign,
  with_offer, with_titles,
}

with scenarios

const france = "French audio, France, from 2028 through 2032"
const belgium = "French audio, Belgium, from 2028 through 2032"
const both = "French audio, France and Belgium, from 2028 through 2032"

test "an amendment replaces a deal's grants, and leaves its title, buyer, staff and status" {
  with_titles(() => {
    _ = ask("ann", [add_contract(1, "C1", france)])
    grants = from_2028(["Thai audio, Peru", "non-exclusive French audio, Belgium"])
    expect send("bo", [amendment(1, "C1", 1).put("grants", grants).finish()]) == [
      expected.contract(
        1,
        "C1",
        [said("Thai audio, Peru"), said("non-exclusive French audio, Belgium")],
        revision: 2,
      ),
    ]
    expect ask("bo", [offer(1, "O1", belgium), offer(2, "O1", france)])
      == ["1 refused by contract C1", "2 O1 open…"]
  })
}

test "a refused amendment names only other deals, and leaves its own as it was" {
  with_offer([france], () => {
    before = send("bo", [by_ref(1, "follow", "O1")])
    reconnect("bo")
    expect ask("bo", [
      add_contract(1, "C3", france.replace("France", "Switzerland")),
      amendment(2, "O1", 1)
        .put("terms", france.replace("France", "worldwide"))
        .put("hold_seconds", 60)
        .finish(),
    ]) == ["1 C3 signed", "2 refused by contract C3"]
    expect send("bo", [by_ref(1, "follow", "O1")]) == before
    expect ask("ann", []) == []
  })
}

test "only the current revision can be amended or signed" {
  with_offer([france], () => {
    stale = each(-1, 0, 1, 3, Int.max_value())
    expect ask("bo", [
      amend(1, "O1", 1, both),
      amend(2, "O1", stale, belgium),
      by_ref(3, "sign", "O1"),
      sign(4, "O1", stale),
      sign(5, "O1", 2),
    ])
      == [
        "1 O1 open r2", "2 stale_revision", "3 stale_revision", "4 stale_revision",
        "5 O1 signed r2",
      ]
  })
}

test "a signature can be sent again after its contract is amended" {
  with_offer([france], () => {
    expect ask("bo", [sign(1, "O1", 1), amend(2, "O1", 1, both), sign(3, "O1", 1)])
      == ["1 O1 signed", "2 O1 signed r2", "3 O1 signed r2"]
  })
}

test "withdrawing and voiding take no revision, and a deal that has ended can't be amended" {
  with_offer([france], () => {
    (action, status) = each(("withdraw", "withdrawn"), ("void", "voided"))
    _ = ask("bo", [amend(1, "O1", 1, both)])
    if action == "void" { _ = ask("bo", [sign(1, "O1", 2)]) }
    expect ask("bo", [
      sign(1, "O1", 2).replace("sign", action),
      by_ref(2, action, "O1"),
      amend(3, "O1", each(1, 2), belgium),
      sign(4, "O1", 1),
      amend(5, "O9", 1, belgium),
    ]) == ["1 bad_request", "2 O1 {status} r2", "3 wrong_status", "4 wrong_status", "5 unknown_ref"]
  })
}

test "an amendment's grants can't overlap" {
  with_offer([france], () => {
    expect ask("bo", [amendment(1, "O1", 1).put("grants", [france, both]).finish()])
      == ["1 bad_terms"]
  })
}

test "an amendment needs a revision, something to change, and at most one change to its grants" {
  with_offer([france], () => {
    fields = each(
      `"terms":"x"`,
      `"revision":1`,
      `"revision":1,"grants":[]`,
      `"revision":1,"hold_seconds":0`,
      `"revision":1,"hold_seconds":31622401`,
      `"revision":1,"terms":"x","grants":["x"]`,
      `"revision":1,"terms":"x","release":"x"`,
      `"revision":1,"grants":["x"],"release":"x","hold_seconds":60`,
      `"revision":1,"terms":"x","buyer":"Audiolib"`,
    )
    expect ask("bo", [`{"id":1,"op":"amend","ref":"O1",` + fields + `}`]) == ["1 bad_request"]
  })
}

test "an unknown ref is reported first, then terms that can't be read, and then the status" {
  with_titles(() => {
    _ = ask("ann", [add_contract(1, "C2", france), amend(2, "C2", 1, both)])
    expect ask("ann", [
      amend(1, "C9", 1, "Klingon"),
      amend(2, "C2", 7, "Klingon"),
      by_ref(3, "void", "C2"),
      amend(4, "C2", 2, "Klingon"),
      amend(5, "C2", 7, "Dutch ebook, Belgium, for five years"),
    ]) == ["1 unknown_ref", "2 bad_terms", "3 C2 voided r2", "4 bad_terms", "5 wrong_status"]
  })
}

// ## Terms that don't say when they start

test "an offer that starts on the day it was sent needs no start in its new terms, until it's signed" {
  with_offer(["French audio, France, for five years"], () => {
    move_clock(16h)  // It's the next day.
    expect field(send("bo", [amend(1, "O1", 1, "Thai audio, Peru, for 1 year")])[0], "terms")
      == "Thai audio, Peru, from 2027-03-01 through 2028-02-29"
    expect ask("bo", [
      sign(1, "O1", 2),
      amend(2, "O1", 2, "Thai audio, Peru, for 2 years"),
      amend(3, "O1", 1, "Thai audio, Peru, for 2 years"),
    ]) == ["1 O1 signed r2", "2 bad_terms", "3 stale_revision"]
  })
}

test "an offer that starts on the day it was sent needs no start in a release, which can have a hold" {
  with_offer(["Thai audio, Peru, through 2030"], () => {
    request =
      amendment(1, "O1", 1).put("release", "Thai audio, Peru, for 1 year").put("hold_seconds", 7200)
    reply = send("bo", [request.finish()])[0]
    expect field(reply, "terms") == "Thai audio, Peru, from 2028-03-01 through 2030-12-31"
    expect field(reply, "expires").starts_with("2027-03-01T11:00")
  })
}

test "an offer that starts later can only be amended with a start" {
  with_titles(() => {
    expect ask("ann", [offer(1, "O1", france, hold: 1h)]) == ["1 O1 open…"]
    expect ask("bo", [
      amend(1, "O1", 1, "French audio, France and Belgium, for five years"),
      amendment(2, "O1", 1)
        .put("grants", [france, "French audio, Belgium, for five years"])
        .finish(),
      release(3, "O1", 1, "French audio, France, for two years"),
      set_hold(4, "O1", 1, 3600),
    ]) == ["1 bad_terms", "2 bad_terms", "3 bad_terms", "4 O1 open r2"]

    wider = "French audio, France and Belgium, from 2029 for five years"
    reply = send("bo", [amend(1, "O1", 2, wider)])[0]
    expect brief(reply) == "1 O1 open r3"
    expect field(reply, "terms")
      == "French audio, Belgium and France, from 2029-01-01 through 2033-12-31"
  })
}

test "an offer's amendments need no start until one of its grants starts later" {
  wider = "German audio, Germany and Austria, for five years"
  with_titles(() => {
    _ = ask("ann", [offer(1, "O2", "German audio, Germany, for five years", hold: 1h)])
    cut = release(2, "O2", 2, "German audio, Austria, for 1 year")
    replies = send("bo", [amend(1, "O2", 1, wider), cut, cut, amend(3, "O2", 3, wider)])
    expect replies.map(reply => brief(reply))
      == ["1 O2 open r2", "2 O2 open r3", "2 O2 open r3", "3 bad_terms"]
    expect field(replies[0], "terms")
      == "German audio, Austria and Germany, from 2027-03-01 through 2032-02-29"
    expect replies[2] == replies[1]
  })
}

// O1 was sent on 2027-03-01, and its two grants start on these days.
fn with_yesterdays_offer(starts: (Str, Str), scene: fn()) {
  grants = [
    "Thai audio, Peru, from {starts.0} through 2040",
    "non-exclusive Thai audio, Chad, from {starts.1} through 2040",
  ]
  with_offer(grants, () => {
    move_clock(16h)
    scene()
  })
}

// Each kind of amendment to O1 that leaves out `from`.
fn without_start(revision: Int) -> Text {
  terms = "Thai audio, Peru, for 5 years"
  request = amendment(1, "O1", revision).put("hold_seconds", each(none, some(3600)))
  match each("terms", "release", "grants") {
    "grants" => request.put("grants", ["Thai audio, Mali, from 2030 for 1 year", terms]).finish()
    name => request.put(name, terms).finish()
  }
}

test "a missing start means the day that an offer was sent and all its grants start, or is refused" {
  days = ["2027-02-28", "2027-03-01", "2027-03-02"]
  starts = (days[each(0..3)], days[each(0..3)])
  request = without_start(1)
  with_yesterdays_offer(starts, () => {
    reply = send("bo", [request])[0]
    explicit = send("bo", [request.replace("for 5", "from 2027-03-01 for 5")])[0]
    expect brief(explicit) == "1 O1 open r2"
    if starts == ("2027-03-01", "2027-03-01") {
      expect reply == explicit
      expect send("bo", [request]) == [reply]
    } else {
      expect brief(reply) == "1 bad_terms"
    }
  })
}

test "a stale revision, or an offer's ending, is reported before a missing start" {
  request = without_start(1)
  with_yesterdays_offer(("2028", "2028"), () => {
    (earlier, error) = each(
      (set_hold(1, "O1", 1, 60), "stale_revision"),
      (by_ref(1, "withdraw", "O1"), "wrong_status"),
    )
    expect ask("bo", [earlier, request])[1] == "1 {error}"
  })
}

test "an offer's deadline is reported before a missing start, even if its expiry isn't saved yet" {
  request = without_start(1)
  with_yesterdays_offer(("2028", "2028"), () => {
    set_disk_fault(:full)
    move_clock(9h)
    expect ask("ann", []) == []
    set_disk_fault(:ok)
    expect ask("bo", [request]) == ["1 wrong_status"]
  })
}

// ## Holds

test "an offer can be given more rights and a longer hold at once" {
  with_titles(() => {
    expect ask("ann", [offer(1, "O1", france, hold: 3s)]) == ["1 O1 open…"]
    request = amendment(1, "O1", 1).put("terms", both).put("hold_seconds", 3600).finish()
    expect ask("bo", [request]) == ["1 O1 open r2"]
    wait(4s)
    expect ask("ann", [offer(2, "O2", belgium)]) == ["1 O1 open r2…", "2 refused by offer O1"]
  })
}

test "a hold counts from the amendment, and without one the deadline stays" {
  with_offer([france], () => {
    wait(10m)
    sent = Moment.from_ms(checkpoint().at)
    lines = send("bo", [set_hold(1, "O1", 1, 3600), amend(2, "O1", 2, both)])
    expect 1h <= json.parse(lines[0]).at("expires").decode<Moment>() - sent < 1h + 1s
    expect field(lines[0], "terms") == "French audio, France, from 2028-01-01 through 2032-12-31"
    expect field(lines[1], "expires") == field(lines[0], "expires")
  })
}

test "a shorter hold ends the offer sooner, and for good" {
  with_offer([france], () => {
    expect ask("ann", [set_hold(2, "O1", 1, 1)]) == ["2 O1 open r2", "1 O1 open r2…"]
    wait(1s)
    expect ask("ann", []) == ["1 O1 expired r2"]
    expect ask("bo", [set_hold(1, "O1", 2, 3600), search(2, france, ["Dune"])])
      == ["1 wrong_status", "2 Dune free []…", "2 done"]
  })
}

test "a contract has no hold to change" {
  with_offer([france], () => {
    expect ask("bo", [
      sign(1, "O1", 1),
      set_hold(2, "O1", each(1, 2), 60),
      amendment(3, "O1", 1)
        .put("terms", "Thai audio, Peru, for 1 year")
        .put("hold_seconds", 60)
        .finish(),
    ]) == ["1 O1 signed", "2 wrong_status", "3 wrong_status"]
  })
}

// ## Sending again

test "an amendment, or its offer with its first or present terms, can be sent again and changes nothing" {
  with_offer([france], () => {
    request = amendment(1, "O1", 1).put("terms", both).put("hold_seconds", 3600).finish()
    reply = send("bo", [request])[0]
    wait(4s)
    expect send("bo", [request]) == [reply]
    expect send("bo", [offer(1, "O1", each(france, both))])
      == [reply.replace(`"id":1`, `"id":1,"more":true`)]
    expect ask("ann", [
      request.replace(`"id":1`, `"id":2`).replace("3600", "60"),
      amend(3, "O1", 1, both),
    ]) == ["1 O1 open r2…", "2 stale_revision", "3 stale_revision"]
  })
}

test "only the latest amendment is a repeat, and only the first and present grants are" {
  with_titles(() => {
    expect ask("ann", [
      add_contract(1, "C1", france),
      amend(2, "C1", 1, both),
      amendment(3, "C1", 2).put("grants", [france, belgium]).finish(),
      amendment(4, "C1", 2).put("grants", [belgium, france]).finish(),
      amend(5, "C1", 1, both),
      add_contract(6, "C1", both),
      add_contract(7, "C1", france),
      contract_for(8, "C1", [belgium, france]),
    ])
      == [
        "1 C1 signed", "2 C1 signed r2", "3 C1 signed r3", "4 C1 signed r3", "5 stale_revision",
        "6 ref_in_use", "7 C1 signed r3", "8 C1 signed r3",
      ]
  })
}

test "an amendment can put the same grants in a new order, but its repeat can't" {
  (ebook, audio) = (said("Dutch ebook, Belgium"), said("Dutch audio, Belgium"))
  with_titles(() => {
    expect send("ann", [
      contract_for(1, "C2", [ebook, audio]),
      amendment(2, "C2", 1).put("grants", [audio, ebook]).finish(),
      amendment(3, "C2", 1).put("grants", [ebook, audio]).finish(),
    ])
      == [
        expected.contract(1, "C2", [ebook, audio]),
        expected.contract(2, "C2", [audio, ebook], revision: 2),
        expected.contract(3, "C2", [audio, ebook], revision: 2),
      ]
  })
}

test "an offer's amendment with no start can be sent again however the deal ends, even on a full disk" {
  with_offer(["French audio, France, for five years"], () => {
    request = amendment(1, "O1", 1)
      .put("terms", "Thai audio, Peru, for 1 year")
      .put("hold_seconds", 60)
      .finish()
    expect ask("bo", [request]) == ["1 O1 open r2"]

    status = each("signed", "withdrawn", "expired", "voided")
    if status is "signed" | "voided" { _ = ask("bo", [sign(1, "O1", 2)]) }
    if status == "voided" { _ = ask("bo", [by_ref(1, "void", "O1")]) }
    if status == "withdrawn" { _ = ask("bo", [by_ref(1, "withdraw", "O1")]) }
    wait(2m)
    move_clock(16h)

    set_disk_fault(:full, optional: true)
    expect ask("bo", [request]) == ["1 O1 {status} r2"]
  })
}

// ## Open calls

test "each open call on an offer hears its amendment once, and then its ending" {
  with_offer([france], () => {
    _ = ask("bo", [by_ref(1, "follow", "O1"), offer(2, "O2", france, "Emma")])
    [reply, heard] = send("bo", [amend(3, "O1", 1, both)]) else panic("there should be two lines")
    expect heard == reply.replace(`"id":3`, `"id":1,"more":true`)
    expect send("ann", []) == [heard]

    expect ask("bo", [by_ref(3, "withdraw", "O2")]) == ["3 O2 withdrawn", "2 O2 withdrawn"]
    expect ask("ann", [sign(2, "O1", 2)]) == ["2 O1 signed r2", "1 O1 signed r2"]
    expect ask("bo", []) == ["1 O1 signed r2"]
  })
}

test "an open call never goes back a revision, and reaches the latest" {
  with_offer([france], () => {
    requests = List.filled_by(5, i => amend(i, "O1", i + 1, [both, belgium][i % 2]))
    (early, _) = ask_at_once([by_ref(2, "follow", "O1")], requests)
    heard = early + ask("ann", [])
    for id in [1, 2] {
      lines = heard
        .filter(line => line.starts_with("{id} "))
        .map(line => line.replace("open…", "open r1…"))
      expect lines.is_sorted() and Set.of(lines).size == lines.size
      expect lines.last() == "{id} O1 open r6…"
    }
  })
}

// ## Races and failures

// Ann and Bo each send a request at once, on new connections.
fn race(ann: Text, bo: Text) -> (List<Text>, List<Text>) {
  reconnect("ann")
  reconnect("bo")
  ask_at_once([ann], [bo])
}

test "a rival never gets the rights that an amendment keeps" {
  with_offer([france], () => {
    expect race(amend(1, "O1", 1, both), offer(1, "O2", france))
      is (["1 O1 open r2"], ["1 refused by offer O1"])
  })
}

test "if an amendment and a rival want the same rights at once, just one gets them" {
  with_offer([france], () => {
    expect race(amend(1, "O1", 1, both), offer(1, "O2", belgium)) is (
      ["1 O1 open r2"],
      ["1 refused by offer O1"],
    ) | (["1 refused by offer O2"], ["1 O2 open…"])
  })
}

test "of two amendments to one revision, just one is made" {
  with_offer([france], () => {
    expect race(amend(1, "O1", 1, both), amend(1, "O1", 1, belgium)) is (
      ["1 O1 open r2"],
      ["1 stale_revision"],
    ) | (["1 stale_revision"], ["1 O1 open r2"])
  })
}

test "an amendment that's sent twice at once is made once" {
  with_offer([france], () => {
    expect race(amend(1, "O1", 1, both), amend(1, "O1", 1, both))
      is (["1 O1 open r2"], ["1 O1 open r2"])
  })
}

test "a signature that races an amendment never signs the amended offer" {
  with_offer([france], () => {
    expect race(amend(1, "O1", 1, both), sign(1, "O1", 1)) is (
      ["1 O1 open r2"],
      ["1 stale_revision"],
    ) | (["1 O1 signed r2"], ["1 O1 signed"])
  })
}

test "whatever fails, an amendment happens whole or not at all, and a confirmed one is kept" {
  with_offer([france], () => {
    request = amendment(2, "O1", 1)
      .put("grants", from_2028(["French audio, Belgium", "Thai audio, Peru"]))
      .finish()
    heard = simulate(() => ask("ann", [request]))
    restart_after_power_loss()
    rivals = ask("bo", [
      add_contract(1, "C1", france),
      add_contract(2, "C2", belgium),
      contract_for(3, "C3", from_2028(["Thai audio, Peru"])),
    ])
    was_confirmed = heard.any(line => line.contains("r2"))
    expect rivals == ["1 C1 signed", "2 refused by offer O1", "3 refused by offer O1"]
      or (rivals == ["1 refused by offer O1", "2 C2 signed", "3 C3 signed"] and not was_confirmed)
  })
}
