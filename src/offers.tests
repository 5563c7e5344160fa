// Scenes about offers, and the calls that stay open for them.
import json
import tasks
import server/scenarios {
  checkpoint, kill, move_clock, power_loss, send_sigterm, set_disk_fault, wait, write_bytes,
}
import ./scenes {
  add_contract, ask, ask_at_once, brief, by_ref, offer, reconnect, restart,
  restart_after_power_loss, search, send, set_hold, sign, with_offer, with_titles,
}

with scenarios

const french_audio = "French audio, worldwide except Canada, for five years"
const dated = "{french_audio} from 2027-03-01"

test "an open offer reserves its rights, and is named when it's in the way" {
  with_offer([french_audio], () => {
    expect ask("bo", [
      offer(1, "O2", french_audio),
      add_contract(2, "C1", dated),
      offer(3, "O3", "French audio, Canada, for five years"),
      search(4, french_audio, ["Dune"]),
    ])
      == [
        "1 refused by offer O1",
        "2 refused by offer O1",
        "3 O3 open…",
        "4 Dune [offer O1]…",
        "4 done",
      ]
    expect ask("ann", []) == []
  })
}

test "signing from any connection ends the offer's call, and makes it a contract" {
  with_offer([french_audio], () => {
    expect ask("bo", [by_ref(9, "sign", "O1"), offer(2, "O2", french_audio)])
      == ["9 O1 signed", "2 refused by contract O1"]
    expect ask("ann", []) == ["1 O1 signed"]
  })
}

test "withdrawing ends the offer's call, and frees its rights and its call's id" {
  with_offer([french_audio], () => {
    expect ask("ann", [by_ref(2, "withdraw", "O1"), offer(1, "O2", french_audio)])
      == ["2 O1 withdrawn", "1 O1 withdrawn", "1 O2 open…"]
  })
}

test "an ending can be repeated, but not changed" {
  with_offer([french_audio], () => {
    (first, status, second) =
      each(("sign", "signed", "withdraw"), ("withdraw", "withdrawn", "sign"))
    expect ask("bo", [
      by_ref(1, first, "O1"),
      by_ref(2, first, "O1"),
      by_ref(3, second, "O1"),
      offer(4, "O1", french_audio),
      by_ref(5, first, "O2"),
    ]) == ["1 O1 {status}", "2 O1 {status}", "3 wrong_status", "4 O1 {status}", "5 unknown_ref"]
  })
}

test "signing a deal that's already signed gets that deal, whatever revision it names" {
  with_offer([french_audio], () => {
    signed = send("bo", [by_ref(1, "sign", "O1")])
    expect brief(signed[0]) == "1 O1 signed"
    expect send("bo", [sign(1, "O1", 5)]) == signed
  })
}

test "an offer's ref can be sent as a contract only once it's signed" {
  with_offer([french_audio], () => {
    expect ask("bo", [
      add_contract(1, "O1", dated),
      by_ref(2, "sign", "O1"),
      add_contract(3, "O1", dated),
    ]) == ["1 ref_in_use", "2 O1 signed", "3 O1 signed"]
  })
}

test "an offer outlasts its connection and a power failure, and sending it again resumes its call" {
  with_offer([french_audio], () => {
    reconnect("ann")
    expect ask("bo", [offer(1, "O2", french_audio)]) == ["1 refused by offer O1"]

    power_loss()
    move_clock(16h)  // It's the next day.
    restart()
    expect ask("bo", [offer(1, "O1", french_audio), by_ref(2, "sign", "O1")])
      == ["1 O1 open…", "2 O1 signed", "1 O1 signed"]
  })
}

test "an offer that's sent again after midnight is a repeat, even if the first is still unsaved" {
  with_titles(() => {
    move_clock(15h - 15s)  // to a few seconds before midnight
    set_disk_fault(:slow(20s))
    expect ask("ann", [offer(1, "O1", french_audio)]) == []
    wait(15s)
    expect ask("bo", [offer(1, "O1", french_audio)]) == []

    set_disk_fault(:ok)
    wait(1m)
    expect ask(each("ann", "bo"), []) == ["1 O1 open…"]
  })
}

test "a shutdown doesn't wait for an open offer, or end it" {
  with_offer([french_audio], () => {
    since = checkpoint()
    send_sigterm()
    expect since.exit_codes() == [0]
    expect ask("ann", []) == ["closing shutdown"]

    restart()
    expect ask("ann", [by_ref(1, "follow", "O1")]) == ["1 O1 open…"]
  })
}

test "of two offers for the same rights at once, just one opens" {
  with_titles(() => {
    replies = simulate(only: [], () => {
      tasks.map(["ann", "bo"], staff => ask(staff, [offer(1, staff, french_audio)]))
    })

    expect replies == [["1 ann open…"], ["1 refused by offer ann"]]
      or replies == [["1 refused by offer bo"], ["1 bo open…"]]
  })
}

test "if an offer is signed and withdrawn at once, everyone hears the same ending" {
  with_offer([french_audio], () => {
    (ann, bo) = ask_at_once([by_ref(2, "sign", "O1")], [by_ref(2, "withdraw", "O1")])
    heard = (ann + ask("ann", [])).sorted()
    expect (heard == ["1 O1 signed", "2 O1 signed"] and bo == ["2 wrong_status"])
      or (heard == ["1 O1 withdrawn", "2 wrong_status"] and bo == ["2 O1 withdrawn"])
  })
}

test "whatever fails while an offer is signed, its rights stay held, and a signature is kept" {
  with_offer([french_audio], () => {
    heard = simulate(() => ask("ann", [by_ref(2, "sign", "O1")]))
    restart_after_power_loss()
    rival = ask("bo", [offer(1, "O2", french_audio)])
    was_confirmed = heard.any(line => line.ends_with("signed"))
    expect rival == ["1 refused by contract O1"]
      or (rival == ["1 refused by offer O1"] and not was_confirmed)
  })
}

test "whatever fails, a confirmed offer keeps its rights" {
  with_titles(() => {
    heard = simulate(() => ask("ann", [offer(1, "O1", french_audio)]))
    restart_after_power_loss()
    rival = ask("bo", [offer(1, "O2", french_audio)])
    expect rival == ["1 refused by offer O1"]
      or (rival == ["1 O2 open…"] and not heard.has("1 O1 open…"))
  })
}

test "whatever fails, a deal that's confirmed as ended never comes back" {
  with_offer([french_audio], () => {
    (action, before, after) = each(("withdraw", "open…", "withdrawn"), ("void", "signed", "voided"))
    if action == "void" { _ = ask("bo", [by_ref(1, "sign", "O1")]) }
    heard = simulate(() => ask("ann", [by_ref(2, action, "O1")]))
    restart_after_power_loss()
    found = ask("bo", [by_ref(1, "follow", "O1")])
    was_confirmed = heard.any(line => line.ends_with(after))
    expect found == ["1 O1 {after}"] or (found == ["1 O1 {before}"] and not was_confirmed)
  })
}

// ## Expiry

// Starts the server with Ann's offer O1 open, and waits until its deadline is this near.
fn with_deadline_in(time_left: Duration, scene: fn()) {
  with_titles(() => {
    opened = send("ann", [offer(1, "O1", french_audio, hold: 60s)])
    deadline = json.parse(opened[0]).at("expires").decode<Moment>() catch e {
      panic("a bad reply: {e}")
    }

    wait(deadline - Moment.from_ms(checkpoint().at) - time_left)
    scene()
  })
}

test "at the deadline, either the signature wins or a rival does, and everyone hears the same" {
  early_by = each(50ms, 2ms, 1ms, 0ms, -50ms)
  with_deadline_in(early_by, () => {
    (ann, bo) = ask_at_once([by_ref(2, "sign", "O1")], [add_contract(1, "C1", dated)])

    // A rival that comes just too early is refused, whatever then becomes of the offer.
    heard = (ann + ask("ann", [])).sorted()
    if heard == ["1 O1 signed", "2 O1 signed"] {
      expect early_by > 0ms and bo is ["1 refused by offer O1"] | ["1 refused by contract O1"]
    } else {
      expect heard == ["1 O1 expired", "2 wrong_status"]
      expect bo == ["1 C1 signed"] or (early_by > 0ms and bo == ["1 refused by offer O1"])
    }
  })
}

test "an offer's call ends at its deadline, and its rights are free again" {
  with_titles(() => {
    expect ask("ann", [offer(1, "O1", french_audio, hold: 60s)]) == ["1 O1 open…"]
    wait(55s)
    expect ask("ann", []) == []
    wait(3s)
    expect ask("ann", []) == ["1 O1 expired"]
    expect ask("bo", [
      by_ref(1, "sign", "O1"),
      search(2, french_audio, ["Dune"]),
      offer(3, "O2", dated),
    ]) == ["1 wrong_status", "2 Dune free []…", "3 O2 open…", "2 done"]
  })
}

test "an offer, and a refusal that names it, say when it expires" {
  with_titles(() => {
    sent = Moment.from_ms(checkpoint().at)
    lines = send("ann", [offer(1, "O1", french_audio, hold: 1h), offer(2, "O2", french_audio)])
    expires = json.parse(lines[0]).at("expires").decode<Moment>()
    expect 1h <= expires - sent < 1h + 1s
    holder = json.parse(lines[1]).at("in_the_way").item(0).at("held_by").json()
    expect holder
      == `{"kind":"offer","ref":"O1","buyer":"Lizzie","staff":"ann","expires":TIME}`.replace(
        "TIME",
        json.encode(expires),
      )
  })
}

test "a hold is from a second to a year" {
  with_titles(() => {
    expect ask("ann", [offer(1, "O1", french_audio, hold: each(0s, 367 * 24h))])
      == ["1 bad_request"]
    expect ask("ann", [offer(1, "O1", french_audio, hold: 366 * 24h)]) == ["1 O1 open…"]
  })
}

test "a deadline that passes while the server is down still counts" {
  with_offer([french_audio], () => {
    kill()
    move_clock(25h)
    restart()
    expect ask("bo", [offer(1, "O1", french_audio)]) == ["1 O1 expired"]
  })
}

test "an expired offer stays expired if the clock is set back" {
  with_offer([french_audio], () => {
    move_clock(25h)
    (request, reply) = each(
      (by_ref(1, "sign", "O1"), "1 wrong_status"),
      (set_hold(1, "O1", 1, 3600), "1 wrong_status"),
      (add_contract(1, "C1", dated), "1 C1 signed"),
    )
    expect ask("bo", [request]) == [reply]
    move_clock(-25h)
    expect ask("bo", [by_ref(2, "sign", "O1")]) == ["2 wrong_status"]
    expect ask("ann", []) == ["1 O1 expired"]
  })
}

test "on a full disk, searches see an expiry at once, and its call ends when it's saved" {
  with_offer([french_audio], () => {
    set_disk_fault(:full)
    move_clock(25h)
    expect ask("bo", [search(1, dated, ["Dune"])]) == ["1 Dune free []…", "1 done"]
    expect ask("ann", []) == []

    set_disk_fault(:ok)
    wait(2m)
    expect ask("ann", []) == ["1 O1 expired"]
  })
}

test "a search doesn't show rights as free while a signature that beat the deadline is being saved" {
  with_titles(() => {
    expect ask("ann", [offer(1, "O1", dated, hold: 10s)]) == ["1 O1 open…"]
    set_disk_fault(:slow(20s))
    expect ask("ann", [by_ref(2, "sign", "O1")]) == []
    wait(10s)
    early = ask("bo", [search(1, dated, ["Dune"])])

    set_disk_fault(:ok)
    wait(30s)
    expect ask("ann", []) == ["2 O1 signed", "1 O1 signed"]
    expect early + ask("bo", []) == ["1 Dune [contract O1]…", "1 done"]
  })
}

test "however slow the disk is, a search near the deadline agrees with how the offer ends" {
  (action, early_by, gap) = (each("sign", "withdraw"), each(200ms, 5ms, -5ms), each(10ms, 250ms))
  with_deadline_in(early_by, () => {
    set_disk_fault(:slow(each(1ms, 100ms, 5s)))
    _ = write_bytes("ann", by_ref(2, action, "O1") + "\n", 0s)
    wait(gap)
    early = ask("bo", [search(1, dated, ["Dune"])])

    set_disk_fault(:ok)
    wait(20s)
    shown = (early + ask("bo", []))[0]
    is_signed = action == "sign" and early_by > 0ms
    expect ask("ann", []).has("2 O1 signed") == is_signed
    expect shown == (if is_signed { "1 Dune [contract O1]…" } else { "1 Dune free []…" })
      or (shown == "1 Dune [offer O1]…" and gap < early_by)
  })
}

test "however the disk fails, an offer whose rights were shown as free is never a contract" {
  with_deadline_in(200ms, () => {
    set_disk_fault(each(:slow(3s), :error, :full))
    _ = write_bytes("ann", by_ref(2, "sign", "O1") + "\n", 0s)
    wait(250ms)
    early = ask("bo", [search(1, dated, ["Dune"])])
    wait(10s)
    shown = early + ask("bo", [])
    expect shown is [_, "1 done"]

    if each(true, false) { kill() } else { power_loss() }
    set_disk_fault(:ok)
    restart()
    if shown[0] == "1 Dune free []…" {
      expect ask("bo", [by_ref(1, "sign", "O1")]) == ["1 wrong_status"]
    }
  })
}

test "an offer that may have been signed keeps its rights past its deadline, until the disk can say" {
  with_deadline_in(1s, () => {
    set_disk_fault(:error)
    expect ask("ann", [by_ref(2, "sign", "O1")]) == ["2 maybe_saved"]
    wait(1s)
    expect ask("bo", [search(1, dated, ["Dune"])]) == ["1 Dune [offer O1]…", "1 done"]

    set_disk_fault(:ok)
    wait(2m)
    expect ask("ann", []) == ["1 O1 expired"]
    expect ask("bo", [search(1, dated, ["Dune"])]) == ["1 Dune free []…", "1 done"]
  })
}

test "however slow the disk is, a hold that's extended in time never shows its rights as free" {
  early_by = each(200ms, 5ms, 0ms, -5ms)
  with_deadline_in(early_by, () => {
    set_disk_fault(:slow(each(1ms, 100ms, 5s)))
    _ = write_bytes("ann", set_hold(2, "O1", 1, 3600) + "\n", 0s)
    wait(250ms)
    early = ask("bo", [search(1, dated, ["Dune"])])

    set_disk_fault(:ok)
    wait(20s)
    heard = ask("ann", []).sorted() + early + ask("bo", [])
    if early_by > 0ms {
      expect heard == ["1 O1 open r2…", "2 O1 open r2", "1 Dune [offer O1]…", "1 done"]
    } else {
      expect heard == ["1 O1 expired", "2 wrong_status", "1 Dune free []…", "1 done"]
    }
  })
}
