// Scenes about which requests a full disk turns away.
import server/scenarios { set_disk_fault, wait }
import ./expected
import ./scenes {
  add_contract, add_title, ask, by_ref, offer, reconnect, send, with_offer, with_server,
  with_titles,
}

with scenarios

const terms = "French audio, worldwide, from 2028 for five years"

test "a change that can't be saved is reported, and leaves nothing behind" {
  with_server(() => {
    set_disk_fault(:full)
    expect send("ann", [add_title(1, "DUNE")])
      == [expected.error(1, "not_saved", "nothing was saved")]

    set_disk_fault(:ok)
    expect send("ann", [add_title(2, "Dune")]) == [expected.title(2, "Dune")]
  })
}

test "a signature that's sent again on a full disk is confirmed" {
  with_offer([terms], () => {
    expect ask("bo", [by_ref(1, "sign", "O1")]) == ["1 O1 signed"]
    set_disk_fault(:full, optional: true)
    expect ask("bo", [by_ref(1, "sign", "O1")]) == ["1 O1 signed"]
  })
}

type Status = open | signed | withdrawn | expired | voided

// Starts the server with the deal D1 in this status.
fn with_deal(status: Status, scene: fn()) {
  with_titles(() => {
    requests: List<Text> = match status {
      :open => [offer(1, "D1", terms)]
      :signed => [add_contract(1, "D1", terms)]
      :withdrawn => [offer(1, "D1", terms), by_ref(2, "withdraw", "D1")]
      :expired => [offer(1, "D1", terms, hold: 1s)]
      :voided => [add_contract(1, "D1", terms), by_ref(2, "void", "D1")]
    }

    _ = ask("ann", requests)
    wait(2s)
    expect has_status(status, 10)
    scene()
  })
}

fn has_status(status: Status, id: Int) -> Bool {
  ask("ann", [by_ref(id, "follow", "D1")]).any(line => line.starts_with("{id} D1 {status.name}"))
}

test "a full disk only turns away a request that would change something" {
  status = each(Status.all)
  request = each(
    add_title(1, "Dune"),
    add_contract(1, "D1", terms),
    offer(1, "D1", terms),
    by_ref(1, "sign", "D1"),
    by_ref(1, "withdraw", "D1"),
    by_ref(1, "void", "D1"),
  )
  with_deal(status, () => {
    set_disk_fault(:full, optional: true)
    when_full = ask("bo", [request])
    set_disk_fault(:ok)
    reconnect("bo")
    usual = ask("bo", [request])
    expect when_full == if has_status(status, 11) { usual } else { ["1 not_saved"] }
  })
}
