// Scenes about the calls that are open on a connection.
import server/scenarios
import ./scenes { add_title, ask, by_ref, cancel, offer, search, with_titles }

with scenarios

const terms = "French audio, worldwide, for five years"

test "anyone can follow an offer, and each follower hears how it ends" {
  with_titles(() => {
    expect ask("ann", [offer(1, "O1", terms)]) == ["1 O1 open…"]
    expect ask("bo", [
      by_ref(1, "follow", "O1"),
      by_ref(2, "follow", "O1"),
      by_ref(3, "follow", "O2"),
    ]) == ["1 O1 open…", "2 O1 open…", "3 unknown_ref"]

    expect ask("ann", [by_ref(2, "sign", "O1")]) == ["2 O1 signed", "1 O1 signed"]
    expect ask("bo", [by_ref(4, "follow", "O1")]) == ["1 O1 signed", "2 O1 signed", "4 O1 signed"]
  })
}

test "canceling an offer's call leaves the offer open" {
  with_titles(() => {
    expect ask("ann", [offer(1, "O1", terms), cancel(2, 1), cancel(3, 1)])
      == ["1 O1 open…", "1 canceled", "2 ok", "3 ok"]
    expect ask("bo", [by_ref(1, "sign", "O1")]) == ["1 O1 signed"]
    expect ask("ann", []) == []
  })
}

test "canceling a search stops it, and no other" {
  with_titles(() => {
    expect ask("ann", [search(1, terms), search(2, terms), cancel(3, 2)])
      == ["1 Dune free []…", "1 Emma free []…", "2 canceled", "3 ok", "1 done"]
  })
}

test "using an open call's id closes the connection" {
  with_titles(() => {
    expect ask("ann", [search(1, terms), add_title(1, "Ulysses")])
      == ["1 Dune free []…", "closing id_in_use"]
  })
}

test "a connection with a thousand open calls can't open more, but can still end them" {
  with_titles(() => {
    follows = List.filled_by(999, i => by_ref(i + 1, "follow", "O1"))
    expect ask("ann", [offer(0, "O1", terms)] + follows).count(line => line.ends_with("open…"))
      == 1000
    expect ask("ann", [
      offer(1000, "O2", terms, "Emma"),
      by_ref(1001, "follow", "O1"),
      search(1002, terms),
      add_title(1003, "Ulysses"),
    ]) == ["1000 too_many_calls", "1001 too_many_calls", "1002 too_many_calls", "1003 title"]
    expect ask("bo", [by_ref(1, "follow", "O2")]) == ["1 unknown_ref"]

    expect ask("ann", [by_ref(1004, "withdraw", "O1")]).count(line => line.ends_with("withdrawn"))
      == 1001
    expect ask("ann", [offer(1, "O2", terms)]) == ["1 O2 open…"]
  })
}
