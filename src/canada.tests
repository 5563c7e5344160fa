// Scenes about selling Quebec apart from the rest of Canada.
import server/scenarios
import ./expected
import ./scenes {
  add_contract, amend, ask, asked, brief, by_ref, contract_for, field, from_2028, offer, release,
  said, search, send, with_titles,
}

with scenarios

fn reply_to(request: Text) -> Text { send("ann", [request])[0] }
fn answer_for(rights: Str) -> Text { reply_to(search(1, asked(rights), ["Dune"])) }

fn expect_deal(request: Text, summary: Str, rights: Str) {
  reply = reply_to(request)
  expect brief(reply) == summary
  expect field(reply, "terms") == said(rights)
}

// Starts the server with the contract C1, for French audio in Quebec.
fn with_quebec_sold(scene: fn()) {
  with_titles(() => {
    request = add_contract(1, "C1", asked("French audio, Québec"))
    expect_deal(request, "1 C1 signed", "French audio, Quebec")
    scene()
  })
}

test "selling Quebec leaves the rest of Canada free" {
  with_quebec_sold(() => {
    held = expected.held(said("French audio, Quebec"), "C1")
    expect answer_for("French audio, Canada")
      == expected.rights(1, free: [said("French audio, rest of Canada")], taken: [held])
  })
}

test "once Quebec is sold, Canada is refused, but the rest of the world can be sold" {
  with_quebec_sold(() => {
    held = expected.held(said("French audio, Quebec"), "C1")
    expect reply_to(offer(1, "O1", asked("French audio, Canada and France"), hold: 1h))
      == expected.refused(1, [held])

    rest = "French audio, worldwide except Quebec"
    expect answer_for("French audio, worldwide")
      == expected.rights(1, free: [said(rest)], taken: [held])
    expect_deal(offer(2, "O1", said(rest), hold: 1h), "2 O1 open…", rest)
    expect ask("bo", [by_ref(1, "sign", "O1")]) == ["1 O1 signed"]
  })
}

test "Canada and its parts are said back the same way, however they were named" {
  with_titles(() => {
    for territories in ["Canada except Quebec", "the rest of Canada"] {
      expect_deal(
        add_contract(1, "C2", asked("English audio, {territories}")),
        "1 C2 signed",
        "English audio, rest of Canada",
      )
    }

    expect_deal(
      add_contract(1, "C3", asked("English ebook, US, Quebec and rest of Canada")),
      "1 C3 signed",
      "English ebook, Canada and United States",
    )
  })
}

test "an amendment can add Quebec to a deal that left out Canada" {
  with_titles(() => {
    quebec = "French ebook, Quebec"
    before = "French ebook, worldwide except Canada"
    expect_deal(add_contract(1, "C4", asked(before)), "1 C4 signed", before)
    expect answer_for(quebec) == expected.rights(1, free: [said(quebec)], taken: [])

    after = "French ebook, worldwide except rest of Canada"
    expect_deal(amend(1, "C4", 1, asked(after)), "1 C4 signed r2", after)
    expect answer_for(quebec)
      == expected.rights(1, free: [], taken: [expected.held(said(quebec), "C4")])
  })
}

test "releasing Quebec leaves the rest of Canada where Canada stood" {
  with_titles(() => {
    whole = "German audio, Austria, Canada and Germany"
    expect_deal(add_contract(1, "C5", asked(whole)), "1 C5 signed", whole)
    expect_deal(
      release(1, "C5", 1, asked("German audio, Quebec")),
      "1 C5 signed r2",
      "German audio, Austria, rest of Canada and Germany",
    )
  })
}

test "Quebec is a part of Canada in the checks on exceptions and on overlapping grants" {
  with_titles(() => {
    unclear = answer_for("Thai audio, worldwide except Canada, and Quebec")
    expect field(unclear, "code") == "bad_terms"
    expect [`"Canada"`, `"Quebec"`].all(name => field(unclear, "message").contains(name))
    expect ask("ann", [
      search(1, asked("Thai audio, France except Quebec")),
      search(1, asked("Thai audio, Quebec except Canada")),
      contract_for(1, "C6", from_2028(["Thai audio, Canada", "Thai audio, Quebec"])),
    ]) == ["1 bad_terms", "1 bad_terms", "1 bad_terms"]
  })
}

test "\"Quebec, Canada\" is refused, and not taken for all of Canada" {
  with_titles(() => {
    for reply in [
      reply_to(add_contract(1, "C2", asked("French ebook, Quebec, Canada"))),
      reply_to(offer(1, "C2", asked("French ebook, Quebec, Canada"))),
      answer_for("French ebook, Canada, France and Québec"),
    ] {
      expect brief(reply) == "1 bad_terms"
      expect ["Canada", "Quebec"].all(name => field(reply, "message").contains(name))
    }

    expect_deal(
      add_contract(1, "C2", asked("French ebook, Quebec and rest of Canada")),
      "1 C2 signed",
      "French ebook, Canada",
    )
    unclear = "French ebook, Quebec, Canada, from 2030 through 2032"
    expect ask("ann", [release(1, "C2", 1, unclear), amend(2, "C2", 1, unclear)])
      == ["1 bad_terms", "2 bad_terms"]
    expect brief(answer_for("French ebook, Canada except Quebec")) == "1 Dune [contract C2]…"
    expect brief(answer_for("French ebook, Ireland and the EU")) == "1 Dune free []…"
  })
}
