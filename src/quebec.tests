// Scenes about selling Quebec apart from the rest of Canada.
import server/scenarios
import ./expected
import ./scenes {
  add_contract, amend, ask, asked, brief, by_ref, contract_for, field, from_2028, offer, release,
  said, search, send, sign, with_titles,
}

with scenarios

fn reply_to(request: Text) -> Text { send("ann", [request])[0] }
fn answer_for(rights: Str) -> Text { reply_to(search(1, asked(rights), ["Dune"])) }

fn expect_deal(request: Text, summary: Str, rights: Str) {
  reply = reply_to(request)
  expect brief(reply) == summary
  expect field(reply, "terms") == said(rights)
}

test "Quebec is sold by itself" {
  with_titles(() => {
    sell_quebec()
    offer_the_rest_of_the_world()
    name_the_parts_in_other_ways()
    amend_to_add_quebec()
    release_quebec()
    refuse_unclear_terms()
    sign_twice()
  })
}

fn sell_quebec() {
  expect_deal(
    add_contract(1, "C1", asked("French audio, Québec")),
    "1 C1 signed",
    "French audio, Quebec",
  )
  expect answer_for("French audio, Canada")
    == expected.rights(1, free: [said("French audio, rest of Canada")], taken: [
      expected.held(said("French audio, Quebec"), "C1"),
    ])
}

fn offer_the_rest_of_the_world() {
  held = expected.held(said("French audio, Quebec"), "C1")
  expect reply_to(offer(1, "O1", asked("French audio, Canada and France"), hold: 1h))
    == expected.refused(1, [held])

  rest = "French audio, worldwide except Quebec"
  expect answer_for("French audio, worldwide")
    == expected.rights(1, free: [said(rest)], taken: [held])
  expect_deal(offer(2, "O1", said(rest), hold: 1h), "2 O1 open…", rest)
}

fn name_the_parts_in_other_ways() {
  for territories in ["Canada except Quebec", "the rest of Canada"] {
    expect_deal(
      add_contract(1, "C2", asked("English audio, {territories}")),
      "1 C2 signed",
      "English audio, rest of Canada",
    )
  }

  expect_deal(
    add_contract(1, "C3", asked("English ebook, US, Quebec and rest of Canada")),
    "1 C3 signed",
    "English ebook, Canada and United States",
  )
}

fn amend_to_add_quebec() {
  quebec = "French ebook, Quebec"
  before = "French ebook, worldwide except Canada"
  expect_deal(add_contract(1, "C4", asked(before)), "1 C4 signed", before)
  expect answer_for(quebec) == expected.rights(1, free: [said(quebec)], taken: [])

  after = "French ebook, worldwide except rest of Canada"
  expect_deal(amend(1, "C4", 1, asked(after)), "1 C4 signed r2", after)
  expect answer_for(quebec)
    == expected.rights(1, free: [], taken: [expected.held(said(quebec), "C4")])
}

fn release_quebec() {
  whole = "German audio, Austria, Canada and Germany"
  expect_deal(add_contract(1, "C5", asked(whole)), "1 C5 signed", whole)
  expect_deal(
    release(1, "C5", 1, asked("German audio, Quebec")),
    "1 C5 signed r2",
    "German audio, Austria, rest of Canada and Germany",
  )
}

fn refuse_unclear_terms() {
  unclear = answer_for("Thai audio, worldwide except Canada, and Quebec")
  expect field(unclear, "code") == "bad_terms"
  expect [`"Canada"`, `"Quebec"`].all(name => field(unclear, "message").contains(name))
  expect ask("ann", [
    search(1, asked("Thai audio, France except Quebec")),
    search(1, asked("Thai audio, Quebec except Canada")),
    contract_for(1, "C6", from_2028(["Thai audio, Canada", "Thai audio, Quebec"])),
  ]) == ["1 bad_terms", "1 bad_terms", "1 bad_terms"]
}

fn sign_twice() {
  signed = send("bo", [by_ref(1, "sign", "O1")])
  expect brief(signed[0]) == "1 O1 signed"
  expect send("bo", [sign(1, "O1", 5)]) == signed
}

test "\"Quebec, Canada\" is refused, and not taken for all of Canada" {
  with_titles(() => {
    for reply in [
      reply_to(add_contract(1, "C2", asked("French ebook, Quebec, Canada"))),
      reply_to(offer(1, "C2", asked("French ebook, Quebec, Canada"))),
      answer_for("French ebook, Canada, France and Québec"),
    ] {
      expect brief(reply) == "1 bad_terms"
      expect ["Canada", "Quebec"].all(name => field(reply, "message").contains(name))
    }

    expect_deal(
      add_contract(1, "C2", asked("French ebook, Quebec and rest of Canada")),
      "1 C2 signed",
      "French ebook, Canada",
    )
    unclear = "French ebook, Quebec, Canada, from 2030 through 2032"
    expect ask("ann", [release(1, "C2", 1, unclear), amend(2, "C2", 1, unclear)])
      == ["1 bad_terms", "2 bad_terms"]
    expect brief(answer_for("French ebook, Canada except Quebec")) == "1 Dune [contract C2]…"
    expect brief(answer_for("French ebook, Ireland and the EU")) == "1 Dune free []…"
  })
}

// ## Which of two contracts is named

const territory_lines: [u8] = embed "words/territories.txt"

// Lists so many countries, from those between Canada and Togo.
fn countries(count: Size) -> Text {
  territory_lines.utf8_lossy().lines()[50..50 + count].map(line => Text(line.cut('|').0)).join(", ")
}

test "dividing Canada doesn't change which grant is broader, and a part is narrower than a country" {
  // A tie goes to C1.
  (first, second, broader) = each(
    ("Chad", "Canada", "C1"),
    ("Canada", "Chad", "C1"),
    ("Canada", "Chad and Mali", "C2"),
    ("unlisted territories", countries(70), "C1"),
    (countries(70), "unlisted territories", "C1"),
    ("Quebec", "Canada", "C2"),
    ("rest of Canada", "Chad", "C2"),
  )
  with_titles(() => {
    expect ask("ann", [
      add_contract(1, "C1", asked("non-exclusive Thai audio, Togo, {first}")),
      add_contract(2, "C2", asked("non-exclusive Thai audio, Togo, {second}")),
    ]) == ["1 C1 signed", "2 C2 signed"]
    expect answer_for("Thai audio, Togo")
      == expected.rights(1, free: [], taken: [expected.held(said("Thai audio, Togo"), broader)])
  })
}
