// Scenes about deals that have several grants.
import server/scenarios
import ./expected
import ./scenes {
  add_contract, ask, by_ref, contract_for, from_2028, offer, offer_for, said, search, send,
  with_titles,
}

with scenarios

const home_and_open =
  from_2028(["English ebook, US and Canada", "non-exclusive English ebook, France and Germany"])

fn with_contracts(scene: fn()) {
  with_titles(() => {
    expect ask("ann", [
      contract_for(1, "C1", home_and_open),
      contract_for(2, "C2", from_2028([
        "English ebook, UK",
        "non-exclusive English ebook, France",
      ])),
    ]) == ["1 C1 signed", "2 C2 signed"]
    scene()
  })
}

test "a deal's grants are given back in the order sent, and a single one as its terms" {
  with_titles(() => {
    expect send("ann", [
      contract_for(1, "C1", home_and_open),
      contract_for(2, "C2", from_2028(["Thai audio, Peru"])),
    ])
      == [
        expected.contract(1, "C1", [
          said("English ebook, Canada and United States"),
          said("non-exclusive English ebook, France and Germany"),
        ]),
        expected.contract(2, "C2", [said("Thai audio, Peru")]),
      ]
  })
}

test "each grant is exclusive or not by itself" {
  with_contracts(() => {
    question = "non-exclusive English ebook, Canada and France, from 2028 through 2032"
    expect send("bo", [search(1, question, ["Dune"])])[0]
      == expected.rights(1, free: [said("non-exclusive English ebook, France")], taken: [
        expected.held(said("non-exclusive English ebook, Canada"), "C1"),
      ])
  })
}

test "a deal is refused whole, with an entry for each pair of grants that clash" {
  with_contracts(() => {
    wanted = from_2028(["English audio, worldwide", "English ebook, Canada and Germany"])
    expect send("bo", [offer_for(1, "O1", wanted)]) == [
      expected.refused(1, [
        expected.held(said("English ebook, Canada"), "C1"),
        expected.held(said("English ebook, Germany"), "C1"),
      ]),
    ]
    expect ask("bo", [search(1, wanted[0], ["Dune"])]) == ["1 Dune free []…", "1 done"]
  })
}

test "two grants of one deal can't share a right, even if neither is exclusive" {
  with_titles(() => {
    grants = from_2028([
      "{each("exclusive", "non-exclusive")} Thai audio, worldwide",
      "Thai ebook, worldwide",
      "{each("exclusive", "non-exclusive")} Thai audio, {each("Thailand", "worldwide")}",
    ])
    expect ask("ann", [
      offer_for(1, "O1", [grants[0], grants[2]]),
      contract_for(2, "O1", grants),
      contract_for(3, "O1", [grants[0], "Thai"]),
      offer_for(4, "O1", grants[..2]),
    ]) == ["1 bad_terms", "2 bad_terms", "3 bad_terms", "4 O1 open…"]
  })
}

test "a deal has either terms, or 1 to 20 grants" {
  with_titles(() => {
    grants = List.filled_by(21, i => "Thai audio, Peru, from {2030 + i} for 1 year")
    bad = each(
      offer_for(1, "O1", []),
      offer_for(1, "O1", grants),
      contract_for(1, "O1", []),
      contract_for(1, "O1", grants),
      offer_for(1, "O1", grants[..1]).replace(`"grants"`, `"terms":"x","grants"`),
      contract_for(1, "O1", grants[..1]).replace(`"grants"`, `"terms":"x","grants"`),
      offer(1, "O1", "x").replace(`,"terms":"x"`, ""),
      add_contract(1, "O1", "x").replace(`"x"`, "null"),
    )
    expect ask("ann", [bad, offer_for(2, "O1", grants[..20])]) == ["1 bad_request", "2 O1 open…"]
  })
}

test "a deal is ended whole" {
  with_titles(() => {
    (action, answer) = each(("sign", "1 Dune [contract O1]…"), ("withdraw", "1 Dune free []…"))
    _ = ask("ann", [offer_for(1, "O1", home_and_open), by_ref(2, action, "O1")])
    question = "English ebook, US, Canada, France and Germany, from 2028 through 2032"
    expect ask("bo", [search(1, question, ["Dune"])]) == [answer, "1 done"]
  })
}

test "a repeat has all of the deal's grants and no others, in any order" {
  with_contracts(() => {
    expect ask("bo", [
      contract_for(1, "C1", home_and_open.reversed()),
      contract_for(2, "C1", home_and_open[..1]),
      contract_for(3, "C1", home_and_open + from_2028(["Thai audio, Peru"])),
      contract_for(4, "C1", home_and_open).replace("non-", ""),
    ]) == ["1 C1 signed", "2 ref_in_use", "3 ref_in_use", "4 ref_in_use"]
  })
}
