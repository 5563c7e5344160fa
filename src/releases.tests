// Scenes about taking rights out of a deal.
import json
import server/scenarios
import ./expected
import ./scenes {
  add_contract, amendment, ask, brief, contract_for, field, from_2028, release,
  restart_after_power_loss, said, search, send, with_titles,
}

with scenarios

const german = "German ebook and audio, worldwide, from 2020 through 2029"
const reverted = "all languages audio, worldwide, from 2027-07-01 in perpetuity"

// Starts the server with the contract C4, whose audio rights have reverted.
fn with_reversion(scene: fn()) {
  with_titles(() => {
    expect ask("ann", [add_contract(1, "C4", german), release(2, "C4", 1, reverted)])
      == ["1 C4 signed", "2 C4 signed r2"]
    scene()
  })
}

test "a release frees just the rights that it names" {
  with_reversion(() => {
    question = "German audio, worldwide, from 2027 through 2029"
    expect send("bo", [search(1, question, ["Dune"])])[0]
      == expected.rights(
        1,
        free: ["German audio, worldwide, from 2027-07-01 through 2029-12-31"],
        taken: [expected.held("German audio, worldwide, from 2027-01-01 through 2027-06-30", "C4")],
      )
    expect ask("bo", [search(1, question.replace("audio", "ebook"), ["Dune"])])
      == ["1 Dune [contract C4]…", "1 done"]
  })
}

test "a release has to take something and leave something, and a contract's needs a start" {
  with_reversion(() => {
    expect ask("bo", [
      release(1, "C4", 2, reverted),
      release(2, "C4", 2, "all languages all formats, worldwide, from 2000 in perpetuity"),
      release(3, "C4", 2, "German ebook, Peru, in perpetuity"),
      release(4, "C4", 3, reverted),
    ]) == ["1 bad_terms", "2 bad_terms", "3 bad_terms", "4 stale_revision"]
  })
}

test "a release cuts every grant, and leaves each as exclusive as it was" {
  with_titles(() => {
    grants = from_2028([
      "Thai ebook and audio, Peru",
      "Thai audio, Mali",
      "non-exclusive Thai ebook and audio, Chad",
    ])
    _ = ask("ann", [contract_for(1, "C1", grants)])
    released = each(reverted, "exclusive {reverted}")
    expect json.parse(send("ann", [release(1, "C1", 1, released)])[0]).at("grants").json()
      == `["Thai ebook, Peru, from 2028-01-01 through 2032-12-31",`
        + `"non-exclusive Thai ebook, Chad, from 2028-01-01 through 2032-12-31"]`
  })
}

test "nothing that's sent again takes back released rights, even after a restart" {
  with_reversion(() => {
    requests = [
      add_contract(1, "C5", "German audio, worldwide, from 2028 through 2032"),
      add_contract(2, "C4", german),
      release(2, "C4", 1, reverted),
      amendment(3, "C4", 2).put("terms", german).finish(),
    ]
    replies = send("ann", requests)
    released = expected.contract(
      2,
      "C4",
      [
        "German ebook, worldwide, from 2020-01-01 through 2029-12-31",
        "German audio, worldwide, from 2020-01-01 through 2027-06-30",
      ],
      revision: 2,
    )
    refused = expected.refused(3, [
      expected.held("German audio, worldwide, from 2028-01-01 through 2029-12-31", "C5"),
    ])
    expect field(replies[0], "status") == "signed"
    expect replies[1..] == [released, released, refused]

    restart_after_power_loss()
    expect send("ann", requests) == replies
  })
}

test "a release that says \"non-exclusive\" is refused, and gives up nothing" {
  with_titles(() => {
    grants = from_2028(["English ebook, US and Canada", "non-exclusive English ebook, France"])
    expect ask("ann", [contract_for(1, "C1", grants)]) == ["1 C1 signed"]
    for terms in from_2028([
      "non-exclusive English ebook, worldwide except US",
      "non-exclusive English ebook, France",
    ]) {
      reply = send("ann", [release(1, "C1", 1, terms)])[0]
      expect brief(reply) == "1 bad_terms"
      expect field(reply, "message").contains("out of every grant, exclusive or not")
    }

    replies = send("ann", [
      add_contract(1, "C2", "English ebook, Canada, from 2028 through 2032"),
      release(2, "C1", 1, "English ebook, France, from 2028 through 2032"),
    ])
    expect replies.map(reply => brief(reply)) == ["1 refused by contract C1", "2 C1 signed r2"]
    expect field(replies[1], "terms")
      == "English ebook, Canada and United States, from 2028-01-01 through 2032-12-31"
  })
}

test "a contract for everything can have one reversion after another" {
  everything = "all languages all formats, worldwide, from 2020 in perpetuity"
  with_titles(() => {
    _ = ask("ann", [add_contract(1, "C3", everything, "Emma")])
    for done, rights in [
      "French audio, France",
      "German audio, Germany",
      "Italian audio, Italy",
      "Spanish audio, Spain",
      "Polish audio, Poland",
      "Dutch audio, the Netherlands",
      "Swedish audio, Sweden",
    ] {
      expect ask("ann", [release(1, "C3", done + 1, "{rights}, from 2028 in perpetuity")])
        == ["1 C3 signed r{done + 2}"]
    }

    restart_after_power_loss()
    question = "Swedish audio, Sweden and Finland, from 2028 through 2032"
    expect send("ann", [search(1, question, ["Emma"])])[0] == expected.rights(
      1,
      free: [said("Swedish audio, Sweden")],
      taken: [expected.held(said("Swedish audio, Finland"), "C3")],
      book: "Emma",
    )
    expect ask("ann", [add_contract(1, "C3", everything, "Emma")]) == ["1 C3 signed r8"]
  })
}

fn thai_year(year: Int) -> Text { "Thai audio, Thailand, from {year} through {year}" }

test "a release can leave 100 grants but no more, and a list that's sent still has 20 at most" {
  with_titles(() => {
    _ = ask("ann", [add_contract(1, "C4", "Thai audio, Thailand, from 2000 through 2299")])
    replies = send("ann", List.filled_by(99, i => release(1, "C4", i + 1, thai_year(2001 + 2 * i))))
    expect (brief(replies[98]), replies[98].count("Thailand")) == ("1 C4 signed r100", 100)

    expect ask("ann", [release(1, "C4", 100, thai_year(2199))]) == ["1 bad_terms"]
    reply = send("ann", [release(1, "C4", 100, thai_year(2000))])[0]
    expect (brief(reply), reply.count("Thailand")) == ("1 C4 signed r101", 99)

    too_many = List.filled_by(21, i => thai_year(3000 + i))
    expect ask("ann", [
      contract_for(1, "C5", too_many),
      amendment(2, "C4", 101).put("grants", too_many).finish(),
    ]) == ["1 bad_request", "2 bad_request"]
  })
}

test "the grants that a release leaves count toward the title's 1,000" {
  with_titles(() => {
    contracts = List.filled_by(50, i => {
      contract_for(1, "C{i}", List.filled_by(20, j => thai_year(3000 + 20 * i + j)))
    })

    expect ask("ann", contracts).count(reply => reply.ends_with("signed")) == 50
    june = release(1, "C0", 1, "Thai audio, Thailand, from 3000-06-01 for 1 month")
    expect ask("ann", [june, release(2, "C1", 1, thai_year(3020)), june])
      == ["1 title_full", "2 C1 signed r2", "1 C0 signed r2"]
  })
}
