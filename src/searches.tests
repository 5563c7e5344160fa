// Scenes about searches.
import tasks
import server/scenarios { checkpoint, send_sigterm, wait, write_bytes }
import ./expected
import ./scenes {
  add_contract, add_title, ask, asked, offer, said, search, send, with_server, with_titles,
}
import ./world

with scenarios

const question = "French audio, worldwide except Canada, for five years."

test "a search streams each title's free and taken pieces" {
  with_titles(() => {
    _ = ask("bo", [
      add_contract(1, "C1", "French all formats, France and Canada, from 2020 through 2029"),
    ])
    expect send("ann", [search(5, question)]) == [
      expected.rights(
        5,
        free: [
          "French audio, worldwide except Canada and France, from 2027-03-01 through 2032-02-29",
          "French audio, France, from 2030-01-01 through 2032-02-29",
        ],
        taken: [
          expected.held(
            "French audio, France, from 2027-03-01 through 2029-12-31",
            "C1",
            staff: "bo",
          ),
        ],
      ),
      expected.rights(
        5,
        free: ["French audio, worldwide except Canada, from 2027-03-01 through 2032-02-29"],
        taken: [],
        book: "Emma",
      ),
      expected.done(5, titles: 2),
    ]
  })
}

test "a search covers just the titles that it lists, once each and in their order" {
  with_titles(() => {
    expect ask("ann", [search(1, question, ["emma", "Dune", "EMMA"])])
      == ["1 Emma free []…", "1 Dune free []…", "1 done"]
    expect ask("ann", [search(1, question, List<Text>())]) == ["1 done"]
    expect ask("ann", [search(1, question, ["Dune", "Dnue"])]) == ["1 unknown_title"]
    expect ask("ann", [search(1, "French")]) == ["1 bad_terms"]
  })
}

test "a question can be pasted from a contract" {
  with_titles(() => {
    pasted = "non\u{2011}exclusive French\u{a0}audio, Guinea\u{2013}Bissau,"
      + " from 2028\u{2011}06\u{2011}01 for 5\u{202f}years"
    expect send("ann", [search(1, pasted, ["Dune"])]) == [
      expected.rights(
        1,
        free: ["non-exclusive French audio, Guinea-Bissau, from 2028-06-01 through 2033-05-31"],
        taken: [],
      ),
      expected.done(1, titles: 1),
    ]
  })
}

test "a non-exclusive contract only takes rights from an exclusive question" {
  with_titles(() => {
    _ = ask("bo", [
      add_contract(1, "C1", "non-exclusive French audio, worldwide, from 2020 in perpetuity"),
    ])
    expect ask("ann", [search(1, question, ["Dune"])]) == ["1 Dune [contract C1]…", "1 done"]
    expect ask("ann", [search(1, "non-exclusive {question}", ["Dune"])])
      == ["1 Dune free []…", "1 done"]
  })
}

// ## Which deal is named

test "a search names a contract before an offer that holds the same rights" {
  dated = "French audio, worldwide except Canada, for five years from 2027-03-01"
  with_titles(() => {
    _ = ask("bo", [
      offer(1, "A", "non-exclusive {dated}"),
      add_contract(2, "B", "non-exclusive {dated}"),
    ])
    expect ask("ann", [search(1, dated, ["Dune"])]) == ["1 Dune [contract B]…", "1 done"]
  })
}

test "of two contracts that hold a right, a search names the one with more countries" {
  seventy = world.other_countries[49..119].join(", ")  // Togo isn't among them.

  // A tie goes to C1.
  (first, second, broader) = each(
    ("Chad", "Canada", "C1"),
    ("Canada", "Chad", "C1"),
    ("Canada", "Chad and Mali", "C2"),
    ("unlisted territories", seventy, "C1"),
    (seventy, "unlisted territories", "C1"),
    ("Quebec", "Canada", "C2"),
    ("rest of Canada", "Chad", "C2"),
  )
  with_titles(() => {
    expect ask("ann", [
      add_contract(1, "C1", asked("non-exclusive Thai audio, Togo, {first}")),
      add_contract(2, "C2", asked("non-exclusive Thai audio, Togo, {second}")),
    ]) == ["1 C1 signed", "2 C2 signed"]
    expect send("ann", [search(1, asked("Thai audio, Togo"), ["Dune"])])[0]
      == expected.rights(1, free: [], taken: [expected.held(said("Thai audio, Togo"), broader)])
  })
}

test "a broad contract is one piece, whatever narrow ones there are" {
  with_titles(() => {
    _ = ask("bo", [
      add_contract(1, "C1", "English print, US and Canada, from 2020 in perpetuity"),
      add_contract(2, "C2", "English print, UK, from 2021 for 10 years"),
      add_contract(3, "C3", "English audio, worldwide, from 2022 for 7 years"),
      add_contract(4, "C4", "French print, worldwide except Canada, from 2023 for 8 years"),
      add_contract(5, "C5", "all languages film and TV, worldwide, from 2025 for 5 years"),
    ])
    answer = send("ann", [search(1, "all languages all formats, worldwide, for ten years")])[0]
    expect answer.count("held_by") == 5
  })
}

// ## Long searches

// Starts the server with more titles than a connection's buffers can hold answers for.
fn with_many_titles(scene: fn()) {
  with_server(() => {
    expect send("bo", List.filled_by(300, i => add_title(i, "{i} {"x".repeat(290)}"))).size == 300
    scene()
  })
}

test "a long search doesn't hold up later calls on its connection" {
  with_many_titles(() => {
    lines = ask("ann", [search(1, question), search(2, question), add_title(3, "Dune")])
    expect lines.find("3 title") is some(position) and position < 5
    expect lines[..10].count(line => line.starts_with("2 ")) >= 4
    expect lines.last_items(3) == ["1 done", "2 Dune free []…", "2 done"]
    expect lines.size == 1 + 2 * 302
  })
}

test "a client that doesn't read its answers holds up nobody else, and gets them all later" {
  with_many_titles(() => {
    early = write_bytes("ann", search(1, question) + "\n", 0s).bytes()
    expect ask("bo", [add_title(1, "Zorba")]) == ["1 title"]
    late = write_bytes("ann", "", 2s).bytes()
    expect (early + late).utf8_lossy().lines().last() == expected.done(1, titles: 301)
  })
}

test "a search that a shutdown cuts short never says that it's done" {
  with_many_titles(() => {
    since = checkpoint()
    early = write_bytes("ann", search(1, question) + "\n", 0s).bytes()
    (late, _) = tasks.all(() => {
      wait(500ms)
      write_bytes("ann", "", 2s).bytes()
    }, send_sigterm)

    lines = (early + late).utf8_lossy().lines().map(line => Text(line))
    expect lines.last() == expected.closing("shutdown")
    expect lines.size < 300 and not lines.any(line => line.contains(`"done"`))
    expect since.exit_codes() == [0]
  })
}
