// Scenes about adding titles, and which spellings are the same title.
import random
import tasks
import server/scenarios
import ./expected
import ./scenes {
  add_contract, add_title, ask, by_ref, field, offer, restart_after_power_loss, said, search, send,
  with_data, with_server,
}
import ./typing { retyped }

with scenarios

const terms = "French audio, France, from 2028 through 2032"

// Adds a title, and returns it as the reply gives it.
fn added(title: Str) -> Text { field(send("ann", [add_title(1, title)])[0], "title") }

test "a title keeps its first spelling, even through a power failure" {
  with_server(() => {
    expect send("ann", [add_title(1, "Émile")]) == [expected.title(1, "Émile")]

    restart_after_power_loss()
    expect send("bo", [add_title(7, "E\u{301}MILE")]) == [expected.title(7, "Émile")]
  })
}

test "a title can be in any script" {
  with_server(() => {
    title = each("三体", "کتاب\u{200c}ها", "Pourquoi\u{a0}?", `"Quoted" \ slashed`)
    expect added(title) == title
  })
}

test "case follows Unicode's default rules, both in matching titles and in ordering them" {
  with_server(() => {
    expect ["Dune", "Maße", "MASSE", "Işık", "IŞIK", "apple"].map(title => added(title))
      == ["Dune", "Maße", "Maße", "Işık", "IŞIK", "apple"]
    expect ask("ann", [search(1, terms)])
      == ["apple", "Dune", "IŞIK", "Işık", "Maße"].map(title => "1 {title} free []…") + ["1 done"]
  })
}

fn with_enders_game(scene: fn()) {
  with_server(() => {
    expect ask("ann", [add_title(1, "Ender's Game"), add_contract(2, "C1", terms, "Ender's Game")])
      == ["1 title", "2 C1 signed"]
    scene()
  })
}

test "a title that's typed differently isn't a second book" {
  with_enders_game(() => {
    for title in ["Ender’s Game", "Ender's  Game", "ENDER'S\u{a0}GAME", "Ender's Game \u{200b}"] {
      expect added(title) == "Ender's Game"
    }

    expect send("ann", [search(1, terms)]) == [
      expected.rights(
        1,
        free: [],
        taken: [expected.held(said("French audio, France"), "C1")],
        book: "Ender's Game",
      ),
      expected.done(1, titles: 1),
    ]
  })
}

test "each call finds a title that's typed differently, even after a restart" {
  with_enders_game(() => {
    requests = [
      offer(1, "O1", terms, "Ender’s Game").replace("Lizzie", "Audiolib"),
      add_contract(2, "C1", terms, "Ender’s Game"),
      search(3, terms, ["Ender's Game", "Ender’s Game"]),
    ]
    replies: List<Text> = [
      "1 refused by contract C1",
      "2 C1 signed",
      "3 Ender's Game [contract C1]…",
      "3 done",
    ]
    expect ask("ann", requests) == replies

    restart_after_power_loss()
    expect ask("ann", requests) == replies
  })
}

test "dashes and dots count however they're typed, but aren't ignored" {
  with_enders_game(() => {
    expect (added("Catch–22"), added("Catch-22")) == ("Catch–22", "Catch–22")
    expect (added("Wait..."), added("Wait…")) == ("Wait...", "Wait...")
    expect ask("ann", [search(1, terms, ["Catch 22"]), search(2, terms, ["Enders Game"])])
      == ["1 unknown_title", "2 unknown_title"]
  })
}

// One of each call that takes a title. Their ids are 1 to 4.
fn calls_on(title: Str) -> List<Text> {
  [
    add_title(1, title),
    add_contract(2, "new contract", terms, title),
    offer(3, "new offer", terms, title),
    search(4, terms, [Text(title)]),
  ]
}

const all_bad: List<Text> = ["1 bad_request", "2 bad_request", "3 bad_request", "4 bad_request"]

test "a title of which nothing is left is refused" {
  with_server(() => {
    expect ask("ann", calls_on(each("\u{200b}", "\u{ad} \u{feff}"))) == all_bad
    expect ask("ann", [search(1, terms)]) == ["1 done"]
  })
}

test "a badly formed title is refused, even if it looks like one that's saved" {
  with_enders_game(() => {
    title = each(
      "Ender's Game ",
      "\u{a0}Ender's Game",
      "Ender's\tGame",
      "En\u{200f}der's Game",
      "Ender's Game{"\u{200b}".repeat(100)}",
    )
    expect ask("ann", calls_on(title)) == all_bad
  })
}

test "refs and buyers are compared exactly" {
  with_enders_game(() => {
    expect ask("ann", [
      by_ref(1, "follow", "C1\u{200b}"),
      add_contract(2, "C1", terms, "Ender's Game").replace("Lizzie", "Liz\u{ad}zie"),
    ]) == ["1 unknown_ref", "2 ref_in_use"]
  })
}

// No two of these are the same title, though many are close.
const books: List<Text> = [
  "Ender's Game",
  "Enders Game",
  "Ender'sGame",
  `Ender"s Game`,
  "Ender''s Game",
  "Catch-22",
  "Catch 22",
  "Catch--22",
  "Catch - 22",
  "Catch22",
  "Wait",
  "Wait.",
  "Wait...",
  "Wait....",
  "Wait . . .",
  `"Émile"`,
  "Émile",
  "Emile",
  "Die Maße",
  "Gee ŉ Kans",
  "Việt Nam",
  "三体",
]

test "however books are typed, each is one title, and every call finds its deals" (seed: Int) {
  var rng = random.new(seed)
  with_server(() => {
    chosen = rng.sample(books, 8)
    first_typed = chosen.map(book => retyped(book, edit rng))
    for i, title in first_typed {
      expect added(title) == title
      expect ask("ann", [add_contract(1, "C{i}", terms, title)]) == ["1 C{i} signed"]
    }

    for i, book in chosen {
      expect added(retyped(book, edit rng)) == first_typed[i]
      expect ask("bo", [
        add_contract(1, "C{i}", terms, retyped(book, edit rng)),
        add_contract(2, "rival", terms, retyped(book, edit rng)),
        offer(3, "rival", terms, retyped(book, edit rng)),
        search(4, terms, [retyped(book, edit rng), retyped(book, edit rng)]),
      ])
        == [
          "1 C{i} signed",
          "2 refused by contract C{i}",
          "3 refused by contract C{i}",
          "4 {first_typed[i]} [contract C{i}]…",
          "4 done",
        ]
    }

    expect send("bo", [search(1, terms)]).last() == expected.done(1, titles: 8)
  })
}

test "two spellings that are added at once are one book, which is sold once" {
  with_server(() => {
    replies = simulate(only: [], () => {
      tasks.map([("ann", "Catch-22"), ("bo", "Catch–22")], ((staff, title)) => {
        ask(staff, [add_title(1, title), add_contract(2, staff, terms, title)])
      })
    })

    expect replies == [["1 title", "2 ann signed"], ["1 title", "2 refused by contract ann"]]
      or replies == [["1 title", "2 refused by contract bo"], ["1 title", "2 bo signed"]]
  })
}

// ## Twins that are already saved

// A build that took look-alikes for different books wrote this, and no later one can. It has
// "Ender's Game", "Ender’s Game" and "Catch–22", with the contracts C1, C2 and C3 for `terms`.
const twins_data = embed "twins_data/"

test "saved twins stay separate titles, each with its own deals" {
  with_data(twins_data, () => {
    expect ask("ann", [search(1, terms)]) == [
      "1 Catch–22 [contract C3]…",
      "1 Ender's Game [contract C1]…",
      "1 Ender’s Game [contract C2]…",
      "1 done",
    ]
    expect ask("ann", [search(1, terms, ["ENDER’S GAME"])])
      == ["1 Ender’s Game [contract C2]…", "1 done"]
    expect (added("ENDER'S GAME"), added("ENDER’S GAME")) == ("Ender's Game", "Ender’s Game")
    expect ask("ann", [by_ref(1, "void", "C2"), by_ref(2, "follow", "C1")])
      == ["1 C2 voided", "2 C1 signed"]
    expect ask("ann", calls_on("Ender’s Game")[1..2]) == ["2 new contract signed"]
  })
}

test "a title that was saved without a twin is found by its look-alikes" {
  with_data(twins_data, () => {
    expect ask("ann", [search(1, terms, ["Catch-22"])]) == ["1 Catch–22 [contract C3]…", "1 done"]
  })
}

test "any other spelling that fits saved twins is refused, naming them" {
  with_data(twins_data, () => {
    expect ask("ann", calls_on("Ender's  Game")) == all_bad
    for reply in send("ann", calls_on("Ender's  Game")) {
      expect reply.contains("Ender's Game") and reply.contains("Ender’s Game")
    }
  })
}
