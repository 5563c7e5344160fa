// Scenes about the contracts that the app sends.
import tasks
import server/scenarios { set_disk_fault, wait }
import ./expected
import ./scenes {
  add_contract, ask, asked, by_ref, offer, restart_after_power_loss, search, send, with_titles,
}

with scenarios

const french_audio = "French audio, worldwide except Canada, from 2025 through 2029"

test "a contract is confirmed with its terms spelled out" {
  with_titles(() => {
    expect send("ann", [
      add_contract(1, "C1", "french audio, France, from 2025 for 2 years", "DUNE"),
    ]) == [expected.contract(1, "C1", ["French audio, France, from 2025-01-01 through 2026-12-31"])]
  })
}

test "a refusal names the contract in the way, and the part that it holds" {
  with_titles(() => {
    expect ask("ann", [add_contract(1, "C1", french_audio)]) == ["1 C1 signed"]
    expect send("bo", [
      add_contract(1, "C2", "French all formats, Canada and Haiti, from 2029 through 2035"),
    ])
      == [
        expected.refused(1, [
          expected.held("French audio, Haiti, from 2029-01-01 through 2029-12-31", "C1"),
        ]),
      ]
  })
}

test "contracts that differ in any one way both stand, and a refusal names each that's in the way" {
  with_titles(() => {
    expect ask("ann", [
      add_contract(1, "C1", french_audio),
      add_contract(2, "C2", french_audio.replace("French", "German")),
      add_contract(3, "C3", french_audio.replace("audio", "ebook")),
      add_contract(4, "C4", french_audio.replace("worldwide except ", "")),
      add_contract(5, "C5", french_audio.replace("2025 through 2029", "2030 in perpetuity")),
      add_contract(6, "C6", french_audio, "Emma"),
      add_contract(7, "C7", "French audio, worldwide, from 2029-12-31 through 2030-01-01"),
    ])
      == [
        "1 C1 signed",
        "2 C2 signed",
        "3 C3 signed",
        "4 C4 signed",
        "5 C5 signed",
        "6 C6 signed",
        "7 refused by contract C1, contract C4, contract C5",
      ]
  })
}

test "a place with its own name is separate, the EU is today's members, and Scotland has no name" {
  with_titles(() => {
    expect ask("ann", [
      add_contract(1, "C1", asked("French audio, France")),
      add_contract(2, "C3", asked("French audio, Réunion")),
      add_contract(3, "C4", "English ebook, the EU, from 2015 for 20 years"),
      add_contract(4, "C5", asked("English ebook, UK")),
      add_contract(5, "C6", asked("English audio, Scotland")),
    ]) == ["1 C1 signed", "2 C3 signed", "3 C4 signed", "4 C5 signed", "5 bad_terms"]
  })
}

test "two grants may overlap only if neither is exclusive" {
  with_titles(() => {
    first = each("exclusive", "non-exclusive")
    second = each("exclusive", "non-exclusive")
    _ = ask("ann", [add_contract(1, "C1", "{first} {french_audio}")])
    both_stand = first == "non-exclusive" and second == "non-exclusive"
    expect ask("ann", [add_contract(2, "C2", "{second} {french_audio}")])
      == [if both_stand { "2 C2 signed" } else { "2 refused by contract C1" }]
  })
}

test "a contract can be sent again, but its ref can't be given to another" {
  with_titles(() => {
    expect ask("ann", [
      add_contract(1, "C1", french_audio),
      add_contract(2, "C1", french_audio),
      add_contract(3, "C1", french_audio.replace("audio", "film")),
      add_contract(4, "C1", french_audio, "Emma"),
      add_contract(5, "C1", french_audio).replace("Lizzie", "Audiolib"),
    ]) == ["1 C1 signed", "2 C1 signed", "3 ref_in_use", "4 ref_in_use", "5 ref_in_use"]
  })
}

test "a contract needs a known title and a start" {
  with_titles(() => {
    expect ask("ann", [
      add_contract(1, "C1", french_audio, "Dnue"),
      add_contract(2, "C1", "French audio, France, for five years"),
    ]) == ["1 unknown_title", "2 bad_terms"]
  })
}

test "an unclear exception is refused in any call, and doesn't use up its ref" {
  with_titles(() => {
    unclear = "English audio, worldwide except the EU, and Ireland, from 2028 through 2032"
    expect ask("ann", [
      add_contract(1, "C2", unclear),
      offer(2, "C2", unclear),
      search(3, unclear),
      add_contract(4, "C2", unclear.replace(", and Ireland", "")),
    ]) == ["1 bad_terms", "2 bad_terms", "3 bad_terms", "4 C2 signed"]
  })
}

test "voiding a contract frees its rights for good, and nothing else can be voided" {
  with_titles(() => {
    expect ask("ann", [
      add_contract(1, "C1", french_audio),
      by_ref(2, "withdraw", "C1"),
      by_ref(3, "void", "C1"),
      by_ref(4, "sign", "C1"),
      add_contract(5, "C1", french_audio),
      offer(6, "O1", french_audio),
      by_ref(7, "void", "O1"),
    ])
      == [
        "1 C1 signed", "2 wrong_status", "3 C1 voided", "4 wrong_status", "5 C1 voided",
        "6 O1 open…", "7 wrong_status",
      ]
  })
}

test "of two clashing contracts that are sent at once, just one stands" {
  with_titles(() => {
    replies = simulate(only: [], () => {
      tasks.map(["ann", "bo"], staff => ask(staff, [add_contract(1, staff, french_audio)]))
    })

    expect replies == [["1 ann signed"], ["1 refused by contract ann"]]
      or replies == [["1 refused by contract bo"], ["1 bo signed"]]
  })
}

test "whatever fails, a confirmed contract is kept" {
  with_titles(() => {
    reply = simulate(() => ask("ann", [add_contract(1, "C1", french_audio)]))
    restart_after_power_loss()
    rival = ask("bo", [add_contract(1, "C2", french_audio)])
    expect rival == ["1 refused by contract C1"]
      or (rival == ["1 C2 signed"] and reply != ["1 C1 signed"])
  })
}

test "a repeat isn't confirmed, nor a rival refused, on the strength of a contract that's unsaved" {
  with_titles(() => {
    set_disk_fault(:slow(10s))
    expect ask("ann", [add_contract(1, "C1", french_audio)]) == []
    expect ask("bo", [add_contract(1, each("C1", "C2"), french_audio)]) == []

    set_disk_fault(:ok)
    wait(10s)
    expect ask("ann", []) == ["1 C1 signed"]
    expect ask("bo", []) is ["1 C1 signed"] | ["1 refused by contract C1"]
  })
}
