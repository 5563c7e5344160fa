// Scenes on data that earlier builds wrote, and that no later one can.
import server/scenarios
import ./expected
import ./scenes {
  add_contract, amend, ask, brief, by_ref, field, from_2028, offer_for, release,
  restart_after_power_loss, said, search, send, with_data,
}

with scenarios

// ## From when deals had just one grant, and no revisions

// It has the contract C1 and the open offer O1.
const single_grant_data = embed "single_grant_data/"

test "deals that an earlier build saved are as they were, at revision 1" {
  with_data(single_grant_data, () => {
    expect send("bo", [by_ref(1, "follow", "C1"), by_ref(2, "follow", "O1")]) == [
      expected.contract(1, "C1", [said("French audio, France")]),
      expected.offer(2, "O1", [said("German audio, Germany")], expires: "2028-01-09T00:53:13.157Z"),
    ]
  })
}

test "deals that an earlier build saved can be signed and amended" {
  with_data(single_grant_data, () => {
    expect ask("bo", [
      by_ref(1, "sign", "O1"),
      amend(2, "C1", 1, "French audio, France, from 2028 through 2037"),
    ]) == ["1 O1 signed", "2 C1 signed r2"]
    expect send("bo", [add_contract(1, "C1", "French audio, France, from 2028 through 2032")])
      == send("bo", [by_ref(1, "follow", "C1")])
  })
}

// ## From before Canada was divided

// It has the deals and amendments of `whole_canada_requests`.
const whole_canada_data = embed "whole_canada_data/"

const period = "from 2028-01-01 through 2032-12-31"

fn whole_canada_requests() -> List<Text> {
  [
    add_contract(1, "C1", "French audio, Canada, {period}"),
    add_contract(2, "C2", "French ebook, worldwide except Canada, {period}"),
    add_contract(3, "C3", "German audio, Austria and Canada, {period}"),
    amend(4, "C3", 1, "German audio, Canada and Germany, {period}"),
    add_contract(5, "C4", "Dutch audio, worldwide, {period}"),
    release(6, "C4", 1, "Dutch audio, Canada, {period}"),
    offer_for(7, "O1", from_2028(["Thai audio, worldwide", "Thai ebook, unlisted territories"])),
  ]
}

test "deals from before Canada was divided keep their words" {
  with_data(whole_canada_data, () => {
    replies = send("bo", ["C1", "C2", "C3", "C4", "O1"].map(ref => by_ref(1, "follow", ref)))
    expect replies[..4].map(reply => field(reply, "terms")) == [
      "French audio, Canada, {period}",
      "French ebook, worldwide except Canada, {period}",
      "German audio, Canada and Germany, {period}",
      "Dutch audio, worldwide except Canada, {period}",
    ]
    expect replies[4].contains(
      "[\"Thai audio, worldwide, {period}\",\"Thai ebook, unlisted territories, {period}\"]"
    )
  })
}

test "requests from before Canada was divided can be sent again" {
  with_data(whole_canada_data, () => {
    expect ask("bo", whole_canada_requests()) == [
      "1 C1 signed",
      "2 C2 signed",
      "3 C3 signed r2",
      "4 C3 signed r2",
      "5 C4 signed r2",
      "6 C4 signed r2",
      "7 O1 open…",
    ]
  })
}

test "a deal from before Canada was divided holds each part just if it held Canada" {
  part = each("Quebec", "rest of Canada")
  with_data(whole_canada_data, () => {
    for (rights, answer) in [
      ("French audio", "[contract C1]"),
      ("French ebook", "free []"),
      ("German audio", "[contract C3]"),
      ("Dutch audio", "free []"),
      ("Thai audio", "[offer O1]"),
      ("Thai ebook", "free []"),
    ] {
      expect ask("bo", [search(1, "{rights}, {part}, {period}")]) == ["1 Dune {answer}…", "1 done"]
    }
  })
}

test "an old contract for Canada can release either part, and stays divided after a restart" {
  (freed, kept) = each(("Quebec", "rest of Canada"), ("rest of Canada", "Quebec"))
  terms = "French audio, {freed}, {period}"
  with_data(whole_canada_data, () => {
    expect ask("bo", [
      add_contract(1, "C5", terms),
      release(2, "C1", 1, terms),
      add_contract(3, "C5", terms),
    ]) == ["1 refused by contract C1", "2 C1 signed r2", "3 C5 signed"]

    restart_after_power_loss()
    expect send("bo", [by_ref(1, "follow", "C1"), by_ref(2, "follow", "C5")])
        .map(reply => field(reply, "terms"))
      == ["French audio, {kept}, {period}", terms]
  })
}

// ## From before unclear releases, starts and territories were refused

// C1 has had a non-exclusive release, and C2 was sent for "Quebec, Canada". The offer O1 started in
// 2028, until it was amended without `from`.
const unclear_terms_data = embed "unclear_terms_data/"

test "deals that were saved from unclear words don't change" {
  with_data(unclear_terms_data, () => {
    replies = send("bo", ["C1", "C2", "O1"].map(ref => by_ref(1, "follow", ref)))
    expect replies.map(reply => "{brief(reply)} {field(reply, "terms")}") == [
      "1 C1 signed r2 English ebook, United States, {period}",
      "1 C2 signed French audio, Canada, {period}",
      "1 O1 open r2… French audio, Belgium and France, from 2027-01-08 through 2032-01-07",
    ]
  })
}

test "words that can't be read are refused even in a repeat, but a missing start isn't" {
  released = "English ebook, worldwide except US, from 2028 through 2032"
  with_data(unclear_terms_data, () => {
    expect ask("bo", [
      release(1, "C1", 1, "non-exclusive {released}"),
      add_contract(2, "C2", "French audio, Quebec, Canada, from 2028 through 2032"),
      release(3, "C1", 1, released),
      add_contract(4, "C2", "French audio, Canada, from 2028 through 2032"),
      amend(5, "O1", 1, "French audio, France and Belgium, for five years"),
    ]) == ["1 bad_terms", "2 bad_terms", "3 C1 signed r2", "4 C2 signed", "5 O1 open r2"]
  })
}
