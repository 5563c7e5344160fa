// These tests break each rule in `State.rules` on purpose, which the commands never do.
import random
import unicode
import ./typing { retyped }
import ./wording

const deadline: Moment = Moment.epoch() + 1h

// There's a grant for each part of `languages`, as in "French+non-exclusive Thai".
fn grants_in(languages: Str) -> Grants {
  languages.split('+').map(language => {
    wording.parse("{language} audio, Canada, from 2030 for five years", none) catch e {
      panic("{e.message}")
    }
  })
}

fn sample(languages: Str, status: Status) -> Deal {
  Deal {
    title: "dune",
    buyer: "Lizzie",
    grants: grants_in(languages),
    staff: "ann",
    made: Moment.epoch(),
    status,
  }
}

fn replacing(languages: Str) -> Amendment {
  Amendment { revision: 1, change: :replace(grants_in(languages)), hold_seconds: none }
}

fn second_revision(first: Str, second: Str, status: Status) -> Deal {
  sample(first, status).amended(replacing(second), Moment.epoch())
}

// Returns whether the rules allow this edit at that time.
fn is_allowed(now: Moment, make_edit: fn(edit State)) -> Bool {
  var before = State {}
  _ = before.add_title("Dune")
  before.deals.insert("contract", sample("French", :signed))
  before.deals.insert("offer", sample("German", :open(deadline)))
  before.deals.insert("ended", sample("Dutch", :withdrawn))

  var after = copy before, tx = saved_state.fake_tx("", now)
  make_edit(edit after)
  saved_state.run_rules(before, after, edit tx)
  tx.broken_rule is none
}

fn can_put(ref: Ref, deal: Deal, now: Moment = Moment.epoch()) -> Bool {
  is_allowed(now, state => state.deals.put(ref, deal))
}

test "rights that a contract or an open offer holds can't be granted again" {
  status = each(Status.signed, Status.open(deadline))
  expect not can_put("new", sample(each("French", "German", "Dutch+German"), status))
  expect can_put("new", sample("Dutch", status))
}

test "a title or a deal can't be removed or altered" {
  expect not is_allowed(Moment.epoch(), state => state.titles.remove("dune"))
  expect not is_allowed(Moment.epoch(), state => state.deals.remove("ended"))
  expect not can_put("offer", sample("Greek", :signed))
}

test "an amendment adds 1 to the revision of a deal that stands, and only changes its grants and deadline" {
  amended = second_revision("French", "French+Greek", :signed)
  expect can_put("contract", amended)
  extended = second_revision("German", "German", :open(deadline + 1h))
  expect can_put("offer", extended, deadline - 1ms)
  expect not can_put("offer", extended, deadline)
  expect not can_put(
    "contract",
    each(
      Deal { ..amended, revision: 3 },
      Deal { ..amended, history: none },
      Deal { ..amended, buyer: "Audiolib" },
      Deal { ..amended, status: :voided },
      Deal { ..amended, status: :open(deadline) },
      Deal { ..amended, grants: grants_in("French+German") },
    ),
  )
  expect not can_put("offer", second_revision("German", "Greek", :signed))
  expect not can_put("ended", second_revision("Dutch", "Greek", :withdrawn))
}

test "a new title can't look like another" {
  expect not is_allowed(Moment.epoch(), state => state.titles.insert("x", Title {
    name: "Du\u{ad}ne",
  }))

  expect is_allowed(Moment.epoch(), state => state.titles.insert("x", Title { name: "Du ne" }))
}

test "an ending can't be undone, and a hold can't be extended without an amendment" {
  expect not can_put("ended", sample("Dutch", each(Status.signed, Status.open(deadline))))
  expect not can_put("contract", sample("French", :withdrawn))
  expect not can_put("offer", sample("German", :open(deadline + 1h)))
}

test "an offer can't be signed late or expired early" {
  expect can_put("offer", sample("German", :signed), deadline - 1ms)
  expect not can_put("offer", sample("German", :signed), deadline)
  expect can_put("offer", sample("German", :expired), deadline)
  expect not can_put("offer", sample("German", :expired), deadline - 1ms)
}

test "only the deals that stand count toward a title's limit" {
  var state = State {}
  shared_deal = sample("non-exclusive French", :signed)
  for i in 0..999 { state.deals.insert("C{i}", shared_deal) }
  state.deals.insert("voided", Deal { ..shared_deal, status: :voided })
  state.deals.insert("elsewhere", Deal { ..shared_deal, title: "emma" })

  early = deadline - 1ms
  expect state.add_deal("offer", sample("German", :open(deadline)), early) succeeds
  expect state.add_deal("late", sample("Dutch", :signed), early) fails Refusal.title_full
  expect state.add_deal("C0", shared_deal, early) == shared_deal
  expect state.add_deal("late", sample("Dutch", :signed), deadline) succeeds
}

test "a title's limit counts grants" {
  var state = State {}
  for i in 0..499 {
    state.deals.insert("C{i}", sample("non-exclusive French+non-exclusive Thai", :signed))
  }

  expect state.add_deal(
    "a",
    sample("Dutch+Greek+Welsh", :signed),
    deadline,
  ) fails Refusal.title_full
  expect state.add_deal("a", sample("Dutch+Greek", :signed), deadline) succeeds
  expect state.add_deal("b", sample("Welsh", :signed), deadline) fails Refusal.title_full

  // An amended deal's old grants don't count.
  expect state.amend("a", replacing("Dutch+Greek+Welsh"), deadline) fails Refusal.title_full
  expect state.amend("a", replacing("Dutch+Welsh"), deadline) succeeds
}

test "an amendment saves the expiries that it relies on" {
  var state = State {}
  state.deals.insert("contract", sample("French", :signed))
  state.deals.insert("offer", sample("German", :open(deadline)))
  ref = each("contract", "offer")
  expect (state.amend(ref, replacing("German"), deadline) is none) == (ref == "offer")
  expect state.deal("offer") == sample("German", :expired)
}

// Saves titles as the builds did that took look-alikes for different books.
fn with_old_titles(names: [Text]) -> State {
  var state = State {}
  for name in names {
    key = unicode.name_key(name)
    if not state.titles.has(key) { state.titles.insert(key, Title { name }) }
  }

  state
}

test "each saved twin is found as it always was, and no spelling adds another" (seed: Int) {
  var rng = random.new(seed)
  saved = with_old_titles(List.filled_by(rng.between(1, 4), _ => retyped("É-a", edit rng)))
  titles = saved.titles.all().values()
  var state = copy saved
  for title in titles {
    expect state.add_title(unicode.nfd(unicode.upper(title.name))) == title
  }

  name = retyped("É-a", edit rng)
  if saved.titles.get(unicode.name_key(name)) is some(title) {
    expect state.add_title(name) == title
  } else if titles is [only] {
    expect state.add_title(name) == only
  } else {
    expect state.add_title(name) fails Refusal.unclear_title(twins) and twins == titles
  }

  expect state.titles.all().values() == titles
}

test "a saved title of which nothing is left can still be found" {
  var state = with_old_titles(["\u{200b}"])
  expect state.find_title(each("\u{200b}", "\u{ad}")) == "\u{200b}"
  expect state.add_title("\u{200b}") == Title { name: "\u{200b}" }

  twins = with_old_titles(["\u{200b}", "\u{feff}"])
  expect twins.find_title("\u{feff}") == "\u{feff}"
  expect twins.find_title("\u{ad}") fails Refusal.unclear_title(_)
}
