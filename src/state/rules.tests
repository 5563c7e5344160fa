// These tests break each rule in `State.rules` on purpose, which the commands never do.

fn second_revision(first: Str, second: Str, status: Status) -> Deal {
  sample(first, status).amended(replacing(second), Moment.epoch())
}

// Returns whether the rules allow this edit at that time.
fn is_allowed(now: Moment, make_edit: fn(edit State)) -> Bool {
  var before = State {}
  _ = before.add_title("Dune")
  before.deals.insert("contract", sample("French", :signed))
  before.deals.insert("offer", sample("German", :open(deadline)))
  before.deals.insert("ended", sample("Dutch", :withdrawn))

  var after = copy before, tx = saved_state.fake_tx("", now)
  make_edit(edit after)
  saved_state.run_rules(before, after, edit tx)
  tx.broken_rule is none
}

fn can_put(ref: Ref, deal: Deal, now: Moment = Moment.epoch()) -> Bool {
  is_allowed(now, state => state.deals.put(ref, deal))
}

test "rights that a contract or an open offer holds can't be granted again" {
  status = each(Status.signed, Status.open(deadline))
  expect not can_put("new", sample(each("French", "German", "Dutch+German"), status))
  expect can_put("new", sample("Dutch", status))
}

test "a title or a deal can't be removed or altered" {
  expect not is_allowed(Moment.epoch(), state => state.titles.remove("dune"))
  expect not is_allowed(Moment.epoch(), state => state.deals.remove("ended"))
  expect not can_put("offer", sample("Greek", :signed))
}

test "an amendment adds 1 to the revision of a deal that stands, and only changes its grants and deadline" {
  amended = second_revision("French", "French+Greek", :signed)
  expect can_put("contract", amended)
  extended = second_revision("German", "German", :open(deadline + 1h))
  expect can_put("offer", extended, deadline - 1ms)
  expect not can_put("offer", extended, deadline)
  expect not can_put(
    "contract",
    each(
      Deal { ..amended, revision: 3 },
      Deal { ..amended, history: none },
      Deal { ..amended, buyer: "Audiolib" },
      Deal { ..amended, status: :voided },
      Deal { ..amended, status: :open(deadline) },
      Deal { ..amended, grants: grants_in("French+German") },
    ),
  )
  expect not can_put("offer", second_revision("German", "Greek", :signed))
  expect not can_put("ended", second_revision("Dutch", "Greek", :withdrawn))
}

test "a new title can't look like another" {
  expect not is_allowed(Moment.epoch(), state => state.titles.insert("x", Title {
    name: "Du\u{ad}ne",
  }))

  expect is_allowed(Moment.epoch(), state => state.titles.insert("x", Title { name: "Du ne" }))
}

test "an ending can't be undone, and a hold can't be extended without an amendment" {
  expect not can_put("ended", sample("Dutch", each(Status.signed, Status.open(deadline))))
  expect not can_put("contract", sample("French", :withdrawn))
  expect not can_put("offer", sample("German", :open(deadline + 1h)))
}

test "an offer can't be signed late or expired early" {
  expect can_put("offer", sample("German", :signed), deadline - 1ms)
  expect not can_put("offer", sample("German", :signed), deadline)
  expect can_put("offer", sample("German", :expired), deadline)
  expect not can_put("offer", sample("German", :expired), deadline - 1ms)
}
