// Tests of a title's limit, and of the expiries that a change saves.

test "only the deals that stand count toward a title's limit" {
  var state = State {}
  shared_deal = sample("non-exclusive French", :signed)
  for i in 0..999 { state.deals.insert("C{i}", shared_deal) }
  state.deals.insert("voided", Deal { ..shared_deal, status: :voided })
  state.deals.insert("elsewhere", Deal { ..shared_deal, title: "emma" })

  early = deadline - 1ms
  expect state.add_deal("offer", sample("German", :open(deadline)), early) succeeds
  expect state.add_deal("late", sample("Dutch", :signed), early) fails Refusal.title_full
  expect state.add_deal("C0", shared_deal, early) == shared_deal
  expect state.add_deal("late", sample("Dutch", :signed), deadline) succeeds
}

test "a title's limit counts grants" {
  var state = State {}
  for i in 0..499 {
    state.deals.insert("C{i}", sample("non-exclusive French+non-exclusive Thai", :signed))
  }

  expect state.add_deal(
    "a",
    sample("Dutch+Greek+Welsh", :signed),
    deadline,
  ) fails Refusal.title_full
  expect state.add_deal("a", sample("Dutch+Greek", :signed), deadline) succeeds
  expect state.add_deal("b", sample("Welsh", :signed), deadline) fails Refusal.title_full

  // An amended deal's old grants don't count.
  expect state.amend("a", replacing("Dutch+Greek+Welsh"), deadline) fails Refusal.title_full
  expect state.amend("a", replacing("Dutch+Welsh"), deadline) succeeds
}

test "an amendment saves the expiries that it relies on" {
  var state = State {}
  state.deals.insert("contract", sample("French", :signed))
  state.deals.insert("offer", sample("German", :open(deadline)))
  ref = each("contract", "offer")
  expect (state.amend(ref, replacing("German"), deadline) is none) == (ref == "offer")
  expect state.deal("offer") == sample("German", :expired)
}
