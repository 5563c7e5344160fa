// The rules that every change to the stored data has to follow.
part of state

pub State is saved_state.Stored {
  // This runs after every change, and nothing is saved if a rule is broken.
  fn rules(before: State, after: State, edit tx: saved_state.Tx) {
    titles_are_fixed = after.titles.all_old_rows(before.titles, _ => false)
    kept_titles_are_fixed = tx.keeps_rule("a title is never changed or removed", titles_are_fixed)
    proved require kept_titles_are_fixed

    no_twin_is_added = after.titles.all_changes(before.titles, (key, _, added) => {
      title = added else return true
      after.titles
        .all_with_key(it => it.look, look_of(title.name))
        .keys()
        .all(other => other == key)
    })

    kept_no_twin_is_added = tx.keeps_rule("a new title looks like no other", no_twin_is_added)
    proved require kept_no_twin_is_added

    nothing_is_sold_twice = after.deals.all_changes(before.deals, (ref, _, changed) => {
      deal = changed else return true
      if not deal.stands() { return true }
      after.deals_on(deal.title)
        .all(((other_ref, other)) => other_ref == ref or not any_clash(other.grants, deal.grants))
    })

    tx.guard_rule("nothing is sold twice", nothing_is_sold_twice)

    deals_are_kept = after.deals.all_changes(before.deals, (_, earlier, later) => {
      was = earlier else return true
      now = later else return false
      now == Deal { ..was, status: now.status } or is_next_revision(was, now)
    })

    kept_deals_are_kept = tx.keeps_rule(
      "a deal is never removed, and only an amendment changes more than its status",
      deals_are_kept,
    )
    proved require kept_deals_are_kept

    endings_are_final = after.deals.all_changes(before.deals, (_, earlier, later) => {
      match (earlier?.status, later?.status) {
        (none | some(:open(_)), some(:signed)) | (some(:signed), some(:voided)) => true
        (none, some(:open(_))) | (some(:open(_)), some(:withdrawn | :expired)) => true
        else => earlier is some(was) and later is some(now) and is_next_revision(was, now)
      }
    })

    kept_endings_are_final =
      tx.keeps_rule("an offer or a contract ends once, and for good", endings_are_final)
    proved require kept_endings_are_final

    deadlines_are_kept = after.deals.all_changes(before.deals, (_, earlier, later) => {
      :open(expires) = earlier?.status else return true
      (later?.status == Status.expired) == (tx.now >= expires)
    })

    kept_deadlines_are_kept =
      tx.keeps_rule("an offer expires at its deadline, and not before", deadlines_are_kept)
    proved require kept_deadlines_are_kept

    if not tx.skips_proof {
      proved require if before.sells_nothing_twice() { after.sells_nothing_twice() }
      proved require if before.has_words() { after.has_words() }
      proved require if before.keeps_grants_apart() { after.keeps_grants_apart() }
    }
  }
}

// An amendment adds 1 to the revision of a deal that stands, and only changes its grants and its
// deadline.
fn is_next_revision(was: Deal, now: Deal) -> Bool {
  now.revision == was.revision + 1
    and (now.title, now.buyer, now.staff, now.made) == (was.title, was.buyer, was.staff, was.made)
    and now.first_grants() == was.first_grants()
    and (was.status, now.status) is (:open(_), :open(_)) | (:signed, :signed)
}

// Two deals for a title never hold the same right if either is exclusive. The rule above only looks
// at the deals that changed, but this is about all of them.
spec fn State.sells_nothing_twice(self) -> Bool {
  every a: Ref {
    every b: Ref {
      if a != b and @deals.row(a) is some(one) and @deals.row(b) is some(other) {
        not (one.holds_against(other.title, other.grants) and other.status is :open(_) | :signed)
      }
    }
  }
}

// Every saved deal can be put into words.
pub spec fn State.has_words(self) -> Bool {
  every ref: Ref {
    if @deals.row(ref) is some(deal) { grants.have_words(deal.grants) }
  }
}

// No deal has the same right in two of its grants.
spec fn State.keeps_grants_apart(self) -> Bool {
  every ref: Ref {
    if @deals.row(ref) is some(deal) { grants.are_apart(deal.grants) }
  }
}

pub proof fn a_new_store_keeps_grants_apart() { claim State {}.keeps_grants_apart() }
pub proof fn a_new_store_sells_nothing_twice() { claim State {}.sells_nothing_twice() }
pub proof fn a_new_store_has_words() { claim State {}.has_words() }
