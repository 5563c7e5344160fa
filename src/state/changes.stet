// Adds, amends and ends deals.
part of state

// Returns the deal as it's saved, which is the earlier one if this repeats it.
pub fn State.add_deal(edit self, ref: Ref, deal: Deal, now: Moment) -> Deal fails Refusal {
  spec is_new = (old self).deals.row(ref) is none

  // A new deal with nothing in its way is accepted, unless its title would have over 1,000 grants.
  // Any other is refused.
  claim if is_new {
    if (old self).is_free(ref, deal.title, deal.grants, now) {
      (succeeds and identical(result, deal))
        or (fails Refusal.title_full and @grants_with(ref, deal, now) > 1_000)
    } else {
      fails Refusal(refusal) and (old self).is_true_refusal(refusal, ref, deal, now)
    }
  }

  // A ref that has been used is accepted again for the same request, and for no other.
  claim if (old self).deals.row(ref) is some(earlier) {
    is_same = deal.title == earlier.title
      and deal.buyer == earlier.buyer
      and (grants.are_same(deal.grants, earlier.first_grants())
        or grants.are_same(deal.grants, earlier.grants))
      and (deal.status is :open(_) or earlier.status is :signed | :voided)
    if is_same { succeeds } else { fails Refusal.ref_in_use }
  }

  // The result is what's saved.
  claim if succeeds { @deals.row(ref) is some(saved) and identical(saved, result) }

  // No other deal is added or ended, except for the offers whose time is up.
  claim every other: Ref {
    (other == ref and is_new and succeeds) or @only_expires(old self, other, deal.title, now)
  }

  // An expiry has to be saved before its rights are sold again, since the clock may be set back.
  @expire_due_on(deal.title, now)

  if @deals.get(ref) is some(earlier) {
    if not deal.is_repeat_of(earlier) { fail Refusal.ref_in_use }
    return earlier
  }

  @check_can_stand(ref, deal, now)
  @deals.insert(ref, deal)
  deal
}

// Returns the deal as it's saved. An amendment that comes too late saves the expiry instead, and
// returns none.
pub fn State.amend(edit self, ref: Ref, amendment: Amendment, now: Moment) -> Deal? {
  claim match (old self).deals.row(ref) {
    none => fails Refusal.unknown_ref
    some(was) => {
      status = was.status.as_of(now)
      has_hold = amendment.hold_seconds is not none
      if was.was_last_amended_by(amendment) {
        succeeds and result is not none and @only_expires(old self, ref, was.title, now)
      } else if status is :expired {
        succeeds and result is none and @only_expires(old self, ref, was.title, now)
      } else if status is :withdrawn | :voided or (status is :signed and has_hold) {
        fails Refusal.wrong_status(_)
      } else if amendment.revision != was.revision {
        fails Refusal.stale_revision(_)
      } else if was.amended(amendment, now) returns deal {
        // It's checked just as a new deal is.
        if (old self).is_free(ref, deal.title, deal.grants, now) {
          (succeeds and identical(result, some(deal)))
            or (fails Refusal.title_full and @grants_with(ref, deal, now) > 1_000)
        } else {
          fails Refusal(refusal) and (old self).is_true_refusal(refusal, ref, deal, now)
        }
      } else {
        fails
      }
    }
  }

  // The result is what's saved. No other deal changes, except for the offers whose time is up.
  claim if succeeds and result is not none { identical(@deals.row(ref), result) }
  claim if (old self).deals.row(ref) is some(was) {
    every other: Ref {
      (other == ref and succeeds) or @only_expires(old self, other, was.title, now)
    }
  }

  // Nobody changes a deal that they haven't seen, or that has ended.
  claim if (old self).deals.row(ref) is some(was)
      and not (amendment.revision == was.revision and was.is_in_force(now)) {
    @only_expires(old self, ref, was.title, now)
  }

  @expire_due_on(@deal(ref).title, now)

  earlier = @deal(ref)
  if earlier.was_last_amended_by(amendment) { return earlier }
  if earlier.status is :expired { return none }
  if amendment_refusal(earlier, amendment.revision, amendment.hold_seconds, now) is some(refusal) {
    fail refusal
  }

  deal = earlier.amended(amendment, now)
  @check_can_stand(ref, deal, now)
  @deals.put(ref, deal)
  deal
}

// Returns why the deal can't take a new amendment, whatever its terms are. Reading an amendment
// asks this too, so that a missing `from` is never guessed at in one that `amend` then makes.
pub fn amendment_refusal(deal: Deal, revision: Int, hold_seconds: Int?, now: Moment) -> Refusal? {
  status = deal.status.as_of(now)
  if not status.can_be_amended(has_hold: hold_seconds is not none) { return :wrong_status(status) }
  if revision != deal.revision { return :stale_revision(deal.revision) }
  none
}

// Returns the deal as it is afterward. An action that comes too late saves the expiry instead.
pub fn State.act(edit self, ref: Ref, action: Action, now: Moment) -> Deal fails Refusal {
  // An open offer is only signed at the revision that was named.
  claim match (old self).deals.row(ref) {
    none => fails Refusal.unknown_ref
    some(was) => {
      is_open = was.status is :open(expires) and now < expires
      is_stale = is_open and action is :sign(named) and named != was.revision
      if is_stale { fails Refusal.stale_revision(_) } else { succeeds }
    }
  }

  claim if fails { identical(self, old self) }
  claim @deals.differs_only_at(old @deals, ref)
  claim if succeeds {
    @deals.row(ref) is some(saved)
      and identical(saved, result)
      and (old self).deals.row(ref) is some(was)
      and saved.status == was.status.after(action, now)
  }

  earlier = @deal(ref)
  is_open = earlier.status.as_of(now) is :open(_)
  if is_open and action is :sign(revision) and revision != earlier.revision {
    fail Refusal.stale_revision(earlier.revision)
  }

  deal = Deal { ..earlier, status: earlier.status.after(action, now) }

  // A repeat writes nothing, so that it's confirmed even on a full disk.
  if deal.status != earlier.status { @deals.put(ref, deal) }
  deal
}

// ## Expiry

// Whether the deal with this ref is as it was, except that it's expired if it was an offer for this
// title that had reached its deadline.
spec fn State.only_expires(self, before: State, ref: Ref, title: Str, now: Moment) -> Bool {
  was = before.deals.row(ref) else return @deals.row(ref) is none
  is_due = was.title == title and was.status is :open(expires) and now >= expires
  @deals.row(ref) is some(saved)
    and identical(saved, if is_due { Deal { ..was, status: :expired } } else { was })
}

fn State.expire_due_on(edit self, title: Str, now: Moment) {
  claim every ref: Ref { @only_expires(old self, ref, title, now) }

  refs = @deals.all_with_key(it => it.title, title).keys()
  for done, ref in refs {
    invariant every other: Ref {
      if refs[..done].has(other) {
        @only_expires(old self, other, title, now)
      } else {
        identical(@deals.row(other), (old self).deals.row(other))
      }
    }

    @expire_if_due(ref, now)
  }
}

pub fn State.expire_if_due(edit self, ref: Ref, now: Moment) {
  claim @deals.differs_only_at(old @deals, ref)
  claim (old self).deals.row(ref) is some(was) and @only_expires(old self, ref, was.title, now)

  deal = @deals.get(ref) else panic("a deal is never removed")
  status = deal.status.as_of(now)
  if status != deal.status { @deals.put(ref, Deal { ..deal, status }) }
}
