// Finds the deals that hold a title's rights, and decides whether another can stand beside them.
part of state

// A change reads all of its title's grants, so this bounds how long other changes wait for it.
const max_grants_per_title = 1_000

pub fn State.deal(self, ref: Ref) -> Deal fails Refusal {
  @deals.get(ref) else fail Refusal.unknown_ref
}

// Returns a title's contracts and open offers.
pub fn State.deals_on(self, title: Str) -> List<(Ref, Deal)> {
  claim has_no_repeats(result)
  claim every found in result {
    @deals.row(found.0) is some(saved)
      and identical(saved, found.1)
      and saved.title == title
      and saved.stands()
  }

  claim every ref: Ref {
    if @deals.row(ref) is some(saved) and saved.title == title and saved.stands() {
      any found in result { found.0 == ref }
    }
  }

  @deals.all_with_key(it => it.title, title).to_list()
}

spec fn has_no_repeats(listed: [(Ref, Deal)]) -> Bool {
  every i in 0..listed.size {
    every j in 0..i { listed[j].0 != listed[i].0 }
  }
}

// Whether the list has the title's contracts and unexpired offers, and nothing else.
pub spec fn State.are_in_force(self, listed: [(Ref, Deal)], title: Str, now: Moment) -> Bool {
  (every found in listed {
    @deals.row(found.0) is some(saved)
      and identical(saved, found.1)
      and saved.title == title
      and saved.is_in_force(now)
  })
    and every ref: Ref {
      if @deals.row(ref) is some(saved) and saved.title == title and saved.is_in_force(now) {
        any found in listed { found.0 == ref }
      }
    }
}

// Like `deals_on`, but leaves out an offer whose expiry is due and hasn't been saved yet.
pub fn State.deals_in_force(self, title: Str, now: Moment) -> List<(Ref, Deal)> {
  claim @are_in_force(result, title, now) and has_no_repeats(result)

  var found = @deals_on(title)
  found.retain(((_, deal)) => deal.status.as_of(now) is not :expired)
  found
}

// Whether the title has an offer whose expiry is due and hasn't been saved yet.
pub fn State.has_expiry_due(self, title: Str, now: Moment) -> Bool {
  claim result == any ref: Ref {
    @deals.row(ref) is some(saved)
      and saved.title == title
      and saved.status is :open(expires)
      and now >= expires
  }

  @deals_on(title).any(((_, deal)) => deal.status.as_of(now) is :expired)
}

// Whether no saved deal is in the way of these terms.
pub spec fn State.is_free(self, title: Str, wanted: Terms, now: Moment) -> Bool {
  every ref: Ref {
    if @deals.row(ref) is some(saved) { not saved.is_in_the_way(title, wanted, now) }
  }
}

// Whether the deal that's saved as `other` is in the way of the one that's wanted as `ref`. A deal
// is never in its own way.
spec fn State.is_blocker(self, other: Ref, ref: Ref, wanted: Deal, now: Moment) -> Bool {
  other != ref
    and @deals.row(other) is some(saved)
    and saved.is_in_force(now)
    and holds_against(saved, wanted)
}

// Whether the list has all of the saved deals that are in the wanted one's way, and nothing else.
spec fn State.are_blockers(
  self,
  blockers: [(Ref, Deal)],
  ref: Ref,
  wanted: Deal,
  now: Moment,
) -> Bool {
  (every blocker in blockers {
    @deals.row(blocker.0) is some(saved)
      and identical(saved, blocker.1)
      and @is_blocker(blocker.0, ref, wanted, now)
  })
    and every other: Ref {
      if @is_blocker(other, ref, wanted, now) {
        any blocker in blockers { blocker.0 == other }
      }
    }
}

// Returns the title's contracts and unexpired offers, except for the one with this ref.
fn State.rivals(self, ref: Ref, title: Str, now: Moment) -> List<(Ref, Deal)> {
  claim has_no_repeats(result)
  claim every found in result {
    found.0 != ref
      and @deals.row(found.0) is some(saved)
      and identical(saved, found.1)
      and saved.title == title
      and saved.is_in_force(now)
  }

  claim every other: Ref {
    if other != ref
        and @deals.row(other) is some(saved)
        and saved.title == title
        and saved.is_in_force(now) {
      any found in result { found.0 == other }
    }
  }

  var found = @deals_in_force(title, now)
  found.retain(((other, _)) => other != ref)
  found
}

// How many grants the title would have, with this deal in place of any that has its ref.
spec fn State.grants_with(self, ref: Ref, deal: Deal, now: Moment) -> Int {
  @rivals(ref, deal.title, now).sum(((_, rival)) => rival.grants.size) + deal.grants.size
}

// The check that a new or amended deal has to pass.
fn State.check_can_stand(self, ref: Ref, deal: Deal, now: Moment) fails Refusal {
  claim if any other: Ref { @is_blocker(other, ref, deal, now) } {
    fails Refusal.in_the_way(wanted, blockers)
      and identical(wanted, deal.grants)
      and @are_blockers(blockers, ref, deal, now)
      and has_no_repeats(blockers)
  } else if @grants_with(ref, deal, now) > 1_000 {
    fails Refusal.title_full
  } else {
    succeeds
  }

  rivals = @rivals(ref, deal.title, now)
  in_the_way = rivals.filter(((_, rival)) => any_clash(rival.grants, deal.grants))
  if not in_the_way.is_empty() { fail Refusal.in_the_way(deal.grants, in_the_way) }

  grant_count = rivals.sum(((_, rival)) => rival.grants.size) + deal.grants.size
  if grant_count > max_grants_per_title { fail Refusal.title_full }
}
