// Finds the deals that hold a title's rights, and decides whether another can stand beside them.
part of state

// A change reads all of its title's grants, so this bounds how long other changes wait for it.
const max_grants_per_title = 1_000

pub fn State.deal(self, ref: Ref) -> Deal fails Refusal {
  @deals.get(ref) else fail Refusal.unknown_ref
}

// Whether the list has each saved deal that belongs in it, once, and nothing else.
spec fn State.lists_just(self, listed: [(Ref, Deal)], belongs: fn(Ref, Deal) -> Bool) -> Bool {
  has_no_repeats(listed)
    and (every found in listed {
      @deals.row(found.0) is some(saved) and identical(saved, found.1) and belongs(found.0, saved)
    })
    and every ref: Ref {
      if @deals.row(ref) is some(saved) and belongs(ref, saved) {
        any found in listed { found.0 == ref }
      }
    }
}

spec fn has_no_repeats(listed: [(Ref, Deal)]) -> Bool {
  every i in 0..listed.size {
    every j in 0..i { listed[j].0 != listed[i].0 }
  }
}

// Returns a title's contracts and open offers.
fn State.deals_on(self, title: Str) -> List<(Ref, Deal)> {
  claim @lists_just(result, (_, saved) => saved.title == title and saved.stands())

  @deals.all_with_key(it => it.title, title).to_list()
}

// Like `deals_on`, but leaves out an offer whose expiry is due and hasn't been saved yet.
pub fn State.deals_in_force(self, title: Str, now: Moment) -> List<(Ref, Deal)> {
  claim @lists_just(result, (_, saved) => saved.title == title and saved.is_in_force(now))

  var found = @deals_on(title)
  found.retain(((_, deal)) => deal.status.as_of(now) is not :expired)
  found
}

// Like `deals_in_force`, but leaves out the deal with this ref.
fn State.rivals(self, ref: Ref, title: Str, now: Moment) -> List<(Ref, Deal)> {
  claim @lists_just(
    result,
    (other, saved) => other != ref and saved.title == title and saved.is_in_force(now),
  )

  var found = @deals_in_force(title, now)
  found.retain(((other, _)) => other != ref)
  found
}

// Whether the title has an offer whose expiry is due and hasn't been saved yet.
pub fn State.has_expiry_due(self, title: Str, now: Moment) -> Bool {
  claim result == any ref: Ref {
    @deals.row(ref) is some(saved)
      and saved.title == title
      and saved.status is :open(expires)
      and now >= expires
  }

  @deals_on(title).any(((_, deal)) => deal.status.as_of(now) is :expired)
}

// ## What's in the way

// Whether no saved deal is in the way of the wanted grants. A deal is never in its own way, so
// `own` is the ref that they're wanted for. A search has none.
pub spec fn State.is_free(self, own: Ref?, title: Str, wanted: [Terms], now: Moment) -> Bool {
  every other: Ref {
    if own != other and @deals.row(other) is some(saved) {
      not saved.is_in_the_way(title, wanted, now)
    }
  }
}

// Whether the refusal is of this deal's grants, and names just the other deals that are in their
// way.
spec fn State.is_true_refusal(self, refusal: Refusal, own: Ref, deal: Deal, now: Moment) -> Bool {
  refusal is :in_the_way(wanted, blockers)
    and identical(wanted, deal.grants)
    and @lists_just(
      blockers,
      (other, saved) => other != own and saved.is_in_the_way(deal.title, deal.grants, now),
    )
}

// How many grants the title would have, with this deal in place of any that has its ref.
spec fn State.grants_with(self, ref: Ref, deal: Deal, now: Moment) -> Int {
  @rivals(ref, deal.title, now).sum(((_, rival)) => rival.grants.size) + deal.grants.size
}

// The check that a new or amended deal has to pass.
fn State.check_can_stand(self, ref: Ref, deal: Deal, now: Moment) fails Refusal {
  claim if not @is_free(ref, deal.title, deal.grants, now) {
    fails Refusal(refusal) and @is_true_refusal(refusal, ref, deal, now)
  } else if @grants_with(ref, deal, now) > 1_000 {
    fails Refusal.title_full
  } else {
    succeeds
  }

  rivals = @rivals(ref, deal.title, now)
  in_the_way = rivals.filter(((_, rival)) => any_clash(rival.grants, deal.grants))
  if not in_the_way.is_empty() { fail Refusal.in_the_way(deal.grants, in_the_way) }

  grant_count = rivals.sum(((_, rival)) => rival.grants.size) + deal.grants.size
  if grant_count > max_grants_per_title { fail Refusal.title_full }
}
