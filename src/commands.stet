// The requests that change something. Each returns only once its change is on disk.
import time
import server/jobs
import server/rules
import ./amendments { Amendment, Change }
import ./deals { Action, Deal, Ref, Status }
import ./grants { times_held }
import ./names { Name }
import ./requests { AddContract, Amend, grant_texts, Offer }
import ./rights { Right }
import ./state { database, Refusal, State, Title }
import ./wording

pub fn add_title(name: Name) -> Title {
  database.change(rules.no_caller(), (state, _) => state.add_title(name))
}

pub fn add_contract(request: AddContract, staff: Str) -> Deal {
  // The deal that goes to the store is the one that was asked for, and it's the store that answers.
  claim before State.add_deal(state, ref, deal, _) {
    ref == request.ref
      and state.is_called(deal.title, request.title)
      and deal.buyer == request.buyer
      and deal.staff == staff
      and (deal.revision, deal.history) is (1, none)
      and deal.status is :signed
      and grants.parse(grant_texts(request.terms, request.grants), none) returns asked
      and identical(deal.grants, asked)
  }

  claim if succeeds {
    any State.add_deal(_, _, _, _) returned saved { identical(saved, result) }
  }

  // An existing contract didn't start today, so it has to say when it did.
  wanted = grants.parse(grant_texts(request.terms, request.grants), default_start: none)
  database.change(rules.no_caller(), (state, tx) => {
    title = state.find_title(request.title)
    deal = Deal {
      title,
      buyer: request.buyer,
      grants: wanted,
      staff,
      made: tx.now,
      status: :signed,
    }

    state.add_deal(request.ref, deal, tx.now)
  })
}

pub fn offer(request: Offer, staff: Str) -> Deal {
  // As for a contract, and it's held for as long as was asked.
  claim before State.add_deal(state, ref, deal, now) {
    ref == request.ref
      and state.is_called(deal.title, request.title)
      and deal.buyer == request.buyer
      and deal.staff == staff
      and (deal.revision, deal.history) is (1, none)
      and deal.status == Status.open(now + Duration.from_seconds(request.hold_seconds))
      and deal.made == (state.deals.row(ref)?.made else now)
      and grants.parse(
        grant_texts(request.terms, request.grants),
        time.date(deal.made),
      ) returns asked
      and identical(deal.grants, asked)
  }

  claim if succeeds {
    any State.add_deal(_, _, _, _) returned saved { identical(saved, result) }
  }

  database.change(rules.no_caller(), (state, tx) => {
    // If an offer is sent again after midnight, "for five years" still means what it did. Only a
    // change can see a first offer that's still being saved.
    first_sent = state.deals.get(request.ref)?.made else tx.now
    wanted =
      grants.parse(grant_texts(request.terms, request.grants), default_start: time.date(first_sent))
    title = state.find_title(request.title)
    status = Status.open(tx.now + Duration.from_seconds(request.hold_seconds))
    deal = Deal { title, buyer: request.buyer, grants: wanted, staff, made: first_sent, status }
    state.add_deal(request.ref, deal, tx.now)
  })
}

pub fn amend(request: Amend) -> Deal {
  // The amendment that goes to the store is the one that was asked for, and the store answers.
  claim before State.amend(state, ref, amendment, now) {
    ref == request.ref
      and state.deals.row(ref) is some(deal)
      and read_amendment(request, deal, now) returns asked
      and identical(amendment, asked)
  }

  claim if succeeds {
    any State.amend(_, _, _, _) returned some(saved) { identical(saved, result) }
  }

  database.change(rules.no_caller(), (state, tx) => {
    state.amend(request.ref, read_amendment(request, state.deal(request.ref), tx.now), tx.now)
  }) else fail Refusal.wrong_status(:expired)
}

fn read_amendment(request: Amend, deal: Deal, now: Moment) -> Amendment {
  claim if succeeds {
    (result.revision, result.hold_seconds) == (request.revision, request.hold_seconds)
      and match result.change {
        :keep => (request.terms, request.grants, request.release) is (none, none, none)
        :replace(wanted) => (request.terms, request.grants) is not (none, none)
          and grants.parse(
            grant_texts(request.terms, request.grants),
            default_start(request, deal, now),
          ) returns asked
          and identical(wanted, asked)
        :release(released) => request.release is some(text)
          and wording.parse(text, default_start(request, deal, now)) returns asked
          and identical(released, asked.rights)
      }
  }

  start = default_start(request, deal, now)
  change: Change = if request.terms is not none or request.grants is not none {
    :replace(grants.parse(grant_texts(request.terms, request.grants), start))
  } else if request.release is some(text) {
    :release(grants.parse_release(text, start))
  } else {
    :keep
  }

  Amendment { revision: request.revision, change, hold_seconds: request.hold_seconds }
}

// Only an amendment that could be made ever has to say when it starts. Any other may have been
// written for an earlier revision, and has to be read to see whether it's a repeat.
fn default_start(request: Amend, deal: Deal, now: Moment) -> time.Date? {
  could_be_made = request.revision == deal.revision
    and deal.status.as_of(now).can_be_amended(has_hold: request.hold_seconds is not none)
  first_sent = time.date(deal.made)
  is_start_clear = deal.status is :open(_)
    and deal.grants.all(grant => grant.rights.first_day == first_sent.day_number())
  if could_be_made and not is_start_clear { none } else { first_sent }
}

// In an amendment that the store could make, a missing `from` only ever means the day that all of
// an offer's grants start.
pub proof fn a_missing_start_never_moves_an_offer(request: Amend, deal: Deal, now: Moment) {
  require request.revision == deal.revision and deal.is_in_force(now)
  require deal.status is :open(_) or request.hold_seconds is none

  claim if default_start(request, deal, now) is some(day) {
    deal.status is :open(_)
      and every grant in deal.grants { grant.rights.first_day == day.day_number() }
  }
}

// A release only gives up what its words describe, and non-exclusive terms don't describe a right
// that's held exclusively.
pub proof fn a_release_only_takes_what_it_says(request: Amend, deal: Deal, now: Moment) {
  claim if request.release is some(text)
      and wording.parse(text, default_start(request, deal, now)) returns said
      and read_amendment(request, deal, now) returns amendment
      and deal.amended(amendment, now) returns next {
    every right: Right {
      every is_exclusive: Bool {
        (said.rights.has(right) and (said.is_exclusive or not is_exclusive))
          or times_held(next.grants, right, is_exclusive)
            == times_held(deal.grants, right, is_exclusive)
      }
    }
  }
}

pub fn act(ref: Ref, action: Action) -> Deal {
  // An action is only confirmed if the store has left that deal as it asks.
  claim before State.act(_, target, taken, _) { target == ref and taken == action }
  claim if succeeds {
    result.status == action.goal()
      and any State.act(_, _, _, _) returned saved { identical(saved, result) }
  }

  deal = database.change(rules.no_caller(), (state, tx) => state.act(ref, action, tx.now))
  if deal.status != action.goal() { fail Refusal.wrong_status(deal.status) }
  deal
}

// Waits until every change so far is on disk, and returns the time that they reach to, or none if
// they may not be. It writes nothing, so it works on a full disk.
pub fn wait_for_saves() -> Moment? {
  database.change(rules.no_caller(), (_, tx) => some(tx.now)) catch _ { none }
}

// Saves each offer's expiry when its time comes, which ends its calls. It runs until it's canceled.
pub fn expire_offers() {
  jobs.when_due(
    database,
    state => state.deals.times(it => it.expires),
    (state, tx, ref) => state.expire_if_due(ref, tx.now),
  )
}
