// Makes every change to the store. A request's command returns only once its change is on disk.
import time
import server/jobs
import server/rules
import ./amend_requests { read_amendment }
import ./deals { Action, Deal, Ref, Status }
import ./grants
import ./names { Name }
import ./requests { AddContract, Amend, grant_texts, Offer }
import ./state { database, Refusal, State, Title }

pub fn add_title(name: Name) -> Title {
  database.change(rules.no_caller(), (state, _) => state.add_title(name))
}

pub fn add_contract(request: AddContract, staff: Str) -> Deal {
  // The deal that goes to the store is the one that was asked for, and it's the store that answers.
  claim before State.add_deal(state, ref, deal, _) {
    ref == request.ref
      and state.is_called(deal.title, request.title)
      and deal.buyer == request.buyer
      and deal.staff == staff
      and (deal.revision, deal.history) is (1, none)
      and deal.status is :signed
      and grants.parse(grant_texts(request.terms, request.grants), none) returns asked
      and identical(deal.grants, asked)
  }

  claim if succeeds {
    any State.add_deal(_, _, _, _) returned saved { identical(saved, result) }
  }

  // An existing contract didn't start today, so it has to say when it did.
  wanted = grants.parse(grant_texts(request.terms, request.grants), default_start: none)
  database.change(rules.no_caller(), (state, tx) => {
    title = state.find_title(request.title)
    deal = Deal {
      title,
      buyer: request.buyer,
      grants: wanted,
      staff,
      made: tx.now,
      status: :signed,
    }

    state.add_deal(request.ref, deal, tx.now)
  })
}

pub fn offer(request: Offer, staff: Str) -> Deal {
  // As for a contract, and it's held for as long as was asked.
  claim before State.add_deal(state, ref, deal, now) {
    ref == request.ref
      and state.is_called(deal.title, request.title)
      and deal.buyer == request.buyer
      and deal.staff == staff
      and (deal.revision, deal.history) is (1, none)
      and deal.status == Status.open(now + Duration.from_seconds(request.hold_seconds))
      and deal.made == (state.deals.row(ref)?.made else now)
      and grants.parse(
        grant_texts(request.terms, request.grants),
        time.date(deal.made),
      ) returns asked
      and identical(deal.grants, asked)
  }

  claim if succeeds {
    any State.add_deal(_, _, _, _) returned saved { identical(saved, result) }
  }

  database.change(rules.no_caller(), (state, tx) => {
    // If an offer is sent again after midnight, "for five years" still means what it did. Only a
    // change can see a first offer that's still being saved.
    first_sent = state.deals.get(request.ref)?.made else tx.now
    wanted =
      grants.parse(grant_texts(request.terms, request.grants), default_start: time.date(first_sent))
    title = state.find_title(request.title)
    status = Status.open(tx.now + Duration.from_seconds(request.hold_seconds))
    deal = Deal { title, buyer: request.buyer, grants: wanted, staff, made: first_sent, status }
    state.add_deal(request.ref, deal, tx.now)
  })
}

pub fn amend(request: Amend) -> Deal {
  // The amendment that goes to the store is the one that was asked for, and the store answers.
  claim before State.amend(state, ref, amendment, now) {
    ref == request.ref
      and state.deals.row(ref) is some(deal)
      and read_amendment(request, deal, now) returns asked
      and identical(amendment, asked)
  }

  claim if succeeds {
    any State.amend(_, _, _, _) returned some(saved) { identical(saved, result) }
  }

  database.change(rules.no_caller(), (state, tx) => {
    state.amend(request.ref, read_amendment(request, state.deal(request.ref), tx.now), tx.now)
  }) else fail Refusal.wrong_status(:expired)
}

pub fn act(ref: Ref, action: Action) -> Deal {
  // An action is only confirmed if the store has left that deal as it asks.
  claim before State.act(_, target, taken, _) { target == ref and taken == action }
  claim if succeeds {
    result.status == action.goal()
      and any State.act(_, _, _, _) returned saved { identical(saved, result) }
  }

  deal = database.change(rules.no_caller(), (state, tx) => state.act(ref, action, tx.now))
  if deal.status != action.goal() { fail Refusal.wrong_status(deal.status) }
  deal
}

// Waits until every change so far is on disk, and returns the time that they reach to, or none if
// they may not be. It writes nothing, so it works on a full disk.
pub fn wait_for_saves() -> Moment? {
  database.change(rules.no_caller(), (_, tx) => some(tx.now)) catch _ { none }
}

// Saves each offer's expiry when its time comes, which ends its calls. It runs until it's canceled.
pub fn expire_offers() {
  jobs.when_due(
    database,
    state => state.deals.times(it => it.expires),
    (state, tx, ref) => state.expire_if_due(ref, tx.now),
  )
}
