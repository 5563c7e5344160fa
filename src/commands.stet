// The requests that change something. Each returns only once its change is on disk.
import time
import server/rules
import ./deals { Action, Deal, Ref }
import ./names { Name }
import ./requests { AddContract, Offer }
import ./state { database, Refusal, Title }
import ./wording

pub fn add_title(name: Name) -> Title {
  database.change(rules.no_caller(), (state, _) => state.add_title(name))
}

pub fn add_contract(request: AddContract, staff: Str) -> Deal {
  // An existing contract didn't start today, so it has to say when it did.
  terms = wording.parse(request.terms, default_start: none)
  database.change(rules.no_caller(), (state, tx) => {
    title = state.find_title(request.title)
    deal = Deal { title, buyer: request.buyer, terms, staff, made: tx.now, status: :signed }
    state.add_deal(request.ref, deal)
  })
}

pub fn offer(request: Offer, staff: Str) -> Deal {
  // If an offer is sent again after midnight, "for five years" still means what it did.
  first_sent = database.state().deals.get(request.ref)?.made else Clock.now()
  terms = wording.parse(request.terms, default_start: time.date(first_sent))
  database.change(rules.no_caller(), (state, _) => {
    title = state.find_title(request.title)
    deal = Deal { title, buyer: request.buyer, terms, staff, made: first_sent, status: :open }
    state.add_deal(request.ref, deal)
  })
}

pub fn act(ref: Ref, action: Action) -> Deal {
  deal = database.change(rules.no_caller(), (state, _) => state.act(ref, action))
  if deal.status != action.goal() { fail Refusal.wrong_status(deal.status) }
  deal
}
