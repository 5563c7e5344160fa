// The calls of one connection. Most end with their first reply, but a search stays open until
// its last title, and an offer until it ends.
import error
import json
import tasks
import server/saved_state
import ./commands
import ./deals { Deal, Ref }
import ./replies { Reply }
import ./requests { ByRef, CallId, Request, Sign }
import ./searches { Search }
import ./state { database, Refusal, State }
import ./wording { BadTerms }

const max_open_calls = 1_000

// An open offer, and the latest revision that its call has heard.
data Followed { ref: Ref, revision: Int }

pub unique type Calls {
  staff: Text,
  searches: Deque<(CallId, Search)> = Deque(),  // They take turns, from the front.
  offers: Map<CallId, Followed> = Map(),
  offer_changed: saved_state.Watch,  // Make a new one whenever `offers` changes.
}

pub fn Calls.new(staff: Str) -> Calls { Calls { staff, offer_changed: watch_offers(Map()) } }

pub fn Calls.is_open(self, id: CallId) -> Bool {
  @offers.has(id) or @searches.any(((search_id, _)) => search_id == id)
}

pub fn Calls.is_searching(self) -> Bool { not @searches.is_empty() }

// Whether there's something to send without waiting for a request.
pub fn Calls.has_work(self) -> Bool { @is_searching() or @offer_changed.is_due() }

// This is woken when `has_work` may have become true.
pub fn Calls.wake_key(self) -> tasks.Notify { @offer_changed.key }

// ## Starting a call

data TooManyCalls {}

// Starts a call, and returns the line to send at once, which is empty for a search.
pub fn Calls.start(edit self, id: CallId, line: [u8]) -> Text {
  @run(id, requests.parse(line)) catch e {
    reply = match e {
      json.Error(problem) => replies.error(:bad_request, problem.public_message())
      BadTerms(problem) => replies.error(:bad_terms, problem.message)
      TooManyCalls(_) => replies.error(:too_many_calls, "{max_open_calls} calls are open already")
      Refusal(reason) => replies.refusal(reason)
      error.Error(failure) => failed_save(failure)
    }

    replies.last_line(id, reply)
  }
}

fn Calls.run(edit self, id: CallId, request: Request) -> Text {
  // A deal is only signed, withdrawn or voided by a request for just that.
  claim before commands.act(ref, action) {
    match (request, action) {
      (:sign(asked), :sign(revision)) => asked.ref == ref and asked.revision == revision
      (:withdraw(asked), :withdraw) | (:void(asked), :void) => asked.ref == ref
      else => false
    }
  }

  claim before commands.amend(made) { request is :amend(asked) and identical(asked, made) }

  match request {
    :add_title(new) => replies.last_line(id, replies.title(commands.add_title(new.title)))
    :add_contract(contract) => @report(id, contract.ref, commands.add_contract(contract, @staff))
    :offer(offer) => {
      @check_room()
      @report(id, offer.ref, commands.offer(offer, @staff))
    }
    :amend(asked) => replies.last_line(id, deal_reply(asked.ref, commands.amend(asked)))
    :sign(Sign { ref, revision }) => @report(id, ref, commands.act(ref, :sign(revision)))
    :withdraw(ByRef { ref }) => @report(id, ref, commands.act(ref, :withdraw))
    :void(ByRef { ref }) => @report(id, ref, commands.act(ref, :void))
    :follow(ByRef { ref }) => {
      @check_room()
      @report(id, ref, database.state().deal(ref))
    }
    :cancel(target) => @cancel(target.call) + replies.last_line(id, :ok)
    :search(question) => {
      @check_room()
      @searches.push_back((id, searches.start(question)))
      ""
    }
  }
}

// Ends a call, but not its offer, and returns its last line. If it has ended already, there's none.
fn Calls.cancel(edit self, id: CallId) -> Text {
  if not @is_open(id) { return "" }
  @searches.retain(((search_id, _)) => search_id != id)
  if @offers.swap_remove(id) is not none { @offer_changed = watch_offers(@offers) }
  replies.last_line(id, :canceled)
}

fn Calls.check_room(self) {
  if @searches.size + @offers.size >= max_open_calls { fail TooManyCalls {} }
}

fn deal_reply(ref: Ref, deal: Deal) -> Reply {
  replies.deal(ref, database.state().title(deal.title), deal)
}

fn failed_save(failure: error.Error) -> Reply {
  Log.line("can't save a change: {failure}")
  if failure.had_no_effect() { return replies.error(:not_saved, "nothing was saved") }
  replies.error(:maybe_saved, "this may have been saved, so send it again to find out")
}

// ## Offers

// Returns the line that tells a call of its deal. The call stays open if that's an open offer, and
// otherwise it ends. Renewing `offer_changed` reads every open offer, so that's left to the caller.
fn Calls.deal_line(edit self, id: CallId, ref: Ref, deal: Deal) -> Text {
  reply = deal_reply(ref, deal)
  if deal.status is :open(_) {
    @offers[id] = Followed { ref, revision: deal.revision }
    replies.interim_line(id, reply)
  } else {
    @offers.swap_remove(id)
    replies.last_line(id, reply)
  }
}

// Returns a call's first line about its deal.
fn Calls.report(edit self, id: CallId, ref: Ref, deal: Deal) -> Text {
  line = @deal_line(id, ref, deal)
  if @offers.has(id) { @offer_changed = watch_offers(@offers) }
  line
}

// Sends a line for each call whose offer has been amended or has ended, on any connection. They go
// one at a time, since together they can take hundreds of megabytes.
pub fn Calls.report_changes<E>(edit self, send: fn(Text) fails E) fails E {
  if not @offer_changed.is_due() { return }

  for id, followed in copy @offers {
    if not followed.has_news(database.state()) { continue }
    deal = database.state().deals.get(followed.ref) else panic("a deal is never removed")
    send(@deal_line(id, followed.ref, deal))
  }

  @offer_changed = watch_offers(@offers)
}

fn watch_offers(offers: Map<CallId, Followed>) -> saved_state.Watch {
  database.watch(state => offers.any((_, followed) => followed.has_news(state))) catch _ {
    panic("reading rows in memory doesn't fail")
  }
}

fn Followed.has_news(self, state: State) -> Bool {
  state.deals.read(@ref, deal => deal.status is not :open(_) or deal.revision > @revision)
    else panic("a deal is never removed")
}

// ## Searches

// Gives one search its turn, and returns its line. It returns none if the task was canceled.
pub fn Calls.advance_search(edit self) -> Text? {
  require @is_searching()

  var (id, search) = @searches.pop_front() else panic("there's a search")
  reply = try search.next_reply()
  if reply is :done(_) { return replies.last_line(id, reply) }
  @searches.push_back((id, search))
  replies.interim_line(id, reply)
}
