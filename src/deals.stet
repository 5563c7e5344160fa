// A deal grants one buyer some of the rights to one title. It's either an offer or a contract.
import server/store
import ./amendments { Amendment }
import ./grants { Grants }
import ./terms { Terms }

// The agency's own reference for a deal. No two deals have the same one.
pub type Ref = Text

// An offer is `open` until it's signed, withdrawn or expired. A contract is a deal that's `signed`,
// until it's voided.
pub type Status = open(expires: Moment) | signed | withdrawn | expired | voided

pub table Status.word(self) -> Str {
  :open(_)   => "open"
  :signed    => "signed"
  :withdrawn => "withdrawn"
  :expired   => "expired"
  :voided    => "voided"
}

pub fn Status.deadline(self) -> Moment? {
  if self is :open(expires) { expires } else { none }
}

pub type Action = sign(revision: Int) | withdraw | void

pub data Deal {
  title: Text,  // its `title_key`
  buyer: Text,
  grants: Grants,
  staff: Text,  // who sent it
  made: Moment,
  status: Status,
  revision: Int = 1,
  history: History? = none,  // once it has been amended
}

// What it takes to recognize a request that's sent again.
pub data History { first_grants: Grants, last_amendment: Amendment }

pub Deal is store.Row {
  version = 2
  fn upgrade(take old: DealV1) -> Deal {
    Deal {
      title: old.title,
      buyer: old.buyer,
      grants: [old.terms],
      staff: old.staff,
      made: old.made,
      status: old.status,
    }
  }
}

// A deal as it was saved when each had just one grant.
data DealV1 { title: Text, buyer: Text, terms: Terms, staff: Text, made: Moment, status: Status }
pub DealV1 is store.Row

// Whether the deal holds its rights.
pub fn Deal.stands(self) -> Bool { @status is :open(_) | :signed }

// Whether it's a contract, or an offer that's open and not yet at its deadline.
pub spec fn Deal.is_in_force(self, now: Moment) -> Bool {
  @status is :signed or (@status is :open(expires) and now < expires)
}

// Whether it's a contract or an open offer for this title, with a right that it can't share with
// the wanted grants.
pub spec fn Deal.holds_against(self, title: Str, wanted: [Terms]) -> Bool {
  @status is :open(_) | :signed and @title == title and any held in @grants {
    any grant in wanted { held.rules_out(grant) }
  }
}

// Searches, new deals and amendments are all judged by this. An offer is in nobody's way from its
// deadline on.
pub spec fn Deal.is_in_the_way(self, title: Str, wanted: [Terms], now: Moment) -> Bool {
  @is_in_force(now) and @holds_against(title, wanted)
}

pub fn Deal.first_grants(self) -> Grants { @history?.first_grants else @grants }

// Whether both are the same request, as when the app sends one again after a lost reply. The deal
// may have been amended or have ended since, but an offer's ref can't be sent as a contract unless
// it has been signed.
pub fn Deal.is_repeat_of(self, earlier: Deal) -> Bool {
  @title == earlier.title
    and @buyer == earlier.buyer
    and (grants.are_same(@grants, earlier.first_grants())
      or grants.are_same(@grants, earlier.grants))
    and (@status is :open(_) or earlier.status is :signed | :voided)
}

// Only an open offer has a hold to change.
pub fn Status.can_be_amended(self, has_hold: Bool) -> Bool {
  self is :open(_) or (self is :signed and not has_hold)
}

// Returns the deal's next revision.
pub fn Deal.amended(self, amendment: Amendment, now: Moment) -> Deal {
  claim fails
    == (amendment.change is :release(released) and not grants.can_release(@grants, released))
  claim if succeeds {
    result.revision == @revision + 1 and match amendment.change {
      :keep => identical(result.grants, @grants)
      :replace(wanted) => identical(result.grants, wanted)
      :release(released) => grants.is_remainder(result.grants, @grants, released)
    }
  }

  claim if succeeds {
    result.status == match amendment.hold_seconds {
      some(seconds) => Status.open(now + Duration.from_seconds(seconds))
      none => @status
    }
  }

  held_until = amendment.hold_seconds.map(seconds => now + Duration.from_seconds(seconds))
  Deal {
    ..self,
    grants: amendment.change.applied_to(@grants),
    status: if held_until is some(deadline) { :open(deadline) } else { @status },
    revision: @revision + 1,
    history: History { first_grants: @first_grants(), last_amendment: amendment },
  }
}

// Whether this is the amendment that made the current revision.
pub fn Deal.was_last_amended_by(self, amendment: Amendment) -> Bool {
  @history is some(history) and amendment.is_repeat_of(history.last_amendment)
}

pub table Action.goal(self) -> Status {
  :sign(_)  => :signed
  :withdraw => :withdrawn
  :void     => :voided
}

// An offer is expired from its deadline on, whether or not that has been saved yet.
pub fn Status.as_of(self, now: Moment) -> Status {
  if self is :open(expires) and now >= expires { :expired } else { self }
}

// Only an open offer can be signed or withdrawn, and only a contract can be voided. Any other deal
// stays as it is.
pub fn Status.after(self, action: Action, now: Moment) -> Status {
  claim result == match (self, action) {
    (:open(expires), _) if now >= expires => Status.expired
    (:open(_), :sign(_)) => Status.signed
    (:open(_), :withdraw) => Status.withdrawn
    (:signed, :void) => Status.voided
    else => self
  }

  current = @as_of(now)
  applies = match action {
    :sign(_) | :withdraw => current is :open(_)
    :void => current is :signed
  }

  if applies { action.goal() } else { current }
}

// An offer or a contract is a repeat of the deal that it made, whatever becomes of that deal.
pub proof fn a_request_can_always_be_sent_again(
  request: Deal,
  saved: Deal,
  action: Action,
  now: Moment,
) {
  claim if request.status is :open(_) | :signed { request.is_repeat_of(request) }
  claim if request.is_repeat_of(saved) {
    request.is_repeat_of(Deal { ..saved, status: saved.status.after(action, now) })
      and request.is_repeat_of(Deal { ..saved, status: saved.status.as_of(now) })
  }
}

// The request that made a deal is still a repeat after any amendment, and so is that amendment.
pub proof fn an_amendment_keeps_repeats(
  request: Deal,
  saved: Deal,
  amendment: Amendment,
  now: Moment,
) {
  require saved.status.can_be_amended(amendment.hold_seconds is not none)
  claim if saved.amended(amendment, now) returns next {
    next.was_last_amended_by(amendment)
      and if request.is_repeat_of(saved) and grants.are_same(request.grants, saved.first_grants()) {
        request.is_repeat_of(next)
      }
  }
}
