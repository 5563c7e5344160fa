// Reads an `amend` request, whose meaning depends on the deal that it's for.
import time { Date }
import ./amendments { Amendment, Change }
import ./deals { Deal }
import ./grants { times_held }
import ./requests { Amend, grant_texts }
import ./rights { Right, Rights }
import ./state { amendment_refusal }
import ./wording { BadTerms }

pub fn read_amendment(request: Amend, deal: Deal, now: Moment) -> Amendment {
  claim if succeeds {
    (result.revision, result.hold_seconds) == (request.revision, request.hold_seconds)
      and match result.change {
        :keep => (request.terms, request.grants, request.release) is (none, none, none)
        :replace(wanted) => (request.terms, request.grants) is not (none, none)
          and grants.parse(
            grant_texts(request.terms, request.grants),
            default_start(request, deal, now),
          ) returns asked
          and identical(wanted, asked)
        :release(released) => request.release is some(text)
          and wording.parse(text, default_start(request, deal, now)) returns asked
          and identical(released, asked.rights)
      }
  }

  start = default_start(request, deal, now)
  change: Change = if request.terms is not none or request.grants is not none {
    :replace(grants.parse(grant_texts(request.terms, request.grants), start))
  } else if request.release is some(text) {
    :release(parse_release(text, start))
  } else {
    :keep
  }

  Amendment { revision: request.revision, change, hold_seconds: request.hold_seconds }
}

fn parse_release(text: Str, default_start: Date?) -> Rights fails BadTerms {
  claim if wording.parse(text, default_start) returns terms and terms.is_exclusive {
    succeeds and identical(result, terms.rights)
  } else {
    fails
  }

  terms = wording.parse(text, default_start)
  if not terms.is_exclusive {
    fail BadTerms {
      message: "a release takes rights out of every grant, exclusive or not, so it can't say"
        + " \"non-exclusive\"",
    }
  }

  terms.rights
}

// Returns the day that a missing `from` stands for, or none if the request has to give one. Only an
// amendment that the store would go on to make ever has to. Any other may have been written for an
// earlier revision, and has to be read to see whether it's a repeat.
fn default_start(request: Amend, deal: Deal, now: Moment) -> Date? {
  could_be_made = amendment_refusal(deal, request.revision, request.hold_seconds, now) is none
  first_sent = time.date(deal.made)
  is_start_clear = deal.status is :open(_)
    and deal.grants.all(grant => grant.rights.first_day == first_sent.day_number())
  if could_be_made and not is_start_clear { none } else { first_sent }
}

// In an amendment that the store could make, a missing `from` only ever means the day that all of
// an offer's grants start.
pub proof fn a_missing_start_never_moves_an_offer(request: Amend, deal: Deal, now: Moment) {
  require request.revision == deal.revision and deal.is_in_force(now)
  require deal.status is :open(_) or request.hold_seconds is none

  claim if default_start(request, deal, now) is some(day) {
    deal.status is :open(_)
      and every grant in deal.grants { grant.rights.first_day == day.day_number() }
  }
}

// A release only gives up what its words describe, and non-exclusive terms don't describe a right
// that's held exclusively.
pub proof fn a_release_only_takes_what_it_says(request: Amend, deal: Deal, now: Moment) {
  claim if request.release is some(text)
      and wording.parse(text, default_start(request, deal, now)) returns said
      and read_amendment(request, deal, now) returns amendment
      and deal.amended(amendment, now) returns next {
    every right: Right {
      every is_exclusive: Bool {
        (said.rights.has(right) and (said.is_exclusive or not is_exclusive))
          or times_held(next.grants, right, is_exclusive)
            == times_held(deal.grants, right, is_exclusive)
      }
    }
  }
}
