// What the app sends, which is one JSON object on each line.
import format { Flat }
import json { Json }
import ./names { Name }

// The app numbers its calls, and each reply carries its call's number. The limit is the largest
// integer that every JSON reader keeps exactly.
pub type CallId = Int where 0 <= it < 1 << 53

pub type HoldSeconds = Int where 1 <= it <= 366 * 86_400

// Releases can leave a deal with more than this, up to `max_grants` in grants.stet.
const max_grants_per_request = 20

pub type GrantTexts = List<Text> where 1 <= it.size <= max_grants_per_request

pub type Request =
  | add_title(AddTitle)
  | add_contract(AddContract)
  | search(SearchRequest)
  | offer(Offer)
  | amend(Amend)
  | sign(Sign)
  | withdraw(ByRef)
  | void(ByRef)
  | follow(ByRef)
  | cancel(Cancel)

pub Request is Json { tag = :member("op") }

pub data AddTitle { title: Name }

pub data AddContract { ref: Name, title: Name, buyer: Name, terms: Text?, grants: GrantTexts? }
  where (terms is none) != (grants is none), "must have either terms or grants"

pub data Offer {
  ref: Name,
  title: Name,
  buyer: Name,
  terms: Text?,
  grants: GrantTexts?,
  hold_seconds: HoldSeconds,
} where (terms is none) != (grants is none), "must have either terms or grants"

pub data Amend {
  ref: Name,
  revision: Int,
  terms: Text?,
  grants: GrantTexts?,
  release: Text?,
  hold_seconds: HoldSeconds?,
}
  where (terms, grants, release) is (_, none, none) | (none, _, none) | (none, none, _),
    "can only have one of terms, grants and release",
    (terms, grants, release, hold_seconds) is not (none, none, none, none), "has nothing to change"

pub data Sign { ref: Name, revision: Int = 1 }
pub data ByRef { ref: Name }
pub data Cancel { call: CallId }
pub data SearchRequest { terms: Text, titles: List<Name>? }  // With no list, it covers every title.

// `terms` is short for a list of one grant.
pub fn grant_texts(terms: Text?, listed: GrantTexts?) -> GrantTexts {
  require terms is not none or listed is not none

  if terms is some(only) { [only] } else { listed else panic("there's one or the other") }
}

data Call is Json { id: CallId, request: Flat<Request> }
data Numbered is Json { id: CallId }

// Returns none if the line isn't a call at all, so that no reply could refer to it.
pub fn call_id(line: [u8]) -> CallId? { json.try_decode<Numbered>(try line.utf8())?.id }

// The first call on a connection.
pub data SignIn is Json { id: CallId, op: Text, token: Text }

pub fn parse_sign_in(line: [u8]) -> SignIn? {
  call = try json.try_decode<SignIn>(try line.utf8())
  if call.op == "sign_in" { call } else { none }
}

// An unknown field is an error, since ignoring a misspelled one would change the request's meaning.
pub fn parse(line: [u8]) -> Request fails json.Error {
  json.decode_strict<Call>(line).request.value
}
