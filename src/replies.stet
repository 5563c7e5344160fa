// What the server sends, which is one JSON object on each line.
import format { Flat }
import json { Json }
import ./clashes
import ./deals { Deal, Ref }
import ./requests { CallId }
import ./rights { Right, Rights }
import ./state { Refusal, Title }
import ./terms { Terms }
import ./vocabulary { has_words }
import ./wording

pub type Reply =
  | signed_in(SignedIn)
  | title(TitleReply)
  | deal(DealReply)
  | refused(Refused)
  | rights(TitleRights)
  | too_many_pieces(TitleReply)
  | done(Done)
  | canceled
  | ok
  | error(ErrorReply)

pub Reply is Json { tag = :member("type") }

pub data SignedIn { staff: Text }
pub data TitleReply { title: Text }

pub fn title(saved: Title) -> Reply { :title(TitleReply { title: saved.name }) }

pub data DealReply {
  ref: Text,
  title: Text,
  buyer: Text,
  terms: Text?,         // if it has one grant
  grants: List<Text>?,  // if it has more
  staff: Text,
  status: Text,
  revision: Int,
  expires: Moment?,
}

spec fn DealReply.says(self, grants: [Terms]) -> Bool {
  match (@terms, @grants) {
    (some(text), none) => grants.size == 1 and wording.says(text, grants[0])
    (none, some(texts)) => texts.size == grants.size
      and grants.size > 1
      and every i, grant in grants { wording.says(texts[i], grant) }
    else => false
  }
}

pub fn deal(ref: Ref, book: Title, saved: Deal) -> Reply {
  claim result is :deal(reply)
    and (reply.ref, reply.title, reply.buyer, reply.staff)
      == (ref, book.name, saved.buyer, saved.staff)
    and reply.says(saved.grants)
    and reply.revision == saved.revision
    and (reply.status, reply.expires) == (saved.status.word(), saved.status.deadline())

  texts = saved.grants.map(grant => wording.describe(grant))
  :deal(DealReply {
    ref,
    title: book.name,
    buyer: saved.buyer,
    terms: if texts is [only] { only } else { none },
    grants: if texts.size > 1 { texts } else { none },
    staff: saved.staff,
    status: saved.status.word(),
    revision: saved.revision,
    expires: saved.status.deadline(),
  })
}

// A part of what was asked for, and the deal that holds it.
pub data HeldPart { terms: Text, held_by: Holder }
pub data Holder { kind: Kind, ref: Text, buyer: Text, staff: Text, expires: Moment? }
pub type Kind = contract | offer

// Whether this names the deal, and says truly what kind it is, whose it is and when it expires.
pub spec fn Holder.names(self, ref: Ref, deal: Deal) -> Bool {
  (@ref, @buyer, @staff) == (ref, deal.buyer, deal.staff) and match deal.status {
    :open(expires) => @kind is :offer and @expires == expires
    else => @kind is :contract and @expires is none
  }
}

pub fn held_part(part: Terms, ref: Ref, holder: Deal) -> HeldPart {
  claim wording.says(result.terms, part) and result.held_by.names(ref, holder)

  expires = holder.status.deadline()
  kind: Kind = if expires is not none { :offer } else { :contract }
  held_by = Holder { kind, ref, buyer: holder.buyer, staff: holder.staff, expires }
  HeldPart { terms: wording.describe(part), held_by }
}

pub data TitleRights { title: Text, free: List<Text>, taken: List<HeldPart> }
pub data Done { titles: Int }
pub data Refused { in_the_way: List<HeldPart> }

// Whether this names the blocker, and gives just the wanted rights that its grant has.
spec fn HeldPart.is_overlap_of(self, wanted: Terms, held: Terms, ref: Ref, blocker: Deal) -> Bool {
  @held_by.names(ref, blocker) and any part: Rights {
    wording.says(@terms, Terms { ..wanted, rights: part })
      and (if has_words(wanted.rights) and has_words(held.rights) { has_words(part) })
      and every right: Right {
        part.has(right) == (wanted.rights.has(right) and held.rights.has(right))
      }
  }
}

pub fn refusal(reason: Refusal) -> Reply {
  // There's one entry for each pair of a wanted grant and a held one that clash.
  claim if reason is :in_the_way(wanted, blockers) {
    result is :refused(Refused { in_the_way })
      and in_the_way.size == clashes.find(blockers, wanted).size
      and every i, clash in clashes.find(blockers, wanted) {
        (ref, blocker) = blockers[clash.deal]
        in_the_way[i].is_overlap_of(wanted[clash.wanted], blocker.grants[clash.held], ref, blocker)
      }
  }

  match reason {
    :in_the_way(wanted, blockers) => refused(wanted, blockers)
    :unknown_title(name) => error(:unknown_title, "there's no title called \"{name}\"")
    :blank_title => error(:bad_request, "a title needs more than spaces and invisible characters")
    :unclear_title(twins) => {
      names = twins.map(twin => "\"{twin.name}\"")
      error(:bad_request, "this title could be {names.join(" or ")}, so spell it as it was added")
    }
    :unknown_ref => error(:unknown_ref, "no deal has this ref")
    :wrong_status(status) => error(:wrong_status, "this deal is {status.word()}")
    :stale_revision(current) => error(:stale_revision, "this deal is at revision {current}")
    :ref_in_use => error(:ref_in_use, "another deal has this ref")
    :title_full => error(:title_full, "this title would have more grants than it can hold")
  }
}

fn refused(wanted: [Terms], blockers: [(Ref, Deal)]) -> Reply {
  in_the_way = clashes.find(blockers, wanted).map(clash => {
    (ref, blocker) = blockers[clash.deal]
    grant = wanted[clash.wanted]
    overlap = grant.rights.intersection(blocker.grants[clash.held].rights)
    held_part(Terms { ..grant, rights: overlap }, ref, blocker)
  })

  :refused(Refused { in_the_way })
}

pub type ErrorCode =
  | bad_request
  | bad_terms
  | unknown_title
  | unknown_ref
  | ref_in_use
  | wrong_status
  | stale_revision
  | title_full
  | too_many_calls
  | not_saved
  | maybe_saved

pub data ErrorReply { code: ErrorCode, message: Text }

pub fn error(code: ErrorCode, message: Str) -> Reply { :error(ErrorReply { code, message }) }

data Envelope is Json { id: CallId, more: Bool?, reply: Flat<Reply> }

// A reply that ends its call.
pub fn last_line(id: CallId, take reply: Reply) -> Text {
  json.encode(Envelope { id, more: none, reply: Flat(reply) }) + "\n"
}

// A reply that leaves its call open.
pub fn interim_line(id: CallId, take reply: Reply) -> Text {
  json.encode(Envelope { id, more: true, reply: Flat(reply) }) + "\n"
}

pub type ClosingReason =
  | not_signed_in
  | not_a_call
  | id_in_use
  | too_long
  | timed_out
  | full
  | shutdown

// The last line on a connection that the server closes. It belongs to no call.
pub fn closing_line(reason: ClosingReason) -> Text {
  json.object().put("type", "closing").put("reason", reason.name).finish() + "\n"
}
