// A search answers one question for some titles, a title at a time. Each title's answer is from the
// moment that its turn comes.
import cores
import time
import ./answers { Answer }
import ./clashes { Clash }
import ./commands
import ./deals { Deal, Ref }
import ./grants { have_words }
import ./replies { Holder, Reply, TitleRights }
import ./requests { SearchRequest }
import ./rights { Right }
import ./state { database, State, Title }
import ./terms { Terms }
import ./vocabulary { country_count, has_words }
import ./wording

// Contracts that cut across each other in every direction multiply the pieces, so this bounds the
// time and memory that one title takes.
const max_pieces = 20_000

const before_any_deadline: Moment = Moment.epoch()

// The titles that are still to come: those after a key, or those that are listed from `at` on.
// A list is kept as it was spelled, with a newline after each title, so it's smaller than the
// request was. The titles' keys can be far longer.
type Remaining = all(after: Text?) | listed(spellings: Text, at: Size)

pub type Search { question: Terms, remaining: Remaining, answered: Size = 0 }
  claim has_words(@question.rights)

pub fn start(request: SearchRequest) -> Search {
  claim if succeeds {
    last Clock.now returned now
      and wording.parse(request.terms, time.date(now)) returns asked
      and identical(result.question, asked)
  }

  question = wording.parse(request.terms, default_start: time.date(Clock.now()))
  names = request.titles else return Search { question, remaining: :all(none) }

  state = database.state()
  var keys = Set<Text>(), spellings = ""
  for name in names {
    if keys.add(state.find_title(name)) { spellings.add("{name}\n") }
  }

  Search { question, remaining: :listed(spellings, 0) }
}

fn Remaining.next(edit self, state: State) -> Text? {
  match edit self {
    :listed(spellings, at) => {
      if at == spellings.size { return none }
      (name, _) = spellings[at..].cut('\n')
      at += name.size + 1
      state.find_title(name) catch _ { panic("a title is never removed, or given a twin") }
    }
    :all(after) => {
      key = try state.titles.all().after(after).limit(1).keys().first()
      after = key
      key
    }
  }
}

// Returns the answer for the next title, or else `:done`. It returns none if the task was canceled.
pub fn Search.next_reply(edit self) -> Reply? {
  // It's the search's own question that's answered, as of now, and that answer is what's returned.
  claim before look_up(_, key, question, now) {
    identical(question, old @question)
      and ((last now_unless_expiry_due(key) returned some(now))
        or (last commands.wait_for_saves returned saved
          and now == (saved else before_any_deadline)))
  }

  claim identical(@question, old @question)
  claim result is some(:done(_))
    or any look_up(_, _, _, _) returned reply { identical(reply, result) }

  key = @remaining.next(database.state()) else return Reply.done(replies.Done { titles: @answered })
  @answered += 1

  // An offer that's past its deadline may have a signature that's still on its way to the disk. If
  // the disk can't say, the offer keeps its rights.
  now = now_unless_expiry_due(key) else commands.wait_for_saves() else before_any_deadline
  look_up(database.state(), key, @question, now)
}

fn now_unless_expiry_due(key: Str) -> Moment? {
  claim last Clock.now returned now
    and last State.has_expiry_due(_, key, now) returned is_due
    and if is_due { result is none } else { result == now }

  now = Clock.now()
  if database.state().has_expiry_due(key, now) { none } else { now }
}

// Answers the question for one title. It returns none if the task was canceled.
fn look_up(state: State, key: Str, question: Terms, now: Moment) -> Reply? {
  proved require has_words(question.rights)

  // The answer is true of what's saved.
  claim if result is some(:rights(reply)) {
    (state.titles.row(key) is some(title) and reply.title == title.name) and any pieces: Answer {
      puts_into_words(reply, pieces, question)
        and (if state.has_words() { pieces.has_words() })
        and pieces.covers_exactly(question)
        and (every rights in pieces.free {
          state.is_free(none, key, [Terms { ..question, rights }], now)
        })
        and every i, piece in pieces.taken {
          part = Terms { ..question, rights: piece.rights }
          holds_all_of(state, reply.taken[i].held_by, key, part, now)
        }
    }
  }

  // There's always an answer, unless more than six grants are in the way.
  claim result is none | some(:rights(_) | :too_many_pieces(_))
  claim if result is some(:too_many_pieces(_)) {
    clashes.find(state.deals_in_force(key, now), [question]).size > 6
  }

  title = state.title(key)
  deals = state.deals_in_force(key, now)

  // A piece is free if none of those deals is in its way.
  prove every pieces: Answer {
    if every found in deals { pieces.free_can_be_sold(question, found.1.grants) } {
      every rights in pieces.free {
        state.is_free(none, key, [Terms { ..question, rights }], now)
      }
    }
  }

  // A title with many deals can take a while, and other connections shouldn't wait for it.
  reply = try cores.compute(() => answer(question, title, deals))

  // What comes back from the helper thread is `answer`'s result.
  prove reply is :rights(_) | :too_many_pieces(_)
  reply
}

// Whether the reply lists just these pieces, as exclusive or not as the question is.
spec fn puts_into_words(reply: TitleRights, pieces: Answer, question: Terms) -> Bool {
  (reply.free.size, reply.taken.size) == (pieces.free.size, pieces.taken.size)
    and (every i, rights in pieces.free {
      wording.says(reply.free[i], Terms { ..question, rights })
    })
    and every i, piece in pieces.taken {
      wording.says(reply.taken[i].terms, Terms { ..question, rights: piece.rights })
    }
}

// Whether the holder is a contract or an unexpired offer for the title, which stands in the way of
// every right in this part.
spec fn holds_all_of(state: State, holder: Holder, key: Str, part: Terms, now: Moment) -> Bool {
  deal = state.deals.row(holder.ref) else return false
  holder.names(holder.ref, deal)
    and deal.title == key
    and deal.is_in_force(now)
    and blocks_all_of(deal, part)
}

spec fn blocks_all_of(deal: Deal, part: Terms) -> Bool {
  any grant in deal.grants {
    every right: Right {
      if part.rights.has(right) { answers.blocks(grant, part, right) }
    }
  }
}

// Contracts come first, so that an offer is only named for rights that no contract holds. Then
// broad grants come before narrow ones, or a film deal for all languages would be listed once for
// each language that has a publisher.
fn subtraction_order(clash: Clash, deals: [(Ref, Deal)]) -> (Bool, Int, F64) {
  (_, deal) = deals[clash.deal]
  rights = deal.grants[clash.held].rights
  (deal.status is :open(_), -rights.languages.count(), -country_count(rights.territories))
}

fn answer(question: Terms, title: Title, deals: [(Ref, Deal)]) -> Reply {
  proved require has_words(question.rights)

  claim if result is :rights(reply) {
    reply.title == title.name and any pieces: Answer {
      puts_into_words(reply, pieces, question)
        and (if every found in deals { have_words(found.1.grants) } { pieces.has_words() })
        and pieces.covers_exactly(question)
        and (every found in deals { pieces.free_can_be_sold(question, found.1.grants) })
        and every i, piece in pieces.taken {
          any found in deals {
            reply.taken[i].held_by.names(found.0, found.1)
              and blocks_all_of(found.1, Terms { ..question, rights: piece.rights })
          }
        }
    }
  }

  claim result is :rights(_)
    or (result is :too_many_pieces(_) and clashes.find(deals, [question]).size > 6)

  in_the_way = clashes.find(deals, [question]).sorted_by(clash => subtraction_order(clash, deals))
  grants = in_the_way.map(clash => deals[clash.deal].1.grants[clash.held])

  // Sorting loses none of the grants that are in the way.
  prove every at, found in deals {
    every held, grant in found.1.grants {
      if grant.rules_out(question) { in_the_way.has(Clash { deal: at, held, wanted: 0 }) }
    }
  }

  pieces = answers.split(question, grants, max_pieces)
    else return :too_many_pieces(replies.TitleReply { title: title.name })

  // What `split` says of those grants is true of the deals that they came from.
  prove if every found in deals { have_words(found.1.grants) } { pieces.has_words() }
  prove every found in deals { pieces.free_can_be_sold(question, found.1.grants) }
  prove every piece in pieces.taken {
    blocks_all_of(deals[in_the_way[piece.grant].deal].1, Terms { ..question, rights: piece.rights })
  }

  :rights(replies.TitleRights {
    title: title.name,
    free: pieces.free.map(rights => wording.describe(Terms { ..question, rights })),
    taken: pieces.taken.map(piece => {
      (ref, deal) = deals[in_the_way[piece.grant].deal]
      replies.held_part(Terms { ..question, rights: piece.rights }, ref, deal)
    }),
  })
}
