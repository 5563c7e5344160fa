// A search answers one question for some titles, a title at a time. Each title's answer is from the
// moment that its turn comes.
import cores
import time
import ./answers
import ./deals { Deal, Ref }
import ./replies { Reply }
import ./requests { SearchRequest }
import ./state { database, State, Title }
import ./terms { Terms }
import ./wording

// Contracts that cut across each other in every direction multiply the pieces, so this bounds the
// time and memory that one title takes.
const max_pieces = 20_000

// The keys of the titles that are still to come.
type Remaining = all(after: Text?) | listed(Deque<Text>)

pub type Search { question: Terms, remaining: Remaining, answered: Size = 0 }

pub fn start(request: SearchRequest) -> Search {
  question = wording.parse(request.terms, default_start: time.date(Clock.now()))
  names = request.titles else return Search { question, remaining: :all(none) }

  state = database.state()
  var keys = Deque<Text>()
  for key in Set.of(names.map(name => state.find_title(name))) { keys.push_back(key) }
  Search { question, remaining: :listed(keys) }
}

fn Remaining.next(edit self, state: State) -> Text? {
  match edit self {
    :listed(keys) => keys.pop_front()
    :all(after) => {
      key = try state.titles.all().after(after).limit(1).keys().first()
      after = key
      key
    }
  }
}

// Returns the answer for the next title, or else `:done`. It returns none if the task was canceled.
pub fn Search.next_reply(edit self) -> Reply? {
  state = database.state()
  key = @remaining.next(state) else return Reply.done(replies.Done { titles: @answered })
  title = state.title(key)

  deals = state.deals_in_force(key, Clock.now()).sorted_by(((_, deal)) => subtraction_order(deal))
  @answered += 1

  // A title with many deals can take a while, and other connections shouldn't wait for it.
  cores.compute(() => answer(@question, title, deals))
}

// Contracts come first, so that an offer is only named for rights that no contract holds. Then
// broad deals come before narrow ones, or a film deal for all languages would be listed once for
// each language that has a publisher.
fn subtraction_order(deal: Deal) -> (Bool, Int, Int) {
  rights = deal.terms.rights
  (deal.status is :open(_), -rights.languages.count(), -rights.territories.count())
}

fn answer(question: Terms, title: Title, deals: [(Ref, Deal)]) -> Reply {
  pieces = answers.split(question, deals.map(((_, deal)) => deal.terms), max_pieces)
    else return :too_many_pieces(replies.TitleReply { title: title.name })

  :rights(replies.TitleRights {
    title: title.name,
    free: pieces.free.map(rights => wording.describe(Terms { ..question, rights })),
    taken: pieces.taken.map(piece => {
      (ref, deal) = deals[piece.grant]
      replies.taken(Terms { ..question, rights: piece.rights }, ref, deal)
    }),
  })
}
