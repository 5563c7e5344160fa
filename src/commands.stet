// The requests that change something. Each returns its reply only once the change is on disk.
import error
import server/rules
import ./deals { Deal }
import ./replies { Reply, TitleReply }
import ./requests { AddContract, AddTitle }
import ./state { database }
import ./wording

pub fn add_title(request: AddTitle) -> Reply fails error.Error {
  title = database.change(rules.no_caller(), (state, _) => state.add_title(request.title))
  :title(TitleReply { title: title.name })
}

pub fn add_contract(request: AddContract, staff: Str) -> Reply {
  // An existing contract didn't start today, so it has to say when it did.
  terms = wording.parse(request.terms, default_start: none)
  saved = database.change(rules.no_caller(), (state, tx) => {
    title = state.find_title(request.title)
    state.add_deal(request.ref, Deal { title, buyer: request.buyer, terms, staff, made: tx.now })
  })

  replies.deal(request.ref, database.state().title(saved.title), saved)
}
