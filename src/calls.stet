// The calls of one connection. Most end with their first reply, but a search stays open.
import error
import json
import ./commands
import ./replies { Reply }
import ./requests { CallId, Request }
import ./searches { Search }
import ./state { Refusal }
import ./wording { BadTerms }

const max_open_calls = 1_000

pub type Calls {
  staff: Text,
  searches: Deque<(CallId, Search)> = Deque(),  // They take turns, from the front.
}

pub fn Calls.new(staff: Str) -> Calls { Calls { staff } }

pub fn Calls.is_open(self, id: CallId) -> Bool {
  @searches.any(((search_id, _)) => search_id == id)
}

pub fn Calls.is_searching(self) -> Bool { not @searches.is_empty() }

data TooManyCalls {}

// Starts a call, and returns the line to send at once, which is empty for a search.
pub fn Calls.start(edit self, id: CallId, line: [u8]) -> Text {
  @run(id, requests.parse(line)) catch e {
    reply = match e {
      json.Error(problem) => replies.error(:bad_request, problem.public_message())
      BadTerms(problem) => replies.error(:bad_terms, problem.message)
      TooManyCalls(_) => replies.error(:too_many_calls, "{max_open_calls} calls are open already")
      Refusal(reason) => replies.refusal(reason)
      error.Error(failure) => failed_save(failure)
    }

    replies.last_line(id, reply)
  }
}

fn Calls.run(edit self, id: CallId, request: Request) -> Text {
  match request {
    :add_title(title) => replies.last_line(id, commands.add_title(title))
    :add_contract(contract) => replies.last_line(id, commands.add_contract(contract, @staff))
    :search(question) => {
      @check_room()
      @searches.push_back((id, searches.start(question)))
      ""
    }
  }
}

fn Calls.check_room(self) {
  if @searches.size >= max_open_calls { fail TooManyCalls {} }
}

fn failed_save(failure: error.Error) -> Reply {
  Log.line("can't save a change: {failure}")
  if failure.had_no_effect() { return replies.error(:not_saved, "nothing was saved") }
  replies.error(:maybe_saved, "this may have been saved, so send it again to find out")
}

// Gives one search its turn, and returns its line. It returns none if the task was canceled.
pub fn Calls.advance_search(edit self) -> Text? {
  require @is_searching()

  var (id, search) = @searches.pop_front() else panic("there's a search")
  reply = try search.next_reply()
  if reply is :done(_) { return replies.last_line(id, reply) }
  @searches.push_back((id, search))
  replies.interim_line(id, reply)
}
