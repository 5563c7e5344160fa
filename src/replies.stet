// What the server sends, which is one JSON object on each line.
import format { Flat }
import json { Json }
import ./requests { CallId }

pub type Reply = signed_in(SignedIn) | title(TitleReply) | error(ErrorReply)
pub Reply is Json { tag = :member("type") }

pub data SignedIn { staff: Text }
pub data TitleReply { title: Text }

pub type ErrorCode = bad_request | not_saved | maybe_saved
pub data ErrorReply { code: ErrorCode, message: Text }

pub fn error(code: ErrorCode, message: Str) -> Reply { :error(ErrorReply { code, message }) }

data Envelope is Json { id: CallId, reply: Flat<Reply> }

pub fn line(id: CallId, take reply: Reply) -> Text {
  json.encode(Envelope { id, reply: Flat(reply) }) + "\n"
}

pub type ClosingReason = not_signed_in | not_a_call | too_long | timed_out | full | shutdown

// The last line on a connection that the server closes. It belongs to no call.
pub fn closing_line(reason: ClosingReason) -> Text {
  json.object().put("type", "closing").put("reason", reason.name).finish() + "\n"
}
