// The messages that clients and the server exchange. Each is one line of JSON.
import json { Json }

// The client chooses an id for each request, and the replies carry it.
pub type Id = Text where 1 <= it.size <= 200
pub data Subject { id: Id }

pub type Request = | ping(Subject)
pub Request is Json { tag = :member("type") }

pub type Reply = pong(Subject) | refused(Refusal) | goodbye(Goodbye)
pub Reply is Json { tag = :member("type") }

// A request that's refused changes nothing.
pub data Refusal { id: Text?, code: RefusalCode, message: Text }
pub type RefusalCode = | invalid

pub data Goodbye { reason: GoodbyeReason }
pub type GoodbyeReason = not_json | line_too_long | idle | full | shutting_down

// The client may be speaking some other protocol.
pub data NotJson {}

pub fn parse(line: [u8]) -> Request {
  message = json.parse(line) catch _ { fail NotJson {} }
  json.decode_strict<Request>(line) catch e {
    fail Refusal { id: message.at("id").as_text(), code: :invalid, message: e.public_message() }
  }
}

pub fn Reply.line(self) -> Text { "{json.encode(self)}\n" }
