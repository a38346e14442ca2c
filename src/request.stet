// What callers may send. Each request is one JSON object in one datagram.
import format
import json { Json }

pub const max_size = 4096

pub data Request { id: Int?, command: format.Flat<Command> }
pub Request is Json

pub type Command = status(Selection)
pub Command is Json { tag = :member("op") }

pub data Selection { lamps: List<Int>? }

pub type Parsed =
  | valid(id: Int?, command: Command)
  | invalid(id: Int?, reason: Text)
  | not_a_request

pub fn parse(datagram: [u8]) -> Parsed {
  document = json.parse_object(datagram) else return :not_a_request
  if document.member("op") is :missing { return :not_a_request }
  request = json.decode_strict<Request>(datagram) catch e {
    return :invalid(document.at("id").as_int(), e.public_message())
  }

  :valid(request.id, request.command.value)
}
