// Reads a datagram, which holds `TAG VERB ARGUMENTS` and then spaces as padding.
import codec
import ./elevators { Condition, Mark }
import ./ids { Id, is_printable }

// The sender chooses a tag, and the reply repeats it.
pub type Tag = Text where 1 <= it.size <= 16 and is_printable(it)

// No reply has one of these as its second word, so two servers can't keep answering each other.
pub table Verb | word: Str {
  status       | "STATUS"
  mark         | "MARK"
}

pub data Envelope { tag: Tag, verb: Verb, arguments: List<Text> }

pub type Request = status(elevator: Id) | mark(elevator: Id, mark: Mark, signature: List<u8>)

// `part` is the name of what's missing or malformed.
pub data BadRequest { part: Text }

// Returns none if the datagram isn't in this protocol.
pub fn open(datagram: [u8]) -> Envelope? {
  words: List<Text> = datagram.words().map(word => word.utf8_lossy())
  [tag, verb, ..] = words[..] else return none
  Envelope {
    tag: try Tag.of(tag),
    verb: try Verb.all.first_where(known => known.word == verb),
    arguments: copy words[2..],
  }
}

pub fn parse(envelope: Envelope) -> Request {
  match (envelope.verb, envelope.arguments[..]) {
    (:status, [elevator]) => :status(parse_id(elevator, "elevator"))
    (:mark, [elevator, condition, number, signature]) => :mark(
      parse_id(elevator, "elevator"),
      parse_mark(condition, number) else fail BadRequest { part: "mark" },
      codec.from_hex(signature) else fail BadRequest { part: "signature" },
    )
    else => fail BadRequest { part: "arguments" }
  }
}

fn parse_mark(condition: Str, number: Str) -> Mark? {
  Mark {
    condition: try Condition.from_name(condition),
    number: try Size.of(try number.parse_digits(10)),
  }
}

fn parse_id(word: Str, part: Str) -> Id { Id.of(word) else fail BadRequest { part } }
