// Reads a datagram, which holds `TAG VERB ARGUMENTS` and then spaces as padding.
import codec
import ./access { Limits }
import ./elevators { Condition, Mark, Stamp }
import ./ids { Id, is_printable }
import ./styles { Style }
import ./town { Cobbles, Incline, Millimeters, Percent, Slope }

pub const max_tag_size = 16
const limit_count = 6

// The sender chooses a tag, and the reply repeats it.
pub type Tag = Text where 1 <= it.size <= max_tag_size and is_printable(it)

// No reply has one of these as its second word, so two servers can't keep answering each other.
pub table Verb | word: Str {
  route        | "ROUTE"
  guide        | "GUIDE"
  status       | "STATUS"
  mark         | "MARK"
}

pub data Envelope { tag: Tag, verb: Verb, arguments: List<Text> }

pub data RouteRequest { style: Style, from: Id, to: Id, limits: Limits }

pub type Request =
  | route(RouteRequest)
  | status(elevator: Id)
  | mark(elevator: Id, mark: Mark, seen: Stamp?, signature: List<u8>)

// `part` is the name of what's missing or malformed.
pub data BadRequest { part: Text } where part.size <= 16

// There's one word for each limit, with just its figure, and there are no other words.
spec fn gives_limits(words: [Text], limits: Limits) -> Bool {
  words.size == 6
    and gives_slope(words, "slope_up", limits.up.slope)
    and gives_slope(words, "slope_down", limits.down.slope)
    and gives_millimeters(words, "curb_up", limits.up.curb)
    and gives_millimeters(words, "curb_down", limits.down.curb)
    and gives_millimeters(words, "width", limits.width)
    and words.has(match limits.cobbles {
      :absent => "cobbles=none"
      :flat => "cobbles=flat"
      :rough => "cobbles=rough"
    })
}

spec fn gives_slope(words: [Text], name: Str, slope: Percent) -> Bool {
  any figure: Text {
    words.has("{name}={figure}") and Percent.read(figure) == slope
  }
}

spec fn gives_millimeters(words: [Text], name: Str, millimeters: Int) -> Bool {
  any figure: Text {
    words.has("{name}={figure}") and figure.parse_digits(10) == millimeters
  }
}

// Returns none if the datagram isn't in this protocol.
pub fn open(datagram: [u8]) -> Envelope? {
  words: List<Text> = datagram.words().map(word => word.utf8_lossy())
  [tag, verb, ..] = words[..] else return none
  Envelope {
    tag: try Tag.of(tag),
    verb: try Verb.all.first_where(known => known.word == verb),
    arguments: copy words[2..],
  }
}

pub fn parse(envelope: Envelope) -> Request {
  // A route is for the two places that were named, in that order, and for the limits after them.
  claim if succeeds and result is :route(request) {
    envelope.arguments[..] is [from, to, ..]
      and request.from == from
      and request.to == to
      and gives_limits(envelope.arguments[2..], request.limits)
  }

  // ROUTE and GUIDE each get their own style of directions.
  claim if succeeds and result is :route(request) {
    envelope.verb.word == if request.style is :by_street { "GUIDE" } else { "ROUTE" }
  }

  // A signature is checked against the mark written out again, so that has to give the same words.
  claim if succeeds and result is :mark(elevator, mark, seen, _) {
    envelope.verb is :mark
      and envelope.arguments[..] is [id, condition, number, ..]
      and id == elevator
      and condition == mark.condition.name
      and number == "{mark.number}"
      and match mark.condition {
        :open =>
          envelope.arguments[..] is [_, _, _, stamp, _] and seen is some(quoted) and quoted == stamp
        :closed => envelope.arguments.size == 4 and seen is none
      }
  }

  match (envelope.verb, envelope.arguments[..]) {
    (:route | :guide, [from, to, ..]) => :route(RouteRequest {
      style: if envelope.verb is :guide { :by_street } else { :by_segment },
      from: parse_id(from, "from"),
      to: parse_id(to, "to"),
      limits: parse_limits(envelope.arguments[2..]),
    })
    (:status, [elevator]) => :status(parse_id(elevator, "elevator"))
    (:mark, [elevator, "open", number, stamp, signature]) => :mark(
      parse_id(elevator, "elevator"),
      parse_mark("open", number) else fail BadRequest { part: "mark" },
      some(Stamp.of(stamp) else fail BadRequest { part: "mark" }),
      parse_signature(signature),
    )
    (:mark, [elevator, condition, number, signature]) if condition != "open" => :mark(
      parse_id(elevator, "elevator"),
      parse_mark(condition, number) else fail BadRequest { part: "mark" },
      none,
      parse_signature(signature),
    )
    else => fail BadRequest { part: "arguments" }
  }
}

// Each limit has to be given exactly once, as `name=value`. There are no defaults, and a limit that
// we don't know is refused, since ignoring it would relax it.
fn parse_limits(words: [Text]) -> Limits {
  claim if succeeds { gives_limits(words, result) }

  limits = Limits {
    up: Incline {
      slope: parse_slope(words, "slope_up"),
      curb: parse_millimeters(words, "curb_up"),
    },
    down: Incline {
      slope: parse_slope(words, "slope_down"),
      curb: parse_millimeters(words, "curb_down"),
    },
    width: parse_millimeters(words, "width"),
    cobbles: Cobbles.from_word(value_of(words, "cobbles")) else fail BadRequest { part: "cobbles" },
  }

  if words.size != limit_count { fail BadRequest { part: "arguments" } }
  limits
}

fn value_of(words: [Text], name: Str) -> Text {
  claim if succeeds { words.has("{name}={result}") }

  for word in words {
    (key, value) = word.cut('=')
    if key == name and value is some(text) { return text }
  }

  fail BadRequest { part: name }
}

fn parse_slope(words: [Text], name: Str) -> Slope {
  percent = Percent.read(value_of(words, name)) else fail BadRequest { part: name }
  Slope.of(percent) else fail BadRequest { part: name }
}

fn parse_millimeters(words: [Text], name: Str) -> Millimeters {
  value_of(words, name).parse_digits(10) else fail BadRequest { part: name }
}

fn parse_mark(condition: Str, number: Str) -> Mark? {
  mark = Mark {
    condition: try Condition.from_name(condition),
    number: try Size.of(try number.parse_digits(10)),
  }

  if number == "{mark.number}" { mark } else { none }
}

fn parse_signature(word: Str) -> List<u8> {
  codec.from_hex(word) else fail BadRequest { part: "signature" }
}

fn parse_id(word: Str, part: Str) -> Id { Id.of(word) else fail BadRequest { part } }
