// Reads a datagram, which holds `TAG VERB ARGUMENTS` and then spaces as padding.
import codec
import ./access { Limits }
import ./elevators { Action, MarkRequest, Stamp }
import ./ids { Id, is_printable }
import ./operators { SignedMark }
import ./styles { Style }
import ./town { Cobbles, Incline, Millimeters, Percent, Slope }

pub const max_tag_size = 16
const limit_count = 6

// The sender chooses a tag, and the reply repeats it.
pub type Tag = Text where 1 <= it.size <= max_tag_size and is_printable(it)

// No reply has one of these as its second word, so two servers can't keep answering each other.
pub table Verb | word: Str {
  route        | "ROUTE"
  guide        | "GUIDE"
  status       | "STATUS"
  mark         | "MARK"
}

pub data Envelope { tag: Tag, verb: Verb, arguments: List<Text> }

pub data RouteRequest { style: Style, from: Id, to: Id, limits: Limits }

pub type Request = route(RouteRequest) | status(elevator: Id) | mark(SignedMark)

// `part` is the name of what's missing or malformed.
pub data BadRequest { part: Text } where part.size <= 16

// There's one word for each limit, with just its figure, and there are no other words.
spec fn gives_limits(words: [Text], limits: Limits) -> Bool {
  words.size == 6
    and gives_slope(words, "slope_up", limits.up.slope)
    and gives_slope(words, "slope_down", limits.down.slope)
    and gives_millimeters(words, "curb_up", limits.up.curb)
    and gives_millimeters(words, "curb_down", limits.down.curb)
    and gives_millimeters(words, "width", limits.width)
    and words.has(match limits.cobbles {
      :absent => "cobbles=none"
      :flat => "cobbles=flat"
      :rough => "cobbles=rough"
    })
}

spec fn gives_slope(words: [Text], name: Str, slope: Percent) -> Bool {
  any figure: Text {
    words.has("{name}={figure}") and Percent.read(figure) == slope
  }
}

spec fn gives_millimeters(words: [Text], name: Str, millimeters: Int) -> Bool {
  any figure: Text {
    words.has("{name}={figure}") and figure.parse_digits(10) == millimeters
  }
}

// A signature is checked against the mark written out again, so that has to give the same words.
spec fn gives_mark(words: [Text], request: MarkRequest) -> Bool {
  words is [id, condition, number, ..]
    and id == request.elevator
    and number == "{request.number}"
    and match request.action {
      :open(seen) => condition == "open" and words is [_, _, _, stamp, _] and stamp == seen
      :close => condition == "closed" and words.size == 4
    }
}

// Returns none if the datagram isn't in this protocol.
pub fn open(datagram: [u8]) -> Envelope? {
  words: List<Text> = datagram.words().map(word => word.utf8_lossy())
  [tag, verb, ..] = words[..] else return none
  Envelope {
    tag: try Tag.of(tag),
    verb: try Verb.all.first_where(known => known.word == verb),
    arguments: copy words[2..],
  }
}

pub fn parse(envelope: Envelope) -> Request {
  // A route is for the two places that were named, in that order, and for the limits after them.
  claim if succeeds and result is :route(request) {
    envelope.arguments[..] is [from, to, ..]
      and request.from == from
      and request.to == to
      and gives_limits(envelope.arguments[2..], request.limits)
  }

  // ROUTE and GUIDE each get their own style of directions.
  claim if succeeds and result is :route(request) {
    envelope.verb.word == if request.style is :by_street { "GUIDE" } else { "ROUTE" }
  }

  claim if succeeds and result is :mark(signed) {
    envelope.verb is :mark and gives_mark(envelope.arguments, signed.request)
  }

  match (envelope.verb, envelope.arguments[..]) {
    (:route | :guide, [from, to, ..]) => :route(RouteRequest {
      style: if envelope.verb is :guide { :by_street } else { :by_segment },
      from: parse_id(from, "from"),
      to: parse_id(to, "to"),
      limits: parse_limits(envelope.arguments[2..]),
    })
    (:status, [elevator]) => :status(parse_id(elevator, "elevator"))
    (:mark, words) => :mark(parse_mark(words))
    else => fail BadRequest { part: "arguments" }
  }
}

// Each limit has to be given exactly once, as `name=value`. There are no defaults, and a limit that
// we don't know is refused, since ignoring it would relax it.
fn parse_limits(words: [Text]) -> Limits {
  claim if succeeds { gives_limits(words, result) }

  limits = Limits {
    up: Incline {
      slope: parse_slope(words, "slope_up"),
      curb: parse_millimeters(words, "curb_up"),
    },
    down: Incline {
      slope: parse_slope(words, "slope_down"),
      curb: parse_millimeters(words, "curb_down"),
    },
    width: parse_millimeters(words, "width"),
    cobbles: Cobbles.from_word(value_of(words, "cobbles")) else fail BadRequest { part: "cobbles" },
  }

  if words.size != limit_count { fail BadRequest { part: "arguments" } }
  limits
}

fn value_of(words: [Text], name: Str) -> Text {
  claim if succeeds { words.has("{name}={result}") }

  for word in words {
    (key, value) = word.cut('=')
    if key == name and value is some(text) { return text }
  }

  fail BadRequest { part: name }
}

fn parse_slope(words: [Text], name: Str) -> Slope {
  percent = Percent.read(value_of(words, name)) else fail BadRequest { part: name }
  Slope.of(percent) else fail BadRequest { part: name }
}

fn parse_millimeters(words: [Text], name: Str) -> Millimeters {
  value_of(words, name).parse_digits(10) else fail BadRequest { part: name }
}

fn parse_mark(words: [Text]) -> SignedMark {
  claim if succeeds { gives_mark(words, result.request) }

  word_count = if words.get(1) == "open" { 5 } else { 4 }
  if words.size != word_count { fail BadRequest { part: "arguments" } }
  request = MarkRequest {
    elevator: parse_id(words[0], "elevator"),
    action: parse_action(words) else fail BadRequest { part: "mark" },
    number: parse_number(words[2]) else fail BadRequest { part: "mark" },
  }

  signature = codec.from_hex(words[word_count - 1]) else fail BadRequest { part: "signature" }
  SignedMark { request, signature }
}

fn parse_action(words: [Text]) -> Action? {
  match words {
    [_, "open", _, stamp, _] => :open(try Stamp.of(stamp))
    [_, "closed", _, _] => :close
    else => none
  }
}

fn parse_number(word: Str) -> Size? {
  number = try Size.of(try word.parse_digits(10))
  if word == "{number}" { number } else { none }
}

fn parse_id(word: Str, part: Str) -> Id { Id.of(word) else fail BadRequest { part } }
