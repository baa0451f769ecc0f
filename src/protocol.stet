// Turns a request's datagram into its reply.
import json
import ./chart { Chart, Name }
import ./colorways
import ./design { Design }
import ./messages { Colorway, Matched, Problem, Reply, Request, ThreadSet }
import ./refusals
import ./report
import ./rules
import ./search
import ./validation

// Replies, and datagrams that aren't JSON objects, get no answer. Two servers that answered each
// other's complaints would never stop.
pub fn is_request(datagram: [u8]) -> Bool {
  text = datagram.strip_prefix("\u{feff}") else datagram  // Some Windows tools send this mark.
  text.trim_start().starts_with("\{") and not datagram.starts_with(`{"status":`)
}

// The set that a reply gives, or none if it isn't laid out as this request's should be.
spec fn set_in(request: Request, reply: Matched) -> ThreadSet? {
  match (request.fabrics, reply.colorways, reply.matches, reply.poor) {
    (some(_), some(listed), none, none) => ThreadSet { colorways: listed, threads: reply.threads }
    (none, none, some(matches), some(poor)) => ThreadSet {
      colorways: [Colorway { fabric: none, matches, poor }],
      threads: reply.threads,
    }
    else => none
  }
}

// All that's proved of the reply to a request.
pub spec fn is_right(chart: Chart, request: Request, reply: Reply) -> Bool {
  opaque
  match reply {
    :matched(found) => rules.is_valid(chart, request)
      and set_in(request, found) is some(set)
      and rules.keeps_rules(chart, request, set)
      and rules.has_no_needless_change(chart, request, set)
      and report.is_true(chart, request, set)
      and found.id == request.id
    :no_match(refusal) => rules.is_valid(chart, request)
      and (refusal.reason == :gave_up or rules.has_no_set(chart, request))
      and refusals.has_fitting_message(request, refusal)
      and refusal.id == request.id
    :invalid(refusal) => not rules.is_valid(chart, request) and refusal.id == request.id
    :busy(_) | :failed(_) => false
  }
}

// A datagram that can't be read as a request is invalid. The `any` only renames the request, since
// the prover doesn't carry `is_right` from one value to an identical one. main.stet does the same.
pub spec fn is_reply_to(chart: Chart, datagram: [u8], reply: Reply) -> Bool {
  if known_request(datagram) is some(known) {
    any request: Request {
      identical(request, known) and is_right(chart, request, reply)
    }
  } else {
    reply is :invalid(_)
  }
}

fn known_request(datagram: [u8]) -> Request? {
  json.decode_strict<Request>(datagram) catch _ { none }
}

pub fn reply_to(chart: Chart, datagram: [u8]) -> Reply {
  claim is_reply_to(chart, datagram, result)

  request = json.decode_strict<Request>(datagram) catch e {
    return :invalid(problem(datagram, "{e}"))
  }

  answer(chart, request)
}

// The id is echoed if it can be read, even when the rest of the request can't.
pub fn problem(datagram: [u8], message: Str) -> Problem {
  id = json.parse(datagram).at("id").decode<Name?>() catch json.Error(_) { none }
  Problem { id, message }
}

fn answer(chart: Chart, request: Request) -> Reply {
  claim is_right(chart, request, result)

  validation.check(chart, request) catch e {
    return :invalid(Problem { id: request.id, message: e.message() })
  }

  design = Design(chart, request)
  chosen = search.choose_threads(chart, design) catch obstacle {
    return :no_match(refusals.describe(request, design, obstacle))
  }

  set = report.describe(chart, request, design, colorways.share(design, chosen))
  if not rules.is_acceptable(chart, request, set) { panic("the search broke a rule") }
  if not rules.is_consistent(chart, request, set) { panic("a colorway changed needlessly") }
  :matched(lay_out(request, set))
}

fn lay_out(request: Request, take set: ThreadSet) -> Matched {
  if request.fabrics is not none {
    return Matched { id: request.id, colorways: set.colorways, threads: set.threads }
  }

  only = set.colorways[0]
  Matched { id: request.id, matches: only.matches, threads: set.threads, poor: only.poor }
}
