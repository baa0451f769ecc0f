// Turns a request's datagram into its reply.
import json
import ./chart { Chart, Name }
import ./color { DeltaE }
import ./design { Design }
import ./messages { Match, Matched, NoMatch, Problem, Reply, Request, Spool }
import ./rules
import ./search

// Replies, and datagrams in other protocols, get no answer. Two servers that answered each other's
// complaints would never stop.
pub fn is_request(datagram: [u8]) -> Bool {
  text = datagram.strip_prefix("\u{feff}") else datagram  // Some Windows tools send this mark.
  text.trim_start().starts_with("\{") and not datagram.starts_with(`{"status":`)
}

pub fn reply_to(chart: Chart, datagram: [u8]) -> Reply {
  claim if result is :matched(set) {
    any json.decode_strict<Request>(given, _, _) returned request {
      given == datagram and rules.keeps_rules(chart, request, set)
    }
  }

  request = json.decode_strict<Request>(datagram) catch e {
    return :invalid(problem(datagram, "{e}"))
  }

  answer(chart, request)
}

// The id is echoed if it can be read, even when the rest of the request can't.
pub fn problem(datagram: [u8], message: Str) -> Problem {
  id = json.parse(datagram).at("id").decode<Name?>() catch json.Error(_) { none }
  Problem { id, message }
}

fn answer(chart: Chart, request: Request) -> Reply {
  claim (result is :invalid(_)) == not rules.is_valid(chart, request)
  claim if result is :matched(set) { rules.keeps_rules(chart, request, set) }

  design = Design(chart, request) catch e {
    return :invalid(Problem { id: request.id, message: e.message() })
  }

  chosen = search.choose_threads(chart, design) catch e {
    colors = e.colors.map(at => request.colors[at].name)
    return :no_match(NoMatch {
      id: request.id,
      reason: e.reason,
      message: e.reason.message,
      colors,
    })
  }

  set = describe(chart, request, design, chosen)
  if not rules.is_acceptable(chart, request, set) { panic("the search broke a rule") }
  :matched(set)
}

// `chosen` has a thread for each color.
fn describe(chart: Chart, request: Request, design: Design, chosen: [Size]) -> Matched {
  var matches = List<Match>(), threads = List<Spool>()
  for at, position in chosen {
    thread = chart.threads[position]
    difference = DeltaE.units(design.shades[at].misses[position])
    matches.push(Match { color: request.colors[at].name, thread: thread.code, difference })
    threads.push_unique(Spool {
      code: thread.code,
      name: thread.name,
      loaded: design.is_loaded[position],
    })
  }

  poor = poorest(matches, request.tolerance)
  Matched { id: request.id, matches, threads, poor }
}

fn poorest(matches: [Match], tolerance: DeltaE) -> List<Name> {
  // A color is flagged exactly when its match is over the tolerance.
  claim every found in matches {
    if found.difference > tolerance { result.has(found.color) }
  }

  claim every name in result {
    any found in matches { found.color == name and found.difference > tolerance }
  }

  matches
    .filter(found => found.difference > tolerance)
    .sorted_by(found => -found.difference.units)
    .map(found => found.color)
}
