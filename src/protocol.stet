// Turns a request into its reply. Each is one JSON object in one datagram.
import colors
import json { Json }
import ./chart { Chart, Code, Name }
import ./color { Difference }

data Request is Json { colors: List<DesignColor> }
data DesignColor { name: Name, color: colors.Color }

type Reply = matched(Matched) | invalid(Invalid)
Reply is Json { tag = :member("status") }

data Matched { matches: List<Match> }
data Match { color: Name, thread: Code, difference: Difference }
data Invalid { message: Text }

const max_message_size = 300

// Replies, and datagrams in other protocols, get no answer. Two servers that answered each other's
// complaints would never stop.
pub fn is_request(datagram: [u8]) -> Bool {
  datagram.trim_start().starts_with("\{") and not datagram.starts_with(`{"status":`)
}

fn answer(chart: Chart, request: Request) -> Reply {
  stocked = chart.threads.filter(thread => thread.is_in_stock)
  var matches = List<Match>()
  for wanted in request.colors {
    lab = color.from_screen(wanted.color)
    nearest = stocked.min_by(thread => color.difference(lab, thread.color))
      else return :invalid(Invalid { message: "no thread is in stock" })
    matches.push(Match {
      color: wanted.name,
      thread: nearest.code,
      difference: color.difference(lab, nearest.color),
    })
  }

  :matched(Matched { matches })
}

pub fn reply_to(chart: Chart, datagram: [u8]) -> Text {
  request = json.decode_strict<Request>(datagram) catch e {
    return json.encode(Reply.invalid(Invalid { message: "{e}".first_bytes(max_message_size) }))
  }

  json.encode(answer(chart, request))
}
