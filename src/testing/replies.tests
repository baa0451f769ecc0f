// Each of these answers a request's JSON, and returns the reply or one part of it. They use the
// sample chart, unless they're given another.
import ../chart { Chart, Name }
import ../color { Difference }
import ../messages { Colorway, Match, Matched, NoMatch, Reply }
import ../protocol
import ./examples { sample_chart }

pub fn reply(request: Str, shop: Chart = sample_chart) -> Reply { protocol.reply_to(shop, request) }

pub fn is_invalid(request: Str, reason: Str) -> Bool {
  reply(request) is :invalid(problem) and problem.message.contains(reason)
}

pub fn refusal(request: Str, shop: Chart = sample_chart) -> NoMatch {
  :no_match(found) = reply(request, shop) else panic("{request} wasn't refused")
  found
}

pub fn matched(request: Str, shop: Chart = sample_chart) -> Matched {
  :matched(set) = reply(request, shop) else panic("{request} wasn't matched")
  set
}

// The codes in `threads`, with a star after each that's marked as loaded.
pub fn spools(request: Str, shop: Chart = sample_chart) -> Text {
  listed = matched(request, shop).threads
  listed.map(spool => "{spool.code}{if spool.loaded { "*" } else { "" }}").join(" ")
}

// These are for a design that has no fabrics.

pub fn matches(request: Str, shop: Chart = sample_chart) -> List<Match> {
  matched(request, shop).matches else panic("it has no matches")
}

pub fn poor(request: Str, shop: Chart = sample_chart) -> List<Name> {
  matched(request, shop).poor else panic("it has no flags")
}

// Each color's thread.
pub fn codes(request: Str, shop: Chart = sample_chart) -> List<Text> {
  matches(request, shop).map(found => Text(found.thread))
}

// A color's thread, and how far off that is.
pub fn match_of(request: Str, name: Str, shop: Chart = sample_chart) -> (Text, Difference) {
  found = matches(request, shop).first_where(one => one.color == name) else panic("no such color")
  (found.thread, found.difference)
}

// These are for an order.

fn colorways_in(set: Matched) -> List<Colorway> { set.colorways else panic("it has no colorways") }

// A line for each fabric, with its threads and then its flagged colors.
pub fn colorways(request: Str) -> List<Text> {
  colorways_in(matched(request)).map(colorway => {
    fabric = colorway.fabric else panic("it has no fabric")
    words = colorway.matches.map(one => Text(one.thread)) + colorway.poor.map(name => "poor {name}")
    "{fabric}: {words.join(" ")}"
  })
}

// A match's difference and contrast.
pub fn measures(request: Str, fabric: Size, color: Size) -> (Difference, Difference?) {
  found = colorways_in(matched(request))[fabric].matches[color]
  (found.difference, found.contrast)
}
