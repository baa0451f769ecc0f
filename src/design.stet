// A request as the search sees it: names and codes are checked and turned into positions, and
// each color is compared with each thread.
import ./chart { Chart }
import ./color
import ./messages { DesignColor, Request }

// Costs and differences here are whole hundredths of a CIEDE2000 unit.
pub data Design {
  shades: List<Shade>,    // one for each of the request's colors
  is_loaded: List<Bool>,  // for each thread
}

pub data Shade {
  misses: List<Int>,       // how far each thread is from this color
  candidates: List<Size>,  // the threads that it may have, nearest first
  is_pinned: Bool,
}

pub type Error = repeated_color(Text) | unknown_thread(Text) | out_of_stock(Text)

pub fn Error.message(self) -> Text {
  match self {
    :repeated_color(name) => "two colors are named {name}"
    :unknown_thread(code) => "thread {code} isn't in the chart"
    :out_of_stock(code) => "thread {code} is pinned, but it's neither in stock nor loaded"
  }
}

pub fn Design.new(chart: Chart, request: Request) -> Design fails Error {
  var positions = Map<Text, Size>()
  for at, wanted in request.colors {
    if positions.has(wanted.name) { fail :repeated_color(wanted.name) }
    positions[wanted.name] = at
  }

  var is_loaded = List.filled(chart.threads.size, false)
  for code in request.loaded { is_loaded[thread_with(chart, code)] = true }

  var available = List<Size>()
  for at, thread in chart.threads {
    if thread.is_in_stock or is_loaded[at] { available.push(at) }
  }

  Design { shades: request.colors.map(wanted => shade_for(chart, available, wanted)), is_loaded }
}

fn thread_with(chart: Chart, code: Str) -> Size fails Error {
  chart.find(code) else fail :unknown_thread(code)
}

fn shade_for(chart: Chart, available: [Size], wanted: DesignColor) -> Shade fails Error {
  lab = color.from_screen(wanted.color)
  misses = chart.threads.map(thread => Int(color.difference(lab, thread.color).units))
  if wanted.pin is some(code) {
    pinned = thread_with(chart, code)
    if not available.has(pinned) { fail :out_of_stock(code) }
    return Shade { misses, candidates: [pinned], is_pinned: true }
  }

  candidates = available.sorted_by(thread => misses[thread])
  Shade { misses, candidates, is_pinned: false }
}
