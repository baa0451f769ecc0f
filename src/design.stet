// A request as the search sees it: names and codes are checked and turned into positions, and
// each color is compared with each thread.
import ./chart { Chart }
import ./color
import ./messages { DesignColor, Pair, Request }

// Costs and differences here are whole hundredths of a CIEDE2000 unit. A set's cost is the sum of
// its colors' misses, plus a fee for each thread. The fees are what make similar colors share a
// thread, and make a loaded spool beat one that's only a little nearer.
const loaded_fee = 100
const unloaded_fee = 300

pub data Design {
  shades: List<Shade>,  // one for each of the request's colors
  needles: Int,
  is_loaded: List<Bool>,  // for each thread
}

pub data Shade {
  misses: List<Int>,       // how far each thread is from this color
  candidates: List<Size>,  // the threads that it may have, nearest first
  is_pinned: Bool,
  neighbors: List<Neighbor> = [],  // the colors that it touches, once each
}

pub fn Shade.pin(self) -> Size? {
  if @is_pinned { @candidates[0] } else { none }
}

// The contrast is 0 if the two colors only need different threads.
pub data Neighbor { color: Size, contrast: Int }

// A thread for each color.
pub data Choice { threads: List<Size>, cost: Int }

pub fn Design.fee(self, thread: Size) -> Int {
  if @is_loaded[thread] { loaded_fee } else { unloaded_fee }
}

pub type Error =
  | repeated_color(Text)
  | unknown_color(Text)
  | touches_itself(Text)
  | unknown_thread(Text)
  | out_of_stock(Text)

pub fn Error.message(self) -> Text {
  match self {
    :repeated_color(name) => "two colors are named {name}"
    :unknown_color(name) => "no color is named {name}"
    :touches_itself(name) => "{name} is paired with itself"
    :unknown_thread(code) => "thread {code} isn't in the chart"
    :out_of_stock(code) => "thread {code} is pinned, but it's neither in stock nor loaded"
  }
}

pub fn Design.new(chart: Chart, request: Request) -> Design fails Error {
  var positions = Map<Text, Size>()
  for at, wanted in request.colors {
    if positions.has(wanted.name) { fail :repeated_color(wanted.name) }
    positions[wanted.name] = at
  }

  var is_loaded = List.filled(chart.threads.size, false)
  for code in request.loaded { is_loaded[thread_with(chart, code)] = true }

  var available = List<Size>()
  for at, thread in chart.threads {
    if thread.is_in_stock or is_loaded[at] { available.push(at) }
  }

  var shades = request.colors.map(wanted => shade_for(chart, available, wanted))
  for pair in request.touching { connect(edit shades, positions, pair, 0) }
  for pair in request.distinct {
    connect(edit shades, positions, pair, request.contrast.units)
  }

  Design { shades, needles: request.needles, is_loaded }
}

fn connect(edit shades: [Shade], positions: Map<Text, Size>, pair: Pair, contrast: Int)
    fails Error {
  one = positions.get(pair.0) else fail :unknown_color(pair.0)
  other = positions.get(pair.1) else fail :unknown_color(pair.1)
  if one == other { fail :touches_itself(pair.0) }
  shades[one].add_neighbor(other, contrast)
  shades[other].add_neighbor(one, contrast)
}

// A pair that's given twice gets the greater contrast.
fn Shade.add_neighbor(edit self, other: Size, contrast: Int) {
  if edit @neighbors.first_where(neighbor => neighbor.color == other) is some(known) {
    known.contrast = max(known.contrast, contrast)
  } else {
    @neighbors.push(Neighbor { color: other, contrast })
  }
}

fn thread_with(chart: Chart, code: Str) -> Size fails Error {
  chart.find(code) else fail :unknown_thread(code)
}

fn shade_for(chart: Chart, available: [Size], wanted: DesignColor) -> Shade fails Error {
  lab = color.from_screen(wanted.color)
  misses = chart.threads.map(thread => Int(color.difference(lab, thread.color).units))
  if wanted.pin is some(code) {
    pinned = thread_with(chart, code)
    if not available.has(pinned) { fail :out_of_stock(code) }
    return Shade { misses, candidates: [pinned], is_pinned: true }
  }

  candidates = available.sorted_by(thread => misses[thread])
  Shade { misses, candidates, is_pinned: false }
}
