// A request as the search sees it: names and codes are turned into positions, and each color
// is compared with each thread.
part fabrics, proofs/design

import ./chart { Chart }
import ./color
import ./messages { DesignColor, Fabric, Pair, Request }
import ./rules

// Costs and differences here are whole hundredths of a CIEDE2000 unit. A set's cost is the sum of
// its shades' misses, plus a fee for each thread. The fees are what make similar colors share a
// thread, and make a loaded spool beat one that's only a little nearer.
const loaded_fee = 100
const unloaded_fee = 300

pub data Design {
  shades: List<Shade>,  // one for each of the request's colors, in each colorway in turn
  colorway_size: Size,  // how many colors the request has
  needles: Int,
  is_loaded: List<Bool>,  // for each thread
  kept: List<Size>,       // the threads that take a needle even if no shade has them, once each
}

// A shade is one of the request's colors on one fabric, and it's what the searches give a thread
// to. So 3 colors on 2 fabrics make 6 shades. Without fabrics, there's one for each color. A shade
// is referred to by its position in the design, as a color is by its position in the request.
pub data Shade {
  misses: List<Int>,         // how far each thread is from its color
  candidates: List<Size>,    // the threads that it may have, nearest first
  is_candidate: List<Bool>,  // the same for each thread, so that `can_have` needn't search
  is_pinned: Bool,
  is_on_cloth: Bool = false,
  neighbors: List<Neighbor> = [],  // the shades that it touches, once each
}

pub fn Shade.pin(self) -> Size? {
  if @is_pinned { @candidates.first() } else { none }
}

// Whether the stock, its pin and its cloth all allow this thread.
pub fn Shade.can_have(self, thread: Size) -> Bool { @is_candidate[thread] }

// The contrast is 0 if the two shades only need different threads. They're on the same fabric.
pub data Neighbor { shade: Size, contrast: Int }

// A whole set, with a thread for each shade. Its cost includes the fees.
pub data Choice { threads: List<Size>, cost: Int }

// Returns which of the request's colors this shade is for.
pub fn Design.color_of(self, shade: Size) -> Size { shade % @colorway_size }

pub fn Design.colorway_count(self) -> Size { @shades.size / @colorway_size }
pub fn Design.colorway_of(self, shade: Size) -> Size { shade / @colorway_size }

pub fn Design.fee(self, thread: Size) -> Int {
  if @is_loaded[thread] { loaded_fee } else { unloaded_fee }
}

pub fn Design.fees(self, threads: [Size]) -> Int { threads.sum(thread => @fee(thread)) }

// Prices a thread for each shade.
pub fn Design.choice(self, take threads: List<Size>) -> Choice {
  var spools = List<Size>(), total_miss = 0
  for at, thread in threads {
    spools.push_unique(thread)
    total_miss += @shades[at].misses[thread]
  }

  Choice { threads, cost: total_miss + @fees(spools) }
}

pub fn Design.pins(self) -> List<Size> { Set.of(@shades.filter_map(shade => shade.pin())).keys() }

// The kept threads and the pins, once each. They take a needle whatever the other shades get.
pub fn Design.fixed_threads(self) -> List<Size> { Set.of(@kept + @pins()).keys() }

// How many needles those leave. It's negative if they don't fit.
pub fn Design.free_needles(self) -> Int { @needles - @fixed_threads().size }

// The threads that could go on those needles, because some shade may have them.
pub fn Design.free_threads(self) -> List<Size> {
  var threads = Set<Size>()
  for shade in @shades { threads.extend(shade.candidates) }

  threads.difference(Set.of(@fixed_threads())).keys()
}

// The design's tables are true of this chart and this request.
pub spec fn Design.measures(self, chart: Chart, request: Request) -> Bool {
  marks_loaded(chart, request, @is_loaded)
    and lists_kept(chart, request, @kept)
    and @colorway_size == request.colors.size
    and @shades.size == request.colorway_count() * @colorway_size
    and every at, shade in @shades {
      are_misses(chart, request.colors[at % @colorway_size], shade.misses)
    }
}

// Each kept thread is in the chart, and is listed once.
pub spec fn Design.keeps_threads_of(self, chart: Chart) -> Bool {
  @kept.all_distinct(thread => thread) and every thread in @kept { thread < chart.threads.size }
}

spec fn are_misses(chart: Chart, wanted: DesignColor, misses: [Int]) -> Bool {
  misses.size == chart.threads.size and every at, thread in chart.threads {
    wanted.color.known_miss(thread.color) is some(miss) and misses[at] == miss.units
  }
}

// A thread for each shade, and spools that include all of those threads and the kept ones.
pub spec data Plan { threads: List<Int>, spools: List<Int> }

pub spec fn Shade.allows(self, thread: Int) -> Bool {
  (any candidate in @candidates { candidate == thread })
    and (not @is_pinned or @candidates.size == 1)
    and @is_candidate.get(thread) == true
}

// The rules as the search sees them.
pub spec fn Design.accepts(self, chart: Chart, plan: Plan) -> Bool {
  plan.threads.size == @shades.size
    and plan.spools.size <= @needles
    and (every thread in @kept { plan.spools.has(thread) })
    and every at, shade in @shades {
      thread = plan.threads[at]
      shade.allows(thread) and plan.spools.has(thread) and every neighbor in shade.neighbors {
        neighbor.shade < @shades.size
          and chart.are_apart(thread, plan.threads[neighbor.shade], neighbor.contrast)
      }
    }
}

pub spec fn Design.is_impossible(self, chart: Chart) -> Bool {
  every plan: Plan { not @accepts(chart, plan) }
}

pub fn Design.new(chart: Chart, request: Request) -> Design {
  proved require rules.is_valid(chart, request)
  claim result.measures(chart, request)

  // The design asks no more than the request does.
  claim if result.is_impossible(chart) { rules.has_no_set(chart, request) }

  positions = positions_of(request.colors)
  is_loaded = mark_loaded(chart, request)
  var shades = shades_for(chart, request, is_loaded)
  connect(edit shades, positions, request.touching, 0)
  connect(edit shades, positions, request.distinct, request.contrast.units)
  prove are_own_shades(chart, request, shades)
  if request.fabrics is some(fabrics) { shades = shades_on(chart, request, fabrics, shades) }
  design = Design {
    shades,
    colorway_size: request.colors.size,
    needles: request.needles,
    is_loaded,
    kept: kept_threads(chart, request),
  }

  proof loses_no_set(chart, request, design)
  design
}

fn positions_of(colors: [DesignColor]) -> Map<Text, Size> {
  proved require colors.all_distinct(wanted => wanted.name)
  claim every at, wanted in colors { result.get(wanted.name) == at }
  claim every name, at in result { at < colors.size and colors[at].name == name }

  var positions = Map<Text, Size>()
  for at, wanted in colors { positions[wanted.name] = at }

  positions
}

spec fn marks_loaded(chart: Chart, request: Request, is_loaded: [Bool]) -> Bool {
  is_loaded.size == chart.threads.size
    and every at, thread in chart.threads { is_loaded[at] == rules.is_loaded(request, thread.code) }
}

fn mark_loaded(chart: Chart, request: Request) -> List<Bool> {
  proved require every code in request.loaded + request.keep { is_in_chart(chart, code) }
  claim marks_loaded(chart, request, result)

  var is_loaded = List.filled(chart.threads.size, false)
  for code in request.loaded + request.keep { is_loaded[thread_with(chart, code)] = true }

  is_loaded
}

spec fn lists_kept(chart: Chart, request: Request, kept: [Size]) -> Bool {
  kept.all_distinct(at => at)
    and (every at in kept {
      at < chart.threads.size and request.keep.has(chart.threads[at].code)
    })
    and every code in request.keep {
      any at in kept { chart.threads[at].code == code }
    }
}

// They're in order of first mention.
fn kept_threads(chart: Chart, request: Request) -> List<Size> {
  proved require every code in request.keep { is_in_chart(chart, code) }
  claim lists_kept(chart, request, result)

  var kept = List<Size>()
  for code in request.keep { kept.push_unique(thread_with(chart, code)) }

  kept
}

fn shades_for(chart: Chart, request: Request, is_loaded: [Bool]) -> List<Shade> {
  proved require marks_loaded(chart, request, is_loaded)
  proved require every wanted in request.colors { rules.has_valid_pin(chart, request, wanted) }
  claim result.size == request.colors.size and every at, shade in result {
    are_misses(chart, request.colors[at], shade.misses)
      and offers_all(chart, request, none, request.colors[at], shade)
      and shade.neighbors.is_empty()
      and not shade.is_on_cloth
  }

  available = available_threads(chart, is_loaded)
  request.colors.map(wanted => shade_for(chart, available, wanted))
}

fn available_threads(chart: Chart, is_loaded: [Bool]) -> List<Size> {
  proved require is_loaded.size == chart.threads.size
  claim every at, thread in chart.threads {
    result.has(at) == (thread.is_in_stock or is_loaded[at])
  }

  var available = List<Size>()
  for at, thread in chart.threads {
    if thread.is_in_stock or is_loaded[at] { available.push(at) }
  }

  available
}

fn connect(edit shades: [Shade], positions: Map<Text, Size>, pairs: [Pair], contrast: Int) {
  proved require every pair in pairs { positions.has(pair.0) and positions.has(pair.1) }
  claim shades.size == (old shades).size and every at, shade in shades {
    shade == Shade { ..(old shades)[at], neighbors: shade.neighbors }
  }

  claim every at, shade in shades {
    every neighbor in shade.neighbors {
      (old shades)[at].neighbors.has(neighbor)
        or neighbor.contrast == contrast and are_paired(positions, pairs, at, neighbor.shade)
    }
  }

  for pair in pairs {
    one = positions.get(pair.0) else panic("the pairs have been checked")
    other = positions.get(pair.1) else panic("the pairs have been checked")
    shades[one].add_neighbor(other, contrast)
    shades[other].add_neighbor(one, contrast)
  }
}

// A pair that's given twice gets the greater contrast.
fn Shade.add_neighbor(edit self, other: Size, contrast: Int) {
  claim every neighbor in @neighbors {
    (old @neighbors).has(neighbor) or neighbor == Neighbor { shade: other, contrast }
  }

  if edit @neighbors.first_where(neighbor => neighbor.shade == other) is some(known) {
    known.contrast = max(known.contrast, contrast)
  } else {
    @neighbors.push(Neighbor { shade: other, contrast })
  }
}

fn thread_with(chart: Chart, code: Str) -> Size {
  proved require is_in_chart(chart, code)

  chart.find(code) else panic("the codes have been checked")
}

fn shade_for(chart: Chart, available: [Size], wanted: DesignColor) -> Shade {
  proved require if wanted.pin is some(code) { is_in_chart(chart, code) }
  claim are_misses(chart, wanted, result.misses)
    and result.neighbors.is_empty()
    and not result.is_on_cloth
  claim every at in available {
    if at < chart.threads.size and (wanted.pin is none or wanted.pin == chart.threads[at].code) {
      result.allows(at)
    }
  }

  lab = wanted.color.lab()
  misses = chart.threads.map(thread => Int(color.difference(lab, thread.color).units))
  candidates: List<Size> = if wanted.pin is some(code) {
    [thread_with(chart, code)]
  } else {
    available.sorted_by(thread => misses[thread])
  }

  is_candidate = marks_for(chart, candidates)
  Shade { misses, candidates, is_candidate, is_pinned: wanted.pin is not none }
}

// Returns, for each thread of the chart, whether it's one of these.
fn marks_for(chart: Chart, threads: [Size]) -> List<Bool> {
  claim every thread in threads { result.get(thread) == true }

  var marks = List.filled(chart.threads.size, false)
  for thread in threads { marks[thread] = true }

  marks
}
