// Looks for any spools that can sew every fabric, whatever they cost.
//
// Whenever the spools so far fail a fabric, this learns a need: some threads, one of which a set
// has to have. From then on, it only tries spools that meet that need.
import ./chart { Chart }
import ./color { Lab }
import ./design { Choice, Design }
import ./fabric_search

// On a larger chart, it only tries this many threads, besides the kept ones and the pins.
const shortlist_size = 48

// Returns none if it finds no set, which doesn't mean that there is none.
pub fn run(chart: Chart, design: Design, steps: Int) -> Choice? {
  var search = Search {
    chart,
    design,
    free: most_unlike(chart, design.free_threads()),
    is_ruled_out: List.filled(chart.threads.size, false),
    steps_left: steps,
  }

  design.choice(try search.extend(design.fixed_threads()))
}

// Picks the thread that's furthest from mid-gray and from those already picked, each in turn. So
// the first ones stand out from the most cloths and threads.
fn most_unlike(chart: Chart, threads: [Size]) -> List<Size> {
  var picked = List<Size>(), last = Lab { l: 50.0, a: 0.0, b: 0.0 }
  var waiting = threads.map(thread => Waiting { thread, gap: Int.max_value() })
  while picked.size < shortlist_size {
    for edit one in waiting {
      one.gap = min(one.gap, color.difference(last, chart.threads[one.thread].color).units)
    }

    next = waiting.remove(waiting.find_max_by(one => one.gap) else break).thread
    picked.push(next)
    last = chart.threads[next].color
  }

  picked
}

type Waiting { thread: Size, gap: Int }

type Search {
  chart: read Chart,
  design: read Design,
  free: List<Size>,  // the threads to choose from, most unlike first
  needs: List<List<Size>> = [],
  is_ruled_out: List<Bool>,  // for each thread, whether it has failed beside the spools so far
  steps_left: Int,
}

// Returns a thread for each shade, from these spools and as many more as there are needles for.
// allow(may-not-terminate): each level takes one more of `free`.
fn Search.extend(edit self, spools: [Size]) -> List<Size>? {
  if @steps_left <= 0 or spools.size > @design.needles { return none }
  var unmet = @unmet_needs(spools)
  if unmet.is_empty() {
    if @sew(spools) is some(threads) { return threads }
    unmet = @unmet_needs(spools)
  }

  if spools.size + least_to_meet(unmet) > @design.needles { return none }
  options = try unmet.first()
  for thread in options {
    if @extend(copy spools + [thread]) is some(threads) { return threads }
    @is_ruled_out[thread] = true
  }

  for thread in options { @is_ruled_out[thread] = false }

  none
}

// For each need that these spools don't meet, returns the threads that still could, fewest first.
fn Search.unmet_needs(edit self, spools: [Size]) -> List<List<Size>> {
  @steps_left -= @needs.sum(need => 10 + need.size * spools.size)
  @needs
    .filter(need => not spools.any(spool => need.has(spool)))
    .map(need => need.filter(thread => not @is_ruled_out[thread]))
    .sorted_by(need => need.size)
}

// Needs that have no thread in common take a spool each.
fn least_to_meet(needs: [List<Size>]) -> Int {
  var counted = Set<Size>(), count = 0
  for need in needs {
    if need.any(thread => counted.has(thread)) { continue }
    counted.extend(need)
    count += 1
  }

  count
}

// Returns a thread for each shade, or else learns a need of the first fabric that can't be sewn.
fn Search.sew(edit self, spools: [Size]) -> List<Size>? {
  var threads = List<Size>()
  for fabric in 0..@design.colorway_count() {
    threads += @colorway(fabric, spools) else {
      @learn_need(fabric, spools)
      return none
    }
  }

  threads
}

// Adds every thread that still leaves the fabric without a colorway. So it needs one of the rest.
// The plainest threads go first, which tends to leave fewer.
fn Search.learn_need(edit self, fabric: Size, spools: [Size]) {
  var too_few = copy spools, need = List<Size>()
  for thread in @free.reversed() {
    if @steps_left <= 0 { return }
    if spools.has(thread) { continue }
    if @colorway(fabric, copy too_few + [thread]) is none {
      too_few.push(thread)
    } else {
      need.push(thread)
    }
  }

  @needs.push(need.reversed())
}

fn Search.colorway(edit self, fabric: Size, spools: [Size]) -> List<Size>? {
  fabric_search.run(@chart, @design, fabric, spools, :any, edit @steps_left)?.threads
}
