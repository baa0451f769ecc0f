// A branch-and-bound search, which tries every set that could beat the best one so far. It settles
// a small design outright. On a large one it runs out of steps, and returns the best that it saw.
part proofs/exact_search

import ./chart { Chart }
import ./design { Choice, Design }

// If the search is complete, no set is cheaper than `best`, and none means that there is no set.
pub data Outcome { best: Choice?, is_complete: Bool }

// A step is about one look at a thread or a neighbor. Counting them, and not the time, means that
// a request always gets the same reply.
pub fn run(chart: Chart, design: Design, steps: Int) -> Outcome {
  proved require design.keeps_threads_of(chart)
  claim if result.is_complete and result.best is none { design.is_impossible(chart) }

  proof kept_need_needles(chart, design)
  if design.kept.size > design.needles { return Outcome { best: none, is_complete: true } }
  var search = Search {
    chart,
    design,
    order: hardest_first(design),
    threads: List.filled(design.shades.size, none),
    palette: design.kept,
    is_threaded: List.filled_by(chart.threads.size, thread => design.kept.has(thread)),
    best: none,
    steps_left: steps,
  }

  search.extend(0, 0)
  Outcome { best: take search.best, is_complete: search.steps_left > 0 }
}

type Search {
  chart: read Chart,
  design: read Design,
  order: List<Size>,        // the shades, in the order that they get their threads
  threads: List<Size?>,     // for each shade
  palette: List<Size>,      // the threads that have a needle, because they're kept or in use
  is_threaded: List<Bool>,  // for each thread, whether it's in the palette
  best: Choice?,
  steps_left: Int,
}

// Pinned shades come first, and then whichever touches the most earlier ones, so that a dead end
// shows early. On a tie, it's the one that its cloth leaves the fewest threads.
fn hardest_first(design: Design) -> List<Size> {
  claim result.all_distinct(at => at) and every at in result { at < design.shades.size }

  var order = List<Size>(), links = List.filled(design.shades.size, 0)
  var waiting = List.filled_by(design.shades.size, at => Size(at))
  while waiting.find_max_by(at => {
    shade = design.shades[at]
    (shade.is_pinned, links[at], -shade.candidates.size, shade.neighbors.size)
  }) is some(found) {
    invariant order.all_distinct(at => at) and waiting.all_distinct(at => at)
    invariant every at in order { at < design.shades.size and not waiting.has(at) }
    invariant every at in waiting { at < design.shades.size }

    next = waiting.remove(found)
    order.push(next)
    for neighbor in design.shades[next].neighbors { links[neighbor.shade] += 1 }
  }

  order
}

// The first `done` shades have threads, which come to `cost`. Tries the ways to finish.
// allow(deep-input): there's one level for each shade, and a request has at most 100.
fn Search.extend(edit self, done: Size, cost: Int) {
  proved require @is_in_step(), @is_waiting_from(done)
  claim identical(self, Search { ..old self, best: @best, steps_left: @steps_left })
  claim if old @has_excuse() { @has_excuse() }
  claim @has_excuse() or is_dead_end(@chart, @design, @threads)
  claim terminates
  decreases @order.size - done

  next = @order.get(done) else return @keep(cost)

  // The other shades can't add less than this.
  var rest = 0
  for at in done + 1..@order.size { rest += @least_miss(@order[at]) else return }

  design = @design
  shade = design.shades[next]
  for tried, thread in shade.candidates {
    // Each attempt is undone, and until a set is found or the steps run out, each was a dead end.
    invariant identical(self, Search { ..old self, best: @best, steps_left: @steps_left })
    invariant @has_excuse() or every earlier in 0..tried {
      rules_out(@chart, @design, @threads, next, shade.candidates[earlier])
    }

    new_cost = cost + shade.misses[thread]
    if @steps_left <= 0 or not @could_win(new_cost + rest) { break }
    if not @fits(next, thread) { continue }
    fee = if @is_paid_for(thread) { 0 } else { design.fee(thread) }
    @threads[next] = thread
    if @is_threaded[thread] {
      @extend(done + 1, new_cost + fee)
    } else {
      @is_threaded[thread] = true
      @palette.push(thread)
      @extend(done + 1, new_cost + fee)
      _ = @palette.pop()
      @is_threaded[thread] = false
    }

    @threads[next] = none
  }
}

// A kept thread has its needle from the start, but isn't paid for until a shade has it.
fn Search.is_paid_for(self, thread: Size) -> Bool {
  if @design.kept.has(thread) { @threads.has(some(thread)) } else { @is_threaded[thread] }
}

fn Search.could_win(self, cost: Int) -> Bool {
  if @best is some(best) { cost < best.cost } else { true }
}

fn Search.keep(edit self, cost: Int) {
  if not @could_win(cost) { return }
  @best = Choice { threads: @threads.map(thread => thread else panic("every shade has one")), cost }
}

fn Search.is_full(self) -> Bool { @palette.size >= @design.needles }

fn Search.fits(edit self, shade: Size, thread: Size) -> Bool {
  proved require @is_in_step()
  claim identical(self, Search { ..old self, steps_left: @steps_left })
  claim @steps_left <= old @steps_left
  claim result or rules_out(@chart, @design, @threads, shade, thread)

  proof only_the_palette_is_left(@chart, @design, @threads, @palette, shade)
  @steps_left -= 1
  if @is_full() and not @is_threaded[thread] { return false }
  neighbors = @design.shades[shade].neighbors
  @steps_left -= neighbors.size
  neighbors.all(neighbor => {
    other = @threads[neighbor.shade] else return true
    @chart.separates(other, thread, neighbor.contrast)
  })
}

// Returns how near the shade can still come, or none if no thread fits it any more.
fn Search.least_miss(edit self, at: Size) -> Int? {
  proved require @is_in_step()
  claim identical(self, Search { ..old self, steps_left: @steps_left })
  claim @steps_left <= old @steps_left
  claim if result is none { is_dead_end(@chart, @design, @threads) }

  design = @design
  shade = design.shades[at]
  if shade.is_pinned or not @is_full() {
    for tried, thread in shade.candidates {
      invariant every earlier in 0..tried {
        rules_out(@chart, @design, @threads, at, shade.candidates[earlier])
      }

      if @fits(at, thread) { return shade.misses[thread] }
    }

    return none
  }

  var least: Int? = none
  for needle in 0..@palette.size {
    invariant least is not none
      or every earlier in 0..needle { rules_out(@chart, @design, @threads, at, @palette[earlier]) }

    thread = @palette[needle]
    if not shade.can_have(thread) or not @fits(at, thread) { continue }
    miss = shade.misses[thread]
    least = min(miss, least else miss)
  }

  proof only_the_palette_is_left(@chart, @design, @threads, @palette, at)
  least
}
