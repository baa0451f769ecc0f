// A local search, for designs that are too large to search in full. Each round forces one shade
// onto another thread, repairs the clashes that this causes, and polishes the result. Pins and the
// needle count hold throughout. A shade may clash with a neighbor or with its cloth, but only in
// the middle of a round.
import random
import ./chart { Chart }
import ./design { Choice, Design }

const patience = 2000  // It stops after this many rounds without a cheaper set.

// A round's result is built on if it's within this much of the best, per colorway.
const slack = 200
const max_repairs = 30
const first_penalty = 200
const forbidden = 1 << 40  // This is a penalty that no saving could outweigh.

// Returns the cheapest set that it finds, which is no worse than `known`.
pub fn run(chart: Chart, design: Design, known: Choice?, steps: Int) -> Choice? {
  var search = try Search.start(chart, design, steps)
  var best = known, base = known
  var stale_rounds = 0
  while search.steps_left > 0 and (best is none or stale_rounds < patience) {
    stale_rounds += 1
    if base is some(choice) { search.restore(choice.threads) }
    search.kick()

    // Until there's a set to fall back on, each round tries for longer.
    if not search.repair(if best is none { max_repairs * stale_rounds } else { max_repairs }) {
      continue
    }

    search.polish()
    search.held = none
    search.polish()

    found = design.choice(List.filled_by(design.shades.size, shade => search.thread_of(shade)))
    least = best?.cost else forbidden
    if found.cost <= least + slack * design.colorway_count() { base = found }
    if found.cost < least {
      best = found
      stale_rounds = 0
    }
  }

  best
}

type Search {
  chart: read Chart,
  design: read Design,
  threads: List<Size?>,  // for each shade, or none while it's being moved
  uses: List<Int>,       // for each thread, how many shades have it
  palette: List<Size>,   // the threads that have a needle, because they're kept or in use
  held: Size? = none,    // the shade that was kicked, which would otherwise move straight back
  penalties: List<Int>,  // what a clash costs, with a row for each shade (see `clash`)
  has_cloth: Bool,       // whether any shade lies on one, which saves time if none does
  rng: random.Rng,
  steps_left: Int,
}

// Returns none if the pins and the kept threads don't fit the needles, or a shade has no thread to
// choose from.
fn Search.start(chart: Chart, design: Design, steps: Int) -> Search? {
  var search = Search {
    chart,
    design,
    threads: List.filled(design.shades.size, none),
    uses: List.filled(chart.threads.size, 0),
    palette: design.kept,
    penalties: List.filled(design.shades.size * design.shades.size, first_penalty),
    has_cloth: design.shades.any(shade => shade.is_on_cloth),
    rng: random.new(1),
    steps_left: steps,
  }

  for at, shade in design.shades {
    nearest = try shade.candidates.first()
    if shade.is_pinned { search.place(at, nearest) }
  }

  if search.palette.size > design.needles { return none }
  for at, shade in design.shades {
    if not shade.is_pinned { search.place(at, search.cheapest_thread([at], none)) }
  }

  search
}

fn Search.place(edit self, shade: Size, thread: Size) {
  @threads[shade] = thread
  if not @is_threaded(thread) { @palette.push(thread) }
  @uses[thread] += 1
}

fn Search.lift(edit self, shade: Size) {
  thread = @thread_of(shade)
  @threads[shade] = none
  @uses[thread] -= 1
  if not @is_threaded(thread) { @palette.retain(used => used != thread) }
}

fn Search.restore(edit self, threads: [Size]) {
  for shade, thread in threads {
    @lift(shade)
    @place(shade, thread)
  }
}

fn Search.thread_of(self, shade: Size) -> Size { @threads[shade] else panic("it has been placed") }
fn Search.is_full(self) -> Bool { @palette.size >= @design.needles }

fn Search.is_threaded(self, thread: Size) -> Bool { @uses[thread] > 0 or @design.kept.has(thread) }

// Returns where a clash's penalty is kept. A shade's clash with its cloth counts as one with
// itself.
fn Search.clash(self, shade: Size, other: Size) -> Int { shade * @threads.size + other }

fn Search.can_move(self, shade: Size) -> Bool {
  not @design.shades[shade].is_pinned and @held != shade
}

fn Search.movable_on(edit self, thread: Size) -> List<Size> {
  @steps_left -= @threads.size
  var group = List<Size>()
  for shade, used in @threads {
    if used == thread and @can_move(shade) { group.push(shade) }
  }

  group
}

// A neighbor's thread, and the penalty for not keeping `contrast` from it.
type Demand { thread: Size, contrast: Int, penalty: Int }

// Returns the cheapest thread for a group of shades that have been lifted, or on a tie `current`.
fn Search.cheapest_thread(edit self, group: [Size], current: Size?) -> Size {
  design = @design
  demands = @demands_on(group)
  lead = design.shades[group[0]]
  var best = current, least = Int.max_value()
  if current is some(thread) { least = @price(group, demands, thread, least) }

  is_full = @is_full()
  options = if is_full { copy @palette } else { [] }
  for thread in if is_full { options[..] } else { lead.candidates[..] } {
    if not is_full and lead.misses[thread] >= least { break }
    price = @price(group, demands, thread, least)
    if price < least {
      best = thread
      least = price
    }
  }

  best else panic("there's a needle and a candidate")
}

fn Search.demands_on(edit self, group: [Size]) -> List<Demand> {
  design = @design
  var demands = List<Demand>()
  for shade in group {
    @steps_left -= 10 + design.shades[shade].neighbors.size
    for neighbor in design.shades[shade].neighbors {
      thread = @threads[neighbor.shade] else continue
      penalty = @penalties[@clash(shade, neighbor.shade)]
      demands.push(Demand { thread, contrast: neighbor.contrast, penalty })
    }
  }

  demands
}

// Returns what putting the group on this thread would add. It stops counting at `limit`.
fn Search.price(edit self, group: [Size], demands: [Demand], thread: Size, limit: Int) -> Int {
  var price = if @uses[thread] == 0 { @design.fee(thread) } else { 0 }
  for shade in group { price += @design.shades[shade].misses[thread] }

  if @has_cloth { price += @cloth_penalty(group, thread) }

  @steps_left -= group.size
  for demand in demands {
    if price >= limit { break }
    @steps_left -= 1
    if not @chart.separates(demand.thread, thread, demand.contrast) { price += demand.penalty }
  }

  price
}

fn Search.cloth_penalty(edit self, group: [Size], thread: Size) -> Int {
  @steps_left -= group.size
  group.sum(shade => {
    if @design.shades[shade].can_have(thread) { 0 } else { @penalties[@clash(shade, shade)] }
  })
}

// Moves shades that share a thread to their cheapest one. Returns whether that's another.
fn Search.improve(edit self, group: [Size]) -> Bool {
  current = @thread_of(group.first() else return false)
  for shade in group { @lift(shade) }

  thread = @cheapest_thread(group, current)
  for shade in group { @place(shade, thread) }

  thread != current
}

// Forces a random shade onto a random thread, most often a near one.
fn Search.kick(edit self) {
  @held = none
  @steps_left -= @penalties.size
  for edit penalty in @penalties { penalty = first_penalty }

  design = @design
  shade = @rng.below(@threads.size)
  if not @can_move(shade) { return }
  candidates = design.shades[shade].candidates
  var thread = candidates[@rng.below(min(candidates.size, 2 << @rng.below(12)))]
  @lift(shade)

  // If the new thread needs a needle, it takes one that no pin or kept thread holds.
  var evicted = List<Size>()
  if not @is_threaded(thread) and @is_full() {
    victim = @palette[@rng.below(@palette.size)]
    group = @movable_on(victim)
    can_evict = group.size == @uses[victim] and not design.kept.has(victim)
    if can_evict { evicted = group } else { thread = victim }
  }

  for other in evicted { @lift(other) }

  @place(shade, thread)
  @held = shade
  for other in evicted { @place(other, @cheapest_thread([other], none)) }
}

// Makes each clash dearer until one of its shades gives way. Returns true once no clash is left.
fn Search.repair(edit self, attempts: Int) -> Bool {
  design = @design
  for attempt in 1..=attempts {
    if attempt > max_repairs / 2 { @held = none }  // The kick itself may be what can't work.
    var is_clean = true
    for at, shade in design.shades {
      // A pinned shade never moves, so only its cloth can rule out the thread that a shade has.
      if not shade.can_have(@thread_of(at)) {
        if @steps_left <= 0 { return false }
        is_clean = false
        @penalties[@clash(at, at)] += first_penalty * attempt
        @give_way(at)
      }

      @steps_left -= shade.neighbors.size
      for neighbor in shade.neighbors {
        if @chart.separates(@thread_of(at), @thread_of(neighbor.shade), neighbor.contrast) {
          continue
        }

        if @steps_left <= 0 { return false }
        is_clean = false
        @penalties[@clash(at, neighbor.shade)] += first_penalty * attempt
        @penalties[@clash(neighbor.shade, at)] += first_penalty * attempt
        @give_way(at)
      }
    }

    if is_clean { return true }
  }

  false
}

// Moves the shade if that's cheaper, alone or with all that share its thread.
fn Search.give_way(edit self, shade: Size) {
  if @can_move(shade) and not @improve([shade]) { _ = @improve(@movable_on(@thread_of(shade))) }
}

// Makes every move that saves something and causes no clash.
fn Search.polish(edit self) {
  @steps_left -= @penalties.size
  for edit penalty in @penalties { penalty = forbidden }

  var has_moved = true
  while has_moved and @steps_left > 0 {
    has_moved = false
    for shade in 0..@threads.size {
      if @can_move(shade) and @improve([shade]) { has_moved = true }
    }

    for thread in copy @palette {
      if @improve(@movable_on(thread)) { has_moved = true }
    }
  }
}
