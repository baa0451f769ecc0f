// Chooses the spool for one needle, given those on the others. It tries each thread there, and
// gives each fabric its nearest colorway.
import ./chart { Chart }
import ./design { Choice, Design }
import ./fabric_search

// For a design with only one spool to choose. Returns the cheapest set, unless the steps run out.
// It's `known` if no other beats that.
pub fn run(chart: Chart, design: Design, take known: Choice?, steps: Int) -> Choice? {
  require design.free_needles() == 1

  var search = NeedleSearch.new(chart, design, known, steps)
  search.fill_needle([])
  take search.best
}

pub type NeedleSearch {
  chart: read Chart,
  design: read Design,
  free: List<Size>,  // the threads to choose from
  pub readonly best: Choice?,
  steps_left: Int,
}

pub fn NeedleSearch.new(
  chart: Chart,
  design: Design,
  take known: Choice?,
  steps: Int,
) -> NeedleSearch {
  NeedleSearch { chart, design, free: design.free_threads(), best: known, steps_left: steps }
}

// Tries no thread, and then each one, on a needle beside these spools, the kept ones and the pins.
pub fn NeedleSearch.fill_needle(edit self, chosen: [Size]) {
  design = @design
  paid = design.pins() + chosen
  spare = design.kept.filter(thread => not paid.has(thread))
  @try_spools(paid, spare)
  for thread in copy @free {
    if not paid.has(thread) { @try_spools(copy paid + [thread], spare) }
  }
}

// Tries the sets that use all of `paid`, and any of `spare`. A kept spool costs nothing unless it's
// used, so the nearest set may not be the cheapest.
// allow(may-not-terminate): each level has fewer spare spools.
fn NeedleSearch.try_spools(edit self, paid: [Size], spare: [Size]) {
  if @steps_left <= 0 { return }
  design = @design
  least = @best?.cost else Int.max_value()
  found = design.choice(@nearest_set(copy paid + spare, least - design.fees(paid)) else return)
  if found.cost < least { @best = found }

  // Each of these does without one spare spool, and uses those before it.
  for at in 0..spare.size { @try_spools(copy paid + spare[..at], spare[at + 1..]) }
}

// Returns the nearest set that these spools can sew, if its misses come to less than `limit`.
fn NeedleSearch.nearest_set(edit self, spools: [Size], limit: Int) -> List<Size>? {
  design = @design
  @steps_left -= design.shades.size * spools.size

  // No shade can do better than its nearest spool, and that's enough to rule out most spools.
  var floors = List.filled(design.colorway_count(), 0)
  for at, shade in design.shades {
    allowed = spools.filter(spool => shade.can_have(spool))
    floors[design.colorway_of(at)] += try allowed.map(spool => shade.misses[spool]).min()
  }

  var threads = List<Size>(), room = limit - floors.sum()
  if room <= 0 { return none }
  for fabric, floor in floors {
    goal = fabric_search.Goal.nearest(floor + room)
    colorway = try fabric_search.run(@chart, design, fabric, spools, goal, edit @steps_left)
    threads += colorway.threads
    room -= colorway.total_miss - floor
  }

  threads
}
