// When the kept spools and the pins leave one needle free, there's only one spool to choose. This
// tries each thread on that needle, and gives each fabric its nearest colorway.
import ./chart { Chart }
import ./design { Choice, Design }
import ./fabric_search

const max_colors = 10

pub fn suits(design: Design) -> Bool {
  design.colorway_size <= max_colors and design.fixed_threads().size + 1 == design.needles
}

// Returns the cheapest set, unless the steps run out. It's `known` if no other beats that.
pub fn run(chart: Chart, design: Design, take known: Choice?, steps: Int) -> Choice? {
  require suits(design)

  var search = Search { chart, design, best: known, steps_left: steps }
  pins = design.pins()
  spare = design.kept.filter(thread => not pins.has(thread))
  search.try_spools(pins, spare)
  for thread in design.free_threads() { search.try_spools(copy pins + [thread], spare) }

  take search.best
}

type Search { chart: read Chart, design: read Design, best: Choice?, steps_left: Int }

// Tries the sets that use all of `paid`, and any of `spare`. A kept spool costs nothing unless it's
// used, so the nearest set may not be the cheapest.
// allow(may-not-terminate): each level has fewer spare spools.
fn Search.try_spools(edit self, paid: [Size], spare: [Size]) {
  if @steps_left <= 0 { return }
  design = @design
  least = @best?.cost else Int.max_value()
  found = design.choice(@nearest_set(copy paid + spare, least - design.fees(paid)) else return)
  if found.cost < least { @best = found }

  // Each of these does without one spare spool, and uses those before it.
  for at in 0..spare.size { @try_spools(copy paid + spare[..at], spare[at + 1..]) }
}

// Returns the nearest set that these spools can sew, if its misses come to less than `limit`.
fn Search.nearest_set(edit self, spools: [Size], limit: Int) -> List<Size>? {
  design = @design
  @steps_left -= design.shades.size * spools.size

  // No color can do better than its nearest spool, and that's enough to rule out most spools.
  var floors = List.filled(design.colorway_count(), 0)
  for at, shade in design.shades {
    allowed = spools.filter(spool => shade.can_have(spool))
    floors[design.colorway_of(at)] += try allowed.map(spool => shade.misses[spool]).min()
  }

  var threads = List<Size>(), room = limit - floors.sum()
  if room <= 0 { return none }
  for fabric, floor in floors {
    goal = fabric_search.Goal.nearest(floor + room)
    colorway = try fabric_search.run(@chart, design, fabric, spools, goal, edit @steps_left)
    threads += colorway.threads
    room -= colorway.cost - floor
  }

  threads
}
