// Looks for a design's cheapest acceptable set, within a fixed amount of work. This decides which
// of the searches run, and in what order.
import ./chart { Chart }
import ./design { Choice, Design }
import ./exact_search
import ./local_search
import ./needle_search
import ./obstacles { Obstacle }
import ./spool_search
import ./swap_search

// The most work that each search may do. README.md says how long that takes.
const exact_steps = 5_000_000
const local_steps = 300_000_000
const needle_steps = 200_000_000
const spool_steps = 100_000_000
const swap_steps = 50_000_000

// The needle search is only run on a design of up to this many colors.
const max_needle_search_colors = 10

// Returns a thread for each shade.
pub fn choose_threads(chart: Chart, design: Design) -> List<Size> fails Obstacle {
  proved require design.keeps_threads_of(chart)
  claim if fails obstacle { obstacle.cause == :gave_up or design.is_impossible(chart) }
  claim if fails obstacle { obstacle.cause.fits(not design.kept.is_empty()) }

  // Only these first two steps are proved never to miss a set, so only they may say there's none.
  if obstacles.find(chart, design) is some(obstacle) { fail obstacle }
  exact = exact_search.run(chart, design, exact_steps)
  if exact.is_complete {
    if exact.best is some(best) { return best.threads }
    fail Obstacle { cause: if design.kept.is_empty() { :no_set } else { :no_set_with_kept } }
  }

  best_effort(chart, design, exact.best)?.threads else fail Obstacle { cause: :gave_up }
}

// For a design that's too large to search in full. The set is no dearer than `known`.
fn best_effort(chart: Chart, design: Design, known: Choice?) -> Choice? {
  // The local search serves most designs. But it moves a few shades at a time, so it can miss a
  // spool that only helps if many move together. The searches after it choose spools instead.
  local = local_search.run(chart, design, known, local_steps)

  // With just one spool to choose, every thread can be tried, whatever the local search found.
  if design.free_needles() == 1 and design.colorway_size <= max_needle_search_colors {
    return needle_search.run(chart, design, local, needle_steps)
  }

  if local is not none { return local }

  // The last resort before giving up is to take any spools that will do, and then improve on them.
  acceptable = try spool_search.run(chart, design, spool_steps)
  swap_search.run(chart, design, acceptable, swap_steps)
}
