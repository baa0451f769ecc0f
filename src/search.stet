// Looks for a design's cheapest acceptable set, within a fixed amount of work.
import ./chart { Chart }
import ./design { Design }
import ./exact_search
import ./last_needle
import ./local_search
import ./obstacles { Obstacle }
import ./spool_search

// Together these take about a second and a half at most.
const exact_steps = 5_000_000
const local_steps = 300_000_000
const last_needle_steps = 200_000_000
const spool_steps = 100_000_000
const swap_steps = 50_000_000

// Returns a thread for each color.
pub fn choose_threads(chart: Chart, design: Design) -> List<Size> fails Obstacle {
  proved require design.keeps_threads_of(chart)
  claim if fails obstacle { obstacle.reason == :gave_up or design.is_impossible(chart) }

  if obstacles.find(chart, design) is some(obstacle) { fail obstacle }
  exact = exact_search.run(chart, design, exact_steps)
  if exact.is_complete {
    return exact.best?.threads else fail Obstacle { reason: :impossible }
  }

  var best = local_search.run(chart, design, exact.best, local_steps)
  if last_needle.suits(design) {
    best = last_needle.run(chart, design, best, last_needle_steps)
  } else if best is none and spool_search.run(chart, design, spool_steps) is some(found) {
    best = last_needle.swap_spools(chart, design, found, swap_steps)
  }

  best?.threads else fail Obstacle { reason: :gave_up }
}
