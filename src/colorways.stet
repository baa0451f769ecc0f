// Splits the search's threads into colorways, so that a logo doesn't change needlessly. A search
// that's cut short may have done better on one fabric than on another that allows the same threads.
import ./design { Design, Shade }

// `chosen` has a thread for each shade. Each fabric gets the nearest of the colorways that it
// allows, or on a tie the first. That takes no new thread, so it needs no more needles.
pub fn share(design: Design, chosen: [Size]) -> List<List<Size>> {
  offers = chosen.chunks(design.colorway_size).map(threads => copy threads)
  design.shades.chunks(design.colorway_size).map(shades => nearest_allowed(shades, offers))
}

fn nearest_allowed(shades: [Shade], offers: [List<Size>]) -> List<Size> {
  allowed = offers.filter(threads => every at, shade in shades { shade.can_have(threads[at]) })
  allowed.min_by(threads => total_miss(shades, threads)) else panic("a fabric allows its own")
}

fn total_miss(shades: [Shade], threads: [Size]) -> Int {
  var total = 0
  for at, shade in shades { total += shade.misses[threads[at]] }

  total
}
