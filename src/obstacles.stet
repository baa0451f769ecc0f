// Finds the plain reasons why a design can have no acceptable set, so that its digitizer is told
// what to change.
part proofs/obstacles

import ./chart { Chart }
import ./design { Design }
import ./messages { Reason }

// `shades` are those that are to blame, if any are known. `fabric` is the first colorway that has
// the trouble, unless that's the whole design's.
pub data Obstacle {
  reason: Reason,
  shades: List<Size> = [],
  fabric: Size? = none,
  is_crowded: Bool = false,  // whether the kept threads and the pins alone need too many needles
}

// Returns none if it sees no obstacle, which doesn't mean that there is a set.
pub fn find(chart: Chart, design: Design) -> Obstacle? {
  claim if result is not none { design.is_impossible(chart) }

  lost_on_fabric(design)
    else too_many_pins(design)
    else clashing_pins(chart, design)
    else too_few_needles(design)
    else too_many_kept(design)
}

fn lost_on_fabric(design: Design) -> Obstacle? {
  claim if result is not none {
    any shade in design.shades { shade.candidates.is_empty() }
  }

  var shades = List<Size>()
  for at, shade in design.shades {
    if shade.is_on_cloth and shade.candidates.is_empty() { shades.push(at) }
  }

  fabric = design.colorway_of(try shades.first())
  shades.retain(at => design.colorway_of(at) == fabric)
  Obstacle { reason: :lost_on_fabric, shades, fabric }
}

fn too_many_pins(design: Design) -> Obstacle? {
  claim if result is not none { lacks_needles(design) }

  var shades = List<Size>(), threads = Set<Size>()
  for at, shade in design.shades {
    threads.add(shade.pin() else continue)
    shades.push(at)
  }

  proof pins_need_needles(design, threads.keys())
  if threads.size > design.needles { Obstacle { reason: :too_many_pins, shades } } else { none }
}

fn clashing_pins(chart: Chart, design: Design) -> Obstacle? {
  claim if result is not none { design.is_impossible(chart) }

  for at, shade in design.shades {
    pin = shade.pin() else continue
    for neighbor in shade.neighbors {
      other_pin = design.shades[neighbor.shade].pin() else continue
      if not chart.separates(pin, other_pin, neighbor.contrast) {
        fabric = design.colorway_of(at)
        return Obstacle { reason: :pins_clash, shades: [at, neighbor.shade], fabric }
      }
    }
  }

  none
}

// Shades that all touch each other need a needle each. This grows such a group from each shade.
fn too_few_needles(design: Design) -> Obstacle? {
  claim if result is not none { lacks_needles(design) }

  for first, shade in design.shades {
    var group: List<Size> = [first], joinable = shade.neighbors.map(neighbor => neighbor.shade)
    while joinable.max_by(at => design.shades[at].neighbors.size) is some(best) {
      // The group's shades all touch, and any shade that's still joinable touches them all.
      invariant all_touch(design, group)
      invariant every member in group {
        every at in joinable { touches(design, member, at) }
      }

      next = Size(best)
      group.push(next)
      joinable.retain(at => design.shades[next].neighbors.any(neighbor => neighbor.shade == at))
    }

    proof group_needs_needles(design, group)
    if group.size > design.needles {
      return Obstacle { reason: :too_few_needles, shades: group.sorted() }
    }
  }

  none
}

// The kept threads and the pins each need a needle, whatever the other shades get.
fn too_many_kept(design: Design) -> Obstacle? {
  claim if result is not none { lacks_needles(design) }

  threads = design.fixed_threads()
  proof pins_need_needles(design, threads)
  if threads.size <= design.needles { return none }

  var shades = List<Size>()
  for at, shade in design.shades {
    if shade.pin() is some(pin) and not design.kept.has(pin) { shades.push(at) }
  }

  Obstacle { reason: :impossible, shades, is_crowded: true }
}
