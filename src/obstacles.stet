// Finds the plain reasons why a design can have no acceptable set, so that its digitizer is told
// what to change.
part proofs/obstacles

import ./chart { Chart }
import ./design { Design }
import ./messages { Reason }

// Why a design gets no set. A reply gives the cause's reason and its message.
pub table Cause    | reason: Reason {
  lost_on_fabric   | :lost_on_fabric
  too_many_pins    | :too_many_pins
  pins_clash       | :pins_clash
  too_few_needles  | :too_few_needles
  too_many_kept    | :impossible
  no_set           | :impossible
  no_set_with_kept | :impossible
  gave_up          | :gave_up
}

const no_set_message =
  "no set of the available threads keeps these colors apart with this many needles"

pub table Cause.message(self) -> Text {
  :lost_on_fabric   => "no thread that these colors may have stands out enough from this fabric"
  :too_many_pins    => "these colors are pinned to more threads than there are needles"
  :pins_clash       => "these colors touch, and their pinned threads are too alike"
  :too_few_needles  => "these colors all touch each other, so they need a needle each"
  :too_many_kept    => "the kept spools and the pins need more needles than there are"
  :no_set           => no_set_message
  :no_set_with_kept => no_set_message + ", counting one for each kept spool"
  :gave_up          => "the search found no acceptable set, though there may be one"
}

// The kept spools are blamed for `impossible` exactly when there are any.
pub spec fn Cause.fits(self, keeps_spools: Bool) -> Bool {
  match self {
    :too_many_kept | :no_set_with_kept => keeps_spools
    :no_set => not keeps_spools
    :lost_on_fabric | :too_many_pins | :pins_clash | :too_few_needles | :gave_up => true
  }
}

// `shades` are those that are to blame, if any are known. `fabric` is the first colorway that has
// the trouble, unless that's the whole design's.
pub data Obstacle { cause: Cause, shades: List<Size> = [], fabric: Size? = none }

// Returns none if it sees no obstacle, which doesn't mean that there is a set.
pub fn find(chart: Chart, design: Design) -> Obstacle? {
  claim if result is not none { design.is_impossible(chart) }
  claim if result is some(found) { found.cause.fits(not design.kept.is_empty()) }

  lost_on_fabric(design)
    else too_many_pins(design)
    else clashing_pins(chart, design)
    else too_few_needles(design)
    else too_many_kept(design)
}

fn lost_on_fabric(design: Design) -> Obstacle? {
  claim if result is not none {
    any shade in design.shades { shade.candidates.is_empty() }
  }

  var shades = List<Size>()
  for at, shade in design.shades {
    if shade.is_on_cloth and shade.candidates.is_empty() { shades.push(at) }
  }

  fabric = design.colorway_of(try shades.first())
  shades.retain(at => design.colorway_of(at) == fabric)
  Obstacle { cause: :lost_on_fabric, shades, fabric }
}

fn too_many_pins(design: Design) -> Obstacle? {
  claim if result is not none { lacks_needles(design) }

  pins = design.pins()
  proof pins_need_needles(design, pins)
  if pins.size <= design.needles { return none }
  Obstacle { cause: :too_many_pins, shades: pinned_to(design, pins) }
}

// Returns the shades that are pinned to any of these threads.
fn pinned_to(design: Design, threads: [Size]) -> List<Size> {
  var shades = List<Size>()
  for at, shade in design.shades {
    if shade.pin() is some(pin) and threads.has(pin) { shades.push(at) }
  }

  shades
}

fn clashing_pins(chart: Chart, design: Design) -> Obstacle? {
  claim if result is not none { design.is_impossible(chart) }

  for at, shade in design.shades {
    pin = shade.pin() else continue
    for neighbor in shade.neighbors {
      other_pin = design.shades[neighbor.shade].pin() else continue
      if not chart.separates(pin, other_pin, neighbor.contrast) {
        fabric = design.colorway_of(at)
        return Obstacle { cause: :pins_clash, shades: [at, neighbor.shade], fabric }
      }
    }
  }

  none
}

// Shades that all touch each other need a needle each. This grows such a group from each shade.
fn too_few_needles(design: Design) -> Obstacle? {
  claim if result is not none { lacks_needles(design) }

  for first, shade in design.shades {
    var group: List<Size> = [first], joinable = shade.neighbors.map(neighbor => neighbor.shade)
    while joinable.max_by(at => design.shades[at].neighbors.size) is some(best) {
      // The group's shades all touch, and any shade that's still joinable touches them all.
      invariant all_touch(design, group)
      invariant every member in group {
        every at in joinable { touches(design, member, at) }
      }

      next = Size(best)
      group.push(next)
      joinable.retain(at => design.shades[next].neighbors.any(neighbor => neighbor.shade == at))
    }

    proof group_needs_needles(design, group)
    if group.size > design.needles {
      return Obstacle { cause: :too_few_needles, shades: group.sorted() }
    }
  }

  none
}

// The kept threads and the pins each need a needle, whatever the other shades get.
fn too_many_kept(design: Design) -> Obstacle? {
  claim if result is not none { lacks_needles(design) }

  proof pins_need_needles(design, design.fixed_threads())
  if design.kept.is_empty() or design.free_needles() >= 0 { return none }
  unkept = design.pins().filter(pin => not design.kept.has(pin))
  Obstacle { cause: :too_many_kept, shades: pinned_to(design, unkept) }
}
