// Why counting pins, or shades that all touch, shows that a design has no plan.
part of obstacles

import ../design { Plan }

// No chart would help.
spec fn lacks_needles(design: Design) -> Bool {
  every chart: Chart { design.is_impossible(chart) }
}

spec fn is_pin(design: Design, thread: Size) -> Bool {
  any shade in design.shades { shade.is_pinned and shade.candidates.first() == thread }
}

// A kept thread holds its needle as a pin does.
proof fn pins_need_needles(design: Design, pins: [Size]) {
  require pins.all_distinct(pin => pin),
    every pin in pins { is_pin(design, pin) or design.kept.has(pin) }
  claim if pins.size > design.needles { lacks_needles(design) }

  prove every chart: Chart {
    every plan: Plan {
      if design.accepts(chart, plan) { pins.size <= design.needles }
    }
  } by {
    pigeonhole(pins, pin => Int(pin), plan.spools)
  }
}

spec fn touches(design: Design, one: Size, other: Size) -> Bool {
  one < design.shades.size
    and any neighbor in design.shades[one].neighbors { neighbor.shade == other }
}

spec fn all_touch(design: Design, group: [Size]) -> Bool {
  (every member in group { member < design.shades.size }) and every at in 0..group.size {
    every earlier in 0..at { touches(design, group[earlier], group[at]) }
  }
}

proof fn group_needs_needles(design: Design, group: [Size]) {
  require all_touch(design, group)
  claim if group.size > design.needles { lacks_needles(design) }

  prove every chart: Chart {
    every plan: Plan {
      if design.accepts(chart, plan) { group.size <= design.needles }
    }
  } by {
    pigeonhole(group, member => plan.threads.get(member) else 0, plan.spools)
  }
}
