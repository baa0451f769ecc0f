// Why a request that has an acceptable set becomes a design that has a plan.
part of design

import ../chart { Thread }
import ../messages { Match, ThreadSet }

// The shade allows each thread that the request allows for this color on this fabric.
spec fn offers_all(
  chart: Chart,
  request: Request,
  fabric: Fabric?,
  wanted: DesignColor,
  shade: Shade,
) -> Bool {
  every at, thread in chart.threads {
    if may_have(request, fabric, wanted, thread) { shade.allows(at) }
  }
}

spec fn may_have(request: Request, fabric: Fabric?, wanted: DesignColor, thread: Thread) -> Bool {
  rules.is_available(request, thread)
    and rules.obeys_pin(fabric, wanted, thread.code)
    and if fabric is some(cloth) and rules.lies_on_cloth(request, wanted.name) {
      rules.stands_out(request, cloth, thread)
    }
}

spec fn is_in_chart(chart: Chart, code: Str) -> Bool {
  any thread in chart.threads { thread.code == code }
}

spec fn has_known_pins(chart: Chart, fabric: Fabric) -> Bool {
  every pin in fabric.pins { is_in_chart(chart, pin.thread) }
}

spec fn marks_lost(chart: Chart, request: Request, fabric: Fabric, is_lost: [Bool]) -> Bool {
  is_lost.size == chart.threads.size and every at, thread in chart.threads {
    is_lost[at] != rules.stands_out(request, fabric, thread)
  }
}

spec fn are_paired(positions: Map<Text, Size>, pairs: [Pair], one: Int, other: Int) -> Bool {
  any pair in pairs {
    positions.get(pair.0) == one and positions.get(pair.1) == other
      or positions.get(pair.1) == one and positions.get(pair.0) == other
  }
}

// The request lists the two colors in this order, and asks for at least this contrast.
spec fn asks_for(request: Request, one: Int, other: Int, contrast: Int) -> Bool {
  0 <= one < request.colors.size and 0 <= other < request.colors.size and {
    pair = (request.colors[one].name, request.colors[other].name)
    request.touching.has(pair) and contrast <= 0
      or request.distinct.has(pair) and contrast <= request.contrast.units
  }
}

spec fn asks_either_way(request: Request, one: Int, other: Int, contrast: Int) -> Bool {
  asks_for(request, one, other, contrast) or asks_for(request, other, one, contrast)
}

// The shades of the design by itself, before it's put on any fabric.
spec fn are_own_shades(chart: Chart, request: Request, shades: [Shade]) -> Bool {
  shades.size == request.colors.size and every at, shade in shades {
    are_misses(chart, request.colors[at], shade.misses)
      and offers_all(chart, request, none, request.colors[at], shade)
      and not shade.is_on_cloth
      and every neighbor in shade.neighbors {
        asks_either_way(request, at, neighbor.shade, neighbor.contrast)
      }
  }
}

// The shade at this position asks no more than the request does of its color on this fabric, and
// only touches others in its own colorway.
spec fn is_shade_at(
  chart: Chart,
  request: Request,
  fabric: Fabric?,
  at: Size,
  shade: Shade,
) -> Bool {
  size = request.colors.size
  wanted = request.colors[at % size]
  are_misses(chart, wanted, shade.misses)
    and offers_all(chart, request, fabric, wanted, shade)
    and every neighbor in shade.neighbors {
      neighbor.shade / size == at / size
        and asks_either_way(request, at % size, neighbor.shade % size, neighbor.contrast)
    }
}

spec fn asks_no_more(chart: Chart, request: Request, design: Design) -> Bool {
  design.needles == request.needles
    and lists_kept(chart, request, design.kept)
    and design.shades.size == request.colorway_count() * request.colors.size
    and every at, shade in design.shades {
      is_shade_at(chart, request, request.fabric(at / request.colors.size), at, shade)
    }
}

spec fn position_of(chart: Chart, code: Str) -> Int {
  claim every at, thread in chart.threads {
    if thread.code == code { result == at }
  }

  chart.threads.find_where(thread => thread.code == code) else -1
}

// The thread that the set gives to the shade at this position.
spec fn thread_at(chart: Chart, set: ThreadSet, size: Int, at: Int) -> Int {
  if size <= 0 { return -1 }
  colorway = set.colorways.get(at / size) else return -1
  found = colorway.matches.get(at % size) else return -1
  position_of(chart, found.thread)
}

spec fn plan_of(chart: Chart, design: Design, size: Int, set: ThreadSet) -> Plan {
  Plan {
    threads: range_list(0, design.shades.size).map(at => thread_at(chart, set, size, at)),
    spools: set.threads.map(spool => position_of(chart, spool.code)),
  }
}

proof fn pair_is_apart(
  chart: Chart,
  request: Request,
  matches: [Match],
  one: Int,
  other: Int,
  contrast: Int,
) {
  require rules.is_colorway(chart, request, matches), asks_for(request, one, other, contrast)

  spec first = position_of(chart, matches[one].thread)
  spec second = position_of(chart, matches[other].thread)
  claim chart.are_apart(first, second, contrast) and chart.are_apart(second, first, contrast)

  color.is_symmetric(chart.threads[first].color, chart.threads[second].color)
}

proof fn shade_is_served(chart: Chart, request: Request, set: ThreadSet, at: Size, shade: Shade) {
  spec size = request.colors.size

  require rules.keeps_rules(chart, request, set), at < request.colorway_count() * size
  require is_shade_at(chart, request, request.fabric(at / size), at, shade)

  spec thread = thread_at(chart, set, size, at)
  claim shade.allows(thread)
  claim any spool in set.threads { position_of(chart, spool.code) == thread }
  claim every neighbor in shade.neighbors {
    neighbor.shade < request.colorway_count() * size
      and chart.are_apart(thread, thread_at(chart, set, size, neighbor.shade), neighbor.contrast)
  } by {
    matches = set.colorways[at / size].matches
    if asks_for(request, at % size, neighbor.shade % size, neighbor.contrast) {
      pair_is_apart(chart, request, matches, at % size, neighbor.shade % size, neighbor.contrast)
    } else {
      pair_is_apart(chart, request, matches, neighbor.shade % size, at % size, neighbor.contrast)
    }
  }
}

proof fn set_is_a_plan(chart: Chart, request: Request, design: Design, set: ThreadSet) {
  require asks_no_more(chart, request, design), rules.keeps_rules(chart, request, set)

  spec plan = plan_of(chart, design, request.colors.size, set)
  claim design.accepts(chart, plan)

  prove every at, shade in design.shades {
    thread = plan.threads[at]
    shade.allows(thread) and plan.spools.has(thread) and every neighbor in shade.neighbors {
      neighbor.shade < design.shades.size
        and chart.are_apart(thread, plan.threads[neighbor.shade], neighbor.contrast)
    }
  } by {
    shade_is_served(chart, request, set, at, shade)
  }
}

proof fn loses_no_set(chart: Chart, request: Request, design: Design) {
  require asks_no_more(chart, request, design)
  claim if design.is_impossible(chart) { rules.has_no_set(chart, request) }

  prove every set: ThreadSet {
    if rules.keeps_rules(chart, request, set) { not design.is_impossible(chart) }
  } by {
    set_is_a_plan(chart, request, design, set)
  }
}
