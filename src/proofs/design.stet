// Why a request that has an acceptable set becomes a design that has a plan.
part of design

import ../messages { Match, ThreadSet }

// The shade allows each thread that the request allows for this color.
spec fn offers_all(chart: Chart, request: Request, wanted: DesignColor, shade: Shade) -> Bool {
  every at, thread in chart.threads {
    if rules.is_available(request, thread) and (wanted.pin is none or wanted.pin == thread.code) {
      shade.allows(at)
    }
  }
}

spec fn are_paired(positions: Map<Text, Size>, pairs: [Pair], one: Int, other: Int) -> Bool {
  any pair in pairs {
    positions.get(pair.0) == one and positions.get(pair.1) == other
      or positions.get(pair.1) == one and positions.get(pair.0) == other
  }
}

// The request lists the two colors in this order, and asks for at least this contrast.
spec fn asks_for(request: Request, one: Int, other: Int, contrast: Int) -> Bool {
  0 <= one < request.colors.size and 0 <= other < request.colors.size and {
    pair = (request.colors[one].name, request.colors[other].name)
    request.touching.has(pair) and contrast <= 0
      or request.distinct.has(pair) and contrast <= request.contrast.units
  }
}

spec fn asks_no_more(chart: Chart, request: Request, design: Design) -> Bool {
  design.needles == request.needles
    and design.shades.size == request.colors.size
    and (every at, shade in design.shades { offers_all(chart, request, request.colors[at], shade) })
    and every at, shade in design.shades {
      every neighbor in shade.neighbors {
        asks_for(request, at, neighbor.color, neighbor.contrast)
          or asks_for(request, neighbor.color, at, neighbor.contrast)
      }
    }
}

spec fn position_of(chart: Chart, code: Str) -> Int {
  claim every at, thread in chart.threads {
    if thread.code == code { result == at }
  }

  chart.threads.find_where(thread => thread.code == code) else -1
}

spec fn plan_of(chart: Chart, set: ThreadSet) -> Plan {
  Plan {
    threads: set.colorways
      .flat_map(colorway => colorway.matches)
      .map(found => position_of(chart, found.thread)),
    spools: set.threads.map(spool => position_of(chart, spool.code)),
  }
}

proof fn pair_is_apart(
  chart: Chart,
  request: Request,
  matches: [Match],
  one: Int,
  other: Int,
  contrast: Int,
) {
  require rules.is_colorway(chart, request, matches), asks_for(request, one, other, contrast)

  spec first = position_of(chart, matches[one].thread)
  spec second = position_of(chart, matches[other].thread)
  claim chart.are_apart(first, second, contrast) and chart.are_apart(second, first, contrast)

  color.is_symmetric(chart.threads[first].color, chart.threads[second].color)
}

proof fn set_is_a_plan(chart: Chart, request: Request, design: Design, set: ThreadSet) {
  require asks_no_more(chart, request, design), rules.keeps_rules(chart, request, set)
  claim design.accepts(chart, plan_of(chart, set))

  plan = plan_of(chart, set)
  prove every at, shade in design.shades {
    every neighbor in shade.neighbors {
      neighbor.color < design.shades.size
        and chart.are_apart(plan.threads[at], plan.threads[neighbor.color], neighbor.contrast)
    }
  } by {
    if asks_for(request, at, neighbor.color, neighbor.contrast) {
      pair_is_apart(chart, request, set.colorways[0].matches, at, neighbor.color, neighbor.contrast)
    } else {
      pair_is_apart(chart, request, set.colorways[0].matches, neighbor.color, at, neighbor.contrast)
    }
  }
}

proof fn loses_no_set(chart: Chart, request: Request, design: Design) {
  require asks_no_more(chart, request, design)
  claim if design.is_impossible(chart) { rules.has_no_set(chart, request) }

  prove every set: ThreadSet {
    if rules.keeps_rules(chart, request, set) { not design.is_impossible(chart) }
  } by {
    set_is_a_plan(chart, request, design, set)
  }
}
