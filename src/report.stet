// Describes a set to the digitizer: how far off each match is, which spools it needs, and which
// matches are poor.
import ./chart { Chart, Name, Thread }
import ./color { DeltaE, Difference }
import ./design { Design }
import ./messages { Colorway, Fabric, Match, Request, Spool, ThreadSet }
import ./rules

// Each match reports the difference between its own color and its own thread.
spec fn has_true_differences(chart: Chart, request: Request, matches: [Match]) -> Bool {
  matches.size <= request.colors.size and every at, found in matches {
    found.color == request.colors[at].name and any thread in chart.threads {
      thread.code == found.thread
        and request.colors[at].color.known_miss(thread.color) == found.difference
    }
  }
}

// A match has a contrast exactly when its color lies on a cloth, and it's its own thread's.
spec fn has_true_contrasts(
  chart: Chart,
  request: Request,
  fabric: Fabric?,
  matches: [Match],
) -> Bool {
  every found in matches {
    if fabric is some(cloth) and rules.lies_on_cloth(request, found.color) {
      found.contrast is not none and any thread in chart.threads {
        thread.code == found.thread and cloth.color.known_miss(thread.color) == found.contrast
      }
    } else {
      found.contrast is none
    }
  }
}

// Each spool is used or kept, is listed once, has its name from the chart, and is marked if it's
// loaded.
spec fn has_true_spools(chart: Chart, request: Request, set: ThreadSet) -> Bool {
  set.threads.all_distinct(spool => spool.code) and every spool in set.threads {
    spool.loaded == rules.is_loaded(request, spool.code)
      and (request.keep.has(spool.code) or any colorway in set.colorways {
        any found in colorway.matches { found.thread == spool.code }
      })
      and any thread in chart.threads { thread.code == spool.code and thread.name == spool.name }
  }
}

// A color is flagged exactly when its match is over the tolerance, and the poorest comes first.
spec fn has_true_flags(matches: [Match], tolerance: DeltaE, poor: [Name]) -> Bool {
  (every found in matches { poor.has(found.color) == (found.difference > tolerance) })
    and (every name in poor {
      any found in matches { found.color == name }
    })
    and poor.all_distinct(name => name)
    and every at in 1..poor.size {
      any one in matches {
        one.color == poor[at - 1] and any other in matches {
          other.color == poor[at] and one.difference >= other.difference
        }
      }
    }
}

pub spec fn is_true(chart: Chart, request: Request, set: ThreadSet) -> Bool {
  has_true_spools(chart, request, set) and every at, colorway in set.colorways {
    has_true_differences(chart, request, colorway.matches)
      and has_true_contrasts(chart, request, request.fabric(at), colorway.matches)
      and has_true_flags(colorway.matches, request.tolerance, colorway.poor)
  }
}

// `chosen` has a list for each colorway, with a thread for each color.
pub fn describe(chart: Chart, request: Request, design: Design, chosen: [List<Size>]) -> ThreadSet {
  proved require design.measures(chart, request), request.colors.all_distinct(wanted => wanted.name)
  claim is_true(chart, request, result)

  var colorways = List<Colorway>()
  for at, threads in chosen {
    matches = matches_for(chart, request, design, request.fabric(at), threads)
    poor = poorest(matches, request.tolerance)
    colorways.push(Colorway { fabric: request.fabric(at)?.name, matches, poor })
  }

  ThreadSet { colorways, threads: spools_for(chart, design, copy chosen + [design.kept]) }
}

fn matches_for(
  chart: Chart,
  request: Request,
  design: Design,
  fabric: Fabric?,
  chosen: [Size],
) -> List<Match> {
  proved require design.measures(chart, request)
  claim has_true_differences(chart, request, result)
  claim has_true_contrasts(chart, request, fabric, result)
  claim result.size == chosen.size and every at, position in chosen {
    position < chart.threads.size and result[at].thread == chart.threads[position].code
  }

  var matches = List<Match>()
  for at, position in chosen {
    matches.push(Match {
      color: request.colors[at].name,
      thread: chart.threads[position].code,
      difference: DeltaE.units(design.shades[at].misses[position]),
      contrast: contrast_on(request, fabric, request.colors[at].name, chart.threads[position]),
    })
  }

  matches
}

fn contrast_on(request: Request, fabric: Fabric?, name: Name, thread: Thread) -> Difference? {
  cloth = try fabric
  if not request.is_on_fabric(name) { return none }
  color.difference(cloth.color.lab(), thread.color)
}

spec fn is_spool_of(chart: Chart, design: Design, lists: [List<Size>], spool: Spool) -> Bool {
  any threads in lists {
    any position in threads {
      position < chart.threads.size
        and position < design.is_loaded.size
        and spool.code == chart.threads[position].code
        and spool.name == chart.threads[position].name
        and spool.loaded == design.is_loaded[position]
    }
  }
}

// Lists each thread once, where it's first mentioned.
fn spools_for(chart: Chart, design: Design, lists: [List<Size>]) -> List<Spool> {
  claim result.all_distinct(spool => spool.code)
  claim every spool in result { is_spool_of(chart, design, lists, spool) }

  var spools = List<Spool>()
  for threads in lists {
    invariant spools.all_distinct(spool => spool.code)

    for position in threads {
      thread = chart.threads[position]
      spool = Spool { code: thread.code, name: thread.name, loaded: design.is_loaded[position] }
      spools.push_unique(spool)
    }
  }

  spools
}

fn poorest(matches: [Match], tolerance: DeltaE) -> List<Name> {
  // A color is flagged exactly when its match is over the tolerance.
  claim every found in matches {
    if found.difference > tolerance { result.has(found.color) }
  }

  claim every name in result {
    any found in matches { found.color == name and found.difference > tolerance }
  }

  claim if matches.all_distinct(found => found.color) { has_true_flags(matches, tolerance, result) }

  matches
    .filter(found => found.difference > tolerance)
    .sorted_by(found => -found.difference.units)
    .map(found => found.color)
}
