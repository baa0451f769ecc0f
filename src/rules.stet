// What makes a request valid, the rules that every set must keep, and the check that a set passes
// before it's sent. They compare the reply with the request and the chart's measurements, so they
// don't rely on the search or on any of its tables.
import ./chart { Chart, Code, Name, Thread }
import ./color { Difference }
import ./messages { DesignColor, Fabric, Match, Pair, Pin, Request, ThreadSet }

pub spec fn is_loaded(request: Request, code: Code) -> Bool {
  request.loaded.has(code) or request.keep.has(code)
}

pub spec fn is_available(request: Request, thread: Thread) -> Bool {
  thread.is_in_stock or is_loaded(request, thread.code)
}

pub spec fn is_valid_pair(colors: [DesignColor], pair: Pair) -> Bool {
  pair.0 != pair.1
    and (any one in colors { one.name == pair.0 })
    and any other in colors { other.name == pair.1 }
}

pub spec fn has_valid_pin(chart: Chart, request: Request, wanted: DesignColor) -> Bool {
  if wanted.pin is some(pin) {
    any thread in chart.threads { thread.code == pin and is_available(request, thread) }
  }
}

pub spec fn are_valid_pins(chart: Chart, request: Request, pins: [Pin]) -> Bool {
  pins.all_distinct(pin => pin.color) and every pin in pins {
    (any wanted in request.colors { wanted.name == pin.color }) and any thread in chart.threads {
      thread.code == pin.thread and is_available(request, thread)
    }
  }
}

pub spec fn is_valid_order(chart: Chart, request: Request) -> Bool {
  if request.fabrics is some(fabrics) {
    request.colors.size * fabrics.size <= 100
      and fabrics.all_distinct(fabric => fabric.name)
      and (every fabric in fabrics { are_valid_pins(chart, request, fabric.pins) })
      and if request.on_fabric is some(names) {
        every name in names {
          any wanted in request.colors { wanted.name == name }
        }
      }
  } else {
    request.on_fabric is none
  }
}

// Every name and code in the request means something.
pub spec fn is_valid(chart: Chart, request: Request) -> Bool {
  request.colors.all_distinct(wanted => wanted.name)
    and (every pair in request.touching { is_valid_pair(request.colors, pair) })
    and (every pair in request.distinct { is_valid_pair(request.colors, pair) })
    and (every wanted in request.colors { has_valid_pin(chart, request, wanted) })
    and is_valid_order(chart, request)
    and every code in request.loaded + request.keep {
      any thread in chart.threads { thread.code == code }
    }
}

// Each color has a match, whose thread is in stock or loaded.
pub spec fn covers_colors(chart: Chart, request: Request, matches: [Match]) -> Bool {
  matches.size == request.colors.size
    and (every at, found in matches { found.color == request.colors[at].name })
    and every found in matches {
      any thread in chart.threads {
        thread.code == found.thread and is_available(request, thread)
      }
    }
}

// The fabric's pin for this color allows the thread. If it has none, the color's own pin does.
pub spec fn obeys_pin(fabric: Fabric?, wanted: DesignColor, thread: Str) -> Bool {
  if fabric is some(cloth) and any pin in cloth.pins { pin.color == wanted.name } {
    every pin in cloth.pins {
      if pin.color == wanted.name { pin.thread == thread }
    }
  } else {
    wanted.pin is none or wanted.pin == thread
  }
}

pub spec fn keeps_pins(request: Request, fabric: Fabric?, matches: [Match]) -> Bool {
  every at, wanted in request.colors {
    at < matches.size and obeys_pin(fabric, wanted, matches[at].thread)
  }
}

// The colorways are all sewn without rethreading the machine.
pub spec fn fits_needles(request: Request, set: ThreadSet) -> Bool {
  set.threads.size <= request.needles and every colorway in set.colorways {
    every found in colorway.matches {
      any spool in set.threads { spool.code == found.thread }
    }
  }
}

// The kept spools stay on the machine, so they're among those that have to fit the needles.
pub spec fn keeps_spools(request: Request, set: ThreadSet) -> Bool {
  every code in request.keep {
    any spool in set.threads { spool.code == code }
  }
}

// Each pair names colors that have matches. The next two rules say nothing of one that doesn't.
pub spec fn covers_pairs(request: Request, matches: [Match]) -> Bool {
  every pair in request.touching + request.distinct {
    (any one in matches { one.color == pair.0 }) and any other in matches { other.color == pair.1 }
  }
}

// No shape disappears into one that it touches by being sewn with the same thread.
pub spec fn keeps_edges(request: Request, matches: [Match]) -> Bool {
  every one in matches {
    every other in matches {
      if request.touching.has((one.color, other.color))
          or request.distinct.has((one.color, other.color)) {
        one.thread != other.thread
      }
    }
  }
}

pub spec fn keeps_contrast(chart: Chart, request: Request, matches: [Match]) -> Bool {
  every one in matches {
    every other in matches {
      if request.distinct.has((one.color, other.color)) {
        every first in chart.threads {
          every second in chart.threads {
            if first.code == one.thread and second.code == other.thread {
              color.known_difference(first.color, second.color) is some(contrast)
                and contrast >= request.contrast
            }
          }
        }
      }
    }
  }
}

// The rules that a colorway must keep, whatever its fabric.
pub spec fn is_colorway(chart: Chart, request: Request, matches: [Match]) -> Bool {
  covers_colors(chart, request, matches)
    and covers_pairs(request, matches)
    and keeps_edges(request, matches)
    and keeps_contrast(chart, request, matches)
}

// Every color does, unless the request lists those that do.
pub spec fn lies_on_cloth(request: Request, name: Name) -> Bool {
  if request.on_fabric is some(names) {
    any listed in names { listed == name }
  }
}

pub spec fn stands_out(request: Request, fabric: Fabric, thread: Thread) -> Bool {
  fabric.color.known_miss(thread.color) is some(contrast)
    and contrast >= (fabric.contrast else request.contrast)
}

// No shape disappears into the cloth that it lies on.
pub spec fn shows_on(chart: Chart, request: Request, fabric: Fabric, matches: [Match]) -> Bool {
  every found in matches {
    if lies_on_cloth(request, found.color) {
      any thread in chart.threads {
        thread.code == found.thread and stands_out(request, fabric, thread)
      }
    }
  }
}

// The rules that depend on the fabric.
pub spec fn suits(chart: Chart, request: Request, fabric: Fabric?, matches: [Match]) -> Bool {
  keeps_pins(request, fabric, matches)
    and if fabric is some(cloth) { shows_on(chart, request, cloth, matches) }
}

pub spec fn keeps_rules(chart: Chart, request: Request, set: ThreadSet) -> Bool {
  set.colorways.size == request.colorway_count()
    and fits_needles(request, set)
    and keeps_spools(request, set)
    and every at, colorway in set.colorways {
      colorway.fabric == request.fabric(at)?.name
        and is_colorway(chart, request, colorway.matches)
        and suits(chart, request, request.fabric(at), colorway.matches)
    }
}

// However a set lists its spools, the machine has a needle for each thread that's sewn or kept. So
// no kept spool has to come off to make room.
pub proof fn needs_no_rethreading(chart: Chart, request: Request, set: ThreadSet, needed: [Code]) {
  require keeps_rules(chart, request, set), needed.all_distinct(code => code)
  require every code in needed {
    request.keep.has(code) or any colorway in set.colorways {
      any found in colorway.matches { found.thread == code }
    }
  }

  claim needed.size <= request.needles

  pigeonhole(needed, code => code, set.threads.map(spool => spool.code))
}

// A thread of the cloth's very color only lies on it if tone on tone was asked for.
pub proof fn never_vanishes(
  chart: Chart,
  request: Request,
  set: ThreadSet,
  at: Size,
  found: Match,
) {
  require keeps_rules(chart, request, set), at < set.colorways.size
  require set.colorways[at].matches.has(found), lies_on_cloth(request, found.color)
  claim every thread in chart.threads {
    if request.fabric(at) is some(fabric)
        and thread.code == found.thread
        and thread.color == fabric.color.lab() {
      (fabric.contrast else request.contrast) == 0
    }
  }
}

// No reply at all could keep the rules.
pub spec fn has_no_set(chart: Chart, request: Request) -> Bool {
  opaque
  every set: ThreadSet { not keeps_rules(chart, request, set) }
}

// No fabric's colorway is further off in total than another that would suit that fabric.
pub spec fn has_no_needless_change(chart: Chart, request: Request, set: ThreadSet) -> Bool {
  every at, own in set.colorways {
    every other in set.colorways {
      if suits(chart, request, request.fabric(at), other.matches) {
        own.matches.sum(found => found.difference.units)
          <= other.matches.sum(found => found.difference.units)
      }
    }
  }
}

pub fn is_consistent(chart: Chart, request: Request, set: ThreadSet) -> Bool {
  claim result == has_no_needless_change(chart, request, set)

  every at, own in set.colorways {
    set.colorways.all(other => {
      total_difference(own.matches) <= total_difference(other.matches)
        or not can_sew_on(chart, request, request.fabric(at), other.matches)
    })
  }
}

fn total_difference(matches: [Match]) -> Int { matches.sum(found => Int(found.difference.units)) }

pub fn is_acceptable(chart: Chart, request: Request, set: ThreadSet) -> Bool {
  claim result == keeps_rules(chart, request, set)

  set.colorways.size == request.colorway_count()
    and has_needles(request, set)
    and request.keep.all(code => set.threads.any(spool => spool.code == code))
    and every at, colorway in set.colorways {
      colorway.fabric == request.fabric(at)?.name
        and can_sew(chart, request, colorway.matches)
        and can_sew_on(chart, request, request.fabric(at), colorway.matches)
    }
}

fn has_needles(request: Request, set: ThreadSet) -> Bool {
  claim result == fits_needles(request, set)

  set.threads.size <= request.needles and set.colorways.all(colorway => {
    colorway.matches.all(found => set.threads.any(spool => spool.code == found.thread))
  })
}

fn can_sew(chart: Chart, request: Request, matches: [Match]) -> Bool {
  claim result == is_colorway(chart, request, matches)

  has_allowed_threads(chart, request, matches)
    and has_paired_colors(request, matches)
    and are_apart(chart, request, matches)
}

fn has_allowed_threads(chart: Chart, request: Request, matches: [Match]) -> Bool {
  claim result == covers_colors(chart, request, matches)

  matches.size == request.colors.size
    and every at, found in matches { is_allowed(chart, request, request.colors[at], found) }
}

fn is_allowed(chart: Chart, request: Request, wanted: DesignColor, found: Match) -> Bool {
  thread = chart.threads[chart.find(found.thread) else return false]
  found.color == wanted.name
    and (thread.is_in_stock or request.loaded.has(thread.code) or request.keep.has(thread.code))
}

fn has_paired_colors(request: Request, matches: [Match]) -> Bool {
  claim result == covers_pairs(request, matches)

  names = Set.of(matches.map(found => found.color))
  (request.touching + request.distinct).all(pair => names.has(pair.0) and names.has(pair.1))
}

fn are_apart(chart: Chart, request: Request, matches: [Match]) -> Bool {
  claim if covers_colors(chart, request, matches) {
    result == (keeps_edges(request, matches) and keeps_contrast(chart, request, matches))
  }

  touching = Set.of(request.touching)
  distinct = Set.of(request.distinct)
  matches.all(one => matches.all(other => {
    pair = (one.color, other.color)
    if distinct.has(pair) {
      one.thread != other.thread and has_contrast(chart, one.thread, other.thread, request.contrast)
    } else {
      one.thread != other.thread or not touching.has(pair)
    }
  }))
}

fn has_contrast(chart: Chart, one: Str, other: Str, contrast: Difference) -> Bool {
  first = chart.threads[chart.find(one) else return false]
  second = chart.threads[chart.find(other) else return false]
  color.difference(first.color, second.color) >= contrast
}

fn can_sew_on(chart: Chart, request: Request, fabric: Fabric?, matches: [Match]) -> Bool {
  claim result == suits(chart, request, fabric, matches)

  has_pins = every at, wanted in request.colors {
    at < matches.size and has_pin(fabric, wanted, matches[at].thread)
  }

  cloth = fabric else return has_pins
  has_pins and matches.all(found => {
    not request.is_on_fabric(found.color) or is_visible(chart, request, cloth, found.thread)
  })
}

fn is_visible(chart: Chart, request: Request, fabric: Fabric, code: Str) -> Bool {
  thread = chart.threads[chart.find(code) else return false]
  contrast = color.difference(fabric.color.lab(), thread.color)
  contrast >= (fabric.contrast else request.contrast)
}

fn has_pin(fabric: Fabric?, wanted: DesignColor, thread: Str) -> Bool {
  claim result == obeys_pin(fabric, wanted, thread)

  if fabric is some(cloth) and cloth.pins.any(pin => pin.color == wanted.name) {
    return cloth.pins.all(pin => pin.color != wanted.name or pin.thread == thread)
  }

  wanted.pin is none or wanted.pin == thread
}
