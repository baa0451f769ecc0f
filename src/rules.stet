// What makes a request valid, the rules that every set must keep, and the check that a set passes
// before it's sent. They compare the reply with the request and the chart's measurements, so they
// don't rely on the search or on any of its tables.
import ./chart { Chart, Thread }
import ./color { Difference }
import ./messages { DesignColor, Match, Matched, Pair, Request }

pub spec fn is_available(request: Request, thread: Thread) -> Bool {
  thread.is_in_stock or request.loaded.has(thread.code)
}

pub spec fn is_valid_pair(colors: [DesignColor], pair: Pair) -> Bool {
  pair.0 != pair.1
    and (any one in colors { one.name == pair.0 })
    and any other in colors { other.name == pair.1 }
}

pub spec fn has_valid_pin(chart: Chart, request: Request, wanted: DesignColor) -> Bool {
  if wanted.pin is some(pin) {
    any thread in chart.threads { thread.code == pin and is_available(request, thread) }
  }
}

// Every name and code in the request means something.
pub spec fn is_valid(chart: Chart, request: Request) -> Bool {
  request.colors.all_distinct(wanted => wanted.name)
    and (every pair in request.touching { is_valid_pair(request.colors, pair) })
    and (every pair in request.distinct { is_valid_pair(request.colors, pair) })
    and (every wanted in request.colors { has_valid_pin(chart, request, wanted) })
    and every code in request.loaded {
      any thread in chart.threads { thread.code == code }
    }
}

// Each color has a match, whose thread is in stock or loaded.
pub spec fn covers_colors(chart: Chart, request: Request, set: Matched) -> Bool {
  set.matches.size == request.colors.size
    and (every at, found in set.matches { found.color == request.colors[at].name })
    and every found in set.matches {
      any thread in chart.threads {
        thread.code == found.thread and is_available(request, thread)
      }
    }
}

pub spec fn keeps_pins(request: Request, set: Matched) -> Bool {
  every at, wanted in request.colors {
    if wanted.pin is some(pin) { at < set.matches.size and set.matches[at].thread == pin }
  }
}

pub spec fn fits_needles(request: Request, set: Matched) -> Bool {
  set.threads.size <= request.needles and every found in set.matches {
    any spool in set.threads { spool.code == found.thread }
  }
}

// Each pair names colors that have matches. The next two rules say nothing of one that doesn't.
pub spec fn covers_pairs(request: Request, set: Matched) -> Bool {
  every pair in request.touching + request.distinct {
    (any one in set.matches { one.color == pair.0 })
      and any other in set.matches { other.color == pair.1 }
  }
}

// No shape disappears into one that it touches by being sewn with the same thread.
pub spec fn keeps_edges(request: Request, set: Matched) -> Bool {
  every one in set.matches {
    every other in set.matches {
      if request.touching.has((one.color, other.color))
          or request.distinct.has((one.color, other.color)) {
        one.thread != other.thread
      }
    }
  }
}

pub spec fn keeps_contrast(chart: Chart, request: Request, set: Matched) -> Bool {
  every one in set.matches {
    every other in set.matches {
      if request.distinct.has((one.color, other.color)) {
        every first in chart.threads {
          every second in chart.threads {
            if first.code == one.thread and second.code == other.thread {
              color.known_difference(first.color, second.color) is some(contrast)
                and contrast >= request.contrast
            }
          }
        }
      }
    }
  }
}

pub spec fn keeps_rules(chart: Chart, request: Request, set: Matched) -> Bool {
  covers_colors(chart, request, set)
    and keeps_pins(request, set)
    and fits_needles(request, set)
    and covers_pairs(request, set)
    and keeps_edges(request, set)
    and keeps_contrast(chart, request, set)
}

// No reply at all could keep the rules.
pub spec fn has_no_set(chart: Chart, request: Request) -> Bool {
  opaque
  every set: Matched { not keeps_rules(chart, request, set) }
}

pub fn is_acceptable(chart: Chart, request: Request, set: Matched) -> Bool {
  claim result == keeps_rules(chart, request, set)

  has_allowed_threads(chart, request, set)
    and set.threads.size <= request.needles
    and set.matches.all(found => set.threads.any(spool => spool.code == found.thread))
    and has_paired_colors(request, set)
    and are_apart(chart, request, set)
}

fn has_allowed_threads(chart: Chart, request: Request, set: Matched) -> Bool {
  claim result == (covers_colors(chart, request, set) and keeps_pins(request, set))

  set.matches.size == request.colors.size
    and every at, found in set.matches { is_allowed(chart, request, request.colors[at], found) }
}

fn is_allowed(chart: Chart, request: Request, wanted: DesignColor, found: Match) -> Bool {
  thread = chart.threads[chart.find(found.thread) else return false]
  found.color == wanted.name
    and (wanted.pin is none or wanted.pin == found.thread)
    and (thread.is_in_stock or request.loaded.has(thread.code))
}

fn has_paired_colors(request: Request, set: Matched) -> Bool {
  claim result == covers_pairs(request, set)

  names = Set.of(set.matches.map(found => found.color))
  (request.touching + request.distinct).all(pair => names.has(pair.0) and names.has(pair.1))
}

fn are_apart(chart: Chart, request: Request, set: Matched) -> Bool {
  claim if covers_colors(chart, request, set) {
    result == (keeps_edges(request, set) and keeps_contrast(chart, request, set))
  }

  touching = Set.of(request.touching)
  distinct = Set.of(request.distinct)
  set.matches.all(one => set.matches.all(other => {
    pair = (one.color, other.color)
    if distinct.has(pair) {
      one.thread != other.thread and has_contrast(chart, one.thread, other.thread, request.contrast)
    } else {
      one.thread != other.thread or not touching.has(pair)
    }
  }))
}

fn has_contrast(chart: Chart, one: Str, other: Str, contrast: Difference) -> Bool {
  first = chart.threads[chart.find(one) else return false]
  second = chart.threads[chart.find(other) else return false]
  color.difference(first.color, second.color) >= contrast
}
