// Checks that every name and code in a request means something. The JSON reader has already checked
// its shape and its limits.
import ./chart { Chart, Code, Name, Thread }
import ./messages { DesignColor, Pair, Pin, Request, max_matches }
import ./rules

pub type Error =
  | repeated_color(Text)
  | unknown_color(Text)
  | touches_itself(Text)
  | unknown_thread(Text)
  | out_of_stock(Text)
  | no_fabrics
  | too_many_matches
  | repeated_fabric(Text)
  | pinned_twice(Text)

pub fn Error.message(self) -> Text {
  match self {
    :repeated_color(name) => "two colors are named {name}"
    :unknown_color(name) => "no color is named {name}"
    :touches_itself(name) => "{name} is paired with itself"
    :unknown_thread(code) => "thread {code} isn't in the chart"
    :out_of_stock(code) => "thread {code} is pinned, but it's neither in stock nor loaded"
    :no_fabrics => "there's an on_fabric, but no fabrics"
    :too_many_matches => "colors times fabrics can't be over {max_matches}"
    :repeated_fabric(name) => "two fabrics are named {name}"
    :pinned_twice(name) => "{name} is pinned twice on one fabric"
  }
}

// Fails with the first mistake that it meets, so the order of these checks shows in the replies.
pub fn check(chart: Chart, request: Request) fails Error {
  claim succeeds == rules.is_valid(chart, request)

  names = names_of(request.colors)
  check_codes(chart, request.loaded + request.keep)
  for wanted in request.colors {
    if wanted.pin is some(code) { check_pin(chart, request, code) }
  }

  check_pairs(names, request.touching)
  check_pairs(names, request.distinct)
  check_order(chart, request, names)
}

spec fn are_names_of(colors: [DesignColor], names: Set<Name>) -> Bool {
  (every wanted in colors { names.has(wanted.name) }) and every name in names {
    any wanted in colors { wanted.name == name }
  }
}

fn names_of(colors: [DesignColor]) -> Set<Name> fails Error {
  claim succeeds == colors.all_distinct(wanted => wanted.name)
  claim if succeeds { are_names_of(colors, result) }

  var names = Set<Name>()
  for wanted in colors {
    if not names.add(wanted.name) { fail :repeated_color(wanted.name) }
  }

  names
}

fn check_color(names: Set<Name>, name: Name) fails Error {
  if not names.has(name) { fail :unknown_color(name) }
}

fn thread_with(chart: Chart, code: Code) -> read Thread fails Error {
  chart.threads[chart.find(code) else fail :unknown_thread(code)]
}

fn check_codes(chart: Chart, codes: [Code]) fails Error {
  claim succeeds == every code in codes {
    any thread in chart.threads { thread.code == code }
  }

  for code in codes { _ = thread_with(chart, code) }
}

// A color's own pin and a fabric's are held to the same rule.
fn check_pin(chart: Chart, request: Request, code: Code) fails Error {
  claim succeeds
    == any thread in chart.threads { thread.code == code and rules.is_available(request, thread) }

  if thread_with(chart, code).is_in_stock { return }
  if not request.loaded.has(code) and not request.keep.has(code) { fail :out_of_stock(code) }
}

fn check_pairs(names: Set<Name>, pairs: [Pair]) fails Error {
  claim succeeds
    == every pair in pairs { names.has(pair.0) and names.has(pair.1) and pair.0 != pair.1 }

  for pair in pairs {
    check_color(names, pair.0)
    check_color(names, pair.1)
    if pair.0 == pair.1 { fail :touches_itself(pair.0) }
  }
}

fn check_order(chart: Chart, request: Request, names: Set<Name>) fails Error {
  proved require are_names_of(request.colors, names)
  claim succeeds == rules.is_valid_order(chart, request)

  fabrics = request.fabrics else {
    if request.on_fabric is not none { fail :no_fabrics }
    return
  }

  if request.colors.size * fabrics.size > max_matches { fail :too_many_matches }
  for at, fabric in fabrics {
    if fabrics[..at].any(earlier => earlier.name == fabric.name) {
      fail :repeated_fabric(fabric.name)
    }

    check_fabric_pins(chart, request, names, fabric.pins)
  }

  if request.on_fabric is some(listed) {
    for name in listed { check_color(names, name) }
  }
}

fn check_fabric_pins(chart: Chart, request: Request, names: Set<Name>, pins: [Pin]) fails Error {
  proved require are_names_of(request.colors, names)
  claim succeeds == rules.are_valid_pins(chart, request, pins)

  for at, pin in pins {
    check_color(names, pin.color)
    if pins[..at].any(earlier => earlier.color == pin.color) { fail :pinned_twice(pin.color) }
    check_pin(chart, request, pin.thread)
  }
}
