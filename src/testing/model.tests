// Which sets are acceptable and what they cost, written from the README. This shares only the color
// formulas with the server. A design by itself is treated as one colorway, whose fabric is none.
import ../chart { Chart, Code, Name, Thread }
import ../color { Difference }
import ../messages { DesignColor, Fabric, Opaque, Pin, Request, Spool }

pub fn is_loaded(request: Request, code: Code) -> Bool { (request.loaded + request.keep).has(code) }

pub fn is_available(request: Request, thread: Thread) -> Bool {
  thread.is_in_stock or is_loaded(request, thread.code)
}

// The positions of the threads that are available.
pub fn available(shop: Chart, request: Request) -> List<Size> {
  positions = List.filled_by(shop.threads.size, at => Size(at))
  positions.filter(at => is_available(request, shop.threads[at]))
}

pub fn thread_with(shop: Chart, code: Code) -> Thread {
  shop.threads.first_where(thread => thread.code == code) else panic("no such thread")
}

pub fn threads_at(shop: Chart, positions: [Size]) -> List<Thread> {
  positions.map(at => shop.threads[at])
}

// Each colorway's fabric.
pub fn fabrics_of(request: Request) -> List<Fabric?> {
  fabrics = request.fabrics else return [none]
  fabrics.map(fabric => some(fabric))
}

// The fabric's pin for a color replaces the color's own.
pub fn pin_on(fabric: Fabric?, wanted: DesignColor) -> Code? {
  if fabric is some(cloth)
      and cloth.pins.first_where(pin => pin.color == wanted.name) is some(pin) {
    return pin.thread
  }

  wanted.pin
}

// The pins of each colorway in turn.
pub fn pins_in_force(request: Request) -> List<Pin> {
  fabrics_of(request).flat_map(fabric => request.colors.filter_map(wanted => {
    Pin { color: wanted.name, thread: try pin_on(fabric, wanted) }
  }))
}

// The codes of the kept spools and of the pins in force, once each.
pub fn fixed_spools(request: Request) -> List<Code> {
  Set.of(request.keep + pins_in_force(request).map(pin => pin.thread)).keys()
}

pub fn contrast_on(cloth: Opaque, thread: Thread) -> Difference {
  color.difference(cloth.lab(), thread.color)
}

pub fn lies_on_cloth(order: Request, wanted: DesignColor) -> Bool {
  order.on_fabric?.has(wanted.name) else true
}

// Returns how far a color is from a thread, in hundredths, or none if it may not have that thread
// on this fabric.
pub fn miss_on(request: Request, fabric: Fabric?, wanted: DesignColor, thread: Thread) -> Int? {
  if not is_available(request, thread) { return none }
  if pin_on(fabric, wanted) is some(pin) and pin != thread.code { return none }
  if fabric is some(cloth) and lies_on_cloth(request, wanted) {
    if contrast_on(cloth.color, thread) < (cloth.contrast else request.contrast) { return none }
  }

  color.difference(wanted.color.lab(), thread.color).units
}

fn thread_of(request: Request, threads: [Thread], name: Str) -> Thread {
  threads[request.colors.find_where(wanted => wanted.name == name) else panic("no such color")]
}

// Returns how far off a colorway is in total, or none if it isn't acceptable on this fabric.
pub fn total_on(request: Request, fabric: Fabric?, threads: [Thread]) -> Int? {
  if not fits_machine(request, threads) { return none }
  for (one, other) in request.touching + request.distinct {
    if thread_of(request, threads, one).code == thread_of(request, threads, other).code {
      return none
    }
  }

  for (one, other) in request.distinct {
    contrast = color.difference(
      thread_of(request, threads, one).color,
      thread_of(request, threads, other).color,
    )
    if contrast < request.contrast { return none }
  }

  var total = 0
  for at, wanted in request.colors { total += try miss_on(request, fabric, wanted, threads[at]) }

  total
}

// The kept spools stay on their needles while these threads are sewn.
pub fn fits_machine(request: Request, threads: [Thread]) -> Bool {
  Set.of(threads.map(thread => thread.code) + request.keep).size <= request.needles
}

pub fn fees(request: Request, threads: [Thread]) -> Int {
  codes = Set.of(threads.map(thread => thread.code)).keys()
  codes.sum(code => if is_loaded(request, code) { 100 } else { 300 })
}

// Returns what a set costs, in hundredths, or none if it isn't acceptable. `threads` has each
// colorway in turn.
pub fn cost_of(request: Request, threads: [Thread]) -> Int? {
  if not fits_machine(request, threads) { return none }
  size = request.colors.size
  var total = 0
  for at, fabric in fabrics_of(request) {
    total += try total_on(request, fabric, threads[at * size..(at + 1) * size])
  }

  total + fees(request, threads)
}

// Returns what a reply's `threads` should be, if these threads are sewn in this order.
pub fn spools_for(shop: Chart, request: Request, threads: [Thread]) -> List<Spool> {
  Set.of(threads.map(thread => thread.code) + request.keep).keys().map(code => {
    Spool { code, name: thread_with(shop, code).name, loaded: is_loaded(request, code) }
  })
}

// Returns the colors that have any of these pins, in the request's order.
pub fn colors_with(request: Request, pins: [Pin]) -> List<Name> {
  request.colors.map(wanted => wanted.name).filter(name => pins.any(pin => pin.color == name))
}

// Returns the message and the colors that this request should get if it's `impossible`.
pub fn why_impossible(request: Request) -> (Text, List<Name>) {
  if fixed_spools(request).size > request.needles {
    unkept = pins_in_force(request).filter(pin => not request.keep.has(pin.thread))
    message = "the kept spools and the pins need more needles than there are"
    return (message, colors_with(request, unkept))
  }

  counting = if request.keep.is_empty() { "" } else { ", counting one for each kept spool" }
  ("no set of the available threads keeps these colors apart with this many needles{counting}", [])
}
