// Which sets are acceptable and what they cost, written from the README. This shares only the color
// formulas with the server.
import ../chart { Chart, Code, Name, Thread }
import ../color { Difference }
import ../messages { DesignColor, Fabric, Opaque, Request, Spool }

pub fn is_loaded(request: Request, code: Code) -> Bool { (request.loaded + request.keep).has(code) }

// The positions of the threads that are in stock or loaded.
pub fn available(shop: Chart, request: Request) -> List<Size> {
  List
    .filled_by(shop.threads.size, at => Size(at))
    .filter(at => shop.threads[at].is_in_stock or is_loaded(request, shop.threads[at].code))
}

pub fn fabrics_of(order: Request) -> List<Fabric> { order.fabrics else panic("it's an order") }

// Returns the order's design, with the pins that are in force on this fabric.
pub fn design_on(order: Request, fabric: Fabric) -> Request {
  var design = Request { ..order, fabrics: none, on_fabric: none }
  for edit wanted in design.colors {
    for pin in fabric.pins {
      if pin.color == wanted.name { wanted.pin = pin.thread }
    }
  }

  design
}

// The codes of the kept spools and of the pins in force, once each.
pub fn fixed_spools(order: Request) -> List<Code> {
  in_force = fabrics_of(order).flat_map(fabric => design_on(order, fabric).colors)
  Set.of(order.keep + in_force.filter_map(wanted => wanted.pin)).keys()
}

pub fn contrast_on(cloth: Opaque, thread: Thread) -> Difference {
  color.difference(cloth.lab(), thread.color)
}

pub fn lies_on_cloth(order: Request, wanted: DesignColor) -> Bool {
  order.on_fabric?.has(wanted.name) else true
}

pub fn is_lost(order: Request, fabric: Fabric, wanted: DesignColor, thread: Thread) -> Bool {
  lies_on_cloth(order, wanted)
    and contrast_on(fabric.color, thread) < (fabric.contrast else order.contrast)
}

// The kept spools stay on their needles while these threads are sewn.
pub fn fits_machine(request: Request, threads: [Thread]) -> Bool {
  Set.of(threads.map(thread => thread.code) + request.keep).size <= request.needles
}

pub fn fees(request: Request, threads: [Thread]) -> Int {
  codes = Set.of(threads.map(thread => thread.code)).keys()
  codes.sum(code => if is_loaded(request, code) { 100 } else { 300 })
}

fn thread_of(request: Request, threads: [Thread], name: Str) -> Thread {
  threads[request.colors.find_where(wanted => wanted.name == name) else panic("no such color")]
}

// Returns what a set costs, in hundredths, or none if it isn't acceptable.
pub fn cost_of(request: Request, threads: [Thread]) -> Int? {
  if not fits_machine(request, threads) { return none }
  for (one, other) in request.touching + request.distinct {
    if thread_of(request, threads, one).code == thread_of(request, threads, other).code {
      return none
    }
  }

  for (one, other) in request.distinct {
    contrast = color.difference(
      thread_of(request, threads, one).color,
      thread_of(request, threads, other).color,
    )
    if contrast < request.contrast { return none }
  }

  var cost = 0
  for at, wanted in request.colors {
    thread = threads[at]
    if wanted.pin is some(pin) and pin != thread.code { return none }
    if not thread.is_in_stock and not is_loaded(request, thread.code) { return none }
    cost += color.difference(wanted.color.lab(), thread.color).units
  }

  cost + fees(request, threads)
}

// Returns how far off a colorway is in total, or none if it isn't acceptable on this fabric.
pub fn total_on(order: Request, fabric: Fabric, threads: [Thread]) -> Int? {
  for at, wanted in order.colors {
    if is_lost(order, fabric, wanted, threads[at]) { return none }
  }

  (try cost_of(design_on(order, fabric), threads)) - fees(order, threads)
}

// `threads` has each fabric's colorway in turn. Returns none if they aren't acceptable.
pub fn cost_of_order(order: Request, threads: [Thread]) -> Int? {
  if not fits_machine(order, threads) { return none }
  size = order.colors.size
  var cost = fees(order, threads)
  for at, fabric in fabrics_of(order) {
    cost += try total_on(order, fabric, threads[at * size..(at + 1) * size])
  }

  cost
}

// Returns what a reply's `threads` should be, if these threads are sewn in this order.
pub fn spools_for(shop: Chart, request: Request, threads: [Thread]) -> List<Spool> {
  Set.of(threads.map(thread => thread.code) + request.keep).keys().map(code => {
    name =
      shop.threads.first_where(thread => thread.code == code)?.name else panic("no such thread")
    Spool { code, name, loaded: is_loaded(request, code) }
  })
}

// Returns the message and the colors that this request should get if it's `impossible`.
pub fn why_impossible(request: Request) -> (Text, List<Name>) {
  in_force = if request.fabrics is some(fabrics) {
    fabrics.flat_map(fabric => design_on(request, fabric).colors)
  } else {
    copy request.colors
  }

  if Set.of(request.keep + in_force.filter_map(wanted => wanted.pin)).size > request.needles {
    unkept = in_force.filter(wanted => wanted.pin is some(pin) and not request.keep.has(pin))
    names = request.colors.map(wanted => wanted.name)
    blamed = names.filter(name => unkept.any(wanted => wanted.name == name))
    return ("the kept spools and the pins need more needles than there are", blamed)
  }

  counting = if request.keep.is_empty() { "" } else { ", counting one for each kept spool" }
  ("no set of the available threads keeps these colors apart with this many needles{counting}", [])
}
