// An order is searched as one large design. That has a copy of every color for each fabric, and the
// copies only touch others on the same fabric, so all that the colorways share is the needles.
part of design

fn check_order(chart: Chart, request: Request, is_loaded: [Bool]) fails Error {
  proved require marks_loaded(chart, request, is_loaded)
  claim succeeds == rules.is_valid_order(chart, request)

  fabrics = request.fabrics else return
  if request.colors.size * fabrics.size > max_matches { fail :too_many_matches }
  for at, fabric in fabrics {
    if fabrics[..at].any(earlier => earlier.name == fabric.name) {
      fail :repeated_fabric(fabric.name)
    }

    check_pins(chart, request, is_loaded, fabric.pins)
  }
}

fn check_pins(chart: Chart, request: Request, is_loaded: [Bool], pins: [Pin]) fails Error {
  proved require marks_loaded(chart, request, is_loaded)
  claim succeeds == rules.are_valid_pins(chart, request, pins)

  for at, pin in pins {
    check_color(request, pin.color)
    if pins[..at].any(earlier => earlier.color == pin.color) { fail :pinned_twice(pin.color) }
    thread = thread_with(chart, pin.thread)
    if not chart.threads[thread].is_in_stock and not is_loaded[thread] {
      fail :out_of_stock(pin.thread)
    }
  }
}

fn check_color(request: Request, name: Str) fails Error {
  if not request.colors.any(wanted => wanted.name == name) { fail :unknown_color(name) }
}

// Returns a copy of the design's own shades for each fabric in turn.
fn shades_on(chart: Chart, request: Request, fabrics: [Fabric], own: [Shade]) -> List<Shade> {
  List.filled_by(fabrics.size * own.size, at => {
    color = at % own.size
    var shade = own[color]
    for edit neighbor in shade.neighbors { neighbor.color += at - color }

    fabric = fabrics[at / own.size]
    if fabric.pins.first_where(pin => pin.color == request.colors[color].name) is some(pin) {
      shade.candidates = [chart.find(pin.thread) else panic("the pins have been checked")]
      shade.is_pinned = true
    }

    shade
  })
}
