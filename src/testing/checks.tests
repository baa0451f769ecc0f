// Compares what the server or one of its searches returns with the model.
import ../chart { Chart, Name }
import ../color
import ../design { Choice }
import ../messages { Fabric, Matched, NoMatch, Request }
import ./brute_force
import ./model

// A search's set has to be acceptable, and to cost what the search says.
pub fn check_choice(shop: Chart, request: Request, found: Choice) {
  expect model.cost_of(request, model.threads_at(shop, found.threads)) == found.cost
}

// Compares the reply to an order with the model, and returns its cost.
pub fn check_set(shop: Chart, request: Request, set: Matched) -> Int {
  listed = set.colorways else panic("it has no colorways")
  sewn = listed.map(colorway => colorway.matches.map(one => model.thread_with(shop, one.thread)))
  fabrics = request.fabrics else panic("it's an order")
  for at, fabric in fabrics {
    expect listed[at].fabric == fabric.name
    own = model.total_on(request, fabric, sewn[at]) else panic("it isn't acceptable")
    expect sewn.filter_map(threads => model.total_on(request, fabric, threads)).min() == own
    for position, wanted in request.colors {
      found = listed[at].matches[position]
      thread = sewn[at][position]
      expect found.difference == color.difference(wanted.color.lab(), thread.color)
      expect listed[at].poor.has(wanted.name) == (found.difference > 5)
      contrast = model.contrast_on(fabric.color, thread)
      expect found.contrast
        == if model.lies_on_cloth(request, wanted) { some(contrast) } else { none }
    }
  }

  used = sewn.flat_map(threads => threads)
  expect set.threads == model.spools_for(shop, request, used)
  model.cost_of(request, used) else panic("it isn't acceptable")
}

// The first fabric that loses any colors, and those colors.
fn first_loss(shop: Chart, request: Request) -> (Name, List<Name>)? {
  for fabric in try request.fabrics {
    lost = request.colors.filter(wanted => {
      model.lies_on_cloth(request, wanted)
        and shop.threads.all(thread => model.miss_on(request, fabric, wanted, thread) is none)
    })

    if not lost.is_empty() { return (fabric.name, lost.map(wanted => wanted.name)) }
  }

  none
}

// The pairs whose pins clash on this fabric, each with its colors in the request's order.
fn clashes_on(shop: Chart, request: Request, fabric: Fabric?) -> List<List<Name>> {
  pinned = request.colors.filter_map(wanted => {
    (wanted.name, model.thread_with(shop, try model.pin_on(fabric, wanted)))
  })

  (request.touching + request.distinct).filter_map(pair => {
    [one, other] = pinned.filter(((name, _)) => name == pair.0 or name == pair.1) else return none
    is_too_near =
      request.distinct.has(pair) and color.difference(one.1.color, other.1.color) < request.contrast
    if one.1 == other.1 or is_too_near { [one.0, other.0] } else { none }
  })
}

// The request has to be small enough for brute force.
pub fn check_refusal(shop: Chart, request: Request, found: NoMatch) {
  expect brute_force.least_cost(shop, request) is none and found.reason != :gave_up
  if first_loss(shop, request) is some((fabric, colors)) {
    expect found.reason == :lost_on_fabric and found.fabric == fabric and found.colors == colors
    return
  }

  expect found.reason != :lost_on_fabric
  pins = model.pins_in_force(request)
  has_too_many = Set.of(pins.map(pin => pin.thread)).size > request.needles
  expect (found.reason == :too_many_pins) == has_too_many
  if found.reason == :too_many_pins {
    expect found.colors == model.colors_with(request, pins) and found.fabric is none
    return
  }

  for fabric in model.fabrics_of(request) {
    clashes = clashes_on(shop, request, fabric)
    if clashes.is_empty() { continue }
    expect found.reason == :pins_clash and found.fabric == fabric?.name
    expect clashes.has(found.colors)
    return
  }

  expect found.reason != :pins_clash and found.fabric is none
  if found.reason == :impossible {
    expect (found.message, found.colors) == model.why_impossible(request)
  }
}
