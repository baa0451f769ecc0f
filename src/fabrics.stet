// An order is searched as one large design. That has a shade for every color on each fabric, and a
// shade only touches others on the same fabric, so all that the colorways share is the needles.
part of design

// Returns a copy of the design's own shades for each fabric in turn.
fn shades_on(chart: Chart, request: Request, fabrics: [Fabric], own: [Shade]) -> List<Shade> {
  proved require are_own_shades(chart, request, own)
  proved require every fabric in fabrics { has_known_pins(chart, fabric) }
  claim result.size == fabrics.size * own.size and every at, shade in result {
    is_shade_at(chart, request, fabrics[at / own.size], at, shade)
  }

  lost = fabrics.map(fabric => mark_lost(chart, request, fabric))
  List.filled_by(fabrics.size * own.size, at => {
    colorway = at / own.size
    copy_of(chart, request, fabrics[colorway], lost[colorway], own, at)
  })
}

// Returns the shade that belongs at this position, which is on this fabric.
fn copy_of(
  chart: Chart,
  request: Request,
  fabric: Fabric,
  is_lost: [Bool],
  own: [Shade],
  at: Size,
) -> Shade {
  proved require are_own_shades(chart, request, own), marks_lost(chart, request, fabric, is_lost)
  proved require has_known_pins(chart, fabric)
  claim is_shade_at(chart, request, fabric, at, result)

  position = at % own.size  // This is its color's position in the request.
  name = request.colors[position].name
  var shade = own[position]
  shade.take_pin(chart, fabric, name)
  if request.is_on_fabric(name) { shade.lay_on_cloth(is_lost) }
  shade.is_candidate = marks_for(chart, shade.candidates)
  shade.neighbors = own[position].neighbors.map(neighbor => {
    Neighbor { ..neighbor, shade: at - position + neighbor.shade }
  })

  shade
}

// Returns, for each thread, whether it lacks the fabric's contrast.
fn mark_lost(chart: Chart, request: Request, fabric: Fabric) -> List<Bool> {
  claim marks_lost(chart, request, fabric, result)

  cloth = fabric.color.lab()
  least = fabric.contrast else request.contrast
  chart.threads.map(thread => color.difference(cloth, thread.color) < least)
}

fn Shade.take_pin(edit self, chart: Chart, fabric: Fabric, name: Str) {
  proved require has_known_pins(chart, fabric)

  pin = fabric.pins.first_where(pin => pin.color == name) else return
  @candidates = [thread_with(chart, pin.thread)]
  @is_pinned = true
}

// This can leave it with no candidates, even if it's pinned.
fn Shade.lay_on_cloth(edit self, is_lost: [Bool]) {
  @candidates.retain(thread => not is_lost[thread])
  @is_on_cloth = true
}
