// Orders like a shop's, for the sample chart: a few colors on many garments, with black and white
// kept on the machine.
import json
import random
import ../chart { Chart }
import ../color { Difference }
import ../css_color { CssColor }
import ../messages { DesignColor, Fabric, Pin, Request }
import ./draw
import ./model

const cloths = [
  ("gray", "#9a9a9a"),
  ("red", "#c8202f"),
  ("black", "#111111"),
  ("green", "#1f4d2e"),
  ("gold", "#f2c230"),
  ("navy", "#1c2748"),
  ("white", "#f5f5f2"),
  ("maroon", "#6b1f2e"),
  ("charcoal", "#444444"),
  ("pink", "#f1a7c0"),
  ("sky", "#8fbce6"),
]

// The order's colors are named from a on.
pub fn order_of(members: Str, colors: Str, fabrics: Str) -> Request {
  var wanted = List<Text>()
  for at, written in colors.words().list() {
    wanted.push("\{\"name\":\"{"abcdefg"[at..at + 1]}\",\"color\":\"{written}\"}")
  }

  listed = fabrics.words().map(name => {
    cloth = cloths.first_where(known => known.0 == name) else panic("no such cloth")
    "\{\"name\":\"{name}\",\"color\":\"{cloth.1}\"}"
  })

  lists = "\"colors\":[{wanted.join(",")}],\"fabrics\":[{listed.join(",")}]"
  json.decode_strict<Request>("\{\"keep\":[\"107\",\"101\"],{members},{lists}}")
}

// Returns an order on 6 to 10 of the cloths.
pub fn random_order(edit rng: random.Rng, size: Int, pairs: Int, contrast: Difference) -> Request {
  colors = List.filled_by(size, at => {
    DesignColor { name: "c{at}", color: draw.written(draw.random_color(edit rng, 256)) }
  })

  count = 6 + rng.below(5)
  fabrics = rng.sample(cloths, count).map(((name, written)) => {
    Fabric { name, color: CssColor.read(written) else panic("it's a color") }
  })

  distinct = List.filled_by(pairs, _ => {
    two = rng.sample(colors, 2)
    (two[0].name, two[1].name)
  })

  Request { needles: 3, colors, distinct, contrast, keep: ["107", "101"], fabrics }
}

// Gives the order some of everything else that bears on its cost, and leaves it one needle free.
pub fn with_one_free(edit rng: random.Rng, shop: Chart, take order: Request) -> Request {
  stock = shop.threads.filter(thread => thread.is_in_stock).map(thread => thread.code)
  order.on_fabric = order.colors[1..].filter(_ => rng.chance(0.7)).map(wanted => wanted.name)
  order.loaded = rng.sample(shop.threads, 4).map(thread => thread.code)
  if rng.chance(0.3) { order.touching.push(("c1", "c2")) }
  if rng.chance(0.3) { order.keep += rng.sample(stock, 1) }
  if rng.chance(0.3) and edit order.fabrics is some(fabrics) {
    fabrics[1].pins.push(Pin { color: "c0", thread: stock[rng.below(stock.size)] })
  }

  order.needles = model.fixed_spools(order).size + 1
  order
}
