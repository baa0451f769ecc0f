// Orders with few needles to spare, from the request's JSON to the reply. They use the sample
// chart.
import json
import random
import ./chart { Chart }
import ./color { Difference }
import ./css_color { CssColor }
import ./messages { DesignColor, Fabric, Matched, Pin, Request }
import ./protocol
import ./testing/draw
import ./testing/examples { sample_chart }
import ./testing/model
import ./testing/spool_trials

const cloths = [
  ("gray", "#9a9a9a"),
  ("red", "#c8202f"),
  ("black", "#111111"),
  ("green", "#1f4d2e"),
  ("gold", "#f2c230"),
  ("navy", "#1c2748"),
  ("white", "#f5f5f2"),
  ("maroon", "#6b1f2e"),
  ("charcoal", "#444444"),
  ("pink", "#f1a7c0"),
  ("sky", "#8fbce6"),
]

// The order keeps black and white, and its colors are named from a on.
fn order_of(members: Str, colors: Str, fabrics: Str) -> Request {
  var wanted = List<Text>()
  for at, written in colors.words().list() {
    wanted.push("\{\"name\":\"{"abcdefg"[at..at + 1]}\",\"color\":\"{written}\"}")
  }

  listed = fabrics.words().map(name => {
    cloth = cloths.first_where(known => known.0 == name) else panic("no such cloth")
    "\{\"name\":\"{name}\",\"color\":\"{cloth.1}\"}"
  })

  lists = "\"colors\":[{wanted.join(",")}],\"fabrics\":[{listed.join(",")}]"
  json.decode_strict<Request>("\{\"keep\":[\"107\",\"101\"],{members},{lists}}")
}

// Returns none if the order isn't matched.
fn set_for(shop: Chart, order: Request) -> Matched? {
  match protocol.reply_to(shop, json.encode(order)) {
    :matched(set) => set
    :no_match(_) => none
    :invalid(_) | :busy(_) | :failed(_) => panic("the request is valid")
  }
}

fn cost_of(shop: Chart, order: Request, set: Matched) -> Int {
  colorways = set.colorways else panic("it has no colorways")
  threads = colorways.flat_map(
    colorway => colorway.matches.map(found => model.thread_with(shop, found.thread))
  )

  model.cost_of(order, threads) else panic("it isn't acceptable")
}

test "the one free needle gets the spool that makes the cheapest set" {
  greens = order_of(
    `"needles":3,"contrast":40,"distinct":[["b","a"]],"on_fabric":["a","d","c"]`,
    "#2e9f7e #54d6e2 #6e9674 #7d8b36",
    "gray red black green gold navy white maroon charcoal pink",
  )
  reds = order_of(
    `"needles":3,"contrast":40,"distinct":[["e","d"],["g","c"]],"on_fabric":["a","b","c","d","f"]`,
    "#70b7bd #5d8b86 #4fd85c #d4320b #ffffff #a1f319 #c15014",
    "navy red green maroon sky gray",
  )
  (order, spool, cost) = each((greens, "126", 917_61), (reds, "111", 1325_46))
  shop = sample_chart
  set = set_for(shop, order) else panic("it wasn't matched")
  expect set.threads.map(listed => Text(listed.code)).sorted() == ["101", "107", spool]
  expect cost_of(shop, order, set) == cost
}

test "an order that's matched on 5 needles is matched on more, at no more cost" {
  five = order_of(
    `"needles":5,"contrast":35,"distinct":[["c","a"],["c","b"],["d","b"],["d","c"],["e","c"]]`,
    "#f03061 #19ad20 #000000 #ffffff #ae6cd6",
    "gold pink navy maroon black charcoal sky",
  )
  shop = sample_chart
  order = Request { ..five, needles: each(4, 5, 6, 7) }
  if order.needles == 4 {
    expect protocol.reply_to(shop, json.encode(order)) is :no_match(refusal)
      and refusal.reason == :impossible
    return
  }

  set = set_for(shop, order) else panic("it wasn't matched")
  expect cost_of(shop, order, set) <= 927_04
}

// Returns an order like a shop's, on 6 to 10 of the cloths, that keeps black and white.
fn random_order(edit rng: random.Rng, size: Int, pairs: Int, contrast: Difference) -> Request {
  colors = List.filled_by(size, at => {
    DesignColor { name: "c{at}", color: draw.written(draw.random_color(edit rng, 256)) }
  })

  count = 6 + rng.below(5)
  fabrics = rng.sample(cloths, count).map(((name, written)) => {
    Fabric { name, color: CssColor.read(written) else panic("it's a color") }
  })

  distinct = List.filled_by(pairs, _ => {
    two = rng.sample(colors, 2)
    (two[0].name, two[1].name)
  })

  Request { needles: 3, colors, distinct, contrast, keep: ["107", "101"], fabrics }
}

// Gives the order some of everything else that bears on its cost, and leaves it one needle free.
fn with_one_free(edit rng: random.Rng, shop: Chart, take order: Request) -> Request {
  stock = shop.threads.filter(thread => thread.is_in_stock).map(thread => thread.code)
  order.on_fabric = order.colors[1..].filter(_ => rng.chance(0.7)).map(wanted => wanted.name)
  order.loaded = rng.sample(shop.threads, 4).map(thread => thread.code)
  if rng.chance(0.3) { order.touching.push(("c1", "c2")) }
  if rng.chance(0.3) { order.keep += rng.sample(stock, 1) }
  if rng.chance(0.3) and edit order.fabrics is some(fabrics) {
    fabrics[1].pins.push(Pin { color: "c0", thread: stock[rng.below(stock.size)] })
  }

  order.needles = model.fixed_spools(order).size + 1
  order
}

test "an order with one needle free gets the model's cheapest set" {
  set_time_limit(120s)
  shop = sample_chart
  size = each(4, 6, 8, 10)
  var rng = random.new(size), possible = 0
  for _ in 0..25 {
    pairs = rng.below(size)
    contrast = Difference(20 + 5 * rng.below(5))
    order = with_one_free(edit rng, shop, random_order(edit rng, size, pairs, contrast))
    cost = set_for(shop, order).map(set => cost_of(shop, order, set))
    expect cost == spool_trials.least_cost_with_one_free(shop, order)
    if cost is not none { possible += 1 }
  }

  expect possible >= 10
}

// At these contrasts, each cloth leaves a color few threads, and only a few spools suit them all.
test "an order of many fabrics at a high contrast is matched whenever its needles are enough" {
  set_time_limit(120s)
  shop = sample_chart
  size = each(4, 5, 6)
  var rng = random.new(each(0..3) + 10 * size), possible = 0
  while possible < 6 {
    contrast = Difference(35 + 5 * rng.below(2))
    drawn = random_order(edit rng, size, size + 1, contrast)
    needles = spool_trials.enough_needles(edit rng, shop, drawn) else continue
    expect set_for(shop, Request { ..drawn, needles }) is not none
    possible += 1
  }
}
