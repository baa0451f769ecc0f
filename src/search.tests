import colors
import json
import random
import ./chart { Thread }
import ./color { Difference }
import ./messages { DesignColor, Request }
import ./testing/checks { check_set }
import ./testing/draw
import ./testing/examples { sample_chart }
import ./testing/model
import ./testing/replies { matched, refusal, reply }
import ./testing/shop_orders { order_of, random_order, with_one_free }
import ./testing/spool_trials

fn near(edit rng: random.Rng, channel: u8) -> u8 {
  u8((Int(channel) + rng.between(-12, 12)).clamp(0, 255))
}

// Each color is close to one of `needles` threads, which are hidden among 200 others. So the
// hidden answer is a cheap one, and taking the first colors' nearest threads runs out of needles.
fn clustered_problem(seed: Int, size: Int, needles: Int) -> (Chart, Request, List<Thread>) {
  var rng = random.new(seed)
  dyes = List.filled_by(needles, _ => draw.random_color(edit rng, 256))
  spools = List.filled_by(needles, at => {
    Thread { code: "H{at}", name: "Hidden", color: color.from_screen(dyes[at]), is_in_stock: true }
  })

  others = draw.random_chart(edit rng, 200).threads
  shop = Chart(others + spools) catch _ { panic("the codes differ") }
  dye_of = List.filled_by(size, _ => rng.below(needles))
  wanted = List.filled_by(size, at => {
    dye = dyes[dye_of[at]]
    red = near(edit rng, dye.red())
    green = near(edit rng, dye.green())
    DesignColor {
      name: "c{at}",
      color: draw.written(colors.rgb(red, green, near(edit rng, dye.blue()))),
    }
  })

  var request = Request { needles, colors: wanted }
  for at in 1..size {
    if dye_of[at - 1] != dye_of[at] { request.touching.push(("c{at - 1}", "c{at}")) }
  }

  (shop, request, dye_of.map(dye => spools[dye]))
}

test "a design that's too large to search in full gets a set as cheap as its hidden one" {
  set_time_limit(120s)
  (size, needles) = each((30, 6), (100, 15))
  (shop, request, hidden) = clustered_problem(each(0..2), size, needles)
  chosen = model.threads_at(shop, choose_threads(shop, Design(shop, request)))
  expect model.cost_of(request, chosen) is some(cost)
    and model.cost_of(request, hidden) is some(hidden_cost)
    and cost <= hidden_cost
}

test "a design that's too large to search in full is still matched" {
  var rng = random.new(1)
  shop = draw.random_chart(edit rng, 200)
  (request, _) = draw.planted_problem(edit rng, shop, 16, 6, 0.5, 20)
  expect not exact_search.run(shop, Design(shop, request), 5_000_000).is_complete
  expect reply(json.encode(request), shop) is :matched(_)
}

test "an order that's too large to search in full still keeps every rule" {
  set_time_limit(120s)
  var rng = random.new(1)
  shop = draw.random_chart(edit rng, 200)
  (request, hidden) = draw.planted_order(edit rng, shop, 10, 10, 6)
  set = matched(json.encode(request), shop)
  expect model.cost_of(request, hidden) is some(most) and check_set(shop, request, set) <= most
}

// Returns what the order's set costs on the sample chart, or none if it isn't matched.
fn cost_for(order: Request) -> Int? {
  match reply(json.encode(order)) {
    :matched(set) => check_set(sample_chart, order, set)
    :no_match(_) => none
    :invalid(_) | :busy(_) | :failed(_) => panic("the request is valid")
  }
}

test "the one free needle gets the spool that makes the cheapest set" {
  greens = order_of(
    `"needles":3,"contrast":40,"distinct":[["b","a"]],"on_fabric":["a","d","c"]`,
    "#2e9f7e #54d6e2 #6e9674 #7d8b36",
    "gray red black green gold navy white maroon charcoal pink",
  )
  reds = order_of(
    `"needles":3,"contrast":40,"distinct":[["e","d"],["g","c"]],"on_fabric":["a","b","c","d","f"]`,
    "#70b7bd #5d8b86 #4fd85c #d4320b #ffffff #a1f319 #c15014",
    "navy red green maroon sky gray",
  )
  (order, spool, cost) = each((greens, "126", 917_61), (reds, "111", 1325_46))
  set = matched(json.encode(order))
  expect set.threads.map(listed => Text(listed.code)).sorted() == ["101", "107", spool]
  expect check_set(sample_chart, order, set) == cost
}

test "an order that's matched on 5 needles is matched on more, at no more cost" {
  five = order_of(
    `"needles":5,"contrast":35,"distinct":[["c","a"],["c","b"],["d","b"],["d","c"],["e","c"]]`,
    "#f03061 #19ad20 #000000 #ffffff #ae6cd6",
    "gold pink navy maroon black charcoal sky",
  )
  order = Request { ..five, needles: each(4, 5, 6, 7) }
  if order.needles == 4 {
    expect refusal(json.encode(order)).reason == :impossible
  } else {
    expect cost_for(order) is some(cost) and cost <= 927_04
  }
}

test "an order with one needle free gets the model's cheapest set" {
  set_time_limit(120s)
  shop = sample_chart
  size = each(4, 6, 8, 10)
  var rng = random.new(size), possible = 0
  for _ in 0..25 {
    pairs = rng.below(size)
    contrast = Difference(20 + 5 * rng.below(5))
    order = with_one_free(edit rng, shop, random_order(edit rng, size, pairs, contrast))
    cost = cost_for(order)
    expect cost == spool_trials.least_cost_with_one_free(shop, order)
    if cost is not none { possible += 1 }
  }

  expect possible >= 10
}

// At these contrasts, each cloth leaves a color few threads, and only a few spools suit them all.
test "an order of many fabrics at a high contrast is matched whenever its needles are enough" {
  set_time_limit(120s)
  shop = sample_chart
  size = each(4, 5, 6)
  var rng = random.new(each(0..3) + 10 * size), possible = 0
  while possible < 6 {
    contrast = Difference(35 + 5 * rng.below(2))
    drawn = random_order(edit rng, size, size + 1, contrast)
    needles = spool_trials.enough_needles(edit rng, shop, drawn) else continue
    expect cost_for(Request { ..drawn, needles }) is not none
    possible += 1
  }
}
