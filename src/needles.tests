// Orders with few needles to spare, from the request's JSON to the reply. They use the sample
// chart.
import json
import ./chart { Chart }
import ./messages { Matched, Request }
import ./model
import ./protocol

const sample_chart: Str = embed "../sample/chart.csv"

const cloths = [
  ("gray", "#9a9a9a"),
  ("red", "#c8202f"),
  ("black", "#111111"),
  ("green", "#1f4d2e"),
  ("gold", "#f2c230"),
  ("navy", "#1c2748"),
  ("white", "#f5f5f2"),
  ("maroon", "#6b1f2e"),
  ("charcoal", "#444444"),
  ("pink", "#f1a7c0"),
  ("sky", "#8fbce6"),
]

// The order keeps black and white, and its colors are named from a on.
fn order_of(members: Str, colors: Str, fabrics: Str) -> Request {
  var wanted = List<Text>()
  for at, written in colors.words().list() {
    wanted.push("\{\"name\":\"{"abcdefg"[at..at + 1]}\",\"color\":\"{written}\"}")
  }

  listed = fabrics.words().map(name => {
    cloth = cloths.first_where(known => known.0 == name) else panic("no such cloth")
    "\{\"name\":\"{name}\",\"color\":\"{cloth.1}\"}"
  })

  lists = "\"colors\":[{wanted.join(",")}],\"fabrics\":[{listed.join(",")}]"
  json.decode_strict<Request>("\{\"keep\":[\"107\",\"101\"],{members},{lists}}")
}

// Returns none if the order isn't matched.
fn set_for(shop: Chart, order: Request) -> Matched? {
  match protocol.reply_to(shop, json.encode(order)) {
    :matched(set) => set
    :no_match(_) => none
    :invalid(_) | :busy(_) | :failed(_) => panic("the request is valid")
  }
}

fn cost_of(shop: Chart, order: Request, set: Matched) -> Int {
  colorways = set.colorways else panic("it has no colorways")
  threads = colorways.flat_map(colorway => colorway.matches.map(found => {
    shop.threads.first_where(thread => thread.code == found.thread) else panic("no such thread")
  }))

  model.cost_of_order(order, threads) else panic("it isn't acceptable")
}

test "the one free needle gets the spool that makes the cheapest set" {
  greens = order_of(
    `"needles":3,"contrast":40,"distinct":[["b","a"]],"on_fabric":["a","d","c"]`,
    "#2e9f7e #54d6e2 #6e9674 #7d8b36",
    "gray red black green gold navy white maroon charcoal pink",
  )
  reds = order_of(
    `"needles":3,"contrast":40,"distinct":[["e","d"],["g","c"]],"on_fabric":["a","b","c","d","f"]`,
    "#70b7bd #5d8b86 #4fd85c #d4320b #ffffff #a1f319 #c15014",
    "navy red green maroon sky gray",
  )
  (order, spool, cost) = each((greens, "126", 917_61), (reds, "111", 1325_46))
  shop = chart.parse(sample_chart)
  set = set_for(shop, order) else panic("it wasn't matched")
  expect set.threads.map(listed => Text(listed.code)).sorted() == ["101", "107", spool]
  expect cost_of(shop, order, set) == cost
}
