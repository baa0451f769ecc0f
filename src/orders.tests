// Orders, from the request's JSON to the reply. The examples use the sample chart.
import json
import random
import ./chart { Chart }
import ./messages { Fabric, Pin, Reason, Request }
import ./protocol
import ./testing/brute_force
import ./testing/checks { check_refusal, check_set }
import ./testing/draw
import ./testing/examples {
  logo, on_fabric, sample_order, shirts, sold_out_chart, with_member, with_needles, with_pin,
  with_pins_on,
}
import ./testing/model
import ./testing/replies { colorways, is_invalid, measures, refusal, reply, spools }

fn plain_order(colors: Int, fabrics: Int) -> Text {
  color_list = List.filled_by(colors, at => "\{\"name\":\"c{at}\",\"color\":\"#{at % 10}48\"}")
  fabric_list = List.filled_by(fabrics, at => "\{\"name\":\"f{at}\",\"color\":\"#8{at % 10}4\"}")
  members = "\"colors\":[{color_list.join(",")}],\"fabrics\":[{fabric_list.join(",")}]"
  "\{\"needles\":6,\"on_fabric\":[],{members}}"
}

test "navy lettering gets another thread on the navy shirts" {
  expect json.encode(reply(sample_order))
    == `{"status":"matched","colorways":[{"fabric":"white","matches":[`
      + `{"color":"text","thread":"136","difference":0.62,"contrast":74.50},`
      + `{"color":"shield","thread":"111","difference":3.50,"contrast":48.26},`
      + `{"color":"star","thread":"101","difference":3.19}],"poor":[]},`
      + `{"fabric":"navy","matches":[`
      + `{"color":"text","thread":"135","difference":13.84,"contrast":15.44},`
      + `{"color":"shield","thread":"111","difference":3.50,"contrast":43.10},`
      + `{"color":"star","thread":"101","difference":3.19}],"poor":["text"]}],`
      + `"threads":[{"code":"136","name":"Navy","loaded":false},`
      + `{"code":"111","name":"Scarlet","loaded":false},`
      + `{"code":"101","name":"White","loaded":false},`
      + `{"code":"135","name":"Royal","loaded":false}]}`
}

test "with too few needles, the fabrics share a thread that shows on both" {
  request = with_needles(sample_order, 3)
  expect colorways(request) == ["white: 135 111 101 poor text", "navy: 135 111 101 poor text"]
  expect measures(request, 0, 0) == (13.84, 59.96)
}

test "a contrast of 0 allows tone on tone" {
  request = with_member(sample_order, "navy", `"contrast":0`)
  expect colorways(request) == ["white: 136 111 101", "navy: 136 111 101"]
  expect measures(request, 1, 0) == (0.62, 1.65)
}

test "exactly the fabric's contrast is enough, and that's the request's unless it has its own" {
  on_navy = with_pins_on(sample_order, "navy", [("text", "135")])
  (request, is_enough) = each(
    (with_member(on_navy, "navy", `"contrast":15.44`), true),
    (with_member(on_navy, "navy", `"contrast":15.45`), false),
    (on_navy.replace(logo, logo + `,"contrast":15.44`), true),
    (on_navy.replace(logo, logo + `,"contrast":15.45`), false),
  )
  expect if is_enough { reply(request) is :matched(_) } else { refusal(request).fabric == "navy" }
}

test "a distinct pair needs the request's contrast, whatever the fabric's" {
  pinned = with_pins_on(sample_order, "navy", [("star", "101"), ("shield", "102")])
  expect refusal(with_member(pinned, "navy", `"contrast":0`)).reason == :pins_clash
}

test "every color lies on the cloth unless the request says which do" {
  request = sample_order.replace("{on_fabric},", "")
  expect colorways(request) == ["white: 136 111 108 poor star", "navy: 135 111 101 poor text"]
  expect measures(request, 0, 2) == (18.81, 18.74) and measures(request, 1, 2) == (3.19, 76.67)
}

test "the list of colors on the cloth may be empty, or repeat one" {
  bare = sample_order.replace(on_fabric, `"on_fabric":[]`)
  expect colorways(bare) == ["white: 136 111 101", "navy: 136 111 101"]
  expect measures(bare, 1, 0) == (0.62, none)
  expect reply(sample_order.replace(on_fabric, `"on_fabric":["shield","text","shield"]`))
    == reply(sample_order)
}

test "a pin that would vanish into a fabric stops the whole order" {
  expect json.encode(reply(with_pin(sample_order, "text", "136")))
    == `{"status":"no_match","reason":"lost_on_fabric","message":"`
      + Reason.lost_on_fabric.message
      + `","fabric":"navy","colors":["text"]}`
}

test "a refusal names the first fabric that loses colors, before any other reason" {
  pinned = with_pin(with_pin(with_needles(sample_order, 1), "star", "101"), "shield", "111")
  backwards = pinned.replace(on_fabric, `"on_fabric":["shield","text"]`)
  hard = with_member(backwards, "navy", `"contrast":101`)
  found = refusal(hard)
  expect found.reason == :lost_on_fabric and found.fabric == "navy"
  expect found.colors == ["text", "shield"]

  both = refusal(with_member(hard, "white", `"contrast":50`))
  expect both.fabric == "white" and both.colors == ["shield"]
}

test "with nothing in stock, the colors on the cloth are lost" {
  found = refusal(with_member(sample_order, "white", `"contrast":0`), sold_out_chart)
  expect found.fabric == "white" and found.colors == ["text", "shield"]
}

test "a fabric's pin replaces a color's own on that fabric alone" {
  request =
    with_pins_on(with_pin(with_needles(sample_order, 3), "text", "136"), "navy", [("text", "101")])
  expect colorways(request) == ["white: 136 111 101", "navy: 101 111 101 poor text"]
  expect measures(request, 1, 0) == (75.52, 76.67)
  expect spools(request) == "136 111 101"
}

test "the pins of all the fabrics have to fit the needles together" {
  pinned = with_pin(with_pin(with_needles(sample_order, 2), "text", "136"), "shield", "111")
  found = refusal(with_pins_on(pinned, "navy", [("text", "101")]))
  expect found.reason == :too_many_pins and found.colors == ["text", "shield"]
}

test "a pin that's replaced on every fabric takes no needle" {
  pinned = with_pin(with_pin(with_needles(sample_order, 2), "text", "136"), "shield", "111")
  request =
    with_pins_on(with_pins_on(pinned, "navy", [("text", "101")]), "white", [("text", "111")])
  expect colorways(request) == ["white: 111 111 101 poor text", "navy: 101 111 101 poor text"]
}

test "a refusal names each blamed color once, in the request's order" {
  late = with_pins_on(sample_order, "white", [("star", "101")])
  (request, reason, blamed) = each(
    (
      with_pins_on(with_needles(late, 1), "navy", [("star", "102"), ("text", "119")]),
      Reason.too_many_pins,
      "text star",
    ),
    (
      with_pins_on(sample_order, "navy", [("star", "101"), ("shield", "102")]),
      Reason.pins_clash,
      "shield star",
    ),
    (with_needles(sample_order, 1), Reason.too_few_needles, "shield star"),
  )
  found = refusal(request)
  expect if reason == :pins_clash { found.fabric == "navy" } else { found.fabric is none }
  expect found.reason == reason and found.colors.map(name => Text(name)).join(" ") == blamed
}

test "pins that clash are refused with the first fabric on which they do" {
  design = `{"needles":6,"distinct":[["text","shield"]],"colors":[`
    + `{"name":"text","color":"#1b2950","pin":"136"},{"name":"shield","color":"#c8202f"}]`
  fabrics = `"fabrics":[{"name":"white","color":"#f5f5f2"},`
    + `{"name":"red","color":"#c8202f","pins":[{"color":"shield","thread":"137"}]}]`
  pinned = with_pin(design, "shield", "137")
  (request, fabric) = each(
    ("{design},{fabrics}}", `"fabric":"red",`),
    ("{pinned},{fabrics}}", `"fabric":"white",`),
    ("{pinned}}", ""),
  )
  expect json.encode(reply(request))
    == `{"status":"no_match","reason":"pins_clash","message":"`
      + Reason.pins_clash.message
      + "\",{fabric}\"colors\":[\"text\",\"shield\"]}"
}

// Only Midnight has this much contrast with lemon, and the shield and the star can't both have it.
test "a fabric that can't be served is found at once, however many come before it" {
  easy = ["red", "tan", "gray"].map(name => "\{\"name\":\"{name}\",\"color\":\"{name}\"}")
  hard = `{"name":"lemon","color":"#ff0","contrast":95}`
  request = "\{\"needles\":6,{logo},\"fabrics\":[{easy.join(",")},{hard}]}"
  expect refusal(request).reason == :impossible
}

test "an order that makes no sense is refused, with the reason" {
  replaced =
    with_pins_on(with_pins_on(sample_order, "navy", [("text", "101")]), "white", [("text", "111")])
  (request, reason) = each(
    (sample_order.replace(`"navy"`, `"white"`), "two fabrics are named white"),
    (sample_order.replace(shirts, `"fabrics":[]`), "fabrics"),
    (sample_order.replace(",{shirts}", ""), "no fabrics"),
    ("\{\"needles\":6,{logo},\"on_fabric\":[]}", "no fabrics"),
    (sample_order.replace(on_fabric, `"on_fabric":["txet"]`), "no color is named txet"),
    (with_member(sample_order, "navy", `"contrast":-1`), "fabrics[1].contrast"),
    (sample_order.replace(`"navy"`, `""`), "must be 1 to 64 bytes"),
    (sample_order.replace("#1c2748", "#1c274880"), "can't be transparent"),
    (sample_order.replace("#1c2748", "color(xyz 0 90 0)"), "is too extreme to measure"),
    (with_member(sample_order, "navy", `"pin":"101"`), "Did you mean pins?"),
    (with_pins_on(sample_order, "navy", [("txet", "101")]), "no color is named txet"),
    (
      with_pins_on(sample_order, "navy", [("text", "101"), ("text", "101")]),
      "text is pinned twice",
    ),
    (with_pins_on(sample_order, "navy", [("text", "999")]), "thread 999 isn't in the chart"),
    (with_pins_on(sample_order, "navy", [("text", "110")]), "neither in stock nor loaded"),
    (with_pin(replaced, "text", "999"), "thread 999 isn't in the chart"),
    (with_pin(replaced, "text", "110"), "neither in stock nor loaded"),
  )
  expect is_invalid(request, reason)
}

test "a fabric may pin a thread that's out of stock if it's loaded" {
  request =
    with_pins_on(sample_order, "navy", [("text", "110")]).replace(logo, logo + `,"loaded":["110"]`)
  expect colorways(request)[1] == "navy: 110 111 101 poor text"
}

test "an order may have 10 fabrics and 100 matches, but no more" {
  expect is_invalid(plain_order(11, 10), "colors times fabrics can't be over 100")
  expect is_invalid(plain_order(51, 2), "colors times fabrics can't be over 100")
  expect is_invalid(plain_order(1, 11), "fabrics")
  (colors, fabrics) = each((10, 10), (100, 1))
  expect colorways(plain_order(colors, fabrics)).size == fabrics
}

test "the reply to a small order is the model's, in every part" {
  keeps = each(false, true)
  var reasons = List<Reason>(), possible = 0
  for seed in 0..1000 {
    (shop, request) = draw.small_order(seed, keeps)
    match protocol.reply_to(shop, json.encode(request)) {
      :matched(set) => {
        expect check_set(shop, request, set) == brute_force.least_cost(shop, request)
        possible += 1
      }
      :no_match(found) => {
        check_refusal(shop, request, found)
        reasons.push_unique(found.reason)
      }
      :invalid(_) | :busy(_) | :failed(_) => panic("the request is valid")
    }
  }

  expect possible >= 300 and reasons.size == 5  // That's every reason but gave_up.
}

// Each fabric pins most of the colors.
fn with_many_pins(edit rng: random.Rng, shop: Chart, request: Request) -> Request {
  stock = shop.threads.filter(thread => thread.is_in_stock)
  fabrics = request.fabrics?.map(fabric => {
    pinned = request.colors.filter(_ => rng.chance(0.7))
    pins = pinned.filter_map(wanted => {
      Pin { color: wanted.name, thread: try rng.choice(stock)?.code }
    })

    Fabric { ..fabric, pins }
  })

  Request { ..request, fabrics }
}

test "a refusal names the fabric that has the trouble, however many fabrics have pins" {
  var rng = random.new(1), later_clashes = 0
  for seed in 0..1000 {
    (shop, drawn) = draw.small_order(seed, seed % 2 == 0)
    request = Request { ..with_many_pins(edit rng, shop, drawn), needles: 5, on_fabric: [] }
    :no_match(found) = protocol.reply_to(shop, json.encode(request)) else continue
    check_refusal(shop, request, found)
    if found.reason == :pins_clash and found.fabric != "f0" { later_clashes += 1 }
  }

  expect later_clashes >= 30
}

test "the colors that crowd out the kept spools are those with another pin in force" {
  var rng = random.new(1), blames = 0
  for seed in 0..1000 {
    (shop, drawn) = draw.small_order(seed, keeps: true)
    request = Request { ..with_many_pins(edit rng, shop, drawn), needles: 3, on_fabric: [] }
    :no_match(found) = protocol.reply_to(shop, json.encode(request)) else continue
    check_refusal(shop, request, found)
    if found.reason == :impossible and not found.colors.is_empty() { blames += 1 }
  }

  expect blames >= 30
}

test "an order that's too large to search in full still keeps every rule" {
  set_time_limit(120s)
  var rng = random.new(1)
  shop = draw.random_chart(edit rng, 200)
  (request, hidden) = draw.planted_order(edit rng, shop, 10, 10, 6)
  :matched(set) = protocol.reply_to(shop, json.encode(request)) else panic("it wasn't matched")
  expect model.cost_of(request, hidden) is some(most) and check_set(shop, request, set) <= most
}
