// Orders, from the request's JSON to the reply. The examples use the sample chart.
import json
import random
import ./messages { Reason }
import ./protocol
import ./testing/brute_force
import ./testing/checks { check_refusal, check_set }
import ./testing/draw
import ./testing/examples {
  logo, on_fabric, sample_order, with_member, with_needles, with_pin, with_pins_on,
}
import ./testing/model
import ./testing/replies { colorways, measures, refusal, reply, spools }

test "navy lettering gets another thread on the navy shirts" {
  expect json.encode(reply(sample_order))
    == `{"status":"matched","colorways":[{"fabric":"white","matches":[`
      + `{"color":"text","thread":"136","difference":0.62,"contrast":74.50},`
      + `{"color":"shield","thread":"111","difference":3.50,"contrast":48.26},`
      + `{"color":"star","thread":"101","difference":3.19}],"poor":[]},`
      + `{"fabric":"navy","matches":[`
      + `{"color":"text","thread":"135","difference":13.84,"contrast":15.44},`
      + `{"color":"shield","thread":"111","difference":3.50,"contrast":43.10},`
      + `{"color":"star","thread":"101","difference":3.19}],"poor":["text"]}],`
      + `"threads":[{"code":"136","name":"Navy","loaded":false},`
      + `{"code":"111","name":"Scarlet","loaded":false},`
      + `{"code":"101","name":"White","loaded":false},`
      + `{"code":"135","name":"Royal","loaded":false}]}`
}

test "with too few needles, the fabrics share a thread that shows on both" {
  request = with_needles(sample_order, 3)
  expect colorways(request) == ["white: 135 111 101 poor text", "navy: 135 111 101 poor text"]
  expect measures(request, 0, 0) == (13.84, 59.96)
}

test "a contrast of 0 allows tone on tone" {
  request = with_member(sample_order, "navy", `"contrast":0`)
  expect colorways(request) == ["white: 136 111 101", "navy: 136 111 101"]
  expect measures(request, 1, 0) == (0.62, 1.65)
}

test "exactly the fabric's contrast is enough, and that's the request's unless it has its own" {
  on_navy = with_pins_on(sample_order, "navy", [("text", "135")])
  (request, is_enough) = each(
    (with_member(on_navy, "navy", `"contrast":15.44`), true),
    (with_member(on_navy, "navy", `"contrast":15.45`), false),
    (on_navy.replace(logo, logo + `,"contrast":15.44`), true),
    (on_navy.replace(logo, logo + `,"contrast":15.45`), false),
  )
  expect if is_enough { reply(request) is :matched(_) } else { refusal(request).fabric == "navy" }
}

test "every color lies on the cloth unless the request says which do" {
  request = sample_order.replace("{on_fabric},", "")
  expect colorways(request) == ["white: 136 111 108 poor star", "navy: 135 111 101 poor text"]
  expect measures(request, 0, 2) == (18.81, 18.74) and measures(request, 1, 2) == (3.19, 76.67)
}

test "the list of colors on the cloth may be empty, or repeat one" {
  bare = sample_order.replace(on_fabric, `"on_fabric":[]`)
  expect colorways(bare) == ["white: 136 111 101", "navy: 136 111 101"]
  expect measures(bare, 1, 0) == (0.62, none)
  expect reply(sample_order.replace(on_fabric, `"on_fabric":["shield","text","shield"]`))
    == reply(sample_order)
}

test "a fabric's pin replaces a color's own on that fabric alone" {
  request =
    with_pins_on(with_pin(with_needles(sample_order, 3), "text", "136"), "navy", [("text", "101")])
  expect colorways(request) == ["white: 136 111 101", "navy: 101 111 101 poor text"]
  expect measures(request, 1, 0) == (75.52, 76.67)
  expect spools(request) == "136 111 101"
}

test "a pin that's replaced on every fabric takes no needle" {
  pinned = with_pin(with_pin(with_needles(sample_order, 2), "text", "136"), "shield", "111")
  request =
    with_pins_on(with_pins_on(pinned, "navy", [("text", "101")]), "white", [("text", "111")])
  expect colorways(request) == ["white: 111 111 101 poor text", "navy: 101 111 101 poor text"]
}

test "a fabric may pin a thread that's out of stock if it's loaded" {
  request =
    with_pins_on(sample_order, "navy", [("text", "110")]).replace(logo, logo + `,"loaded":["110"]`)
  expect colorways(request)[1] == "navy: 110 111 101 poor text"
}

test "the reply to a small order is the model's, in every part" {
  keeps = each(false, true)
  var reasons = List<Reason>(), possible = 0
  for seed in 0..1000 {
    (shop, request) = draw.small_order(seed, keeps)
    match protocol.reply_to(shop, json.encode(request)) {
      :matched(set) => {
        expect check_set(shop, request, set) == brute_force.least_cost(shop, request)
        possible += 1
      }
      :no_match(found) => {
        check_refusal(shop, request, found)
        reasons.push_unique(found.reason)
      }
      :invalid(_) | :busy(_) | :failed(_) => panic("the request is valid")
    }
  }

  expect possible >= 300 and reasons.size == 5  // That's every reason but gave_up.
}

test "an order that's too large to search in full still keeps every rule" {
  set_time_limit(120s)
  var rng = random.new(1)
  shop = draw.random_chart(edit rng, 200)
  (request, hidden) = draw.planted_order(edit rng, shop, 10, 10, 6)
  :matched(set) = protocol.reply_to(shop, json.encode(request)) else panic("it wasn't matched")
  expect model.cost_of(request, hidden) is some(most) and check_set(shop, request, set) <= most
}
