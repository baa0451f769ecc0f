// The `no_match` replies: their reasons and messages, and the colors and fabrics that they blame.
import json
import random
import ./chart { Chart, Name }
import ./color
import ./messages { Fabric, Pair, Pin, Reason }
import ./testing/checks { check_refusal }
import ./testing/draw
import ./testing/examples {
  black_and_white, gray_chart, grays, logo, logo_with, on_fabric, sample_order, sold_out_chart,
  with_member, with_needles, with_pin, with_pins_on,
}
import ./testing/model
import ./testing/replies { colorways, refusal, reply, spools }

test "a design that can't be sewn is told which colors are to blame" {
  colors = `{"id":"7","colors":[{"name":"a","color":"red","pin":"G50"},{"name":"b","color":"tan"},`
    + `{"name":"c","color":"blue","pin":"G55"},{"name":"d","color":"gold"}],`
  (members, reason, blamed) = each(
    (`"needles":1}`, Reason.too_many_pins, "a c"),
    (`"needles":4,"distinct":[["c","a"]]}`, Reason.pins_clash, "a c"),
    (
      `"needles":2,"touching":[["d","b"],["c","d"]],"distinct":[["b","c"]]}`,
      Reason.too_few_needles,
      "b c d",
    ),
    (`"needles":2,"touching":[["a","b"],["b","c"]]}`, Reason.impossible, ""),
  )
  found = refusal(colors + members, gray_chart)
  expect found.id == "7" and found.reason == reason
  expect found.colors.map(name => Text(name)).join(" ") == blamed
}

test "a refusal names each blamed color once, in the request's order" {
  late = with_pins_on(sample_order, "white", [("star", "101")])
  (request, reason, blamed) = each(
    (
      with_pins_on(with_needles(late, 1), "navy", [("star", "102"), ("text", "119")]),
      Reason.too_many_pins,
      "text star",
    ),
    (
      with_pins_on(sample_order, "navy", [("star", "101"), ("shield", "102")]),
      Reason.pins_clash,
      "shield star",
    ),
    (with_needles(sample_order, 1), Reason.too_few_needles, "shield star"),
  )
  found = refusal(request)
  expect if reason == :pins_clash { found.fabric == "navy" } else { found.fabric is none }
  expect found.reason == reason and found.colors.map(name => Text(name)).join(" ") == blamed
}

test "a pin that would vanish into a fabric stops the whole order" {
  expect json.encode(reply(with_pin(sample_order, "text", "136")))
    == `{"status":"no_match","reason":"lost_on_fabric","message":"`
      + Cause.lost_on_fabric.message()
      + `","fabric":"navy","colors":["text"]}`
}

test "a refusal names the first fabric that loses colors, before any other reason" {
  pinned = with_pin(with_pin(with_needles(sample_order, 1), "star", "101"), "shield", "111")
  backwards = pinned.replace(on_fabric, `"on_fabric":["shield","text"]`)
  hard = with_member(backwards, "navy", `"contrast":101`)
  found = refusal(hard)
  expect found.reason == :lost_on_fabric and found.fabric == "navy"
  expect found.colors == ["text", "shield"]

  both = refusal(with_member(hard, "white", `"contrast":50`))
  expect both.fabric == "white" and both.colors == ["shield"]
}

test "with nothing in stock, the colors on the cloth are lost" {
  found = refusal(with_member(sample_order, "white", `"contrast":0`), sold_out_chart)
  expect found.fabric == "white" and found.colors == ["text", "shield"]
}

test "the pins of all the fabrics have to fit the needles together" {
  pinned = with_pin(with_pin(with_needles(sample_order, 2), "text", "136"), "shield", "111")
  found = refusal(with_pins_on(pinned, "navy", [("text", "101")]))
  expect found.reason == :too_many_pins and found.colors == ["text", "shield"]
}

test "pins that clash are refused with the first fabric on which they do" {
  design = `{"needles":6,"distinct":[["text","shield"]],"colors":[`
    + `{"name":"text","color":"#1b2950","pin":"136"},{"name":"shield","color":"#c8202f"}]`
  fabrics = `"fabrics":[{"name":"white","color":"#f5f5f2"},`
    + `{"name":"red","color":"#c8202f","pins":[{"color":"shield","thread":"137"}]}]`
  pinned = with_pin(design, "shield", "137")
  (request, fabric) = each(
    ("{design},{fabrics}}", `"fabric":"red",`),
    ("{pinned},{fabrics}}", `"fabric":"white",`),
    ("{pinned}}", ""),
  )
  expect json.encode(reply(request))
    == `{"status":"no_match","reason":"pins_clash","message":"`
      + Cause.pins_clash.message()
      + "\",{fabric}\"colors\":[\"text\",\"shield\"]}"
}

test "a distinct pair needs the request's contrast, whatever the fabric's" {
  pinned = with_pins_on(sample_order, "navy", [("star", "101"), ("shield", "102")])
  expect refusal(with_member(pinned, "navy", `"contrast":0`)).reason == :pins_clash
}

test "with nothing in stock, there's no match" {
  expect refusal(`{"needles":2,` + grays + "}", sold_out_chart).reason == :impossible
}

// Only Midnight has this much contrast with lemon, and the shield and the star can't both have it.
test "a fabric that can't be served is found at once, however many come before it" {
  easy = ["red", "tan", "gray"].map(name => "\{\"name\":\"{name}\",\"color\":\"{name}\"}")
  hard = `{"name":"lemon","color":"#ff0","contrast":95}`
  request = "\{\"needles\":6,{logo},\"fabrics\":[{easy.join(",")},{hard}]}"
  expect refusal(request).reason == :impossible
}

test "there's no match if the kept spools leave too few needles" {
  request = each(
    logo_with(`"keep":["107","101","119"]`, 2),
    with_pin(logo_with(black_and_white, 2), "text", "136"),
    logo_with(`"keep":["101","102"]`, 2),  // These are too alike for the shield and the star.
  )
  expect reply(request) is :no_match(NoMatch { reason: :impossible, .. })
  expect reply(request.replace(`"keep"`, `"loaded"`)) is :matched(_)
}

test "a refusal says when the kept spools and the pins need too many needles" {
  plain = `{"needles":3,"keep":["107","101"],`
    + `"colors":[{"name":"text","color":"#1b2950"},{"name":"shield","color":"#c8202f"}]}`
  pinned = with_pin(with_pin(plain, "text", "136"), "shield", "111")
  message = "the kept spools and the pins need more needles than there are"
  crowded = NoMatch { id: none, reason: :impossible, message, fabric: none, colors: [] }
  expect refusal(pinned) == NoMatch { ..crowded, colors: ["text", "shield"] }
  expect refusal(with_needles(plain, 1)) == crowded
  expect reply(with_needles(pinned, 4)) is :matched(_)

  found = refusal(with_needles(pinned, 1))
  expect found.reason == :too_many_pins and found.colors == ["text", "shield"]
}

test "an order's kept spools are counted with the pins of all its fabrics" {
  request = `{"needles":3,"keep":["107","101"],"on_fabric":["text"],`
    + `"colors":[{"name":"text","color":"#1b2950","pin":"136"},{"name":"shield","color":"#c8202f"},`
    + `{"name":"star","color":"#ffffff","pin":"101"}],`
    + `"fabrics":[{"name":"white","color":"#f5f5f2"},{"name":"navy","color":"#1c2748",`
    + `"pins":[{"color":"text","thread":"101"},{"color":"shield","thread":"111"}]}]}`
  expect refusal(request) == NoMatch {
    id: none,
    reason: :impossible,
    message: "the kept spools and the pins need more needles than there are",
    fabric: none,
    colors: ["text", "shield"],
  }

  on_two = refusal(with_needles(request, 2))
  expect on_two.reason == :too_many_pins and on_two.colors == ["text", "shield", "star"]

  on_four = with_needles(request, 4)
  expect colorways(on_four) == ["white: 136 111 101", "navy: 101 111 101 poor text"]
  expect spools(on_four) == "136 111 101* 107*"
}

test "any other impossible request is told that its kept spools were counted" {
  request = `{"needles":2,"keep":["136","137"],"distinct":[["a","b"]],`
    + `"colors":[{"name":"a","color":"#000000"},{"name":"b","color":"#ffffff"}]}`
  message = "no set of the available threads keeps these colors apart with this many needles"
  found = refusal(request)
  expect found.reason == :impossible and found.colors.is_empty()
  expect found.message == message + ", counting one for each kept spool"
}

// The search would run out of steps before it had placed the last pin.
test "pins that don't fit beside the kept spools are refused at once, however large the design" {
  var rng = random.new(1)
  shop = draw.random_chart(edit rng, 200)
  (planted, hidden) = draw.planted_problem(edit rng, shop, 100, 50, 1.0, 20)
  spare = shop.threads.first_where(thread => not hidden.has(thread)) else panic("there are 200")
  var request = Request { ..planted, keep: [spare.code] }
  for at in 0..50 { request.colors[at].pin = hidden[at].code }

  expect reply(json.encode(request), shop) is :no_match(NoMatch { reason: :impossible, .. })
}

// A ring of five needs three threads. The other colors come first in the search, and hide that.
test "a search that runs out of steps says so, and doesn't call the design impossible" {
  set_time_limit(120s)
  var rng = random.new(1)
  shop = draw.random_chart(edit rng, 200)
  (planted, _) = draw.planted_problem(edit rng, shop, 40, 2, 0.0, 0)
  var request = planted
  for at in 0..5 { request.touching.push(("c{at}", "c{(at + 1) % 5}")) }

  for at in 6..30 { request.touching.push(("c5", "c{at}")) }

  for edit wanted in request.colors { wanted.pin = none }

  found = refusal(json.encode(request), shop)
  expect found.reason == :gave_up and found.colors.is_empty()
}

fn is_listed(pairs: [Pair], one: Name, other: Name) -> Bool {
  pairs.has((one, other)) or pairs.has((other, one))
}

test "what a refusal says of the colors that it blames is true" {
  keeps = each(false, true)
  var reasons = List<Reason>()
  for seed in 0..500 {
    (shop, request) = if seed % 2 == 0 {
      draw.small_problem(seed, keeps)
    } else {
      draw.medium_problem(seed, keeps)
    }

    :no_match(found) = reply(json.encode(request), shop) else continue
    blamed = request.colors.filter(wanted => found.colors.has(wanted.name))
    pins = blamed.filter_map(wanted => wanted.pin)
    pairs = request.touching + request.distinct
    all_touch = blamed.all(one => {
      blamed.all(other => one.name == other.name or is_listed(pairs, one.name, other.name))
    })

    expect blamed.size == found.colors.size
    match found.reason {
      :too_many_pins => expect pins.size == blamed.size and Set.of(pins).size > request.needles
      :pins_clash => {
        expect blamed.size == 2 and pins.size == 2 and all_touch
        [one, other] = shop.threads.filter(thread => pins.has(thread.code)) else continue
        expect is_listed(request.distinct, blamed[0].name, blamed[1].name)
          and color.difference(one.color, other.color) < request.contrast
      }
      :too_few_needles => expect all_touch and blamed.size > request.needles
      :lost_on_fabric => panic("there are no fabrics")
      :impossible => expect (found.message, found.colors) == model.why_impossible(request)
      :gave_up => panic("these are small enough to search in full")
    }

    reasons.push_unique(found.reason)
  }

  expect reasons.size == 4
}

// Each fabric pins most of the colors.
fn with_many_pins(edit rng: random.Rng, shop: Chart, request: Request) -> Request {
  stock = shop.threads.filter(thread => thread.is_in_stock)
  fabrics = request.fabrics?.map(fabric => {
    pinned = request.colors.filter(_ => rng.chance(0.7))
    pins = pinned.filter_map(wanted => {
      Pin { color: wanted.name, thread: try rng.choice(stock)?.code }
    })

    Fabric { ..fabric, pins }
  })

  Request { ..request, fabrics }
}

test "a refusal names the fabric that has the trouble, however many fabrics have pins" {
  var rng = random.new(1), later_clashes = 0
  for seed in 0..1000 {
    (shop, drawn) = draw.small_order(seed, seed % 2 == 0)
    request = Request { ..with_many_pins(edit rng, shop, drawn), needles: 5, on_fabric: [] }
    :no_match(found) = reply(json.encode(request), shop) else continue
    check_refusal(shop, request, found)
    if found.reason == :pins_clash and found.fabric != "f0" { later_clashes += 1 }
  }

  expect later_clashes >= 30
}

test "the colors that crowd out the kept spools are those with another pin in force" {
  var rng = random.new(1), blames = 0
  for seed in 0..1000 {
    (shop, drawn) = draw.small_order(seed, keeps: true)
    request = Request { ..with_many_pins(edit rng, shop, drawn), needles: 3, on_fabric: [] }
    :no_match(found) = reply(json.encode(request), shop) else continue
    check_refusal(shop, request, found)
    if found.reason == :impossible and not found.colors.is_empty() { blames += 1 }
  }

  expect blames >= 30
}
