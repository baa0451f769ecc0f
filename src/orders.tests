// Orders, from the request's JSON to the reply. They all use the sample chart.
import json
import ./chart
import ./messages { Matched, NoMatch, Reason, Reply }
import ./protocol

const sample_chart: Str = embed "../sample/chart.csv"

const logo = `"colors":[{"name":"text","color":"#1b2950"},{"name":"shield","color":"#c8202f"},`
  + `{"name":"star","color":"#ffffff"}],"distinct":[["shield","star"]]`

const shirts = `"fabrics":[{"name":"white","color":"#f5f5f2"},{"name":"navy","color":"#1c2748"}]`
const order = "\{\"needles\":6,{logo},{shirts}}"

fn reply(request: Str) -> Reply { protocol.reply_to(chart.parse(sample_chart), request) }

fn with_needles(request: Str, needles: Int) -> Text {
  request.replace(`"needles":6`, "\"needles\":{needles}")
}

// Adds a member to the color or the fabric that has this name.
fn with_member(request: Str, name: Str, member: Str) -> Text {
  request.replace("\"name\":\"{name}\"", "\"name\":\"{name}\",{member}")
}

fn with_pin(request: Str, color: Str, thread: Str) -> Text {
  with_member(request, color, "\"pin\":\"{thread}\"")
}

fn with_pins_on(request: Str, fabric: Str, pins: [(Str, Str)]) -> Text {
  items = pins.map(((color, thread)) => "\{\"color\":\"{color}\",\"thread\":\"{thread}\"}")
  with_member(request, fabric, "\"pins\":[{items.join(",")}]")
}

fn matched(request: Str) -> Matched {
  :matched(set) = reply(request) else panic("{request} wasn't matched")
  set
}

// A line for each fabric, with its threads and then its flagged colors.
fn colorways(request: Str) -> List<Text> {
  found = matched(request).colorways else panic("it has no colorways")
  found.map(colorway => {
    fabric = colorway.fabric else panic("it has no fabric")
    words = colorway.matches.map(one => Text(one.thread)) + colorway.poor.map(name => "poor {name}")
    "{fabric}: {words.join(" ")}"
  })
}

fn spools(request: Str) -> List<Text> { matched(request).threads.map(spool => Text(spool.code)) }

fn refusal(request: Str) -> NoMatch {
  :no_match(found) = reply(request) else panic("{request} wasn't refused")
  found
}

fn is_invalid(request: Str, reason: Str) -> Bool {
  reply(request) is :invalid(problem) and problem.message.contains(reason)
}

fn plain_order(colors: Int, fabrics: Int) -> Text {
  color_list = List.filled_by(colors, at => "\{\"name\":\"c{at}\",\"color\":\"#{at % 10}48\"}")
  fabric_list = List.filled_by(fabrics, at => "\{\"name\":\"f{at}\",\"color\":\"#8{at % 10}4\"}")
  "\{\"needles\":6,\"colors\":[{color_list.join(",")}],\"fabrics\":[{fabric_list.join(",")}]}"
}

test "an order's reply has colorways in place of matches and flags" {
  root = json.parse(json.encode(reply(order)))
  expect root.root().entries().map(entry => Text(entry.name)) == ["status", "colorways", "threads"]
}

test "a fabric's pin replaces a color's own on that fabric alone" {
  request = with_pins_on(with_pin(with_needles(order, 3), "text", "136"), "navy", [("text", "101")])
  expect colorways(request) == ["white: 136 111 101", "navy: 101 111 101 poor text"]
  expect spools(request) == ["136", "111", "101"]
}

test "the pins of all the fabrics have to fit the needles together" {
  pinned = with_pin(with_pin(with_needles(order, 2), "text", "136"), "shield", "111")
  found = refusal(with_pins_on(pinned, "navy", [("text", "101")]))
  expect found.reason == :too_many_pins and found.colors == ["text", "shield"]
}

test "a pin that's replaced on every fabric takes no needle" {
  pinned = with_pin(with_pin(with_needles(order, 2), "text", "136"), "shield", "111")
  request =
    with_pins_on(with_pins_on(pinned, "navy", [("text", "101")]), "white", [("text", "111")])
  expect colorways(request) == ["white: 111 111 101 poor text", "navy: 101 111 101 poor text"]
}

test "a refusal names each blamed color once, in the request's order" {
  late = with_pins_on(order, "white", [("star", "101")])
  (request, reason, blamed) = each(
    (
      with_pins_on(with_needles(late, 1), "navy", [("star", "102"), ("text", "119")]),
      Reason.too_many_pins,
      "text star",
    ),
    (
      with_pins_on(order, "navy", [("star", "101"), ("shield", "102")]),
      Reason.pins_clash,
      "shield star",
    ),
    (with_needles(order, 1), Reason.too_few_needles, "shield star"),
  )
  found = refusal(request)
  expect found.reason == reason and found.colors.map(name => Text(name)).join(" ") == blamed
}

test "an order that makes no sense is refused, with the reason" {
  replaced =
    with_pins_on(with_pins_on(order, "navy", [("text", "101")]), "white", [("text", "111")])
  (request, reason) = each(
    (order.replace(`"navy"`, `"white"`), "two fabrics are named white"),
    (order.replace(shirts, `"fabrics":[]`), "fabrics"),
    (order.replace(`"navy"`, `""`), "must be 1 to 64 bytes"),
    (order.replace("#1c2748", "#1c274880"), "can't be transparent"),
    (with_member(order, "navy", `"pin":"101"`), "Did you mean pins?"),
    (with_pins_on(order, "navy", [("txet", "101")]), "no color is named txet"),
    (with_pins_on(order, "navy", [("text", "101"), ("text", "101")]), "text is pinned twice"),
    (with_pins_on(order, "navy", [("text", "999")]), "thread 999 isn't in the chart"),
    (with_pins_on(order, "navy", [("text", "110")]), "neither in stock nor loaded"),
    (with_pin(replaced, "text", "999"), "thread 999 isn't in the chart"),
    (with_pin(replaced, "text", "110"), "neither in stock nor loaded"),
  )
  expect is_invalid(request, reason)
}

test "a fabric may pin a thread that's out of stock if it's loaded" {
  request = with_pins_on(order, "navy", [("text", "110")]).replace(logo, logo + `,"loaded":["110"]`)
  expect colorways(request)[1] == "navy: 110 111 101 poor text"
}

test "an order may have 10 fabrics and 100 matches, but no more" {
  expect is_invalid(plain_order(11, 10), "colors times fabrics can't be over 100")
  expect is_invalid(plain_order(51, 2), "colors times fabrics can't be over 100")
  expect is_invalid(plain_order(1, 11), "fabrics")
  (colors, fabrics) = each((10, 10), (100, 1))
  expect colorways(plain_order(colors, fabrics)).size == fabrics
}
