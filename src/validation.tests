// Which requests are `invalid`, and what they're told.
import ./testing/examples {
  gray_chart, grays, logo, logo_with, on_fabric, sample_order, shirts, with_member, with_pin,
  with_pins_on,
}
import ./testing/replies { colorways, is_invalid, reply }

test "a request that makes no sense is refused, with its id and the reason" {
  (members, reason) = each(
    (`"colors":[]`, "colors"),
    (`"colors":[{"name":"a","color":"#12345"}]`, "colors[0].color"),
    (`"colors":[{"name":"a","color":"#00000080"}]`, "can't be transparent"),
    (`"colors":[{"name":"a","color":"lab(50 0 0 / 0.5)"}]`, "can't be transparent"),
    (`"colors":[{"name":"a","color":"lab(50 1e30 0)"}]`, "is too extreme to measure"),
    (`"colors":[{"name":"a","color":"color(--press 0 1 1 0)"}]`, "must be a color"),
    (`"colors":[{"name":"","color":"red"}]`, "must be 1 to 64 bytes"),
    (`"colors":[{"name":"a","color":"red","pinned":"W"}]`, "Did you mean pin?"),
    (`"colors":[{"name":"a","color":"red"}],"tolerance":-1`, "tolerance"),
    (`"colors":[{"name":"a","color":"red"},{"name":"a","color":"tan"}]`, "two colors are named a"),
    (`"colors":[{"name":"a","color":"red","pin":"X"}]`, "thread X isn't in the chart"),
    (`"colors":[{"name":"a","color":"red"}],"loaded":["X"]`, "thread X isn't in the chart"),
    (`"colors":[{"name":"a","color":"red","pin":"R"}]`, "neither in stock nor loaded"),
    (`"colors":[{"name":"a","color":"red"}],"distinct":[["a","b"]]`, "no color is named b"),
    (`"colors":[{"name":"a","color":"red"}],"touching":[["A","a"]]`, "no color is named A"),
    (`"colors":[{"name":"a","color":"red"}],"touching":[["a","a"]]`, "a is paired with itself"),
    (`"colors":[{"name":"a","color":"red"}],"touching":[["a"]]`, "touching[0]"),
  )
  :invalid(problem) =
    reply("\{\"id\":\"7\",\"needles\":2,{members}}", gray_chart) else panic("it was accepted")
  expect problem.id == "7" and problem.message.contains(reason)
}

test "an order that makes no sense is refused, with the reason" {
  replaced =
    with_pins_on(with_pins_on(sample_order, "navy", [("text", "101")]), "white", [("text", "111")])
  (request, reason) = each(
    (sample_order.replace(`"navy"`, `"white"`), "two fabrics are named white"),
    (sample_order.replace(shirts, `"fabrics":[]`), "fabrics"),
    (sample_order.replace(",{shirts}", ""), "no fabrics"),
    ("\{\"needles\":6,{logo},\"on_fabric\":[]}", "no fabrics"),
    (sample_order.replace(on_fabric, `"on_fabric":["txet"]`), "no color is named txet"),
    (with_member(sample_order, "navy", `"contrast":-1`), "fabrics[1].contrast"),
    (sample_order.replace(`"navy"`, `""`), "must be 1 to 64 bytes"),
    (sample_order.replace("#1c2748", "#1c274880"), "can't be transparent"),
    (sample_order.replace("#1c2748", "color(xyz 0 90 0)"), "is too extreme to measure"),
    (with_member(sample_order, "navy", `"pin":"101"`), "Did you mean pins?"),
    (with_pins_on(sample_order, "navy", [("txet", "101")]), "no color is named txet"),
    (
      with_pins_on(sample_order, "navy", [("text", "101"), ("text", "101")]),
      "text is pinned twice",
    ),
    (with_pins_on(sample_order, "navy", [("text", "999")]), "thread 999 isn't in the chart"),
    (with_pins_on(sample_order, "navy", [("text", "110")]), "neither in stock nor loaded"),
    (with_pin(replaced, "text", "999"), "thread 999 isn't in the chart"),
    (with_pin(replaced, "text", "110"), "neither in stock nor loaded"),
  )
  expect is_invalid(request, reason)
}

test "a request with several mistakes is told of one at a time" {
  var request = `{"needles":3,"keep":["999"],"touching":[["a","z"]],"on_fabric":[],`
    + `"colors":[{"name":"a","color":"#1b2950","pin":"110"}]}`
  for (mistake, message) in [
    (`"keep":["999"],`, "thread 999 isn't in the chart"),
    (`,"pin":"110"`, "thread 110 is pinned, but it's neither in stock nor loaded"),
    (`"touching":[["a","z"]],`, "no color is named z"),
    (`"on_fabric":[],`, "there's an on_fabric, but no fabrics"),
  ] {
    expect reply(request) is :invalid(problem) and problem.message == message
    request = request.replace(mistake, "")
  }

  expect reply(request) is :matched(_)
}

test "a refusal stays short, however long the request" {
  :invalid(problem) =
    reply(`{"` + "é".repeat(30_000) + `":{"a":1,"a":2}}`, gray_chart) else panic("it was accepted")
  expect problem.id is none and problem.message.size <= 300
}

test "a machine needs a needle" {
  expect reply(each(`{"needles":0,`, "\{") + grays + "}", gray_chart) is :invalid(_)
}

// A larger request's reply might not fit in a datagram, and would never arrive.
test "a request may have 100 colors, and 64 bytes in a name or an id, but no more" {
  (count, name_size, id_size, is_allowed) =
    each((100, 64, 64, true), (101, 64, 64, false), (1, 65, 64, false), (1, 64, 65, false))
  colors =
    List.filled_by(count, at => "\{\"name\":\"{at.zero_pad(name_size)}\",\"color\":\"#000\"}")
  found = reply(
    "\{\"id\":\"{"7".repeat(id_size)}\",\"needles\":1,\"colors\":[{colors.join(",")}]}",
    gray_chart,
  )
  expect if is_allowed { found is :matched(_) } else { found is :invalid(_) }
}

fn plain_order(colors: Int, fabrics: Int) -> Text {
  color_list = List.filled_by(colors, at => "\{\"name\":\"c{at}\",\"color\":\"#{at % 10}48\"}")
  fabric_list = List.filled_by(fabrics, at => "\{\"name\":\"f{at}\",\"color\":\"#8{at % 10}4\"}")
  members = "\"colors\":[{color_list.join(",")}],\"fabrics\":[{fabric_list.join(",")}]"
  "\{\"needles\":6,\"on_fabric\":[],{members}}"
}

test "an order may have 10 fabrics and 100 matches, but no more" {
  expect is_invalid(plain_order(11, 10), "colors times fabrics can't be over 100")
  expect is_invalid(plain_order(51, 2), "colors times fabrics can't be over 100")
  expect is_invalid(plain_order(1, 11), "fabrics")
  (colors, fabrics) = each((10, 10), (100, 1))
  expect colorways(plain_order(colors, fabrics)).size == fabrics
}

test "up to 6 of the chart's codes may be kept, counting repeats" {
  expect reply(logo_with(`"keep":["101","102","103","104","105","106"]`)) is :matched(_)
  (codes, reason) = each(
    (`["999"]`, "thread 999 isn't in the chart"),
    (`"107"`, "keep"),
    (`["101","102","103","104","105","106","107"]`, "keep"),
    (`["101","101","101","101","101","101","101"]`, "keep"),
  )
  expect is_invalid(logo_with("\"keep\":{codes}"), reason)
}
