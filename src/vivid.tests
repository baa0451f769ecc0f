// Colors that a screen may not show, from the request's JSON to the reply. They use the sample
// chart.
import ./chart
import ./messages { Match, Matched, Reply }
import ./protocol

const sample_chart: Str = embed "../sample/chart.csv"

fn reply(request: Str) -> Reply { protocol.reply_to(chart.parse(sample_chart), request) }

fn design_in(written: Str) -> Text {
  "\{\"needles\":1,\"colors\":[\{\"name\":\"a\",\"color\":\"{written}\"}]}"
}

test "a vivid color is flagged if its thread is far from the color as it's written" {
  request = design_in(each("lab(45.8 -45 -22)", "lch(45.8 50.09 206.05)"))
  :matched(set) = reply(request) else panic("it wasn't matched")
  expect set.matches == [Match { color: "a", thread: "130", difference: 7.36 }]
  expect set.poor == ["a"]
}

test "a thread that stands out from a vivid cloth isn't lost on it" {
  request = `{"needles":1,"contrast":6,"colors":[{"name":"a","color":"#2b7880","pin":"130"}],`
    + `"fabrics":[{"name":"teal","color":"lab(45.8 -45 -22)"}]}`
  :matched(Matched { colorways: some([only]), .. }) = reply(request) else panic("it wasn't matched")
  expect only.matches == [Match { color: "a", thread: "130", difference: 1.66, contrast: 7.36 }]
  expect reply(request.replace(`"contrast":6`, `"contrast":8`)) is :no_match(refusal)
    and refusal.reason == :lost_on_fabric
}
