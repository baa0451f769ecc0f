// Kept spools, from the request's JSON to the reply. The examples use the sample chart.
import json
import ./chart
import ./color { Difference }
import ./messages { Match, Matched, NoMatch, Reply }
import ./protocol

const sample_chart: Str = embed "../sample/chart.csv"

const logo = `"colors":[{"name":"text","color":"#1b2950"},{"name":"shield","color":"#c8202f"},`
  + `{"name":"star","color":"#ffffff"}],"distinct":[["shield","star"]]`

const shirts = `"on_fabric":["text","shield"],`
  + `"fabrics":[{"name":"white","color":"#f5f5f2"},{"name":"navy","color":"#1c2748"}]`

const black_and_white = `"keep":["107","101"]`

fn logo_with(members: Str, needles: Int = 10) -> Text {
  "\{\"needles\":{needles},{logo},{members}}"
}

fn with_pin(request: Str, color: Str, thread: Str) -> Text {
  request.replace("\"name\":\"{color}\"", "\"name\":\"{color}\",\"pin\":\"{thread}\"")
}

fn reply(request: Str) -> Reply { protocol.reply_to(chart.parse(sample_chart), request) }

fn matched(request: Str) -> Matched {
  :matched(set) = reply(request) else panic("{request} wasn't matched")
  set
}

fn matches(request: Str) -> List<Match> { matched(request).matches else panic("it's an order") }

// A color's thread, and how far off that is.
fn match_of(request: Str, color: Str) -> (Text, Difference) {
  found = matches(request).first_where(one => one.color == color) else panic("no such color")
  (found.thread, found.difference)
}

// The threads of each fabric's colorway.
fn colorways(request: Str) -> List<Text> {
  listed = matched(request).colorways else panic("it has no colorways")
  listed.map(colorway => colorway.matches.map(found => Text(found.thread)).join(" "))
}

// The codes in `threads`, with a star after each that's marked as loaded.
fn spools(request: Str) -> Text {
  matched(request).threads
    .map(spool => "{spool.code}{if spool.loaded { "*" } else { "" }}")
    .join(" ")
}

// A refusal's reason and colors, and its message.
fn refusal(request: Str) -> (Text, Text) {
  :no_match(found) = reply(request) else panic("{request} wasn't refused")
  (([Text(found.reason.name)] + found.colors.map(name => Text(name))).join(" "), found.message)
}

fn is_invalid(request: Str, reason: Str) -> Bool {
  reply(request) is :invalid(problem) and problem.message.contains(reason)
}

test "a kept spool that no color uses is listed after those that are used" {
  expect json.encode(reply(logo_with(black_and_white)))
    == `{"status":"matched","matches":[{"color":"text","thread":"136","difference":0.62},`
      + `{"color":"shield","thread":"111","difference":3.50},`
      + `{"color":"star","thread":"101","difference":3.19}],`
      + `"threads":[{"code":"136","name":"Navy","loaded":false},`
      + `{"code":"111","name":"Scarlet","loaded":false},`
      + `{"code":"101","name":"White","loaded":true},`
      + `{"code":"107","name":"Black","loaded":true}],"poor":[]}`
}

test "unused spools are listed once, in order of first mention, and only if they're kept" {
  request = logo_with(`"keep":["119","107","119"],"loaded":["107","104"]`)
  expect matches(request) == matches(logo_with(black_and_white))
  expect spools(request) == "136 111 101 119* 107*"
}

test "an order lists its kept spools after those of every colorway" {
  request = logo_with("{black_and_white},{shirts}")
  expect colorways(request) == ["136 111 101", "135 111 101"]
  expect spools(request) == "136 111 101* 135 107*"
}

test "each kept spool takes one needle, and the colors get the rest" {
  (needles, listed) = each((4, "136 111 101* 107*"), (3, "107* 111 101*"), (2, "107* 101*"))
  expect spools(logo_with(black_and_white, needles)) == listed
  expect spools(logo_with(`"keep":["107","101","107"],"loaded":["101"]`, needles)) == listed
}

test "an order's colorways share the needles that the kept spools leave" {
  expect spools(logo_with("{black_and_white},{shirts}", 5)) == "136 111 101* 135 107*"

  // With no needle for Royal, the text on the navy shirts gets the kept Black.
  crowded = logo_with("{black_and_white},{shirts}", 4)
  expect spools(crowded) == "136 111 101* 107*"
  expect colorways(crowded) == ["136 111 101", "107 111 101"]
}

test "there's no match if the kept spools leave too few needles" {
  request = each(
    logo_with(`"keep":["107","101","119"]`, 2),
    with_pin(logo_with(black_and_white, 2), "text", "136"),
    logo_with(`"keep":["101","102"]`, 2),  // These are too alike for the shield and the star.
  )
  expect reply(request) is :no_match(NoMatch { reason: :impossible, .. })
  expect reply(request.replace(`"keep"`, `"loaded"`)) is :matched(_)
}

test "a refusal says when the kept spools and the pins need too many needles" {
  plain = `{"needles":3,"keep":["107","101"],`
    + `"colors":[{"name":"text","color":"#1b2950"},{"name":"shield","color":"#c8202f"}]}`
  pinned = with_pin(with_pin(plain, "text", "136"), "shield", "111")
  message = "the kept spools and the pins need more needles than there are"
  expect refusal(pinned) == ("impossible text shield", message)
  expect refusal(plain.replace(`"needles":3`, `"needles":1`)) == ("impossible", message)
  expect reply(pinned.replace(`"needles":3`, `"needles":4`)) is :matched(_)
  expect refusal(pinned.replace(`"needles":3`, `"needles":1`)).0 == "too_many_pins text shield"
}

test "any other impossible request is told that its kept spools were counted" {
  request = `{"needles":2,"keep":["136","137"],"distinct":[["a","b"]],`
    + `"colors":[{"name":"a","color":"#000000"},{"name":"b","color":"#ffffff"}]}`
  message = "no set of the available threads keeps these colors apart with this many needles"
  expect refusal(request) == ("impossible", message + ", counting one for each kept spool")
}

test "a kept spool is favored as a loaded one is" {
  kept = logo_with(black_and_white).replace("#ffffff", "#f4f0e0")
  expect match_of(kept, "star") == ("101", 4.80) and spools(kept) == "136 111 101* 107*"

  plain = kept.replace(black_and_white, `"keep":[]`)
  expect match_of(plain, "star") == ("102", 3.63) and spools(plain) == "136 111 102"
  expect reply(plain) == reply(kept.replace(",{black_and_white}", ""))
}

test "a kept spool may be matched though it's out of stock" {
  request = logo_with(`"keep":["110"]`).replace("#c8202f", "#c42a75")
  expect match_of(request, "shield") == ("110", 0.22) and spools(request) == "136 110* 101"
}

test "a kept spool may be pinned though it's out of stock" {
  pinned = with_pin(logo_with(black_and_white), "star", "124")
  expect is_invalid(pinned, "neither in stock nor loaded")

  kept = pinned.replace(black_and_white, `"keep":["124"]`)
  expect match_of(kept, "star") == ("124", 20.11) and matched(kept).poor == ["star"]
  expect spools(kept) == "136 111 124*"
}

test "a fabric may pin a kept spool that's out of stock" {
  pinned = shirts.replace(`"navy"`, `"navy","pins":[{"color":"text","thread":"110"}]`)
  expect spools(logo_with(`"keep":["110"],` + pinned)) == "136 111 101 110*"
}

test "up to 6 of the chart's codes may be kept, counting repeats" {
  expect reply(logo_with(`"keep":["101","102","103","104","105","106"]`)) is :matched(_)
  (codes, reason) = each(
    (`["999"]`, "thread 999 isn't in the chart"),
    (`"107"`, "keep"),
    (`["101","102","103","104","105","106","107"]`, "keep"),
    (`["101","101","101","101","101","101","101"]`, "keep"),
  )
  expect is_invalid(logo_with("\"keep\":{codes}"), reason)
}
