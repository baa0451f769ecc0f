// Kept spools, from the request's JSON to the reply. The examples use the sample chart.
import json
import ./messages { NoMatch }
import ./testing/examples { black_and_white, logo_with, on_shirts, with_needles, with_pin }
import ./testing/replies { colorways, is_invalid, match_of, matches, poor, refusal, reply, spools }

test "a kept spool that no color uses is listed after those that are used" {
  expect json.encode(reply(logo_with(black_and_white)))
    == `{"status":"matched","matches":[{"color":"text","thread":"136","difference":0.62},`
      + `{"color":"shield","thread":"111","difference":3.50},`
      + `{"color":"star","thread":"101","difference":3.19}],`
      + `"threads":[{"code":"136","name":"Navy","loaded":false},`
      + `{"code":"111","name":"Scarlet","loaded":false},`
      + `{"code":"101","name":"White","loaded":true},`
      + `{"code":"107","name":"Black","loaded":true}],"poor":[]}`
}

test "unused spools are listed once, in order of first mention, and only if they're kept" {
  request = logo_with(`"keep":["119","107","119"],"loaded":["107","104"]`)
  expect matches(request) == matches(logo_with(black_and_white))
  expect spools(request) == "136 111 101 119* 107*"
}

test "an order lists its kept spools after those of every colorway" {
  request = logo_with("{black_and_white},{on_shirts}")
  expect colorways(request) == ["white: 136 111 101", "navy: 135 111 101 poor text"]
  expect spools(request) == "136 111 101* 135 107*"
}

test "each kept spool takes one needle, and the colors get the rest" {
  (needles, listed) = each((4, "136 111 101* 107*"), (3, "107* 111 101*"), (2, "107* 101*"))
  expect spools(logo_with(black_and_white, needles)) == listed
  expect spools(logo_with(`"keep":["107","101","107"],"loaded":["101"]`, needles)) == listed
}

test "an order's colorways share the needles that the kept spools leave" {
  expect spools(logo_with("{black_and_white},{on_shirts}", 5)) == "136 111 101* 135 107*"

  // With no needle for Royal, the text on the navy shirts gets the kept Black.
  crowded = logo_with("{black_and_white},{on_shirts}", 4)
  expect spools(crowded) == "136 111 101* 107*"
  expect colorways(crowded) == ["white: 136 111 101", "navy: 107 111 101 poor text"]
}

test "there's no match if the kept spools leave too few needles" {
  request = each(
    logo_with(`"keep":["107","101","119"]`, 2),
    with_pin(logo_with(black_and_white, 2), "text", "136"),
    logo_with(`"keep":["101","102"]`, 2),  // These are too alike for the shield and the star.
  )
  expect reply(request) is :no_match(NoMatch { reason: :impossible, .. })
  expect reply(request.replace(`"keep"`, `"loaded"`)) is :matched(_)
}

test "a refusal says when the kept spools and the pins need too many needles" {
  plain = `{"needles":3,"keep":["107","101"],`
    + `"colors":[{"name":"text","color":"#1b2950"},{"name":"shield","color":"#c8202f"}]}`
  pinned = with_pin(with_pin(plain, "text", "136"), "shield", "111")
  message = "the kept spools and the pins need more needles than there are"
  crowded = NoMatch { id: none, reason: :impossible, message, fabric: none, colors: [] }
  expect refusal(pinned) == NoMatch { ..crowded, colors: ["text", "shield"] }
  expect refusal(with_needles(plain, 1)) == crowded
  expect reply(with_needles(pinned, 4)) is :matched(_)

  found = refusal(with_needles(pinned, 1))
  expect found.reason == :too_many_pins and found.colors == ["text", "shield"]
}

test "any other impossible request is told that its kept spools were counted" {
  request = `{"needles":2,"keep":["136","137"],"distinct":[["a","b"]],`
    + `"colors":[{"name":"a","color":"#000000"},{"name":"b","color":"#ffffff"}]}`
  message = "no set of the available threads keeps these colors apart with this many needles"
  found = refusal(request)
  expect found.reason == :impossible and found.colors.is_empty()
  expect found.message == message + ", counting one for each kept spool"
}

test "a kept spool is favored as a loaded one is" {
  kept = logo_with(black_and_white).replace("#ffffff", "#f4f0e0")
  expect match_of(kept, "star") == ("101", 4.80) and spools(kept) == "136 111 101* 107*"

  plain = kept.replace(black_and_white, `"keep":[]`)
  expect match_of(plain, "star") == ("102", 3.63) and spools(plain) == "136 111 102"
  expect reply(plain) == reply(kept.replace(",{black_and_white}", ""))
}

test "a kept spool may be matched though it's out of stock" {
  request = logo_with(`"keep":["110"]`).replace("#c8202f", "#c42a75")
  expect match_of(request, "shield") == ("110", 0.22) and spools(request) == "136 110* 101"
}

test "a kept spool may be pinned though it's out of stock" {
  pinned = with_pin(logo_with(black_and_white), "star", "124")
  expect is_invalid(pinned, "neither in stock nor loaded")

  kept = pinned.replace(black_and_white, `"keep":["124"]`)
  expect match_of(kept, "star") == ("124", 20.11) and poor(kept) == ["star"]
  expect spools(kept) == "136 111 124*"
}

test "a fabric may pin a kept spool that's out of stock" {
  pinned = on_shirts.replace(`"navy"`, `"navy","pins":[{"color":"text","thread":"110"}]`)
  expect spools(logo_with(`"keep":["110"],` + pinned)) == "136 111 101 110*"
}

test "up to 6 of the chart's codes may be kept, counting repeats" {
  expect reply(logo_with(`"keep":["101","102","103","104","105","106"]`)) is :matched(_)
  (codes, reason) = each(
    (`["999"]`, "thread 999 isn't in the chart"),
    (`"107"`, "keep"),
    (`["101","102","103","104","105","106","107"]`, "keep"),
    (`["101","101","101","101","101","101","101"]`, "keep"),
  )
  expect is_invalid(logo_with("\"keep\":{codes}"), reason)
}
