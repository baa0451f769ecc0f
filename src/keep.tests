// Kept spools, from the request's JSON to the reply. The examples use the sample chart.
import json
import ./testing/examples { black_and_white, logo_with, on_shirts, with_pin }
import ./testing/replies { colorways, is_invalid, match_of, matches, poor, reply, spools }

test "a kept spool that no color uses is listed after those that are used" {
  expect json.encode(reply(logo_with(black_and_white)))
    == `{"status":"matched","matches":[{"color":"text","thread":"136","difference":0.62},`
      + `{"color":"shield","thread":"111","difference":3.50},`
      + `{"color":"star","thread":"101","difference":3.19}],`
      + `"threads":[{"code":"136","name":"Navy","loaded":false},`
      + `{"code":"111","name":"Scarlet","loaded":false},`
      + `{"code":"101","name":"White","loaded":true},`
      + `{"code":"107","name":"Black","loaded":true}],"poor":[]}`
}

test "unused spools are listed once, in order of first mention, and only if they're kept" {
  request = logo_with(`"keep":["119","107","119"],"loaded":["107","104"]`)
  expect matches(request) == matches(logo_with(black_and_white))
  expect spools(request) == "136 111 101 119* 107*"
}

test "an order lists its kept spools after those of every colorway" {
  request = logo_with("{black_and_white},{on_shirts}")
  expect colorways(request) == ["white: 136 111 101", "navy: 135 111 101 poor text"]
  expect spools(request) == "136 111 101* 135 107*"
}

test "each kept spool takes one needle, and the colors get the rest" {
  (needles, listed) = each((4, "136 111 101* 107*"), (3, "107* 111 101*"), (2, "107* 101*"))
  expect spools(logo_with(black_and_white, needles)) == listed
  expect spools(logo_with(`"keep":["107","101","107"],"loaded":["101"]`, needles)) == listed
}

test "an order's colorways share the needles that the kept spools leave" {
  expect spools(logo_with("{black_and_white},{on_shirts}", 5)) == "136 111 101* 135 107*"

  // With no needle for Royal, the text on the navy shirts gets the kept Black.
  crowded = logo_with("{black_and_white},{on_shirts}", 4)
  expect spools(crowded) == "136 111 101* 107*"
  expect colorways(crowded) == ["white: 136 111 101", "navy: 107 111 101 poor text"]
}

test "a kept spool is favored as a loaded one is" {
  kept = logo_with(black_and_white).replace("#ffffff", "#f4f0e0")
  expect match_of(kept, "star") == ("101", 4.80) and spools(kept) == "136 111 101* 107*"

  plain = kept.replace(black_and_white, `"keep":[]`)
  expect match_of(plain, "star") == ("102", 3.63) and spools(plain) == "136 111 102"
  expect reply(plain) == reply(kept.replace(",{black_and_white}", ""))
}

test "a kept spool may be matched though it's out of stock" {
  request = logo_with(`"keep":["110"]`).replace("#c8202f", "#c42a75")
  expect match_of(request, "shield") == ("110", 0.22) and spools(request) == "136 110* 101"
}

test "a kept spool may be pinned though it's out of stock" {
  pinned = with_pin(logo_with(black_and_white), "star", "124")
  expect is_invalid(pinned, "neither in stock nor loaded")

  kept = pinned.replace(black_and_white, `"keep":["124"]`)
  expect match_of(kept, "star") == ("124", 20.11) and poor(kept) == ["star"]
  expect spools(kept) == "136 111 124*"
}

test "a fabric may pin a kept spool that's out of stock" {
  pinned = on_shirts.replace(`"navy"`, `"navy","pins":[{"color":"text","thread":"110"}]`)
  expect spools(logo_with(`"keep":["110"],` + pinned)) == "136 111 101 110*"
}
