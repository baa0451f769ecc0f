// Examples of each rule that decides which threads a design or an order gets.
import ./chart
import ./messages { NoMatch }
import ./testing/examples {
  black_and_white, design_in, gray_chart, grays, logo, logo_with, on_fabric, on_shirts,
  sample_chart_file, sample_order, sample_order_file, with_member, with_needles, with_pin,
  with_pins_on,
}
import ./testing/replies {
  codes, colorways, is_invalid, match_of, measures, poor, refusal, reply, spools,
}

// Pins

test "a pinned color keeps its thread, however poor the match" {
  expect codes(with_pin(design_in("#000"), "a", "W"), gray_chart) == ["W"]
}

test "a fabric's pin replaces a color's own on that fabric alone" {
  request =
    with_pins_on(with_pin(with_needles(sample_order, 3), "text", "136"), "navy", [("text", "101")])
  expect colorways(request) == ["white: 136 111 101", "navy: 101 111 101 poor text"]
  expect measures(request, 1, 0) == (75.52, 76.67)
  expect spools(request) == "136 111 101"
}

test "a pin that's replaced on every fabric takes no needle" {
  pinned = with_pin(with_pin(with_needles(sample_order, 2), "text", "136"), "shield", "111")
  request =
    with_pins_on(with_pins_on(pinned, "navy", [("text", "101")]), "white", [("text", "111")])
  expect colorways(request) == ["white: 111 111 101 poor text", "navy: 101 111 101 poor text"]
}

// Stock

test "a thread that's out of stock is only used if it's loaded" {
  loaded = `{"needles":1,"loaded":["R"],"colors":[{"name":"a","color":"#f00"}]}`
  expect codes(design_in("#f00"), gray_chart) == ["D"]
  expect codes(loaded, gray_chart) == ["R"]
  expect codes(with_pin(loaded.replace("#f00", "#000"), "a", "R"), gray_chart) == ["R"]
}

test "a fabric may pin a thread that's out of stock if it's loaded" {
  request =
    with_pins_on(sample_order, "navy", [("text", "110")]).replace(logo, logo + `,"loaded":["110"]`)
  expect colorways(request)[1] == "navy: 110 111 101 poor text"
}

test "a kept spool may be matched though it's out of stock" {
  request = logo_with(`"keep":["110"]`).replace("#c8202f", "#c42a75")
  expect match_of(request, "shield") == ("110", 0.22) and spools(request) == "136 110* 101"
}

test "a kept spool may be pinned though it's out of stock" {
  pinned = with_pin(logo_with(black_and_white), "star", "124")
  expect is_invalid(pinned, "neither in stock nor loaded")

  kept = pinned.replace(black_and_white, `"keep":["124"]`)
  expect match_of(kept, "star") == ("124", 20.11) and poor(kept) == ["star"]
  expect spools(kept) == "136 111 124*"
}

test "a fabric may pin a kept spool that's out of stock" {
  pinned = on_shirts.replace(`"navy"`, `"navy","pins":[{"color":"text","thread":"110"}]`)
  expect spools(logo_with(`"keep":["110"],` + pinned)) == "136 111 101 110*"
}

// Pairs

test "similar colors share a thread unless they touch" {
  expect codes(`{"needles":9,` + grays + "}", gray_chart) == ["G50", "G50"]
  expect codes(`{"needles":9,"touching":[["a","b"]],` + grays + "}", gray_chart) == ["G50", "G51"]
}

test "a letter doesn't vanish into its background" {
  marked = `{"needles":9,"touching":[["a","b"]],"distinct":[["b","a"]],` + grays
  expect codes(marked + "}", gray_chart) == ["G50", "G70"]
  expect codes(marked + `,"contrast":4}`, gray_chart) == ["G50", "G55"]
}

test "exactly the required contrast is enough" {
  marked = `{"needles":2,"distinct":[["a","b"]],` + grays
  expect codes(marked + `,"contrast":100}`, gray_chart).sorted() == ["K", "W"]
  expect reply(marked + `,"contrast":100.01}`, gray_chart)
    is :no_match(NoMatch { reason: :impossible, .. })
}

test "a distinct pair gets different threads even at a contrast of 0" {
  expect codes(`{"needles":9,"contrast":0,"distinct":[["a","b"]],` + grays + "}", gray_chart)
    == ["G50", "G51"]
}

test "a pair's order, and listing it again, change nothing" {
  pairs = each(
    `"distinct":[["a","b"]]`,
    `"distinct":[["b","a"]]`,
    `"distinct":[["a","b"],["b","a"],["a","b"]]`,
    `"distinct":[["a","b"]],"touching":[["a","b"]]`,
  )
  expect codes("\{\"needles\":9,{pairs},{grays}}", gray_chart) == ["G50", "G70"]
}

// By CIEDE2000 these are 36.60 apart. Their hues are exactly opposite.
test "threads of opposite hues get no more contrast than they have" {
  shop = chart.parse("code,name,L,a,b,spools\nM,Mauve,50,24,-20,1\nS,Sage,50,-24,20,1\n")
  marked = `{"needles":2,"distinct":[["a","b"]],` + grays
  expect reply(marked + `,"contrast":36.6}`, shop) is :matched(_)
  expect reply(marked + `,"contrast":36.61}`, shop) is :no_match(_)
}

test "touching colors may get two codes that look the same, but distinct ones may not" {
  shop = chart.parse(sample_chart_file + "236,Navy 60wt,17.8,7.3,-24.6,1\n")
  touching = `{"needles":6,"touching":[["a","b"]],`
    + `"colors":[{"name":"a","color":"#1b2950"},{"name":"b","color":"#24345f"}]}`
  expect match_of(touching, "a", shop) == ("136", 0.62)
  expect match_of(touching, "b", shop) == ("236", 3.55) and poor(touching, shop) == []

  distinct = touching.replace("touching", "distinct")
  expect match_of(distinct, "a", shop) == ("136", 0.62)
  expect match_of(distinct, "b", shop) == ("134", 12.87) and poor(distinct, shop) == ["b"]
}

// Cloths

// main.tests has the whole reply to the sample order.
test "navy lettering gets another thread on the navy shirts" {
  expect colorways(sample_order) == ["white: 136 111 101", "navy: 135 111 101 poor text"]
  expect reply(sample_order) == reply(sample_order_file)
}

test "a contrast of 0 allows tone on tone" {
  request = with_member(sample_order, "navy", `"contrast":0`)
  expect colorways(request) == ["white: 136 111 101", "navy: 136 111 101"]
  expect measures(request, 1, 0) == (0.62, 1.65)
}

test "exactly the fabric's contrast is enough, and that's the request's unless it has its own" {
  on_navy = with_pins_on(sample_order, "navy", [("text", "135")])
  (request, is_enough) = each(
    (with_member(on_navy, "navy", `"contrast":15.44`), true),
    (with_member(on_navy, "navy", `"contrast":15.45`), false),
    (on_navy.replace(logo, logo + `,"contrast":15.44`), true),
    (on_navy.replace(logo, logo + `,"contrast":15.45`), false),
  )
  expect if is_enough { reply(request) is :matched(_) } else { refusal(request).fabric == "navy" }
}

test "every color lies on the cloth unless the request says which do" {
  request = sample_order.replace("{on_fabric},", "")
  expect colorways(request) == ["white: 136 111 108 poor star", "navy: 135 111 101 poor text"]
  expect measures(request, 0, 2) == (18.81, 18.74) and measures(request, 1, 2) == (3.19, 76.67)
}

test "the list of colors on the cloth may be empty, or repeat one" {
  bare = sample_order.replace(on_fabric, `"on_fabric":[]`)
  expect colorways(bare) == ["white: 136 111 101", "navy: 136 111 101"]
  expect measures(bare, 1, 0) == (0.62, none)
  expect reply(sample_order.replace(on_fabric, `"on_fabric":["shield","text","shield"]`))
    == reply(sample_order)
}

// Fees

test "a loaded spool is favored, unless it's much further off" {
  gray = `{"needles":9,"colors":[{"name":"a","color":"#777777"}]`
  expect codes(gray + "}", gray_chart) == ["G50"]
  expect codes(gray + `,"loaded":["G51"]}`, gray_chart) == ["G51"]
  expect codes(gray + `,"loaded":["G55"]}`, gray_chart) == ["G50"]
}

test "a kept spool is favored as a loaded one is" {
  kept = logo_with(black_and_white).replace("#ffffff", "#f4f0e0")
  expect match_of(kept, "star") == ("101", 4.80) and spools(kept) == "136 111 101* 107*"

  plain = kept.replace(black_and_white, `"keep":[]`)
  expect match_of(plain, "star") == ("102", 3.63) and spools(plain) == "136 111 102"
  expect reply(plain) == reply(kept.replace(",{black_and_white}", ""))
}

// Needles

test "with too few needles, the most alike colors that don't meet are combined" {
  three = `{"colors":[{"name":"a","color":"#fff"},{"name":"b","color":"#ababab","pin":"G70"},`
    + `{"name":"c","color":"#000"}]`
  expect codes(three + `,"needles":3}`, gray_chart) == ["W", "G70", "K"]
  expect codes(three + `,"needles":2}`, gray_chart) == ["G70", "G70", "K"]
  expect codes(three + `,"needles":2,"touching":[["a","b"]]}`, gray_chart) == ["W", "G70", "G70"]
}

test "with too few needles, the fabrics share a thread that shows on both" {
  request = with_needles(sample_order, 3)
  expect colorways(request) == ["white: 135 111 101 poor text", "navy: 135 111 101 poor text"]
  expect measures(request, 0, 0) == (13.84, 59.96)
}

test "a loaded spool that isn't used takes up no needle" {
  request = `{"needles":1,"loaded":["W","R","W"],"colors":[{"name":"a","color":"#000"}]}`
  expect spools(request, gray_chart) == "K"
}

test "each kept spool takes one needle, and the colors get the rest" {
  (needles, listed) = each((4, "136 111 101* 107*"), (3, "107* 111 101*"), (2, "107* 101*"))
  expect spools(logo_with(black_and_white, needles)) == listed
  expect spools(logo_with(`"keep":["107","101","107"],"loaded":["101"]`, needles)) == listed
}

test "an order's colorways share the needles that the kept spools leave" {
  expect spools(logo_with("{black_and_white},{on_shirts}", 5)) == "136 111 101* 135 107*"

  // With no needle for Royal, the text on the navy shirts gets the kept Black.
  crowded = logo_with("{black_and_white},{on_shirts}", 4)
  expect spools(crowded) == "136 111 101* 107*"
  expect colorways(crowded) == ["white: 136 111 101", "navy: 107 111 101 poor text"]
}
