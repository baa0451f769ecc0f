// What a `matched` reply says of its set.
import json
import ./testing/examples { black_and_white, gray_chart, logo_with, on_shirts }
import ./testing/replies { colorways, match_of, matches, poor, reply, spools }

test "a reply has the request's id, each color's thread and the spools" {
  request = `{"id":"7","needles":2,"loaded":["W"],"colors":[{"name":"ink","color":"#000"},`
    + `{"name":"paper","color":"white"},{"name":"line","color":"#000000"}]}`
  expect json.encode(reply(request, gray_chart))
    == `{"status":"matched","id":"7","matches":[`
      + `{"color":"ink","thread":"K","difference":0.00},`
      + `{"color":"paper","thread":"W","difference":0.00},`
      + `{"color":"line","thread":"K","difference":0.00}],`
      + `"threads":[{"code":"K","name":"Black","loaded":false},`
      + `{"code":"W","name":"White","loaded":true}],"poor":[]}`
}

test "matches over the tolerance are flagged, poorest first" {
  colors = `"needles":3,"colors":[{"name":"red","color":"#f00"},{"name":"gray","color":"#777"},`
    + `{"name":"ink","color":"#000","pin":"W"}]`
  expect poor("\{{colors}}", gray_chart) == ["ink", "red"]
  expect poor("\{\"tolerance\":99.99,{colors}}", gray_chart) == ["ink"]
  expect poor("\{\"tolerance\":100,{colors}}", gray_chart) == []
}

test "equally poor matches are flagged in the request's order" {
  request = `{"needles":2,"tolerance":0,"colors":[{"name":"z","color":"#c8202f"},`
    + `{"name":"m","color":"#1b2950"},{"name":"a","color":"#c8202f"}]}`
  expect match_of(request, "z") == ("111", 3.50) and match_of(request, "a") == ("111", 3.50)
  expect match_of(request, "m") == ("136", 0.62) and poor(request) == ["z", "a", "m"]
}

test "a kept spool that no color uses is listed after those that are used" {
  expect json.encode(reply(logo_with(black_and_white)))
    == `{"status":"matched","matches":[{"color":"text","thread":"136","difference":0.62},`
      + `{"color":"shield","thread":"111","difference":3.50},`
      + `{"color":"star","thread":"101","difference":3.19}],`
      + `"threads":[{"code":"136","name":"Navy","loaded":false},`
      + `{"code":"111","name":"Scarlet","loaded":false},`
      + `{"code":"101","name":"White","loaded":true},`
      + `{"code":"107","name":"Black","loaded":true}],"poor":[]}`
}

test "unused spools are listed once, in order of first mention, and only if they're kept" {
  request = logo_with(`"keep":["119","107","119"],"loaded":["107","104"]`)
  expect matches(request) == matches(logo_with(black_and_white))
  expect spools(request) == "136 111 101 119* 107*"
}

test "an order lists its kept spools after those of every colorway" {
  request = logo_with("{black_and_white},{on_shirts}")
  expect colorways(request) == ["white: 136 111 101", "navy: 135 111 101 poor text"]
  expect spools(request) == "136 111 101* 135 107*"
}
