import random
import ./color
import ./exact_search
import ./messages { Reason }
import ./testing/brute_force
import ./testing/draw
import ./testing/examples { gray_chart, grays }
import ./testing/model
import ./testing/replies { codes, poor, reply, spools }

test "a reply has the request's id, each color's thread and the spools" {
  request = `{"id":"7","needles":2,"loaded":["W"],"colors":[{"name":"ink","color":"#000"},`
    + `{"name":"paper","color":"white"},{"name":"line","color":"#000000"}]}`
  expect json.encode(reply(request, gray_chart))
    == `{"status":"matched","id":"7","matches":[`
      + `{"color":"ink","thread":"K","difference":0.00},`
      + `{"color":"paper","thread":"W","difference":0.00},`
      + `{"color":"line","thread":"K","difference":0.00}],`
      + `"threads":[{"code":"K","name":"Black","loaded":false},`
      + `{"code":"W","name":"White","loaded":true}],"poor":[]}`
}

test "a pinned color keeps its thread, however poor the match" {
  expect codes(`{"needles":1,"colors":[{"name":"a","color":"#000","pin":"W"}]}`, gray_chart)
    == ["W"]
}

test "a thread that's out of stock is only used if it's loaded" {
  expect codes(`{"needles":1,"colors":[{"name":"a","color":"#f00"}]}`, gray_chart) == ["D"]
  expect codes(`{"needles":1,"loaded":["R"],"colors":[{"name":"a","color":"#f00"}]}`, gray_chart)
    == ["R"]
  expect codes(
    `{"needles":1,"loaded":["R"],"colors":[{"name":"a","color":"#000","pin":"R"}]}`,
    gray_chart,
  ) == ["R"]
}

test "similar colors share a thread unless they touch" {
  expect codes(`{"needles":9,` + grays + "}", gray_chart) == ["G50", "G50"]
  expect codes(`{"needles":9,"touching":[["a","b"]],` + grays + "}", gray_chart) == ["G50", "G51"]
}

test "a letter doesn't vanish into its background" {
  marked = `{"needles":9,"touching":[["a","b"]],"distinct":[["b","a"]],` + grays
  expect codes(marked + "}", gray_chart) == ["G50", "G70"]
  expect codes(marked + `,"contrast":4}`, gray_chart) == ["G50", "G55"]
}

test "exactly the required contrast is enough" {
  marked = `{"needles":2,"distinct":[["a","b"]],` + grays
  expect codes(marked + `,"contrast":100}`, gray_chart).sorted() == ["K", "W"]
  expect reply(marked + `,"contrast":100.01}`, gray_chart)
    is :no_match(NoMatch { reason: :impossible, .. })
}

test "a loaded spool is favored, unless it's much further off" {
  gray = `{"needles":9,"colors":[{"name":"a","color":"#777777"}]`
  expect codes(gray + "}", gray_chart) == ["G50"]
  expect codes(gray + `,"loaded":["G51"]}`, gray_chart) == ["G51"]
  expect codes(gray + `,"loaded":["G55"]}`, gray_chart) == ["G50"]
}

test "with too few needles, the most alike colors that don't meet are combined" {
  three = `{"colors":[{"name":"a","color":"#fff"},{"name":"b","color":"#ababab","pin":"G70"},`
    + `{"name":"c","color":"#000"}]`
  expect codes(three + `,"needles":3}`, gray_chart) == ["W", "G70", "K"]
  expect codes(three + `,"needles":2}`, gray_chart) == ["G70", "G70", "K"]
  expect codes(three + `,"needles":2,"touching":[["a","b"]]}`, gray_chart) == ["W", "G70", "G70"]
}

test "matches over the tolerance are flagged, poorest first" {
  colors = `"needles":3,"colors":[{"name":"red","color":"#f00"},{"name":"gray","color":"#777"},`
    + `{"name":"ink","color":"#000","pin":"W"}]`
  expect poor("\{{colors}}", gray_chart) == ["ink", "red"]
  expect poor("\{\"tolerance\":99.99,{colors}}", gray_chart) == ["ink"]
  expect poor("\{\"tolerance\":100,{colors}}", gray_chart) == []
}

test "a design that's too large to search in full is still matched" {
  var rng = random.new(1)
  shop = draw.random_chart(edit rng, 200)
  (request, _) = draw.planted_problem(edit rng, shop, 16, 6, 0.5, 20)
  expect not exact_search.run(shop, Design(shop, request), 5_000_000).is_complete
  expect reply_to(shop, json.encode(request)) is :matched(_)
}

test "the reply to a small design is the model's, in every part" (seed: Int) {
  keeps = each(false, true)
  (shop, request) = draw.small_problem(seed, keeps)
  least = brute_force.least_cost(shop, request)
  set = match reply_to(shop, json.encode(request)) {
    :matched(found) => found
    :no_match(found) => {
      expect least is none and found.reason != :gave_up
      return
    }
    :invalid(_) | :busy(_) | :failed(_) => panic("the request is valid")
  }

  listed = set.matches else panic("it has no matches")
  threads = listed.map(found => model.thread_with(shop, found.thread))

  expect least is not none and model.cost_of(request, threads) == least
  for at, wanted in request.colors {
    difference = color.difference(wanted.color.lab(), threads[at].color)
    expect listed[at].difference == difference and set.poor?.has(wanted.name) == (difference > 5)
  }

  expect set.threads == model.spools_for(shop, request, threads)
}

test "a request may begin with whitespace or a byte-order mark" {
  request = each("\r\n ", "\u{feff}") + `{"needles":1,"colors":[{"name":"a","color":"#000"}]}`
  expect is_request(request) and codes(request, gray_chart) == ["K"]
}

test "a medium design is matched exactly when the model finds a set" {
  set_time_limit(120s)
  keeps = each(false, true)
  var reasons = List<Reason>(), possible = 0
  for seed in 0..150 {
    (shop, request) = draw.medium_problem(seed, keeps)
    match reply_to(shop, json.encode(request)) {
      :matched(_) => {
        expect brute_force.has_set(shop, request)
        possible += 1
      }
      :no_match(found) => {
        expect found.reason != :gave_up and not brute_force.has_set(shop, request)
        reasons.push(found.reason)
      }
      :invalid(_) | :busy(_) | :failed(_) => panic("the request is valid")
    }
  }

  // Both outcomes are well represented, and so are refusals that took a full search.
  expect possible >= 30 and reasons.count(reason => reason == :impossible) >= 30
}

test "the contrast is 15 and the tolerance is 5, unless the request says otherwise" {
  request = json.decode_strict<Request>(`{"needles":2,` + grays + "}")
  expect request.contrast == 15 and request.tolerance == 5
}

test "a distinct pair gets different threads even at a contrast of 0" {
  expect codes(`{"needles":9,"contrast":0,"distinct":[["a","b"]],` + grays + "}", gray_chart)
    == ["G50", "G51"]
}

test "a pair's order, and listing it again, change nothing" {
  pairs = each(
    `"distinct":[["a","b"]]`,
    `"distinct":[["b","a"]]`,
    `"distinct":[["a","b"],["b","a"],["a","b"]]`,
    `"distinct":[["a","b"]],"touching":[["a","b"]]`,
  )
  expect codes("\{\"needles\":9,{pairs},{grays}}", gray_chart) == ["G50", "G70"]
}

test "a loaded spool that isn't used takes up no needle" {
  request = `{"needles":1,"loaded":["W","R","W"],"colors":[{"name":"a","color":"#000"}]}`
  expect spools(request, gray_chart) == "K"
}

test "an rgb() outside sRGB is brought into it, and an oklch() outside it is still matched" {
  expect reply(`{"needles":1,"colors":[{"name":"a","color":"rgb(300 -20 0)"}]}`, gray_chart)
    == reply(`{"needles":1,"colors":[{"name":"a","color":"#f00"}]}`, gray_chart)
  expect codes(`{"needles":1,"colors":[{"name":"a","color":"oklch(0.6 0.4 29)"}]}`, gray_chart)
    == ["D"]
}

// By CIEDE2000 these are 36.60 apart. Their hues are exactly opposite.
test "threads of opposite hues get no more contrast than they have" {
  shop = chart.parse("code,name,L,a,b,spools\nM,Mauve,50,24,-20,1\nS,Sage,50,-24,20,1\n")
  marked = `{"needles":2,"distinct":[["a","b"]],` + grays
  expect reply_to(shop, marked + `,"contrast":36.6}`) is :matched(_)
  expect reply_to(shop, marked + `,"contrast":36.61}`) is :no_match(_)
}
