import ./color
import ./messages { Reason }
import ./testing/brute_force
import ./testing/checks { check_refusal, check_set }
import ./testing/draw
import ./testing/examples { design_in, gray_chart, grays }
import ./testing/model
import ./testing/replies { codes, match_of, matched, reply }

test "a request may begin with whitespace or a byte-order mark" {
  request = each("\r\n ", "\u{feff}") + `{"needles":1,"colors":[{"name":"a","color":"#000"}]}`
  expect is_request(request) and codes(request, gray_chart) == ["K"]
}

test "the contrast is 15 and the tolerance is 5, unless the request says otherwise" {
  request = json.decode_strict<Request>(`{"needles":2,` + grays + "}")
  expect request.contrast == 15 and request.tolerance == 5
}

test "a null counts as left out" {
  request =
    `{"needles":1,"colors":[{"name":"a","color":"#1b2950"}],"fabrics":null,"on_fabric":null}`
  expect reply(request) == reply(design_in("#1b2950"))
  expect match_of(request, "a") == ("136", 0.62) and matched(request).colorways is none
}

test "the reply to a small design is the model's, in every part" (seed: Int) {
  keeps = each(false, true)
  (shop, request) = draw.small_problem(seed, keeps)
  least = brute_force.least_cost(shop, request)
  set = match reply_to(shop, json.encode(request)) {
    :matched(found) => found
    :no_match(found) => {
      expect least is none and found.reason != :gave_up
      return
    }
    :invalid(_) | :busy(_) | :failed(_) => panic("the request is valid")
  }

  listed = set.matches else panic("it has no matches")
  threads = listed.map(found => model.thread_with(shop, found.thread))

  expect least is not none and model.cost_of(request, threads) == least
  for at, wanted in request.colors {
    difference = color.difference(wanted.color.lab(), threads[at].color)
    expect listed[at].difference == difference and set.poor?.has(wanted.name) == (difference > 5)
  }

  expect set.threads == model.spools_for(shop, request, threads)
}

test "the reply to a small order is the model's, in every part" {
  keeps = each(false, true)
  var reasons = List<Reason>(), possible = 0
  for seed in 0..1000 {
    (shop, request) = draw.small_order(seed, keeps)
    match reply_to(shop, json.encode(request)) {
      :matched(set) => {
        expect check_set(shop, request, set) == brute_force.least_cost(shop, request)
        possible += 1
      }
      :no_match(found) => {
        check_refusal(shop, request, found)
        reasons.push_unique(found.reason)
      }
      :invalid(_) | :busy(_) | :failed(_) => panic("the request is valid")
    }
  }

  expect possible >= 300 and reasons.size == 5  // That's every reason but gave_up.
}

test "a medium design is matched exactly when the model finds a set" {
  set_time_limit(120s)
  keeps = each(false, true)
  var reasons = List<Reason>(), possible = 0
  for seed in 0..150 {
    (shop, request) = draw.medium_problem(seed, keeps)
    match reply_to(shop, json.encode(request)) {
      :matched(_) => {
        expect brute_force.has_set(shop, request)
        possible += 1
      }
      :no_match(found) => {
        expect found.reason != :gave_up and not brute_force.has_set(shop, request)
        reasons.push(found.reason)
      }
      :invalid(_) | :busy(_) | :failed(_) => panic("the request is valid")
    }
  }

  // Both outcomes are well represented, and so are refusals that took a full search.
  expect possible >= 30 and reasons.count(reason => reason == :impossible) >= 30
}
