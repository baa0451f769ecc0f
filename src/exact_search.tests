import ./testing/brute_force
import ./testing/checks { check_choice }
import ./testing/draw

test "a small design gets its cheapest set, or is rightly called impossible" {
  keeps = each(false, true)
  var possible = 0
  for seed in 0..600 {
    (shop, request) = draw.small_problem(seed, keeps)
    outcome = run(shop, Design(shop, request), 1_000_000)
    expect outcome.is_complete and outcome.best?.cost == brute_force.least_cost(shop, request)
    if outcome.best is some(best) {
      check_choice(shop, request, best)
      possible += 1
    }
  }

  expect 200 < possible < 500  // Both outcomes are well represented.
}

test "a search that's cut short doesn't pass for a complete one" (seed: Int, steps: u8) {
  keeps = each(false, true)
  (shop, request) = draw.small_problem(seed, keeps)
  outcome = run(shop, Design(shop, request), steps)
  expect not outcome.is_complete or outcome.best?.cost == brute_force.least_cost(shop, request)
}

test "a small order gets its cheapest set, or is rightly called impossible" {
  keeps = each(false, true)
  var possible = 0
  for seed in 0..400 {
    (shop, order) = draw.small_order(seed, keeps)
    outcome = run(shop, Design(shop, order), 1_000_000)
    expect outcome.is_complete and outcome.best?.cost == brute_force.least_cost(shop, order)
    if outcome.best is some(best) {
      check_choice(shop, order, best)
      possible += 1
    }
  }

  expect 100 < possible < 300  // Both outcomes are well represented.
}
