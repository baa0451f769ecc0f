import ./color { Difference }
import ./exact_search
import ./messages { Request }
import ./testing/brute_force
import ./testing/checks { check_choice }
import ./testing/draw
import ./testing/model

test "it finds the cheapest set of each of these small designs" {
  keeps = each(false, true)
  for seed in 0..300 {
    (shop, request) = draw.small_problem(seed, keeps)
    best = run(shop, Design(shop, request), none, 50_000)
    expect best?.cost == brute_force.least_cost(shop, request)
    if best is some(found) { check_choice(shop, request, found) }
  }
}

test "a medium design comes within 1% of its cheapest set" {
  var rng = random.new(each(0..6))
  shop = draw.random_chart(edit rng, 60)
  (request, _) = draw.planted_problem(edit rng, shop, 9, 5, 0.5, 25)
  design = Design(shop, request)
  exact = exact_search.run(shop, design, 100_000_000)
  least = exact.best?.cost else panic("there's a hidden answer")
  found = run(shop, design, none, 2_000_000) else panic("no set was found")
  expect exact.is_complete and least <= found.cost <= least + least / 100
}

test "a large design with a hidden answer gets a set that's at least as cheap" {
  (size, needles, density, contrast) = each(
    (8, 8, 1.0, 40),
    (20, 6, 0.8, 35),
    (40, 3, 0.17, 20),
    (60, 4, 0.15, 15),
    (100, 15, 0.06, 15),
  )
  var rng = random.new(each(0..3))
  shop = draw.random_chart(edit rng, 200)
  (request, hidden) =
    draw.planted_problem(edit rng, shop, size, needles, density, Difference(contrast))
  found = run(shop, Design(shop, request), none, 20_000_000) else panic("no set was found")
  check_choice(shop, request, found)
  expect model.cost_of(request, hidden) is some(hidden_cost) and found.cost <= hidden_cost
}

test "a set that's cut short is still acceptable, and no worse than the known one" (
  seed: Int,
  steps: u8,
) {
  keeps = each(false, true)
  (shop, request) = draw.small_problem(seed, keeps)
  design = Design(shop, request)
  known = exact_search.run(shop, design, 40).best
  if run(shop, design, known, steps) is some(found) {
    check_choice(shop, request, found)
    expect known is none or known is some(given) and found.cost <= given.cost
  } else {
    expect known is none
  }
}

test "it finds the cheapest set of each of these small orders" {
  keeps = each(false, true)
  for seed in 0..300 {
    (shop, order) = draw.small_order(seed, keeps)
    best = run(shop, Design(shop, order), none, 1_000_000)
    expect best?.cost == brute_force.least_cost(shop, order)
    if best is some(found) { check_choice(shop, order, found) }
  }
}

test "a large order with a hidden answer gets a set that's at least as cheap" {
  (size, fabrics, needles) = each((4, 10, 3), (10, 10, 6), (20, 5, 4), (50, 2, 12))
  var rng = random.new(each(0..3))
  shop = draw.random_chart(edit rng, 200)
  (order, hidden) = draw.planted_order(edit rng, shop, size, fabrics, needles)
  found = run(shop, Design(shop, order), none, 10_000_000) else panic("no set was found")
  check_choice(shop, order, found)
  expect model.cost_of(order, hidden) is some(hidden_cost) and found.cost <= hidden_cost
}

test "an order's set that's cut short is still acceptable" (seed: Int, steps: u16) {
  keeps = each(false, true)
  (shop, order) = draw.small_order(seed, keeps)
  found = run(shop, Design(shop, order), none, steps) else return
  check_choice(shop, order, found)
}

// The hidden answer needs every needle that the spare kept spools leave.
test "a large design or order is fitted around its kept spools" {
  var rng = random.new(each(0..3))
  shop = draw.random_chart(edit rng, 200)
  (planted, hidden) = if each(false, true) {
    draw.planted_order(edit rng, shop, 10, 10, 6)
  } else {
    draw.planted_problem(edit rng, shop, 40, 6, 0.5, 25)
  }

  spare = rng.sample(shop.threads.filter(thread => not hidden.has(thread)), each(1, 4))
  keep = (spare + [hidden[0], hidden[1]]).map(thread => thread.code)
  request = Request { ..planted, needles: planted.needles + spare.size, keep }
  found = run(shop, Design(shop, request), none, 20_000_000) else panic("no set was found")
  check_choice(shop, request, found)
  expect model.cost_of(request, hidden) is some(hidden_cost) and found.cost <= hidden_cost
}
