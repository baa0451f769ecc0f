import ./messages { Request }
import ./testing/brute_force
import ./testing/checks { check_choice }
import ./testing/draw
import ./testing/model
import ./testing/spool_trials

fn with_one_free(order: Request) -> Request {
  Request { ..order, needles: model.fixed_spools(order).size + 1 }
}

// A pin that's lost on its cloth holds no needle, so that order has more free. But it has no set.
fn cheapest(shop: Chart, design: Design, known: Choice?, steps: Int) -> Choice? {
  if design.free_needles() == 1 { run(shop, design, known, steps) } else { none }
}

// Their colors are often so alike that the fees decide which kept spools are worth using.
test "it finds the cheapest set of each of these orders" {
  (keeps, is_small) = (each(false, true), each(false, true))
  var possible = 0
  for seed in 0..400 {
    (shop, drawn) = if is_small {
      draw.small_order(seed, keeps)
    } else {
      draw.medium_order(seed, keeps)
    }

    order = with_one_free(drawn)
    best = cheapest(shop, Design(shop, order), none, 100_000_000)
    expect best?.cost == spool_trials.least_cost_with_one_free(shop, order)
    expect not is_small or best?.cost == brute_force.least_cost(shop, order)

    found = best else continue
    check_choice(shop, order, found)
    possible += 1
  }

  expect possible >= 10
}

test "it finds the cheapest set of a design that has no fabrics" (seed: Int) {
  (shop, drawn) = draw.small_problem(seed, keeps: true)
  request = with_one_free(drawn)
  expect run(shop, Design(shop, request), none, 1_000_000)?.cost
    == brute_force.least_cost(shop, request)
}

test "a set that's cut short is still acceptable, and no worse than the known one" (
  seed: Int,
  steps: u16,
) {
  (shop, drawn) = draw.small_order(seed, keeps: true)
  order = with_one_free(drawn)
  design = Design(shop, order)
  known = cheapest(shop, design, none, 1000)
  if cheapest(shop, design, known, steps) is some(found) {
    check_choice(shop, order, found)
    expect found.cost <= (known?.cost else found.cost)
  } else {
    expect known is none
  }
}
