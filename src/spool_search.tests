import random
import ./messages { Request }
import ./testing/brute_force
import ./testing/checks { check_choice }
import ./testing/draw
import ./testing/model
import ./testing/spool_trials

test "it finds a set for each of these small orders that has one" {
  keeps = each(false, true)
  for seed in 0..1000 {
    (shop, order) = draw.small_order(seed, keeps)
    found = run(shop, Design(shop, order), 100_000_000)
    expect (found is none) == (brute_force.least_cost(shop, order) is none)
    if found is some(set) { check_choice(shop, order, set) }
  }
}

test "it finds a set for a medium order on the fewest needles that any set takes, and no fewer" {
  var possible = 0
  for seed in 0..200 {
    (shop, drawn) = draw.medium_order(seed)
    tables = spool_trials.Tables(shop, drawn)
    var choices: List<List<Size>> = [[]]
    for at in model.available(shop, drawn) { choices = choices + choices.map(one => one + [at]) }

    needles = choices.filter(one => tables.can_sew(one)).map(one => one.size).min() else continue
    order = Request { ..drawn, needles }
    found = run(shop, Design(shop, order), 100_000_000) else panic("no set was found")
    check_choice(shop, order, found)
    expect run(shop, Design { ..Design(shop, order), needles: needles - 1 }, 100_000_000) is none
    possible += 1
  }

  expect possible >= 40
}

test "on a large chart, it finds a set among the most unlike threads" {
  var rng = random.new(each(0..3))
  shop = draw.random_chart(edit rng, 400)
  (order, _) = draw.planted_order(edit rng, shop, 10, 10, 6)
  found = run(shop, Design(shop, order), 100_000_000) else panic("no set was found")
  check_choice(shop, order, found)
}

test "a set that's cut short is still acceptable" (seed: Int, steps: u16) {
  (shop, order) = draw.medium_order(seed, each(false, true))
  found = run(shop, Design(shop, order), steps) else return
  check_choice(shop, order, found)
}
