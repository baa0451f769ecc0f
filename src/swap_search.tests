import ./messages { Request }
import ./spool_search
import ./testing/checks { check_choice }
import ./testing/draw
import ./testing/model
import ./testing/spool_trials

test "after the swaps, no set that differs by one spool is cheaper" {
  keeps = each(false, true)
  var improved = 0
  for seed in 0..300 {
    (shop, drawn) = draw.medium_order(seed, keeps)
    order = Request { ..drawn, needles: model.fixed_spools(drawn).size + 2 + seed % 3 }
    design = Design(shop, order)
    known = spool_search.run(shop, design, 1_000_000) else continue
    found = run(shop, design, known, 100_000_000)
    check_choice(shop, order, found)
    expect found.cost <= known.cost
    if found.cost < known.cost { improved += 1 }

    tables = spool_trials.Tables(shop, order)
    fixed = design.fixed_threads()
    own = Set.of(found.threads + fixed).keys()
    for out in model.available(shop, order).filter(thread => not fixed.has(thread)) {
      for other in model.available(shop, order) {
        spools = Set.of(own.filter(spool => spool != out) + [other]).keys()
        if spools.size > order.needles { continue }
        expect found.cost <= (spool_trials.cost_with(shop, order, tables, spools) else found.cost)
      }
    }
  }

  expect improved >= 30
}
