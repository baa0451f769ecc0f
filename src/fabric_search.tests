import random
import ./testing/draw
import ./testing/model
import ./testing/spool_trials

test "each fabric gets the model's nearest colorway from any spools, if that's under the limit" {
  keeps = each(false, true)
  var rng = random.new(1), possible = 0
  for seed in 0..400 {
    (shop, order) = draw.medium_order(seed, keeps)
    design = Design(shop, order)
    tables = spool_trials.Tables(shop, order)
    spools = model.available(shop, order).filter(_ => rng.chance(0.8))
    fabric = rng.below(design.colorway_count())
    var steps_left = 100_000_000
    found = run(shop, design, fabric, spools, :nearest(Int.max_value()), edit steps_left)
    expect found?.total_miss == tables.least_total(fabric, spools, [], Int.max_value())

    expect (run(shop, design, fabric, spools, :any, edit steps_left) is none) == (found is none)

    colorway = found else continue
    total = colorway.total_miss
    threads = model.threads_at(shop, colorway.threads)
    expect model.total_on(order, model.fabrics_of(order)[fabric], threads) == total
    expect colorway.threads.all(thread => spools.has(thread))
    expect run(shop, design, fabric, spools, :nearest(total), edit steps_left) is none
    expect run(shop, design, fabric, spools, :nearest(total + 1), edit steps_left) == found
    possible += 1
  }

  expect 80 < possible < 320  // Both outcomes are well represented.
}
