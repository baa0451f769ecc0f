import ./testing/brute_force
import ./testing/draw

test "an obstacle is only found where there's no acceptable set" {
  keeps = each(false, true)
  var reasons = List<Reason>()
  for seed in 0..1000 {
    (shop, request) = draw.small_problem(seed, keeps)
    obstacle = find(shop, Design(shop, request)) else continue
    expect brute_force.least_cost(shop, request) is none
    reasons.push_unique(obstacle.cause.reason)
  }

  expect reasons.size == if keeps { 4 } else { 3 }
}
