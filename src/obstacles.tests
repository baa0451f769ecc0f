import ./model

test "an obstacle is only found where there's no acceptable set" {
  var reasons = List<Reason>()
  for seed in 0..1000 {
    (shop, request) = model.small_problem(seed)
    obstacle = find(shop, Design(shop, request)) else continue
    expect model.least_cost(shop, request) is none
    reasons.push_unique(obstacle.reason)
  }

  expect reasons.size == 3
}
