import ./testing/draw
import ./testing/model

test "a shade's candidates are the threads that the model allows, and it can have just those" {
  keeps = each(false, true)
  for seed in 0..300 {
    (shop, request) = draw.small_order(seed, keeps)
    design = Design(shop, request)
    for at, shade in design.shades {
      fabric = request.fabric(design.colorway_of(at))
      wanted = request.colors[design.color_of(at)]
      for thread in 0..shop.threads.size {
        is_allowed = model.miss_on(request, fabric, wanted, shop.threads[thread]) is not none
        expect shade.can_have(thread) == is_allowed and shade.candidates.has(thread) == is_allowed
      }
    }
  }
}
