import colors
import random
import ./chart { Thread }
import ./color
import ./messages { DesignColor, Request }
import ./testing/draw
import ./testing/model

fn near(edit rng: random.Rng, channel: u8) -> u8 {
  u8((Int(channel) + rng.between(-12, 12)).clamp(0, 255))
}

// Each color is a shade of one of `needles` threads, which are hidden among 200 others. So the
// hidden answer is a cheap one, and taking the first colors' nearest threads runs out of needles.
fn shaded_problem(seed: Int, size: Int, needles: Int) -> (Chart, Request, List<Thread>) {
  var rng = random.new(seed)
  dyes = List.filled_by(needles, _ => draw.random_color(edit rng, 256))
  spools = List.filled_by(needles, at => {
    Thread { code: "H{at}", name: "Hidden", color: color.from_screen(dyes[at]), is_in_stock: true }
  })

  others = draw.random_chart(edit rng, 200).threads
  shop = Chart(others + spools) catch _ { panic("the codes differ") }
  dye_of = List.filled_by(size, _ => rng.below(needles))
  wanted = List.filled_by(size, at => {
    dye = dyes[dye_of[at]]
    red = near(edit rng, dye.red())
    green = near(edit rng, dye.green())
    DesignColor {
      name: "c{at}",
      color: draw.written(colors.rgb(red, green, near(edit rng, dye.blue()))),
    }
  })

  var request = Request { needles, colors: wanted }
  for at in 1..size {
    if dye_of[at - 1] != dye_of[at] { request.touching.push(("c{at - 1}", "c{at}")) }
  }

  (shop, request, dye_of.map(dye => spools[dye]))
}

test "a design that's too large to search in full gets a set as cheap as its hidden one" {
  set_time_limit(120s)
  (size, needles) = each((30, 6), (100, 15))
  (shop, request, hidden) = shaded_problem(each(0..2), size, needles)
  chosen = model.threads_at(shop, choose_threads(shop, Design(shop, request)))
  expect model.cost_of(request, chosen) is some(cost)
    and model.cost_of(request, hidden) is some(hidden_cost)
    and cost <= hidden_cost
}
