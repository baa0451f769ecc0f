// Draws made-up charts and requests from a seed.
import colors
import random
import ../chart { Chart, Thread }
import ../color { Difference }
import ../css_color { CssColor }
import ../messages { DesignColor, Fabric, Opaque, Pair, Pin, Request }
import ./model { contrast_on, is_available }

// Colors with a small `spread` are alike, so they compete for the same threads.
pub fn random_color(edit rng: random.Rng, spread: Int) -> colors.Color {
  low = (256 - spread) / 2
  colors.rgb(u8(low + rng.below(spread)), u8(low + rng.below(spread)), u8(low + rng.below(spread)))
}

pub fn written(on_screen: colors.Color) -> Opaque {
  CssColor.read("{on_screen}") else panic("a color can be read from its text")
}

// About one thread in ten is out of stock.
pub fn random_chart(edit rng: random.Rng, size: Int, spread: Int = 256) -> Chart {
  var threads = List<Thread>()
  for at in 0..size {
    lab = color.from_screen(random_color(edit rng, spread))
    threads.push(Thread {
      code: "T{at}",
      name: "Thread {at}",
      color: lab,
      is_in_stock: rng.chance(0.9),
    })
  }

  Chart(threads) catch _ { panic("the codes differ") }
}

// The least and the most of each, and the share of colors that are pinned.
data Sizes { threads: (Int, Int), colors: (Int, Int), needles: (Int, Int), pins: F64 }

fn in_range(edit rng: random.Rng, range: (Int, Int)) -> Int {
  range.0 + rng.below(range.1 - range.0 + 1)
}

// Returns a problem that's small enough to try every set. Many have no answer.
pub fn small_problem(seed: Int, keeps: Bool = false) -> (Chart, Request) {
  random_problem(seed, Sizes { threads: (1, 6), colors: (1, 5), needles: (1, 4), pins: 0.2 }, keeps)
}

// Returns a problem that's too large for that, but not for `has_set`.
pub fn medium_problem(seed: Int, keeps: Bool = false) -> (Chart, Request) {
  random_problem(
    seed,
    Sizes { threads: (7, 10), colors: (6, 10), needles: (3, 5), pins: 0.1 },
    keeps,
  )
}

// If it `keeps` spools, they may repeat, be loaded too, or outnumber the needles.
fn random_problem(seed: Int, sizes: Sizes, keeps: Bool) -> (Chart, Request) {
  var rng = random.new(seed)
  spread = [4, 40, 256][rng.below(3)]
  size = in_range(edit rng, sizes.threads)
  shop = random_chart(edit rng, size, spread)
  loaded = shop.threads.filter(_ => rng.chance(0.3)).map(thread => thread.code)
  kept_count = if keeps { in_range(edit rng, (1, 3)) } else { 0 }
  keep = List.filled_by(kept_count, _ => shop.threads[rng.below(size)].code)
  usable = shop.threads.filter(thread => thread.is_in_stock or (loaded + keep).has(thread.code))

  var wanted = List<DesignColor>(), touching = List<Pair>(), distinct = List<Pair>()
  for at in 0..in_range(edit rng, sizes.colors) {
    pin = if rng.chance(sizes.pins) { rng.choice(usable)?.code } else { none }
    wanted.push(DesignColor { name: "c{at}", color: written(random_color(edit rng, spread)), pin })
    for earlier in 0..at {
      if rng.chance(0.25) { touching.push(("c{earlier}", "c{at}")) }
      if rng.chance(0.25) { distinct.push(("c{at}", "c{earlier}")) }
    }
  }

  // A contrast that two threads have exactly puts the limit itself to the test.
  contrast =
    color.difference(shop.threads[0].color, shop.threads[rng.below(shop.threads.size)].color)
  needles = in_range(edit rng, sizes.needles)
  (shop, Request { needles, colors: wanted, touching, distinct, contrast, loaded, keep })
}

// Returns an order that's small enough to try every choice of spools. Many have no answer.
pub fn small_order(seed: Int, keeps: Bool = false) -> (Chart, Request) {
  random_order(seed, Sizes { threads: (3, 6), colors: (1, 3), needles: (1, 4), pins: 0.1 }, keeps)
}

// Returns an order that's too large for that, but not for `Tables`. It has a needle for each
// thread.
pub fn medium_order(seed: Int, keeps: Bool = false) -> (Chart, Request) {
  sizes = Sizes { threads: (7, 10), colors: (4, 8), needles: (10, 10), pins: 0.05 }
  random_order(seed, sizes, keeps)
}

fn random_order(seed: Int, sizes: Sizes, keeps: Bool) -> (Chart, Request) {
  (shop, design) = random_problem(seed, sizes, keeps)
  var rng = random.new(~seed)
  usable = shop.threads.filter(thread => is_available(design, thread))
  var fabrics = List<Fabric>()
  for at in 0..in_range(edit rng, (1, 3)) {
    cloth = written(random_color(edit rng, [4, 40, 256][rng.below(3)]))
    var pins = List<Pin>()
    for wanted in design.colors {
      if rng.chance(0.1) and rng.choice(usable) is some(thread) {
        pins.push(Pin { color: wanted.name, thread: thread.code })
      }
    }

    // A contrast that one thread has exactly puts the limit itself to the test.
    exact = contrast_on(cloth, shop.threads[rng.below(shop.threads.size)])
    contrast: Difference? = if rng.chance(0.7) { exact } else { none }
    fabrics.push(Fabric { name: "f{at}", color: cloth, contrast, pins })
  }

  names = design.colors.filter(_ => rng.chance(0.6)).map(wanted => wanted.name)
  on_fabric = if rng.chance(0.7) { names } else { none }
  (shop, Request { ..design, fabrics, on_fabric })
}

// Returns a design that's built around a hidden answer, which is also returned. That uses every
// needle, and the design's own colors give no hint of it. A `density` of the pairs that it keeps
// `contrast` apart are marked as distinct.
pub fn planted_problem(
  edit rng: random.Rng,
  shop: Chart,
  size: Int,
  needles: Int,
  density: F64,
  contrast: Difference,
) -> (Request, List<Thread>) {
  spools = rng.sample(shop.threads.filter(thread => thread.is_in_stock), needles)
  hidden = List.filled_by(size, at => spools[at % needles])
  var wanted = List<DesignColor>(), touching = List<Pair>(), distinct = List<Pair>()
  for at, thread in hidden {
    pin = if rng.chance(0.03) { thread.code } else { none }
    wanted.push(DesignColor { name: "c{at}", color: written(random_color(edit rng, 256)), pin })
    for earlier, other in hidden[..at] {
      if other.code == thread.code or not rng.chance(density) { continue }
      is_far = color.difference(thread.color, other.color) >= contrast
      edit pairs = if is_far { distinct } else { touching }
      pairs.push(("c{earlier}", "c{at}"))
    }
  }

  (Request { needles, colors: wanted, touching, distinct, contrast }, hidden)
}

// Returns an order that's built around a hidden answer, which is also returned. Each fabric has the
// hidden spools in another order, and asks for all the contrast that its own colorway has.
pub fn planted_order(
  edit rng: random.Rng,
  shop: Chart,
  size: Int,
  count: Int,
  needles: Int,
) -> (Request, List<Thread>) {
  (design, first) = planted_problem(edit rng, shop, size, needles, 0.3, 0)
  unpinned = design.colors.map(wanted => DesignColor { ..wanted, pin: none })
  on_cloth = (size + 1) / 2
  var fabrics = List<Fabric>(), hidden = List<Thread>()
  for at in 0..count {
    threads = List.filled_by(size, position => first[(position + at) % needles])
    cloth = written(random_color(edit rng, 256))
    contrast = threads[..on_cloth].map(thread => contrast_on(cloth, thread)).min()
    fabrics.push(Fabric { name: "f{at}", color: cloth, contrast })
    hidden.append(threads)
  }

  on_fabric = unpinned[..on_cloth].map(wanted => wanted.name)
  (Request { ..design, colors: unpinned, fabrics, on_fabric }, hidden)
}
