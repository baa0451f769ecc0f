// Made-up charts and requests for the tests, and a slow matcher that's written from the README.
// It shares only the color formulas with the real one.
import colors
import random
import ./chart { Chart, Code, Name, Thread }
import ./color { DeltaE, Difference }
import ./css_color { CssColor }
import ./messages { DesignColor, Fabric, Opaque, Pair, Pin, Request, Spool }

// Colors with a small `spread` are alike, so they compete for the same threads.
pub fn random_color(edit rng: random.Rng, spread: Int) -> colors.Color {
  low = (256 - spread) / 2
  colors.rgb(u8(low + rng.below(spread)), u8(low + rng.below(spread)), u8(low + rng.below(spread)))
}

pub fn written(on_screen: colors.Color) -> Opaque {
  CssColor.read("{on_screen}") else panic("a color can be read from its text")
}

// About one thread in ten is out of stock.
pub fn random_chart(edit rng: random.Rng, size: Int, spread: Int = 256) -> Chart {
  var threads = List<Thread>()
  for at in 0..size {
    lab = color.from_screen(random_color(edit rng, spread))
    threads.push(Thread {
      code: "T{at}",
      name: "Thread {at}",
      color: lab,
      is_in_stock: rng.chance(0.9),
    })
  }

  Chart(threads) catch _ { panic("the codes differ") }
}

// Returns a problem that's small enough to try every set. Many have no answer.
pub fn small_problem(seed: Int, keeps: Bool = false) -> (Chart, Request) {
  random_problem(seed, Sizes { threads: (1, 6), colors: (1, 5), needles: (1, 4), pins: 0.2 }, keeps)
}

// Returns a problem that's too large for that, but not for `has_set`.
pub fn medium_problem(seed: Int, keeps: Bool = false) -> (Chart, Request) {
  random_problem(
    seed,
    Sizes { threads: (7, 10), colors: (6, 10), needles: (3, 5), pins: 0.1 },
    keeps,
  )
}

// The least and the most of each, and the share of colors that are pinned.
data Sizes { threads: (Int, Int), colors: (Int, Int), needles: (Int, Int), pins: F64 }

fn draw(edit rng: random.Rng, range: (Int, Int)) -> Int {
  range.0 + rng.below(range.1 - range.0 + 1)
}

// If it `keeps` spools, they may repeat, be loaded too, or outnumber the needles.
fn random_problem(seed: Int, sizes: Sizes, keeps: Bool) -> (Chart, Request) {
  var rng = random.new(seed)
  spread = [4, 40, 256][rng.below(3)]
  size = draw(edit rng, sizes.threads)
  shop = random_chart(edit rng, size, spread)
  loaded = shop.threads.filter(_ => rng.chance(0.3)).map(thread => thread.code)
  kept_count = if keeps { draw(edit rng, (1, 3)) } else { 0 }
  keep = List.filled_by(kept_count, _ => shop.threads[rng.below(size)].code)
  usable = shop.threads.filter(thread => thread.is_in_stock or (loaded + keep).has(thread.code))

  var wanted = List<DesignColor>(), touching = List<Pair>(), distinct = List<Pair>()
  for at in 0..draw(edit rng, sizes.colors) {
    pin = if rng.chance(sizes.pins) { rng.choice(usable)?.code } else { none }
    wanted.push(DesignColor { name: "c{at}", color: written(random_color(edit rng, spread)), pin })
    for earlier in 0..at {
      if rng.chance(0.25) { touching.push(("c{earlier}", "c{at}")) }
      if rng.chance(0.25) { distinct.push(("c{at}", "c{earlier}")) }
    }
  }

  // A contrast that two threads have exactly puts the limit itself to the test.
  contrast =
    color.difference(shop.threads[0].color, shop.threads[rng.below(shop.threads.size)].color)
  needles = draw(edit rng, sizes.needles)
  (shop, Request { needles, colors: wanted, touching, distinct, contrast, loaded, keep })
}

pub fn is_loaded(request: Request, code: Code) -> Bool { (request.loaded + request.keep).has(code) }

// The kept spools stay on their needles while these threads are sewn.
fn fits_machine(request: Request, threads: [Thread]) -> Bool {
  Set.of(threads.map(thread => thread.code) + request.keep).size <= request.needles
}

// Returns what a reply's `threads` should be, if these threads are sewn in this order.
pub fn spools_for(shop: Chart, request: Request, threads: [Thread]) -> List<Spool> {
  Set.of(threads.map(thread => thread.code) + request.keep).keys().map(code => {
    name =
      shop.threads.first_where(thread => thread.code == code)?.name else panic("no such thread")
    Spool { code, name, loaded: is_loaded(request, code) }
  })
}

fn thread_of(request: Request, threads: [Thread], name: Str) -> Thread {
  threads[request.colors.find_where(wanted => wanted.name == name) else panic("no such color")]
}

// Returns what a set costs, in hundredths, or none if it isn't acceptable.
pub fn cost_of(request: Request, threads: [Thread]) -> Int? {
  if not fits_machine(request, threads) { return none }
  for (one, other) in request.touching + request.distinct {
    if thread_of(request, threads, one).code == thread_of(request, threads, other).code {
      return none
    }
  }

  for (one, other) in request.distinct {
    contrast = color.difference(
      thread_of(request, threads, one).color,
      thread_of(request, threads, other).color,
    )
    if contrast < request.contrast { return none }
  }

  var cost = 0
  for at, wanted in request.colors {
    thread = threads[at]
    if wanted.pin is some(pin) and pin != thread.code { return none }
    if not thread.is_in_stock and not is_loaded(request, thread.code) { return none }
    cost += color.difference(wanted.color.lab(), thread.color).units
  }

  cost + fees(request, threads)
}

// Returns every way to give each color a thread.
pub fn all_sets(shop: Chart, request: Request) -> List<List<Thread>> {
  var sets: List<List<Thread>> = [[]]
  for _ in request.colors {
    sets = sets.flat_map(set => shop.threads.map(thread => set + [thread]))
  }

  sets
}

pub fn least_cost(shop: Chart, request: Request) -> Int? {
  all_sets(shop, request).filter_map(set => cost_of(request, set)).min()
}

// Whether any acceptable set begins with these threads. It only skips those whose first colors
// already break a rule.
pub fn has_set(shop: Chart, request: Request, first: [Thread] = []) -> Bool {
  if not first.is_empty() and cost_of(first_colors(request, first.size), first) is none {
    return false
  }

  first.size == request.colors.size
    or shop.threads.any(thread => has_set(shop, request, copy first + [thread]))
}

fn first_colors(request: Request, count: Int) -> Request {
  names = request.colors[..count].map(wanted => wanted.name)
  Request {
    ..request,
    colors: copy request.colors[..count],
    touching: request.touching.filter(pair => names.has(pair.0) and names.has(pair.1)),
    distinct: request.distinct.filter(pair => names.has(pair.0) and names.has(pair.1)),
  }
}

// Returns a design that's built around a hidden answer, which is also returned. That uses every
// needle, and the design's own colors give no hint of it. A `density` of the pairs that it keeps
// `contrast` apart are marked as distinct.
pub fn planted_problem(
  edit rng: random.Rng,
  shop: Chart,
  size: Int,
  needles: Int,
  density: F64,
  contrast: Difference,
) -> (Request, List<Thread>) {
  spools = rng.sample(shop.threads.filter(thread => thread.is_in_stock), needles)
  hidden = List.filled_by(size, at => spools[at % needles])
  var wanted = List<DesignColor>(), touching = List<Pair>(), distinct = List<Pair>()
  for at, thread in hidden {
    pin = if rng.chance(0.03) { thread.code } else { none }
    wanted.push(DesignColor { name: "c{at}", color: written(random_color(edit rng, 256)), pin })
    for earlier, other in hidden[..at] {
      if other.code == thread.code or not rng.chance(density) { continue }
      is_far = color.difference(thread.color, other.color) >= contrast
      edit pairs = if is_far { distinct } else { touching }
      pairs.push(("c{earlier}", "c{at}"))
    }
  }

  (Request { needles, colors: wanted, touching, distinct, contrast }, hidden)
}

// Returns an order that's small enough to try every choice of spools. Many have no answer.
pub fn small_order(seed: Int, keeps: Bool = false) -> (Chart, Request) {
  random_order(seed, Sizes { threads: (3, 6), colors: (1, 3), needles: (1, 4), pins: 0.1 }, keeps)
}

// Returns an order that's too large for that, but not for `Tables`. It has a needle for each
// thread.
pub fn medium_order(seed: Int, keeps: Bool = false) -> (Chart, Request) {
  sizes = Sizes { threads: (7, 10), colors: (4, 8), needles: (10, 10), pins: 0.05 }
  random_order(seed, sizes, keeps)
}

fn random_order(seed: Int, sizes: Sizes, keeps: Bool) -> (Chart, Request) {
  (shop, design) = random_problem(seed, sizes, keeps)
  var rng = random.new(~seed)
  usable = shop.threads.filter(thread => thread.is_in_stock or is_loaded(design, thread.code))
  var fabrics = List<Fabric>()
  for at in 0..draw(edit rng, (1, 3)) {
    cloth = written(random_color(edit rng, [4, 40, 256][rng.below(3)]))
    var pins = List<Pin>()
    for wanted in design.colors {
      if rng.chance(0.1) and rng.choice(usable) is some(thread) {
        pins.push(Pin { color: wanted.name, thread: thread.code })
      }
    }

    // A contrast that one thread has exactly puts the limit itself to the test.
    exact = contrast_on(cloth, shop.threads[rng.below(shop.threads.size)])
    contrast: Difference? = if rng.chance(0.7) { exact } else { none }
    fabrics.push(Fabric { name: "f{at}", color: cloth, contrast, pins })
  }

  names = design.colors.filter(_ => rng.chance(0.6)).map(wanted => wanted.name)
  on_fabric = if rng.chance(0.7) { names } else { none }
  (shop, Request { ..design, fabrics, on_fabric })
}

pub fn contrast_on(cloth: Opaque, thread: Thread) -> Difference {
  color.difference(cloth.lab(), thread.color)
}

pub fn fabrics_of(order: Request) -> List<Fabric> { order.fabrics else panic("it's an order") }

pub fn lies_on_cloth(order: Request, wanted: DesignColor) -> Bool {
  order.on_fabric?.has(wanted.name) else true
}

pub fn is_lost(order: Request, fabric: Fabric, wanted: DesignColor, thread: Thread) -> Bool {
  lies_on_cloth(order, wanted)
    and contrast_on(fabric.color, thread) < (fabric.contrast else order.contrast)
}

// Returns the order's design, with the pins that are in force on this fabric.
pub fn design_on(order: Request, fabric: Fabric) -> Request {
  var design = Request { ..order, fabrics: none, on_fabric: none }
  for edit wanted in design.colors {
    for pin in fabric.pins {
      if pin.color == wanted.name { wanted.pin = pin.thread }
    }
  }

  design
}

// Returns the message and the colors that this request should get if it's `impossible`.
pub fn why_impossible(request: Request) -> (Text, List<Name>) {
  in_force = if request.fabrics is some(fabrics) {
    fabrics.flat_map(fabric => design_on(request, fabric).colors)
  } else {
    copy request.colors
  }

  if Set.of(request.keep + in_force.filter_map(wanted => wanted.pin)).size > request.needles {
    unkept = in_force.filter(wanted => wanted.pin is some(pin) and not request.keep.has(pin))
    names = request.colors.map(wanted => wanted.name)
    blamed = names.filter(name => unkept.any(wanted => wanted.name == name))
    return ("the kept spools and the pins need more needles than there are", blamed)
  }

  counting = if request.keep.is_empty() { "" } else { ", counting one for each kept spool" }
  ("no set of the available threads keeps these colors apart with this many needles{counting}", [])
}

fn fees(request: Request, threads: [Thread]) -> Int {
  codes = Set.of(threads.map(thread => thread.code)).keys()
  codes.sum(code => if is_loaded(request, code) { 100 } else { 300 })
}

// Returns how far off a colorway is in total, or none if it isn't acceptable on this fabric.
pub fn total_on(order: Request, fabric: Fabric, threads: [Thread]) -> Int? {
  for at, wanted in order.colors {
    if is_lost(order, fabric, wanted, threads[at]) { return none }
  }

  (try cost_of(design_on(order, fabric), threads)) - fees(order, threads)
}

// `threads` has each fabric's colorway in turn. Returns none if they aren't acceptable.
pub fn cost_of_order(order: Request, threads: [Thread]) -> Int? {
  if not fits_machine(order, threads) { return none }
  size = order.colors.size
  var cost = fees(order, threads)
  for at, fabric in fabrics_of(order) {
    cost += try total_on(order, fabric, threads[at * size..(at + 1) * size])
  }

  cost
}

// Tries every choice of spools, and gives each fabric the nearest colorway that they can sew.
pub fn least_order_cost(shop: Chart, order: Request) -> Int? {
  sets = all_sets(shop, order)
  options = fabrics_of(order).map(fabric => {
    sets.filter_map(set => (try total_on(order, fabric, set), set)).sorted_by(option => option.0)
  })

  var choices: List<List<Thread>> = [[]]
  for thread in shop.threads { choices = choices + choices.map(spools => spools + [thread]) }

  choices
    .filter(spools => fits_machine(order, spools))
    .filter_map(spools => {
      var cost = fees(order, spools)
      for listed in options {
        cost += try listed.first_where(((_, set)) => set.all(thread => spools.has(thread)))?.0
      }

      cost
    })
    .min()
}

// Returns an order that's built around a hidden answer, which is also returned. Each fabric has the
// hidden spools in another order, and asks for all the contrast that its own colorway has.
pub fn planted_order(
  edit rng: random.Rng,
  shop: Chart,
  size: Int,
  count: Int,
  needles: Int,
) -> (Request, List<Thread>) {
  (design, first) = planted_problem(edit rng, shop, size, needles, 0.3, 0)
  unpinned = design.colors.map(wanted => DesignColor { ..wanted, pin: none })
  on_cloth = (size + 1) / 2
  var fabrics = List<Fabric>(), hidden = List<Thread>()
  for at in 0..count {
    threads = List.filled_by(size, position => first[(position + at) % needles])
    cloth = written(random_color(edit rng, 256))
    contrast = threads[..on_cloth].map(thread => contrast_on(cloth, thread)).min()
    fabrics.push(Fabric { name: "f{at}", color: cloth, contrast })
    hidden.append(threads)
  }

  on_fabric = unpinned[..on_cloth].map(wanted => wanted.name)
  (Request { ..design, colors: unpinned, fabrics, on_fabric }, hidden)
}

// An order's rules as tables, so that spools can be tried by the thousand. A thread or a color is
// its position in the chart or the request.
pub type Tables {
  misses: List<List<List<Int?>>>,  // by fabric, color and thread, or none if it isn't allowed
  // by color, each earlier one that it meets, and how far apart
  pairs: List<List<(Int, Difference)>>,
  contrasts: List<List<Difference>>,
}

pub fn Tables.new(shop: Chart, order: Request) -> Tables {
  misses = fabrics_of(order).map(fabric => design_on(order, fabric).colors.map(wanted => {
    shop.threads.map(thread => miss_on(order, fabric, wanted, thread))
  }))

  pairs = List.filled_by(order.colors.size, at => {
    var met = List<(Int, Difference)>()
    for earlier, other in order.colors[..at] {
      name = order.colors[at].name
      both_ways = [(name, other.name), (other.name, name)]
      if both_ways.any(pair => order.touching.has(pair)) { met.push((earlier, 0)) }
      if both_ways.any(pair => order.distinct.has(pair)) { met.push((earlier, order.contrast)) }
    }

    met
  })

  contrasts =
    shop.threads.map(one => shop.threads.map(other => color.difference(one.color, other.color)))
  Tables { misses, pairs, contrasts }
}

fn miss_on(order: Request, fabric: Fabric, wanted: DesignColor, thread: Thread) -> Int? {
  if not thread.is_in_stock and not is_loaded(order, thread.code) { return none }
  if wanted.pin is some(pin) and pin != thread.code { return none }
  if is_lost(order, fabric, wanted, thread) { return none }
  color.difference(wanted.color.lab(), thread.color).units
}

// Returns the next color's miss with this thread, or none if that breaks a rule.
fn Tables.miss_after(self, fabric: Int, first: [Size], thread: Size) -> Int? {
  miss = try @misses[fabric][first.size][thread]
  are_apart = @pairs[first.size].all(((earlier, contrast)) => {
    first[earlier] != thread and @contrasts[first[earlier]][thread] >= contrast
  })

  if are_apart { miss } else { none }
}

// Returns the least that the colors after `first` can miss by, if that's under `limit`.
pub fn Tables.least_total(self, fabric: Int, spools: [Size], first: [Size], limit: Int) -> Int? {
  if limit <= 0 { return none }
  if first.size == @pairs.size { return 0 }
  var least: Int? = none
  for thread in spools {
    miss = @miss_after(fabric, first, thread) else continue
    rest = @least_total(fabric, spools, copy first + [thread], (least else limit) - miss)
    least = miss + (rest else continue)
  }

  least
}

fn Tables.can_finish(self, fabric: Int, spools: [Size], first: [Size]) -> Bool {
  first.size == @pairs.size or spools.any(thread => {
    @miss_after(fabric, first, thread) is not none
      and @can_finish(fabric, spools, copy first + [thread])
  })
}

// Whether these spools can sew every fabric.
pub fn Tables.can_sew(self, spools: [Size]) -> Bool {
  every fabric in 0..@misses.size { @can_finish(fabric, spools, []) }
}

// Returns how few needles a set was found for, or none if there's no set. Each try begins with
// every spool, and takes away all that it can in a random order.
pub fn enough_needles(edit rng: random.Rng, shop: Chart, order: Request) -> Int? {
  tables = Tables(shop, order)
  all = available(shop, order)
  if not tables.can_sew(all) { return none }
  var least = all.size
  for _ in 0..10 {
    var spools = copy all
    for thread in rng.sample(all, all.size) {
      fewer = spools.filter(spool => spool != thread)
      if not order.keep.has(shop.threads[thread].code) and tables.can_sew(fewer) { spools = fewer }
    }

    least = min(least, spools.size)
  }

  least
}

// The positions of the threads that are in stock or loaded.
pub fn available(shop: Chart, request: Request) -> List<Size> {
  List
    .filled_by(shop.threads.size, at => Size(at))
    .filter(at => shop.threads[at].is_in_stock or is_loaded(request, shop.threads[at].code))
}

// The codes of the kept spools and of the pins in force, once each.
pub fn fixed_spools(order: Request) -> List<Code> {
  in_force = fabrics_of(order).flat_map(fabric => design_on(order, fabric).colors)
  Set.of(order.keep + in_force.filter_map(wanted => wanted.pin)).keys()
}

// `least_order_cost`, for a larger order whose kept spools and pins leave one needle free.
pub fn least_cost_with_one_free(shop: Chart, order: Request) -> Int? {
  tables = Tables(shop, order)
  fixed = fixed_spools(order)
  var choices: List<List<Size>> = [[]], others = List<Size>()
  for at, thread in shop.threads {
    if fixed.has(thread.code) {
      choices = choices + choices.map(spools => spools + [at])
    } else {
      others.push(at)
    }
  }

  (choices + others.flat_map(at => choices.map(spools => spools + [at])))
    .filter_map(spools => cost_with(shop, order, tables, spools))
    .min()
}

// Returns what the order costs if it pays for all of these spools, or none if they can't sew it.
pub fn cost_with(shop: Chart, order: Request, tables: Tables, spools: [Size]) -> Int? {
  var cost = fees(order, spools.map(at => shop.threads[at]))
  for fabric in 0..tables.misses.size {
    cost += try tables.least_total(fabric, spools, [], Int.max_value())
  }

  cost
}
