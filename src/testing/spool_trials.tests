// Slow matchers for orders that are too large for brute_force.tests. They try choices of spools,
// and work out what each can sew.
import random
import ../chart { Chart }
import ../color { Difference }
import ../messages { Request }
import ./model { available, fabrics_of, fees, fixed_spools, miss_on, threads_at }

// An order's rules as tables, so that spools can be tried by the thousand. A thread or a color is
// its position in the chart or the request.
pub type Tables {
  misses: List<List<List<Int?>>>,  // by fabric, color and thread, or none if it isn't allowed
  // by color, each earlier one that it meets, and how far apart
  pairs: List<List<(Int, Difference)>>,
  contrasts: List<List<Difference>>,
}

pub fn Tables.new(shop: Chart, order: Request) -> Tables {
  misses = fabrics_of(order).map(fabric => order.colors.map(wanted => {
    shop.threads.map(thread => miss_on(order, fabric, wanted, thread))
  }))

  pairs = List.filled_by(order.colors.size, at => {
    var met = List<(Int, Difference)>()
    for earlier, other in order.colors[..at] {
      name = order.colors[at].name
      both_ways = [(name, other.name), (other.name, name)]
      if both_ways.any(pair => order.touching.has(pair)) { met.push((earlier, 0)) }
      if both_ways.any(pair => order.distinct.has(pair)) { met.push((earlier, order.contrast)) }
    }

    met
  })

  contrasts =
    shop.threads.map(one => shop.threads.map(other => color.difference(one.color, other.color)))
  Tables { misses, pairs, contrasts }
}

// Returns the next color's miss with this thread, or none if that breaks a rule.
fn Tables.miss_after(self, fabric: Int, first: [Size], thread: Size) -> Int? {
  miss = try @misses[fabric][first.size][thread]
  are_apart = @pairs[first.size].all(((earlier, contrast)) => {
    first[earlier] != thread and @contrasts[first[earlier]][thread] >= contrast
  })

  if are_apart { miss } else { none }
}

// Returns the least that the colors after `first` can miss by, if that's under `limit`.
pub fn Tables.least_total(self, fabric: Int, spools: [Size], first: [Size], limit: Int) -> Int? {
  if limit <= 0 { return none }
  if first.size == @pairs.size { return 0 }
  var least: Int? = none
  for thread in spools {
    miss = @miss_after(fabric, first, thread) else continue
    rest = @least_total(fabric, spools, copy first + [thread], (least else limit) - miss)
    least = miss + (rest else continue)
  }

  least
}

fn Tables.can_finish(self, fabric: Int, spools: [Size], first: [Size]) -> Bool {
  first.size == @pairs.size or spools.any(thread => {
    @miss_after(fabric, first, thread) is not none
      and @can_finish(fabric, spools, copy first + [thread])
  })
}

// Whether these spools can sew every fabric.
pub fn Tables.can_sew(self, spools: [Size]) -> Bool {
  every fabric in 0..@misses.size { @can_finish(fabric, spools, []) }
}

// Returns what the order costs if it pays for all of these spools, or none if they can't sew it.
pub fn cost_with(shop: Chart, order: Request, tables: Tables, spools: [Size]) -> Int? {
  var cost = fees(order, threads_at(shop, spools))
  for fabric in 0..tables.misses.size {
    cost += try tables.least_total(fabric, spools, [], Int.max_value())
  }

  cost
}

// `brute_force.least_cost`, for a larger order whose kept spools and pins leave one needle free.
pub fn least_cost_with_one_free(shop: Chart, order: Request) -> Int? {
  tables = Tables(shop, order)
  fixed = fixed_spools(order)
  var choices: List<List<Size>> = [[]], others = List<Size>()
  for at, thread in shop.threads {
    if fixed.has(thread.code) {
      choices = choices + choices.map(spools => spools + [at])
    } else {
      others.push(at)
    }
  }

  (choices + others.flat_map(at => choices.map(spools => spools + [at])))
    .filter_map(spools => cost_with(shop, order, tables, spools))
    .min()
}

// Returns how few needles a set was found for, or none if there's no set. Each try begins with
// every spool, and takes away all that it can in a random order.
pub fn enough_needles(edit rng: random.Rng, shop: Chart, order: Request) -> Int? {
  tables = Tables(shop, order)
  all = available(shop, order)
  if not tables.can_sew(all) { return none }
  var least = all.size
  for _ in 0..10 {
    var spools = copy all
    for thread in rng.sample(all, all.size) {
      fewer = spools.filter(spool => spool != thread)
      if not order.keep.has(shop.threads[thread].code) and tables.can_sew(fewer) { spools = fewer }
    }

    least = min(least, spools.size)
  }

  least
}
