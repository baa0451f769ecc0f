// Slow matchers for small requests, which put every set to the model.
import ../chart { Chart, Thread }
import ../messages { Request }
import ./model { cost_of, fabrics_of, fees, fits_machine, total_on }

// Returns every way to give each color a thread.
pub fn all_sets(shop: Chart, request: Request) -> List<List<Thread>> {
  var sets: List<List<Thread>> = [[]]
  for _ in request.colors {
    sets = sets.flat_map(set => shop.threads.map(thread => set + [thread]))
  }

  sets
}

// Returns what the cheapest set costs, or none if there's no set.
pub fn least_cost(shop: Chart, request: Request) -> Int? {
  if request.fabrics is not none { return least_order_cost(shop, request) }
  all_sets(shop, request).filter_map(set => cost_of(request, set)).min()
}

// An order has too many sets to try. So this tries every choice of spools, and gives each fabric
// the nearest colorway that they can sew.
fn least_order_cost(shop: Chart, order: Request) -> Int? {
  sets = all_sets(shop, order)
  options = fabrics_of(order).map(fabric => {
    sets.filter_map(set => (try total_on(order, fabric, set), set)).sorted_by(option => option.0)
  })

  var choices: List<List<Thread>> = [[]]
  for thread in shop.threads { choices = choices + choices.map(spools => spools + [thread]) }

  choices
    .filter(spools => fits_machine(order, spools))
    .filter_map(spools => {
      var cost = fees(order, spools)
      for listed in options {
        cost += try listed.first_where(((_, set)) => set.all(thread => spools.has(thread)))?.0
      }

      cost
    })
    .min()
}

// Whether any acceptable set begins with these threads. It only skips those whose first colors
// already break a rule.
pub fn has_set(shop: Chart, request: Request, first: [Thread] = []) -> Bool {
  if not first.is_empty() and cost_of(first_colors(request, first.size), first) is none {
    return false
  }

  first.size == request.colors.size
    or shop.threads.any(thread => has_set(shop, request, copy first + [thread]))
}

fn first_colors(request: Request, count: Int) -> Request {
  names = request.colors[..count].map(wanted => wanted.name)
  Request {
    ..request,
    colors: copy request.colors[..count],
    touching: request.touching.filter(pair => names.has(pair.0) and names.has(pair.1)),
    distinct: request.distinct.filter(pair => names.has(pair.0) and names.has(pair.1)),
  }
}
