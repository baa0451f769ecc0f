import colors
import random
import ./chart { Name }
import ./messages { Colorway, Spool }
import ./testing/brute_force
import ./testing/draw
import ./testing/model

fn set_of(request: Request, threads: [Thread]) -> ThreadSet {
  var matches = List<Match>(), spools = List<Spool>()
  for at, thread in threads {
    matches.push(Match { color: request.colors[at].name, thread: thread.code, difference: 0 })
    spools.push_unique(Spool { code: thread.code, name: thread.name, loaded: false })
  }

  for code in request.keep {
    if not spools.any(spool => spool.code == code) {
      spools.push(Spool { code, name: "Kept", loaded: true })
    }
  }

  ThreadSet { colorways: [Colorway { fabric: none, matches, poor: [] }], threads: spools }
}

test "the check passes just the sets that the model accepts" {
  keeps = each(false, true)
  for seed in 0..100 {
    (shop, request) = draw.small_problem(seed, keeps)
    for threads in brute_force.all_sets(shop, request) {
      is_allowed_by_model = model.cost_of(request, threads) is not none
      expect is_acceptable(shop, request, set_of(request, threads)) == is_allowed_by_model
    }
  }
}

test "the check refuses a set with a part that's missing or made up" {
  shop = chart.parse("code,name,L,a,b,spools\nK,Black,0,0,0,1\n")
  ink = DesignColor { name: "ink", color: draw.written(colors.rgb(0, 0, 0)) }
  request = Request { needles: 1, colors: [ink] }
  set = set_of(request, shop.threads)
  expect is_acceptable(shop, request, set)
  no_matches = Colorway { ..set.colorways[0], matches: [] }
  expect not is_acceptable(shop, request, ThreadSet { ..set, colorways: [no_matches] })
  expect not is_acceptable(shop, request, ThreadSet { ..set, colorways: [] })
  expect not is_acceptable(shop, request, ThreadSet { ..set, threads: [] })
  expect not is_acceptable(shop, Request { ..request, needles: 2, keep: ["W"] }, set)
  expect not is_acceptable(
    shop,
    Request { ..request, colors: [DesignColor { ..ink, name: "sky" }] },
    set,
  )
  expect not is_acceptable(shop, request, set_of(request, [
    Thread { ..shop.threads[0], code: "X" },
  ]))
}

test "the check refuses a set if a pair doesn't name two of its colors" {
  shop = chart.parse("code,name,L,a,b,spools\nK,Black,0,0,0,1\nW,White,100,0,0,1\n")
  ink = DesignColor { name: "ink", color: draw.written(colors.rgb(0, 0, 0)) }
  plain = Request { needles: 2, colors: [ink, DesignColor { ..ink, name: "sky" }] }
  (one, other, is_right) =
    each(("ink", "sky", true), ("inc", "sky", false), ("ink", "ski", false), ("ink", "ink", false))
  pairs: List<Pair> = [(Name(one), Name(other))]
  request = each(Request { ..plain, touching: pairs }, Request { ..plain, distinct: pairs })
  expect is_acceptable(shop, request, set_of(request, shop.threads)) == is_right
}

test "the check refuses a colorway that's further off than one that would suit its fabric" {
  shop = chart.parse("code,name,L,a,b,spools\nK,Black,0,0,0,1\nG,Gray,50,0,0,1\n")
  ink = DesignColor { name: "ink", color: draw.written(colors.rgb(0, 0, 0)) }
  white = Fabric { name: "white", color: draw.written(colors.rgb(255, 255, 255)) }
  (second, is_needed) = each(
    (Fabric { ..white, name: "other" }, false),
    (Fabric { name: "other", color: ink.color }, true),
    (Fabric { ..white, name: "other", pins: [Pin { color: "ink", thread: "G" }] }, true),
  )
  request = Request { needles: 2, colors: [ink], fabrics: [white, second] }
  near = Colorway {
    fabric: "white",
    matches: [Match { color: "ink", thread: "K", difference: 0 }],
    poor: [],
  }

  far = Colorway {
    fabric: "other",
    matches: [Match { color: "ink", thread: "G", difference: 36 }],
    poor: [],
  }

  expect is_consistent(shop, request, ThreadSet { colorways: [near, far], threads: [] })
    == is_needed
}

fn order_of(order: Request, sewn: [List<Thread>]) -> ThreadSet {
  var whole = ThreadSet { colorways: [], threads: [] }
  for at, fabric in model.fabrics_of(order) {
    set = set_of(order, sewn[at])
    whole.colorways.push(Colorway { ..set.colorways[0], fabric: fabric?.name })
    for spool in set.threads {
      if not whole.threads.any(listed => listed.code == spool.code) { whole.threads.push(spool) }
    }
  }

  whole
}

test "the check passes just the orders' sets that the model accepts" {
  keeps = each(false, true)
  var rng = random.new(1), passed = 0
  for seed in 0..200 {
    (shop, order) = draw.small_order(seed, keeps)
    sets = brute_force.all_sets(shop, order)
    for _ in 0..100 {
      sewn = model.fabrics_of(order).map(_ => sets[rng.below(sets.size)])
      is_allowed_by_model = model.cost_of(order, sewn.flat_map(threads => threads)) is not none
      expect is_acceptable(shop, order, order_of(order, sewn)) == is_allowed_by_model
      if is_allowed_by_model { passed += 1 }
    }
  }

  expect passed >= 1000
}
