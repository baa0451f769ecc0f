// Why a search that ends with steps to spare and no set has ruled out every plan.
part of exact_search

import ../design { Plan }

// The plan is acceptable, and agrees with the threads that have been placed so far.
spec fn finishes(chart: Chart, design: Design, threads: [Size?], plan: Plan) -> Bool {
  design.accepts(chart, plan)
    and threads.size == plan.threads.size
    and every shade, placed in threads {
      if placed is some(thread) { plan.threads[shade] == thread }
    }
}

spec fn is_dead_end(chart: Chart, design: Design, threads: [Size?]) -> Bool {
  every plan: Plan { not finishes(chart, design, threads, plan) }
}

// No way to finish gives this shade this thread.
spec fn rules_out(
  chart: Chart,
  design: Design,
  threads: [Size?],
  shade: Size,
  thread: Size,
) -> Bool {
  every plan: Plan {
    if finishes(chart, design, threads, plan) { plan.threads.get(shade) != Int(thread) }
  }
}

// The search only leaves a branch untried if it has a set already, or is out of steps.
spec fn Search.has_excuse(self) -> Bool { @best is not none or @steps_left <= 0 }

// Each thread in the palette is there once, and it's kept or some shade has it.
spec fn is_palette_of(design: Design, threads: [Size?], palette: [Size]) -> Bool {
  palette.all_distinct(thread => thread)
    and every thread in palette { design.kept.has(thread) or threads.has(some(thread)) }
}

// The palette and its marks agree with the threads that have been placed.
spec fn Search.is_in_step(self) -> Bool {
  @threads.size == @design.shades.size
    and is_palette_of(@design, @threads, @palette)
    and every thread in @palette { thread < @is_threaded.size and @is_threaded[thread] }
}

// The shades from `done` on have no threads yet.
spec fn Search.is_waiting_from(self, done: Int) -> Bool {
  @order.all_distinct(shade => shade) and every at, shade in @order {
    shade < @threads.size and (at < done or @threads[shade] is none)
  }
}

// Once every needle has a thread, each shade has to use one of those.
proof fn only_the_palette_is_left(
  chart: Chart,
  design: Design,
  threads: [Size?],
  palette: [Size],
  shade: Size,
) {
  require is_palette_of(design, threads, palette)
  claim every plan: Plan {
    if finishes(chart, design, threads, plan)
        and palette.size >= design.needles
        and shade < threads.size {
      any thread in palette { thread == plan.threads[shade] }
    }
  } by {
    pigeonhole(palette, thread => Int(thread), plan.spools)
  }
}

proof fn kept_need_needles(chart: Chart, design: Design) {
  require design.kept.all_distinct(thread => thread)
  claim every plan: Plan {
    if design.accepts(chart, plan) { design.kept.size <= design.needles }
  } by {
    pigeonhole(design.kept, thread => Int(thread), plan.spools)
  }
}
