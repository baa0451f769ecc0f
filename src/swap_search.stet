// Makes an acceptable set cheaper, by adding or swapping one spool at a time.
import ./chart { Chart }
import ./design { Choice, Design }
import ./needle_search { NeedleSearch }

// Chooses each free needle's spool again, until no other would be cheaper on any of them.
pub fn run(chart: Chart, design: Design, take known: Choice, steps: Int) -> Choice {
  var search = NeedleSearch.new(chart, design, known, steps)
  fixed = design.fixed_threads()
  loop {
    before = copy search.best else panic("it began with a set")
    chosen = Set.of(before.threads).difference(Set.of(fixed)).keys()
    if fixed.size + chosen.size < design.needles { search.fill_needle(chosen) }
    for out in chosen { search.fill_needle(chosen.filter(spool => spool != out)) }

    if search.best == before { return before }
  }
}
