// These stand in for a bug, since no chart or request is known to make the server fail. Each breaks
// the claim on Chart's table, which the program itself can't do.

// The search will give a distinct pair any two threads, and the final check should refuse that.
pub fn with_inflated_contrasts(chart: Chart) -> Chart {
  Chart { ..chart, contrasts: chart.contrasts.map(_ => u16.max_value()) }
}

// The search will panic as soon as it compares two threads.
pub fn without_contrasts(chart: Chart) -> Chart { Chart { ..chart, contrasts: [] } }
