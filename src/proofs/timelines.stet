// The lemma that windows made from runs of the times divide them.

part of timelines

proof fn runs_divide(runs: [[F64]], windows: [Window], times: [F64]) {
  require is_rising(times), every time in times { time.is_finite() }
  require identical(runs.flat_map(run => run), times), windows.size == runs.size
  require every i, run in runs {
    run.size > 0 and identical(windows[i], Window { first: run[0], last: run[run.size - 1] })
  }

  decreases runs.size
  claim divides(windows, times)

  if runs.size == 0 { return }
  last = runs.size - 1
  earlier = runs[..last].flat_map(run => run)
  runs_divide(runs[..last], windows[..last], earlier)
}
