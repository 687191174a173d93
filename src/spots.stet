// Joins conflicts into trouble spots.

import ./ranges { Range }

// Joins the runs of sections that overlap or lie side by side. The runs are in order, and none is
// inside another.
pub fn join_touching(runs: [Range]) -> List<Range> {
  var joined = List<Range>()
  for run in runs {
    if joined.last() is some(before) and run.least <= before.most + 1 {
      joined[joined.size - 1].most = run.most
    } else {
      joined.push(run)
    }
  }

  joined
}
