// Joins conflicts into trouble spots.

import ./ranges { Range }

// Joins the runs of sections that overlap or lie side by side. The runs are in order, and none is
// inside another.
pub fn join_touching(runs: [Range]) -> List<Range> {
  var joined = List<Range>()
  for run in runs {
    if joined.last() is some(before) and run.least <= before.most + 1 {
      joined[joined.size - 1].most = run.most
    } else {
      joined.push(run)
    }
  }

  joined
}

// Returns the sections from just after the spot before one to just before the next.
pub fn surroundings(spots: [Range], at: Int, section_count: Int) -> Range {
  Range {
    least: if at == 0 { 0 } else { spots[at - 1].most + 1 },
    most: if at + 1 == spots.size { section_count - 1 } else { spots[at + 1].least - 1 },
  }
}
