// Joins conflicts into trouble spots.

import ./ranges { Range }

pub spec fn cover(runs: [Range], section: Int) -> Bool {
  any run in runs { run.has(section) }
}

// Says that runs are in order, with at least one section between each and the next.
pub spec fn are_apart(runs: [Range]) -> Bool {
  every at, run in runs {
    run.least <= run.most and every earlier in 0..at { runs[earlier].most + 1 < run.least }
  }
}

// Joins the runs of sections that overlap or lie side by side. The runs are in order, and none is
// inside another.
pub fn join_touching(runs: [Range]) -> List<Range> {
  proved require every at, run in runs {
    run.least <= run.most and every earlier in 0..at {
      runs[earlier].least < run.least and runs[earlier].most < run.most
    }
  }

  claim are_apart(result)
  claim every section: Int { cover(result, section) == cover(runs, section) }

  var joined = List<Range>()
  for at, run in runs {
    invariant if joined.last() is some(latest) {
      latest.least <= runs[at - 1].least and latest.most == runs[at - 1].most
    }

    // Joining neither gains nor loses a section.
    invariant every section: Int { cover(joined, section) == cover(runs[..at], section) }

    if joined.last() is some(before) and run.least <= before.most + 1 {
      joined[joined.size - 1].most = run.most
    } else {
      joined.push(run)
    }
  }

  joined
}

// Returns the sections from just after the spot before one to just before the next.
pub fn surroundings(spots: [Range], at: Int, section_count: Int) -> Range {
  Range {
    least: if at == 0 { 0 } else { spots[at - 1].most + 1 },
    most: if at + 1 == spots.size { section_count - 1 } else { spots[at + 1].least - 1 },
  }
}
