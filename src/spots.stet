// Joins conflicts into trouble spots.

import ./conflicts { Conflict }
import ./runs { Run }

pub spec fn cover(runs: [Run], section: Int) -> Bool {
  any run in runs { run.has(section) }
}

// Says that runs are in order, with at least one section between each and the next.
pub spec fn are_apart(runs: [Run]) -> Bool {
  every at, run in runs {
    run.first_section <= run.last_section
      and every earlier in 0..at { runs[earlier].last_section + 1 < run.first_section }
  }
}

pub spec fn involve(conflicts: [Conflict], section: Int) -> Bool {
  any each in conflicts { each.first_section <= section <= each.last_section }
}

// Joins the conflicts that overlap or lie side by side. They're in order, and none is inside
// another.
pub fn join_touching(conflicts: [Conflict]) -> List<Run> {
  proved require every at, each in conflicts {
    each.first_section <= each.last_section and every earlier in 0..at {
      conflicts[earlier].first_section < each.first_section
        and conflicts[earlier].last_section < each.last_section
    }
  }

  claim are_apart(result)
  claim every section: Int { cover(result, section) == involve(conflicts, section) }

  var joined = List<Run>()
  for at, conflict in conflicts {
    invariant if joined.last() is some(latest) {
      latest.first_section <= conflicts[at - 1].first_section
        and latest.last_section == conflicts[at - 1].last_section
    }

    // Joining neither gains nor loses a section.
    invariant every section: Int { cover(joined, section) == involve(conflicts[..at], section) }

    if joined.last() is some(before) and conflict.first_section <= before.last_section + 1 {
      joined[joined.size - 1].last_section = conflict.last_section
    } else {
      joined.push(Run(conflict.first_section, conflict.last_section))
    }
  }

  joined
}

// Returns the sections from just after the spot before one to just before the next.
pub fn surroundings(spots: [Run], at: Int, section_count: Int) -> Run {
  Run {
    first_section: if at == 0 { 0 } else { spots[at - 1].last_section + 1 },
    last_section: if at + 1 == spots.size {
      section_count - 1
    } else {
      spots[at + 1].first_section - 1
    },
  }
}
