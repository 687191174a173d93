// Shows that a remedy which clears a run goes on clearing it as its limits are loosened.

part of remedy_rules

// Says that `loose` leaves at least the room that `tight` does, for every limit.
pub spec fn is_looser(loose: Remedy, tight: Remedy, road: Road) -> Bool {
  can_apply(loose, road)
    and min(tight.grinding, 1000) <= loose.grinding
    and min(tight.slopes, 20_000) <= loose.slopes
    and tight.layers <= loose.layers
    and tight.tolerance <= loose.tolerance
    and loose.first_section <= tight.first_section <= tight.last_section <= loose.last_section
}

pub proof fn looser_clears(
  loose: Remedy,
  tight: Remedy,
  run: Range,
  road: Road,
  trend: [List<Int>],
) {
  require clears(tight, run, road, trend) and is_looser(loose, tight, road)
  claim clears(loose, run, road, trend)

  (before, after) = (with_remedy(road, tight), with_remedy(road, loose))
  prove every plan: Plan {
    if plan.size == run.most - run.least + 1 and keeps_limits(plan, run.least, before, trend) {
      keeps_limits(plan, run.least, after, trend)
    }
  } by {
    prove every at in 0..plan.size {
      suits_section(
        plan[at],
        after.sections[run.least + at],
        is_tied_end(road, run.least + at),
        after.layers,
      )
    } by {
      still_suits(
        plan[at],
        is_tied_end(road, run.least + at),
        before.sections[run.least + at],
        before.layers,
        after.sections[run.least + at],
        after.layers,
      )
    }
  }
}

proof fn still_suits(
  work: [Treatment],
  is_tied: Bool,
  tight: Section,
  few: LayerLimits,
  loose: Section,
  many: LayerLimits,
) {
  require suits_section(work, tight, is_tied, few) and is_accepted_section(tight)
  require loose.points == tight.points and loose.slopes.size == tight.slopes.size
  require loose.grinding.least == tight.grinding.least
    and loose.grinding.most >= tight.grinding.most
  require every at, slope in loose.slopes {
    slope.least <= tight.slopes[at].least and slope.most >= tight.slopes[at].most
  }

  require many.surface == few.surface and many.leveling == few.leveling
  require many.max_leveling_layers >= few.max_leveling_layers
  claim suits_section(work, loose, is_tied, many)

  prove every to in 0..work.size {
    every from in 0..to {
      least_rise(loose, from, to) <= least_rise(tight, from, to)
        and most_rise(loose, from, to) >= most_rise(tight, from, to)
    }
  } by {
    rises_widen(tight, loose, from, to)
  }
}

proof fn rises_widen(tight: Section, loose: Section, from: Int, to: Int) {
  require is_accepted_section(tight) and 0 <= from <= to < tight.points.size
  require loose.points == tight.points and loose.slopes.size == tight.slopes.size
  require every at, slope in loose.slopes {
    slope.least <= tight.slopes[at].least and slope.most >= tight.slopes[at].most
  }

  claim least_rise(loose, from, to) <= least_rise(tight, from, to)
    and most_rise(loose, from, to) >= most_rise(tight, from, to)

  if from < to { rises_widen(tight, loose, from, to - 1) }
}

// A remedy that clears a run clears each part of it.
pub proof fn clears_each_part(run: Range, piece: Range, road: Road, trend: [List<Int>]) {
  require run.least <= piece.least <= piece.most <= run.most
  claim every remedy: Remedy {
    if clears(remedy, run, road, trend) { clears(remedy, piece, road, trend) }
  } by {
    changed = with_remedy(road, remedy)
    if is_impossible(piece.least, piece.most, changed, trend) {
      impossible_widens(piece.least, piece.most, run.least, run.most, changed, trend)
    }
  }
}
