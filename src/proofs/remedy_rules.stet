// Shows that a remedy which clears a run goes on clearing it as its limits are loosened.

part of remedy_rules

// Says that `loose` leaves at least the room that `tight` does, for every limit in a run.
pub spec fn is_looser(loose: Remedy, tight: Remedy, run: Range, road: Road) -> Bool {
  can_apply(loose, road)
    and min(tight.grinding, 1000) <= loose.grinding
    and min(tight.slopes, 20_000) <= loose.slopes
    and tight.layers <= loose.layers
    and loose.first_section <= tight.first_section <= tight.last_section <= loose.last_section
    and (loose.tolerance == tight.tolerance
      or road.smoothness.grade_tolerance + loose.tolerance == 10_000
      or adds_a_mm(loose.tolerance - tight.tolerance, run, road))
}

// Says that so much more tolerance adds at least 1 mm to each span of a run, before rounding.
pub spec fn adds_a_mm(tolerance: Int, run: Range, road: Road) -> Bool {
  0 <= run.least and run.most < road.sections.size and every at in run.least..run.most {
    tolerance * (road.sections[at + 1].station - road.sections[at].station) >= 10_000
  }
}

pub proof fn looser_clears(
  loose: Remedy,
  tight: Remedy,
  run: Range,
  road: Road,
  trend: [List<Int>],
) {
  require clears(tight, run, road, trend) and is_looser(loose, tight, run, road)
  claim clears(loose, run, road, trend)

  (before, after) = (with_remedy(road, tight), with_remedy(road, loose))
  prove every end in run.least + 1..=run.most { leeway(before, end) <= leeway(after, end) } by {
    leeway_grows(before, after, end)
  }

  prove every plan: Plan {
    if plan.size == run.most - run.least + 1 and keeps_limits(plan, run.least, before, trend) {
      keeps_limits(plan, run.least, after, trend)
    }
  } by {
    prove every at in 0..plan.size {
      suits_section(
        plan[at],
        after.sections[run.least + at],
        is_tied_end(road, run.least + at),
        after.layers,
      )
    } by {
      still_suits(
        plan[at],
        is_tied_end(road, run.least + at),
        before.sections[run.least + at],
        before.layers,
        after.sections[run.least + at],
        after.layers,
      )
    }
  }
}

proof fn still_suits(
  work: [Treatment],
  is_tied: Bool,
  tight: Section,
  few: LayerLimits,
  loose: Section,
  many: LayerLimits,
) {
  require suits_section(work, tight, is_tied, few) and is_accepted_section(tight)
  require loose.points == tight.points and loose.slopes.size == tight.slopes.size
  require loose.grinding.least == tight.grinding.least
    and loose.grinding.most >= tight.grinding.most
  require every at, slope in loose.slopes {
    slope.least <= tight.slopes[at].least and slope.most >= tight.slopes[at].most
  }

  require many.surface == few.surface and many.leveling == few.leveling
  require many.max_leveling_layers >= few.max_leveling_layers
  claim suits_section(work, loose, is_tied, many)
}

// Rounding moves a span's room by less than 1 mm, and at 100% by nothing.
proof fn leeway_grows(before: Road, after: Road, end: Int) {
  spec low = before.smoothness.grade_tolerance
  spec high = after.smoothness.grade_tolerance

  require is_accepted_road(before) and 1 <= end < before.sections.size
  require after.sections.size == before.sections.size
  require every at, section in after.sections { section.station == before.sections[at].station }
  require high == low
    or high == 10_000
    or (high - low) * (before.sections[end].station - before.sections[end - 1].station) >= 10_000

  claim leeway(before, end) <= leeway(after, end)
}

// A remedy that clears a run clears each part of it.
pub proof fn clears_each_part(run: Range, piece: Range, road: Road, trend: [List<Int>]) {
  require run.least <= piece.least <= piece.most <= run.most
  claim every remedy: Remedy {
    if clears(remedy, run, road, trend) { clears(remedy, piece, road, trend) }
  } by {
    changed = with_remedy(road, remedy)
    if is_impossible(piece.least, piece.most, changed, trend) {
      impossible_widens(piece.least, piece.most, run.least, run.most, changed, trend)
    }
  }
}
