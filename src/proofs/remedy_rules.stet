// Shows that a remedy which clears a run goes on clearing it as its limits are loosened.

part of remedy_rules

// Says that `loose` leaves at least the room that `tight` does, for every limit.
pub spec fn is_looser(loose: Remedy, tight: Remedy, road: Road) -> Bool {
  can_apply(loose, road)
    and min(tight.grinding, 1000) <= loose.grinding
    and min(tight.slopes, 20_000) <= loose.slopes
    and tight.layers <= loose.layers
    and tight.tolerance <= loose.tolerance
    and loose.first_section <= tight.first_section <= tight.last_section <= loose.last_section
}

pub proof fn looser_clears(loose: Remedy, tight: Remedy, run: Run, road: Road, trend: [List<Int>]) {
  require clears(tight, run, road, trend) and is_looser(loose, tight, road)
  claim clears(loose, run, road, trend)

  looser_makes_no_conflict(
    with_remedy(road, loose),
    with_remedy(road, tight),
    run.first_section,
    run.last_section,
    trend,
  )
}

// A remedy that clears a run clears each part of it.
pub proof fn clears_each_part(run: Run, piece: Run, road: Road, trend: [List<Int>]) {
  require piece.is_within(run)
  claim every remedy: Remedy {
    if clears(remedy, run, road, trend) { clears(remedy, piece, road, trend) }
  } by {
    changed = with_remedy(road, remedy)
    if is_impossible(piece.first_section, piece.last_section, changed, trend) {
      impossible_widens(
        piece.first_section, piece.last_section, run.first_section, run.last_section, changed,
        trend,
      )
    }
  }
}
