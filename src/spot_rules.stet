// Defines the terms of the claims on `trouble_spots`. Only claims use this.

part of resurfacing

// Says that the spots are the longest runs of sections that are each in some conflict, in order.
spec fn cover_the_conflicts(spots: [Spot], road: Road, trend: [List<Int>]) -> Bool {
  every at, spot in spots {
    0 <= spot.first_section <= spot.last_section < road.sections.size
      and every earlier in 0..at { spots[earlier].last_section + 1 < spot.first_section }
  }
    and every section in 0..road.sections.size {
      is_in_conflict(section, road, trend)
        == any spot in spots { spot.first_section <= section <= spot.last_section }
    }
}

// Says that each spot has the remedies for the sections between its neighbors.
spec fn have_their_remedies(spots: [Spot], road: Road, trend: [List<Int>]) -> Bool {
  every at, spot in spots {
    from = if at == 0 { 0 } else { spots[at - 1].last_section + 1 }
    to = if at == spots.size - 1 { road.sections.size - 1 } else { spots[at + 1].first_section - 1 }
    0 <= from <= to < road.sections.size
      and are_remedies(spot.remedies, Run { first_section: from, last_section: to }, road, trend)
  }
}
